// The table of tasks, and the lines in which they stand: one for a turn, and one behind each task
// that others wait on. It also measures how long tasks stand in the first.
import sorted { Entry, SortedMap }
import ./places { count_ahead, is_ahead, is_among_first }
import ./waits { Waits, record }

// A queue numbers its tasks from 0, and never uses a number twice.
pub type TaskId = distinct Int

pub type State = ready | running | blocked | waiting_on(TaskId)

pub data Task {
  state: State,
  own_level: Size,
  level: Size,   // Counting loans.
  ticket: Size,  // Within a level, the lowest ticket goes first.
}

pub type Lines {
  pub readonly tasks: Map<TaskId, Task> = Map(),
  // From (level, ticket, task) to the time when the task's wait at that level began.
  ready: SortedMap<(Int, Int, TaskId), Duration> = SortedMap.new(),
  // The keys are (holder, level, ticket, waiter).
  waiters: SortedMap<(TaskId, Int, Int, TaskId), ()> = SortedMap.new(),
  ended_waits: List<Waits>,  // For each level.
}
  claim @ready.is_valid() and @waiters.is_valid()
  claim every _, task in @tasks { task.level <= task.own_level < @ended_waits.size }

  // Each task is in the line that its state calls for.
  claim every id, task in @tasks {
    if task.state is :ready { @ready.has((task.level, task.ticket, id)) }
  }
  claim every id, task in @tasks {
    if task.state is :waiting_on(holder) { @waiters.has((holder, task.level, task.ticket, id)) }
  }

  // The lines have nothing else.
  claim every entry in @ready.entries() {
    @tasks.get(entry.key.2) is some(task)
      and task.state is :ready
      and task.level == entry.key.0
      and task.ticket == entry.key.1
  }
  claim every entry in @waiters.entries() {
    @tasks.get(entry.key.3) is some(task)
      and task.state == :waiting_on(entry.key.0)
      and task.level == entry.key.1
      and task.ticket == entry.key.2
  }
  claim every level: Int {
    @ready.entries().count(entry => entry.key.0 == level) == ready_count_at(@tasks, level)
  }

pub fn Lines.new(level_count: Size) -> Lines {
  claim result.tasks.is_empty() and result.is_unused(level_count)

  Lines { ended_waits: List.filled(level_count, Waits {}) }
}

// Adds or replaces a task.
pub fn Lines.put(edit self, id: TaskId, task: Task, now: Duration) {
  proved require task.level <= task.own_level < @level_count()

  claim @tasks.get(id) == task
  claim every other: TaskId { other == id or @tasks.get(other) == (old @tasks).get(other) }
  claim @keeps_waits(old self, now)

  // A task that keeps its place in line goes on with the same wait.
  if edit @tasks.get(id) is some(before)
      and before == Task { ..task, own_level: before.own_level } {
    before.own_level = task.own_level
    return
  }

  @remove(id, now, gets_turn: task.state is :running)
  @tasks[id] = task
  match task.state {
    :ready => _ = @ready.put((task.level, task.ticket, id), now)
    :waiting_on(holder) => _ = @waiters.put((holder, task.level, task.ticket, id), ())
    :running | :blocked => {}
  }
}

pub fn Lines.remove(edit self, id: TaskId, now: Duration, gets_turn: Bool = false) {
  claim @tasks.get(id) is none
  claim every other: TaskId { other == id or @tasks.get(other) == (old @tasks).get(other) }
  claim @keeps_waits(old self, now)

  task = @tasks.swap_remove(id) else return
  match task.state {
    :ready => {
      since = @ready.remove((task.level, task.ticket, id)) else never

      // A task that only passed through a level didn't wait there, and mustn't lower its mean.
      if gets_turn or now > since { record(edit @ended_waits[task.level], now - since) }
    }
    :waiting_on(holder) => _ = @waiters.remove((holder, task.level, task.ticket, id))
    :running | :blocked => {}
  }
}

// Returns each level's waits, including those that are still going on.
pub fn Lines.waits(self, now: Duration) -> List<Waits> {
  proved require @began_by(now)

  claim result.size == @level_count()
  claim every level, waits in result { waits.total_micros == @micros_waited(level, now) }

  var levels = copy @ended_waits
  for entry in @ready.iter() {
    invariant every level, waits in levels {
      waits.total_micros + micros_in_line(_rest.entries(), level, now) == @micros_waited(level, now)
    }

    if now > entry.value { record(edit levels[entry.key.0], now - entry.value) }
  }

  levels
}

// Returns the task at the front of the highest level that has a ready one.
pub fn Lines.first_ready(self) -> TaskId? {
  claim if result is some(id) { @tasks.get(id) is some(task) and task.state is :ready }
  claim every _, other in @tasks {
    if other.state is :ready { result is some(id) and @tasks[id].level <= other.level }
  }

  claim every other, task in @tasks {
    if result is some(id) and @tasks[id].level == task.level { not is_ahead(@tasks, other, id) }
  }

  (try @ready.first()).key.2
}

// The same, among the tasks that wait on this one.
pub fn Lines.first_waiter(self, holder: TaskId) -> TaskId? {
  claim if result is some(id) {
    @tasks.get(id) is some(task) and task.state == :waiting_on(holder)
  }

  claim every other, task in @tasks {
    if task.state == :waiting_on(holder) {
      result is some(id) and is_at_or_behind(@tasks, other, id)
    }
  }

  // Level -1 comes before any real one.
  var rest = @waiters.iter().at_least((holder, -1, 0, TaskId(0)))
  (found, _, _, waiter) = (try rest.next()).key
  if found == holder { waiter } else { none }
}

// Returns the task that's just behind this one, among those that wait on its holder.
pub fn Lines.next_waiter(self, id: TaskId) -> TaskId? {
  claim if result is some(next) { next != id and is_at_or_behind(@tasks, next, id) }
  claim every other, _ in @tasks {
    if other != id and is_at_or_behind(@tasks, other, id) {
      result is some(next) and is_at_or_behind(@tasks, other, next)
    }
  }

  task = try @tasks.get(id)
  :waiting_on(holder) = task.state else return none
  var rest = @waiters.iter().greater_than((holder, task.level, task.ticket, id))
  (found, _, _, waiter) = (try rest.next()).key
  if found == holder { waiter } else { none }
}

// Returns this many of the tasks that have been ready longest, whatever their levels, or all of
// them if there are fewer.
pub fn Lines.longest_ready(self, most: Int) -> List<TaskId> {
  claim every id: TaskId { result.has(id) == is_among_first(@tasks, most, id) }

  var found = List<TaskId>()
  var last = (-1, TaskId(0))  // Ticket -1 comes before any real one.
  while found.size < most and @next_ready(last) is some(next) {
    invariant every id: TaskId {
      found.has(id)
        == (@tasks.get(id) is some(task) and task.state is :ready and (task.ticket, id) <= last)
    }

    invariant every id, task in @tasks {
      if task.state is :ready and last < (task.ticket, id) { count_ahead(@tasks, id) >= found.size }
    }

    decreases most - found.size

    proof places.counts_list(@tasks, next.1, found)
    prove every id: TaskId {
      if is_ahead(@tasks, next.1, id) { count_ahead(@tasks, id) > found.size }
    } by {
      places.has_fewer_ahead(@tasks, next.1, id)
    }

    found.push(next.1)
    last = next
  }

  found
}

// Returns the least (ticket, task) of a ready task that's greater than this one. Each level's line
// is in that order, so this visits just one task in each.
fn Lines.next_ready(self, last: (Int, TaskId)) -> (Int, TaskId)? {
  claim if result is some(next) { last < next and @is_ready_with(next.0, next.1) }
  claim every id, task in @tasks {
    if task.state is :ready and last < (task.ticket, id) {
      result is some(next) and next <= (task.ticket, id)
    }
  }

  var least: (Int, TaskId)? = none
  for level in 0..@ended_waits.size {
    invariant every id, task in @tasks {
      if task.state is :ready and task.level < level and last < (task.ticket, id) {
        least is some(next) and next <= (task.ticket, id)
      }
    }

    next = @next_ready_at(level, last) else continue
    if least is some(other) and other < next { continue }
    least = next
  }

  least
}

// The same, at one level.
fn Lines.next_ready_at(self, level: Int, last: (Int, TaskId)) -> (Int, TaskId)? {
  claim if result is some(next) { last < next and @is_ready_with(next.0, next.1) }
  claim every id, task in @tasks {
    if task.state is :ready and task.level == level and last < (task.ticket, id) {
      result is some(next) and next <= (task.ticket, id)
    }
  }

  var rest = @ready.iter().greater_than((level, last.0, last.1))
  (found, ticket, id) = (try rest.next()).key
  if found == level { (ticket, id) } else { none }
}

spec fn Lines.is_ready_with(self, ticket: Int, id: TaskId) -> Bool {
  @tasks.get(id) is some(task) and task.state is :ready and task.ticket == ticket
}

// Whether two tasks wait on the same one, and the first isn't ahead of the second in its line.
pub spec fn is_at_or_behind(tasks: Map<TaskId, Task>, id: TaskId, front: TaskId) -> Bool {
  tasks.get(id) is some(task)
    and tasks.get(front) is some(other)
    and task.state is :waiting_on(_)
    and task.state == other.state
    and (other.level, other.ticket, front) <= (task.level, task.ticket, id)
}

pub spec fn Lines.level_count(self) -> Int { @ended_waits.size }

pub spec fn ready_count_at(tasks: Map<TaskId, Task>, level: Int) -> Int {
  tasks.entry_list().count(entry => entry.value.state is :ready and entry.value.level == level)
}

// The total of the waits at a level, both those that have ended and those that are going on.
pub spec fn Lines.micros_waited(self, level: Int, now: Duration) -> Int {
  opaque
  (@ended_waits.get(level)?.total_micros else 0) + micros_in_line(@ready.entries(), level, now)
}

spec fn micros_in_line(
  line: [Entry<(Int, Int, TaskId), Duration>],
  level: Int,
  now: Duration,
) -> Int {
  line.sum(entry => if entry.key.0 == level { now.micros() - entry.value.micros() } else { 0 })
}

// Whether every wait that's going on began between 0s and this time.
pub spec fn Lines.began_by(self, now: Duration) -> Bool {
  now >= 0s and every entry in @ready.entries() { 0s <= entry.value <= now }
}

pub spec fn Lines.is_unused(self, level_count: Int) -> Bool {
  @level_count() == level_count
    and @began_by(0s)
    and every level: Int { @micros_waited(level, 0s) == 0 }
}

// Whether a change that took no time has left each level's total as it was.
pub spec fn Lines.keeps_waits(self, before: Lines, now: Duration) -> Bool {
  @level_count() == before.level_count()
    and if before.began_by(now) {
      @began_by(now) and every level: Int {
        @micros_waited(level, now) == before.micros_waited(level, now)
      }
    }
}

// While nothing changes, a level's total grows by the time that passes for each task that's ready
// there.
pub proof fn waits_grow(lines: Lines, from: Duration, to: Duration) {
  claim every level: Int {
    lines.micros_waited(level, to)
      == lines.micros_waited(level, from)
        + ready_count_at(lines.tasks, level) * (to.micros() - from.micros())
  } by {
    line_grows(lines.ready.entries(), level, from, to)
  }
}

proof fn line_grows(
  line: [Entry<(Int, Int, TaskId), Duration>],
  level: Int,
  from: Duration,
  to: Duration,
) {
  claim micros_in_line(line, level, to)
    == micros_in_line(line, level, from)
      + line.count(entry => entry.key.0 == level) * (to.micros() - from.micros())

  if line.size > 0 { line_grows(line[..line.size - 1], level, from, to) }
}
