// The table of tasks, and the lines in which they stand: one for a turn, and one behind each task
// that others wait on. It also measures how long tasks stand in the first.
import sorted { Entry, SortedMap }
import ./order { count_ahead, is_ahead, is_among_first }
import ./tickets { Ticket, first_ticket }
import ./waits { Waits, record }

// A queue numbers its tasks from 0, and never uses a number twice.
pub type TaskId = distinct Int

// A search of sorted keys starts from this, since it sorts before any other id.
pub const lowest_id = TaskId(Int.min_value())

pub type State = ready | running | blocked | waiting_on(TaskId)

pub data Task {
  state: State,
  own_level: Size,
  level: Size,  // Counting loans.
  ticket: Ticket,
}

// The lines sort by their keys' fields, from first to last.
data ReadyKey { level: Size, ticket: Ticket, task: TaskId }
data WaiterKey { holder: TaskId, level: Int, ticket: Ticket, task: TaskId }

// The order in which tasks became ready, whatever their levels.
data Arrival { ticket: Ticket, task: TaskId }

ReadyKey is Ordered
WaiterKey is Ordered
Arrival is Ordered

fn Task.ready_key(self, id: TaskId) -> ReadyKey {
  ReadyKey { level: @level, ticket: @ticket, task: id }
}

fn Task.waiter_key(self, id: TaskId, holder: TaskId) -> WaiterKey {
  WaiterKey { holder, level: @level, ticket: @ticket, task: id }
}

pub type Lines {
  pub readonly tasks: Map<TaskId, Task> = Map(),
  // Each value is the time when the task's wait at that level began.
  ready: SortedMap<ReadyKey, Duration> = SortedMap.new(),
  waiters: SortedMap<WaiterKey, ()> = SortedMap.new(),
  ended_waits: List<Waits>,  // For each level.
}
  claim @ready.is_valid() and @waiters.is_valid()
  claim every _, task in @tasks { task.level <= task.own_level < @ended_waits.size }

  // Each task is in the line that its state calls for.
  claim every id, task in @tasks {
    if task.state is :ready { @ready.has(task.ready_key(id)) }
  }
  claim every id, task in @tasks {
    if task.state is :waiting_on(holder) { @waiters.has(task.waiter_key(id, holder)) }
  }

  // The lines have nothing else.
  claim every entry in @ready.entries() {
    @tasks.get(entry.key.task) is some(task)
      and task.state is :ready
      and task.level == entry.key.level
      and task.ticket == entry.key.ticket
  }
  claim every entry in @waiters.entries() {
    @tasks.get(entry.key.task) is some(task)
      and task.state == :waiting_on(entry.key.holder)
      and task.level == entry.key.level
      and task.ticket == entry.key.ticket
  }
  claim every level: Int {
    @ready.entries().count(entry => entry.key.level == level) == ready_count_at(@tasks, level)
  }

pub fn Lines.new(level_count: Size) -> Lines {
  claim result.tasks.is_empty() and result.is_unused(level_count)

  Lines { ended_waits: List.filled(level_count, Waits {}) }
}

// Adds or replaces a task.
pub fn Lines.put(edit self, id: TaskId, task: Task, now: Duration) {
  proved require task.level <= task.own_level < @level_count()

  claim @tasks.get(id) == task
  claim every other: TaskId { other == id or @tasks.get(other) == (old @tasks).get(other) }
  claim @keeps_waits(old self, now)

  // A task that keeps its state, level and ticket goes on with the same wait.
  if edit @tasks.get(id) is some(before)
      and before == Task { ..task, own_level: before.own_level } {
    before.own_level = task.own_level
    return
  }

  @remove(id, now, gets_turn: task.state is :running)
  @tasks[id] = task
  match task.state {
    :ready => _ = @ready.put(task.ready_key(id), now)
    :waiting_on(holder) => _ = @waiters.put(task.waiter_key(id, holder), ())
    :running | :blocked => {}
  }
}

pub fn Lines.remove(edit self, id: TaskId, now: Duration, gets_turn: Bool = false) {
  claim @tasks.get(id) is none
  claim every other: TaskId { other == id or @tasks.get(other) == (old @tasks).get(other) }
  claim @keeps_waits(old self, now)

  task = @tasks.swap_remove(id) else return
  match task.state {
    :ready => {
      since = @ready.remove(task.ready_key(id)) else never

      // A task that only passed through a level didn't wait there, and mustn't lower its mean.
      if gets_turn or now > since { record(edit @ended_waits[task.level], now - since) }
    }
    :waiting_on(holder) => _ = @waiters.remove(task.waiter_key(id, holder))
    :running | :blocked => {}
  }
}

// Returns each level's waits, including those that are still going on.
pub fn Lines.waits(self, now: Duration) -> List<Waits> {
  proved require @began_by(now)

  claim result.size == @level_count()
  claim every level, waits in result { waits.total_micros == @micros_waited(level, now) }

  var levels = copy @ended_waits
  for entry in @ready.iter() {
    invariant every level, waits in levels {
      waits.total_micros + micros_in_line(_rest.entries(), level, now) == @micros_waited(level, now)
    }

    if now > entry.value { record(edit levels[entry.key.level], now - entry.value) }
  }

  levels
}

// Returns the task at the front of the highest level that has a ready one.
pub fn Lines.first_ready(self) -> TaskId? {
  claim if result is some(id) { @tasks.get(id) is some(task) and task.state is :ready }
  claim every _, other in @tasks {
    if other.state is :ready { result is some(id) and @tasks[id].level <= other.level }
  }

  claim every other, task in @tasks {
    if result is some(id) and @tasks[id].level == task.level { not is_ahead(@tasks, other, id) }
  }

  (try @ready.first()).key.task
}

// The same, among the tasks that wait on this one.
pub fn Lines.first_waiter(self, holder: TaskId) -> TaskId? {
  claim if result is some(id) {
    @tasks.get(id) is some(task) and task.state == :waiting_on(holder)
  }

  claim every other, task in @tasks {
    if task.state == :waiting_on(holder) {
      result is some(id) and is_at_or_behind(@tasks, other, id)
    }
  }

  // Level -1 comes before any real one, which saves comparing the tickets.
  front = WaiterKey { holder, level: -1, ticket: first_ticket, task: lowest_id }
  var rest = @waiters.iter().at_least(front)
  found = (try rest.next()).key
  if found.holder == holder { found.task } else { none }
}

// Returns the task that's just behind this one, among those that wait on its holder.
pub fn Lines.next_waiter(self, id: TaskId) -> TaskId? {
  claim if result is some(next) { next != id and is_at_or_behind(@tasks, next, id) }
  claim every other, _ in @tasks {
    if other != id and is_at_or_behind(@tasks, other, id) {
      result is some(next) and is_at_or_behind(@tasks, other, next)
    }
  }

  task = try @tasks.get(id)
  :waiting_on(holder) = task.state else return none
  var rest = @waiters.iter().greater_than(task.waiter_key(id, holder))
  found = (try rest.next()).key
  if found.holder == holder { found.task } else { none }
}

// Returns this many of the tasks that have been ready longest, whatever their levels, or all of
// them if there are fewer.
pub fn Lines.longest_ready(self, most: Int) -> List<TaskId> {
  claim every id: TaskId { result.has(id) == is_among_first(@tasks, most, id) }

  var found = List<TaskId>()
  var last: Arrival? = none
  while found.size < most and @next_ready(last) is some(next) {
    invariant every id: TaskId {
      found.has(id)
        == (@tasks.get(id) is some(task)
          and task.state is :ready
          and not task.comes_after(id, last))
    }

    // Every other ready task has all of those ahead of it.
    invariant every id, task in @tasks {
      if task.state is :ready and task.comes_after(id, last) {
        count_ahead(@tasks, id) >= found.size
      }
    }

    decreases most - found.size

    proof order.counts_list(@tasks, next.task, found)
    prove every id: TaskId {
      if is_ahead(@tasks, next.task, id) { count_ahead(@tasks, id) > found.size }
    } by {
      order.has_fewer_ahead(@tasks, next.task, id)
    }

    found.push(next.task)
    last = next
  }

  found
}

// Returns the ready task that arrived next after `last`, or first if that's none. Each level's line
// is in that order, so this visits just one task in each.
fn Lines.next_ready(self, last: Arrival?) -> Arrival? {
  claim if result is some(next) { @is_ready_after(next, last) }
  claim every id, task in @tasks {
    if task.state is :ready and task.comes_after(id, last) {
      result is some(next) and next <= Arrival { ticket: task.ticket, task: id }
    }
  }

  var least: Arrival? = none
  for level in 0..@ended_waits.size {
    invariant every id, task in @tasks {
      if task.state is :ready and task.level < level and task.comes_after(id, last) {
        least is some(next) and next <= Arrival { ticket: task.ticket, task: id }
      }
    }

    next = @next_ready_at(level, last) else continue
    if least is some(other) and other < next { continue }
    least = next
  }

  least
}

// The same, at one level.
fn Lines.next_ready_at(self, level: Size, last: Arrival?) -> Arrival? {
  claim if result is some(next) { @is_ready_after(next, last) }
  claim every id, task in @tasks {
    if task.state is :ready and task.level == level and task.comes_after(id, last) {
      result is some(next) and next <= Arrival { ticket: task.ticket, task: id }
    }
  }

  var rest = match last {
    none => @ready.iter().at_least(ReadyKey { level, ticket: first_ticket, task: lowest_id })
    some(Arrival { ticket, task }) => @ready.iter().greater_than(ReadyKey { level, ticket, task })
  }

  found = (try rest.next()).key
  if found.level == level { Arrival { ticket: found.ticket, task: found.task } } else { none }
}

// Whether a task arrived after `last`, as they all did if that's none.
spec fn Task.comes_after(self, id: TaskId, last: Arrival?) -> Bool {
  if last is some(earlier) { earlier < Arrival { ticket: @ticket, task: id } } else { true }
}

// Whether this is a ready task's arrival, and a later one than `last`.
spec fn Lines.is_ready_after(self, arrival: Arrival, last: Arrival?) -> Bool {
  @tasks.get(arrival.task) is some(task)
    and task.state is :ready
    and task.ticket == arrival.ticket
    and task.comes_after(arrival.task, last)
}

// Whether two tasks wait on the same one, and the first isn't ahead of the second in its line.
pub spec fn is_at_or_behind(tasks: Map<TaskId, Task>, id: TaskId, front: TaskId) -> Bool {
  tasks.get(id) is some(task)
    and tasks.get(front) is some(other)
    and task.state is :waiting_on(_)
    and task.state == other.state
    and (other.level, other.ticket, front) <= (task.level, task.ticket, id)
}

pub spec fn Lines.level_count(self) -> Int { @ended_waits.size }

pub spec fn ready_count_at(tasks: Map<TaskId, Task>, level: Int) -> Int {
  tasks.entry_list().count(entry => entry.value.state is :ready and entry.value.level == level)
}

// The total of the waits at a level, both those that have ended and those that are going on.
pub spec fn Lines.micros_waited(self, level: Int, now: Duration) -> Int {
  opaque
  (@ended_waits.get(level)?.total_micros else 0) + micros_in_line(@ready.entries(), level, now)
}

spec fn micros_in_line(line: [Entry<ReadyKey, Duration>], level: Int, now: Duration) -> Int {
  line.sum(entry => if entry.key.level == level { now.micros() - entry.value.micros() } else { 0 })
}

// Whether every wait that's going on began between 0s and this time.
pub spec fn Lines.began_by(self, now: Duration) -> Bool {
  now >= 0s and every entry in @ready.entries() { 0s <= entry.value <= now }
}

pub spec fn Lines.is_unused(self, level_count: Int) -> Bool {
  @level_count() == level_count
    and @began_by(0s)
    and every level: Int { @micros_waited(level, 0s) == 0 }
}

// Whether a change that took no time has left each level's total as it was.
pub spec fn Lines.keeps_waits(self, before: Lines, now: Duration) -> Bool {
  @level_count() == before.level_count()
    and if before.began_by(now) {
      @began_by(now) and every level: Int {
        @micros_waited(level, now) == before.micros_waited(level, now)
      }
    }
}

// While nothing changes, a level's total grows by the time that passes for each task that's ready
// there.
pub proof fn waits_grow(lines: Lines, from: Duration, to: Duration) {
  claim every level: Int {
    lines.micros_waited(level, to)
      == lines.micros_waited(level, from)
        + ready_count_at(lines.tasks, level) * (to.micros() - from.micros())
  } by {
    line_grows(lines.ready.entries(), level, from, to)
  }
}

proof fn line_grows(line: [Entry<ReadyKey, Duration>], level: Int, from: Duration, to: Duration) {
  claim micros_in_line(line, level, to)
    == micros_in_line(line, level, from)
      + line.count(entry => entry.key.level == level) * (to.micros() - from.micros())

  if line.size > 0 { line_grows(line[..line.size - 1], level, from, to) }
}
