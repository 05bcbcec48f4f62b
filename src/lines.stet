// The table of tasks, and the lines in which they stand: one for a turn, and one behind each task
// that others wait on. It also measures how long tasks stand in the first.
import sorted { SortedMap }
import ./waits { Waits, record }

// A queue numbers its tasks from 0, and never uses a number twice.
pub type TaskId = distinct Int

pub type State = ready | running | blocked | waiting_on(TaskId)

pub data Task {
  state: State,
  own_level: Size,
  level: Size,  // Counting loans.
  ticket: Int,  // Within a level, the lowest ticket goes first.
}

pub type Lines {
  pub readonly tasks: Map<TaskId, Task> = Map(),
  // From (level, ticket, task) to the time when the task's wait at that level began.
  ready: SortedMap<(Int, Int, TaskId), Duration> = SortedMap.new(),
  // The keys are (holder, level, ticket, waiter).
  waiters: SortedMap<(TaskId, Int, Int, TaskId), ()> = SortedMap.new(),
  ended_waits: List<Waits>,  // For each level.
}
  claim @ready.is_valid() and @waiters.is_valid()

  // Each task is in the line that its state calls for.
  claim every id, task in @tasks {
    if task.state is :ready { @ready.has((task.level, task.ticket, id)) }
  }
  claim every id, task in @tasks {
    if task.state is :waiting_on(holder) { @waiters.has((holder, task.level, task.ticket, id)) }
  }

  // The lines have nothing else.
  claim every entry in @ready.entries() {
    @tasks.get(entry.key.2) is some(task)
      and task.state is :ready
      and task.level == entry.key.0
      and task.ticket == entry.key.1
  }
  claim every entry in @waiters.entries() {
    @tasks.get(entry.key.3) is some(task)
      and task.state == :waiting_on(entry.key.0)
      and task.level == entry.key.1
      and task.ticket == entry.key.2
  }

pub fn Lines.new(level_count: Size) -> Lines {
  claim result.tasks.is_empty()

  Lines { ended_waits: List.filled(level_count, Waits {}) }
}

// Adds or replaces a task.
pub fn Lines.put(edit self, id: TaskId, task: Task, now: Duration) {
  claim @tasks.get(id) == task
  claim every other: TaskId { other == id or @tasks.get(other) == (old @tasks).get(other) }

  // A task that keeps its place in line goes on with the same wait.
  if edit @tasks.get(id) is some(before)
      and before == Task { ..task, own_level: before.own_level } {
    before.own_level = task.own_level
    return
  }

  @remove(id, now, gets_turn: task.state is :running)
  @tasks[id] = task
  match task.state {
    :ready => _ = @ready.put((task.level, task.ticket, id), now)
    :waiting_on(holder) => _ = @waiters.put((holder, task.level, task.ticket, id), ())
    :running | :blocked => {}
  }
}

pub fn Lines.remove(edit self, id: TaskId, now: Duration, gets_turn: Bool = false) {
  claim @tasks.get(id) is none
  claim every other: TaskId { other == id or @tasks.get(other) == (old @tasks).get(other) }

  task = @tasks.swap_remove(id) else return
  match task.state {
    :ready => {
      since = @ready.remove((task.level, task.ticket, id)) else panic("a ready task is in line")

      // A task that only passed through a level didn't wait there, and mustn't lower its mean.
      if gets_turn or now > since { record(edit @ended_waits[task.level], now - since) }
    }
    :waiting_on(holder) => _ = @waiters.remove((holder, task.level, task.ticket, id))
    :running | :blocked => {}
  }
}

// Returns each level's waits, including those that are still going on.
pub fn Lines.waits(self, now: Duration) -> List<Waits> {
  var levels = copy @ended_waits
  for ((level, _, _), since) in @ready.pairs() {
    if now > since { record(edit levels[level], now - since) }
  }

  levels
}

// Returns the task at the front of the highest level that has a ready one.
pub fn Lines.first_ready(self) -> TaskId? {
  claim if result is some(id) { @tasks.get(id) is some(task) and task.state is :ready }
  claim every _, other in @tasks {
    if other.state is :ready { result is some(id) and @tasks[id].level <= other.level }
  }

  claim every _, other in @tasks {
    if other.state is :ready and result is some(id) and @tasks[id].level == other.level {
      @tasks[id].ticket <= other.ticket
    }
  }

  (try @ready.first()).key.2
}

// The same, among the tasks that wait on this one.
pub fn Lines.first_waiter(self, holder: TaskId) -> TaskId? {
  claim if result is some(id) {
    @tasks.get(id) is some(task) and task.state == :waiting_on(holder)
  }

  claim every _, other in @tasks {
    if other.state == :waiting_on(holder) { result is some(id) and @tasks[id].level <= other.level }
  }

  // Level -1 comes before any real one.
  var rest = @waiters.iter().at_least((holder, -1, 0, TaskId(0)))
  (found, _, _, waiter) = (try rest.next()).key
  if found == holder { waiter } else { none }
}
