// The table of tasks, and the lines in which they stand: one for a turn, and one behind each task
// that others wait on. It also measures how long tasks stand in the first.
import sorted { SortedMap }
import ./waits { Waits, record }

// A queue numbers its tasks from 0, and never uses a number twice.
pub type TaskId = distinct Int

pub type State = ready | running | blocked | waiting_on(TaskId)

pub data Task {
  state: State,
  own_level: Size,
  level: Size,  // Counting loans.
  ticket: Int,  // Within a level, the lowest ticket goes first.
}

// Only `put` and `remove` change the table, so that the lines always agree with it.
pub type Lines {
  pub readonly tasks: Map<TaskId, Task> = Map(),
  // From (level, ticket, task) to the time when the task's wait at that level began.
  ready: SortedMap<(Int, Int, TaskId), Duration> = SortedMap.new(),
  waiters: SortedMap<(TaskId, Int, Int, TaskId), ()> = SortedMap.new(),  // The holder comes first.
  ended_waits: List<Waits>,                                              // For each level.
}

pub fn Lines.new(level_count: Size) -> Lines {
  Lines { ended_waits: List.filled(level_count, Waits {}) }
}

// Adds or replaces a task.
pub fn Lines.put(edit self, id: TaskId, task: Task, now: Duration) {
  if @tasks.put(id, task) is some(before) {
    // A task that keeps its place in line goes on with the same wait.
    if (before.state, before.level, before.ticket) == (task.state, task.level, task.ticket) {
      return
    }

    @leave_line(id, before, now, gets_turn: task.state is :running)
  }

  match task.state {
    :ready => _ = @ready.put((task.level, task.ticket, id), now)
    :waiting_on(holder) => _ = @waiters.put((holder, task.level, task.ticket, id), ())
    :running | :blocked => {}
  }
}

pub fn Lines.remove(edit self, id: TaskId, now: Duration) {
  if @tasks.swap_remove(id) is some(task) { @leave_line(id, task, now, gets_turn: false) }
}

fn Lines.leave_line(edit self, id: TaskId, task: Task, now: Duration, gets_turn: Bool) {
  match task.state {
    :ready => {
      since = @ready.remove((task.level, task.ticket, id)) else panic("a ready task is in line")

      // A task that only passed through a level didn't wait there, and mustn't lower its mean.
      if gets_turn or now > since { record(edit @ended_waits[task.level], now - since) }
    }
    :waiting_on(holder) => _ = @waiters.remove((holder, task.level, task.ticket, id))
    :running | :blocked => {}
  }
}

// Returns each level's waits, including those that are still going on.
pub fn Lines.waits(self, now: Duration) -> List<Waits> {
  var levels = copy @ended_waits
  for ((level, _, _), since) in @ready.pairs() {
    if now > since { record(edit levels[level], now - since) }
  }

  levels
}

// Returns the task at the front of the highest level that has a ready one.
pub fn Lines.first_ready(self) -> TaskId? { (try @ready.first()).key.2 }

// The same, among the tasks that wait on this one.
pub fn Lines.first_waiter(self, holder: TaskId) -> TaskId? {
  // Level -1 comes before any real one.
  var rest = @waiters.iter().at_least((holder, -1, 0, TaskId(0)))
  (found, _, _, waiter) = (try rest.next()).key
  if found == holder { waiter } else { none }
}
