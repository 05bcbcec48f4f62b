// The table of tasks, and the lines in which they stand: one for a turn, and one behind each task
// that others wait on.
import sorted { SortedMap }

// A queue numbers its tasks from 0, and never uses a number twice.
pub type TaskId = distinct Int

pub type State = ready | running | blocked | waiting_on(TaskId)

pub data Task {
  state: State,
  own_level: Size,
  level: Size,  // Counting loans.
  ticket: Int,  // Within a level, the lowest ticket goes first.
}

// Only `put` and `remove` change the table, so that the lines always agree with it.
pub type Lines {
  pub readonly tasks: Map<TaskId, Task> = Map(),
  // The keys are (level, ticket, task) and (holder, level, ticket, waiter).
  ready: SortedMap<(Int, Int, TaskId), ()> = SortedMap.new(),
  waiters: SortedMap<(TaskId, Int, Int, TaskId), ()> = SortedMap.new(),
}

pub fn Lines.new() -> Lines { Lines {} }

// Adds or replaces a task.
pub fn Lines.put(edit self, id: TaskId, task: Task) {
  @remove(id)
  @tasks[id] = task
  match task.state {
    :ready => _ = @ready.put((task.level, task.ticket, id), ())
    :waiting_on(holder) => _ = @waiters.put((holder, task.level, task.ticket, id), ())
    :running | :blocked => {}
  }
}

pub fn Lines.remove(edit self, id: TaskId) {
  task = @tasks.swap_remove(id) else return
  match task.state {
    :ready => _ = @ready.remove((task.level, task.ticket, id))
    :waiting_on(holder) => _ = @waiters.remove((holder, task.level, task.ticket, id))
    :running | :blocked => {}
  }
}

// Returns the task at the front of the highest level that has a ready one.
pub fn Lines.first_ready(self) -> TaskId? { (try @ready.first()).key.2 }

// The same, among the tasks that wait on this one.
pub fn Lines.first_waiter(self, holder: TaskId) -> TaskId? {
  // Level -1 comes before any real one.
  var rest = @waiters.iter().at_least((holder, -1, 0, TaskId(0)))
  (found, _, _, waiter) = (try rest.next()).key
  if found == holder { waiter } else { none }
}
