// The table of tasks, and the line in which the ready ones stand.
import sorted { SortedMap }

// A queue numbers its tasks from 0, and never uses a number twice.
pub type TaskId = distinct Int

pub type State = ready | running | blocked

pub data Task {
  state: State,
  level: Size,
  ticket: Int,  // Within a level, the lowest ticket goes first.
}

// Only `put` and `remove` change the table, so that the line always agrees with it.
pub type Lines {
  pub readonly tasks: Map<TaskId, Task> = Map(),
  ready: SortedMap<(Int, Int, TaskId), ()> = SortedMap.new(),  // By level, and then by ticket.
}

pub fn Lines.new() -> Lines { Lines {} }

// Adds or replaces a task.
pub fn Lines.put(edit self, id: TaskId, task: Task) {
  if @tasks.put(id, task) is some(before) and before.state is :ready {
    _ = @ready.remove((before.level, before.ticket, id))
  }

  if task.state is :ready { _ = @ready.put((task.level, task.ticket, id), ()) }
}

pub fn Lines.remove(edit self, id: TaskId) {
  if @tasks.swap_remove(id) is some(before) and before.state is :ready {
    _ = @ready.remove((before.level, before.ticket, id))
  }
}

// Returns the task at the front of the highest level that has a ready one.
pub fn Lines.first_ready(self) -> TaskId? { (try @ready.first()).key.2 }
