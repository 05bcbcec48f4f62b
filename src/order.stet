// What the claims say about the order in which tasks became ready, whatever their levels. Nothing
// here is built.
import ./lines { Task, TaskId }

// Whether both tasks are ready, and the first has been for longer.
pub spec fn is_ahead(tasks: Map<TaskId, Task>, first: TaskId, second: TaskId) -> Bool {
  tasks.get(first) is some(earlier)
    and tasks.get(second) is some(later)
    and earlier.state is :ready
    and later.state is :ready
    and (earlier.ticket, first) < (later.ticket, second)
}

// The number of tasks that have been ready for longer than this one.
pub spec fn count_ahead(tasks: Map<TaskId, Task>, id: TaskId) -> Int {
  opaque

  claim result >= 0

  tasks.entry_list().count(entry => is_ahead(tasks, entry.key, id))
}

// Whether a task is among this many that have been ready longest.
pub spec fn is_among_first(tasks: Map<TaskId, Task>, most: Int, id: TaskId) -> Bool {
  tasks.get(id)?.state == :ready and count_ahead(tasks, id) < most
}

// The task that's been ready longest, given any that's ready.
pub spec fn front(tasks: Map<TaskId, Task>, id: TaskId) -> TaskId {
  opaque

  claim result == id or is_ahead(tasks, result, id)
  claim count_ahead(tasks, result) == 0
    and every other: TaskId { not is_ahead(tasks, other, result) }
  decreases count_ahead(tasks, id)

  ahead = tasks.entry_list().first_where(entry => is_ahead(tasks, entry.key, id)) else return id
  proof has_fewer_ahead(tasks, ahead.key, id)
  front(tasks, ahead.key)
}

// If each task that's counted in one table is counted in another, that count is no smaller.
pub proof fn counts_no_more(
  few: Map<TaskId, Task>,
  many: Map<TaskId, Task>,
  in_few: fn(TaskId, Task) -> Bool,
  in_many: fn(TaskId, Task) -> Bool,
) {
  require every id, task in few {
    if in_few(id, task) { many.get(id) is some(other) and in_many(id, other) }
  }

  claim few.entry_list().count(entry => in_few(entry.key, entry.value))
    <= many.entry_list().count(entry => in_many(entry.key, entry.value))

  pigeonhole(
    few.entry_list().filter(entry => in_few(entry.key, entry.value)),
    entry => entry.key,
    many.entry_list().filter(entry => in_many(entry.key, entry.value)).map(entry => entry.key),
  )
}

// A list that has just the tasks ahead of one, once each, is as long as their count.
pub proof fn counts_list(tasks: Map<TaskId, Task>, id: TaskId, ahead: [TaskId]) {
  require ahead.all_distinct(other => other)
  require every other: TaskId { ahead.has(other) == is_ahead(tasks, other, id) }

  claim count_ahead(tasks, id) == ahead.size

  entries = tasks.entry_list().filter(entry => is_ahead(tasks, entry.key, id))
  pigeonhole(entries, entry => entry.key, ahead)
  pigeonhole(ahead, other => other, entries.map(entry => entry.key))
}

pub proof fn has_fewer_ahead(tasks: Map<TaskId, Task>, first: TaskId, second: TaskId) {
  claim if is_ahead(tasks, first, second) { count_ahead(tasks, first) < count_ahead(tasks, second) }
}

// No two ready tasks have the same number ahead, so there are no more of the first than there
// should be.
pub proof fn first_are_few(tasks: Map<TaskId, Task>, most: Int, is_counted: fn(TaskId) -> Bool) {
  require most >= 0, every id, _ in tasks { not is_counted(id) or is_among_first(tasks, most, id) }

  claim tasks.entry_list().count(entry => is_counted(entry.key)) <= most

  prove every first: TaskId {
    every second: TaskId {
      if is_ahead(tasks, first, second) { count_ahead(tasks, first) < count_ahead(tasks, second) }
    }
  } by {
    has_fewer_ahead(tasks, first, second)  // Of any two ready tasks, one is ahead.
  }

  counted = tasks.entry_list().filter(entry => is_counted(entry.key))
  pigeonhole_in_range(counted, entry => count_ahead(tasks, entry.key), 0, most)
}
