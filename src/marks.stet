// Marks that lead a boost with a limit to the blocked and waiting tasks that it has to lift.
//
// Such a task is marked if it has used time, and so is each task ahead of it in its chain. A boost
// follows the marks back from the far ends of the chains that it lifts. So it never comes to a
// chain that it passes over, or to a crowd that has no time to forget. Ready and running tasks have
// no marks, since a boost finds those anyway.
import sorted { SortedMap }
import ./lines { Task, TaskId }

pub type Marks {
  blocked: Set<TaskId> = Set(),
  waiters: SortedMap<(TaskId, TaskId), ()> = SortedMap.new(),  // The keys are (holder, waiter).
}

pub fn Marks.new() -> Marks { Marks {} }

// Marks a task, and its chain as far as the first task that's marked already.
pub fn Marks.add(edit self, tasks: Map<TaskId, Task>, id: TaskId) {
  var at = id
  while tasks[at].state is :waiting_on(holder) {
    if @waiters.put((holder, at), ()) is not none { return }
    at = holder
  }

  if tasks[at].state is :blocked { @blocked.add(at) }
}

// Unmarks a task that's about to be woken or canceled.
//
// The waiters ahead of it keep their marks until they're lifted, or else each short wait on a long
// chain would walk all of it. A blocked holder doesn't, since a crowd of those would slow a boost.
pub fn Marks.remove(edit self, tasks: Map<TaskId, Task>, used: Map<TaskId, Duration>, id: TaskId) {
  match tasks.get(id)?.state {
    some(:blocked) => @blocked.swap_remove(id)
    some(:waiting_on(holder)) => {
      _ = @waiters.remove((holder, id))
      if not @is_needed(used, holder) { @blocked.swap_remove(holder) }
    }
    else => {}
  }
}

// Whether a task has to be marked while it's blocked or waiting.
pub fn Marks.is_needed(self, used: Map<TaskId, Duration>, id: TaskId) -> Bool {
  (used.get(id) else 0s) > 0s or @first_waiter(id) is not none
}

// Returns these tasks, and each marked one whose chain ends at one of them or at a blocked task.
// None of them is marked afterward.
pub fn Marks.collect(edit self, ends: [TaskId]) -> List<TaskId> {
  var found = ends + @blocked.keys()
  @blocked = Set()
  var done = 0
  while done < found.size {
    if @first_waiter(found[done]) is some(waiter) {
      _ = @waiters.remove((found[done], waiter))
      found.push(waiter)
    } else {
      done += 1
    }
  }

  found
}

// Returns a marked task that waits on this one.
fn Marks.first_waiter(self, holder: TaskId) -> TaskId? {
  var rest = @waiters.iter().at_least((holder, TaskId(Int.min_value())))
  (found, waiter) = (try rest.next()).key
  if found == holder { waiter } else { none }
}
