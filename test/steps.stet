// The steps that the scripts share. `run` and `add_and_run` mean what they do in
// tests/helpers.tests, which a script can't import.
import mlfq { Outcome, Queue, TaskId }

// Takes the next turn, whichever task's it is, and reports it.
pub fn run_next(edit queue: Queue, length: Duration, outcome: Outcome) -> ignorable TaskId {
  turn = queue.next() else panic("no task is ready")
  queue.report(length, outcome)
  turn.task
}

// Takes the next turn, which has to be this task's, and reports it.
pub fn run(edit queue: Queue, task: TaskId, length: Duration, outcome: Outcome) {
  if run_next(edit queue, length, outcome) != task { panic("the turn went to another task") }
}

// Adds a task, which has to get the next turn, and reports that turn.
pub fn add_and_run(edit queue: Queue, length: Duration, outcome: Outcome) -> ignorable TaskId {
  task = queue.add()
  run(edit queue, task, length, outcome)
  task
}
