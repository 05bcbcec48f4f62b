import mlfq { BoostLimit, Outcome, Policy, Queue, TaskId, Turn }

// Takes the next turn, which has to be this task's, and reports it.
pub fn run(edit queue: Queue, task: TaskId, length: Duration, outcome: Outcome) -> ignorable Turn {
  turn = queue.next() else panic("no task is ready")
  expect turn.task == task
  queue.report(length, outcome)
  turn
}

pub fn level_of(queue: Queue, task: TaskId) -> Size? { queue.status(task)?.level }

pub fn used_by(queue: Queue, task: TaskId) -> Duration? { queue.status(task)?.used }

pub fn limited_to(boost_limit: BoostLimit?) -> Queue { Queue(Policy { boost_limit }) }

pub fn advance_to(edit queue: Queue, time: Duration) { queue.advance(time - queue.now) }
