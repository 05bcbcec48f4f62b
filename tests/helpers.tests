import mlfq { BoostLimit, Outcome, Policy, Queue, TaskId, Turn }

// Takes the next turn, which has to be this task's, and reports it.
pub fn run(edit queue: Queue, task: TaskId, length: Duration, outcome: Outcome) -> ignorable Turn {
  turn = queue.next() else panic("no task is ready")
  expect turn.task == task
  queue.report(length, outcome)
  turn
}

// Adds a task, which has to get the next turn, and reports that turn.
pub fn add_and_run(edit queue: Queue, length: Duration, outcome: Outcome) -> ignorable TaskId {
  task = queue.add()
  run(edit queue, task, length, outcome)
  task
}

// Adds jobs, and has each yield after 100ms, which sinks it to the default policy's bottom level.
pub fn sink_jobs<count>(edit queue: Queue) -> [TaskId; count] {
  var jobs = [TaskId(0); count]
  for edit job in jobs { job = queue.add() }
  for job in jobs { run(edit queue, job, 100ms, :yielded) }
  jobs
}

pub fn level_of(queue: Queue, task: TaskId) -> Size? { queue.status(task)?.level }

pub fn used_by(queue: Queue, task: TaskId) -> Duration? { queue.status(task)?.used }

pub fn limited_to(boost_limit: BoostLimit?) -> Queue { Queue(Policy { boost_limit }) }

pub fn advance_to(edit queue: Queue, time: Duration) { queue.advance(time - queue.now) }

// Works on the turn that's out a millisecond at a time, and calls `on_tick` after each. It stops at
// `most`, or as soon as the turn is outranked if it cuts turns short. Returns the run's length.
pub fn work_for(
  edit queue: Queue,
  most: Duration,
  cuts_turns: Bool,
  on_tick: fn(edit Queue),
) -> Duration {
  var length = 0s
  while length < most and not (cuts_turns and queue.is_outranked()) {
    queue.advance(1ms)
    length += 1ms
    on_tick(edit queue)
  }

  length
}
