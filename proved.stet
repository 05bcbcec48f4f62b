// Laws that hold for every queue, in terms of what a caller can see. They're only here to be
// proved.
import ./mlfq { Outcome, Policy, Queue, TaskId }

// However two tasks' runs were split, the one that has used more time is never at a higher level.
pub proof fn more_time_never_ranks_higher(queue: Queue, a: TaskId, b: TaskId) {
  claim if queue.status(a) is some(first) and queue.status(b) is some(second) {
    if first.used >= second.used { first.own_level >= second.own_level }
  }
}

// Whether a task that yields, blocks or waits partway through a run, and then goes straight on, is
// charged just as if it hadn't stopped. Boosts may come anywhere in the run.
pub fn splitting_saves_nothing(
  queue: Queue,
  first: Duration,
  pause: Outcome,
  second: Duration,
) -> Bool {
  claim if succeeds { result }

  var whole = copy queue, split = copy queue
  turn = whole.next() else return true
  whole.report(first + second, :yielded)

  if split.next()?.task != turn.task { return true }
  split.report(first, pause)
  split.wake(turn.task)
  spec middle = split
  if split.next()?.task != turn.task { return true }
  split.report(second, :yielded)

  prove queue.boosts_by(queue.now) <= queue.boosts_by(middle.now) <= queue.boosts_by(split.now)
  split.status(turn.task)?.used == whole.status(turn.task)?.used
}

// A task is at the level that its used time has earned.
pub proof fn own_level_follows_used_time(queue: Queue, id: TaskId) {
  claim if queue.status(id) is some(task) {
    queue.policy.is_level_for(task.used.micros(), task.own_level)
  }
}

// Nobody waits on a task that's gone, or on one at a lower level.
pub proof fn every_waiter_lends(queue: Queue, id: TaskId) {
  claim if queue.status(id) is some(waiter) and waiter.state is :waiting_on(other) {
    queue.status(other) is some(holder) and holder.level <= waiter.level
  }
}

// A task is at its own level, unless one at a higher level is waiting on it right now.
pub proof fn no_loan_outlasts_its_wait(queue: Queue, id: TaskId) {
  claim if queue.status(id) is some(task) and task.level != task.own_level {
    task.level < task.own_level and queue.has_waiter_at(id, task.level)
  }
}
