// Who pays for a turn on a loan. With the default policy, a task sinks after 20 and 100 ms in all.
import mlfq { Outcome, Policy, Queue, Status, TaskId, Turn }
import random
import ./helpers { add_and_run, level_of, run, sink_jobs, used_by }

// Returns a job that's ready at the bottom, and two lenders that wait on it after 4ms and 1ms.
fn two_lenders(edit queue: Queue) -> (TaskId, TaskId, TaskId) {
  job = add_and_run(edit queue, 100ms, :blocked)
  (first, second) = (queue.add(), queue.add())
  run(edit queue, first, 4ms, :waiting_on(job))
  run(edit queue, second, 1ms, :waiting_on(job))
  queue.wake(job)
  (job, first, second)
}

// Takes the next turn, which has to be just this one, and uses all of it.
fn use_slice(edit queue: Queue, task: TaskId, slice: Duration, level: Size) {
  expect run(edit queue, task, slice, :yielded) == Turn { task, level, slice }
}

fn ready_at(level: Size, used: Duration) -> Status {
  Status { state: :ready, level, own_level: level, used }
}

test "a long job gets no more than its share by having a helper wait on it" {
  var queue = Queue()
  (a, b, helper) = (queue.add(), queue.add(), queue.add())
  var had = Map.of_pairs([(a, 0s), (b, 0s)])
  while queue.now < 10s {
    turn = queue.next() else panic("the long jobs are ready")
    if turn.task == helper {
      queue.report(0s, :waiting_on(a))
    } else {
      queue.report(turn.slice, :yielded)
      had[turn.task] += turn.slice
    }
  }

  expect (had[a], had[b]) == (5s, 5s)
}

test "however tasks wait and split their runs, each turn comes out of one allowance" (seed: u64) {
  var rng = random.new(seed), queue = Queue(Policy { boost_period: 1h })
  tasks = List.filled_by(2 + rng.below(7), _ => queue.add())
  var paid = Map<(TaskId, Int), Duration>()
  for _ in 0..200 {
    if rng.below(4) == 0 { queue.wake(tasks[rng.below(tasks.size)]) }
    before = copy queue
    turn = queue.next() else continue
    length = min(turn.slice, (1 + rng.below(20)) * 1ms)
    outcome: Outcome = match rng.below(8) {
      0 => :blocked
      1..=2 => :waiting_on(tasks[rng.below(tasks.size)])
      else => :yielded
    }

    queue.report(length, outcome) catch :deadlock { queue.report(length, :yielded) }

    // Besides the task that ran, just one is charged for a loan, and none otherwise.
    is_lent = before.status(turn.task)?.own_level != turn.level
    others = tasks.filter(id => id != turn.task and used_by(queue, id) != used_by(before, id))
    expect others.size == if is_lent { 1 } else { 0 }

    payer = others.first() else turn.task
    earlier = before.status(payer) else panic("no task finishes")
    expect earlier.own_level == turn.level and used_by(queue, payer) == earlier.used + length
    paid.get_or_insert((payer, turn.level), 0s) += length
    if queue.policy.upper_levels.get(turn.level) is some(limits) {
      expect paid[(payer, turn.level)] <= limits.allowance
    }
  }
}

test "a lender pays for the turns on its loan, and then lends the level that it has sunk to" {
  var queue = Queue()
  [job] = sink_jobs<1>(edit queue)
  lender = add_and_run(edit queue, 4ms, :waiting_on(job))
  use_slice(edit queue, job, 10ms, 0)
  use_slice(edit queue, job, 6ms, 0)
  expect queue.now == 120ms and used_by(queue, job) == 116ms
  expect used_by(queue, lender) == 20ms and level_of(queue, lender) == 1
  use_slice(edit queue, job, 20ms, 1)
}

test "a waiter pays nothing for a turn at its holder's own level" {
  var queue = Queue()
  (waiter, job) = (queue.add(), queue.add())
  run(edit queue, waiter, 1ms, :waiting_on(job))
  use_slice(edit queue, job, 10ms, 0)
  expect used_by(queue, waiter) == 1ms
}

test "the lender that began to wait first pays until it sinks, and then the next one does" {
  var queue = Queue()
  (job, first, second) = two_lenders(edit queue)
  use_slice(edit queue, job, 10ms, 0)
  use_slice(edit queue, job, 6ms, 0)
  expect used_by(queue, first) == 20ms and used_by(queue, second) == 1ms
  use_slice(edit queue, job, 10ms, 0)
  expect used_by(queue, first) == 20ms and used_by(queue, second) == 11ms
}

test "a lender that's woken and waits again goes behind the others" {
  var queue = Queue()
  (job, first, second) = two_lenders(edit queue)
  run(edit queue, job, 0s, :blocked)
  queue.wake(first)
  run(edit queue, first, 0s, :waiting_on(job))
  queue.wake(job)
  use_slice(edit queue, job, 10ms, 0)
  expect used_by(queue, first) == 4ms and used_by(queue, second) == 11ms
}

test "a task that only passes a loan along pays nothing" {
  var queue = Queue()
  [job] = sink_jobs<1>(edit queue)
  middle = add_and_run(edit queue, 30ms, :waiting_on(job))
  lender = add_and_run(edit queue, 15ms, :waiting_on(middle))
  use_slice(edit queue, job, 5ms, 0)
  expect used_by(queue, lender) == 20ms and used_by(queue, middle) == 30ms
  use_slice(edit queue, job, 20ms, 1)
  expect used_by(queue, lender) == 20ms and used_by(queue, middle) == 50ms
}

test "a lender pays for a whole overrun, however the turn ends" {
  var queue = Queue()
  other = add_and_run(edit queue, 0s, :blocked)
  [job] = sink_jobs<1>(edit queue)
  lender = add_and_run(edit queue, 4ms, :waiting_on(job))
  run(edit queue, job, 96ms, each(:finished, :yielded, :blocked, :waiting_on(other)))
  expect used_by(queue, lender) == 100ms and level_of(queue, lender) == 2
}

test "a loan lasts at its level for just the lender's allowance, however the borrower splits it" {
  var queue = Queue()
  other = add_and_run(edit queue, 0s, :blocked)
  [job] = sink_jobs<1>(edit queue)
  add_and_run(edit queue, 4ms, :waiting_on(job))
  piece = each(100us, 3ms, 10ms - 1us, 10ms)
  pause: Outcome = each(:yielded, :blocked, :waiting_on(other))
  var total = 0s
  while queue.next() is some(turn) and turn.level == 0 {
    length = min(piece, turn.slice)
    queue.report(length, pause)
    queue.wake(job)
    total += length
    expect total <= 16ms
  }

  expect total == 16ms
}

test "a lender that's woken during the turn still pays" {
  var queue = Queue()
  [job] = sink_jobs<1>(edit queue)
  lender = add_and_run(edit queue, 4ms, :waiting_on(job))
  _ = queue.next()
  queue.wake(lender)
  queue.report(16ms, :yielded)
  expect queue.status(lender) == ready_at(1, 20ms) and level_of(queue, job) == 2
}

test "a woken lender keeps its place among the ready tasks as it sinks" {
  var queue = Queue()
  (earlier, later) = (queue.add(), queue.add())
  for task in [earlier, later] { run(edit queue, task, 20ms, :blocked) }
  [job] = sink_jobs<1>(edit queue)
  lender = add_and_run(edit queue, 4ms, :waiting_on(job))
  _ = queue.next()
  for task in [earlier, lender, later] { queue.wake(task) }
  queue.report(16ms, :yielded)
  for task in [earlier, lender, later] { use_slice(edit queue, task, 20ms, 1) }
}

test "nobody pays in place of a lender that's canceled during the turn" {
  var queue = Queue()
  (job, first, second) = two_lenders(edit queue)
  _ = queue.next()
  queue.cancel(first)
  queue.report(10ms, :yielded)
  expect used_by(queue, second) == 1ms and used_by(queue, job) == 110ms
}

test "a lender pays nothing for a turn that a boost comes in, even at its very end" {
  var queue = Queue()
  [job] = sink_jobs<1>(edit queue)
  lender = add_and_run(edit queue, 4ms, :waiting_on(job))
  queue.advance(891ms)
  (length, after_boost) = each((10ms, 5ms), (5ms, 0s))
  run(edit queue, job, length, :yielded)
  expect queue.status(job) == ready_at(0, after_boost)
  expect used_by(queue, lender) == 0s and queue.status(lender)?.own_level == 0
}

test "a lender pays nothing if a boost comes between the run and its report" {
  var queue = Queue()
  [job] = sink_jobs<1>(edit queue)
  lender = add_and_run(edit queue, 4ms, :waiting_on(job))
  _ = queue.next()
  queue.advance(1s)
  queue.report(10ms, :yielded)
  expect used_by(queue, lender) == 0s
}

test "a refused report charges no lender, and a last one charges it before it's woken" {
  var queue = Queue()
  (_, first, second) = two_lenders(edit queue)
  _ = queue.next()
  expect queue.report(16ms, :waiting_on(first)) fails :deadlock
  expect used_by(queue, first) == 4ms
  queue.report(16ms, :finished)
  expect queue.status(first) == ready_at(1, 20ms)

  // With both back at the top, it's only the order of their waking that puts the second ahead.
  queue.advance(each(0s, 1s))
  expect queue.next() == Turn { task: second, level: 0, slice: 10ms }
}

test "a lender still pays if its chain to the borrower is broken during the turn" {
  var queue = Queue()
  [job] = sink_jobs<1>(edit queue)
  middle = add_and_run(edit queue, 30ms, :waiting_on(job))
  lender = add_and_run(edit queue, 1ms, :waiting_on(middle))
  _ = queue.next()
  if each(true, false) { queue.wake(middle) } else { queue.cancel(middle) }
  queue.report(10ms, :yielded)
  expect used_by(queue, lender) == 11ms
}

test "a woken lender sinks before the borrower's wait lifts it, so its wait for a turn starts again" {
  var queue = Queue()
  (_, first, _) = two_lenders(edit queue)
  _ = queue.next()
  queue.wake(first)
  queue.report(16ms, :waiting_on(first))
  queue.advance(5ms)
  expect level_of(queue, first) == 0 and queue.waits()[0].longest == 16ms
}
