// Who pays for a turn on a loan. With the default policy, a task sinks after 20 and 100 ms in all.
import mlfq { Outcome, Policy, Queue, TaskId }
import random

test "a long job gets no more than its share by having a helper wait on it" {
  var queue = Queue()
  (a, b, helper) = (queue.add(), queue.add(), queue.add())
  var had = Map.of_pairs([(a, 0s), (b, 0s)])
  while queue.now < 10s {
    turn = queue.next() else panic("the long jobs are ready")
    if turn.task == helper {
      queue.report(0s, :waiting_on(a))
    } else {
      queue.report(turn.slice, :yielded)
      had[turn.task] += turn.slice
    }
  }

  expect (had[a], had[b]) == (5s, 5s)
}

test "however tasks wait and split their runs, each turn comes out of one allowance" (seed: u64) {
  var rng = random.new(seed), queue = Queue(Policy { boost_period: 1h })
  tasks = List.filled_by(2 + rng.below(7), _ => queue.add())
  var paid = Map<(TaskId, Int), Duration>()
  for _ in 0..200 {
    if rng.below(4) == 0 { queue.wake(tasks[rng.below(tasks.size)]) }
    before = copy queue
    turn = queue.next() else continue
    length = min(turn.slice, (1 + rng.below(20)) * 1ms)
    outcome: Outcome = match rng.below(8) {
      0 => :blocked
      1..=2 => :waiting_on(tasks[rng.below(tasks.size)])
      else => :yielded
    }

    queue.report(length, outcome) catch :deadlock { queue.report(length, :yielded) }

    // Besides the task that ran, just one is charged for a loan, and none otherwise.
    is_lent = before.status(turn.task)?.own_level != turn.level
    others =
      tasks.filter(id => id != turn.task and queue.status(id)?.used != before.status(id)?.used)
    expect others.size == if is_lent { 1 } else { 0 }

    payer = others.first() else turn.task
    earlier = before.status(payer) else panic("no task finishes")
    expect earlier.own_level == turn.level and queue.status(payer)?.used == earlier.used + length
    paid.get_or_insert((payer, turn.level), 0s) += length
    if queue.policy.upper_levels.get(turn.level) is some(limits) {
      expect paid[(payer, turn.level)] <= limits.allowance
    }
  }
}
