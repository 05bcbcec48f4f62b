// The prices of a boost limit that README.md gives.
import mlfq { BoostLimit, Policy, Queue }
import ./helpers { level_of, limited_to, work_for }

test "long jobs get their turns further apart" {
  (boost_limit, expected) = each<(BoostLimit?, Duration)>((none, 990ms), (2, 9s))
  var queue = limited_to(boost_limit)
  var last_ran = Map.of(List.filled_by(100, _ => queue.add()), id => (id, 0s))
  var longest_gap = 0s
  while queue.now < 2m and queue.next() is some(turn) {
    if queue.now > 1m {
      longest_gap = max(longest_gap, queue.now - last_ran[turn.task])
    }

    queue.report(turn.slice, :yielded)
    last_ran[turn.task] = queue.now
  }

  expect longest_gap == expected
}

// Among 100 long jobs, a task works 2ms, blocks, and is woken at the next 16ms tick. Returns the
// longest that it took to do that work in ten minutes, once the long jobs had sunk.
fn worst_delay(policy: Policy, cuts_turns: Bool) -> Duration {
  var queue = Queue(policy)
  for _ in 0..100 { _ = queue.add() }
  task = queue.add()

  var work_left = 2ms, woken = 0s, worst = 0s
  while queue.now < 10m and queue.next() is some(turn) {
    most = if turn.task == task { min(turn.slice, work_left) } else { turn.slice }
    length = work_for(edit queue, most, cuts_turns, (edit ticked) => {
      if work_left == 0s and ticked.now % 16ms == 0s {
        ticked.wake(task)
        work_left = 2ms
        woken = ticked.now
      }
    })

    if turn.task == task { work_left -= length }
    is_done = turn.task == task and work_left == 0s
    if is_done and woken >= 30s { worst = max(worst, queue.now - woken) }
    queue.report(length, if is_done { :blocked } else { :interrupted })
  }

  worst
}

test "a task of short runs freezes if it uses up its allowances between two lifts" {
  (boost_limit, boost_period, cuts_turns, expected) = each<(BoostLimit?, Duration, Bool, Duration)>(
    (none, 1s, true, 1s),
    (2, 1s, true, 9078ms),
    (2, 500ms, true, 60ms),
    (2, 300ms, true, 13560ms),
    (2, 500ms, false, 9986ms),
  )

  expect worst_delay(Policy { boost_limit, boost_period }, cuts_turns) == expected
}

test "a job that's running at every boost can get twice the time of its equals" {
  var queue = limited_to(1)
  jobs = List.filled_by(10, _ => queue.add())
  var time_run = Map.of(jobs, job => (job, 0s))
  while queue.now < 10m and queue.next() is some(turn) {
    time_run[turn.task] += turn.slice
    queue.report(turn.slice, :yielded)
  }

  // That's between 1.9 and 2 times.
  for job in jobs[..9] { expect time_run[jobs[9]] * 10 / time_run[job] == 19 }
}

test "a job that's blocked at every boost can get ten times the time of its equals" {
  var queue = limited_to(2)
  jobs = List.filled_by(100, _ => queue.add())
  var time_run = Map.of(jobs, job => (job, 0s))
  while queue.now < 10m and queue.next() is some(turn) {
    time_run[turn.task] += turn.slice
    used = queue.status(turn.task)?.used else panic("the running task is there")
    sinks = turn.task == jobs[0] and used + turn.slice >= 100ms
    queue.report(turn.slice, if sinks { :blocked } else { :yielded })
    if level_of(queue, jobs[0]) == 0 { queue.wake(jobs[0]) }
  }

  usual = (queue.now - time_run[jobs[0]]) / 99
  expect time_run[jobs[0]] / usual == 10
}
