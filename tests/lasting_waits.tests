// A wait is lasting if it had already begun when the previous boost came. These use the default
// times, so a boost comes every second.
import mlfq { Outcome, Queue, TaskId, Turn }
import ./helpers { add_and_run, advance_to, level_of, limited_to, run, sink_jobs, used_by }

// Two jobs sink, and a third task waits on the second. A boost then picks the first.
fn a_lasting_wait(edit queue: Queue) -> (TaskId, TaskId, TaskId) {
  [k, j] = sink_jobs<2>(edit queue)
  p = add_and_run(edit queue, 30ms, :waiting_on(j))
  advance_to(edit queue, 1s)
  run(edit queue, k, 100ms, :yielded)
  (k, j, p)
}

test "a boost passes over the running task's lasting waiter, which pays for the whole turn" {
  var queue = limited_to(1)
  (k, j, p) = a_lasting_wait(edit queue)
  advance_to(edit queue, 1.99s)
  expect queue.next() == Turn { task: j, level: 1, slice: 20ms }
  queue.report(20ms, :yielded)
  expect used_by(queue, j) == 10ms and used_by(queue, k) == 0s and used_by(queue, p) == 50ms
  expect queue.next() == Turn { task: k, level: 0, slice: 10ms }
}

test "it pays even if no task is ready, or several boosts come" {
  var queue = limited_to(1)
  (k, j, p) = a_lasting_wait(edit queue)
  advance_to(edit queue, 1.99s)
  expect queue.next()?.task == j
  if each(true, false) { queue.cancel(k) } else { advance_to(edit queue, 5s) }
  queue.report(20ms, :yielded)
  expect used_by(queue, p) == 50ms
}

test "a lasting waiter is lifted with a task that's blocked or picked" {
  var queue = limited_to(1)
  (k, j, p) = a_lasting_wait(edit queue)
  advance_to(edit queue, 1.99s)
  outcome = each<Outcome>(:blocked, :yielded)
  run(edit queue, j, 5ms, outcome)
  if outcome is :yielded { queue.cancel(k) }
  advance_to(edit queue, 2s)
  expect used_by(queue, p) == 0s
}

test "a boost during a report comes before the wait that the report begins" {
  (length, used) = each((30ms, 0s), (29ms, 49ms))
  var queue = limited_to(1)
  [k, j] = sink_jobs<2>(edit queue)
  advance_to(edit queue, 970ms)
  p = add_and_run(edit queue, length, :waiting_on(j))
  advance_to(edit queue, 1s)
  run(edit queue, k, 100ms, :yielded)
  run(edit queue, j, 10ms, :yielded)
  advance_to(edit queue, 1.995s)
  run(edit queue, j, 10ms, :yielded)
  expect used_by(queue, p) == used
}

test "a new wait is passed over just if it's behind a lasting one" {
  var queue = limited_to(1)
  (_, j, p) = a_lasting_wait(edit queue)
  q = add_and_run(edit queue, 30ms, :waiting_on(p))
  r = add_and_run(edit queue, 30ms, :waiting_on(j))
  advance_to(edit queue, 1.99s)
  expect queue.next()?.task == j
  advance_to(edit queue, 2s)
  for task in [j, r] { expect used_by(queue, task) == 0s }
  for task in [p, q] {
    expect used_by(queue, task) == 30ms and level_of(queue, task) == 1
  }
}

test "a lasting wait is passed over behind a new one, until its chain ends at a blocked task" {
  var queue = limited_to(1)
  [k, j] = sink_jobs<2>(edit queue)
  p = add_and_run(edit queue, 30ms, :blocked)
  q = add_and_run(edit queue, 30ms, :waiting_on(p))
  advance_to(edit queue, 1s)
  run(edit queue, k, 100ms, :yielded)
  queue.wake(p)
  run(edit queue, p, 20ms, :waiting_on(j))
  run(edit queue, j, 10ms, :yielded)
  advance_to(edit queue, 1.995s)
  expect queue.next()?.task == j
  advance_to(edit queue, 2s)
  expect used_by(queue, p) == 0s and used_by(queue, q) == 10ms

  queue.report(5ms, :blocked)
  advance_to(edit queue, 3s)
  expect used_by(queue, q) == 0s
}

test "a lasting waiter that's woken and waits again has a new wait" {
  var queue = limited_to(1)
  (_, j, p) = a_lasting_wait(edit queue)
  queue.wake(p)
  run(edit queue, p, 1ms, :waiting_on(j))
  advance_to(edit queue, 1.99s)
  expect queue.next() == Turn { task: j, level: 1, slice: 20ms }
  expect used_by(queue, p) == 31ms
  advance_to(edit queue, 2s)
  expect used_by(queue, p) == 0s
}

test "no wait is lasting at the first boost" {
  var queue = limited_to(1)
  [_, j] = sink_jobs<2>(edit queue)
  p = add_and_run(edit queue, 30ms, :waiting_on(j))
  advance_to(edit queue, 990ms)
  run(edit queue, j, each(20ms, 5s), :yielded)
  expect used_by(queue, p) == 0s
}

test "with no limit, a boost lifts the running task's lasting waiter" {
  var queue = limited_to(none)
  (_, j, p) = a_lasting_wait(edit queue)
  run(edit queue, j, 30ms, :yielded)
  advance_to(edit queue, 1.99s)
  run(edit queue, j, 20ms, :yielded)
  expect used_by(queue, p) == 0s
}

test "a job that ten tasks wait on for good leaves time for 99 others" {
  var queue = limited_to(2)
  jobs = List.filled_by(100, _ => queue.add())
  for _ in 0..10 { _ = queue.add() }

  var time_run = Map.of(jobs, job => (job, 0s))
  while queue.now < 10m and queue.next() is some(turn) {
    if edit time_run.get(turn.task) is some(time) {
      time += turn.slice
      queue.report(turn.slice, :yielded)
    } else {
      queue.report(1ms, :waiting_on(jobs[0]))
    }
  }

  expect time_run[jobs[0]] < 20s
  for job in jobs[1..] { expect time_run[job] > 5s }
}
