// These use the default times, so a boost comes every second.
import mlfq { BoostLimit, Policy, Turn, Waits }
import ./helpers { add_and_run, advance_to, level_of, limited_to, run, sink_jobs, used_by }

test "a limit is at least 1, and the default has none" {
  expect BoostLimit.of(each(0, -1)) is none
  expect BoostLimit.of(1) == 1
  expect Policy {}.boost_limit is none
}

test "a boost picks the tasks that have been ready longest, and so do several in a row" {
  var queue = limited_to(2)
  [a, b, c] = sink_jobs<3>(edit queue)
  advance_to(edit queue, each(1s, 5s))
  for job in [a, b] {
    expect level_of(queue, job) == 0 and used_by(queue, job) == 0s
  }

  expect level_of(queue, c) == 2 and used_by(queue, c) == 100ms
}

test "a boost that has room for every task lifts them all" {
  var queue = limited_to(each(3, Int.max_value(), none))
  [a, b, c] = sink_jobs<3>(edit queue)
  advance_to(edit queue, 1s)
  for job in [a, b, c] {
    expect level_of(queue, job) == 0 and used_by(queue, job) == 0s
  }
}

test "a task that's passed over keeps its place, and its wait goes on" {
  var queue = limited_to(1)
  [a, b, c] = sink_jobs<3>(edit queue)
  advance_to(edit queue, 1.5s)
  waits = queue.waits()
  expect waits[0].count == 4 and waits[0].total_micros == 800_000
  expect waits[2] == Waits { count: 3, longest: 1.3s, total_micros: 3_400_000 }

  expect run(edit queue, a, 100ms, :yielded) == Turn { task: a, level: 0, slice: 10ms }
  advance_to(edit queue, 2s)
  expect level_of(queue, b) == 0 and level_of(queue, a) == 2 and level_of(queue, c) == 2
}

test "a task that has used no time still takes a place" {
  var queue = limited_to(1)
  (a, _) = (queue.add(), queue.add())
  run(edit queue, a, 100ms, :yielded)
  advance_to(edit queue, 1s)
  expect level_of(queue, a) == 2 and used_by(queue, a) == 100ms
}

test "a waiter is lifted just if the far end of its chain is" {
  var queue = limited_to(1)
  [a, b] = sink_jobs<2>(edit queue)
  c = add_and_run(edit queue, 100ms, :blocked)
  (p, q, r, s) = (queue.add(), queue.add(), queue.add(), queue.add())
  for (waiter, holder) in [(p, a), (q, b), (r, q), (s, c)] {
    run(edit queue, waiter, 30ms, :waiting_on(holder))
  }

  advance_to(edit queue, 1s)
  for task in [a, p, c, s] { expect used_by(queue, task) == 0s }
  for task in [q, r] { expect used_by(queue, task) == 30ms }
  expect used_by(queue, b) == 100ms and level_of(queue, b) == 1
}

test "a waiter is lifted through a chain of tasks that have used no time" {
  var queue = limited_to(1)
  (end, middle, waiter) = (queue.add(), queue.add(), queue.add())
  run(edit queue, end, 0s, :yielded)
  run(edit queue, middle, 0s, :waiting_on(end))
  run(edit queue, waiter, 30ms, :waiting_on(middle))
  run(edit queue, end, 0s, each(:yielded, :blocked))
  advance_to(edit queue, 1s)
  expect used_by(queue, waiter) == 0s
}

test "the running task takes no place, and a boost comes before its report" {
  var queue = limited_to(1)
  [a, b, c] = sink_jobs<3>(edit queue)
  advance_to(edit queue, 990ms)
  run(edit queue, a, 30ms, :yielded)
  expect used_by(queue, a) == 20ms and level_of(queue, a) == 1
  expect used_by(queue, b) == 0s and used_by(queue, c) == 100ms
  expect queue.next() == Turn { task: b, level: 0, slice: 10ms }
}

test "a boost lets the lender off only if it lifts that lender" {
  (limit, is_woken, pays) = each((1, true, true), (1, false, false), (2, true, false))
  lender_runs = each(4ms, 0s)
  var queue = limited_to(limit)
  [j, k] = sink_jobs<2>(edit queue)
  p = add_and_run(edit queue, lender_runs, :waiting_on(j))
  advance_to(edit queue, 995ms)
  expect queue.next()?.task == j
  if is_woken { queue.wake(p) }
  queue.report(10ms, :yielded)
  expect used_by(queue, j) == 5ms and used_by(queue, k) == 0s
  expect used_by(queue, p) == if pays { lender_runs + 10ms } else { 0s }
}

test "of two boosts in one turn, either can let the lender off" {
  var queue = limited_to(1)
  [j, k] = sink_jobs<2>(edit queue)
  p = add_and_run(edit queue, 4ms, :waiting_on(j))
  _ = queue.next()
  is_first = each(true, false)
  if not is_first { queue.wake(p) }
  advance_to(edit queue, 1s)
  if is_first { queue.wake(p) } else { queue.cancel(k) }
  advance_to(edit queue, 2s)
  queue.report(10ms, :yielded)
  expect used_by(queue, p) == 0s
}

test "a boost can outrank a turn, though it lifts the running task too" {
  var queue = limited_to(1)
  [a, b, _] = sink_jobs<3>(edit queue)
  expect not queue.is_outranked()
  expect queue.next() == Turn { task: a, level: 2, slice: 80ms }
  expect not queue.is_outranked()

  d = queue.add()
  expect queue.is_outranked()
  queue.cancel(d)
  expect not queue.is_outranked()

  advance_to(edit queue, 1s)
  expect level_of(queue, a) == 0 and level_of(queue, b) == 0
  expect queue.is_outranked()
}
