// These use the default times, so a boost comes every second.
import mlfq { Outcome, Policy, Queue, TaskId, Turn }
import ./helpers { add_and_run, advance_to, run, sink_jobs, used_by }

// Sinks jobs to the bottom level, and begins the first one's turn at this time.
fn begin_bottom_turn<count>(edit queue: Queue, at: Duration) -> [TaskId; count] {
  jobs = sink_jobs<count>(edit queue)
  advance_to(edit queue, at)
  expect queue.next() == Turn { task: jobs[0], level: 2, slice: 80ms }
  jobs
}

// Interrupts the turn for a new task, and returns that.
fn interrupt_after(edit queue: Queue, length: Duration) -> TaskId {
  queue.advance(length)
  task = queue.add()
  queue.report(length, :interrupted)
  task
}

fn click_after(edit queue: Queue, length: Duration) {
  click = interrupt_after(edit queue, length)
  run(edit queue, click, 2ms, :finished)
}

// Both jobs get a full slice, and the one that ran last goes second.
fn expect_lost_place(edit queue: Queue, a: TaskId, b: TaskId) {
  expect run(edit queue, b, 80ms, :yielded).slice == 80ms
  expect queue.next() == Turn { task: a, level: 2, slice: 80ms }
}

test "an interrupted task finishes its slice, and begins a new wait meanwhile" {
  var queue = Queue()
  [a, b] = begin_bottom_turn<2>(edit queue, at: 200ms)
  click_after(edit queue, 30ms)
  expect used_by(queue, a) == 130ms
  expect queue.next() == Turn { task: a, level: 2, slice: 50ms }
  expect queue.waits()[2].count == 3 and queue.waits()[2].total_micros == 134_000

  queue.report(50ms, :yielded)
  expect_lost_place(edit queue, a, b)
}

test "it can be interrupted again, until its slice is used up" {
  var queue = Queue()
  [a, b] = begin_bottom_turn<2>(edit queue, at: 200ms)
  click_after(edit queue, 30ms)
  expect queue.next() == Turn { task: a, level: 2, slice: 50ms }
  click_after(edit queue, 20ms)
  expect queue.next() == Turn { task: a, level: 2, slice: 30ms }
  click_after(edit queue, each(30ms, 31ms))
  expect_lost_place(edit queue, a, b)
}

test "interrupting a turn that isn't outranked is a yield" {
  var queue = Queue()
  [a, b] = begin_bottom_turn<2>(edit queue, at: 200ms)
  queue.report(30ms, :interrupted)
  expect_lost_place(edit queue, a, b)
}

test "a task that yields loses its place, even if it's outranked" {
  var queue = Queue()
  [a, b] = begin_bottom_turn<2>(edit queue, at: 200ms)
  click = queue.add()
  queue.report(30ms, :yielded)
  run(edit queue, click, 2ms, :finished)
  expect_lost_place(edit queue, a, b)
}

test "what's left of a slice is for one turn only" {
  var queue = Queue()
  [a, b] = begin_bottom_turn<2>(edit queue, at: 200ms)
  click_after(edit queue, 30ms)
  expect run(edit queue, a, 10ms, :blocked).slice == 50ms
  queue.wake(a)
  expect_lost_place(edit queue, a, b)
}

test "a turn on a loan is what's left of the slice, or the lent level's if that's less" {
  var queue = Queue()
  [a, _] = begin_bottom_turn<2>(edit queue, at: 200ms)
  (length, slice) = each((75ms, 5ms), (30ms, 10ms))
  lender = interrupt_after(edit queue, length)
  run(edit queue, lender, 1ms, :waiting_on(a))
  expect queue.next() == Turn { task: a, level: 0, slice }
}

test "a boost counts an interrupted task as ready since it took its place" {
  var queue = Queue(Policy { boost_limit: 1 })
  [a, b] = begin_bottom_turn<2>(edit queue, at: 200ms)
  (length, slice) = each((30ms, 10ms), (75ms, 5ms))
  click_after(edit queue, length)
  expect queue.now == 202ms + length

  advance_to(edit queue, 1s)
  expect used_by(queue, a) == 0s and used_by(queue, b) == 100ms
  expect queue.next() == Turn { task: a, level: 0, slice }
}

test "a task whose loan has ended finishes its slice at its own level" {
  var queue = Queue()
  [j, k] = sink_jobs<2>(edit queue)
  p = add_and_run(edit queue, 4ms, :waiting_on(j))
  expect queue.next() == Turn { task: j, level: 0, slice: 10ms }

  d = queue.add()
  queue.cancel(p)
  queue.report(4ms, :interrupted)
  run(edit queue, d, 2ms, :finished)
  expect queue.next() == Turn { task: j, level: 2, slice: 6ms }
}

test "a lender pays for an interrupted turn as it does for a yield" {
  var queue = Queue()
  [job] = sink_jobs<1>(edit queue)
  lender = add_and_run(edit queue, 30ms, :waiting_on(job))
  expect queue.next()?.level == 1

  _ = queue.add()
  queue.report(5ms, each<Outcome>(:yielded, :interrupted))
  expect used_by(queue, job) == 105ms and used_by(queue, lender) == 35ms
}

test "a boost that the report itself brings doesn't make the turn outranked" {
  var queue = Queue()
  [a, b] = begin_bottom_turn<2>(edit queue, at: 200ms)
  queue.report(720ms, :yielded)
  expect queue.next()?.task == b
  queue.report(1ms, :yielded)
  expect queue.next()?.task == a

  // With 1ms left of the slice, a's next turn would be that long.
  queue.report(79ms, :interrupted)
  run(edit queue, b, 10ms, :yielded)
  expect queue.next() == Turn { task: a, level: 0, slice: 10ms }
}

test "an interruption is refused where a yield is, and that changes nothing" {
  var queue = Queue()
  expect queue.report(1ms, :interrupted) fails :no_turn_in_progress
  [a, _] = begin_bottom_turn<2>(edit queue, at: 200ms)
  click = queue.add()
  expect queue.report(-1us, :interrupted) fails :negative_time
  expect queue.report(Duration.from_seconds(Int.max_value()), :interrupted) fails :clock_overflow

  queue.report(0s, :interrupted)
  queue.cancel(click)
  expect queue.next() == Turn { task: a, level: 2, slice: 80ms }
}

test "the tasks that a boost picks get the next turns, ahead of one that it interrupts" {
  var queue = Queue()
  jobs = begin_bottom_turn<3>(edit queue, at: 990ms)
  queue.advance(10ms)
  late = queue.add()
  queue.report(10ms, :interrupted)
  for task in [jobs[1], jobs[2], jobs[0], late] { run(edit queue, task, 1ms, :finished) }
}

test "the interrupted task stays ahead of those that the boost passed over" {
  var queue = Queue(Policy { boost_limit: 1 })
  jobs = begin_bottom_turn<3>(edit queue, at: 990ms)

  // The boost comes either during the turn or during its report.
  queue.advance(each(5ms, 10ms))
  click = queue.add()
  queue.report(15ms, :interrupted)
  for task in [jobs[1], jobs[0], click] { run(edit queue, task, 100ms, :yielded) }
  expect queue.next()?.task == jobs[2]
}

test "a task that goes behind a boost's picks still has only the rest of its slice" {
  var queue = Queue(Policy { boost_limit: each(none, 1) })
  jobs = begin_bottom_turn<2>(edit queue, at: 990ms)
  queue.advance(75ms)
  queue.report(75ms, :interrupted)
  run(edit queue, jobs[1], 1ms, :finished)
  expect queue.next() == Turn { task: jobs[0], level: 1, slice: 5ms }
}

test "the next boost picks that task next, and not the ones that it was ahead of" {
  var queue = Queue(Policy { boost_limit: 1 })
  jobs = begin_bottom_turn<3>(edit queue, at: 990ms)
  queue.advance(40ms)
  queue.report(40ms, :interrupted)
  run(edit queue, jobs[1], 1ms, :finished)
  queue.advance(1s)
  expect used_by(queue, jobs[0]) == 0s and used_by(queue, jobs[2]) == 100ms
}
