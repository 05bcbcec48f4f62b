import mlfq { Queue, Waits }
import ./helpers { add_and_run, run, sink_jobs }

test "a new queue has no waits at any level" {
  expect Queue().waits() == [Waits {}, Waits {}, Waits {}]
  expect Waits {}.mean() is none
}

test "a wait lasts from becoming ready until the turn, and time spent blocked isn't part of it" {
  var queue = Queue()
  (first, second) = (queue.add(), queue.add())
  run(edit queue, first, 6ms, :blocked)
  run(edit queue, second, 3ms, :finished)
  queue.wake(first)
  run(edit queue, first, 1ms, :finished)
  expect queue.waits()[0] == Waits { count: 3, longest: 6ms, total_micros: 6000 }
  expect queue.waits()[0].mean() == 2ms
}

test "a wait of no length counts only if it ends in a turn" {
  var queue = Queue()
  queue.cancel(queue.add())
  expect queue.waits()[0] == Waits {}

  canceled = queue.add()
  queue.advance(7ms)
  queue.cancel(canceled)
  expect queue.waits()[0] == Waits { count: 1, longest: 7ms, total_micros: 7000 }

  add_and_run(edit queue, 1ms, :finished)
  expect queue.waits()[0] == Waits { count: 2, longest: 7ms, total_micros: 7000 }
  expect queue.waits()[0].mean() == 3.5ms
}

test "a mean is rounded down" {
  expect Waits { count: 3, longest: 3us, total_micros: 5 }.mean() == 1us
  expect Waits { count: 3, longest: 3us, total_micros: 6 }.mean() == 2us
}

test "a starving level shows its wait, and keeps it after the boost" {
  var queue = Queue()
  [task] = sink_jobs<1>(edit queue)
  queue.advance(500ms)
  expect queue.waits()[2] == Waits { count: 1, longest: 500ms, total_micros: 500_000 }

  queue.advance(450ms)
  run(edit queue, task, 1ms, :finished)
  expect queue.waits().map(level => level.longest) == [50ms, 0s, 900ms]
}

test "a boost doesn't split a wait at the top level" {
  var queue = Queue()
  add_and_run(edit queue, 1ms, :yielded)
  queue.advance(3s)
  expect queue.waits()[0].longest == 3s
}

test "a borrower waits at the lent level, from when the loan starts" {
  var queue = Queue()
  [holder] = sink_jobs<1>(edit queue)
  add_and_run(edit queue, 7ms, :waiting_on(holder))
  queue.advance(2ms)
  queue.cancel(holder)
  expect queue.waits().map(level => level.longest) == [2ms, 0s, 7ms]
}

test "a task that's added during a run waits only for the rest of it" {
  var queue = Queue()
  _ = queue.add()
  _ = queue.next()
  queue.advance(8ms)
  _ = queue.add()
  queue.report(10ms, :finished)
  expect queue.waits()[0].longest == 2ms
}

test "a total may be more than a Duration holds" {
  var queue = Queue()
  for _ in 0..100 { _ = queue.add() }
  forever = Duration.from_seconds(Int.max_value())
  queue.advance(forever)
  expect queue.waits()[0].total_micros == i128(forever.micros()) * 100
  expect queue.waits()[0].mean() == forever
}
