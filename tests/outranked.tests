import mlfq { Queue }
import ./helpers { add_and_run, level_of, run, sink_jobs, used_by }

test "a turn is outranked just while a ready task is above it" {
  var queue = Queue()
  expect not queue.is_outranked()
  _ = sink_jobs<2>(edit queue)
  expect queue.next()?.level == 2
  expect not queue.is_outranked()

  click = queue.add()
  expect queue.is_outranked()
  queue.cancel(click)
  expect not queue.is_outranked()
}

test "a turn that's cut short for a woken task is charged like any other" {
  var queue = Queue()
  (job, click) = (queue.add(), queue.add())
  run(edit queue, job, 100ms, :yielded)
  run(edit queue, click, 1ms, :blocked)
  _ = queue.next()
  expect not queue.is_outranked()

  queue.wake(click)
  expect queue.is_outranked()
  queue.report(3ms, :yielded)
  expect not queue.is_outranked() and used_by(queue, job) == 103ms
  expect queue.next()?.task == click
}

test "a turn is outranked when its loan ends" {
  var queue = Queue()
  [j, _] = sink_jobs<2>(edit queue)
  p = add_and_run(edit queue, 4ms, :waiting_on(j))
  expect queue.next()?.level == 0

  _ = queue.add()
  expect not queue.is_outranked()
  queue.cancel(p)
  expect queue.is_outranked() and level_of(queue, j) == 2
}

test "the run so far doesn't make a turn outranked" {
  var queue = Queue()
  _ = (queue.add(), queue.add())
  _ = queue.next()
  queue.advance(500ms)
  expect not queue.is_outranked()
}
