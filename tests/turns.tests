// The default policy has slices of 10, 20 and 80 ms, and a task sinks after 20 and 100 ms in all.
import mlfq { Policy, Queue, Turn }
import ./helpers { add_and_run, level_of, run, used_by }

test "an empty queue has no turn to give" {
  var queue = Queue()
  expect queue.next() is none
}

test "tasks at one level take turns" {
  var queue = Queue()
  tasks = [queue.add(), queue.add(), queue.add()]
  for _ in 0..3 {
    for task in tasks { run(edit queue, task, 1ms, :yielded) }
  }
}

test "a long job sinks to longer turns, and a new one goes ahead of it" {
  var queue = Queue()
  long = queue.add()
  for (level, slice) in [
    (0, 10ms),
    (0, 10ms),
    (1, 20ms),
    (1, 20ms),
    (1, 20ms),
    (1, 20ms),
    (2, 80ms),
  ] {
    expect run(edit queue, long, slice, :yielded) == Turn { task: long, level, slice }
  }

  short = add_and_run(edit queue, 3ms, :finished)
  expect queue.status(short) is none and queue.size() == 1
  run(edit queue, long, 1ms, :yielded)
}

test "yielding just before the slice ends doesn't keep a task at the top" {
  var queue = Queue()
  task = add_and_run(edit queue, 10ms - 1us, :yielded)
  run(edit queue, task, 10ms - 1us, :yielded)
  expect run(edit queue, task, 2us, :yielded) == Turn { task, level: 0, slice: 2us }
  expect level_of(queue, task) == 1
}

test "an overrun is charged in full, and can drop a task by several levels" {
  var queue = Queue()
  task = add_and_run(edit queue, 100ms, :yielded)
  expect level_of(queue, task) == 2 and used_by(queue, task) == 100ms
}

test "a finished task's id isn't given out again" {
  var queue = Queue()
  first = add_and_run(edit queue, 1ms, :finished)
  expect queue.add() != first
}

test "calls out of order and negative lengths are refused, and the turn goes on" {
  var queue = Queue()
  task = queue.add()
  expect queue.report(1ms, :yielded) fails :no_turn_in_progress
  _ = queue.next()
  expect queue.next() fails :turn_in_progress
  expect queue.report(-1us, :yielded) fails :negative_time
  expect queue.status(task)?.state == :running
  queue.report(0s, :finished)
  expect queue.size() == 0
}

test "with just one level, tasks take equal turns in order, and none is outranked" {
  var queue = Queue(Policy { upper_levels: [], bottom_slice: 5ms })
  (a, b) = (queue.add(), queue.add())
  run(edit queue, a, 500ms, :yielded)
  expect queue.next()?.task == b
  c = queue.add()
  expect not queue.is_outranked()

  queue.report(2ms, :interrupted)
  for task in [a, c, b] {
    expect run(edit queue, task, 1ms, :yielded) == Turn { task, level: 0, slice: 5ms }
  }

  expect queue.waits().size == 1
}

test "an id from another queue names whichever task has that number here" {
  var queue = Queue(), other = Queue()
  a = queue.add()
  (x, y) = (other.add(), other.add())
  expect queue.status(y) is none
  queue.wake(y)
  expect queue.status(y) is none and queue.size() == 1
  expect not queue.cancel(y)

  run(edit queue, a, 1ms, :waiting_on(y))
  expect queue.status(a)?.state == :ready
  expect queue.cancel(x)
  expect queue.status(a) is none
}
