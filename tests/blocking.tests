import mlfq { Queue }
import ./helpers { add_and_run, level_of, run, used_by }

test "a blocked task gets no turn until it's woken, and then joins the back of its level" {
  var queue = Queue()
  reader = add_and_run(edit queue, 1ms, :blocked)
  expect queue.next() is none

  other = queue.add()
  queue.wake(reader)
  run(edit queue, other, 1ms, :finished)
  run(edit queue, reader, 1ms, :finished)
}

test "time adds up across blocks" {
  var queue = Queue()
  task = queue.add()
  for _ in 0..20 {
    expect run(edit queue, task, 1ms, :blocked).level == 0
    queue.wake(task)
  }

  expect level_of(queue, task) == 1
}

test "a wake that comes before the block is reported isn't lost, and counts once" {
  var queue = Queue()
  task = queue.add()
  _ = queue.next()
  queue.wake(task)
  queue.report(1ms, :blocked)
  run(edit queue, task, 1ms, :blocked)
  expect queue.status(task)?.state == :blocked
}

test "a task that was woken during its turn may report a wait on itself, but only that once" {
  var queue = Queue()
  task = queue.add()
  _ = queue.next()
  queue.wake(task)
  queue.report(1ms, :waiting_on(task))
  expect queue.status(task)?.state == :ready and used_by(queue, task) == 1ms

  _ = queue.next()
  expect queue.report(1ms, :waiting_on(task)) fails :deadlock
}

test "waking a task that's ready or gone does nothing" {
  var queue = Queue()
  (first, second) = (queue.add(), queue.add())
  queue.wake(first)
  run(edit queue, first, 1ms, :finished)
  queue.wake(first)
  run(edit queue, second, 1ms, :blocked)
  expect queue.next() is none
}

test "any task but the running one can be canceled" {
  var queue = Queue()
  (blocked, running, ready) = (queue.add(), queue.add(), queue.add())
  run(edit queue, blocked, 1ms, :blocked)
  _ = queue.next()
  expect queue.cancel(running) fails :task_is_running
  expect queue.cancel(blocked) and queue.cancel(ready)
  expect not queue.cancel(ready)
  queue.report(1ms, :finished)
  expect queue.size() == 0 and queue.next() is none
}
