import mlfq { Queue, TaskId, Turn }
import ./helpers { level_of, run }

// Adds a task, which has to be alone at the top, and runs it down to the bottom, where it blocks.
fn sunk(edit queue: Queue) -> TaskId {
  task = queue.add()
  run(edit queue, task, 100ms, :blocked)
  task
}

fn waiter_on(edit queue: Queue, holder: TaskId, length: Duration) -> TaskId {
  task = queue.add()
  run(edit queue, task, length, :waiting_on(holder))
  task
}

test "a borrower goes ahead of the middle level, with the lent level's slice, and both tasks pay" {
  var queue = Queue()
  holder = sunk(edit queue)
  middle = queue.add()
  run(edit queue, middle, 20ms, :yielded)
  waiter = waiter_on(edit queue, holder, 1ms)
  queue.wake(holder)

  expect run(edit queue, holder, 10ms, :yielded) == Turn { task: holder, level: 0, slice: 10ms }
  expect queue.status(holder)?.used == 110ms and queue.status(holder)?.own_level == 2
  expect queue.status(waiter)?.used == 11ms

  queue.wake(waiter)
  run(edit queue, waiter, 1ms, :finished)
  run(edit queue, middle, 1ms, :finished)
}

test "a loan passes along a chain, and ends all along it when the wait does" {
  var queue = Queue()
  last = sunk(edit queue)
  middle = waiter_on(edit queue, last, 100ms)
  first = waiter_on(edit queue, middle, 1ms)
  expect level_of(queue, middle) == 0 and level_of(queue, last) == 0

  if each(true, false) { queue.wake(first) } else { queue.cancel(first) }
  expect level_of(queue, middle) == 2 and level_of(queue, last) == 2
}

test "when one loan ends, the next best remains" {
  var queue = Queue()
  holder = sunk(edit queue)
  waiters = [1ms, 1ms, 20ms].map(length => waiter_on(edit queue, holder, length))
  for i, level in [0, 1, 2] {
    queue.wake(waiters[i])
    expect level_of(queue, holder) == level
  }
}

test "a low waiter doesn't pull its holder down" {
  var queue = Queue()
  holder = queue.add()
  run(edit queue, holder, 1ms, :blocked)
  _ = waiter_on(edit queue, holder, 100ms)
  expect level_of(queue, holder) == 0
}

test "a loan ends even in the middle of the borrower's turn" {
  var queue = Queue()
  holder = sunk(edit queue)
  waiter = waiter_on(edit queue, holder, 1ms)
  queue.wake(holder)
  expect queue.next()?.level == 0
  queue.wake(waiter)
  expect level_of(queue, holder) == 2
}

test "waiters are woken in order when their holder finishes or is canceled" {
  var queue = Queue()
  holder = sunk(edit queue)
  waiters = [1ms, 1ms].map(length => waiter_on(edit queue, holder, length))
  queue.wake(holder)
  if each(true, false) { run(edit queue, holder, 1ms, :finished) } else { queue.cancel(holder) }
  for waiter in waiters { run(edit queue, waiter, 1ms, :finished) }
}

test "waiters are woken in order of level first, and a boost keeps that order" {
  var queue = Queue()
  holder = sunk(edit queue)
  [low, high, also_low] = [100ms, 1ms, 100ms].map(length => waiter_on(edit queue, holder, length))
    else panic("there are three")
  queue.cancel(holder)
  queue.advance(1s)
  for waiter in [high, low, also_low] { run(edit queue, waiter, 1ms, :finished) }
}

test "a wait on a task that's gone is over at once" {
  var queue = Queue()
  gone = queue.add()
  run(edit queue, gone, 1ms, :finished)
  waiter = waiter_on(edit queue, gone, 1ms)
  expect queue.status(waiter)?.state == :ready
}

test "a wait that would close a circle is refused, and changes nothing" {
  var queue = Queue()
  last = sunk(edit queue)
  middle = waiter_on(edit queue, last, 1ms)
  first = waiter_on(edit queue, middle, 1ms)
  queue.wake(last)
  _ = queue.next()
  before = (queue.now, queue.status(last))
  expect queue.report(5s, :waiting_on(each(first, middle, last))) fails :deadlock
  expect (queue.now, queue.status(last)) == before
  queue.report(1ms, :blocked)
}
