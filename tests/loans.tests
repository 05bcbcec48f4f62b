// With the default policy, a run of 20ms sinks a task one level, and 100ms to the bottom.
import mlfq { Queue, Turn }
import ./helpers { add_and_run, level_of, run, used_by }

test "a borrower goes ahead of the middle level, with the lent level's slice, and both tasks pay" {
  var queue = Queue()
  holder = add_and_run(edit queue, 100ms, :blocked)
  middle = add_and_run(edit queue, 20ms, :yielded)
  waiter = add_and_run(edit queue, 1ms, :waiting_on(holder))
  queue.wake(holder)

  expect run(edit queue, holder, 10ms, :yielded) == Turn { task: holder, level: 0, slice: 10ms }
  expect used_by(queue, holder) == 110ms and queue.status(holder)?.own_level == 2
  expect used_by(queue, waiter) == 11ms

  queue.wake(waiter)
  run(edit queue, waiter, 1ms, :finished)
  run(edit queue, middle, 1ms, :finished)
}

test "a loan passes along a chain, and ends all along it when the wait does" {
  var queue = Queue()
  last = add_and_run(edit queue, 100ms, :blocked)
  middle = add_and_run(edit queue, 100ms, :waiting_on(last))
  first = add_and_run(edit queue, 1ms, :waiting_on(middle))
  expect level_of(queue, middle) == 0 and level_of(queue, last) == 0

  if each(true, false) { queue.wake(first) } else { queue.cancel(first) }
  expect level_of(queue, middle) == 2 and level_of(queue, last) == 2
}

test "when one loan ends, the next best remains" {
  var queue = Queue()
  holder = add_and_run(edit queue, 100ms, :blocked)
  waiters = [1ms, 1ms, 20ms].map(length => add_and_run(edit queue, length, :waiting_on(holder)))
  for i, level in [0, 1, 2] {
    queue.wake(waiters[i])
    expect level_of(queue, holder) == level
  }
}

test "a low waiter doesn't pull its holder down" {
  var queue = Queue()
  holder = add_and_run(edit queue, 1ms, :blocked)
  add_and_run(edit queue, 100ms, :waiting_on(holder))
  expect level_of(queue, holder) == 0
}

test "a loan ends even in the middle of the borrower's turn" {
  var queue = Queue()
  holder = add_and_run(edit queue, 100ms, :blocked)
  waiter = add_and_run(edit queue, 1ms, :waiting_on(holder))
  queue.wake(holder)
  expect queue.next()?.level == 0
  queue.wake(waiter)
  expect level_of(queue, holder) == 2
}

test "waiters are woken in order when their holder finishes or is canceled" {
  var queue = Queue()
  holder = add_and_run(edit queue, 100ms, :blocked)
  waiters = [1ms, 1ms].map(length => add_and_run(edit queue, length, :waiting_on(holder)))
  queue.wake(holder)
  if each(true, false) { run(edit queue, holder, 1ms, :finished) } else { queue.cancel(holder) }
  for waiter in waiters { run(edit queue, waiter, 1ms, :finished) }
}

test "waiters are woken in order of level first, and a boost keeps that order" {
  var queue = Queue()
  holder = add_and_run(edit queue, 100ms, :blocked)
  low = add_and_run(edit queue, 100ms, :waiting_on(holder))
  high = add_and_run(edit queue, 1ms, :waiting_on(holder))
  also_low = add_and_run(edit queue, 100ms, :waiting_on(holder))
  queue.cancel(holder)
  queue.advance(1s)
  for waiter in [high, low, also_low] { run(edit queue, waiter, 1ms, :finished) }
}

test "a wait on a task that's gone is over at once" {
  var queue = Queue()
  gone = add_and_run(edit queue, 1ms, :finished)
  waiter = add_and_run(edit queue, 1ms, :waiting_on(gone))
  expect queue.status(waiter)?.state == :ready
}

test "a wait that would close a circle is refused, and changes nothing" {
  var queue = Queue()
  last = add_and_run(edit queue, 100ms, :blocked)
  middle = add_and_run(edit queue, 1ms, :waiting_on(last))
  first = add_and_run(edit queue, 1ms, :waiting_on(middle))
  queue.wake(last)
  _ = queue.next()
  before = (queue.now, queue.status(last))
  expect queue.report(5s, :waiting_on(each(first, middle, last))) fails :deadlock
  expect (queue.now, queue.status(last)) == before
  queue.report(1ms, :blocked)
}
