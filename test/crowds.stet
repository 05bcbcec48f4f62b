// Checks that a boost with a limit, and asking whether a turn is outranked, visit no crowd.
import mlfq { Outcome, Policy, Queue, TaskId }

const crowd_size = 500_000
const boost_count = 100_000

// This is long enough for a whole crowd to gather between two boosts.
const period = 100h

// A case needs a fraction of a second, or many minutes if each boost visits the crowd.
const time_limit = 20s

data TooSlow { name: Text }

type Crowd =
  | ready
  | ready_with_waiters
  | woken
  | blocked
  | blocked_with_waiters
  | blocked_whose_waiters_left
  | waiting_on_one

fn run(edit queue: Queue, length: Duration, outcome: Outcome) -> ignorable TaskId {
  task = queue.add()
  if queue.next()?.task != task { panic("expected that a new task goes first") }
  queue.report(length, outcome)
  task
}

// Adds one member. Those that a boost will lift use no time.
fn Crowd.grow(self, edit queue: Queue, holder: TaskId) {
  match self {
    :ready => run(edit queue, 100ms, :yielded)
    :ready_with_waiters => run(edit queue, 30ms, :waiting_on(run(edit queue, 100ms, :yielded)))
    :woken => queue.wake(run(edit queue, 100ms, :blocked))
    :blocked => run(edit queue, 0s, :blocked)
    :blocked_with_waiters => run(edit queue, 0s, :waiting_on(run(edit queue, 0s, :blocked)))
    :blocked_whose_waiters_left =>
      queue.wake(run(edit queue, 30ms, :waiting_on(run(edit queue, 0s, :blocked))))
    :waiting_on_one => run(edit queue, 0s, :waiting_on(holder))
  }
}

fn check(crowd: Crowd) {
  var queue = Queue(Policy { boost_period: period, boost_limit: 2 })
  holder = run(edit queue, 1ms, :blocked)
  for _ in 0..crowd_size { crowd.grow(edit queue, holder) }
  _ = queue.add()
  _ = queue.next()

  start = Clock.monotonic()
  queue.advance(period)
  first = Clock.monotonic() - start
  for _ in 1..boost_count {
    queue.advance(period)
    if queue.is_outranked() { panic("expected that nothing outranks the top level") }
    if Clock.monotonic() - start > time_limit { fail TooSlow { name: crowd.name } }
  }

  total = Clock.monotonic() - start
  Console.print("{crowd.name}: {first} for the first boost, {total.ms()} ms for {boost_count}")
}

fn main() {
  for crowd in Crowd.all { check(crowd) }
}
