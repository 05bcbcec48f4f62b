// Checks that a boost with a limit, and asking whether a turn is outranked, visit no crowd.
import mlfq { Policy, Queue, Refusal, TaskId }
import ./steps { add_and_run }

const crowd_size = 500_000
const boost_count = 100_000

// This is long enough for a whole crowd to gather between two boosts.
const period = 100h

// A case needs a fraction of a second, or many minutes if each boost visits the crowd.
const time_limit = 20s

data TooSlow { name: Text }

type Crowd =
  | ready
  | ready_with_waiters
  | woken
  | blocked
  | blocked_with_waiters
  | blocked_whose_waiters_left
  | waiting_on_one

// Adds one member. Those that a boost will lift use no time.
fn Crowd.grow(self, edit queue: Queue, holder: TaskId) {
  match self {
    :ready => add_and_run(edit queue, 100ms, :yielded)
    :ready_with_waiters =>
      add_and_run(edit queue, 30ms, :waiting_on(add_and_run(edit queue, 100ms, :yielded)))
    :woken => queue.wake(add_and_run(edit queue, 100ms, :blocked))
    :blocked => add_and_run(edit queue, 0s, :blocked)
    :blocked_with_waiters =>
      add_and_run(edit queue, 0s, :waiting_on(add_and_run(edit queue, 0s, :blocked)))
    :blocked_whose_waiters_left =>
      queue.wake(add_and_run(edit queue, 30ms, :waiting_on(add_and_run(edit queue, 0s, :blocked))))
    :waiting_on_one => add_and_run(edit queue, 0s, :waiting_on(holder))
  }
}

fn check(crowd: Crowd) {
  var queue = Queue(Policy { boost_period: period, boost_limit: 2 })
  holder = add_and_run(edit queue, 1ms, :blocked)
  for _ in 0..crowd_size { crowd.grow(edit queue, holder) }
  _ = queue.add()
  _ = queue.next()
  time_boosts(crowd.name, edit queue, _ => {})
}

// How a crowd of lasting waiters leads to the running job.
type Lasting = lasting_on_the_job | lasting_in_a_chain | lasting_behind_a_new_wait

fn check_lasting(shape: Lasting) {
  var queue = Queue(Policy { boost_period: period, boost_limit: 2 })
  picks = List.filled_by(2, _ => add_and_run(edit queue, 100ms, :yielded))
  job = add_and_run(edit queue, 100ms, :yielded)
  middle = add_and_run(edit queue, 30ms, :waiting_on(job))
  var last = middle
  for _ in 0..crowd_size {
    holder = match shape {
      :lasting_on_the_job => job
      :lasting_in_a_chain => last
      :lasting_behind_a_new_wait => middle
    }

    last = add_and_run(edit queue, 30ms, :waiting_on(holder))
  }

  // This boost passes the job over, so the waits become lasting with their time still on them.
  queue.advance(period)
  for pick in picks { queue.cancel(pick) }
  _ = queue.next()
  time_boosts(shape.name, edit queue, (edit timed) => {
    if shape is :lasting_behind_a_new_wait { wait_again(edit timed, middle, job) }
  })

  if queue.status(last)?.used != 30ms { panic("expected that the crowd was passed over") }
}

// Has a waiter begin a new wait on the running job, which then runs again.
fn wait_again(edit queue: Queue, waiter: TaskId, job: TaskId) {
  queue.report(0s, :blocked)
  queue.wake(waiter)
  _ = queue.next()
  queue.report(1ms, :waiting_on(job))
  queue.wake(job)
  if queue.next()?.task != job { panic("expected that only the job was ready") }
}

fn time_boosts(name: Str, edit queue: Queue, prepare: fn(edit Queue) fails Refusal) {
  prepare(edit queue)
  start = Clock.monotonic()
  queue.advance(period)
  first = Clock.monotonic() - start
  for _ in 1..boost_count {
    prepare(edit queue)
    queue.advance(period)
    if queue.is_outranked() { panic("expected that nothing outranks the top level") }
    if Clock.monotonic() - start > time_limit { fail TooSlow { name } }
  }

  total = Clock.monotonic() - start
  Console.print("{name}: {first} for the first boost, {total.ms()} ms for {boost_count}")
}

fn main() {
  for crowd in Crowd.all { check(crowd) }
  for shape in Lasting.all { check_lasting(shape) }
}
