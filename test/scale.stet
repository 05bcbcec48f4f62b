// Times the queue with a million tasks, in the shapes that are hardest for it, and checks the
// answers.
import mlfq { BoostLimit, Policy, Queue, TaskId, Turn }
import ./steps { run_next }

const task_count = 1_000_000

fn check(holds: Bool, what: Str) {
  if not holds { panic("expected that {what}") }
}

// Each task takes four turns, and a boost comes every hundred turns.
fn take_turns(size: Size, boost_limit: BoostLimit?) {
  var queue = Queue(Policy { boost_limit })
  for _ in 0..size { _ = queue.add() }
  for _ in 0..3 * task_count { run_next(edit queue, 10ms, :yielded) }
  for _ in 0..size { run_next(edit queue, 1ms, :finished) }
  check(queue.size() == 0, "every task finished")
}

fn crowd(boost_limit: BoostLimit?) {
  var queue = Queue(Policy { boost_limit })
  holder = queue.add()
  run_next(edit queue, 100ms, :blocked)
  for _ in 0..task_count {
    _ = queue.add()
    run_next(edit queue, 25ms, :waiting_on(holder))
  }

  queue.cancel(holder)
  for _ in 0..task_count { run_next(edit queue, 1ms, :finished) }
  check(queue.size() == 0, "every waiter was woken")
}

fn chain(boost_limit: BoostLimit?) {
  var queue = Queue(Policy { boost_period: 1000h, boost_limit })
  root = queue.add()
  run_next(edit queue, 100ms, :blocked)
  var last = root
  for _ in 0..task_count {
    _ = queue.add()
    last = run_next(edit queue, 100ms, :waiting_on(last))
  }

  urgent = queue.add()
  run_next(edit queue, 1ms, :waiting_on(last))
  check(queue.status(root)?.level == 0, "the loan reached the end of the chain")
  queue.wake(root)
  run_next(edit queue, 10ms, :blocked)
  check(queue.status(urgent)?.used == 11ms, "the far end of the chain paid for the turn")
  queue.wake(urgent)
  check(queue.status(root)?.level == 2, "the loan ended")
  queue.advance(1000h)
  check(queue.status(root)?.level == 0, "the boost lifted the chain")
}

// Each task is interrupted as its loan ends, so all of them have part of a slice left at once.
fn interrupt_all(boost_limit: BoostLimit?) {
  var queue = Queue(Policy { boost_period: 1000h, boost_limit }), jobs = List<TaskId>()
  for _ in 0..task_count {
    job = queue.add()
    jobs.push(job)
    run_next(edit queue, 100ms, :yielded)
    lender = queue.add()
    run_next(edit queue, 1ms, :waiting_on(job))
    _ = queue.next()
    _ = queue.add()
    queue.cancel(lender)
    queue.report(4ms, :interrupted)
    run_next(edit queue, 2ms, :finished)
  }

  for job in jobs {
    check(
      queue.next() == Turn { task: job, level: 2, slice: 6ms },
      "each got the rest of its slice",
    )
    queue.report(6ms, :finished)
  }
}

fn timed<E>(name: Str, work: fn() fails E) fails E {
  start = Clock.monotonic()
  work()
  Console.print("{name}: {(Clock.monotonic() - start).ms()} ms")
}

fn time_all(heading: Str, limit: BoostLimit?) {
  Console.print(heading)
  timed("3 million turns among 100 tasks", () => take_turns(100, limit))
  timed("4 million turns among a million tasks", () => take_turns(task_count, limit))
  timed("a million tasks wait on one", () => crowd(limit))
  timed("a million tasks wait in a chain", () => chain(limit))
  timed("a million tasks are interrupted", () => interrupt_all(limit))
}

fn main() {
  time_all("With no boost limit:", none)
  time_all("With a boost limit of 2:", 2)
}
