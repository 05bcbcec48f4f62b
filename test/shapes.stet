// Checks that the time to start, pay for and end waits doesn't grow with the square of their
// number.
import mlfq { BoostLimit, Policy, Queue, TaskId }
import random
import ./steps { add_and_run, run }

const task_count = 200_000

// A case needs a few seconds at most, or minutes if each wait visits most of the others.
const time_limit = 60s

data TooSlow { name: Text }

type Shape = chain | star | comb | broom | binary_tree | vine

// Returns the earlier task that this one waits on.
fn Shape.holder_of(self, at: Int, edit rng: random.Rng) -> Int {
  match self {
    :chain => at - 1
    :star => 0
    :comb => (at - 1) / 2 * 2  // A line of jobs, each with a caller that waits on it.
    :broom => min(at - 1, task_count / 2)
    :binary_tree => at / 2
    :vine => max(0, at - 1 - rng.below(4))
  }
}

type Order = forward | backward | shuffled | odd_first

// Returns every task but the first.
fn Order.tasks(self, edit rng: random.Rng) -> List<Int> {
  var tasks = List.filled_by(task_count - 1, at => at + 1)
  match self {
    :forward => {}
    :backward => tasks.reverse()
    :shuffled => rng.shuffle(edit tasks)
    :odd_first => tasks.sort_by(at => at % 2 == 0)
  }

  tasks
}

// Each task but the first waits on its holder, in this order. Then they're canceled in that order.
fn check(name: Str, holders: [Int], order: [Int], boost_limit: BoostLimit?) {
  var queue = Queue(Policy { boost_limit }), tasks = List<TaskId>()
  for _ in 0..task_count { tasks.push(add_and_run(edit queue, 1us, :blocked)) }

  start = Clock.monotonic()
  for at in order {
    queue.wake(tasks[at])
    run(edit queue, tasks[at], 1us, :waiting_on(tasks[holders[at]]))
    if Clock.monotonic() - start > time_limit { fail TooSlow { name } }
  }

  for at in order {
    queue.cancel(tasks[at])
    if Clock.monotonic() - start > time_limit { fail TooSlow { name } }
  }

  Console.print("{name}: {(Clock.monotonic() - start).ms()} ms")
}

// A crowd lends to one job, and each of its turns uses up one lender's allowance.
fn check_lenders(name: Str) {
  var queue = Queue(Policy { boost_period: 1000h })
  job = add_and_run(edit queue, 100ms, :blocked)
  var lenders = List<TaskId>()
  for _ in 0..task_count { lenders.push(add_and_run(edit queue, 1us, :waiting_on(job))) }

  queue.wake(job)
  start = Clock.monotonic()
  for lender in lenders {
    _ = queue.next()
    queue.report(20ms, :yielded)
    if queue.status(lender)?.level != 1 { panic("expected that the lenders paid in order") }
    if Clock.monotonic() - start > time_limit { fail TooSlow { name } }
  }

  Console.print("{name}: {(Clock.monotonic() - start).ms()} ms")
}

fn main() {
  check_lenders("a crowd of lenders")

  var rng = random.new(1)
  for shape in Shape.all {
    holders = List.filled_by(task_count, at => shape.holder_of(at, edit rng))
    for order in Order.all {
      tasks = order.tasks(edit rng)
      check("{shape.name}, {order.name}", holders, tasks, none)
      check("{shape.name}, {order.name}, with a boost limit", holders, tasks, 1)
    }
  }
}
