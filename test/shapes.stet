// Checks that the time to start and end waits doesn't grow with the square of their number.
import mlfq { Outcome, Queue, TaskId }

const task_count = 200_000

// A case needs less than a second, or minutes if each wait visits most of the others.
const time_limit = 20s

data TooSlow { name: Text }

fn run(edit queue: Queue, task: TaskId, outcome: Outcome) {
  if queue.next()?.task != task { panic("expected that only one task was ready") }
  queue.report(1us, outcome)
}

// Each task but the first waits on its holder, in this order. Then they're canceled in that order.
fn check(name: Str, holders: [Int], order: [Int]) {
  var queue = Queue(), tasks = List<TaskId>()
  for at in 0..task_count {
    tasks.push(queue.add())
    run(edit queue, tasks[at], :blocked)
  }

  start = Clock.monotonic()
  for at in order {
    queue.wake(tasks[at])
    run(edit queue, tasks[at], :waiting_on(tasks[holders[at]]))
    if Clock.monotonic() - start > time_limit { fail TooSlow { name } }
  }

  for at in order {
    queue.cancel(tasks[at])
    if Clock.monotonic() - start > time_limit { fail TooSlow { name } }
  }

  Console.print("{name}: {(Clock.monotonic() - start).ms()} ms")
}

fn main() {
  // The even tasks are jobs. Each has a caller waiting on it, and then waits on the job before it.
  holders = List.filled_by(task_count, at => (at - 1) / 2 * 2)
  order = List.filled_by(task_count - 1, at => at + 1).sorted_by(at => at % 2 == 0)
  check("a line of jobs", holders, order)
}
