# mlfq
A multilevel feedback queue, for a runner of cooperative tasks that doesn't know which will be quick. Tasks start at the top level, and sink to longer, less frequent turns as they use up their allowances. Periodic boosts lift them again, and a task that waits on another lends it its level. The queue only decides: it runs nothing, and reads no clock.

Add it with `stet add PATH/TO/mlfq local/mlfq`. Then ask for a turn, run that task, and report how it went:

```stet
import local/mlfq { Queue, TaskId }

type Job { name: Text, work_left: Duration }

fn main() {
  var queue = Queue(), jobs = Map<TaskId, Job>()
  jobs[queue.add()] = Job { name: "backup", work_left: 300ms }
  jobs[queue.add()] = Job { name: "click", work_left: 3ms }

  while queue.next() is some(turn) {
    edit job = jobs[turn.task]
    length = min(job.work_left, turn.slice)  // A real runner would run the job, and time it.
    job.work_left -= length
    if job.work_left > 0s {
      queue.report(length, :yielded)
    } else {
      queue.report(length, :finished)
      Console.print("{job.name} finished at {queue.now}")
      jobs.swap_remove(turn.task)
    }
  }
}
```

This prints `click finished at 13ms`, and then `backup finished at 303ms`. demo/main.stet adds a job that games its slices, a loan and the waiting times.

## Calls
| Call | What it does |
|-|-|
| `Queue(policy)` | Makes a queue. The policy is optional. |
| `add()` | Adds a task at the top level, and returns an id that means something only to this queue. |
| `next()` | Starts a turn, and returns its `task`, `level` and `slice`, or none if no task is ready. |
| `report(length, outcome)` | Ends the turn with `:finished`, `:yielded`, `:blocked` or `:waiting_on(other)`, which blocks and lends. |
| `wake(task)` | Ends a block or a wait. A wait also ends when the other task finishes or is canceled. |
| `advance(elapsed)` | Moves the clock, as when the runner has slept. During a turn, call it before `add` or `wake` to say how far into the run that happened. |
| `cancel(task)` | Removes a task that isn't running. |
| `status(task)` | Returns its `state`, its `level` counting loans, its `own_level`, and the time it has `used` since the last boost. |
| `waits()` | Returns each level's `count`, `longest`, `total_micros` and `mean()` of the waits for a turn. |
| `size()`, `now`, `policy` | The number of tasks, the queue's clock, and its policy. |

One turn is out at a time. A call out of order, a negative time, or a wait that would deadlock fails with a `Refusal`, and changes nothing. After `:deadlock` the turn is still out, so report it another way.

To use this with a lock, report `:waiting_on(owner)` when a task finds it taken. When it's released, wake all of its waiters, so that those who lose the race wait on the new owner.

A turn takes logarithmic time, about 0.2 µs with a million tasks. Starting or ending a wait may also walk the chain of waits that it's part of, a boost visits the tasks that ran since the last one, and `waits()` visits every ready task.

## The policy
Level 0 is the highest. The bottom level has no allowance, and every time has to be positive. This is the default:

```stet
Policy {
  upper_levels: [Level { slice: 10ms, allowance: 20ms }, Level { slice: 20ms, allowance: 80ms }],
  bottom_slice: 80ms,
  boost_period: 1s,
}
```

## What's proved
These hold for every policy and every sequence of calls, of those that return.
- **Splitting a run never avoids demotion.** A run with no boost in it is added in full to the task's time, whether it yields, blocks or waits. A task's own level follows from that total alone, and more time never means a higher level.
- **A slice never reaches past the allowance,** unless the task is running on a loan.
- **The next task comes from the highest level that has a ready one,** counting loans, and there's a turn whenever a task is ready and no turn is out.
- **A loan lasts just as long as its wait.** A task is never below one that waits on it, and is above its own level only while a task at that level waits on it. Waking a waiter always ends its wait.
- **A boost comes at each multiple of the period, and at no other time.** It lifts every task that isn't running to the top.
- **No task is lost.** It stays until it finishes or is canceled, and never waits on a task that's gone.

## What's only tested
The queue is compared with a plain model after every call, on random policies and calls. Those and the example tests cover the order within a level, the waiting times, the charge for a run that spans a boost, that a wait doesn't end early, and that deadlocks and no other waits are refused. Another test floods the queue with new tasks to see that nobody starves, and test/scale.stet runs a million tasks. That every call returns is only tested too, and lookups and counters are checked at run time.
