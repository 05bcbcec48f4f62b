# mlfq
This package chooses which task runs next, for a runner of cooperative tasks that doesn't know which will be quick. It's a multilevel feedback queue: it watches how long each task runs, and lets short jobs go ahead of long ones without starving those. The queue only decides. It runs nothing, and reads no clock.

Its rules for levels, order, boosts and loans are [proved](#whats-proved). Its speed, and the delays and shares that jobs really get, are [only tested](#whats-only-tested).

## Running tasks
Add the package with `stet add PATH/TO/mlfq local/mlfq`. Then add your tasks, ask for a turn, run that task for up to the turn's slice, and report how it went:

```stet
import local/mlfq { Queue, TaskId }

type Job { name: Text, work_left: Duration }

fn main() {
  var queue = Queue(), jobs = Map<TaskId, Job>()
  jobs[queue.add()] = Job { name: "backup", work_left: 300ms }
  jobs[queue.add()] = Job { name: "click", work_left: 3ms }

  while queue.next() is some(turn) {
    edit job = jobs[turn.task]
    length = min(job.work_left, turn.slice)  // A real runner would run the job, and time it.
    job.work_left -= length
    if job.work_left > 0s {
      queue.report(length, :yielded)
    } else {
      queue.report(length, :finished)
      Console.print("{job.name} finished at {queue.now}")
      jobs.swap_remove(turn.task)
    }
  }
}
```

The queue was never told that the click is short, but the click finishes first:

```text
click finished at 13ms
backup finished at 303ms
```

For a longer example, `stet run demo/main.stet` shows a job that games its slices, a loan and the waiting times.

## Levels and boosts
A new task starts at level 0, the top. The next turn goes to the highest level that has a ready task, and there to the task that's been ready longest. Each level has a *slice*, which is its longest turn, and each but the bottom has an *allowance*. A task sinks when its runs add up to that allowance, so it gains nothing by yielding just before a slice ends. Time beyond one allowance counts against the next.

At each multiple of a period, a *boost* lifts every task back to the top and forgets its time, unless you [limit the boosts](#limiting-the-boosts). A policy sets all of these, and this is the default:

```stet
Policy {
  upper_levels: [Level { slice: 10ms, allowance: 20ms }, Level { slice: 20ms, allowance: 80ms }],
  bottom_slice: 80ms,
  boost_period: 1s,
  boost_limit: none,
}
```

## Who pays for a loan
A task that waits on another lends it its level until the wait ends, and loans pass along a chain of waits. A turn is on a loan if it begins above the task's own level, and then one lender pays for it, as well as the borrower.
- **The lender is chosen as the turn begins.** Of the task's direct waiters at the lent level, counting loans, it's the one whose present wait began first. If that level isn't its own, it pays nothing, and one of its waiters is chosen in the same way.
- **The report adds the whole length to the lender's time,** whatever the outcome, and even beyond the slice. The lender sinks as if it had run, and then lends only the level that it has. If the borrower finishes, that comes before its waiters are woken.
- **A lender that's woken during the turn still pays,** and keeps its place among the ready tasks. If it's canceled, nobody pays in its stead.
- **A boost that lifts the lender lets it off,** if it comes after the turn begins and by the end of its report.

## Calls
| Call | What it does |
|-|-|
| `Queue(policy)` | Makes a queue. The policy is optional. |
| `add()` | Adds a task at the top level, and returns an id that means something only to this queue. |
| `next()` | Starts a turn, and returns its `task`, `level` and `slice`, or none if no task is ready. |
| `report(length, outcome)` | Ends the turn with `:finished`, `:yielded`, `:blocked`, `:waiting_on(other)`, which blocks and lends, or `:interrupted`, for a run that the runner stopped. |
| `is_outranked()` | Says whether a turn is out and a ready task is above the level at which it began, or above the running task's level now. It changes nothing, and is never refused. |
| `wake(task)` | Ends a block or a wait. A wait also ends when the other task finishes or is canceled. |
| `advance(elapsed)` | Moves the clock on by `elapsed`, as when the runner has slept. Pass only the time that the clock hasn't yet counted. During a turn, call it before `add` or `wake`: for events 2ms, 4ms and 6ms into a run, pass 2ms each time. The report still takes the run's whole length, and doesn't count that time twice. |
| `cancel(task)` | Removes a task that isn't running. |
| `status(task)` | Returns its `state`, its `level` counting loans, its `own_level`, and the time it has `used` since a boost last lifted it, counting what it has paid as a lender. |
| `waits()` | Returns each level's `count`, `longest`, `total_micros` and `mean()` of the waits for a turn. |
| `size()`, `now`, `policy` | These give the number of tasks, the queue's clock, and its policy. |

One turn is out at a time. A call out of order, a time that's negative or would overflow the clock, a cancel of the running task, or a wait that would deadlock fails with a `Refusal`. After `:deadlock` the turn is still out, so report it another way.

## Keeping short jobs quick
Among many long jobs, each boost floods the top level, and a new job waits behind them all. With the default policy, that's 500ms behind 50 of them, and 10s behind 1,000. Even with one, it waits for a long slice to end. You can choose a period that's well over the top allowance times the number of long jobs. Or you can limit the boosts, and cut a turn short when it's outranked:

```stet
import local/mlfq { Policy, Queue, TaskId }

fn main() {
  var queue = Queue(Policy { boost_limit: 2 }), work_left = Map<TaskId, Duration>()
  for _ in 0..100 { work_left[queue.add()] = 1s }

  var click: TaskId? = none
  while queue.next() is some(turn) {
    var length = 0s
    while length < min(turn.slice, work_left[turn.task]) and not queue.is_outranked() {
      length += 1ms  // A real runner would run a step of the job, and time it.
      queue.advance(1ms)
      if queue.now == 30.45s {
        task = queue.add()
        work_left[task] = 2ms
        click = task
      }
    }

    work_left[turn.task] -= length
    queue.report(length, if work_left[turn.task] > 0s { :interrupted } else { :finished })
    if turn.task == click { Console.print("the click took {queue.now - 30.45s}") }
  }
}
```

This prints:

```text
the click took 2ms
```

### Cutting a turn short
`is_outranked()` is only advice. An equal level is no reason to stop, and the run so far doesn't count.

Report `:interrupted` for any run that you stop. It's charged and refused just like a yield. It's simply a yield, unless the length is less than the slice and `is_outranked()` would have said yes just before the report. Then the turn was *cut short*, and:
- **The task gets back its place in line,** and counts as ready since it took that place, for a boost's picks too. If a boost came during the turn or its report, the tasks that it picked still go first.
- **Its next turn is no longer than what was left of the slice.** That goes for any level, and for that one turn, which can be interrupted in the same way.
- **A new wait for a turn begins at the report,** as it does after a yield.

A task that yields loses its place and the rest of its slice, and the same job can lose every time. With a 2ms click every 100ms, two equal long jobs get 44.4s and 14.4s of a minute if the cuts are reported as yields, and 30s and 28.8s if they're reported as interruptions.

### Limiting the boosts
With a `boost_limit` of N, a boost *picks* the N tasks that have been ready longest, whatever their levels. It lifts those, the running task and every blocked task. A task that waits on another is lifted just if the far end of its chain is, with one exception. The rest are passed over, and keep their time, level and place in line.

The exception is the running task's lasting waiters, which would otherwise get new allowances to lend it at every boost. A wait is *lasting* if it had already begun when the previous boost came, so none is at the first boost. A task whose chain ends at the running task is passed over if its own wait is lasting, or any wait ahead of it is, however few tasks are ready. It still lends the level that it has.

### Choosing a limit
Keep N times the sum of the allowances well under the period, so that the lifted jobs have sunk again long before the next boost. With the default times, that's 1 to 3. A click that comes just after a boost waits for about N top slices, and at most one more for the job that was running. This is how long short jobs take among 100 long ones, with a runner like the one above:

| Limit | 2ms click, median | 2ms click, worst | 50ms job, median |
|-|-|-|-|
| 1 | 2ms | 22ms | 50ms |
| 2 | 2ms | 32ms | 50ms |
| 5 | 2ms | 62ms | 180ms |
| 10 | 2ms | 112ms | 4s |
| none | 1s | 1003ms | 5.3s |

The worst figures hold whenever a click comes, if the last one is done and the long jobs have sunk from the top level. That takes them the first 2s, and until then a click can take as long as with no limit.

### The prices of a limit
- Long jobs get their turns further apart. Each of those 100 waits up to 9s with a limit of 2, and 1s with none. Each of 1,000 can wait 500s with that limit, if a new task is always ready.
- A long job that has become interactive stays low until a boost picks it, or finds it running or blocked.
- A job that's running at every boost is lifted every time, and can get twice the time of its equals. One that's blocked at every boost can get ten times their time.
- A crowd of tasks that are new, or were blocked at a boost, can still fill the top level.
- A task that uses up all of its allowances between two lifts waits behind every long job, however short its runs are. Among those 100, with a limit of 2, one that works 2ms at each 16ms tick freezes for 9s at a time. With no limit, its worst delay is 1s.

To make a freeze less likely, shorten the period or raise the allowances, until their sum is well over what such a task uses in a period, and cut turns short. That task uses 125ms a second, and the default allowances add up to 100ms. With a period of 500ms, its worst delay is 60ms, but it freezes for 10s if the runner never cuts a turn short. A period of 300ms is too short for that limit, and it freezes for 14s. No period rules a freeze out, since a boost can still find the task ready and pass it over, so try yours on your own load.

## Waiting for a lock
There are two ways, and both lend the owner its waiters' levels. The figures are for tasks that each want the lock for 15ms.

| | Wait in line | Wake them all |
|-|-|-|
| A task that finds it taken | Joins the lock's line, and reports `:waiting_on` the one before it, or the owner if it's first. | Reports `:waiting_on(owner)`. |
| A release | Hands the lock to the first in line, and wakes just that one. | Wakes every waiter, and those that lose the race wait on the new owner. |
| The lock goes | In order of arrival, whatever the levels. | To the first to get a turn, so by level and then in the order woken. A task that never waited can get in first. |
| n tasks take | About 3n turns: 60,000 for 20,000 tasks. | About n²/2 turns: 12 million for 5,000 tasks. |

So wait in line, unless the waiters are few and the urgent ones have to go first. Canceling a task in the line wakes the one behind it, which then has to wait on the one that's now before it. The line is a chain of waits, and a long one has the costs below.

## What the calls cost
- **A turn takes logarithmic time.** How long that is varies by machine: with a million tasks, it has measured from about 0.2 to 0.5 µs. `is_outranked()` looks at two tasks, and `waits()` visits every ready task.
- **A new wait is checked for a deadlock.** That takes a step for each task in the chain ahead of it or for each that waits behind it, whichever are fewer.
- **A loan visits each task whose level it changes,** when it starts or ends. Finding and charging a lender takes a logarithmic step for each link between it and the borrower. So a chain with a lender at its far end takes quadratic time to finish, which is over 10s for 20,000 tasks.
- **A boost with no limit visits the tasks that were charged since the last one.**
- **A boost with a limit takes a logarithmic step at each level for each task that it picks.** Then it takes one for each task whose time it forgets, and for each link that it lifts ahead of the lender or of a waiter that had used time. It doesn't visit the tasks that it passes over, or other blocked ones that have used no time. Beside 500,000 of either, a boost with a limit of 2 takes microseconds.
- **Those links can add up.** A link still costs one boost a step if that waiter has since gone or is passed over, which is about 0.5s for 500,000 of them. And so that a limited boost can find it, a new wait marks the chain ahead of it, which takes a step for each link that hasn't been marked since it was last lifted. So with a limit, a backlog of jobs that each wait on the one before is walked in every period, and takes quadratic time.

## Limits
- **The queue trusts the runner's times.** A run of 0s sinks nobody and brings no boost closer, so tasks that always report 0s can starve the levels below. Measure a run as the difference of two clock readings, and don't round that down.
- **Equal jobs aren't promised equal shares,** even with no boost limit. One of ten long jobs gets 49s of a minute by having a new helper wait on it in each turn. With a click every 100ms reported as an interruption, one of four gets 12s and the others 15.6s, and with a bottom slice of 700ms, two get 48s and 10.8s.
- **An id from another queue isn't detected.** Each queue numbers its tasks from 0, so the call acts on whichever task has that number here.
- **Tasks can't wait on each other in a circle,** even if a wake would have broken it.

## What's proved
These hold for every policy and every sequence of calls. Each says where to find it. A name that begins with `Queue` has it among its claims, in mlfq.stet or queue/, and any other is a law in proved.stet, which follows this order.

### Time and levels
- **Splitting a run never avoids demotion.** Each run is added in full to the task's time, whether it yields, blocks, waits or is interrupted. If a boost comes during the run, the task's time is just the part after the boost (`Queue.report`).
- **A run that's split over two turns in a row never costs less than a whole one** that's reported at the same time, wherever the boosts fall. It costs the same if no other time passes (`splitting_saves_nothing`).
- **A task's own level follows from its time alone,** and more time never means a higher level (`own_level_follows_used_time`, `more_time_never_ranks_higher`).
- **A slice is the least of** its level's full slice, what's left of the allowance, and what was left of the task's last turn if that was cut short. On a loan, the level is the lent one and the allowance is the lender's (`Queue.next`).
- **Nobody overspends an allowance between two boosts,** if turns keep to their slices. That counts a task's turns at its own level and those that it pays for as a lender, but not a turn that spans a boost (`micros_spent_at`).

### Who goes next
- **The next task is the one that's been ready longest at the highest level that has a ready one,** counting loans. There's a turn whenever a task is ready and no turn is out (`Queue.next`).
- **Neither a boost nor a loan changes a ready task's place in line** (`Queue`).
- **A task that becomes ready goes to the back, unless its turn was cut short.** Then it gets back its old place, or after a boost, one behind that boost's picks (`Queue`, `Queue.report`).
- **However often a task is interrupted, its turns from one place in line add up to no more than the first one's slice,** if they keep to their slices (`micros_from_one_place`).
- **`is_outranked()` says yes just when "Calls" says that it does** (`Queue.is_outranked`).

### Boosts
- **A boost comes at each multiple of the period, and at no other time.** With no limit, it lifts every task to the top. With one, it lifts just the tasks that "Limiting the boosts" says, and the rest keep their times and levels (`Queue.advance`, `Queue.report`, `who_is_lifted`).
- **A wait is lasting from the first boost that it sees,** and not before (`Queue`).
- **With a limit, the running task's lasting waiters get no time back,** from any call, and nor do the tasks that wait behind them (`call_with_lasting_wait`).
- **With a limit of N, a boost raises at most N ready tasks,** counting loans (`Queue.boost`).
- **No ready task starves, so long as time passes.** Once a boost has picked it, only the picks that were ahead of it can go first, and each just once. With no limit, every boost picks it (`overtakers`, `picks_are_in_front`). With a limit, it never loses ground, and moves up at least one place with each boost that's followed by another task's turn (`sees_boost_and_turn`).

### Waits and loans
- **A block or a wait lasts until the task is woken, or the one that it waits on goes.** It counts as a yield if that has happened already: the task was woken during the turn, or the other one is gone (`Queue.report`, `Queue.wake`, `Queue.cancel`).
- **Tasks never wait in a circle.** A wait that would close one is refused, and no other wait is refused as a deadlock (`waits_form_no_circle`, `Queue.report`).
- **A loan lasts just as long as its wait.** A task is never below one that waits on it. It's above its own level only while a task that has earned that level waits on it, directly or through others (`every_waiter_lends`, `no_loan_outlasts_its_wait`, `every_level_was_earned`).
- **Every turn is paid for by a task that has earned its level.** That's the one that runs, or the lender that's chosen and charged as "Who pays for a loan" says (`every_turn_is_paid_for`, `Queue.next`, `Queue.report`).
- **Splitting a slice never makes a loan cheaper.** Between two boosts, a task's time grows by just the sum of the runs that it made or was the lender of (`micros_billed`).
- **A report charges no task but the one that ran and its one lender** (`Queue.report`).

### Every call
These are claims of `Queue` and of each call, in mlfq.stet, unless they name a law.
- **No task is lost.** It stays until it finishes or is canceled, and never waits on a task that's gone (`every_waiter_lends`). Its id is never given out again.
- **A call changes the state of just the task that it's about,** and of that task's waiters if it goes.
- **A call is refused just for the reasons under "Calls",** with the `Refusal` that says which, and then changes nothing.
- **All the time that a task spends ready is reported once,** in the `total_micros` of the level where it was spent.
- **Every call on a queue ends, and no lookup or index in it fails.**

## What's only tested
Besides the example tests, the queue is compared with a plain model after every call, on random policies and calls, with and without a boost limit and interruptions. Tests are the only check of these:
- How ready time is divided into waits, which gives `count`, `longest` and `mean()`.
- That a task whose turn was cut short stays ahead of the tasks that a boost passed over, if it was ahead of them before.
- The order in which a task's waiters become ready when it goes.
- That advancing over several boosts at once is the same as advancing to each in turn.
- The answer of `size()`, and the text of each refusal.
- How long short jobs take among long ones, how far apart the long ones' turns are, and how they share the time when clicks interrupt them or tasks wait on one.
- A limit's freezes, and the shares of a job that's running or blocked at every boost.
- The turns that each way of waiting for a lock takes, and the order in which it hands the lock on.
- That the two programs above print what they're said to.
- The speed of the calls. test/scale.stet runs a million tasks, and prints the times. test/shapes.stet checks that waits in several shapes don't take quadratic time, and test/crowds.stet that a boost with a limit and `is_outranked()` visit no crowd.

The real times under "What the calls cost", the shares under "Limits", and the delays among 50 or 1,000 long jobs were measured by hand.

## What's checked at run time
Building a `Policy` or a `Level` with a time that isn't positive panics, and so does a boost limit below 1. Check one that comes from outside with `Span.of(time)` or `BoostLimit.of(n)`. A policy's `slice_at` panics on a level that it doesn't have, and its `standing` on a negative time.

The counters of ids, turns and waits panic if they overflow, which none does below 2^55. `mean()` panics on a `Waits` of your own making whose mean doesn't fit in an Int.
