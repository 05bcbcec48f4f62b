# mlfq
A multilevel feedback queue, for a runner of cooperative tasks that doesn't know which will be quick. Tasks start at the top level, and sink to longer, less frequent turns as they use up their allowances. Periodic boosts lift them again. A task that waits on another lends it its level, and pays for that loan from its own allowance. The queue only decides: it runs nothing, and reads no clock.

Add it with `stet add PATH/TO/mlfq local/mlfq`. Then ask for a turn, run that task, and report how it went:

```stet
import local/mlfq { Queue, TaskId }

type Job { name: Text, work_left: Duration }

fn main() {
  var queue = Queue(), jobs = Map<TaskId, Job>()
  jobs[queue.add()] = Job { name: "backup", work_left: 300ms }
  jobs[queue.add()] = Job { name: "click", work_left: 3ms }

  while queue.next() is some(turn) {
    edit job = jobs[turn.task]
    length = min(job.work_left, turn.slice)  // A real runner would run the job, and time it.
    job.work_left -= length
    if job.work_left > 0s {
      queue.report(length, :yielded)
    } else {
      queue.report(length, :finished)
      Console.print("{job.name} finished at {queue.now}")
      jobs.swap_remove(turn.task)
    }
  }
}
```

This prints:

```text
click finished at 13ms
backup finished at 303ms
```

demo/main.stet adds a job that games its slices, a loan and the waiting times.

## Calls
| Call | What it does |
|-|-|
| `Queue(policy)` | Makes a queue. The policy is optional. |
| `add()` | Adds a task at the top level, and returns an id that means something only to this queue. |
| `next()` | Starts a turn, and returns its `task`, `level` and `slice`, or none if no task is ready. |
| `report(length, outcome)` | Ends the turn with `:finished`, `:yielded`, `:blocked`, `:waiting_on(other)`, which blocks and lends, or `:interrupted`, for a run that the runner stopped. |
| `is_outranked()` | Says whether a turn is out and a ready task is above the level at which it began, or above the running task's level now. It changes nothing, and is never refused. |
| `wake(task)` | Ends a block or a wait. A wait also ends when the other task finishes or is canceled. |
| `advance(elapsed)` | Moves the clock on by `elapsed`, as when the runner has slept. Pass only the time that the clock hasn't yet counted. During a turn, call it before `add` or `wake`: for events 2ms, 4ms and 6ms into a run, pass 2ms each time. The report still takes the run's whole length, and doesn't count that time twice. |
| `cancel(task)` | Removes a task that isn't running. |
| `status(task)` | Returns its `state`, its `level` counting loans, its `own_level`, and the time it has `used` since a boost last lifted it, counting what it has paid as a lender. |
| `waits()` | Returns each level's `count`, `longest`, `total_micros` and `mean()` of the waits for a turn. |
| `size()`, `now`, `policy` | The number of tasks, the queue's clock, and its policy. |

One turn is out at a time. A call out of order, a time that's negative or would overflow the clock, a cancel of the running task, or a wait that would deadlock fails with a `Refusal`, and changes nothing. After `:deadlock` the turn is still out, so report it another way.

A turn takes logarithmic time, about 0.2 µs with a million tasks. A new wait is checked for a deadlock, which takes a step for each task in the chain ahead of it or for each that waits behind it, whichever are fewer. A loan that starts or ends visits each task whose level it changes, a boost with no limit visits the tasks that were charged since the last one, `is_outranked()` looks at two tasks, and `waits()` visits every ready task. Finding and charging a lender takes a logarithmic step for each link between it and the borrower, and visits no other waiters.

## Waiting for a lock
There are two ways, and both lend the owner its waiters' levels. The figures are for tasks that each want the lock for 15ms.

| | Wait in line | Wake them all |
|-|-|-|
| A task that finds it taken | Joins the lock's line, and reports `:waiting_on` the one before it, or the owner if it's first. | Reports `:waiting_on(owner)`. |
| A release | Hands the lock to the first in line, and wakes just that one. | Wakes every waiter, and those that lose the race wait on the new owner. |
| The lock goes | In order of arrival, whatever the levels. | To the first to get a turn, so by level and then in the order woken. A task that never waited can get in first. |
| n tasks take | About 3n turns: 60,000 for 20,000 tasks. | About n²/2 turns: 12 million for 5,000 tasks. |

So wait in line, unless the waiters are few and the urgent ones have to go first. Canceling a task in the line wakes the one behind it, which then has to wait on the one that's now before it. The line is a chain of waits, so a loan along it, or a limited boost that lifts it, can take a step for each link.

## Keeping short jobs quick
Among many long jobs, each boost floods the top level, and a new job waits behind them all. Even with one, it waits for a long slice to end. So limit the boosts, and cut a turn short when it's outranked:

```stet
import local/mlfq { Policy, Queue, TaskId }

fn main() {
  var queue = Queue(Policy { boost_limit: 2 }), work_left = Map<TaskId, Duration>()
  for _ in 0..100 { work_left[queue.add()] = 1s }

  var click: TaskId? = none
  while queue.next() is some(turn) {
    var length = 0s
    while length < min(turn.slice, work_left[turn.task]) and not queue.is_outranked() {
      length += 1ms  // A real runner would run a step of the job, and time it.
      queue.advance(1ms)
      if queue.now == 30.45s {
        task = queue.add()
        work_left[task] = 2ms
        click = task
      }
    }

    work_left[turn.task] -= length
    queue.report(length, if work_left[turn.task] > 0s { :interrupted } else { :finished })
    if turn.task == click { Console.print("the click took {queue.now - 30.45s}") }
  }
}
```

This prints:

```text
the click took 2ms
```

`is_outranked()` is only advice. An equal level is no reason, and the run so far doesn't count.

**Report `:interrupted` for any run that you stop.** It's charged and refused just like a yield. It's simply a yield, unless the length is less than the slice and `is_outranked()` would have said yes just before the report. Then the turn was cut short, and:
- **The task gets back its place in line,** and counts as ready since it took that place, for a boost's picks too. If a boost came during the turn or its report, the tasks that it picked still go first.
- **Its next turn is what was left of the slice,** or the slice that it would otherwise get if that's less. That goes for any level, and for that one turn, which can be interrupted in the same way.
- **A new wait begins at the report,** as it does after a yield.

A task that yields loses its place and the rest of its slice, and the same job can lose every time. With a 2ms click every 100ms, two equal long jobs get 44.4s and 14.4s of a minute if the cuts are reported as yields, and 30s and 28.8s if they're reported as interruptions.

With a `boost_limit` of N, a boost picks the N tasks that have been ready longest, whatever their levels. It lifts those, the running task and every blocked task. A task that waits on another is lifted just if the far end of its chain is, with one exception. The rest are passed over, and keep their time, level and place in line.

**The exception is the running task's lasting waiters,** which would otherwise get new allowances to lend it at every boost. A wait is lasting if it had already begun when the previous boost came. None is at the first boost, and a boost during a report comes before the wait that the report begins. A task whose chain ends at the running task is passed over if its own wait is lasting, or any wait ahead of it is, however few tasks are ready. It still lends the level that it has. A later boost lifts it if the far end of its chain is then picked or blocked.

**To choose a limit,** keep N times the sum of the allowances well under the period, so that the lifted jobs have sunk again long before the next boost. With the default times, that's 1 to 3. A click that comes just after a boost waits for about N top slices, and at most one more for the job that was running. This is how long short jobs take among 100 long ones, with a runner like the one above:

| Limit | 2ms click, median | 2ms click, worst | 50ms job, median |
|-|-|-|-|
| 1 | 2ms | 22ms | 50ms |
| 2 | 2ms | 32ms | 50ms |
| 5 | 2ms | 62ms | 180ms |
| 10 | 2ms | 112ms | 4s |
| none | 1s | 1003ms | 5.3s |

The worst figures hold whenever a click comes, if the last one is done and the long jobs have sunk from the top level. That takes them the first 2s, and until then a click can take as long as with no limit.

**A limit has a price.**
- Long jobs get their turns further apart. Each of those 100 waits up to 9s with a limit of 2, and 1s with none.
- A long job that has become interactive may be passed over for a while. It stays low until a boost picks it, or finds it running or blocked.
- A task that uses up all of its allowances between two lifts waits behind every long job, however short its runs are. Among those 100, with a limit of 2, one that works 2ms at each 16ms tick freezes for 9s at a time. With no limit, its worst delay is 1s.
- A job that's running at every boost is lifted every time, and can get twice the time of its equals.
- A job that's blocked at every boost can get ten times the time of its equals.
- A crowd of tasks that are new, or were blocked at a boost, can still fill the top level.

**To make a freeze less likely,** shorten the period or raise the allowances, until their sum is well over what such a task uses in a period, and cut turns short as above. That task uses 125ms a second, and the default allowances add up to 100ms. With a period of 500ms, its worst delay is 60ms. That doesn't rule a freeze out, since a boost can still find the task ready and pass it over, so try yours on your own load. With that same period, the task freezes for 10s if the runner never cuts a turn short. And N times the sum still has to be well under the period: with one of 300ms, it freezes for 14s.

**The cost of a boost** with a limit is a logarithmic step at each level for each task that it picks. Then it takes one for each task whose time it forgets, and for each link that it lifts ahead of a waiter that had used time or is the lender. It doesn't visit the tasks that it passes over, such as lasting waiters, or blocked ones that have used no time and aren't in such a chain. Beside 500,000 of either, a boost with a limit of 2 takes microseconds. To make that possible, a new wait marks the chain ahead of it, which takes a step for each link that hasn't been marked since it was last lifted.

## Who pays for a loan
Loans pass along a chain of waits. A turn is on a loan if it begins above the task's own level, and then one lender pays for it, as well as the borrower.
- **The lender is chosen as the turn begins.** Of the task's direct waiters at the lent level, counting loans, it's the one whose present wait began first. If that level isn't its own, it pays nothing, and one of its waiters is chosen in the same way.
- **The slice** is the lent level's, or what's left of the lender's allowance there if that's less, or of a turn that was cut short.
- **The report adds the whole length to the lender's time,** whatever the outcome, and even beyond the slice. The lender sinks as if it had run, and then lends only the level that it has. If the borrower finishes, that comes before its waiters are woken.
- **A lender that's woken during the turn still pays,** and keeps its place among the ready tasks. If it's canceled, nobody pays in its stead.
- **A boost that lifts the lender lets it off,** if it comes after the turn begins and by the end of its report. A lender that's passed over pays the whole length.

## The policy
Level 0 is the highest. The bottom level has no allowance, and every time has to be positive, as does a boost limit. This is the default:

```stet
Policy {
  upper_levels: [Level { slice: 10ms, allowance: 20ms }, Level { slice: 20ms, allowance: 80ms }],
  bottom_slice: 80ms,
  boost_period: 1s,
  boost_limit: none,
}
```

## Limits
- **Boosts don't slow down under load.** With the default policy and 50 or more long jobs, each boost comes before any turn below the top level, so a new short job waits behind them all: 500ms for 50, and 10s for 1,000. Set a boost limit, or choose a period that's well over the top allowance times the number of long jobs.
- **A run of 0s costs nothing,** and brings no boost closer, so tasks that always report 0s can starve the levels below. The queue reads no clock, so measure a run as the difference of two readings, and don't round that down.
- **An id from another queue isn't detected.** Each queue numbers its tasks from 0, so the call acts on whichever task has that number here.
- **Tasks can't wait on each other in a circle,** even if a wake would have broken it. The report that would close one fails with `:deadlock`.

## What's proved
These hold for every policy and every sequence of calls. The claims are in mlfq.stet, and the laws that follow from them are in proved.stet. There are three things that they don't promise:
- **That the runner's times are true.** The queue trusts them. A run that's reported as 0s sinks nobody and brings no boost closer, so such runs can hold the lower levels up forever.
- **Equal shares.** One of several equal jobs can keep getting more time than the rest, as when it's running or blocked at every limited boost, or new tasks keep lending to it. REVIEWS.md has cases.
- **Speed,** either of a call or of a short job.

### Time and levels
- **Splitting a run never avoids demotion.** Each run is added in full to the task's time, whether it yields, blocks, waits or is interrupted. If a boost comes during the run, the task's time is just the part after the boost.
- **A run that's split over two turns in a row never costs less than a whole one** that's reported at the same time, wherever the boosts fall. It costs the same if no other time passes.
- **A task's own level follows from its time alone,** and more time never means a higher level.
- **A slice is the least of** its level's full slice, what's left of the allowance, and what was left of the task's last turn if that was cut short. On a loan, the allowance is the lender's.
- **Nobody overspends an allowance between two boosts,** if turns keep to their slices. That counts a task's turns at its own level and those that it pays for as a lender, but not a turn that spans a boost.

### Who goes next
- **The next task comes from the highest level that has a ready one,** counting loans. There's a turn whenever a task is ready and no turn is out.
- **Within a level, the task that's been ready longest goes first.** Neither a boost nor a loan changes a ready task's place in line.
- **A task that becomes ready goes to the back, unless its turn was cut short.** Then it gets back its old place, though behind any tasks that a boost picked during the turn or its report. After such a boost, it's only tested that it stays ahead of the tasks that were passed over.
- **However often a task is interrupted, its turns from one place in line add up to no more than the first one's slice,** if they keep to their slices.
- **`is_outranked()` says yes just when** a turn is out, and a ready task is above the level at which it began, or above the running task's level now.

### Boosts
- **A boost comes at each multiple of the period, and at no other time.** With no limit, it lifts every task to the top. With a limit of N, it lifts just the N that have been ready longest, the running one, the blocked ones, and the tasks whose waits lead to any of those, unless they lead to the running one through a lasting wait. The rest keep their times and levels.
- **A wait is lasting from the first boost that it sees,** and not before.
- **With a limit, the running task's lasting waiters get no time back,** from any call, and nor do the tasks that wait behind them.
- **With a limit of N, a boost raises at most N ready tasks,** counting loans.
- **No ready task starves.** Once a boost has picked it, only the picks that were ahead of it can go first, and each just once. With no limit, every boost picks it. With a limit, it never loses ground, and moves up at least one place with each boost that's followed by another task's turn. In a long line, that can take minutes.

### Waits and loans
- **A block or a wait lasts until the task is woken, or the one that it waits on goes.** It counts as a yield if that has happened already: the task was woken during the turn, or the other one is gone.
- **Tasks never wait in a circle.** A wait that would close one is refused, and no other wait is refused as a deadlock.
- **A loan lasts just as long as its wait.** A task is never below one that waits on it. It's above its own level only while a task that has earned that level waits on it, directly or through others.
- **Every turn is paid for by a task that has earned its level:** the one that runs, or the lender that's chosen as "Who pays for a loan" says. The lender pays the whole length, however the run ends, unless it's canceled or a boost lifts it.
- **Splitting a slice never makes a loan cheaper.** Between two boosts, a task's time grows by just the sum of the runs that it made or was the lender of.
- **A report charges no task but the one that ran and its one lender.**

### Every call
- **No task is lost.** It stays until it finishes or is canceled, and never waits on a task that's gone. Its id is never given out again.
- **A call changes the state of just the task that it's about,** and of that task's waiters if it goes.
- **A call is refused just for the reasons under Calls,** with the `Refusal` that says which, and then changes nothing.
- **All the time that a task spends ready is reported once,** in the `total_micros` of the level where it was spent.
- **Every call on a queue ends, and no lookup or index in it fails.**

## What's checked at run time
The counters of ids, turns and waits panic if they overflow, which none does below 2^55. `mean()` panics on a `Waits` of your own making whose mean doesn't fit in an Int.

Building a `Policy` or a `Level` with a time that isn't positive panics, and so does a boost limit below 1. Check one that comes from outside with `Span.of(time)` or `BoostLimit.of(n)`. A policy's `slice_at` panics on a level that it doesn't have, and its `standing` on a negative time.

## What's only tested
- How ready time is divided into waits, which gives `count`, `longest` and `mean()`.
- That a task whose turn was cut short stays ahead of the tasks that a boost passed over, if it was ahead of them before.
- The order in which a task's waiters become ready when it goes.
- That advancing over several boosts at once is the same as advancing to each in turn.
- How long short jobs take among long ones, how far apart the long ones' turns are, and how they share the time when clicks interrupt them or tasks wait on one.
- The figures for a limit's prices: a task's freezes, and the shares of a job that's running or blocked at every boost.
- The turns that each way of waiting for a lock takes, and the order in which it hands the lock on.
- `size()`.
- Speed: test/scale.stet runs a million tasks, and prints the times. test/shapes.stet checks that waits in several shapes don't take quadratic time, and test/crowds.stet that a boost with a limit and `is_outranked()` visit no crowd, such as one of lasting waiters.

Besides the example tests, the queue is compared with a plain model after every call, on random policies and calls, with and without a boost limit and interruptions. Another test floods it with new tasks, and times the gaps between the old ones' turns.
