# Reviews

## 2027-01-07, at b04d781
I found no bug in the queue, and one small one in README.md. Times are the default ones, unless a case says otherwise.

### What I tried
- Added the package to another project, and ran both of README.md's examples there. They print what it says.
- Compared it after each of 4.8 million calls with a second model, which follows the rules in README.md and NOTES.md. That covered up to 60 tasks and 7 levels, times up to the clock's limit, limits up to the largest Int, many ties, several boosts in one call, every refusal, and the counts and longest waits. About 4,000 turns were cut short, and a boost moved the place of 380 of those. There was no difference and no panic.
- Ran README.md's second runner with 2 to 100 long jobs, limits up to 10, and short jobs at many spacings, and compared delays and shares.
- Timed a million tasks, boosts beside crowds of 500,000 and long chains of waits, and tried each gap that README.md and NOTES.md name.

### Bug: README.md's table understates the worst click
- **Input:** README.md's second runner, 100 long jobs, and a 2ms click every 1001ms from 30s, for 3,000 clicks.
- **Right answer:** no click takes longer than the table's "worst", since a user chooses a limit by it. That's 14ms, 54ms and 104ms for limits of 1, 5 and 10.
- **What it did:** 22ms, 62ms and 111ms. The 32ms for a limit of 2 holds. The queue kept to its rules, and to the sentence above the table.

### For the owner to decide
Each of these follows from the rules as they're written, and could hurt a user.
1. **The open question in NOTES.md costs more than it says there.** Take a 2ms click every 100ms, no limit, and a runner that reports `:interrupted`. Of four equal jobs, one gets 12s of each minute and the others 15.6s. With a bottom slice of 700ms, two jobs get 48s and 10.8s. That's worse than the ticket's complaint, and than the 29.5s and 29.3s that they get by yielding. When my model gave the task its own place back despite a boost, the shares were even in both cases.
2. **With a limit, the same job can be running at every boost, and be lifted every time.** Take ten equal jobs, a limit of 1, and full slices that yield. In an hour, the last job gets 648s and each other 328s. With no limit, each gets 360s. README.md recommends that limit, and doesn't give this among its prices.
3. **A job can win most of the time with new helpers.** One of ten long jobs has a helper wait on it, and replaces the helper during each turn. It gets 49s of a minute, and the others 1.2s each.
4. **With a limit, blocking over each boost pays.** One of 100 long jobs, with a limit of 2, blocks as it reaches the bottom and is woken after the next boost. It gets 59s of ten minutes, and the others about 5.5s each.
5. **With a limit, a task can wait for minutes without starving.** With 1,000 long jobs, a limit of 2 and always one new task ready, a long job waits 500s for a turn.
6. **A long chain with a lender at its far end takes quadratic time to finish.** With a period of 1000h, 20,000 sunk tasks each wait on the one before, and a new task waits on the last. Finishing them in runs of 1µs takes 12s, against 9ms without that lender.
7. **The first three of README.md's Limits happen as it says.** With no limit, a click waits 10s behind 1,000 long jobs. A task that reports 0s kept a lower one from all of a million turns. Canceling another queue's id removes an unrelated task, and returns true.

## 2027-01-07, at 33838c4
I found no new bug. The one above, in README.md's table, is still there. Times are the default ones, unless a case says otherwise. The first two cases below use README.md's second runner.

### What I tried
- Compared the queue with itself before the last ticket and before the last two, on millions of turns among 3 to a million tasks. Without the new features, the answers are the same and the times are close.
- Checked the order of the line after every sequence of up to 12 calls from four sunk jobs, with limits of 1 to 3. The calls added a task, canceled the first in line, advanced to a boost, began a turn, or yielded or interrupted it. In 500 million sequences, a task that was cut short always came back behind a boost's picks, and ahead of the other tasks that it had been ahead of.
- Ran the same calls natively and as JavaScript, up to the clock's limit, with the same answers. Tried ids that were never given out, a copy of a queue, and three adders and two runners sharing one queue on a real clock. `stet release` passes.
- Watched memory over 40 million turns, which stays flat. Timed sparse ids, 256 levels, deep nesting of parents and children, and boosts after a crowd has left.
- Ran loads that the first review didn't list: a periodic task, a job with lasting waiters, a backlog of jobs in a chain, and README.md's lock. README.md's medians for 50ms jobs hold, as do its delays behind 50 and 1,000 long jobs.

### For the owner to decide
Each of these keeps to SPEC.md, README.md and NOTES.md, and could hurt a user. README.md doesn't give the first two among a limit's prices.
1. **With a limit, a job that has a few waiters keeps most of the time, without cheating.** Take 100 long jobs and a limit of 2. Ten more tasks each run 1ms and wait on the first job, and never do anything else. That job gets 480s of ten minutes, and each other 1.2s. With no limit, each gets 6s. Its waiters pay for its turns until the next boost, which finds it running and lifts them all again. With 50 waiters, and a 50ms job every 1010ms, those short jobs take a median of 44s, against 5.3s with no limit and 50ms with no waiters.
2. **With a limit, a task that only ever makes short runs can freeze for 9s at a time.** Among 100 long jobs, with a limit of 1 to 3, a task works 2ms, blocks, and is woken at the next 16ms tick. It sinks to the bottom, where it's ready at each boost and is passed over. It spends about 95% of ten minutes in such freezes. With no limit, its worst delay is 1s. With a limit of 2, 1ms of work a tick has a worst delay of 24ms.
3. **README.md's advice for a lock takes quadratic time, and doesn't say so.** 20,000 tasks each want a lock for 15ms, and a try that finds it taken costs 1µs. Waking all of the waiters at each release takes 200 million turns, and 151s of real time. If each waits on the one before it in the lock's line instead, that takes 60,000 turns and 28ms, though the lock then goes in order of arrival.
4. **With a limit, a backlog in a chain takes quadratic time.** 100,000 jobs each wait on the one before. The first runs 25ms and finishes, and a new one runs 1ms and waits on the last, 100,000 times over. That takes 118s of real time with a limit of 2, and 126ms with none. It's the cost that README.md gives, since the whole chain is marked and visited again in each period.
5. **A boost with a limit can visit a crowd of blocked tasks that have used no time,** which the ticket at 581eb1c ruled out. Each of 500,000 blocked tasks has one waiter, and none has used any time. For each waiter, a caller runs 1ms, waits on it and is canceled. With a period of 100h and a limit of 2, the next boost takes 0.5s, and the one after it 3µs. README.md allows this only by the words "a waiter that had used time".
6. **README.md's words on `advance` can be read as asking for an offset.** It says to call it "to say how far into the run that happened", but it takes the time since the last call. A sunk job runs 80ms from 100ms, and a task is added every 2ms. Passing 2ms, 4ms, 6ms and so on leaves the clock at 1.74s and not 180ms, and the job at the top with 0s used. Nothing is refused. README.md's example calls it correctly.
