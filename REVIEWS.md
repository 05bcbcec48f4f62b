# Reviews

## 2027-01-07, at b04d781
I found no bug in the queue, and one small one in README.md. Times are the default ones, unless a case says otherwise.

### What I tried
- Added the package to another project, and ran both of README.md's examples there. They print what it says.
- Compared it after each of 4.8 million calls with a second model, which follows the rules in README.md and NOTES.md. That covered up to 60 tasks and 7 levels, times up to the clock's limit, limits up to the largest Int, many ties, several boosts in one call, every refusal, and the counts and longest waits. About 4,000 turns were cut short, and a boost moved the place of 380 of those. There was no difference and no panic.
- Ran README.md's second runner with 2 to 100 long jobs, limits up to 10, and short jobs at many spacings, and compared delays and shares.
- Timed a million tasks, boosts beside crowds of 500,000 and long chains of waits, and tried each gap that README.md and NOTES.md name.

### Bug: README.md's table understates the worst click
- **Input:** README.md's second runner, 100 long jobs, and a 2ms click every 1001ms from 30s, for 3,000 clicks.
- **Right answer:** no click takes longer than the table's "worst", since a user chooses a limit by it. That's 14ms, 54ms and 104ms for limits of 1, 5 and 10.
- **What it did:** 22ms, 62ms and 111ms. The 32ms for a limit of 2 holds. The queue kept to its rules, and to the sentence above the table.

### For the owner to decide
Each of these follows from the rules as they're written, and could hurt a user.
1. **The open question in NOTES.md costs more than it says there.** Take a 2ms click every 100ms, no limit, and a runner that reports `:interrupted`. Of four equal jobs, one gets 12s of each minute and the others 15.6s. With a bottom slice of 700ms, two jobs get 48s and 10.8s. That's worse than the ticket's complaint, and than the 29.5s and 29.3s that they get by yielding. When my model gave the task its own place back despite a boost, the shares were even in both cases.
2. **With a limit, the same job can be running at every boost, and be lifted every time.** Take ten equal jobs, a limit of 1, and full slices that yield. In an hour, the last job gets 648s and each other 328s. With no limit, each gets 360s. README.md recommends that limit, and doesn't give this among its prices.
3. **A job can win most of the time with new helpers.** One of ten long jobs has a helper wait on it, and replaces the helper during each turn. It gets 49s of a minute, and the others 1.2s each.
4. **With a limit, blocking over each boost pays.** One of 100 long jobs, with a limit of 2, blocks as it reaches the bottom and is woken after the next boost. It gets 59s of ten minutes, and the others about 5.5s each.
5. **With a limit, a task can wait for minutes without starving.** With 1,000 long jobs, a limit of 2 and always one new task ready, a long job waits 500s for a turn.
6. **A long chain with a lender at its far end takes quadratic time to finish.** With a period of 1000h, 20,000 sunk tasks each wait on the one before, and a new task waits on the last. Finishing them in runs of 1µs takes 12s, against 9ms without that lender.
7. **The first three of README.md's Limits happen as it says.** With no limit, a click waits 10s behind 1,000 long jobs. A task that reports 0s kept a lower one from all of a million turns. Canceling another queue's id removes an unrelated task, and returns true.
