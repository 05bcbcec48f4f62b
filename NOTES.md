# Notes

## Open questions
- **Does rule 16 cover a task that a boost lifts, but only visits because of a waiter that it passes over?** It's taken not to. A boost never visits a lasting waiter, but it takes a step for each new wait that's ahead of one, and does so even if that task has used no time. If 500,000 tasks each have a lasting waiter, and each runs 0s and then waits on the running task, the next boost takes 0.4s, against microseconds without those waiters. Later boosts don't repeat it. To avoid that, every wait would need a second kind of mark.

## Rules that must always hold
1. Time used at a level adds up across yields and blocks, so splitting a run never avoids demotion.
2. Between boosts, if tasks keep to their slices, the turns that a task takes at its own level and those that it pays for as a lender add up, at each level, to no more than that level's allowance.
3. The next task always comes from the highest occupied level, counting loans.
4. A lent level ends as soon as the wait does.
5. No ready task starves, whatever the boost limit: the tasks that a boost picks get the next turns, in the order in which they became ready, unless they're canceled. With no limit, a boost lifts every task.
6. No task is lost: it stays until it finishes or is canceled, and never waits on a task that's gone.
7. All the time that a task spends ready is reported once, at the level where it was spent.
8. Tasks never wait on each other in a circle, and a wait ends only by a wake or when one of its tasks goes.
9. What a lender pays adds up across the borrower's yields, blocks and waits, so between two boosts, splitting a slice into shorter runs never keeps the loan at its level for longer.
10. A report charges no task but the one that ran and its one lender.
11. With a boost limit of N, a boost raises the level of at most N ready tasks, counting loans.
12. However often a task is interrupted, the turns that it takes from one place in line add up to no more than the first one's slice, if they keep to their slices.
13. A runner that never reports `:interrupted` gets the answers that it would if there were no such outcome, and as quickly.
14. With a limit, a boost never lifts the running task's lasting waiters. A wait is lasting if it had already begun when the previous boost came.
15. With no limit, it makes no difference to any answer, or to its speed, whether a wait is lasting.
16. A boost takes no longer for a crowd of waiters that it passes over.

## Other rules
- Boosts come at each multiple of the period, whatever the load.
- With a limit of N, a boost picks the N tasks that have been ready longest. It lifts those, the running task, every blocked task, and each task whose chain of waits ends at one of them, except as the next line says. The rest keep their time, level, place and wait.
- A task whose chain ends at the running task is passed over if its own wait is lasting, or any wait ahead of it is, however few tasks are ready. No wait is lasting at the first boost.
- A boost sees the tasks as they are when the clock reaches it, so one that comes during a report is before its charges and outcome, and so before any wait that it begins.
- A boost during a turn lets the lender off only if it lifts that lender. It stays let off even if a later boost in the same turn passes it over.
- A turn is outranked just if a ready task is above the level at which it began, or above the running task's level now. That's only advice.
- `:interrupted` is charged and refused just like a yield. It's simply a yield unless the length is less than the turn's slice, and the turn was outranked just before the report, so before any boost that the report brings.
- Otherwise the task gets back its place in line, though behind any task that a boost picked during the turn or its report. It counts as ready since it took that place, for a boost's picks too, but a new wait for a turn begins at the report.
- That task's next turn, at any level, is what was left of the slice, or the slice that it would otherwise get if that's less. A boost or a loan doesn't forget what was left, and the turn after that isn't affected, unless this one is interrupted too.
- The queue reads no clock: its time moves only by reports and `advance`. A run of 0s costs nothing and brings no boost closer, so rule 5 relies on the runner to let time pass.
- An id from another queue isn't detected. It names whichever task has that number here.
- A wait that would close a circle is refused.
- Within a level, the task that's been ready longest goes first. A boost or a loan doesn't change how long that is.
- Time beyond an allowance counts against the next level's, so one long run can drop a task several levels.
- A run that spans a boost is charged only for the part after it. A run is taken to begin when its turn does, even if `advance` has taken the clock past its end.
- A lender still pays if a task between it and the borrower is woken or canceled during the turn.
- A lender is charged before any outcome takes effect. So if it's ready and sinks, and the borrower's new wait lifts it again, it starts a new wait for a turn.
- A loan that ends during the borrower's turn changes its level at once, but the turn isn't cut short.
- Waking the running task keeps it from blocking at the end of that turn. Waking a task that's ready or gone does nothing.
- Waiting on a task that's gone, or was never added, counts as a yield.
- When a task goes, its waiters become ready in order of level, and then of how long they've waited.
- A wait for a turn ends when the task runs, is canceled or changes level, and one that's still going on is reported too. A wait of no length counts only if it ends in a turn.
- A report moves the clock to the turn's start plus its length, unless `advance` has already taken it further.
- The clock refuses to pass 2^60 microseconds, which is about 36,000 years.
- A policy's slices needn't grow from one level to the next, though the default's do.
- Ids are never used twice.
