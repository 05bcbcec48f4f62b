# Notes

## Rules that must always hold
1. Time used at a level adds up across yields, blocks and waits, and so does what a task pays as a lender. So splitting a run never avoids demotion, and between two boosts it never keeps a loan at its level for longer.
2. Between boosts, if tasks keep to their slices, the turns that a task takes at its own level and those that it pays for as a lender add up, at each level, to no more than that level's allowance.
3. A report charges no task but the one that ran and its one lender.
4. The next task always comes from the highest occupied level, counting loans.
5. A lent level ends as soon as the wait does.
6. No ready task starves while the runner lets time pass, whatever the boost limit: the tasks that a boost picks get the next turns, in the order in which they became ready, unless they're canceled. With no limit, a boost lifts every task.
7. No task is lost: it stays until it finishes or is canceled, and never waits on a task that's gone.
8. Tasks never wait on each other in a circle, and a wait ends only by a wake or when one of its tasks goes.
9. All the time that a task spends ready is reported once, at the level where it was spent.
10. However often a task is interrupted, the turns that it takes from one place in line add up to no more than the first one's slice, if they keep to their slices.
11. With a boost limit of N, a boost raises the level of at most N ready tasks, counting loans.
12. With a limit, a boost never lifts the running task's lasting waiters. A wait is lasting if it had already begun when the previous boost came.
13. A boost takes no longer for a crowd of waiters that it passes over, except that it may take a step, once, for a new wait that it lifts ahead of one of them.

## Other rules
- A policy's slices needn't grow from one level to the next, though the default's do.
- A run is taken to begin when its turn does. Its report moves the clock to the turn's start plus its length, unless `advance` has already taken it further.
- The clock refuses to pass 2^60 microseconds, which is about 36,000 years.
- A boost that comes during a report sees the tasks as they were before that report's charges and outcome, and so before any wait that it begins. It doesn't make the turn count as outranked.
- Neither a boost nor a loan forgets what was left of a slice that was cut short.
- A lender that a boost lets off stays let off, even if a later boost in the same turn passes it over.
- A lender still pays if a task between it and the borrower is woken or canceled during the turn.
- A lender is charged before any outcome takes effect. So if it's ready and sinks, and the borrower's new wait lifts it again, it starts a new wait for a turn.
- A loan that ends during the borrower's turn changes its level at once, but the turn isn't cut short.
- Waking a task that's ready or gone does nothing, and a task that was never added counts as gone.
- When a task goes, its waiters become ready in order of level, and then of how long they've waited.
- A wait for a turn ends when the task runs, is canceled or changes level, and one that's still going on is reported too. A wait of no length counts only if it ends in a turn.
