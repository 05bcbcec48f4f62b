# Notes

## Open questions
- **Who pays for a run on a lent level?** The task that ran does, and the lender keeps its level.
  So a long job that a top-level task waits on shares the top level until that wait ends, and the
  levels below rely on boosts meanwhile.
- **Where does time come from?** The queue reads no clock. Its time moves by the lengths that are
  reported, and by `advance`. A run that's reported as 0s costs nothing and brings no boost closer.
- **May tasks wait on each other in a circle?** No. The report that would close the circle is refused.

## Rules that must always hold
1. Time used at a level adds up across yields and blocks, so splitting a run never avoids demotion.
2. A task that keeps to its slices gets no more than its allowance at a level, unless it's lent that level.
3. The next task always comes from the highest occupied level, counting loans.
4. A lent level ends as soon as the wait does.
5. No ready task starves: a boost lifts every task, and the one that's been ready longest goes first.
6. No task is lost: it stays until it finishes or is canceled, and never waits on a task that's gone.
7. All the time that a task spends ready is reported once, at the level where it was spent.
