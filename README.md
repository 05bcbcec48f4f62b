# mlfq
A multilevel feedback queue for a runner of cooperative tasks.
