// A multilevel feedback queue, which finds the short jobs by watching how long each one runs.

pub module
