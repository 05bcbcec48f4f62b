// A summary of the waits at one level.

// A wait is a stretch of time that a task spends ready at one level. It ends when the task gets a
// turn, is canceled, or is moved to another level by a boost or a loan.
pub data Waits {
  count: Int = 0,
  longest: Duration = 0s,
  total_micros: i128 = 0,  // A million tasks that wait for two weeks would overflow a Duration.
}

// Returns the mean wait, rounded down to a microsecond, or none if there have been no waits.
pub fn Waits.mean(self) -> Duration? {
  if @count <= 0 { return none }
  micros = Int.of(@total_micros / @count) else panic("the total isn't one of that many waits")
  micros * 1us
}

pub fn record(edit waits: Waits, length: Duration) {
  waits.count += 1
  waits.longest = max(waits.longest, length)
  waits.total_micros += length.micros()
}
