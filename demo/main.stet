// A runner of pretend jobs. The queue isn't told which of them are short.
import mlfq { Outcome, Queue, TaskId }

type Job {
  name: Text,
  work_left: Duration,
  games_the_slice: Bool = false,  // It yields a millisecond before each slice would end.
  needs: TaskId? = none,          // It has to wait for that task's result.
}

// Stands in for real work, which a runner would time with Clock.monotonic().
fn Job.run(edit self, slice: Duration) -> (Duration, Outcome) {
  if @needs.take() is some(other) { return (1ms, :waiting_on(other)) }
  length = min(@work_left, if @games_the_slice and slice > 2ms { slice - 1ms } else { slice })
  @work_left -= length
  (length, if @work_left == 0s { :finished } else { :yielded })
}

fn main() {
  var queue = Queue(), jobs = Map<TaskId, Job>()
  index = queue.add()
  jobs[index] = Job { name: "index", work_left: 120ms }
  jobs[queue.add()] = Job { name: "cheat", work_left: 150ms, games_the_slice: true }

  var arrivals: List<(Duration, Job)> = [
    (60ms, Job { name: "click", work_left: 3ms }),
    (180ms, Job { name: "search", work_left: 4ms, needs: index }),
  ]

  while queue.next() is some(turn) {
    edit job = jobs[turn.task]
    is_lent = queue.status(turn.task)?.own_level != turn.level
    (length, outcome) = job.run(turn.slice)
    ending = match outcome {
      :finished => ", finished"
      :waiting_on(_) => ", waits"
      :yielded | :blocked | :interrupted => ""
    }

    start = "{queue.now.ms()}".pad_start(3)
    loan = if is_lent { " on a loan" } else { "" }
    Console.print("{start}ms  level {turn.level}  {job.name} ran {length}{loan}{ending}")
    queue.report(length, outcome)
    if outcome is :finished { jobs.swap_remove(turn.task) }

    while arrivals.first() is some((time, _)) and time <= queue.now {
      jobs[queue.add()] = arrivals.remove(0).1
    }
  }

  for level, waits in queue.waits() {
    mean = waits.mean() else continue
    Console.print("level {level}: {waits.count} waits, mean {mean}, longest {waits.longest}")
  }
}
