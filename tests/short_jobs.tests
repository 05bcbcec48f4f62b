// How long short jobs take among long ones, with a runner that works a millisecond at a time.
import mlfq { BoostLimit, Outcome, TaskId }
import ./helpers { limited_to, work_for }

const readme: Str = embed "../README.md"

type Job { added: Duration, work_left: Duration }

// By default, 2ms clicks begin to come once 100 long jobs have sunk. They fall evenly between the
// boosts, though not at the worst times.
type Load {
  long_jobs: Size = 100,
  waiters: Size = 0,  // Each runs 1ms, and then waits on the first long job.
  short_jobs: Size = 100,
  work: Duration = 2ms,  // Of each short job.
  first_arrival: Duration = 30s,
  spacing: Duration = 1010ms,
}

type Runner {
  boost_limit: BoostLimit?,
  stopped: Outcome = :interrupted,  // How it reports a run that it stops.
  cuts_turns: Bool = true,
}

// Returns how long each short job took, shortest first.
fn Runner.delays(self, load: Load) -> List<Duration> {
  var queue = limited_to(@boost_limit), jobs = Map<TaskId, Job>()
  long = List.filled_by(load.long_jobs, _ => queue.add())
  waiters = Set.of(List.filled_by(load.waiters, _ => queue.add()))

  var taken = List<Duration>(), next_arrival = load.first_arrival
  while taken.size < load.short_jobs {
    turn = queue.next() else panic("the long jobs never finish")
    if waiters.has(turn.task) {
      queue.report(1ms, :waiting_on(long[0]))
      continue
    }

    most = min(turn.slice, jobs.get(turn.task)?.work_left else turn.slice)
    length = work_for(edit queue, most, @cuts_turns, (edit ticked) => {
      if ticked.now == next_arrival {
        jobs[ticked.add()] = Job { added: ticked.now, work_left: load.work }
        next_arrival += load.spacing
      }
    })

    if edit jobs.get(turn.task) is some(job) { job.work_left -= length }
    is_done = jobs.get(turn.task)?.work_left == 0s
    if is_done { taken.push(queue.now - jobs[turn.task].added) }
    queue.report(length, if is_done { :finished } else { @stopped })
  }

  taken.sorted()
}

test "a limit keeps short jobs quick among 100 long ones" {
  // The slowest of these clicks is quicker than the worst, which the next tests look for.
  (boost_limit, stopped, usual_click, slowest_click, usual_job) = each(
    (1, Outcome.yielded, 2ms, 12ms, 50ms),
    (2, Outcome.yielded, 2ms, 22ms, 50ms),
    (5, Outcome.yielded, 2ms, 52ms, 180ms),
    (10, Outcome.yielded, 2ms, 102ms, 4030ms),
    // A click that comes with a boost also waits for the job that it interrupts.
    (1, Outcome.interrupted, 2ms, 14ms, 50ms),
    (2, Outcome.interrupted, 2ms, 32ms, 50ms),
    (5, Outcome.interrupted, 2ms, 54ms, 180ms),
    (10, Outcome.interrupted, 2ms, 104ms, 4010ms),
  )

  runner = Runner { boost_limit, stopped }
  clicks = runner.delays(Load {})
  expect clicks[50] == usual_click and clicks.last() == slowest_click
  expect runner.delays(Load { work: 50ms })[50] == usual_job
}

// Returns each limit in README.md's table, with the worst time that it gives for a click.
fn worst_clicks() -> List<(BoostLimit?, Duration)> {
  table_text = readme.cut_text("| 2ms click, worst |").1 else panic("README.md has the table")
  rows = table_text.cut_text("\n\n").0.lines()[2..].map(row => {
    [_, limit, _, worst, ..] = row.split('|').map(cell => cell.trim()) else panic("a short row")
    (if limit == "none" { none } else { BoostLimit.of(number(limit)) }, duration(worst))
  })

  expect rows.size == 5
  rows
}

fn number(text: Str) -> Int { text.to_int() else panic("{text} isn't a number") }

fn duration(text: Str) -> Duration {
  if text.strip_suffix("ms") is some(ms) { return number(ms) * 1ms }
  number(text.trim_suffix("s")) * 1s
}

test "none of 3,000 clicks takes longer than README.md's worst" {
  (boost_limit, worst) = each(worst_clicks())
  expect Runner { boost_limit }.delays(Load { short_jobs: 3000, spacing: 1001ms })[2999] <= worst
}

// The long jobs have left the top level after 2s, and each click is done before the next comes.
test "nor does one that comes at any other time" (start: u16, pause: u8) {
  for (boost_limit, worst) in worst_clicks() {
    (first_arrival, spacing) = (2s + Int(start) * 1ms, worst + (Int(pause) + 1) * 1ms)
    taken = Runner { boost_limit }.delays(Load { short_jobs: 1m / spacing, first_arrival, spacing })
    expect taken[taken.size - 1] <= worst
  }
}

test "one that comes before the long jobs have sunk is no worse off than with no limit" {
  rows = worst_clicks()
  (boost_limit, _) = each(rows)
  for ms in 1..2000 by 9 {
    taken = Runner { boost_limit }.delays(Load { short_jobs: 1, first_arrival: ms * 1ms })
    expect taken[0] <= rows[4].1
  }
}

test "they stay quick for ten minutes while 50 tasks wait on one of the long ones" {
  taken = Runner { boost_limit: 2 }.delays(Load { waiters: 50, short_jobs: 565, work: 50ms })
  expect taken[taken.size / 2] < 100ms
}

test "with no limit, they wait behind every long job" {
  runner = Runner { boost_limit: none, stopped: each<Outcome>(:yielded, :interrupted) }
  expect runner.delays(Load {})[50] == 996ms
  expect runner.delays(Load { work: 50ms })[50] == 5290ms
}

test "cutting turns short saves a click from waiting for a bottom slice to end" {
  (runner, load) = (Runner { boost_limit: none, stopped: :yielded }, Load { long_jobs: 1 })
  expect Runner { ..runner, cuts_turns: false }.delays(load)[50] > 20ms
  expect runner.delays(load)[50] == 2ms
}

// Returns the time that each of two long jobs gets in a minute, while a 2ms click comes every
// 100ms.
fn Runner.shares(self) -> (Duration, Duration) {
  var queue = limited_to(@boost_limit)
  (a, b) = (queue.add(), queue.add())
  var time_run = Map.of([a, b], id => (id, 0s))
  while queue.now < 1m and queue.next() is some(turn) {
    is_click = not time_run.has(turn.task)
    most = if is_click { 2ms } else { turn.slice }
    length = work_for(edit queue, most, @cuts_turns, (edit ticked) => {
      if ticked.now % 100ms == 0s { _ = ticked.add() }
    })

    if not is_click { time_run[turn.task] += length }
    queue.report(length, if is_click { :finished } else { @stopped })
  }

  (time_run[a], time_run[b])
}

test "reporting interruptions keeps clicks from costing the same job its slice every time" {
  boost_limit = each<BoostLimit?>(none, 1, 2)
  expect Runner { boost_limit, stopped: :yielded }.shares() == (44.4s, 14.402s)
  expect Runner { boost_limit, stopped: :interrupted }.shares() == (30s, 28.802s)
}
