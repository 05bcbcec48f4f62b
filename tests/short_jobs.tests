// How long short jobs take among long ones, with a runner that works a millisecond at a time.
import mlfq { BoostLimit, Outcome, Policy, Queue, TaskId }

const readme: Str = embed "../README.md"

type Job { added: Duration, work_left: Duration }

// Returns how long each short job took, shortest first. By default they begin to come once the long
// jobs have sunk, and fall evenly between the boosts, though not at the worst times. Each waiter
// runs 1ms, and waits on the first long job.
fn delays(
  long_jobs: Size,
  work: Duration,
  boost_limit: BoostLimit?,
  stopped: Outcome = :yielded,
  cuts_turns: Bool = true,
  waiter_count: Size = 0,
  count: Size = 100,
  first: Duration = 30s,
  spacing: Duration = 1010ms,
) -> List<Duration> {
  var queue = Queue(Policy { boost_limit }), jobs = Map<TaskId, Job>()
  long = List.filled_by(long_jobs, _ => queue.add())
  waiters = Set.of(List.filled_by(waiter_count, _ => queue.add()))

  var taken = List<Duration>(), next_arrival = first
  while taken.size < count {
    turn = queue.next() else panic("the long jobs never finish")
    if waiters.has(turn.task) {
      queue.report(1ms, :waiting_on(long[0]))
      continue
    }

    var length = 0s
    most = min(turn.slice, jobs.get(turn.task)?.work_left else turn.slice)
    while length < most and not (cuts_turns and queue.is_outranked()) {
      queue.advance(1ms)
      length += 1ms
      if queue.now == next_arrival {
        jobs[queue.add()] = Job { added: queue.now, work_left: work }
        next_arrival += spacing
      }
    }

    if edit jobs.get(turn.task) is some(job) { job.work_left -= length }
    is_done = jobs.get(turn.task)?.work_left == 0s
    if is_done { taken.push(queue.now - jobs[turn.task].added) }
    queue.report(length, if is_done { :finished } else { stopped })
  }

  taken.sorted()
}

test "a limit keeps short jobs quick among 100 long ones" {
  (limit, stopped, usual_click, worst_click, usual_job) = each(
    (1, Outcome.yielded, 2ms, 12ms, 50ms),
    (2, Outcome.yielded, 2ms, 22ms, 50ms),
    (5, Outcome.yielded, 2ms, 52ms, 180ms),
    (10, Outcome.yielded, 2ms, 102ms, 4030ms),
    // A click that comes with a boost also waits for the job that it interrupts.
    (1, Outcome.interrupted, 2ms, 14ms, 50ms),
    (2, Outcome.interrupted, 2ms, 32ms, 50ms),
    (5, Outcome.interrupted, 2ms, 54ms, 180ms),
    (10, Outcome.interrupted, 2ms, 104ms, 4010ms),
  )

  clicks = delays(100, 2ms, limit, stopped)
  expect clicks[50] == usual_click and clicks.last() == worst_click
  expect delays(100, 50ms, limit, stopped)[50] == usual_job
}

// Returns each limit in README.md's table, with the worst time that it gives for a click.
fn worst_clicks() -> List<(BoostLimit?, Duration)> {
  table_text = readme.cut_text("| 2ms click, worst |").1 else panic("README.md has the table")
  rows = table_text.cut_text("\n\n").0.lines()[2..].map(row => {
    [_, limit, _, worst, ..] = row.split('|').map(cell => cell.trim()) else panic("a short row")
    (if limit == "none" { none } else { BoostLimit.of(number(limit)) }, duration(worst))
  })

  expect rows.size == 5
  rows
}

fn number(text: Str) -> Int { text.to_int() else panic("{text} isn't a number") }

fn duration(text: Str) -> Duration {
  if text.strip_suffix("ms") is some(ms) { return number(ms) * 1ms }
  number(text.trim_suffix("s")) * 1s
}

test "none of 3,000 clicks takes longer than README.md's worst" {
  (limit, worst) = each(worst_clicks())
  expect delays(100, 2ms, limit, :interrupted, count: 3000, spacing: 1001ms)[2999] <= worst
}

// The long jobs have left the top level after 2s, and each click is done before the next comes.
test "nor does one that comes at any other time" (start: u16, pause: u8) {
  for (limit, worst) in worst_clicks() {
    (first, gap) = (2s + Int(start) * 1ms, worst + (Int(pause) + 1) * 1ms)
    taken = delays(100, 2ms, limit, :interrupted, count: 1m / gap, first: first, spacing: gap)
    expect taken[taken.size - 1] <= worst
  }
}

test "one that comes before the long jobs have sunk is no worse off than with no limit" {
  rows = worst_clicks()
  (limit, _) = each(rows)
  for ms in 1..2000 by 9 {
    expect delays(100, 2ms, limit, :interrupted, count: 1, first: ms * 1ms)[0] <= rows[4].1
  }
}

test "they stay quick for ten minutes while 50 tasks wait on one of the long ones" {
  taken = delays(100, 50ms, 2, :interrupted, waiter_count: 50, count: 565)
  expect taken[taken.size / 2] < 100ms
}

test "with no limit, they wait behind every long job" {
  stopped = each<Outcome>(:yielded, :interrupted)
  expect delays(100, 2ms, none, stopped)[50] == 996ms
  expect delays(100, 50ms, none, stopped)[50] == 5290ms
}

test "cutting turns short saves a click from waiting for a bottom slice to end" {
  expect delays(1, 2ms, none, cuts_turns: false)[50] > 20ms
  expect delays(1, 2ms, none)[50] == 2ms
}

test "the price of a limit is that long jobs get their turns further apart" {
  (boost_limit, expected) = each<(BoostLimit?, Duration)>((none, 990ms), (2, 9s))
  var queue = Queue(Policy { boost_limit })
  var last_ran = Map.of(List.filled_by(100, _ => queue.add()), id => (id, 0s))
  var longest_gap = 0s
  while queue.now < 2m and queue.next() is some(turn) {
    if queue.now > 1m {
      longest_gap = max(longest_gap, queue.now - last_ran[turn.task])
    }

    queue.report(turn.slice, :yielded)
    last_ran[turn.task] = queue.now
  }

  expect longest_gap == expected
}

// Returns the time that each of two long jobs gets in a minute, while a 2ms click comes every
// 100ms. A run that the runner stops is reported with this outcome.
fn shares(boost_limit: BoostLimit?, stopped: Outcome) -> (Duration, Duration) {
  var queue = Queue(Policy { boost_limit })
  (a, b) = (queue.add(), queue.add())
  var time_run = Map.of([a, b], id => (id, 0s))
  while queue.now < 1m and queue.next() is some(turn) {
    is_click = not time_run.has(turn.task)
    var length = 0s
    while length < (if is_click { 2ms } else { turn.slice }) and not queue.is_outranked() {
      queue.advance(1ms)
      length += 1ms
      if queue.now % 100ms == 0s { _ = queue.add() }
    }

    if not is_click { time_run[turn.task] += length }
    queue.report(length, if is_click { :finished } else { stopped })
  }

  (time_run[a], time_run[b])
}

test "reporting interruptions keeps clicks from costing the same job its slice every time" {
  boost_limit = each<BoostLimit?>(none, 1, 2)
  expect shares(boost_limit, :yielded) == (44.4s, 14.402s)
  expect shares(boost_limit, :interrupted) == (30s, 28.802s)
}
