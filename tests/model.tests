// A slow, plain queue to compare the real one with. It lives through every microsecond, keeps an
// account for each level, and works every loan out afresh. It calls none of the package's code.
import mlfq { Outcome, Policy, State, Status, TaskId, Turn, Waits }

type Job {
  id: TaskId,
  state: State = :ready,
  level: Size = 0,
  used_here: Duration = 0s,
  used: Duration = 0s,
  wait_level: Size = 0,
  waited: Duration = 0s,
  slice_left: Duration? = none,
  has_seen_boost: Bool = false,  // Since it last changed state.
}

pub type Model {
  policy: Policy,
  jobs: List<Job> = [],  // In the order that they last changed state, unless interrupted.
  pub readonly now: Duration = 0s,
  since_boost: Duration = 0s,
  run_so_far: Duration = 0s,
  run_before_boost: Duration = 0s,
  was_woken: Bool = false,
  turn_level: Size = 0,
  turn_slice: Duration = 0s,
  // The tasks that the running one goes behind if it gets its place back.
  ahead: List<TaskId> = [],
  lender: TaskId? = none,  // Of the latest turn, until a boost lets it off.
  ended_waits: List<(Size, Duration)> = [],
}

pub fn Model.new(take policy: Policy) -> Model { Model { policy } }

pub fn Model.running(self) -> TaskId? { @jobs.first_where(job => job.state is :running)?.id }

pub fn Model.status(self, id: TaskId) -> Status? {
  job = try @jobs.first_where(each_job => each_job.id == id)
  Status { state: job.state, level: @level_of(job), own_level: job.level, used: job.used }
}

fn Model.level_of(self, job: Job) -> Size {
  var best = job.level
  for other in @jobs {
    if other.state == :waiting_on(job.id) { best = min(best, @level_of(other)) }
  }

  best
}

fn Model.payer_for(self, job: Job, level: Size) -> Job {
  if job.level == level { return job }
  waiters = @jobs.filter(other => other.state == :waiting_on(job.id) and @level_of(other) == level)
  @payer_for(waiters[0], level)
}

pub fn Model.would_deadlock(self, holder: TaskId) -> Bool {
  if @was_woken { return false }
  match @status(holder)?.state {
    some(:running) => true
    some(:waiting_on(next)) => @would_deadlock(next)
    else => false
  }
}

pub fn Model.add(edit self, id: TaskId) { @jobs.push(Job { id }) }

pub fn Model.next(edit self) -> Turn? {
  job = try @jobs
    .filter(each_job => each_job.state is :ready)
    .min_by(each_job => @level_of(each_job))
  level = @level_of(job)
  payer = @payer_for(job, level)
  @lender = if level < job.level { payer.id } else { none }
  var slice = match @policy.upper_levels.get(level) {
    none => @policy.bottom_slice
    some(limits) => min(limits.slice, limits.allowance - payer.used_here)
  }

  if @jobs[@position(job.id)].slice_left.take() is some(left) and left < slice { slice = left }
  @ahead = @jobs[..@position(job.id)].filter(other => other.state is :ready).map(other => other.id)
  @ended_waits.push((level, job.waited))
  @set_state(job.id, :running)
  @run_so_far = 0s
  @run_before_boost = 0s
  @was_woken = false
  @turn_level = level
  @turn_slice = slice
  Turn { task: job.id, level, slice }
}

pub fn Model.is_outranked(self) -> Bool {
  running = @jobs.first_where(job => job.state is :running) else return false
  levels = @jobs.filter(job => job.state is :ready).map(job => @level_of(job))
  levels.any(level => level < @turn_level) or levels.any(level => level < @level_of(running))
}

pub fn Model.report(edit self, length: Duration, outcome: Outcome) {
  id = @running() else panic("no turn")
  was_outranked = @is_outranked()
  while @run_so_far < length { @tick() }
  for _ in @run_before_boost.micros()..length.micros() { @charge_microsecond(id) }
  if @lender is some(lender) and @status(lender) is not none {
    for _ in 0..length.micros() { @charge_microsecond(lender) }
    @move_waits()
  }

  match outcome {
    :finished => @remove(id)
    :blocked if not @was_woken => @set_state(id, :blocked)
    :waiting_on(holder) if not @was_woken and @status(holder) is not none =>
      @set_state(id, :waiting_on(holder))
    :interrupted if was_outranked and length < @turn_slice => @put_back(id, @turn_slice - length)
    else => @set_state(id, :ready)
  }
}

fn Model.put_back(edit self, id: TaskId, slice_left: Duration) {
  @set_state(id, :ready)
  job = @jobs.remove(@position(id))
  at = @jobs.find_last_where(other => @ahead.has(other.id)) else -1
  @jobs.insert(at + 1, Job { ..job, slice_left })
}

fn Model.charge_microsecond(edit self, id: TaskId) {
  edit job = @jobs[@position(id)]
  job.used += 1us
  job.used_here += 1us
  if @policy.upper_levels.get(job.level) is some(limits) and job.used_here == limits.allowance {
    job.level += 1
    job.used_here = 0s
  }
}

pub fn Model.wake(edit self, id: TaskId) {
  match @status(id)?.state {
    some(:running) => @was_woken = true
    some(:blocked) | some(:waiting_on(_)) => @set_state(id, :ready)
    else => {}
  }
}

pub fn Model.remove(edit self, id: TaskId) {
  waiters = @jobs.filter(job => job.state == :waiting_on(id)).sorted_by(job => @level_of(job))
  gone = @jobs.remove(@position(id))
  if gone.waited > 0s { @ended_waits.push((gone.wait_level, gone.waited)) }
  for waiter in waiters { @set_state(waiter.id, :ready) }
  @move_waits()
}

pub fn Model.tick(edit self) {
  @now += 1us
  @run_so_far += 1us
  @since_boost += 1us
  for edit job in @jobs {
    if job.state is :ready { job.waited += 1us }
  }

  if @since_boost == @policy.boost_period {
    @since_boost = 0s
    @run_before_boost = @run_so_far
    lifted = @jobs.map(job => job.id).filter(id => @boost_lifts(id))
    @ahead += @jobs.filter(job => job.state is :ready and lifted.has(job.id)).map(job => job.id)
    if @lender is some(lender) and lifted.has(lender) { @lender = none }
    for edit job in @jobs {
      if lifted.has(job.id) { job = Job { ..job, level: 0, used_here: 0s, used: 0s } }
      job.has_seen_boost = true
    }

    @move_waits()
  }
}

fn Model.boost_lifts(self, id: TaskId) -> Bool {
  limit = @policy.boost_limit else return true
  at = @position(id)
  match @jobs[at].state {
    :ready => @jobs[..at].count(job => job.state is :ready) < limit
    :running | :blocked => true
    :waiting_on(_) => {
      (end, has_lasting_wait) = @follow_waits(@jobs[at])
      if end.state is :running { not has_lasting_wait } else { @boost_lifts(end.id) }
    }
  }
}

// Returns the far end of a job's chain, and whether any wait on the way there is lasting.
fn Model.follow_waits(self, job: Job) -> (Job, Bool) {
  :waiting_on(holder) = job.state else return (job, false)
  (end, has_lasting_wait) = @follow_waits(@jobs[@position(holder)])
  (end, has_lasting_wait or job.has_seen_boost)
}

pub fn Model.waits_at(self, level: Size) -> Waits {
  ongoing = @jobs.filter(job => job.waited > 0s).map(job => (job.wait_level, job.waited))
  lengths = (@ended_waits + ongoing).filter(wait => wait.0 == level).map(wait => wait.1)
  total_micros = lengths.sum(length => length.micros())
  Waits { count: lengths.size, longest: lengths.max() else 0s, total_micros }
}

fn Model.position(self, id: TaskId) -> Size {
  @jobs.find_where(job => job.id == id) else panic("no such job")
}

fn Model.set_state(edit self, id: TaskId, state: State) {
  job = @jobs.remove(@position(id))
  @jobs.push(Job { ..job, state, waited: 0s, has_seen_boost: false })
  @move_waits()
}

fn Model.move_waits(edit self) {
  for i in 0..@jobs.size {
    level = @level_of(@jobs[i])
    edit job = @jobs[i]
    if level == job.wait_level { continue }
    if job.waited > 0s { @ended_waits.push((job.wait_level, job.waited)) }
    job.wait_level = level
    job.waited = 0s
  }
}
