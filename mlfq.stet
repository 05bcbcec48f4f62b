// A multilevel feedback queue, which finds the short jobs by watching how long each one runs.
//
// The queue runs nothing itself. A runner asks it for the next turn, runs that task, and reports
// how long it ran and how the run ended.

pub module

// A panic here would take the whole runner down, so each lookup has to be proved.
must only panic explicitly

import ./src/chains
import ./src/lifts { Boost }
import ./src/lines { Task }
import ./src/marks { Marks }
import ./src/places
import ./src/policy
import ./src/roster { Roster }
import ./src/waits

pub type Policy = policy.Policy
pub type Level = policy.Level
pub type Span = policy.Span
pub type BoostLimit = policy.BoostLimit
pub type Standing = policy.Standing
pub type TaskId = lines.TaskId
pub type State = lines.State
pub type Waits = waits.Waits

// Says which task to run, and for how long at most.
pub data Turn { task: TaskId, level: Size, slice: Duration }

// How a run ended.
pub type Outcome =
  | finished
  | yielded
  | blocked             // Until it's woken.
  | waiting_on(TaskId)  // Until it's woken or that task is gone. Meanwhile it lends its level.
  | interrupted         // The runner stopped it. That's a yield, unless the turn was cut short.

pub data Status {
  state: State,
  level: Size,  // Counting loans.
  own_level: Size,
  used: Duration,  // Since a boost last lifted it, counting what it has paid as a lender.
}

// A call that's refused changes nothing.
pub type Refusal =
  | turn_in_progress
  | no_turn_in_progress
  | negative_time
  | clock_overflow
  | task_is_running
  | deadlock

Refusal is Shown {
  fn text(self) -> Text {
    match self {
      :turn_in_progress => "the last turn hasn't been reported yet"
      :no_turn_in_progress => "there's no turn to report"
      :negative_time => "a length of time can't be negative"
      :clock_overflow => "the queue's clock can't run for more than 36,000 years"
      :task_is_running => "a running task can't be canceled, so report it as finished"
      :deadlock => "that wait would leave the task waiting on itself"
    }
  }
}

internal data Run {
  task: TaskId,
  // The task that pays for a turn on a loan, until a boost lifts it. It may have been canceled.
  lender: TaskId?,
  level: Size,  // The one at which the turn began.
  slice: Duration,
  started: Duration,
  // The ticket that the task gets back if the turn is cut short. A boost moves it behind its picks.
  place: Size,
  is_woken: Bool = false,
}

pub type Queue {
  pub readonly policy: Policy,
  pub readonly now: Duration = 0s,   // The time since the queue was made, as it's been told.
  internal readonly roster: Roster,  // The laws in proved.stet read this and the run.
  // Only the tasks charged since they were last lifted are here, so a boost needn't visit the rest.
  used: Map<TaskId, Duration> = Map(),
  // What's left of the slice of each ready task whose last turn was cut short.
  slices_left: Map<TaskId, Span> = Map(),
  marks: Marks = Marks(),  // There are none unless boosts have a limit.
  internal readonly run: Run? = none,
  next_id: Size = 0,
  // These go up in twos, to leave a place just behind each.
  internal readonly next_ticket: Size = 0,
  // What next_ticket was at the last boost, so the waits that have earlier tickets are lasting.
  first_new_ticket: Size = 0,
}
  // A task's own level follows from the total time that it has used.
  claim every id, task in @roster.lines.tasks {
    task.own_level < @policy.level_count()
      and @policy.is_level_for((@used.get(id) else 0s).micros(), task.own_level)
  }
  claim every id, task in @roster.lines.tasks {
    (@used.get(id) else 0s) > 0s or task.own_level == 0
  }
  claim every id, used in @used { used >= 0s and @roster.lines.tasks.has(id) }
  claim every id, _ in @roster.lines.tasks { Int(id) < @next_id }
  claim every _, task in @roster.lines.tasks { task.ticket + 1 < @next_ticket }
  claim if @run is some(run) { run.place < @next_ticket }
  claim every id, _ in @slices_left { @ticket(id) is not none }
  claim if @run is some(run) {
    @roster.get(run.task)?.state == :running and 0s <= run.started <= @now
  }
  claim @now >= 0s
  claim @roster.lines.began_by(@now) and @roster.lines.level_count() == @policy.level_count()
  // The running task isn't charged until its report, so a boost during its run leaves it at 0s.
  claim if @run is some(run) {
    (@used.get(run.task) else 0s).micros()
      <= if run.started.micros() < @last_boost_micros() { 0 } else { @most_used_at(run.started) }
  }
  // Nor is its lender.
  claim if @run is some(run) and run.lender is some(lender) {
    lender != run.task
      and Int(lender) < @next_id
      and (@used.get(lender) else 0s).micros() <= @most_used_at(run.started)
  }
  // No task has used more time than has passed, so a sum is never clamped.
  claim every _, used in @used { used.micros() <= @most_used_at(@now) }
  claim @policy.boost_limit is none or @marks.is_complete(@roster.lines.tasks, @used)
  // No task jumps the line, or loses its place in it. The two that can give one back say when.
  claim every method except [report, enter] { @keeps_order(old self) }
  // Nor among the waiters, so the one with the lowest ticket is the one whose wait began first.
  claim every method { @keeps_waiters_in_order(old self) }
  // A wait is lasting from the first boost that it sees, and not before.
  claim @first_new_ticket <= @next_ticket
  claim every pub method { @ages_waits(old self) }
  // All the time that a task spends ready is reported once, at the level where it was spent.
  claim every pub method { @counts_ready_time(old self) }
  // No id is used twice, so an old one can't wake or cancel a newer task.
  claim every method { @next_id >= old @next_id }
  claim every pub method { identical(@policy, old @policy) }
  claim every pub method except [report, advance] { @now == old @now }
  claim every pub method except [next, report] {
    @run?.task == old @run?.task
      and @run?.level == old @run?.level
      and @run?.slice == old @run?.slice
      and @run?.started == old @run?.started
  }
  claim every pub method except [next, report, advance] {
    @lender() == (old self).lender() and @run?.place == old @run?.place
  }
  claim every pub method except [next, report, wake] { @run?.is_woken == old @run?.is_woken }
  // What's left of a slice stands for as long as its task is ready.
  claim every method {
    every id: TaskId {
      @ticket(id) is none or old @run?.task == id or @slice_left(id) == (old self).slice_left(id)
    }
  }

pub fn Queue.new(take policy: Policy = Policy {}) -> Queue {
  claim terminates
  claim identical(result.policy, old policy) and result.now == 0s and result.run is none
  claim every id: TaskId { result.status(id) is none }
  claim every level: Int { result.micros_waited(level) == 0 }

  Queue { roster: Roster.new(policy.level_count()), policy }
}

// Returns the number of tasks, in any state.
pub fn Queue.size(self) -> Size { @roster.lines.tasks.size }

// Returns none if the task has finished or was canceled.
pub fn Queue.status(self, id: TaskId) -> Status? {
  claim terminates

  task = try @roster.get(id)
  Status { state: task.state, level: task.level, own_level: task.own_level, used: @used_by(id) }
}

// Returns the waiting times for each level, from the top. Waits that are still going on are
// included, so a level that's starving shows it. This visits every ready task.
pub fn Queue.waits(self) -> List<Waits> {
  claim terminates
  claim result.size == @policy.upper_levels.size + 1
  claim every level, waits in result { waits.total_micros == @micros_waited(level) }

  @roster.lines.waits(@now)
}

// Adds a task, at the back of the top level.
pub fn Queue.add(edit self) -> TaskId {
  claim terminates
  claim (old self).status(result) is none
  claim old @next_id <= Int(result) < @next_id
  claim @status(result) is some(task)
    and task.state is :ready
    and task.level == 0
    and task.used == 0s
  claim every other: TaskId {
    other == result or is_kept(@status(other), (old self).status(other))
  }

  id = TaskId(@next_id)
  @next_id += 1
  @enter(id, :ready)
  id
}

// Starts a turn, or returns none if no task is ready. Each turn has to be reported before the next.
pub fn Queue.next(edit self) -> Turn? fails Refusal {
  claim terminates
  claim if old @run is none { succeeds } else { fails :turn_in_progress }
  claim if succeeds and result is some(turn) {
    (old self).status(turn.task) is some(task) and task.state is :ready and task.level == turn.level
  }

  // If any task is ready then one gets a turn, and no ready task is at a higher level.
  claim every other: TaskId {
    if succeeds and (old self).status(other) is some(task) and task.state is :ready {
      result is some(turn) and turn.level <= task.level
    }
  }

  // Nor has any task at the same level been ready for longer.
  claim every other: TaskId {
    if succeeds and result is some(turn) and (old self).status(other)?.level == turn.level {
      not (old self).has_waited_longer(other, turn.task)
    }
  }

  // A turn has a lender just if it's above the task's own level.
  claim if succeeds and result is some(turn) {
    (@lender() is none) == ((old self).status(turn.task)?.own_level == turn.level)
      and (old self).owes_level_to(turn.task, @lender() else turn.task)
  }

  // A turn can't take the task that has earned its level past that level's allowance.
  claim if succeeds
      and result is some(turn)
      and (old self).status(@lender() else turn.task) is some(payer) {
    0s < turn.slice <= @policy.slice_at(turn.level)
      and if turn.level < @policy.upper_levels.size {
        payer.used.micros() + turn.slice.micros() <= @policy.time_to_reach(turn.level + 1)
      }
  }

  // It's a full slice, unless the allowance ends sooner, and then it's all that's left of that.
  // After a turn that was cut short, it's what was left of that one if that's less.
  claim if succeeds
      and result is some(turn)
      and (old self).status(@lender() else turn.task) is some(payer) {
    usual = match @policy.upper_levels.get(turn.level) {
      none => @policy.bottom_slice.micros()
      some(limits) =>
        min(limits.slice.micros(), @policy.time_to_reach(turn.level + 1) - payer.used.micros())
    }

    turn.slice.micros() == min(usual, (old self).slice_left(turn.task)?.micros() else usual)
  }

  claim if succeeds and result is some(turn) {
    @run is some(run)
      and run.task == turn.task
      and run.level == turn.level
      and run.slice == turn.slice
      and run.started == @now
      and run.place == (old self).ticket(turn.task)
      and not run.is_woken
  }

  claim every id: TaskId { @status(id)?.used == (old self).status(id)?.used }

  // Only the task that gets the turn changes its state.
  claim if fails or result is none { identical(self, old self) }
  claim every other: TaskId {
    if succeeds and result?.task != other { is_kept(@status(other), (old self).status(other)) }
  }

  if @run is not none { fail :turn_in_progress }
  id = try @roster.lines.first_ready()
  Task { level, ticket: place, .. } = @roster.lines.tasks[id]
  payer = @roster.source_of_level(id)
  standing = @policy.standing(@used_by(payer))

  // The slice is worked out from the time that the payer has used, which gives the turn's level.
  proof policy.level_is_unique(@policy, @used_by(payer).micros(), level, standing.level)
  slice = min(standing.slice, @slices_left.swap_remove(id) else standing.slice)
  lender: TaskId? = if payer == id { none } else { payer }
  @enter(id, :running)
  @run = Run { task: id, lender, level, slice, started: @now, place }
  Turn { task: id, level, slice }
}

// Whether a ready task is above the level at which the turn began, or above the running task's
// level now. This is only advice. A runner that takes it reports the turn as interrupted.
pub fn Queue.is_outranked(self) -> Bool {
  claim terminates
  claim result == any id: TaskId { @outranks_turn(id) }

  run = @run else return false
  first = @roster.lines.first_ready() else return false
  level = @roster.lines.tasks[first].level
  level < run.level or level < @roster.lines.tasks[run.task].level
}

// Ends the turn. The task is charged for the whole length, even if that's more than its slice. If
// it ran on a lent level, so is its lender.
//
// A turn is cut short if it's interrupted before its slice ends, and while it's outranked. Then the
// task gets back its place in line, and its next turn is no longer than the rest of that slice.
// The tasks that a boost picked during the turn still go first.
pub fn Queue.report(edit self, length: Duration, outcome: Outcome) fails Refusal {
  claim terminates
  claim if succeeds { @run is none } else { identical(self, old self) }
  claim if old @run is none { fails :no_turn_in_progress }

  // It refuses a length that's negative or would overflow the clock, a wait that would close a
  // circle, and nothing else.
  claim if old @run is some(run) {
    if length < 0s {
      fails :negative_time
    } else if run.started.micros() + length.micros() > 1 << 60 {
      fails :clock_overflow
    } else if outcome is :waiting_on(holder)
        and not run.is_woken
        and (old self).leads_to(holder, run.task) {
      fails :deadlock
    } else {
      succeeds
    }
  }

  claim if succeeds and old @run is some(run) {
    length >= 0s
      and @now.micros() == max((old @now).micros(), run.started.micros() + length.micros())
  }

  // Unless a boost comes during the run, all of it is added to the task's time, however it ended.
  // If one does, the task's time is the part of the run that came after the last boost.
  claim if succeeds and old @run is some(run) and @status(run.task) is some(task) {
    if @boosts_by(@now) == @boosts_by(run.started) {
      (old self).status(run.task) is some(before)
        and task.used.micros() == before.used.micros() + length.micros()
    } else {
      task.used.micros() == max(0, run.started.micros() + length.micros() - @last_boost_micros())
    }
  }

  // All of the run is added to the lender's time too, or none of it if a boost lifts the lender.
  claim if succeeds
      and old @run is some(run)
      and run.lender is some(id)
      and @status(id) is some(lender) {
    if @has_lifted(old self, id) {
      lender.own_level == 0 and lender.used == 0s
    } else {
      (old self).status(id) is some(before)
        and lender.used.micros() == before.used.micros() + length.micros()
    }
  }

  // The other tasks' times stand, unless a boost lifts them.
  claim every id: TaskId {
    if succeeds
        and old @run?.task != id
        and (old self).lender() != id
        and @status(id) is some(task) {
      if @has_lifted(old self, id) {
        task.own_level == 0 and task.used == 0s
      } else {
        task.used == (old self).status(id)?.used
      }
    }
  }

  // The task blocks or waits as it asked to, unless that wait is over already.
  claim if succeeds and old @run is some(run) and @status(run.task) is some(task) {
    task.state == match outcome {
      :blocked if not run.is_woken => State.blocked
      :waiting_on(holder) if not run.is_woken and @status(holder) is not none =>
        State.waiting_on(holder)
      else => State.ready
    }
  }

  // A task that's ready afterward goes to the back, unless its turn was cut short. Then it gets its
  // place back, and keeps the rest of its slice.
  claim if succeeds and old @run is some(run) {
    if (old self).is_cut_short(length, outcome) {
      @keeps_order_but_for(old self, run.task)
        and @ticket(run.task) is some(place)
        and @is_due_place(old self, place)
        and @slice_left(run.task) == run.slice - length
    } else {
      @keeps_order(old self) and @slice_left(run.task) is none
    }
  }

  // Only a task that finishes leaves the queue.
  claim every id: TaskId {
    if succeeds and old @run is some(run) and (old self).status(id) is not none {
      (@status(id) is none) == (id == run.task and outcome is :finished)
    }
  }

  // The other tasks' states stand, except that a task that finishes wakes those that wait on it.
  claim every other: TaskId {
    if succeeds and old @run is some(run) and other != run.task {
      @status(other)?.state
        == if outcome is :finished {
          (old self).state_without(run.task, other)
        } else {
          (old self).status(other)?.state
        }
    }
  }

  run = @run else fail :no_turn_in_progress
  ended = time_after(run.started, length)
  state = @state_after(run, outcome)
  is_cut_short = outcome is :interrupted and length < run.slice and @is_outranked()
  prove is_cut_short == @is_cut_short(length, outcome)
  @move_clock(max(@now, ended))

  // A boost has come during the turn just if the last one is later than the turn's start.
  prove (@boosts_by(@now) != @boosts_by(run.started))
    == (@last_boost_micros() > run.started.micros())

  // A boost may just have let the lender off, or moved the task's place.
  Run { lender, place, .. } = @run.take() else never
  prove @is_due_place(old self, place)

  // A boost forgets the part of the run that came before it, just as if that was a run of its own.
  @charge(run.task, min(length, max(0s, ended - @last_boost())))

  // With no boost, that was the whole length. Saying so here saves the prover a long search.
  prove if @boosts_by(@now) == @boosts_by(run.started) {
    @used_by(run.task).micros() == (old self).used_by(run.task).micros() + length.micros()
  }

  if lender is some(id) and @roster.get(id) is not none { @charge(id, length) }

  proof if state is some(:waiting_on(holder)) {
    chains.stays_apart(
      @roster.lines.tasks,
      old @roster.lines.tasks,
      holder,
      run.task,
      old @roster.chain_limit.count,
    )
  }

  prove every id: TaskId { @roster.get(id)?.state == (old @roster).get(id)?.state }

  // The charges took no time. Saying so here saves the prover a long search.
  prove @counts_ready_time(old self)
  prove @keeps_order(old self) and @keeps_waiters_in_order(old self)
  prove identical(@slices_left, old @slices_left)
  if is_cut_short {
    @enter(run.task, :ready, place)
    @slices_left[run.task] = run.slice - length
  } else if state is some(next) {
    @enter(run.task, next)
  } else {
    @remove(run.task)
  }
}

// Returns none for a task that has finished.
fn Queue.state_after(self, run: Run, outcome: Outcome) -> State? fails Refusal {
  match outcome {
    :finished => none
    :yielded | :interrupted => :ready
    :blocked | :waiting_on(_) if run.is_woken => :ready
    :blocked => :blocked
    :waiting_on(holder) if @roster.get(holder) is none => :ready  // That wait is over already.
    :waiting_on(holder) if @roster.leads_to(holder, run.task) => fail :deadlock
    :waiting_on(holder) => :waiting_on(holder)
  }
}

// Moves the clock on, as when the runner slept. Pass only the time that the clock hasn't yet
// counted, even during a turn. The report then doesn't add that part of the run to the clock again.
pub fn Queue.advance(edit self, elapsed: Duration) fails Refusal {
  claim terminates
  claim if elapsed < 0s {
    fails :negative_time
  } else if (old @now).micros() + elapsed.micros() > 1 << 60 {
    fails :clock_overflow
  } else {
    succeeds
  }

  claim if succeeds { @now == old @now + elapsed } else { identical(self, old self) }
  claim @follows_boosts(old self)
  claim if @run is some(run) { @is_due_place(old self, run.place) }

  @move_clock(time_after(@now, elapsed))
}

// Ends a task's wait, and puts it at the back of its level. This does nothing to a task that's
// ready or gone. A running task won't block at the end of this turn, since what it's about to wait
// for may be what has just happened.
pub fn Queue.wake(edit self, id: TaskId) {
  claim terminates

  // The wait is over, and no other task's is. No time is forgotten, and no task is lost.
  claim if (old self).status(id) is some(before) and before.state is not :running {
    @status(id)?.state == :ready
  }

  claim @status(id)?.used == (old self).status(id)?.used
  claim every other: TaskId {
    other == id or is_kept(@status(other), (old self).status(other))
  }

  // The running task's wake is kept for its report.
  claim if old @run is some(run) {
    @run?.is_woken == (run.is_woken or (old self).status(id)?.state == :running)
  }

  task = @roster.get(id) else return
  match task.state {
    :ready => {}
    :running => if edit @run is some(run) { run.is_woken = true }
    :blocked | :waiting_on(_) => @enter(id, :ready)
  }
}

// Removes a task that isn't running, and wakes those that wait on it. Returns false if it was
// already gone.
pub fn Queue.cancel(edit self, id: TaskId) -> ignorable Bool fails Refusal {
  claim terminates
  claim if (old self).status(id)?.state == :running { fails :task_is_running } else { succeeds }
  claim if succeeds { @status(id) is none } else { identical(self, old self) }
  claim every other: TaskId {
    other == id or @status(other)?.used == (old self).status(other)?.used
  }

  claim if succeeds { result == ((old self).status(id) is not none) }

  // It wakes those that wait on it, and no others.
  claim every other: TaskId {
    if succeeds and other != id { @status(other)?.state == (old self).state_without(id, other) }
  }

  task = @roster.get(id) else return false
  if task.state is :running { fail :task_is_running }
  @remove(id)
  true
}

fn Queue.remove(edit self, id: TaskId) {
  proved require @run?.task != id

  claim @status(id) is none
  claim every other: TaskId {
    other == id or @status(other)?.used == (old self).status(other)?.used
  }

  claim every other: TaskId {
    other == id or @status(other)?.state == (old self).state_without(id, other)
  }

  claim @now == old @now and @run == old @run and identical(@policy, old @policy)
  claim @roster.lines.keeps_waits(old @roster.lines, @now)

  spec var left = SpecMap.of(@roster.lines.tasks)
  while @roster.lines.first_waiter(id) is some(waiter) {
    decreases left.size()
    invariant every other: TaskId {
      @roster.get(other)?.state != :waiting_on(id) or left.has(other)
    }

    invariant every other: TaskId { @status(other)?.used == (old self).status(other)?.used }
    invariant every other: TaskId {
      @state_without(id, other) == (old self).state_without(id, other)
    }

    invariant @keeps_order(old self) and @roster.lines.keeps_waits(old @roster.lines, @now)
    invariant every other: TaskId {
      (old self).ticket(other) is none or @ticket(other) is not none
    }

    invariant every other: TaskId {
      @waiter_ticket(other) is none or @waiter_ticket(other) == (old self).waiter_ticket(other)
    }

    invariant identical(@slices_left, old @slices_left)
    invariant @run == old @run and @now == old @now and identical(@policy, old @policy)

    @enter(waiter, :ready)
    spec left = left.without(waiter)
  }

  spec with_task = @roster.lines.tasks
  if @policy.limits_boosts() { @marks.remove(@roster.lines.tasks, @used, id) }
  @roster.remove(id, @now)

  // It had no waiters left, so no mark leads to it.
  proof if @policy.limits_boosts() {
    marks.still_fit(@marks, @roster.lines.tasks, with_task, id)
    prove not @marks.has_waiter(id)
  }

  @used.swap_remove(id)
  @slices_left.swap_remove(id)
}

// A sum of Durations would be clamped, which would stop the clock and so the boosts.
fn time_after(start: Duration, length: Duration) -> Duration fails Refusal {
  if length < 0s { fail :negative_time }
  Duration.checked_from_micros(start.micros() + length.micros()) else fail :clock_overflow
}

// Boosts come at each multiple of the period.
fn Queue.last_boost(self) -> Duration { @now - @now % @policy.boost_period }

// The clock stops at a boost, so that waits move to the top level at the right time. If several
// boosts fall due, the first lifts every task that the others would, and leaves them nothing to do.
fn Queue.move_clock(edit self, to: Duration) {
  proved require to >= @now

  claim @now == to and @keeps_turn(old self) and identical(@policy, old @policy)
  claim @follows_boosts(old self) and @counts_ready_time(old self)
  claim if @run is some(run) { @is_due_place(old self, run.place) }
  claim @next_ticket == old @next_ticket
  claim @first_new_ticket
    == if @boosts_by(@now) == @boosts_by(old @now) { old @first_new_ticket } else { @next_ticket }

  if to - @last_boost() >= @policy.boost_period { @boost(@last_boost() + @policy.boost_period) }
  proof lines.waits_grow(old @roster.lines, old @now, @now)
  proof lines.waits_grow(@roster.lines, @now, to)
  @now = to
}

// Tasks keep their tickets, so the one that's been ready longest is next.
fn Queue.boost(edit self, at: Duration) {
  proved require at >= @now

  claim @now == at and @keeps_turn(old self) and @is_boosted(old self)
  claim @first_new_ticket == @next_ticket
  claim if @run is some(run) {
    @used_by(run.task) == 0s and (old self).is_behind_picks(run.place)
  }

  claim every level: Int {
    @micros_waited(level) == (old @roster.lines).micros_waited(level, at)
  }

  claim every level: Int { @ready_count_at(level) == (old self).boosted_count_at(level) } by {
    counts_follow_boost(self, old self, level)
  }

  // It raises no more ready tasks than the limit, counting loans.
  claim if @policy.boost_limit is some(limit) { @moved_count(old self) <= limit } by {
    moves_few(self, old self)
  }

  prove @run is none or @next_ticket > 0

  // The tasks that it picks get the next turns, so the running one can't come back ahead of them.
  lifted = match @policy.boost_limit {
    some(limit) => {
      picks = @roster.lines.longest_ready(limit)
      if edit @run is some(run) { run.place = place_behind(@roster, picks, run.place) }
      find_lifted(edit @marks, @roster, @run, picks, limit, @first_new_ticket)
    }
    none => {
      if edit @run is some(run) { run.place = @next_ticket - 1 }
      @used.keys()
    }
  }

  prove if @run is some(run) { (old self).is_behind_picks(run.place) }
  proof if @policy.boost_limit is some(limit) and @run is some(run) {
    lifts.follows_holder((old self).next_boost(limit), @roster.lines.tasks, run.task)
  }

  prove every id in lifted { @roster.lines.tasks.has(id) and (old self).boost_lifts(id) }
  prove every id, used in @used { used <= 0s or lifted.has(id) == (old self).boost_lifts(id) }
  prove if @lender() is some(lender) and @policy.limits_boosts() {
    lifted.has(lender) == (old self).boost_lifts(lender)
  }

  raise(edit @roster, lifted, at)

  // Emptying the map an entry at a time could double the cost of a boost that has no limit.
  if @policy.limits_boosts() { forget(edit @used, lifted) } else { @used = Map() }

  prove every id: TaskId {
    (@used.get(id) else 0s)
      == if (old self).boost_lifts(id) { 0s } else { (old @used).get(id) else 0s }
  }

  prove every id: TaskId {
    if @roster.get(id) is some(task) {
      (old @roster).get(id) is some(before)
        and task.state == before.state
        and task.ticket == before.ticket
        and task.own_level == if (old self).boost_lifts(id) { 0 } else { before.own_level }
    }
  }

  prove @policy.boost_limit is none or @marks.is_complete(@roster.lines.tasks, @used)

  // A lender that's lifted is let off altogether.
  if edit @run is some(run) and run.lender is some(lender) {
    if @policy.boost_limit is none or lifted.has(lender) { run.lender = none }
  }

  @now = at
  @first_new_ticket = @next_ticket
  prove every id: TaskId {
    if not (old self).boost_lifts(id) { @roster.get(id)?.level == (old @roster).get(id)?.level }
  } by {
    if @policy.boost_limit is some(limit) {
      lifts.level_stands(
        (old self).next_boost(limit),
        @roster.lines.tasks,
        old @roster.lines.tasks,
        id,
        0,
        old @roster.chain_limit.count,
      )
    }
  }

  prove @is_boosted(old self)
}

// Returns this place, or the one just behind the last of these tasks if that's later.
fn place_behind(roster: Roster, ids: [TaskId], place: Size) -> Size {
  proved require every id in ids { roster.get(id) is some(task) and task.ticket < 1 << 56 }

  claim result >= place and every id in ids { roster.lines.tasks[id].ticket < result }
  claim result == place or any id in ids { result == roster.lines.tasks[id].ticket + 1 }

  var behind = place
  for id in ids { behind = max(behind, roster.lines.tasks[id].ticket + 1) }
  behind
}

// Returns the tasks that a boost with a limit lifts, and unmarks them. It may leave out those that
// have used no time, except for the lender.
fn find_lifted(
  edit marked: Marks,
  roster: Roster,
  run: Run?,
  picks: [TaskId],
  limit: BoostLimit,
  first_new_ticket: Size,
) -> List<TaskId> {
  proved require every id: TaskId {
    picks.has(id) == places.is_among_first(roster.lines.tasks, limit, id)
  }

  proved require marked.fits(roster.lines.tasks)
  proved require if run is some(turn) { roster.get(turn.task)?.state == :running }

  spec tasks = roster.lines.tasks
  spec boost = Boost { limit, running: run?.task, first_new_ticket }

  claim marked.fits(tasks)
  claim every id in result { tasks.has(id) and boost.lifts(tasks, id) }
  claim every id: TaskId {
    if (old marked).covers(tasks, id) or run?.lender == id {
      if boost.lifts(tasks, id) { result.has(id) } else { marked.covers(tasks, id) }
    }
  }

  if run?.lender is some(lender) and roster.get(lender) is not none {
    marked.add(roster.lines.tasks, lender)
  }

  spec before = marked
  with_others = marked.collect(picks)
  prove every id: TaskId {
    with_others.has(id)
      == (before.covers(tasks, id)
        and boost.lifts(tasks, id)
        and not boost.ends_at_running(tasks, id))
  } by {
    marks.lead_to_lifted(before, boost, tasks, picks, with_others, id, roster.chain_limit.count)
  }

  prove marked.fits(tasks)
  running = run?.task else return with_others

  // A lasting wait would otherwise get a new allowance to lend for as long as the job kept running.
  spec rest = marked
  with_running = marked.collect([running], first_new_ticket)
  prove every id: TaskId {
    with_running.has(id)
      == (rest.covers(tasks, id) and boost.lifts(tasks, id) and boost.ends_at_running(tasks, id))
  } by {
    marks.lead_to_new_waiters(
      rest, boost, tasks, running, with_running, id, roster.chain_limit.count,
    )
  }

  prove every id: TaskId {
    if rest.covers(tasks, id) { with_running.has(id) or marked.covers(tasks, id) }
  }

  marked.rejoin(roster.lines.tasks, with_running)
  with_others + with_running
}

// Puts these tasks at the top level.
fn raise(edit roster: Roster, ids: [TaskId], now: Duration) {
  proved require every id in ids { roster.lines.tasks.has(id) }

  claim roster.lines.keeps_waits(old roster.lines, now)
  claim has_raised(roster, old roster, ids)

  for done, id in ids {
    invariant has_raised(roster, old roster, ids[..done])

    task = roster.lines.tasks[id]
    roster.put(id, task.state, 0, task.ticket, now)
  }
}

fn forget(edit used: Map<TaskId, Duration>, ids: [TaskId]) {
  claim every id: TaskId {
    used.get(id) == if ids.has(id) { none } else { (old used).get(id) }
  }

  for id in ids { used.swap_remove(id) }
}

// Whether these tasks' own levels are now the top one, and nothing else has changed but loans.
spec fn has_raised(after: Roster, before: Roster, ids: [TaskId]) -> Bool {
  every id: TaskId {
    after.get(id)?.state == before.get(id)?.state
      and after.get(id)?.ticket == before.get(id)?.ticket
      and if after.get(id) is some(task) {
        if ids.has(id) { task.own_level == 0 } else { task.own_level == before.get(id)?.own_level }
      }
  }
}

// A boost lifts a ready task just if it picks it.
pub proof fn lifts_picked(queue: Queue) {
  claim every id: TaskId {
    queue.ticket(id) is none or queue.boost_lifts(id) == queue.boost_picks(id)
  } by {
    if queue.policy.boost_limit is some(limit) {
      lifts.follows_holder(queue.next_boost(limit), queue.roster.lines.tasks, id)
    }
  }
}

proof fn counts_follow_boost(after: Queue, before: Queue, level: Int) {
  require after.is_boosted(before)

  claim after.ready_count_at(level) == before.boosted_count_at(level)

  lifts_picked(before)
  places.counts_no_more(
    after.roster.lines.tasks,
    before.roster.lines.tasks,
    (_, task) => task.state is :ready and task.level == level,
    (id, task) => before.is_boosted_to(id, task, level),
  )

  places.counts_no_more(
    before.roster.lines.tasks,
    after.roster.lines.tasks,
    (id, task) => before.is_boosted_to(id, task, level),
    (_, task) => task.state is :ready and task.level == level,
  )
}

proof fn moves_few(after: Queue, before: Queue) {
  require after.is_boosted(before)

  claim if before.policy.boost_limit is some(limit) { after.moved_count(before) <= limit }

  lifts_picked(before)
  if before.policy.boost_limit is some(limit) {
    places.first_are_few(before.roster.lines.tasks, limit, id => after.has_moved(before, id))
  }
}

fn Queue.charge(edit self, id: TaskId, length: Duration) {
  proved require @run is none and @roster.get(id) is not none and length >= 0s
  proved require @used_by(id).micros() + length.micros() <= @most_used_at(@now)

  claim @used_by(id).micros() == (old self).used_by(id).micros() + length.micros()
  claim every other: TaskId { other == id or @used_by(other) == (old self).used_by(other) }
  claim every other: TaskId { @roster.get(other)?.state == (old @roster).get(other)?.state }
  claim @roster.lines.keeps_waits(old @roster.lines, @now)

  task = @roster.lines.tasks[id]
  used = @used_by(id) + length
  @used[id] = used
  @roster.put(id, task.state, @policy.standing(used).level, task.ticket, @now)
  prove every other: TaskId {
    other == id or @roster.get(other)?.own_level == (old @roster).get(other)?.own_level
  }

  // No state has changed, so only this task's mark can be missing.
  prove not @policy.limits_boosts() or @marks.fits(@roster.lines.tasks)
  prove every other, time in @used {
    if @policy.limits_boosts() and other != id and time > 0s {
      @marks.covers(@roster.lines.tasks, other)
    }
  }

  if @policy.limits_boosts() and used > 0s { @marks.add(@roster.lines.tasks, id) }
}

fn Queue.used_by(self, id: TaskId) -> Duration { @used.get(id) else 0s }

// Puts a task in a state, at the level that it has earned or been lent. It goes to the back, unless
// it's given a place.
fn Queue.enter(edit self, id: TaskId, state: State, place: Size? = none) {
  proved require if state is :waiting_on(holder) { @roster.get(holder) is not none }
  proved require if state is :waiting_on(holder) { not @leads_to(holder, id) }
  proved require state is not :ready or @ticket(id) is none
  proved require state is not :waiting_on(_) or @waiter_ticket(id) is none
  proved require Int(id) < @next_id and @run?.task != id
  proved require not @slices_left.has(id)
  proved require if place is some(ticket) { state is :ready and ticket < @next_ticket }

  claim if place is none { @keeps_order(old self) } else { @keeps_order_but_for(old self, id) }
  claim place is none or @ticket(id) == place
  claim @roster.lines.keeps_waits(old @roster.lines, @now)
  claim identical(@used, old @used) and identical(@slices_left, old @slices_left)
  claim @now == old @now and @run == old @run and identical(@policy, old @policy)

  claim @roster.get(id)?.state == state
  claim every other: TaskId {
    other == id or @roster.get(other)?.state == (old @roster).get(other)?.state
  }

  own_level = @policy.standing(@used_by(id)).level
  if @policy.limits_boosts() { @marks.remove(@roster.lines.tasks, @used, id) }
  @roster.put(id, state, own_level, place else @next_ticket, @now)
  proof if @policy.limits_boosts() {
    marks.still_fit(@marks, @roster.lines.tasks, old @roster.lines.tasks, id)
  }

  // Only this task's mark can be missing now.
  prove every other, used in @used {
    if @policy.limits_boosts() and other != id and used > 0s {
      @marks.covers(@roster.lines.tasks, other)
    }
  }

  if @policy.limits_boosts() and @marks.is_needed(@used, id) { @marks.add(@roster.lines.tasks, id) }
  @next_ticket = Size.of(@next_ticket + 2) else panic("the queue has run out of tickets")
}

// Whether a task is as it was, apart from the loans that it gets.
pub spec fn is_kept(after: Status?, before: Status?) -> Bool {
  after?.state == before?.state and after?.used == before?.used
}

// The state that a task is left in if another one goes.
pub spec fn Queue.state_without(self, gone: TaskId, id: TaskId) -> State? {
  state = try @status(id)?.state
  if state == :waiting_on(gone) { :ready } else { state }
}

// The number of boosts that have fallen due by a time.
pub spec fn Queue.boosts_by(self, time: Duration) -> Int {
  time.micros() / @policy.boost_period.micros()
}

// The time of the latest of those boosts, or 0 before the first.
pub spec fn Queue.last_boost_micros(self) -> Int {
  @boosts_by(@now) * @policy.boost_period.micros()
}

// The microseconds up to a time from the last boost, or from the start if boosts can pass tasks
// over.
pub spec fn Queue.most_used_at(self, time: Duration) -> Int {
  time.micros() - if @policy.boost_limit is none { @last_boost_micros() } else { 0 }
}

// Whether a task is ready, and a boost that came now would pick it.
pub spec fn Queue.boost_picks(self, id: TaskId) -> Bool {
  @ticket(id) is not none and if @policy.boost_limit is some(limit) { @count_ahead(id) < limit }
}

// Whether a boost that came now would lift a task.
pub spec fn Queue.boost_lifts(self, id: TaskId) -> Bool {
  limit = @policy.boost_limit else return true
  @next_boost(limit).lifts(@roster.lines.tasks, id)
}

internal spec fn Queue.next_boost(self, limit: Int) -> Boost {
  Boost { limit, running: @run?.task, first_new_ticket: @first_new_ticket }
}

// Whether a boost has fallen due, and this is a task that it had to lift.
pub spec fn Queue.has_lifted(self, before: Queue, id: TaskId) -> Bool {
  @boosts_by(@now) != @boosts_by(before.now) and before.boost_lifts(id)
}

// Whether those tasks have been lifted and let off any loan, and nothing else has happened to any.
pub spec fn Queue.follows_boosts(self, before: Queue) -> Bool {
  if @boosts_by(@now) == @boosts_by(before.now) {
    @lender() == before.lender() and every id: TaskId { @status(id) == before.status(id) }
  } else {
    @is_boosted(before)
  }
}

// The same, given that a boost has come.
pub spec fn Queue.is_boosted(self, before: Queue) -> Bool {
  is_let_off = before.lender() is some(lender) and before.boost_lifts(lender)
  (if is_let_off { @lender() is none } else { @lender() == before.lender() }) and every id: TaskId {
    if before.boost_lifts(id) {
      @status(id)?.state == before.status(id)?.state
        and if @status(id) is some(task) { task.own_level == 0 and task.used == 0s }
    } else {
      @status(id) == before.status(id)
    }
  }
}

// Whether a task was ready, and is now at another level.
pub spec fn Queue.has_moved(self, before: Queue, id: TaskId) -> Bool {
  before.status(id)?.state == :ready and @status(id)?.level != before.status(id)?.level
}

pub spec fn Queue.moved_count(self, before: Queue) -> Int {
  opaque
  before.roster.lines.tasks.entry_list().count(entry => @has_moved(before, entry.key))
}

// Whether the same turn is out, whoever pays for it and wherever its task would go back to.
spec fn Queue.keeps_turn(self, before: Queue) -> Bool {
  if before.run is some(run) {
    @run == Run { ..run, lender: @lender(), place: @run?.place else 0 }
  } else {
    @run is none
  }
}

// Whether a turn is out, and this task is a reason to cut it short.
pub spec fn Queue.outranks_turn(self, id: TaskId) -> Bool {
  @run is some(run)
    and @status(run.task) is some(running)
    and @status(id) is some(task)
    and task.state is :ready
    and (task.level < run.level or task.level < running.level)
}

// Whether a task is waiting on this one at a level.
pub spec fn Queue.has_waiter_at(self, id: TaskId, level: Int) -> Bool {
  any other, _ in @roster.lines.tasks {
    @status(other) is some(waiter) and waiter.state == :waiting_on(id) and waiter.level == level
  }
}

// Whether `start` is `goal`, or waits on it through any number of others.
pub spec fn Queue.leads_to(self, start: TaskId, goal: TaskId) -> Bool {
  chains.reaches(@roster.lines.tasks, start, goal)
}

// The task that was chosen to pay for the turn that's out, unless a boost has let it off.
pub spec fn Queue.lender(self) -> TaskId? { (try @run).lender }

// Whether `source` is the one task that has to pay for a turn at this task's level.
pub spec fn Queue.owes_level_to(self, id: TaskId, source: TaskId) -> Bool {
  chains.owes_level_to(@roster.lines.tasks, id, source)
}

// A ready task's place in line, or none if it isn't ready.
pub spec fn Queue.ticket(self, id: TaskId) -> Int? {
  task = try @roster.lines.tasks.get(id)
  if task.state is :ready { task.ticket } else { none }
}

// Whether both tasks are ready, and the first has the earlier place.
pub spec fn Queue.has_waited_longer(self, first: TaskId, second: TaskId) -> Bool {
  places.is_ahead(@roster.lines.tasks, first, second)
}

// The number of tasks that have been ready for longer than this one.
pub spec fn Queue.count_ahead(self, id: TaskId) -> Int {
  places.count_ahead(@roster.lines.tasks, id)
}

// Whether each task that was ready has kept its place, and any that has become so is behind them.
pub spec fn Queue.keeps_order(self, before: Queue) -> Bool { @keeps_order_but_for(before, none) }

// The same, though one task may have become ready at an earlier place.
pub spec fn Queue.keeps_order_but_for(self, before: Queue, returned: TaskId?) -> Bool {
  @next_ticket >= before.next_ticket and every id: TaskId {
    if @ticket(id) is some(ticket) {
      if before.ticket(id) is some(earlier) {
        ticket == earlier
      } else {
        ticket >= before.next_ticket or returned == id
      }
    }
  }
}

// Whether this report would give the running task its place back.
pub spec fn Queue.is_cut_short(self, length: Duration, outcome: Outcome) -> Bool {
  opaque
  outcome is :interrupted
    and @run is some(run)
    and length < run.slice
    and any id: TaskId { @outranks_turn(id) }
}

// What's left of the slice of a ready task whose last turn was cut short.
pub spec fn Queue.slice_left(self, id: TaskId) -> Duration? { try @slices_left.get(id) }

// Whether this is the place that the running task had, unless a boost has moved that.
pub spec fn Queue.is_due_place(self, before: Queue, place: Int) -> Bool {
  if @boosts_by(@now) == @boosts_by(before.now) {
    before.run?.place == place
  } else {
    before.is_behind_picks(place)
  }
}

// Whether a place is behind each task that a boost would pick, and no earlier than the running
// task's, but ahead of any task that becomes ready later.
pub spec fn Queue.is_behind_picks(self, place: Int) -> Bool {
  opaque
  @run is some(run) and run.place <= place < @next_ticket and every id: TaskId {
    if @ticket(id) is some(ticket) and @boost_picks(id) { ticket < place }
  }
}

// A task's place among those that wait on others, or none if it isn't one.
pub spec fn Queue.waiter_ticket(self, id: TaskId) -> Int? {
  task = try @roster.lines.tasks.get(id)
  if task.state is :waiting_on(_) { task.ticket } else { none }
}

// Whether each task that was waiting has kept its place, and any that has begun to is behind them.
pub spec fn Queue.keeps_waiters_in_order(self, before: Queue) -> Bool {
  every id: TaskId {
    if @waiter_ticket(id) is some(ticket) {
      if before.waiter_ticket(id) is some(earlier) {
        ticket == earlier
      } else {
        ticket >= before.next_ticket
      }
    }
  }
}

// Whether a task waits on another, and a boost that came now would find that wait lasting.
pub spec fn Queue.has_lasting_wait(self, id: TaskId) -> Bool {
  @waiter_ticket(id) is some(ticket) and ticket < @first_new_ticket
}

// Whether the lasting waits are just those that already were, or were going on when a boost came.
pub spec fn Queue.ages_waits(self, before: Queue) -> Bool {
  every id: TaskId {
    if @waiter_ticket(id) is not none {
      @has_lasting_wait(id)
        == (before.has_lasting_wait(id)
          or (before.waiter_ticket(id) is not none and @boosts_by(@now) != @boosts_by(before.now)))
    }
  }
}

// The number of tasks that are ready at a level, counting loans.
pub spec fn Queue.ready_count_at(self, level: Int) -> Int {
  lines.ready_count_at(@roster.lines.tasks, level)
}

// What that count would be just after a boost.
pub spec fn Queue.boosted_count_at(self, level: Int) -> Int {
  opaque
  @roster.lines.tasks.entry_list().count(entry => @is_boosted_to(entry.key, entry.value, level))
}

// Whether a boost would leave a task ready at this level.
spec fn Queue.is_boosted_to(self, id: TaskId, task: Task, level: Int) -> Bool {
  task.state is :ready and level == if @boost_picks(id) { 0 } else { task.level }
}

// The total that `waits` reports for a level.
pub spec fn Queue.micros_waited(self, level: Int) -> Int {
  @roster.lines.micros_waited(level, @now)
}

// Whether each level's total has grown by just the time that tasks have spent ready there. They
// stay at their levels until a boost comes, and those that it picks are at the top after it.
pub spec fn Queue.counts_ready_time(self, before: Queue) -> Bool {
  boost = min(@now.micros(), before.last_boost_micros() + @policy.boost_period.micros())
  every level: Int {
    @micros_waited(level)
      == before.micros_waited(level)
        + before.ready_count_at(level) * (boost - before.now.micros())
        + before.boosted_count_at(level) * (@now.micros() - boost)
  }
}
