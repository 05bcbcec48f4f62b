// A multilevel feedback queue, which finds the short jobs by watching how long each one runs.
//
// The queue runs nothing itself. A runner asks it for the next turn, runs that task, and reports
// how long it ran and how the run ended.
//
// This file has the queue's types and its calls, each with the claims that it makes. Its parts in
// queue/ have the changes that the calls share, the boost, and the terms that the claims use.

pub module

part queue/changes, queue/boost, queue/terms, queue/boost_terms

// A panic here would take the whole runner down, so each lookup has to be proved.
must only panic explicitly

import ./src/chains
import ./src/lifts { Boost }
import ./src/lines { Task }
import ./src/marks { Marks }
import ./src/order
import ./src/policy
import ./src/roster { Roster }
import ./src/tickets { Ticket, Tickets }
import ./src/waits

pub type Policy = policy.Policy
pub type Level = policy.Level
pub type Span = policy.Span
pub type BoostLimit = policy.BoostLimit
pub type Standing = policy.Standing
pub type TaskId = lines.TaskId
pub type State = lines.State
pub type Waits = waits.Waits

// Says which task to run, and for how long at most.
pub data Turn { task: TaskId, level: Size, slice: Duration }

// How a run ended.
pub type Outcome =
  | finished
  | yielded
  | blocked             // Until it's woken.
  | waiting_on(TaskId)  // Until it's woken or that task is gone. Meanwhile it lends its level.
  | interrupted         // The runner stopped it. That's a yield, unless the turn was cut short.

pub data Status {
  state: State,
  level: Size,  // Counting loans.
  own_level: Size,
  used: Duration,  // Since a boost last lifted it, counting what it has paid as a lender.
}

// A call that's refused changes nothing.
pub type Refusal =
  | turn_in_progress
  | no_turn_in_progress
  | negative_time
  | clock_overflow
  | task_is_running
  | deadlock

Refusal is Shown {
  fn text(self) -> Text {
    match self {
      :turn_in_progress => "the last turn hasn't been reported yet"
      :no_turn_in_progress => "there's no turn to report"
      :negative_time => "a length of time can't be negative"
      :clock_overflow => "the queue's clock can't run for more than 36,000 years"
      :task_is_running => "a running task can't be canceled, so report it as finished"
      :deadlock => "that wait would leave the task waiting on itself"
    }
  }
}

internal data Run {
  task: TaskId,
  // The task that pays for a turn on a loan, until a boost lifts it. It may have been canceled.
  lender: TaskId?,
  level: Size,  // The one at which the turn began.
  slice: Duration,
  started: Duration,
  // The task gets this back if the turn is cut short. A boost moves it behind its picks.
  ticket: Ticket,
  is_woken: Bool = false,
}

pub type Queue {
  pub readonly policy: Policy,
  pub readonly now: Duration = 0s,   // The time since the queue was made, as it's been told.
  internal readonly roster: Roster,  // The laws in proved.stet read the internal fields.
  // Only the tasks charged since they were last lifted are here, so a boost needn't visit the rest.
  used: Map<TaskId, Duration> = Map(),
  // What's left of the slice of each ready task whose last turn was cut short.
  slices_left: Map<TaskId, Span> = Map(),
  marks: Marks,
  internal readonly run: Run? = none,
  next_id: Size = 0,
  internal readonly tickets: Tickets = Tickets(),
}
  // A task's own level follows from the total time that it has used.
  claim every id, task in @roster.lines.tasks {
    task.own_level < @policy.level_count()
      and @policy.is_level_for((@used.get(id) else 0s).micros(), task.own_level)
  }
  claim every id, task in @roster.lines.tasks {
    (@used.get(id) else 0s) > 0s or task.own_level == 0
  }
  claim every id, used in @used { used >= 0s and @roster.lines.tasks.has(id) }
  claim every id, _ in @roster.lines.tasks { Int(id) < @next_id }
  claim every _, task in @roster.lines.tasks { @tickets.has_room_behind(task.ticket) }
  claim if @run is some(run) { run.ticket < @tickets.next }
  claim every id, _ in @slices_left { @ticket(id) is not none }
  claim if @run is some(run) {
    @roster.get(run.task)?.state == :running and 0s <= run.started <= @now
  }
  claim @now >= 0s
  claim @roster.lines.began_by(@now) and @roster.lines.level_count() == @policy.level_count()
  // The running task isn't charged until its report, so a boost during its run leaves it at 0s.
  claim if @run is some(run) {
    (@used.get(run.task) else 0s).micros()
      <= if run.started.micros() < @last_boost_micros() { 0 } else { @most_used_at(run.started) }
  }
  // Nor is its lender.
  claim if @run is some(run) and run.lender is some(lender) {
    lender != run.task
      and Int(lender) < @next_id
      and (@used.get(lender) else 0s).micros() <= @most_used_at(run.started)
  }
  // No task has used more time than has passed, so a sum is never clamped.
  claim every _, used in @used { used.micros() <= @most_used_at(@now) }
  // A boost with a limit can find each task that it has to lift.
  claim @marks.are_kept == (@policy.boost_limit is not none)
  claim @marks.is_complete(@roster.lines.tasks, @used)
  // No task jumps the line, or loses its place in it. The two that can give one back say when.
  claim every method except [report, enter] { @keeps_order(old self) }
  // Nor among the waiters, so the one with the lowest ticket is the one whose wait began first.
  claim every method { @keeps_waiters_in_order(old self) }
  // A wait is lasting from the first boost that it sees, and not before.
  claim every pub method { @ages_waits(old self) }
  // All the time that a task spends ready is reported once, at the level where it was spent.
  claim every pub method { @counts_ready_time(old self) }
  // No id is used twice, so an old one can't wake or cancel a newer task.
  claim every method { @next_id >= old @next_id }
  claim every pub method { identical(@policy, old @policy) }
  claim every pub method except [report, advance] { @now == old @now }
  claim every pub method except [next, report] {
    @run?.task == old @run?.task
      and @run?.level == old @run?.level
      and @run?.slice == old @run?.slice
      and @run?.started == old @run?.started
  }
  claim every pub method except [next, report, advance] {
    @lender() == (old self).lender() and @run?.ticket == old @run?.ticket
  }
  claim every pub method except [next, report, wake] { @run?.is_woken == old @run?.is_woken }
  // What's left of a slice stands for as long as its task is ready.
  claim every method {
    every id: TaskId {
      @ticket(id) is none or old @run?.task == id or @slice_left(id) == (old self).slice_left(id)
    }
  }

pub fn Queue.new(take policy: Policy = Policy {}) -> Queue {
  claim terminates
  claim identical(result.policy, old policy) and result.now == 0s and result.run is none
  claim every id: TaskId { result.status(id) is none }
  claim every level: Int { result.micros_waited(level) == 0 }

  marks = Marks(are_kept: policy.boost_limit is not none)
  Queue { roster: Roster.new(policy.level_count()), marks, policy }
}

// Returns the number of tasks, in any state.
pub fn Queue.size(self) -> Size { @roster.lines.tasks.size }

// Returns none if the task has finished or was canceled.
pub fn Queue.status(self, id: TaskId) -> Status? {
  claim terminates

  task = try @roster.get(id)
  Status { state: task.state, level: task.level, own_level: task.own_level, used: @used_by(id) }
}

// Returns the waiting times for each level, from the top. Waits that are still going on are
// included, so a level that's starving shows it. This visits every ready task.
pub fn Queue.waits(self) -> List<Waits> {
  claim terminates
  claim result.size == @policy.upper_levels.size + 1
  claim every level, waits in result { waits.total_micros == @micros_waited(level) }

  @roster.lines.waits(@now)
}

// Adds a task, at the back of the top level.
pub fn Queue.add(edit self) -> TaskId {
  claim terminates
  claim (old self).status(result) is none
  claim old @next_id <= Int(result) < @next_id
  claim @status(result) is some(task)
    and task.state is :ready
    and task.level == 0
    and task.used == 0s
  claim every other: TaskId {
    other == result or is_kept(@status(other), (old self).status(other))
  }

  id = TaskId(@next_id)
  @next_id += 1
  @enter(id, :ready)
  id
}

// Starts a turn, or returns none if no task is ready. Each turn has to be reported before the next.
pub fn Queue.next(edit self) -> Turn? fails Refusal {
  claim terminates
  claim if old @run is none { succeeds } else { fails :turn_in_progress }
  claim if succeeds and result is some(turn) {
    (old self).status(turn.task) is some(task) and task.state is :ready and task.level == turn.level
  }

  // If any task is ready then one gets a turn, and no ready task is at a higher level.
  claim every other: TaskId {
    if succeeds and (old self).status(other) is some(task) and task.state is :ready {
      result is some(turn) and turn.level <= task.level
    }
  }

  // Nor has any task at the same level been ready for longer.
  claim every other: TaskId {
    if succeeds and result is some(turn) and (old self).status(other)?.level == turn.level {
      not (old self).has_waited_longer(other, turn.task)
    }
  }

  // A turn has a lender just if it's above the task's own level.
  claim if succeeds and result is some(turn) {
    (@lender() is none) == ((old self).status(turn.task)?.own_level == turn.level)
      and (old self).owes_level_to(turn.task, @lender() else turn.task)
  }

  // A turn can't take the task that has earned its level past that level's allowance.
  claim if succeeds
      and result is some(turn)
      and (old self).status(@lender() else turn.task) is some(payer) {
    0s < turn.slice <= @policy.slice_at(turn.level)
      and if turn.level < @policy.upper_levels.size {
        payer.used.micros() + turn.slice.micros() <= @policy.time_to_reach(turn.level + 1)
      }
  }

  // It's a full slice, unless the allowance ends sooner, and then it's all that's left of that.
  // After a turn that was cut short, it's what was left of that one if that's less.
  claim if succeeds
      and result is some(turn)
      and (old self).status(@lender() else turn.task) is some(payer) {
    usual = match @policy.upper_levels.get(turn.level) {
      none => @policy.bottom_slice.micros()
      some(limits) =>
        min(limits.slice.micros(), @policy.time_to_reach(turn.level + 1) - payer.used.micros())
    }

    turn.slice.micros() == min(usual, (old self).slice_left(turn.task)?.micros() else usual)
  }

  claim if succeeds and result is some(turn) {
    @run is some(run)
      and run.task == turn.task
      and run.level == turn.level
      and run.slice == turn.slice
      and run.started == @now
      and run.ticket == (old self).ticket(turn.task)
      and not run.is_woken
  }

  claim every id: TaskId { @status(id)?.used == (old self).status(id)?.used }

  // Only the task that gets the turn changes its state.
  claim if fails or result is none { identical(self, old self) }
  claim every other: TaskId {
    if succeeds and result?.task != other { is_kept(@status(other), (old self).status(other)) }
  }

  if @run is not none { fail :turn_in_progress }
  id = try @roster.lines.first_ready()
  Task { level, ticket, .. } = @roster.lines.tasks[id]
  payer = @roster.source_of_level(id)
  standing = @policy.standing(@used_by(payer))

  // The slice is worked out from the time that the payer has used, which gives the turn's level.
  proof policy.level_is_unique(@policy, @used_by(payer).micros(), level, standing.level)
  slice = min(standing.slice, @slices_left.swap_remove(id) else standing.slice)
  lender: TaskId? = if payer == id { none } else { payer }
  @enter(id, :running)
  @run = Run { task: id, lender, level, slice, started: @now, ticket }
  Turn { task: id, level, slice }
}

// Whether a ready task is above the level at which the turn began, or above the running task's
// level now. This is only advice. A runner that takes it reports the turn as interrupted.
pub fn Queue.is_outranked(self) -> Bool {
  claim terminates
  claim result == any id: TaskId { @outranks_turn(id) }

  run = @run else return false
  first = @roster.lines.first_ready() else return false
  level = @roster.lines.tasks[first].level
  level < run.level or level < @roster.lines.tasks[run.task].level
}

// Ends the turn. The task is charged for the whole length, even if that's more than its slice. If
// it ran on a lent level, so is its lender.
//
// A turn is cut short if it's interrupted before its slice ends, and while it's outranked. Then the
// task gets back its place in line, and its next turn is no longer than the rest of that slice.
// The tasks that a boost picked during the turn still go first.
pub fn Queue.report(edit self, length: Duration, outcome: Outcome) fails Refusal {
  claim terminates
  claim if succeeds { @run is none } else { identical(self, old self) }
  claim if old @run is none { fails :no_turn_in_progress }

  // It refuses a length that's negative or would overflow the clock, a wait that would close a
  // circle, and nothing else.
  claim if old @run is some(run) {
    if length < 0s {
      fails :negative_time
    } else if run.started.micros() + length.micros() > 1 << 60 {
      fails :clock_overflow
    } else if outcome is :waiting_on(holder)
        and not run.is_woken
        and (old self).leads_to(holder, run.task) {
      fails :deadlock
    } else {
      succeeds
    }
  }

  claim if succeeds and old @run is some(run) {
    length >= 0s
      and @now.micros() == max((old @now).micros(), run.started.micros() + length.micros())
  }

  // If a boost comes during the run, the task's time is the part of the run after the last boost.
  // Otherwise all of the run is added to the task's time, however it ended.
  claim if succeeds and old @run is some(run) and @status(run.task) is some(task) {
    if @has_boosted_since(run.started) {
      task.used.micros() == max(0, run.started.micros() + length.micros() - @last_boost_micros())
    } else {
      (old self).status(run.task) is some(before)
        and task.used.micros() == before.used.micros() + length.micros()
    }
  }

  // All of the run is added to the lender's time too, or none of it if a boost lifts the lender.
  claim if succeeds
      and old @run is some(run)
      and run.lender is some(id)
      and @status(id) is some(lender) {
    if @has_lifted(old self, id) {
      lender.own_level == 0 and lender.used == 0s
    } else {
      (old self).status(id) is some(before)
        and lender.used.micros() == before.used.micros() + length.micros()
    }
  }

  // The other tasks' times stand, unless a boost lifts them.
  claim every id: TaskId {
    if succeeds
        and old @run?.task != id
        and (old self).lender() != id
        and @status(id) is some(task) {
      if @has_lifted(old self, id) {
        task.own_level == 0 and task.used == 0s
      } else {
        task.used == (old self).status(id)?.used
      }
    }
  }

  // The task blocks or waits as it asked to, unless that wait is over already.
  claim if succeeds and old @run is some(run) and @status(run.task) is some(task) {
    task.state == match outcome {
      :blocked if not run.is_woken => State.blocked
      :waiting_on(holder) if not run.is_woken and @status(holder) is not none =>
        State.waiting_on(holder)
      else => State.ready
    }
  }

  // A task that's ready afterward goes to the back, unless its turn was cut short. Then it gets its
  // place back, and keeps the rest of its slice.
  claim if succeeds and old @run is some(run) {
    if (old self).is_cut_short(length, outcome) {
      @keeps_order_but_for(old self, run.task)
        and @ticket(run.task) is some(ticket)
        and @is_due_ticket(old self, ticket)
        and @slice_left(run.task) == run.slice - length
    } else {
      @keeps_order(old self) and @slice_left(run.task) is none
    }
  }

  // Only a task that finishes leaves the queue.
  claim every id: TaskId {
    if succeeds and old @run is some(run) and (old self).status(id) is not none {
      (@status(id) is none) == (id == run.task and outcome is :finished)
    }
  }

  // The other tasks' states stand, except that a task that finishes wakes those that wait on it.
  claim every other: TaskId {
    if succeeds and old @run is some(run) and other != run.task {
      @status(other)?.state
        == if outcome is :finished {
          (old self).state_without(run.task, other)
        } else {
          (old self).status(other)?.state
        }
    }
  }

  run = @run else fail :no_turn_in_progress
  ended = time_after(run.started, length)
  state = @state_after(run, outcome)
  is_cut_short = outcome is :interrupted and length < run.slice and @is_outranked()
  prove is_cut_short == @is_cut_short(length, outcome)
  @move_clock(max(@now, ended))

  // A boost has come during the turn just if the last one is later than the turn's start.
  prove @has_boosted_since(run.started) == (@last_boost_micros() > run.started.micros())

  // A boost may just have let the lender off, or moved the task's ticket.
  Run { lender, ticket, .. } = @run.take() else never
  prove @is_due_ticket(old self, ticket)

  // A boost forgets the part of the run that came before it, just as if that was a run of its own.
  @charge(run.task, min(length, max(0s, ended - @last_boost())))

  // With no boost, that was the whole length. Saying so here saves the prover a long search.
  prove if not @has_boosted_since(run.started) {
    @used_by(run.task).micros() == (old self).used_by(run.task).micros() + length.micros()
  }

  if lender is some(id) and @roster.get(id) is not none { @charge(id, length) }

  proof if state is some(:waiting_on(holder)) {
    chains.stays_apart(
      @roster.lines.tasks,
      old @roster.lines.tasks,
      holder,
      run.task,
      old @roster.chain_limit.count,
    )
  }

  prove every id: TaskId { @roster.get(id)?.state == (old @roster).get(id)?.state }

  // The charges took no time. Saying so here saves the prover a long search.
  prove @counts_ready_time(old self)
  prove @keeps_order(old self) and @keeps_waiters_in_order(old self)
  prove identical(@slices_left, old @slices_left)
  if is_cut_short {
    @enter(run.task, :ready, ticket)
    @slices_left[run.task] = run.slice - length
  } else if state is some(next) {
    @enter(run.task, next)
  } else {
    @remove(run.task)
  }
}

// Returns none for a task that has finished.
fn Queue.state_after(self, run: Run, outcome: Outcome) -> State? fails Refusal {
  match outcome {
    :finished => none
    :yielded | :interrupted => :ready
    :blocked | :waiting_on(_) if run.is_woken => :ready
    :blocked => :blocked
    :waiting_on(holder) if @roster.get(holder) is none => :ready  // That wait is over already.
    :waiting_on(holder) if @roster.leads_to(holder, run.task) => fail :deadlock
    :waiting_on(holder) => :waiting_on(holder)
  }
}

// Moves the clock on, as when the runner slept. Pass only the time that the clock hasn't yet
// counted, even during a turn. The report then doesn't add that part of the run to the clock again.
pub fn Queue.advance(edit self, elapsed: Duration) fails Refusal {
  claim terminates
  claim if elapsed < 0s {
    fails :negative_time
  } else if (old @now).micros() + elapsed.micros() > 1 << 60 {
    fails :clock_overflow
  } else {
    succeeds
  }

  claim if succeeds { @now == old @now + elapsed } else { identical(self, old self) }
  claim @follows_boosts(old self)
  claim if @run is some(run) { @is_due_ticket(old self, run.ticket) }

  @move_clock(time_after(@now, elapsed))
}

// Ends a task's wait, and puts it at the back of its level. This does nothing to a task that's
// ready or gone. A running task won't block at the end of this turn, since what it's about to wait
// for may be what has just happened.
pub fn Queue.wake(edit self, id: TaskId) {
  claim terminates

  // The wait is over, and no other task's is. No time is forgotten, and no task is lost.
  claim if (old self).status(id) is some(before) and before.state is not :running {
    @status(id)?.state == :ready
  }

  claim @status(id)?.used == (old self).status(id)?.used
  claim every other: TaskId {
    other == id or is_kept(@status(other), (old self).status(other))
  }

  // The running task's wake is kept for its report.
  claim if old @run is some(run) {
    @run?.is_woken == (run.is_woken or (old self).status(id)?.state == :running)
  }

  task = @roster.get(id) else return
  match task.state {
    :ready => {}
    :running => if edit @run is some(run) { run.is_woken = true }
    :blocked | :waiting_on(_) => @enter(id, :ready)
  }
}

// Removes a task that isn't running, and wakes those that wait on it. Returns false if it was
// already gone.
pub fn Queue.cancel(edit self, id: TaskId) -> ignorable Bool fails Refusal {
  claim terminates
  claim if (old self).status(id)?.state == :running { fails :task_is_running } else { succeeds }
  claim if succeeds { @status(id) is none } else { identical(self, old self) }
  claim every other: TaskId {
    other == id or @status(other)?.used == (old self).status(other)?.used
  }

  claim if succeeds { result == ((old self).status(id) is not none) }

  // It wakes those that wait on it, and no others.
  claim every other: TaskId {
    if succeeds and other != id { @status(other)?.state == (old self).state_without(id, other) }
  }

  task = @roster.get(id) else return false
  if task.state is :running { fail :task_is_running }
  @remove(id)
  true
}

// A sum of Durations would be clamped, which would stop the clock and so the boosts.
fn time_after(start: Duration, length: Duration) -> Duration fails Refusal {
  if length < 0s { fail :negative_time }
  Duration.checked_from_micros(start.micros() + length.micros()) else fail :clock_overflow
}

fn Queue.used_by(self, id: TaskId) -> Duration { @used.get(id) else 0s }
