// Laws that hold for every queue, in terms of what a caller can see. They're only here to be
// proved.
import ./mlfq { Outcome, Queue, Run, TaskId, Turn }
import ./src/chains
import ./src/lifts
import ./src/order
import ./src/tickets { Ticket }

// However two tasks' runs were split, the one that has used more time is never at a higher level.
pub proof fn more_time_never_ranks_higher(queue: Queue, a: TaskId, b: TaskId) {
  claim if queue.status(a) is some(first) and queue.status(b) is some(second) {
    if first.used >= second.used { first.own_level >= second.own_level }
  }
}

// A part of a run: the length that's reported, and how far the clock is advanced before that.
pub data Part { length: Duration, advanced: Duration = 0s }

// The time that a task has used, after a run that was whole and after one that was split.
pub data Charges { whole: Duration, split: Duration }

// A task yields, blocks or waits partway through a run, and goes on after a gap. It's compared with
// one that didn't stop, and whose report comes at the same time. Returns none if the task doesn't
// get both turns.
pub fn splitting_saves_nothing(
  queue: Queue,
  first: Part,
  pause: Outcome,
  gap: Duration,
  second: Part,
) -> Charges? {
  claim if succeeds and result is some(charges) { charges.split >= charges.whole }

  // Nor does it cost anything, if no time passes but the run's own.
  claim if succeeds and result is some(charges) {
    if first.advanced <= first.length and gap == 0s and second.advanced <= second.length {
      charges.split == charges.whole
    }
  }

  var whole = copy queue, split = copy queue
  task = try take_turn(edit split, first, pause)
  wake_after(edit split, gap, task)
  if take_turn(edit split, second, :yielded) != task { return none }

  both = Part { length: first.length + second.length, advanced: split.now - queue.now }
  if take_turn(edit whole, both, :yielded) != task { return none }

  Charges { whole: (try whole.status(task)).used, split: (try split.status(task)).used }
}

// Returns the task that ran, if any was ready.
fn take_turn(edit queue: Queue, part: Part, outcome: Outcome) -> TaskId? {
  claim if succeeds and result is some(task) {
    part.length >= 0s
      and queue.now.micros() == (old queue.now).micros() + max(part.length, part.advanced).micros()
      and is_charged(queue, old queue, task, part.length)
  }

  turn = try queue.next()
  queue.advance(part.advanced)
  queue.report(part.length, outcome)
  turn.task
}

fn wake_after(edit queue: Queue, gap: Duration, task: TaskId) {
  claim if succeeds {
    gap >= 0s
      and queue.now.micros() == (old queue.now).micros() + gap.micros()
      and (is_charged(queue, old queue, task, 0s) or is_passed_over(queue, old queue, task))
  }

  queue.advance(gap)
  queue.wake(task)
}

// Whether a boost has come, and left a task's time as it was.
spec fn is_passed_over(after: Queue, before: Queue, id: TaskId) -> Bool {
  after.last_boost_micros() > before.now.micros() and has_paid(after, before, id, 0)
}

// Whether a task has been charged for a run from `before.now`, less what a boost has forgotten.
spec fn is_charged(after: Queue, before: Queue, id: TaskId, length: Duration) -> Bool {
  boost = after.last_boost_micros()
  (boost == before.last_boost_micros() or boost > before.now.micros())
    and if after.status(id) is some(task) {
      before.status(id) is some(earlier)
        and task.used.micros()
          == if boost > before.now.micros() {
            max(0, before.now.micros() + length.micros() - boost)
          } else {
            earlier.used.micros() + length.micros()
          }
    }
}

// No turn is free. Each comes out of the allowance of a task that has earned the turn's level, and
// that either runs or waits on the one that does. Only a boost or finishing lets that task off.
pub fn every_turn_is_paid_for(edit queue: Queue, length: Duration, outcome: Outcome) -> Turn? {
  claim if succeeds and result is some(turn) {
    any payer: TaskId {
      (old queue).leads_to(payer, turn.task)
        and can_afford(old queue, payer, turn)
        and if not queue.has_boosted_since(old queue.now) {
          has_paid(queue, old queue, payer, length.micros())
        }
    }
  }

  turn = try queue.next()
  queue.report(length, outcome)
  turn
}

// Whether a turn is at a task's own level, and fits in what's left of its allowance there.
spec fn can_afford(queue: Queue, id: TaskId, turn: Turn) -> Bool {
  queue.status(id) is some(task)
    and task.own_level == turn.level
    and if turn.level < queue.policy.upper_levels.size {
      task.used.micros() + turn.slice.micros() <= queue.policy.time_to_reach(turn.level + 1)
    }
}

// Whether a task's time has grown by just this much, if the task is still there.
spec fn has_paid(after: Queue, before: Queue, id: TaskId, micros: Int) -> Bool {
  after.status(id) is none
    or (after.status(id) is some(task)
      and before.status(id) is some(earlier)
      and task.used.micros() == earlier.used.micros() + micros)
}

// A task is at the level that its used time has earned.
pub proof fn own_level_follows_used_time(queue: Queue, id: TaskId) {
  claim if queue.status(id) is some(task) {
    queue.policy.is_level_for(task.used.micros(), task.own_level)
  }
}

// Nobody waits on a task that's gone, or on one at a lower level.
pub proof fn every_waiter_lends(queue: Queue, id: TaskId) {
  claim if queue.status(id) is some(waiter) and waiter.state is :waiting_on(other) {
    queue.status(other) is some(holder) and holder.level <= waiter.level
  }
}

// A task is at its own level, unless one at a higher level is waiting on it right now.
pub proof fn no_loan_outlasts_its_wait(queue: Queue, id: TaskId) {
  claim if queue.status(id) is some(task) and task.level != task.own_level {
    task.level < task.own_level and queue.has_waiter_at(id, task.level)
  }
}

// No task waits on itself, directly or through others.
pub proof fn waits_form_no_circle(queue: Queue, id: TaskId) {
  claim if queue.status(id)?.state is some(:waiting_on(holder)) { not queue.leads_to(holder, id) }

  chains.is_in_no_circle(queue.roster.lines.tasks, id, queue.roster.chain_limit.count)
}

// A task's level is one that it has earned, or that was earned by a task whose waits lead to it
// now. So tasks can't keep one another's level up after the wait that lent it has ended.
pub proof fn every_level_was_earned(queue: Queue, id: TaskId) {
  claim if queue.status(id) is some(task) {
    any lender: TaskId {
      queue.status(lender)?.own_level == task.level and queue.leads_to(lender, id)
    }
  }

  if queue.status(id) is some(task) { find_lender(queue, id, id, 0) }
}

// Goes back along the waiters at one level. This ends, since each is a link further from the end of
// its chain than the last.
proof fn find_lender(queue: Queue, goal: TaskId, at: TaskId, depth: Int) {
  require queue.leads_to(at, goal), depth >= 0
  require not chains.ends_within(queue.roster.lines.tasks, at, depth - 1)
  decreases max(0, queue.roster.chain_limit.count + 1 - depth)

  claim if queue.status(at) is some(task) {
    any lender: TaskId {
      queue.status(lender)?.own_level == task.level and queue.leads_to(lender, goal)
    }
  }

  tasks = queue.roster.lines.tasks
  if depth > queue.roster.chain_limit.count {
    chains.ends_within_more(tasks, at, queue.roster.chain_limit.count, depth - 1)
  } else if tasks.get(at) is some(task) and task.level != task.own_level {
    prove every id, waiter in tasks {
      if waiter.state == :waiting_on(at) and waiter.level == task.level {
        any lender: TaskId {
          queue.status(lender)?.own_level == task.level and queue.leads_to(lender, goal)
        }
      }
    } by {
      chains.reaches_by_holder(tasks, id, goal)
      find_lender(queue, goal, id, depth + 1)
    }
  }
}

// A boost lifts the tasks that it picks, the running one and the blocked ones. It lifts a waiter
// just if it lifts the task that it waits on, unless it has a limit, and that's a lasting wait that
// leads to the running task.
pub proof fn who_is_lifted(queue: Queue, id: TaskId) {
  claim match queue.status(id)?.state {
    some(:ready) => queue.boost_lifts(id) == queue.boost_picks(id)
    some(:blocked) => queue.boost_lifts(id)
    some(:waiting_on(holder)) =>
      queue.boost_lifts(id) == (queue.boost_lifts(holder) and not is_held_back(queue, id))
    some(:running) | none => queue.run?.task != id or queue.boost_lifts(id)
  }

  if queue.policy.boost_limit is some(limit) {
    lifts.follows_holder(queue.next_boost(limit), queue.roster.lines.tasks, id)
  }
}

spec fn is_held_back(queue: Queue, id: TaskId) -> Bool {
  queue.policy.boost_limit is not none
    and queue.has_lasting_wait(id)
    and queue.run is some(run)
    and queue.leads_to(id, run.task)
}

// Each task that's ahead of a picked one is picked too. So, by `overtakers`, the picked tasks get
// the next turns, in order.
pub proof fn picks_are_in_front(queue: Queue, first: TaskId, second: TaskId) {
  claim if queue.has_waited_longer(first, second) and queue.boost_picks(second) {
    queue.boost_picks(first)
  }
}

pub type Call =
  | add
  | next
  | report(Duration, Outcome)
  | advance(Duration)
  | wake(TaskId)
  | cancel(TaskId)

// Makes any call, and returns the turn that it began, if any. A refusal is ignored.
fn make_call(edit queue: Queue, call: Call) -> Turn? {
  claim every id: TaskId {
    (old queue).ticket(id) is none or has_lost_no_ground(queue, old queue, id)
  }

  // The task that was running can't come back in front of one that a boost has picked.
  claim every id: TaskId {
    if old queue.run is some(run)
        and queue.has_boosted_since(old queue.now)
        and (old queue).boost_picks(id) {
      not is_in_front(queue, run.task, id)
    }
  }

  claim identical(queue.policy, old queue.policy) and queue.now >= old queue.now

  // A task keeps what's left of its slice while it's ready, and its next turn is no longer.
  claim every id: TaskId {
    if (old queue).slice_left(id) is some(left) {
      if result is some(turn) and turn.task == id {
        turn.slice <= left
      } else {
        queue.status(id) is none or queue.slice_left(id) == left
      }
    }
  }

  // A task that doesn't go to the back after its turn has just the rest of its slice left.
  claim if old queue.run is some(run) and queue.run is none {
    call is :report(length, _)
      and length >= 0s
      and if queue.ticket(run.task) is some(ticket) and ticket < old queue.tickets.next {
        queue.slice_left(run.task) == run.slice - length
      }
  }

  // A ready task is only charged for a turn that it was already due to pay for.
  claim every id: TaskId {
    if (old queue).ticket(id) is not none and queue.status(id) is some(task) {
      if queue.has_boosted_since(old queue.now) and (old queue).boost_picks(id) {
        task.used == 0s and queue.lender() != id
      } else if (old queue).lender() != id {
        task.used == (old queue).status(id)?.used and queue.lender() != id
      }
    }
  }

  claim if result?.task is some(chosen) {
    queue.ticket(chosen) is none and (old queue).ticket(chosen) is not none
  }

  claim every id: TaskId {
    if result?.task is some(chosen) and (old queue).status(id)?.level == 0 {
      not (old queue).has_waited_longer(id, chosen)
    }
  }

  // A task that has used no time can't be outranked, so it leaves the line when its turn begins.
  claim if result?.task is some(chosen) and (old queue).status(chosen)?.used == 0s {
    ticket_of(queue, chosen) is none
  }

  // A turn fits in its payer's allowance, and is paid for when it ends.
  claim if result is some(turn) {
    old queue.run is none
      and queue.run is some(run)
      and run.task == turn.task
      and run.slice == turn.slice
      and run.started == queue.now
      and can_afford(old queue, run.lender else run.task, turn)
  }

  claim if old queue.run is some(before) and queue.run is some(run) {
    run.task == before.task
      and run.slice == before.slice
      and run.started == before.started
      and (run.lender == before.lender or queue.has_boosted_since(old queue.now))
  }

  claim if old queue.run is none and result is none { queue.run is none }

  claim every id: TaskId {
    if (old queue).status(id) is not none
        and not turn_spans_boost(old queue)
        and not queue.has_boosted_since(old queue.now) {
      has_paid(queue, old queue, id, bill_for(id, call, old queue.run, queue.run).micros())
    }
  }

  claim every id: TaskId { bill_for(id, call, old queue.run, queue.run) >= 0s }
  claim queue.ages_waits(old queue)

  // Only a boost that lifts a task gives it time back.
  claim every id: TaskId {
    if (old queue).waiter_ticket(id) is not none and not (old queue).boost_lifts(id) {
      has_kept_time(queue, old queue, id)
    }
  }

  proof mlfq.lifts_picked(queue)
  match call {
    :add => _ = queue.add()
    :next => return queue.next() catch _ { none }
    :report(length, outcome) => queue.report(length, outcome) catch _ {}
    :advance(elapsed) => queue.advance(elapsed) catch _ {}
    :wake(id) => queue.wake(id)
    :cancel(id) => _ = queue.cancel(id) catch _ { false }
  }

  none
}

fn boost_has_come(queue: Queue, since: Duration) -> Bool {
  claim result == queue.has_boosted_since(since)

  queue.now / queue.policy.boost_period != since / queue.policy.boost_period
}

// Whether a task has used no less time than it had, if it's still there.
spec fn has_kept_time(after: Queue, before: Queue, id: TaskId) -> Bool {
  opaque
  after.status(id) is none
    or (after.status(id) is some(task)
      and before.status(id) is some(earlier)
      and task.used >= earlier.used)
}

// Whether a turn is out, and a boost has come since it began.
spec fn turn_spans_boost(queue: Queue) -> Bool {
  queue.run is some(run) and queue.has_boosted_since(run.started)
}

// A ready task's ticket, or the one that the running task would get back. That has none if
// nothing can outrank it.
spec fn ticket_of(queue: Queue, id: TaskId) -> Ticket? {
  if queue.run is some(run) and run.task == id {
    if run.level == 0 and queue.status(id)?.used == 0s { none } else { run.ticket }
  } else {
    queue.ticket(id)
  }
}

// Whether the second task is ready, and the first has an earlier ticket or may get one back.
spec fn is_in_front(queue: Queue, first: TaskId, second: TaskId) -> Bool {
  ticket_of(queue, first) is some(earlier)
    and queue.ticket(second) is some(later)
    and (earlier, first) < (later, second)
}

// The number of tasks that are in front of this one.
pub spec fn count_in_front(queue: Queue, id: TaskId) -> Int {
  opaque
  queue.roster.lines.tasks.entry_list().count(entry => is_in_front(queue, entry.key, id))
}

// Whether each task that's in front of this one was before.
pub spec fn has_lost_no_ground(after: Queue, before: Queue, id: TaskId) -> Bool {
  opaque
  every other: TaskId {
    not is_in_front(after, other, id) or is_in_front(before, other, id)
  }
}

// If no task has come in front of this one, and one that was there has left, it has moved up.
proof fn moves_up(after: Queue, before: Queue, id: TaskId, left: TaskId) {
  require has_lost_no_ground(after, before, id)

  claim count_in_front(after, id) <= count_in_front(before, id)
  claim if is_in_front(before, left, id) and not is_in_front(after, left, id) {
    count_in_front(after, id) < count_in_front(before, id)
  }

  order.counts_no_more(
    after.roster.lines.tasks,
    before.roster.lines.tasks,
    (other, _) => is_in_front(after, other, id),
    (other, _) => is_in_front(after, other, id),
  )
}

// No ready task starves. If the first call brings a boost that picks a task, this makes the rest
// for as long as that task stays ready, and returns the tasks that are given turns ahead of it.
// With no limit, every boost picks it.
pub fn overtakers(edit queue: Queue, id: TaskId, first: Call, calls: [Call]) -> List<TaskId> {
  // Each of them was ready and in line before it, and none gets a second turn. So the task that was
  // running at the boost isn't one, even if it's interrupted.
  claim every other in result {
    (old queue).ticket(other) is not none and not (old queue).has_waited_longer(id, other)
  }

  claim every other in result { result.count_of(other) == 1 }

  if not would_pick(queue, id) { return [] }
  began = queue.now
  prove every other: TaskId {
    not queue.has_waited_longer(other, id) or queue.boost_picks(other)
  } by {
    picks_are_in_front(queue, other, id)
  }

  _ = make_call(edit queue, first)
  if not boost_has_come(queue, began) or queue.status(id)?.state != :ready { return [] }

  prove queue.has_boosted_since(began)
  prove has_lost_no_ground(queue, old queue, id)
  prove if old queue.run is some(run) { not is_in_front(queue, run.task, id) }
  prove every other: TaskId {
    if is_in_front(queue, other, id) {
      (old queue).has_waited_longer(other, id) and queue.ticket(other) is not none
    }
  }

  var served = List<TaskId>()
  for call in calls {
    invariant stays_at_top(queue, id)
    invariant every other: TaskId {
      if is_in_front(queue, other, id) {
        stays_at_top(queue, other) and (old queue).has_waited_longer(other, id)
      }
    }

    invariant every other in served {
      (old queue).has_waited_longer(other, id) and not is_in_front(queue, other, id)
    }

    invariant every other in served { served.count_of(other) == 1 }

    spec before = queue
    chosen = make_call(edit queue, call)?.task
    if queue.status(id)?.state != :ready { return served }
    prove if chosen is some(other) { is_in_front(before, other, id) and not served.has(other) }
    if chosen is some(other) { served.push(other) }
  }

  served
}

// Whether a task is ready at the top level, and nothing can move it from there.
spec fn stays_at_top(queue: Queue, id: TaskId) -> Bool {
  queue.ticket(id) is not none and queue.status(id)?.used == 0s and queue.lender() != id
}

fn would_pick(queue: Queue, id: TaskId) -> Bool {
  claim result == queue.boost_picks(id)

  limit = queue.policy.boost_limit else return queue.status(id)?.state == :ready
  queue.roster.lines.longest_ready(limit).has(id)
}

// Nor does a task that's passed over starve. This makes any calls for as long as a task stays
// ready, and returns true once a boost has been followed by a turn.
pub fn sees_boost_and_turn(edit queue: Queue, id: TaskId, calls: [Call]) -> Bool {
  // The task never loses ground, and it has gained some by then.
  claim if queue.status(id)?.state == :ready {
    has_lost_no_ground(queue, old queue, id)
      and count_in_front(queue, id) <= count_in_front(old queue, id)
  }

  claim if result { count_in_front(queue, id) < count_in_front(old queue, id) }

  if queue.status(id)?.state != :ready { return false }
  var is_boosted = false
  spec var front = id  // The first task that the boost picked.
  for call in calls {
    invariant queue.ticket(id) is not none and identical(queue.policy, old queue.policy)
    invariant has_lost_no_ground(queue, old queue, id)
    invariant count_in_front(queue, id) <= count_in_front(old queue, id)
    invariant if is_boosted {
      count_in_front(queue, id) < count_in_front(old queue, id) or goes_next(queue, front)
    }

    spec before = queue
    spec front = if is_boosted { front } else { order.front(queue.roster.lines.tasks, id) }
    began = queue.now
    turn = make_call(edit queue, call)
    if queue.status(id)?.state != :ready { return false }
    proof moves_up(queue, before, id, front)

    // Unless the first pick has left the line, it's still next.
    prove if is_boosted and goes_next(before, front) and queue.ticket(front) is not none {
      goes_next(queue, front)
    }

    prove if is_boosted and goes_next(before, front) and queue.ticket(front) is none {
      is_in_front(before, front, id) and not is_in_front(queue, front, id)
    }

    if is_boosted and turn is not none { return true }
    prove if not is_boosted { front == id or is_in_front(before, front, id) }
    prove if not is_boosted and queue.has_boosted_since(began) and queue.ticket(front) is not none {
      goes_next(queue, front)
    } by {
      prove before.boost_picks(front) and queue.has_boosted_since(began)
      prove stays_at_top(queue, front) and has_lost_no_ground(queue, before, front)
    }

    prove if not is_boosted and queue.has_boosted_since(began) and queue.ticket(front) is none {
      count_in_front(queue, id) < count_in_front(before, id)
    }

    if boost_has_come(queue, began) { is_boosted = true }
  }

  false
}

// Whether a task is at the front of the top level, and nothing can move it from there.
spec fn goes_next(queue: Queue, id: TaskId) -> Bool {
  stays_at_top(queue, id) and every other: TaskId { not is_in_front(queue, other, id) }
}

// With a limit, waiters can't go on buying turns for a job just because it's always running. This
// makes any calls, and then one more if a task's wait has gone on through them and seen a boost. It
// returns the queue as it was before that last call.
pub fn call_with_lasting_wait(
  edit queue: Queue,
  waiter: TaskId,
  calls: [Call],
  last: Call,
) -> Queue? {
  require queue.policy.boost_limit is not none

  // If the wait leads to the running task, neither that waiter nor any behind it gets time back.
  claim every id: TaskId {
    if result is some(before)
        and before.run is some(run)
        and before.leads_to(id, waiter)
        and before.leads_to(waiter, run.task) {
      has_kept_time(queue, before, id)
    }
  }

  if queue.status(waiter)?.state is not some(:waiting_on(_)) { return none }
  began = queue.now
  for call in calls {
    invariant identical(queue.policy, old queue.policy) and queue.waiter_ticket(waiter) is not none
    invariant queue.has_lasting_wait(waiter) or not queue.has_boosted_since(began)

    _ = make_call(edit queue, call)
    if queue.status(waiter)?.state is not some(:waiting_on(_)) { return none }
  }

  if not boost_has_come(queue, began) { return none }
  prove queue.has_lasting_wait(waiter)
  prove every id: TaskId {
    if queue.run is some(run) and queue.leads_to(id, waiter) and queue.leads_to(waiter, run.task) {
      queue.waiter_ticket(id) is not none and not queue.boost_lifts(id)
    }
  } by {
    chains.reaches_by_holder(queue.roster.lines.tasks, id, waiter)
  }

  before = copy queue
  _ = make_call(edit queue, last)
  before
}

// Takes the next turn, and then makes any calls until that task leaves its place in line or runs
// over a slice. Returns that first slice, and the microseconds that were reported for its turns.
pub fn micros_from_one_place(edit queue: Queue, calls: [Call]) -> (Duration, Int)? {
  // However often it's interrupted, they add up to no more than the slice.
  claim if succeeds and result is some((first_slice, total)) { total <= first_slice.micros() }

  first = try queue.next()
  var total = 0, slice = first.slice  // Of the task's latest turn.
  for call in calls {
    invariant 0 <= total <= first.slice.micros()
    invariant if queue.run is some(run) and run.task == first.task {
      run.slice == slice and total + slice.micros() <= first.slice.micros()
    } else {
      queue.slice_left(first.task) is some(left) and total + left.micros() <= first.slice.micros()
    }

    (was_running, back) = (queue.run?.task == first.task, queue.tickets.next)
    if make_call(edit queue, call) is some(turn) and turn.task == first.task { slice = turn.slice }
    task = queue.roster.get(first.task)
    if was_running and queue.run is none and call is :report(length, _) {
      if length > slice { break }
      total += length.micros()
      if task?.state != :ready or (task?.ticket else back) >= back { break }
    } else if task is none {
      break
    }
  }

  (first.slice, total)
}

// Makes any calls, for as long as no boost comes and the task is there. Returns the microseconds
// that were reported for the turns that it took, or was the lender of.
pub fn micros_billed(edit queue: Queue, id: TaskId, calls: [Call]) -> Int {
  require queue.run is none

  // However those runs were split and ended, the task has paid their sum, and for nothing else.
  claim if not queue.has_boosted_since(old queue.now) { has_paid(queue, old queue, id, result) }

  began = queue.now
  var total = 0
  for call in calls {
    invariant identical(queue.policy, old queue.policy) and not queue.has_boosted_since(began)
    invariant not turn_spans_boost(queue)

    if queue.status(id) is none { return total }
    before = queue.run
    _ = make_call(edit queue, call)
    if boost_has_come(queue, began) { return total }
    total += bill_for(id, call, before, queue.run).micros()
  }

  total
}

// If a call ended a turn that this task took or was the lender of, returns the length that it
// reported.
fn bill_for(id: TaskId, call: Call, before: Run?, after: Run?) -> Duration {
  is_billed = before is some(run) and (run.task == id or run.lender == id)
  if is_billed and after is none and call is :report(length, _) { length } else { 0s }
}

// Makes any calls, for as long as no boost comes. Returns the microseconds that a task spent at a
// level, in turns that it took at its own level or paid for as a lender. It stops if one of those
// runs over its slice.
pub fn micros_spent_at(edit queue: Queue, id: TaskId, level: Size, calls: [Call]) -> Int {
  require queue.run is none, level < queue.policy.upper_levels.size

  claim result <= (old queue).policy.upper_levels[level].allowance.micros()

  began = queue.now
  spec start = queue.policy.time_to_reach(level)
  spec end = queue.policy.time_to_reach(level + 1)

  // Each such turn moves the task's time along between these two, which are one allowance apart.
  prove end - start == queue.policy.upper_levels[level].allowance.micros()
  var total = 0
  var slice: Duration? = none  // Of the turn that's out, if it's one of those.
  for call in calls {
    invariant identical(queue.policy, old queue.policy) and not queue.has_boosted_since(began)
    invariant not turn_spans_boost(queue)
    invariant if total > 0 and queue.status(id) is some(task) {
      start + total <= task.used.micros()
    }

    invariant if slice is some(most) and queue.status(id) is some(task) {
      queue.run is some(run)
        and (run.task == id or run.lender == id)
        and start <= task.used.micros() <= end - most.micros()
    }

    if queue.status(id) is none { return total }
    before = queue.run
    spec earlier = queue
    turn = make_call(edit queue, call)
    if boost_has_come(queue, began) { return total }
    prove has_paid(queue, earlier, id, bill_for(id, call, before, queue.run).micros())
    prove if turn is some(begun)
        and begun.level == level
        and (queue.lender() else begun.task) == id {
      earlier.status(id) is some(task) and start <= task.used.micros() <= end - begun.slice.micros()
    } by {
      own_level_follows_used_time(earlier, id)
      prove earlier.status(id) is some(task) and task.own_level == level
    }

    if queue.run is some(run) {
      if turn?.level == level and (run.lender else run.task) == id { slice = turn?.slice }
    } else if slice.take() is some(most) {
      length = bill_for(id, call, before, queue.run)
      if length > most { return total }
      total += length.micros()
    }
  }

  total
}
