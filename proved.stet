// Laws that hold for every queue, in terms of what a caller can see. They're only here to be
// proved. They stand under the same headings as in README.md's list of what's proved, and in the
// same order. The rest of that list is claimed by the queue itself.

part proved/any_call, proved/helpers

import ./mlfq { Outcome, Queue, Run, TaskId, Turn }
import ./src/chains
import ./src/lifts
import ./src/order
import ./src/tickets { Ticket }

// ## Time and levels

// A run that's split over two turns in a row never costs less than a whole one.
//
// A task yields, blocks or waits partway through a run, and goes on after a gap. It's compared with
// one that didn't stop, and whose report comes at the same time. Returns none if the task doesn't
// get both turns.
pub fn splitting_saves_nothing(
  queue: Queue,
  first: Part,
  pause: Outcome,
  gap: Duration,
  second: Part,
) -> Charges? {
  claim if succeeds and result is some(charges) { charges.split >= charges.whole }

  // Nor does it cost anything, if no time passes but the run's own.
  claim if succeeds and result is some(charges) {
    if first.advanced <= first.length and gap == 0s and second.advanced <= second.length {
      charges.split == charges.whole
    }
  }

  var whole = copy queue, split = copy queue
  task = try take_turn(edit split, first, pause)
  wake_after(edit split, gap, task)
  if take_turn(edit split, second, :yielded) != task { return none }

  both = Part { length: first.length + second.length, advanced: split.now - queue.now }
  if take_turn(edit whole, both, :yielded) != task { return none }

  Charges { whole: (try whole.status(task)).used, split: (try split.status(task)).used }
}

// A task's own level follows from its time alone.
pub proof fn own_level_follows_used_time(queue: Queue, id: TaskId) {
  claim if queue.status(id) is some(task) {
    queue.policy.is_level_for(task.used.micros(), task.own_level)
  }
}

// More time never means a higher level, however two tasks' runs were split.
pub proof fn more_time_never_ranks_higher(queue: Queue, a: TaskId, b: TaskId) {
  claim if queue.status(a) is some(first) and queue.status(b) is some(second) {
    if first.used >= second.used { first.own_level >= second.own_level }
  }
}

// Nobody overspends an allowance between two boosts.
//
// Makes any calls, for as long as no boost comes. Returns the microseconds that a task spent at a
// level, in turns that it took at its own level or paid for as a lender. It stops if one of those
// runs over its slice.
pub fn micros_spent_at(edit queue: Queue, id: TaskId, level: Size, calls: [Call]) -> Int {
  require queue.run is none, level < queue.policy.upper_levels.size

  claim result <= (old queue).policy.upper_levels[level].allowance.micros()

  began = queue.now
  spec start = queue.policy.time_to_reach(level)
  spec end = queue.policy.time_to_reach(level + 1)

  // Each such turn moves the task's time along between these two, which are one allowance apart.
  prove end - start == queue.policy.upper_levels[level].allowance.micros()
  var total = 0
  var slice: Duration? = none  // Of the turn that's out, if it's one of those.
  for call in calls {
    invariant identical(queue.policy, old queue.policy) and not queue.has_boosted_since(began)
    invariant not turn_spans_boost(queue)
    invariant if total > 0 and queue.status(id) is some(task) {
      start + total <= task.used.micros()
    }

    invariant if slice is some(most) and queue.status(id) is some(task) {
      queue.run is some(run)
        and (run.task == id or run.lender == id)
        and start <= task.used.micros() <= end - most.micros()
    }

    if queue.status(id) is none { return total }
    before = queue.run
    spec earlier = queue
    turn = make_call(edit queue, call)
    if boost_has_come(queue, began) { return total }
    prove has_paid(queue, earlier, id, bill_for(id, call, before, queue.run).micros())
    prove if turn is some(begun)
        and begun.level == level
        and (queue.lender() else begun.task) == id {
      earlier.status(id) is some(task) and start <= task.used.micros() <= end - begun.slice.micros()
    } by {
      own_level_follows_used_time(earlier, id)
      prove earlier.status(id) is some(task) and task.own_level == level
    }

    if queue.run is some(run) {
      if turn?.level == level and (run.lender else run.task) == id { slice = turn?.slice }
    } else if slice.take() is some(most) {
      length = bill_for(id, call, before, queue.run)
      if length > most { return total }
      total += length.micros()
    }
  }

  total
}

// ## Who goes next

// A task's turns from one place in line add up to no more than the first one's slice.
//
// Takes the next turn, and then makes any calls until that task leaves its place in line or runs
// over a slice. Returns that first slice, and the microseconds that were reported for its turns.
pub fn micros_from_one_place(edit queue: Queue, calls: [Call]) -> (Duration, Int)? {
  // However often it's interrupted, they add up to no more than the slice.
  claim if succeeds and result is some((first_slice, total)) { total <= first_slice.micros() }

  first = try queue.next()
  var total = 0, slice = first.slice  // Of the task's latest turn.
  for call in calls {
    invariant 0 <= total <= first.slice.micros()
    invariant if queue.run is some(run) and run.task == first.task {
      run.slice == slice and total + slice.micros() <= first.slice.micros()
    } else {
      queue.slice_left(first.task) is some(left) and total + left.micros() <= first.slice.micros()
    }

    (was_running, back) = (queue.run?.task == first.task, queue.tickets.next)
    if make_call(edit queue, call) is some(turn) and turn.task == first.task { slice = turn.slice }
    task = queue.roster.get(first.task)
    if was_running and queue.run is none and call is :report(length, _) {
      if length > slice { break }
      total += length.micros()
      if task?.state != :ready or (task?.ticket else back) >= back { break }
    } else if task is none {
      break
    }
  }

  (first.slice, total)
}

// ## Boosts

// A boost lifts the tasks that it picks, the running one and the blocked ones. It lifts a waiter
// just if it lifts the task that it waits on, unless it has a limit, and that's a lasting wait that
// leads to the running task.
pub proof fn who_is_lifted(queue: Queue, id: TaskId) {
  claim match queue.status(id)?.state {
    some(:ready) => queue.boost_lifts(id) == queue.boost_picks(id)
    some(:blocked) => queue.boost_lifts(id)
    some(:waiting_on(holder)) =>
      queue.boost_lifts(id) == (queue.boost_lifts(holder) and not is_held_back(queue, id))
    some(:running) | none => queue.run?.task != id or queue.boost_lifts(id)
  }

  if queue.policy.boost_limit is some(limit) {
    lifts.follows_holder(queue.next_boost(limit), queue.roster.lines.tasks, id)
  }
}

// With a limit, the running task's lasting waiters get no time back.
//
// So they can't go on buying turns for a job just because it's always running. This makes any
// calls, and then one more if a task's wait has gone on through them and seen a boost. It returns
// the queue as it was before that last call.
pub fn call_with_lasting_wait(
  edit queue: Queue,
  waiter: TaskId,
  calls: [Call],
  last: Call,
) -> Queue? {
  require queue.policy.boost_limit is not none

  // If the wait leads to the running task, neither that waiter nor any behind it gets time back.
  claim every id: TaskId {
    if result is some(before)
        and before.run is some(run)
        and before.leads_to(id, waiter)
        and before.leads_to(waiter, run.task) {
      has_kept_time(queue, before, id)
    }
  }

  if queue.status(waiter)?.state is not some(:waiting_on(_)) { return none }
  began = queue.now
  for call in calls {
    invariant identical(queue.policy, old queue.policy) and queue.waiter_ticket(waiter) is not none
    invariant queue.has_lasting_wait(waiter) or not queue.has_boosted_since(began)

    _ = make_call(edit queue, call)
    if queue.status(waiter)?.state is not some(:waiting_on(_)) { return none }
  }

  if not boost_has_come(queue, began) { return none }
  prove queue.has_lasting_wait(waiter)
  prove every id: TaskId {
    if queue.run is some(run) and queue.leads_to(id, waiter) and queue.leads_to(waiter, run.task) {
      queue.waiter_ticket(id) is not none and not queue.boost_lifts(id)
    }
  } by {
    chains.reaches_by_holder(queue.roster.lines.tasks, id, waiter)
  }

  before = copy queue
  _ = make_call(edit queue, last)
  before
}

// No ready task starves once a boost has picked it.
//
// If the first call brings a boost that picks a task, this makes the rest for as long as that task
// stays ready, and returns the tasks that are given turns ahead of it. With no limit, every boost
// picks it.
pub fn overtakers(edit queue: Queue, id: TaskId, first: Call, calls: [Call]) -> List<TaskId> {
  // Each of them was ready and in line before it, and none gets a second turn. So the task that was
  // running at the boost isn't one, even if it's interrupted.
  claim every other in result {
    (old queue).ticket(other) is not none and not (old queue).has_waited_longer(id, other)
  }

  claim every other in result { result.count_of(other) == 1 }

  if not would_pick(queue, id) { return [] }
  began = queue.now
  prove every other: TaskId {
    not queue.has_waited_longer(other, id) or queue.boost_picks(other)
  } by {
    picks_are_in_front(queue, other, id)
  }

  _ = make_call(edit queue, first)
  if not boost_has_come(queue, began) or queue.status(id)?.state != :ready { return [] }

  prove queue.has_boosted_since(began)
  prove has_lost_no_ground(queue, old queue, id)
  prove if old queue.run is some(run) { not is_in_front(queue, run.task, id) }
  prove every other: TaskId {
    if is_in_front(queue, other, id) {
      (old queue).has_waited_longer(other, id) and queue.ticket(other) is not none
    }
  }

  var served = List<TaskId>()
  for call in calls {
    invariant stays_at_top(queue, id)
    invariant every other: TaskId {
      if is_in_front(queue, other, id) {
        stays_at_top(queue, other) and (old queue).has_waited_longer(other, id)
      }
    }

    invariant every other in served {
      (old queue).has_waited_longer(other, id) and not is_in_front(queue, other, id)
    }

    invariant every other in served { served.count_of(other) == 1 }

    spec before = queue
    chosen = make_call(edit queue, call)?.task
    if queue.status(id)?.state != :ready { return served }
    prove if chosen is some(other) { is_in_front(before, other, id) and not served.has(other) }
    if chosen is some(other) { served.push(other) }
  }

  served
}

// Each task that's ahead of a picked one is picked too. So, by `overtakers`, the picked tasks get
// the next turns, in order.
pub proof fn picks_are_in_front(queue: Queue, first: TaskId, second: TaskId) {
  claim if queue.has_waited_longer(first, second) and queue.boost_picks(second) {
    queue.boost_picks(first)
  }
}

// No ready task starves while boosts pass it over.
//
// This makes any calls for as long as a task stays ready, and returns true once a boost has been
// followed by a turn.
pub fn sees_boost_and_turn(edit queue: Queue, id: TaskId, calls: [Call]) -> Bool {
  // The task never loses ground, and it has gained some by then.
  claim if queue.status(id)?.state == :ready {
    has_lost_no_ground(queue, old queue, id)
      and count_in_front(queue, id) <= count_in_front(old queue, id)
  }

  claim if result { count_in_front(queue, id) < count_in_front(old queue, id) }

  if queue.status(id)?.state != :ready { return false }
  var is_boosted = false
  spec var front = id  // The first task that the boost picked.
  for call in calls {
    invariant queue.ticket(id) is not none and identical(queue.policy, old queue.policy)
    invariant has_lost_no_ground(queue, old queue, id)
    invariant count_in_front(queue, id) <= count_in_front(old queue, id)
    invariant if is_boosted {
      count_in_front(queue, id) < count_in_front(old queue, id) or goes_next(queue, front)
    }

    spec before = queue
    spec front = if is_boosted { front } else { order.front(queue.roster.lines.tasks, id) }
    began = queue.now
    turn = make_call(edit queue, call)
    if queue.status(id)?.state != :ready { return false }
    proof moves_up(queue, before, id, front)

    // Unless the first pick has left the line, it's still next.
    prove if is_boosted and goes_next(before, front) and queue.ticket(front) is not none {
      goes_next(queue, front)
    }

    prove if is_boosted and goes_next(before, front) and queue.ticket(front) is none {
      is_in_front(before, front, id) and not is_in_front(queue, front, id)
    }

    if is_boosted and turn is not none { return true }
    prove if not is_boosted { front == id or is_in_front(before, front, id) }
    prove if not is_boosted and queue.has_boosted_since(began) and queue.ticket(front) is not none {
      goes_next(queue, front)
    } by {
      prove before.boost_picks(front) and queue.has_boosted_since(began)
      prove stays_at_top(queue, front) and has_lost_no_ground(queue, before, front)
    }

    prove if not is_boosted and queue.has_boosted_since(began) and queue.ticket(front) is none {
      count_in_front(queue, id) < count_in_front(before, id)
    }

    if boost_has_come(queue, began) { is_boosted = true }
  }

  false
}

// ## Waits and loans

// Tasks never wait in a circle.
pub proof fn waits_form_no_circle(queue: Queue, id: TaskId) {
  claim if queue.status(id)?.state is some(:waiting_on(holder)) { not queue.leads_to(holder, id) }

  chains.is_in_no_circle(queue.roster.lines.tasks, id, queue.roster.chain_limit.count)
}

// A loan lasts as long as its wait. Nobody waits on a task that's gone, or on one at a lower level.
pub proof fn every_waiter_lends(queue: Queue, id: TaskId) {
  claim if queue.status(id) is some(waiter) and waiter.state is :waiting_on(other) {
    queue.status(other) is some(holder) and holder.level <= waiter.level
  }
}

// A loan lasts no longer than its wait.
//
// A task is at its own level, unless one at a higher level is waiting on it right now.
pub proof fn no_loan_outlasts_its_wait(queue: Queue, id: TaskId) {
  claim if queue.status(id) is some(task) and task.level != task.own_level {
    task.level < task.own_level and queue.has_waiter_at(id, task.level)
  }
}

// A task's level is one that it has earned, or that was earned by a task whose waits lead to it
// now. So tasks can't keep one another's level up after the wait that lent it has ended.
pub proof fn every_level_was_earned(queue: Queue, id: TaskId) {
  claim if queue.status(id) is some(task) {
    any lender: TaskId {
      queue.status(lender)?.own_level == task.level and queue.leads_to(lender, id)
    }
  }

  if queue.status(id) is some(task) { find_lender(queue, id, id, 0) }
}

// Every turn is paid for by a task that has earned its level.
//
// That task either runs or waits on the one that does, and the turn comes out of its allowance.
// Only a boost or finishing lets that task off.
pub fn every_turn_is_paid_for(edit queue: Queue, length: Duration, outcome: Outcome) -> Turn? {
  claim if succeeds and result is some(turn) {
    any payer: TaskId {
      (old queue).leads_to(payer, turn.task)
        and can_afford(old queue, payer, turn)
        and if not queue.has_boosted_since(old queue.now) {
          has_paid(queue, old queue, payer, length.micros())
        }
    }
  }

  turn = try queue.next()
  queue.report(length, outcome)
  turn
}

// Splitting a slice never makes a loan cheaper.
//
// Makes any calls, for as long as no boost comes and the task is there. Returns the microseconds
// that were reported for the turns that it took, or was the lender of.
pub fn micros_billed(edit queue: Queue, id: TaskId, calls: [Call]) -> Int {
  require queue.run is none

  // However those runs were split and ended, the task has paid their sum, and for nothing else.
  claim if not queue.has_boosted_since(old queue.now) { has_paid(queue, old queue, id, result) }

  began = queue.now
  var total = 0
  for call in calls {
    invariant identical(queue.policy, old queue.policy) and not queue.has_boosted_since(began)
    invariant not turn_spans_boost(queue)

    if queue.status(id) is none { return total }
    before = queue.run
    _ = make_call(edit queue, call)
    if boost_has_come(queue, began) { return total }
    total += bill_for(id, call, before, queue.run).micros()
  }

  total
}
