// The terms in which the claims describe a queue, apart from its boosts. Nothing here is built.
part of mlfq

// ## States

// Whether a task is as it was, apart from the loans that it gets.
pub spec fn is_kept(after: Status?, before: Status?) -> Bool {
  after?.state == before?.state and after?.used == before?.used
}

// The state that a task is left in if another one goes.
pub spec fn Queue.state_without(self, gone: TaskId, id: TaskId) -> State? {
  state = try @status(id)?.state
  if state == :waiting_on(gone) { :ready } else { state }
}

// ## Waits and loans

// Whether a task is waiting on this one at a level.
pub spec fn Queue.has_waiter_at(self, id: TaskId, level: Int) -> Bool {
  any other, _ in @roster.lines.tasks {
    @status(other) is some(waiter) and waiter.state == :waiting_on(id) and waiter.level == level
  }
}

// Whether `start` is `goal`, or waits on it through any number of others.
pub spec fn Queue.leads_to(self, start: TaskId, goal: TaskId) -> Bool {
  chains.reaches(@roster.lines.tasks, start, goal)
}

// The task that was chosen to pay for the turn that's out, unless a boost has let it off.
pub spec fn Queue.lender(self) -> TaskId? { (try @run).lender }

// Whether `source` is the one task that has to pay for a turn at this task's level.
pub spec fn Queue.owes_level_to(self, id: TaskId, source: TaskId) -> Bool {
  chains.owes_level_to(@roster.lines.tasks, id, source)
}

// The ticket of a task that waits on another, or none if it doesn't.
internal spec fn Queue.waiter_ticket(self, id: TaskId) -> Ticket? {
  task = try @roster.lines.tasks.get(id)
  if task.state is :waiting_on(_) { task.ticket } else { none }
}

// Whether each task that was waiting has kept its ticket, and any that has begun to is behind them.
pub spec fn Queue.keeps_waiters_in_order(self, before: Queue) -> Bool {
  every id: TaskId {
    if @waiter_ticket(id) is some(ticket) {
      if before.waiter_ticket(id) is some(earlier) {
        ticket == earlier
      } else {
        ticket >= before.tickets.next
      }
    }
  }
}

// ## The line for a turn

// A ready task's ticket, or none if it isn't ready.
internal spec fn Queue.ticket(self, id: TaskId) -> Ticket? {
  task = try @roster.lines.tasks.get(id)
  if task.state is :ready { task.ticket } else { none }
}

// Whether both tasks are ready, and the first has the earlier ticket.
pub spec fn Queue.has_waited_longer(self, first: TaskId, second: TaskId) -> Bool {
  order.is_ahead(@roster.lines.tasks, first, second)
}

// The number of tasks that have been ready for longer than this one.
pub spec fn Queue.count_ahead(self, id: TaskId) -> Int {
  order.count_ahead(@roster.lines.tasks, id)
}

// Whether each task that was ready has kept its ticket, and any that has become so is behind them.
pub spec fn Queue.keeps_order(self, before: Queue) -> Bool { @keeps_order_but_for(before, none) }

// The same, though one task may have become ready with an earlier ticket.
pub spec fn Queue.keeps_order_but_for(self, before: Queue, returned: TaskId?) -> Bool {
  @tickets.next >= before.tickets.next and every id: TaskId {
    if @ticket(id) is some(ticket) {
      if before.ticket(id) is some(earlier) {
        ticket == earlier
      } else {
        ticket >= before.tickets.next or returned == id
      }
    }
  }
}

// ## Turns that are cut short

// Whether a turn is out, and this task is a reason to cut it short.
pub spec fn Queue.outranks_turn(self, id: TaskId) -> Bool {
  @run is some(run)
    and @status(run.task) is some(running)
    and @status(id) is some(task)
    and task.state is :ready
    and (task.level < run.level or task.level < running.level)
}

// Whether this report would give the running task its ticket back.
pub spec fn Queue.is_cut_short(self, length: Duration, outcome: Outcome) -> Bool {
  opaque
  outcome is :interrupted
    and @run is some(run)
    and length < run.slice
    and any id: TaskId { @outranks_turn(id) }
}

// What's left of the slice of a ready task whose last turn was cut short.
pub spec fn Queue.slice_left(self, id: TaskId) -> Duration? { try @slices_left.get(id) }

// ## Waiting times

// The number of tasks that are ready at a level, counting loans.
pub spec fn Queue.ready_count_at(self, level: Int) -> Int {
  lines.ready_count_at(@roster.lines.tasks, level)
}

// The total that `waits` reports for a level.
pub spec fn Queue.micros_waited(self, level: Int) -> Int {
  @roster.lines.micros_waited(level, @now)
}

// Whether each level's total has grown by just the time that tasks have spent ready there. They
// stay at their levels until a boost comes, and those that it picks are at the top after it.
pub spec fn Queue.counts_ready_time(self, before: Queue) -> Bool {
  boost = min(@now.micros(), before.last_boost_micros() + @policy.boost_period.micros())
  every level: Int {
    @micros_waited(level)
      == before.micros_waited(level)
        + before.ready_count_at(level) * (boost - before.now.micros())
        + before.boosted_count_at(level) * (@now.micros() - boost)
  }
}
