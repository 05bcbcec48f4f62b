// The terms in which the claims describe a boost, and the lemmas about it. Nothing here is built.
part of mlfq

// ## When a boost comes

// The number of boosts that have fallen due by a time.
pub spec fn Queue.boosts_by(self, time: Duration) -> Int {
  time.micros() / @policy.boost_period.micros()
}

// Whether a boost has come after this time.
pub spec fn Queue.has_boosted_since(self, time: Duration) -> Bool {
  @boosts_by(@now) != @boosts_by(time)
}

// The time of the latest boost, or 0 before the first.
pub spec fn Queue.last_boost_micros(self) -> Int {
  @boosts_by(@now) * @policy.boost_period.micros()
}

// The microseconds up to a time from the last boost, or from the start if boosts can pass tasks
// over.
pub spec fn Queue.most_used_at(self, time: Duration) -> Int {
  time.micros() - if @policy.boost_limit is none { @last_boost_micros() } else { 0 }
}

// ## Which tasks it lifts

// Whether a task is ready, and a boost that came now would pick it.
pub spec fn Queue.boost_picks(self, id: TaskId) -> Bool {
  @ticket(id) is not none and if @policy.boost_limit is some(limit) { @count_ahead(id) < limit }
}

// Whether a boost that came now would lift a task.
pub spec fn Queue.boost_lifts(self, id: TaskId) -> Bool {
  limit = @policy.boost_limit else return true
  @next_boost(limit).lifts(@roster.lines.tasks, id)
}

internal spec fn Queue.next_boost(self, limit: Int) -> Boost {
  Boost { limit, running: @run?.task, first_since_boost: @tickets.first_since_boost }
}

// Whether a boost has fallen due, and this is a task that it had to lift.
pub spec fn Queue.has_lifted(self, before: Queue, id: TaskId) -> Bool {
  @has_boosted_since(before.now) and before.boost_lifts(id)
}

// Whether a task waits on another, and a boost that came now would find that wait lasting.
pub spec fn Queue.has_lasting_wait(self, id: TaskId) -> Bool {
  @waiter_ticket(id) is some(ticket) and ticket < @tickets.first_since_boost
}

// Whether the lasting waits are just those that already were, or were going on when a boost came.
pub spec fn Queue.ages_waits(self, before: Queue) -> Bool {
  every id: TaskId {
    if @waiter_ticket(id) is not none {
      @has_lasting_wait(id)
        == (before.has_lasting_wait(id)
          or (before.waiter_ticket(id) is not none and @has_boosted_since(before.now)))
    }
  }
}

// ## What it does

// Whether those tasks have been lifted and let off any loan, and nothing else has happened to any.
pub spec fn Queue.follows_boosts(self, before: Queue) -> Bool {
  if @has_boosted_since(before.now) {
    @is_boosted(before)
  } else {
    @lender() == before.lender() and every id: TaskId { @status(id) == before.status(id) }
  }
}

// The same, given that a boost has come.
pub spec fn Queue.is_boosted(self, before: Queue) -> Bool {
  is_let_off = before.lender() is some(lender) and before.boost_lifts(lender)
  (if is_let_off { @lender() is none } else { @lender() == before.lender() }) and every id: TaskId {
    if before.boost_lifts(id) {
      @status(id)?.state == before.status(id)?.state
        and if @status(id) is some(task) { task.own_level == 0 and task.used == 0s }
    } else {
      @status(id) == before.status(id)
    }
  }
}

// Whether the clock has stopped at a boost, and that has had just its effects on the tasks, the
// turn that's out and the waiting times.
spec fn Queue.is_just_after_boost(self, before: Queue, at: Duration) -> Bool {
  @now == at
    and @keeps_turn(before)
    and @is_boosted(before)
    and (if @run is some(run) {
      @used_by(run.task) == 0s and before.is_behind_picks(run.ticket)
    })
    and every level: Int {
      @micros_waited(level) == before.roster.lines.micros_waited(level, at)
    }
}

// Whether these tasks' own levels are now the top one, and nothing else has changed but loans.
spec fn has_raised(after: Roster, before: Roster, ids: [TaskId]) -> Bool {
  every id: TaskId {
    after.get(id)?.state == before.get(id)?.state
      and after.get(id)?.ticket == before.get(id)?.ticket
      and if after.get(id) is some(task) {
        if ids.has(id) { task.own_level == 0 } else { task.own_level == before.get(id)?.own_level }
      }
  }
}

// Whether the same turn is out, whoever pays for it and wherever its task would go back to.
spec fn Queue.keeps_turn(self, before: Queue) -> Bool {
  if before.run is some(run) {
    @run == Run { ..run, lender: @lender(), ticket: @run?.ticket else run.ticket }
  } else {
    @run is none
  }
}

// Whether this is the ticket that the running task had, unless a boost has moved that.
internal spec fn Queue.is_due_ticket(self, before: Queue, ticket: Ticket) -> Bool {
  if @has_boosted_since(before.now) {
    before.is_behind_picks(ticket)
  } else {
    before.run?.ticket == ticket
  }
}

// Whether a ticket is behind each task that a boost would pick, and no earlier than the running
// task's, but ahead of any task that becomes ready later.
internal spec fn Queue.is_behind_picks(self, ticket: Ticket) -> Bool {
  opaque
  @run is some(run) and run.ticket <= ticket < @tickets.next and every id: TaskId {
    if @ticket(id) is some(picked) and @boost_picks(id) { picked < ticket }
  }
}

// Whether a task was ready, and is now at another level.
pub spec fn Queue.has_moved(self, before: Queue, id: TaskId) -> Bool {
  before.status(id)?.state == :ready and @status(id)?.level != before.status(id)?.level
}

pub spec fn Queue.moved_count(self, before: Queue) -> Int {
  opaque
  before.roster.lines.tasks.entry_list().count(entry => @has_moved(before, entry.key))
}

// What that count would be just after a boost.
pub spec fn Queue.boosted_count_at(self, level: Int) -> Int {
  opaque
  @roster.lines.tasks.entry_list().count(entry => @is_boosted_to(entry.key, entry.value, level))
}

// Whether a boost would leave a task ready at this level.
spec fn Queue.is_boosted_to(self, id: TaskId, task: Task, level: Int) -> Bool {
  task.state is :ready and level == if @boost_picks(id) { 0 } else { task.level }
}

// ## Lemmas

// A boost lifts a ready task just if it picks it.
pub proof fn lifts_picked(queue: Queue) {
  claim every id: TaskId {
    queue.ticket(id) is none or queue.boost_lifts(id) == queue.boost_picks(id)
  } by {
    if queue.policy.boost_limit is some(limit) {
      lifts.follows_holder(queue.next_boost(limit), queue.roster.lines.tasks, id)
    }
  }
}

proof fn counts_follow_boost(after: Queue, before: Queue, level: Int) {
  require after.is_boosted(before)

  claim after.ready_count_at(level) == before.boosted_count_at(level)

  lifts_picked(before)
  order.counts_no_more(
    after.roster.lines.tasks,
    before.roster.lines.tasks,
    (_, task) => task.state is :ready and task.level == level,
    (id, task) => before.is_boosted_to(id, task, level),
  )

  order.counts_no_more(
    before.roster.lines.tasks,
    after.roster.lines.tasks,
    (id, task) => before.is_boosted_to(id, task, level),
    (_, task) => task.state is :ready and task.level == level,
  )
}

proof fn moves_few(after: Queue, before: Queue) {
  require after.is_boosted(before)

  claim if before.policy.boost_limit is some(limit) { after.moved_count(before) <= limit }

  lifts_picked(before)
  if before.policy.boost_limit is some(limit) {
    order.first_are_few(before.roster.lines.tasks, limit, id => after.has_moved(before, id))
  }
}
