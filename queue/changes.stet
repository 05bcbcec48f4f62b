// The three changes that the calls make to a task: its state, its time, and its leaving.
part of mlfq

// Puts a task in a state, at the level that it has earned or been lent. It goes to the back, unless
// it gets an old ticket back.
fn Queue.enter(edit self, id: TaskId, state: State, old_ticket: Ticket? = none) {
  proved require if state is :waiting_on(holder) { @roster.get(holder) is not none }
  proved require if state is :waiting_on(holder) { not @leads_to(holder, id) }
  proved require state is not :ready or @ticket(id) is none
  proved require state is not :waiting_on(_) or @waiter_ticket(id) is none
  proved require Int(id) < @next_id and @run?.task != id
  proved require not @slices_left.has(id)
  proved require if old_ticket is some(ticket) { state is :ready and ticket < @tickets.next }

  claim if old_ticket is none { @keeps_order(old self) } else { @keeps_order_but_for(old self, id) }
  claim old_ticket is none or @ticket(id) == old_ticket
  claim @roster.lines.keeps_waits(old @roster.lines, @now)
  claim identical(@used, old @used) and identical(@slices_left, old @slices_left)
  claim @now == old @now and @run == old @run and identical(@policy, old @policy)

  claim @roster.get(id)?.state == state
  claim every other: TaskId {
    other == id or @roster.get(other)?.state == (old @roster).get(other)?.state
  }

  new_ticket = @tickets.draw()  // Even if it isn't used, it leaves room behind the old one.
  own_level = @policy.standing(@used_by(id)).level
  @marks.remove(@roster.lines.tasks, @used, id)
  @roster.put(id, state, own_level, old_ticket else new_ticket, @now)
  proof marks.still_fit(@marks, @roster.lines.tasks, old @roster.lines.tasks, id)
  @marks.update(@roster.lines.tasks, @used, id)
}

// Adds to a task's time, which may sink it.
fn Queue.charge(edit self, id: TaskId, length: Duration) {
  proved require @run is none and @roster.get(id) is not none and length >= 0s
  proved require @used_by(id).micros() + length.micros() <= @most_used_at(@now)

  claim @used_by(id).micros() == (old self).used_by(id).micros() + length.micros()
  claim every other: TaskId { other == id or @used_by(other) == (old self).used_by(other) }
  claim every other: TaskId { @roster.get(other)?.state == (old @roster).get(other)?.state }
  claim @roster.lines.keeps_waits(old @roster.lines, @now)

  task = @roster.lines.tasks[id]
  used = @used_by(id) + length
  @used[id] = used
  @roster.put(id, task.state, @policy.standing(used).level, task.ticket, @now)
  prove every other: TaskId {
    other == id or @roster.get(other)?.own_level == (old @roster).get(other)?.own_level
  }

  @marks.update(@roster.lines.tasks, @used, id)
}

// Wakes a task's waiters, and then takes it out of the queue.
fn Queue.remove(edit self, id: TaskId) {
  proved require @run?.task != id

  claim @status(id) is none
  claim every other: TaskId {
    other == id or @status(other)?.used == (old self).status(other)?.used
  }

  claim every other: TaskId {
    other == id or @status(other)?.state == (old self).state_without(id, other)
  }

  claim @now == old @now and @run == old @run and identical(@policy, old @policy)
  claim @roster.lines.keeps_waits(old @roster.lines, @now)

  spec var left = SpecMap.of(@roster.lines.tasks)
  while @roster.lines.first_waiter(id) is some(waiter) {
    decreases left.size()
    invariant every other: TaskId {
      @roster.get(other)?.state != :waiting_on(id) or left.has(other)
    }

    invariant every other: TaskId { @status(other)?.used == (old self).status(other)?.used }
    invariant every other: TaskId {
      @state_without(id, other) == (old self).state_without(id, other)
    }

    invariant @keeps_order(old self) and @roster.lines.keeps_waits(old @roster.lines, @now)
    invariant every other: TaskId {
      (old self).ticket(other) is none or @ticket(other) is not none
    }

    invariant every other: TaskId {
      @waiter_ticket(other) is none or @waiter_ticket(other) == (old self).waiter_ticket(other)
    }

    invariant identical(@slices_left, old @slices_left)
    invariant @run == old @run and @now == old @now and identical(@policy, old @policy)

    @enter(waiter, :ready)
    spec left = left.without(waiter)
  }

  spec with_task = @roster.lines.tasks
  @marks.remove(@roster.lines.tasks, @used, id)
  @roster.remove(id, @now)

  // It had no waiters left, so no mark leads to it.
  proof marks.still_fit(@marks, @roster.lines.tasks, with_task, id)
  prove not @marks.has_marked_waiter(id)

  @used.swap_remove(id)
  @slices_left.swap_remove(id)
}
