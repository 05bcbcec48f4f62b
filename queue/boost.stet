// The clock, and the boosts that it brings.
part of mlfq

// Boosts come at each multiple of the period.
fn Queue.last_boost(self) -> Duration { @now - @now % @policy.boost_period }

// The clock stops at a boost, so that waits move to the top level at the right time. If several
// boosts fall due, the first lifts every task that the others would, and leaves them nothing to do.
fn Queue.move_clock(edit self, to: Duration) {
  proved require to >= @now

  claim @now == to and @keeps_turn(old self) and identical(@policy, old @policy)
  claim @follows_boosts(old self) and @counts_ready_time(old self)
  claim if @run is some(run) { @is_due_ticket(old self, run.ticket) }
  claim @tickets.next == old @tickets.next
  claim @tickets.first_since_boost
    == if @has_boosted_since(old @now) { @tickets.next } else { old @tickets.first_since_boost }

  if to - @last_boost() >= @policy.boost_period { @boost(@last_boost() + @policy.boost_period) }
  proof lines.waits_grow(old @roster.lines, old @now, @now)
  proof lines.waits_grow(@roster.lines, @now, to)
  @now = to
}

// Moves the clock to a boost, and lifts tasks to the top level with their time forgotten. They keep
// their tickets, so the ready tasks that it picks get the next turns. The running task can't come
// back ahead of those, and its lender is let off if it's lifted.
fn Queue.boost(edit self, at: Duration) {
  proved require at >= @now

  claim @is_just_after_boost(old self, at)
  claim @tickets.first_since_boost == @tickets.next
  claim every level: Int { @ready_count_at(level) == (old self).boosted_count_at(level) } by {
    counts_follow_boost(self, old self, level)
  }

  // It raises no more ready tasks than the limit, counting loans.
  claim if @policy.boost_limit is some(limit) { @moved_count(old self) <= limit } by {
    moves_few(self, old self)
  }

  match @policy.boost_limit {
    none => @lift_all(at)
    some(limit) => @lift_within(limit, at)
  }

  @tickets.note_boost()
}

// A boost with no limit picks every ready task, and lifts every task.
fn Queue.lift_all(edit self, at: Duration) {
  proved require at >= @now and @policy.boost_limit is none

  claim @is_just_after_boost(old self, at)

  if edit @run is some(run) {
    run.ticket = @tickets.behind_all()
    run.lender = none
  }

  prove if @run is some(run) { (old self).is_behind_picks(run.ticket) }
  raise(edit @roster, @used.keys(), at)
  @used = Map()  // Emptying it an entry at a time could double the cost.
  @now = at

  // Every task is at the top now. Saying so here saves the prover a long search.
  prove @policy.is_level_for(0, 0)
  prove every id: TaskId {
    @roster.get(id)?.state == (old @roster).get(id)?.state
      and if @roster.get(id) is some(task) { task.own_level == 0 }
  }
}

// A boost with a limit picks the tasks that have been ready longest. It lifts those, the running
// task, the blocked ones and their waiters, apart from the running task's lasting waiters.
fn Queue.lift_within(edit self, limit: BoostLimit, at: Duration) {
  proved require at >= @now and @policy.boost_limit == limit

  claim @is_just_after_boost(old self, at)

  spec boost = @next_boost(limit)
  picks = @roster.lines.longest_ready(limit)
  if edit @run is some(run) {
    run.ticket = ticket_behind(@tickets, @roster, picks, run.ticket)
  }

  prove if @run is some(run) { (old self).is_behind_picks(run.ticket) }

  lifted = find_lifted(edit @marks, @roster, @run, picks, limit, @tickets.first_since_boost)
  proof if @run is some(run) { lifts.follows_holder(boost, @roster.lines.tasks, run.task) }
  prove every id in lifted { @roster.lines.tasks.has(id) and (old self).boost_lifts(id) }
  prove every id, used in @used { used <= 0s or lifted.has(id) == (old self).boost_lifts(id) }
  prove if @lender() is some(lender) { lifted.has(lender) == (old self).boost_lifts(lender) }

  if edit @run is some(run) and run.lender is some(lender) and lifted.has(lender) {
    run.lender = none
  }

  raise(edit @roster, lifted, at)
  forget(edit @used, lifted)
  @now = at

  prove every id: TaskId {
    (@used.get(id) else 0s)
      == if (old self).boost_lifts(id) { 0s } else { (old @used).get(id) else 0s }
  }

  prove every id: TaskId {
    if @roster.get(id) is some(task) {
      (old @roster).get(id) is some(before)
        and task.state == before.state
        and task.ticket == before.ticket
        and task.own_level == if (old self).boost_lifts(id) { 0 } else { before.own_level }
    }
  }

  // The levels still follow from the times. Saying so here saves the prover a long search.
  prove every id, task in @roster.lines.tasks {
    task.own_level < @policy.level_count()
      and @policy.is_level_for((@used.get(id) else 0s).micros(), task.own_level)
  }

  prove @marks.is_complete(@roster.lines.tasks, @used)
  prove every id: TaskId {
    if not (old self).boost_lifts(id) { @roster.get(id)?.level == (old @roster).get(id)?.level }
  } by {
    lifts.level_stands(
      boost,
      @roster.lines.tasks,
      old @roster.lines.tasks,
      id,
      0,
      old @roster.chain_limit.count,
    )
  }

  prove @is_boosted(old self)
}

// Returns this ticket, or the one just behind the last of these tasks' if that's later.
fn ticket_behind(tickets: Tickets, roster: Roster, ids: [TaskId], ticket: Ticket) -> Ticket {
  proved require every id in ids {
    roster.get(id) is some(task) and tickets.has_room_behind(task.ticket)
  }

  claim result >= ticket and every id in ids { roster.lines.tasks[id].ticket < result }
  claim result == ticket
    or any id in ids { result == tickets.just_behind(roster.lines.tasks[id].ticket) }

  var behind = ticket
  for id in ids {
    behind = max(behind, tickets.just_behind(roster.lines.tasks[id].ticket))
  }

  behind
}

// Returns the tasks that a boost with a limit lifts, and unmarks them. It may leave out those that
// have used no time, except for the lender.
fn find_lifted(
  edit marked: Marks,
  roster: Roster,
  run: Run?,
  take picks: List<TaskId>,
  limit: BoostLimit,
  first_since_boost: Ticket,
) -> List<TaskId> {
  proved require every id: TaskId {
    picks.has(id) == order.is_among_first(roster.lines.tasks, limit, id)
  }

  proved require marked.are_kept and marked.fits(roster.lines.tasks)
  proved require if run is some(turn) { roster.get(turn.task)?.state == :running }

  spec tasks = roster.lines.tasks
  spec boost = Boost { limit, running: run?.task, first_since_boost }

  claim marked.fits(tasks)
  claim every id in result { tasks.has(id) and boost.lifts(tasks, id) }
  claim every id: TaskId {
    if (old marked).covers(tasks, id) or run?.lender == id {
      if boost.lifts(tasks, id) { result.has(id) } else { marked.covers(tasks, id) }
    }
  }

  // The lender has to be found if it's lifted, even if it has used no time.
  if run?.lender is some(lender) and roster.get(lender) is not none {
    marked.add(roster.lines.tasks, lender)
  }

  // The chains that end at a picked or blocked task are lifted whole.
  spec before = marked
  ends = picks + marked.take_blocked()
  spec all_ends = ends
  with_others = marked.collect(ends)
  prove every id: TaskId {
    with_others.has(id)
      == (before.covers(tasks, id)
        and boost.lifts(tasks, id)
        and not boost.ends_at_running(tasks, id))
  } by {
    marks.lead_from_picked_or_blocked(
      before, boost, tasks, all_ends, with_others, id, roster.chain_limit.count,
    )
  }

  prove marked.fits(tasks)
  running = run?.task else return with_others

  // Those that end at the running task are lifted only as far as a lasting wait, which would
  // otherwise get a new allowance to lend for as long as the job kept running.
  spec rest = marked
  with_running = marked.collect([running], first_since_boost)
  prove every id: TaskId {
    with_running.has(id)
      == (rest.covers(tasks, id) and boost.lifts(tasks, id) and boost.ends_at_running(tasks, id))
  } by {
    marks.lead_from_running(rest, boost, tasks, running, with_running, id, roster.chain_limit.count)
  }

  prove every id: TaskId {
    if rest.covers(tasks, id) { with_running.has(id) or marked.covers(tasks, id) }
  }

  marked.rejoin(roster.lines.tasks, with_running)
  with_others + with_running
}

// Puts these tasks at the top level.
fn raise(edit roster: Roster, ids: [TaskId], now: Duration) {
  proved require every id in ids { roster.lines.tasks.has(id) }

  claim roster.lines.keeps_waits(old roster.lines, now)
  claim has_raised(roster, old roster, ids)

  for done, id in ids {
    invariant has_raised(roster, old roster, ids[..done])

    task = roster.lines.tasks[id]
    roster.put(id, task.state, 0, task.ticket, now)
  }
}

// Forgets the time that these tasks have used.
fn forget(edit used: Map<TaskId, Duration>, ids: [TaskId]) {
  claim every id: TaskId {
    used.get(id) == if ids.has(id) { none } else { (old used).get(id) }
  }

  for id in ids { used.swap_remove(id) }
}
