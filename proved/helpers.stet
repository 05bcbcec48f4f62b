// The terms, steps and lemmas that the laws use, under the same headings as the laws.
part of proved

// ## For laws under several headings

fn boost_has_come(queue: Queue, since: Duration) -> Bool {
  claim result == queue.has_boosted_since(since)

  queue.now / queue.policy.boost_period != since / queue.policy.boost_period
}

// Whether a task's time has grown by just this much, if the task is still there.
spec fn has_paid(after: Queue, before: Queue, id: TaskId, micros: Int) -> Bool {
  after.status(id) is none
    or (after.status(id) is some(task)
      and before.status(id) is some(earlier)
      and task.used.micros() == earlier.used.micros() + micros)
}

// Whether a turn is at a task's own level, and fits in what's left of its allowance there.
spec fn can_afford(queue: Queue, id: TaskId, turn: Turn) -> Bool {
  queue.status(id) is some(task)
    and task.own_level == turn.level
    and if turn.level < queue.policy.upper_levels.size {
      task.used.micros() + turn.slice.micros() <= queue.policy.time_to_reach(turn.level + 1)
    }
}

// If a call ended a turn that this task took or was the lender of, returns the length that it
// reported.
fn bill_for(id: TaskId, call: Call, before: Run?, after: Run?) -> Duration {
  is_billed = before is some(run) and (run.task == id or run.lender == id)
  if is_billed and after is none and call is :report(length, _) { length } else { 0s }
}

// Whether a turn is out, and a boost has come since it began.
spec fn turn_spans_boost(queue: Queue) -> Bool {
  queue.run is some(run) and queue.has_boosted_since(run.started)
}

// ## Time and levels

// A part of a run: the length that's reported, and how far the clock is advanced before that.
pub data Part { length: Duration, advanced: Duration = 0s }

// The time that a task has used, after a run that was whole and after one that was split.
pub data Charges { whole: Duration, split: Duration }

// Returns the task that ran, if any was ready.
fn take_turn(edit queue: Queue, part: Part, outcome: Outcome) -> TaskId? {
  claim if succeeds and result is some(task) {
    part.length >= 0s
      and queue.now.micros() == (old queue.now).micros() + max(part.length, part.advanced).micros()
      and is_charged(queue, old queue, task, part.length)
  }

  turn = try queue.next()
  queue.advance(part.advanced)
  queue.report(part.length, outcome)
  turn.task
}

fn wake_after(edit queue: Queue, gap: Duration, task: TaskId) {
  claim if succeeds {
    gap >= 0s
      and queue.now.micros() == (old queue.now).micros() + gap.micros()
      and (is_charged(queue, old queue, task, 0s) or is_passed_over(queue, old queue, task))
  }

  queue.advance(gap)
  queue.wake(task)
}

// Whether a boost has come, and left a task's time as it was.
spec fn is_passed_over(after: Queue, before: Queue, id: TaskId) -> Bool {
  after.last_boost_micros() > before.now.micros() and has_paid(after, before, id, 0)
}

// Whether a task has been charged for a run from `before.now`, less what a boost has forgotten.
spec fn is_charged(after: Queue, before: Queue, id: TaskId, length: Duration) -> Bool {
  boost = after.last_boost_micros()
  (boost == before.last_boost_micros() or boost > before.now.micros())
    and if after.status(id) is some(task) {
      before.status(id) is some(earlier)
        and task.used.micros()
          == if boost > before.now.micros() {
            max(0, before.now.micros() + length.micros() - boost)
          } else {
            earlier.used.micros() + length.micros()
          }
    }
}

// ## Boosts

spec fn is_held_back(queue: Queue, id: TaskId) -> Bool {
  queue.policy.boost_limit is not none
    and queue.has_lasting_wait(id)
    and queue.run is some(run)
    and queue.leads_to(id, run.task)
}

// Whether a task has used no less time than it had, if it's still there.
spec fn has_kept_time(after: Queue, before: Queue, id: TaskId) -> Bool {
  opaque
  after.status(id) is none
    or (after.status(id) is some(task)
      and before.status(id) is some(earlier)
      and task.used >= earlier.used)
}

// A ready task's ticket, or the one that the running task would get back. That has none if
// nothing can outrank it.
spec fn ticket_of(queue: Queue, id: TaskId) -> Ticket? {
  if queue.run is some(run) and run.task == id {
    if run.level == 0 and queue.status(id)?.used == 0s { none } else { run.ticket }
  } else {
    queue.ticket(id)
  }
}

// Whether the second task is ready, and the first has an earlier ticket or may get one back.
spec fn is_in_front(queue: Queue, first: TaskId, second: TaskId) -> Bool {
  ticket_of(queue, first) is some(earlier)
    and queue.ticket(second) is some(later)
    and (earlier, first) < (later, second)
}

// The number of tasks that are in front of this one.
pub spec fn count_in_front(queue: Queue, id: TaskId) -> Int {
  opaque
  queue.roster.lines.tasks.entry_list().count(entry => is_in_front(queue, entry.key, id))
}

// Whether each task that's in front of this one was before.
pub spec fn has_lost_no_ground(after: Queue, before: Queue, id: TaskId) -> Bool {
  opaque
  every other: TaskId {
    not is_in_front(after, other, id) or is_in_front(before, other, id)
  }
}

// Whether a task is ready at the top level, and nothing can move it from there.
spec fn stays_at_top(queue: Queue, id: TaskId) -> Bool {
  queue.ticket(id) is not none and queue.status(id)?.used == 0s and queue.lender() != id
}

// Whether a task is at the front of the top level, and nothing can move it from there.
spec fn goes_next(queue: Queue, id: TaskId) -> Bool {
  stays_at_top(queue, id) and every other: TaskId { not is_in_front(queue, other, id) }
}

fn would_pick(queue: Queue, id: TaskId) -> Bool {
  claim result == queue.boost_picks(id)

  limit = queue.policy.boost_limit else return queue.status(id)?.state == :ready
  queue.roster.lines.longest_ready(limit).has(id)
}

// If no task has come in front of this one, and one that was there has left, it has moved up.
proof fn moves_up(after: Queue, before: Queue, id: TaskId, left: TaskId) {
  require has_lost_no_ground(after, before, id)

  claim count_in_front(after, id) <= count_in_front(before, id)
  claim if is_in_front(before, left, id) and not is_in_front(after, left, id) {
    count_in_front(after, id) < count_in_front(before, id)
  }

  order.counts_no_more(
    after.roster.lines.tasks,
    before.roster.lines.tasks,
    (other, _) => is_in_front(after, other, id),
    (other, _) => is_in_front(after, other, id),
  )
}

// ## Waits and loans

// Goes back along the waiters at one level. This ends, since each is a link further from the end of
// its chain than the last.
proof fn find_lender(queue: Queue, goal: TaskId, at: TaskId, depth: Int) {
  require queue.leads_to(at, goal), depth >= 0
  require not chains.ends_within(queue.roster.lines.tasks, at, depth - 1)
  decreases max(0, queue.roster.chain_limit.count + 1 - depth)

  claim if queue.status(at) is some(task) {
    any lender: TaskId {
      queue.status(lender)?.own_level == task.level and queue.leads_to(lender, goal)
    }
  }

  tasks = queue.roster.lines.tasks
  if depth > queue.roster.chain_limit.count {
    chains.ends_within_more(tasks, at, queue.roster.chain_limit.count, depth - 1)
  } else if tasks.get(at) is some(task) and task.level != task.own_level {
    prove every id, waiter in tasks {
      if waiter.state == :waiting_on(at) and waiter.level == task.level {
        any lender: TaskId {
          queue.status(lender)?.own_level == task.level and queue.leads_to(lender, goal)
        }
      }
    } by {
      chains.reaches_by_holder(tasks, id, goal)
      find_lender(queue, goal, id, depth + 1)
    }
  }
}
