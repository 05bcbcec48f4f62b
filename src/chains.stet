// What the claims say about chains of waits, in which each task waits on the next, its holder.
// Nothing here is built.
import ./lines { Task, TaskId, is_at_or_behind }

// A number of waits, of any size.
pub spec data Links { count: Int }

pub spec fn holder_of(tasks: Map<TaskId, Task>, id: TaskId) -> TaskId? {
  if tasks.get(id) is some(task) and task.state is :waiting_on(holder) { holder } else { none }
}

// Whether the chain from a task comes to one that isn't waiting, in at most this many links.
pub spec fn ends_within(tasks: Map<TaskId, Task>, id: TaskId, links: Int) -> Bool {
  decreases max(links, 0)

  holder = holder_of(tasks, id) else return links >= 0
  links > 0 and ends_within(tasks, holder, links - 1)
}

// A circle has no end, so this rules one out.
pub spec fn all_end_within(tasks: Map<TaskId, Task>, links: Int) -> Bool {
  links >= 0 and every id: TaskId { ends_within(tasks, id, links) }
}

pub spec fn reaches_within(
  tasks: Map<TaskId, Task>,
  start: TaskId,
  goal: TaskId,
  links: Int,
) -> Bool {
  decreases max(links, 0)

  if start == goal { return true }
  holder = holder_of(tasks, start) else return false
  links > 0 and reaches_within(tasks, holder, goal, links - 1)
}

// Whether `start` is `goal`, or waits on it through any number of others.
pub spec fn reaches(tasks: Map<TaskId, Task>, start: TaskId, goal: TaskId) -> Bool {
  opaque
  any links: Links { reaches_within(tasks, start, goal, links.count) }
}

// Whether a holder is on a loan, and this is its earliest waiter at the lent level.
pub spec fn is_first_to_lend(tasks: Map<TaskId, Task>, id: TaskId, holder: TaskId) -> Bool {
  tasks.get(id) is some(waiter)
    and tasks.get(holder) is some(borrower)
    and waiter.level == borrower.level
    and borrower.level < borrower.own_level
    and every _, other in tasks {
      if other.state == :waiting_on(holder) and other.level == waiter.level {
        waiter.ticket <= other.ticket
      }
    }
}

// Whether a chain of this many links leads from `start` to `goal`, in which each task is the first
// to lend to the next.
pub spec fn lends_first(tasks: Map<TaskId, Task>, start: TaskId, goal: TaskId, links: Int) -> Bool {
  decreases max(links, 0)

  if links <= 0 { return start == goal }
  holder = holder_of(tasks, start) else return false
  is_first_to_lend(tasks, start, holder) and lends_first(tasks, holder, goal, links - 1)
}

// Whether a task's level is `source`'s own, and comes to it by such a chain, which may have no
// links.
pub spec fn owes_level_to(tasks: Map<TaskId, Task>, id: TaskId, source: TaskId) -> Bool {
  tasks.get(source)?.own_level == tasks.get(id)?.level
    and reaches(tasks, source, id)
    and any links: Links { lends_first(tasks, source, id, links.count) }
}

pub spec fn has_no_new_wait(after: Map<TaskId, Task>, before: Map<TaskId, Task>) -> Bool {
  every id: TaskId {
    holder_of(after, id) is none or holder_of(after, id) == holder_of(before, id)
  }
}

proof fn reaches_by(tasks: Map<TaskId, Task>, start: TaskId, goal: TaskId, links: Links) {
  require reaches_within(tasks, start, goal, links.count)

  claim reaches(tasks, start, goal)
}

pub proof fn reaches_by_holder(tasks: Map<TaskId, Task>, start: TaskId, goal: TaskId) {
  claim reaches(tasks, start, goal)
    == (start == goal or (holder_of(tasks, start) is some(holder) and reaches(tasks, holder, goal)))

  if start == goal {
    reaches_by(tasks, start, goal, Links { count: 0 })
  } else if holder_of(tasks, start) is some(holder) {
    prove every links: Links {
      if reaches_within(tasks, start, goal, links.count) { reaches(tasks, holder, goal) }
    } by {
      reaches_by(tasks, holder, goal, Links { count: links.count - 1 })
    }

    prove every links: Links {
      if reaches_within(tasks, holder, goal, links.count) { reaches(tasks, start, goal) }
    } by {
      reaches_by(tasks, start, goal, Links { count: max(links.count, 0) + 1 })
    }
  }
}

// A task can only be reached from another through one of its waiters.
pub proof fn reaches_by_waiter(tasks: Map<TaskId, Task>, start: TaskId, goal: TaskId, links: Int) {
  require ends_within(tasks, start, links)
  decreases max(links, 0)

  claim if start != goal and reaches(tasks, start, goal) {
    any waiter: TaskId {
      holder_of(tasks, waiter) == goal and reaches(tasks, start, waiter)
    }
  }

  prove every id: TaskId {
    reaches(tasks, start, id)
      == (start == id or (holder_of(tasks, start) is some(holder) and reaches(tasks, holder, id)))
  } by {
    reaches_by_holder(tasks, start, id)
  }

  if holder_of(tasks, start) is some(holder) { reaches_by_waiter(tasks, holder, goal, links - 1) }
}

// Whether `start` reaches this waiter, or one that's behind it in the same line.
pub spec fn reaches_line(tasks: Map<TaskId, Task>, start: TaskId, front: TaskId) -> Bool {
  any waiter: TaskId {
    is_at_or_behind(tasks, waiter, front) and reaches(tasks, start, waiter)
  }
}

// Ending waits doesn't join two tasks.
pub proof fn stays_apart(
  after: Map<TaskId, Task>,
  before: Map<TaskId, Task>,
  start: TaskId,
  goal: TaskId,
  links: Int,
) {
  require has_no_new_wait(after, before),
    ends_within(before, start, links),
    not reaches(before, start, goal)
  decreases max(links, 0)

  claim not reaches(after, start, goal)

  reaches_by_holder(before, start, goal)
  if holder_of(after, start) is some(holder) { stays_apart(after, before, holder, goal, links - 1) }
}

// Nor does it lengthen a chain.
pub proof fn chains_stay_short(after: Map<TaskId, Task>, before: Map<TaskId, Task>, links: Int) {
  require has_no_new_wait(after, before), all_end_within(before, links)

  claim all_end_within(after, links)

  prove every id: TaskId { ends_within(after, id, links) } by {
    chain_stays_short(after, before, id, links)
  }
}

proof fn chain_stays_short(
  after: Map<TaskId, Task>,
  before: Map<TaskId, Task>,
  id: TaskId,
  links: Int,
) {
  require has_no_new_wait(after, before), ends_within(before, id, links)
  decreases max(links, 0)

  claim ends_within(after, id, links)

  if holder_of(after, id) is some(holder) { chain_stays_short(after, before, holder, links - 1) }
}

pub spec fn differs_only_at(
  after: Map<TaskId, Task>,
  before: Map<TaskId, Task>,
  waiter: TaskId,
) -> Bool {
  every id: TaskId {
    id == waiter or holder_of(after, id) == holder_of(before, id)
  }
}

// A new wait that closes no circle joins two chains that end, so the longer one ends too.
pub proof fn joined_chains_end(
  after: Map<TaskId, Task>,
  before: Map<TaskId, Task>,
  waiter: TaskId,
  holder: TaskId,
  links: Int,
) {
  require differs_only_at(after, before, waiter), holder_of(after, waiter) == holder
  require all_end_within(before, links), not reaches(before, holder, waiter)

  claim all_end_within(after, 2 * links + 1)

  other_chain_stands(after, before, waiter, holder, links)

  // The holder's chain is as it was, and the waiter's is one link longer than that.
  prove ends_within(after, waiter, links + 1)
  prove every id: TaskId { ends_within(after, id, 2 * links + 1) } by {
    joined_chain_ends(after, before, waiter, links + 1, id, links)
  }
}

proof fn other_chain_stands(
  after: Map<TaskId, Task>,
  before: Map<TaskId, Task>,
  waiter: TaskId,
  id: TaskId,
  links: Int,
) {
  require differs_only_at(after, before, waiter),
    ends_within(before, id, links),
    not reaches(before, id, waiter)
  decreases max(links, 0)

  claim ends_within(after, id, links)

  reaches_by_holder(before, id, waiter)
  if holder_of(before, id) is some(holder) {
    other_chain_stands(after, before, waiter, holder, links - 1)
  }
}

proof fn joined_chain_ends(
  after: Map<TaskId, Task>,
  before: Map<TaskId, Task>,
  waiter: TaskId,
  rest: Int,
  id: TaskId,
  links: Int,
) {
  require differs_only_at(after, before, waiter),
    ends_within(after, waiter, rest),
    ends_within(before, id, links)
  decreases max(links, 0)

  claim ends_within(after, id, links + rest)

  if id == waiter {
    ends_within_more(after, id, rest, links + rest)
  } else if holder_of(before, id) is some(holder) {
    joined_chain_ends(after, before, waiter, rest, holder, links - 1)
  }
}

pub proof fn ends_within_more(tasks: Map<TaskId, Task>, id: TaskId, links: Int, more: Int) {
  require ends_within(tasks, id, links), links <= more
  decreases max(links, 0)

  claim ends_within(tasks, id, more)

  if holder_of(tasks, id) is some(holder) { ends_within_more(tasks, holder, links - 1, more - 1) }
}

// If its holder led back to a task, the task's chain would be shorter than itself.
pub proof fn is_in_no_circle(tasks: Map<TaskId, Task>, id: TaskId, links: Int) {
  require ends_within(tasks, id, links)
  decreases max(links, 0)

  claim if holder_of(tasks, id) is some(holder) { not reaches(tasks, holder, id) }

  if holder_of(tasks, id) is some(holder) and reaches(tasks, holder, id) {
    rest_of_chain_ends(tasks, holder, id, links - 1)
    is_in_no_circle(tasks, id, links - 1)
  }
}

proof fn rest_of_chain_ends(tasks: Map<TaskId, Task>, start: TaskId, goal: TaskId, links: Int) {
  require ends_within(tasks, start, links), reaches(tasks, start, goal)
  decreases max(links, 0)

  claim ends_within(tasks, goal, links)

  if start != goal and holder_of(tasks, start) is some(holder) {
    rest_of_chain_ends(tasks, holder, goal, links - 1)
    ends_within_more(tasks, goal, links - 1, links)
  }
}
