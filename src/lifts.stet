// What the claims say about the tasks that a boost with a limit lifts. Nothing here is built.
import ./chains { all_end_within, ends_within, holder_of, reaches }
import ./lines { Task, TaskId }
import ./order { is_among_first }
import ./roster { is_settled }
import ./tickets { Ticket }

pub spec data Boost {
  limit: Int,
  running: TaskId?,
  first_since_boost: Ticket,  // The waits that have earlier tickets are lasting.
}

pub spec fn Boost.ends_at_running(self, tasks: Map<TaskId, Task>, id: TaskId) -> Bool {
  @running is some(running) and reaches(tasks, id, running)
}

// Whether a task's wait is lasting, and its chain ends at the running task.
pub spec fn Boost.stops_at(self, tasks: Map<TaskId, Task>, id: TaskId) -> Bool {
  tasks.get(id) is some(task)
    and task.state is :waiting_on(_)
    and task.ticket < @first_since_boost
    and @ends_at_running(tasks, id)
}

// Whether a task is lifted in its own right, and not for the one that it waits on.
pub spec fn Boost.lifts_end(self, tasks: Map<TaskId, Task>, id: TaskId) -> Bool {
  match tasks.get(id)?.state {
    some(:ready) => is_among_first(tasks, @limit, id)
    some(:running) => @running == id
    some(:blocked) => true
    some(:waiting_on(_)) | none => false
  }
}

pub spec fn Boost.lifts(self, tasks: Map<TaskId, Task>, id: TaskId) -> Bool {
  opaque
  (any end: TaskId { reaches(tasks, id, end) and @lifts_end(tasks, end) })
    and not any link: TaskId { reaches(tasks, id, link) and @stops_at(tasks, link) }
}

// A waiter is lifted just if its holder is, unless the boost stops at its wait.
pub proof fn follows_holder(boost: Boost, tasks: Map<TaskId, Task>, id: TaskId) {
  claim boost.lifts(tasks, id) == match holder_of(tasks, id) {
    some(holder) => boost.lifts(tasks, holder) and not boost.stops_at(tasks, id)
    none => boost.lifts_end(tasks, id)
  }

  prove every end: TaskId {
    reaches(tasks, id, end)
      == (id == end or (holder_of(tasks, id) is some(holder) and reaches(tasks, holder, end)))
  } by {
    chains.reaches_by_holder(tasks, id, end)
  }
}

// So a task that's passed over gets no new loan, since its waiters are passed over too. This goes
// back along them, and ends since each is a link further from the end of its chain.
pub proof fn level_stands(
  boost: Boost,
  after: Map<TaskId, Task>,
  before: Map<TaskId, Task>,
  id: TaskId,
  depth: Int,
  links: Int,
) {
  require every other: TaskId {
    after.get(other)?.state == before.get(other)?.state
      and (boost.lifts(before, other)
        or after.get(other)?.own_level == before.get(other)?.own_level)
  }

  require every other, _ in after { is_settled(after, other) }
  require every other, _ in before { is_settled(before, other) }
  require all_end_within(before, links), depth >= 0, not ends_within(before, id, depth - 1)
  require not boost.lifts(before, id)
  decreases max(0, links + 1 - depth)

  claim after.get(id)?.level == before.get(id)?.level

  if depth > links {
    chains.ends_within_more(before, id, links, depth - 1)
  } else {
    prove every waiter: TaskId {
      if holder_of(before, waiter) == id { after.get(waiter)?.level == before.get(waiter)?.level }
    } by {
      follows_holder(boost, before, waiter)  // So the waiter is passed over too.
      level_stands(boost, after, before, waiter, depth + 1, links)
    }
  }
}
