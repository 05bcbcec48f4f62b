// Marks that lead a boost with a limit to the blocked and waiting tasks that it has to lift.
//
// Such a task is marked if it has used time, and so is each task ahead of it in its chain. A boost
// follows the marks back from the far ends of the chains that it lifts. So it never comes to a
// chain that it passes over, or to a crowd that has no time to forget. Ready and running tasks have
// no marks, since a boost finds those anyway.
//
// A task's marked waiters are in the order in which their waits began, so a boost can skip all of
// the lasting ones in a step.
import sorted { SortedMap }
import ./chains { ends_within, holder_of }
import ./lifts { Boost }
import ./lines { Task, TaskId }
import ./roster { holders_exist }

pub type Marks {
  blocked: Set<TaskId> = Set(),
  // The keys are (holder, the waiter's ticket, waiter).
  waiters: SortedMap<(TaskId, Int, TaskId), ()> = SortedMap.new(),
}
  claim @waiters.is_valid()

pub fn Marks.new() -> Marks { Marks {} }

// Marks a task, and its chain as far as the first task that's marked already.
pub fn Marks.add(edit self, tasks: Map<TaskId, Task>, id: TaskId) {
  proved require tasks.has(id) and holders_exist(tasks)

  claim if (old self).are_right(tasks) { @are_right(tasks) }
  claim every other: TaskId {
    if @is_gap(tasks, other) { other != id and (old self).is_gap(tasks, other) }
  }

  claim every other: TaskId {
    if other == id or (old self).covers(tasks, other) { @covers(tasks, other) }
  }

  var at = id
  spec var unmarked = SpecMap.of(tasks)
  while tasks[at].state is :waiting_on(holder) {
    invariant tasks.has(at)
    invariant if (old self).are_right(tasks) { @are_right(tasks) }
    invariant every other: TaskId {
      if @is_gap(tasks, other) { other == at or (old self).is_gap(tasks, other) }
    }

    invariant every other: TaskId {
      if other == id or (old self).covers(tasks, other) { other == at or @covers(tasks, other) }
    }

    invariant every other: TaskId { unmarked.has(other) or @covers(tasks, other) }
    decreases unmarked.size()

    if @waiters.put((holder, tasks[at].ticket, at), ()) is not none { return }
    spec unmarked = unmarked.without(at)
    at = holder
  }

  if tasks[at].state is :blocked { @blocked.add(at) }
}

// Unmarks a task that's about to be woken or canceled.
//
// The waiters ahead of it keep their marks until they're lifted, or else each short wait on a long
// chain would walk all of it. A blocked holder doesn't, since a crowd of those would slow a boost.
pub fn Marks.remove(edit self, tasks: Map<TaskId, Task>, used: Map<TaskId, Duration>, id: TaskId) {
  proved require @fits(tasks)

  claim @fits_but_for(tasks, id) and not @is_marked(id)
  claim every other, time in used {
    if other != id and time > 0s and (old self).covers(tasks, other) { @covers(tasks, other) }
  }

  match tasks.get(id)?.state {
    some(:blocked) => @blocked.swap_remove(id)
    some(:waiting_on(holder)) => {
      _ = @waiters.remove((holder, tasks[id].ticket, id))
      if not @is_needed(used, holder) { @blocked.swap_remove(holder) }
    }
    else => {}
  }
}

// Whether a task has to be marked while it's blocked or waiting.
pub fn Marks.is_needed(self, used: Map<TaskId, Duration>, id: TaskId) -> Bool {
  claim result == ((used.get(id) else 0s) > 0s or @has_waiter(id))

  (used.get(id) else 0s) > 0s or @has_marked_waiter(id)
}

// Returns these tasks, and each marked one whose chain ends at one of them or at a blocked task.
// None of them is marked afterward. It doesn't follow a wait whose ticket is before `first_ticket`.
pub fn Marks.collect(edit self, ends: [TaskId], first_ticket: Size = 0) -> List<TaskId> {
  claim (old self).leads_to_just(ends, first_ticket, result)
  claim @blocked.is_empty()
  claim every link: (TaskId, Int, TaskId) {
    @waiters.has(link)
      == ((old @waiters).has(link) and not (result.has(link.0) and link.1 >= first_ticket))
  }

  var found = ends + @blocked.keys()
  @blocked = Set()
  var done = 0
  while done < found.size {
    invariant 0 <= done <= found.size
    invariant every id: TaskId {
      if ends.has(id) or (old @blocked).has(id) { found.has(id) }
    }

    invariant every id in found {
      ends.has(id) or (old @blocked).has(id) or (old self).waits_on_any(id, found, first_ticket)
    }

    invariant every link: (TaskId, Int, TaskId) {
      if @waiters.has(link) {
        (old @waiters).has(link) and not (found[..done].has(link.0) and link.1 >= first_ticket)
      } else if (old @waiters).has(link) {
        found.has(link.0) and link.1 >= first_ticket and found.has(link.2)
      }
    }

    decreases (@waiters.size, found.size - done)

    if @first_waiter(found[done], first_ticket) is some((ticket, waiter)) {
      _ = @waiters.remove((found[done], ticket, waiter))
      found.push(waiter)
    } else {
      done += 1
    }
  }

  found
}

// Marks those of these tasks that a collection has left with marked waiters, so that a later boost
// can find those.
pub fn Marks.rejoin(edit self, tasks: Map<TaskId, Task>, ids: [TaskId]) {
  proved require holders_exist(tasks) and every id in ids { tasks.has(id) }
  proved require @are_right(tasks)
  proved require every id: TaskId { not @is_gap(tasks, id) or ids.has(id) }

  claim @fits(tasks)
  claim every id: TaskId { not (old self).covers(tasks, id) or @covers(tasks, id) }

  for done, id in ids {
    invariant every other: TaskId {
      if @is_gap(tasks, other) { ids.has(other) and not ids[..done].has(other) }
    }

    if @has_marked_waiter(id) { @add(tasks, id) }
  }
}

fn Marks.has_marked_waiter(self, holder: TaskId) -> Bool {
  claim result == @has_waiter(holder)

  @first_waiter(holder, Int.min_value()) is not none
}

// Returns the ticket and id of a marked task that waits on this one, with `first_ticket` or later.
fn Marks.first_waiter(self, holder: TaskId, first_ticket: Int) -> (Int, TaskId)? {
  claim if result is some((ticket, waiter)) {
    ticket >= first_ticket and @waiters.has((holder, ticket, waiter))
  }

  claim every entry in @waiters.entries() {
    entry.key.0 != holder or entry.key.1 < first_ticket or result is not none
  }

  var rest = @waiters.iter().at_least((holder, first_ticket, TaskId(Int.min_value())))
  (found, ticket, waiter) = (try rest.next()).key
  if found == holder { (ticket, waiter) } else { none }
}

// Whether a task is marked, or is in a state that has no marks.
pub spec fn Marks.covers(self, tasks: Map<TaskId, Task>, id: TaskId) -> Bool {
  match tasks.get(id)?.state {
    some(:blocked) => @blocked.has(id)
    some(:waiting_on(holder)) => @waiters.has((holder, tasks[id].ticket, id))
    else => true
  }
}

pub spec fn Marks.is_marked(self, id: TaskId) -> Bool {
  @blocked.has(id) or any entry in @waiters.entries() { entry.key.2 == id }
}

pub spec fn Marks.has_no_blocked(self) -> Bool { @blocked.is_empty() }

pub spec fn Marks.has_waiter(self, id: TaskId) -> Bool {
  any entry in @waiters.entries() { entry.key.0 == id }
}

// Whether the marks are right, and run on to the end of each chain.
pub spec fn Marks.fits(self, tasks: Map<TaskId, Task>) -> Bool { @fits_but_for(tasks, none) }

// The same, though one task's mark may be missing.
pub spec fn Marks.fits_but_for(self, tasks: Map<TaskId, Task>, gap: TaskId?) -> Bool {
  @are_right(tasks)
    and every entry in @waiters.entries() { gap == entry.key.0 or @covers(tasks, entry.key.0) }
}

// Whether a task has a marked waiter, but lacks a mark of its own.
pub spec fn Marks.is_gap(self, tasks: Map<TaskId, Task>, id: TaskId) -> Bool {
  @has_waiter(id) and not @covers(tasks, id)
}

// Whether each mark is right for its task's state and ticket.
pub spec fn Marks.are_right(self, tasks: Map<TaskId, Task>) -> Bool {
  (every id in @blocked { tasks.get(id)?.state == :blocked })
    and every entry in @waiters.entries() {
      holder_of(tasks, entry.key.2) == entry.key.0 and tasks.get(entry.key.2)?.ticket == entry.key.1
    }
}

// Whether they fit, and cover every task that has used time.
pub spec fn Marks.is_complete(self, tasks: Map<TaskId, Task>, used: Map<TaskId, Duration>) -> Bool {
  opaque
  @fits(tasks) and every id, time in used { time <= 0s or @covers(tasks, id) }
}

// Whether `found` has just these ends, the marked blocked tasks, and the marked waiters of its
// tasks that have `first_ticket` or later.
pub spec fn Marks.leads_to_just(self, ends: [TaskId], first_ticket: Int, found: [TaskId]) -> Bool {
  (every id: TaskId {
    if ends.has(id) or @blocked.has(id) { found.has(id) }
  })
    and (every entry in @waiters.entries() {
      if found.has(entry.key.0) and entry.key.1 >= first_ticket { found.has(entry.key.2) }
    })
    and every id in found {
      ends.has(id) or @blocked.has(id) or @waits_on_any(id, found, first_ticket)
    }
}

spec fn Marks.waits_on_any(self, id: TaskId, holders: [TaskId], first_ticket: Int) -> Bool {
  any entry in @waiters.entries() {
    holders.has(entry.key.0) and entry.key.1 >= first_ticket and entry.key.2 == id
  }
}

// A task that has no mark can change its state.
pub proof fn still_fit(
  marks: Marks,
  after: Map<TaskId, Task>,
  before: Map<TaskId, Task>,
  id: TaskId,
) {
  require marks.fits_but_for(before, id), not marks.is_marked(id)
  require every other: TaskId {
    other == id
      or (after.get(other)?.state == before.get(other)?.state
        and after.get(other)?.ticket == before.get(other)?.ticket)
  }

  claim marks.fits_but_for(after, id)
  claim marks.has_waiter(id) or marks.fits(after)
}

// From the picked tasks, the marks lead to just the covered tasks that are lifted, apart from the
// running one's chains.
pub proof fn lead_to_lifted(
  marks: Marks,
  boost: Boost,
  tasks: Map<TaskId, Task>,
  ends: [TaskId],
  found: [TaskId],
  id: TaskId,
  links: Int,
) {
  require marks.fits(tasks), marks.leads_to_just(ends, 0, found), ends_within(tasks, id, links)
  require every end: TaskId {
    ends.has(end) == (boost.lifts_end(tasks, end) and tasks.get(end)?.state == :ready)
  }

  require if boost.running is some(running) { tasks.get(running)?.state == :running }
  decreases max(links, 0)

  claim found.has(id)
    == (marks.covers(tasks, id) and boost.lifts(tasks, id) and not boost.ends_at_running(tasks, id))

  lifts.follows_holder(boost, tasks, id)  // A boost follows waits just as the marks do.
  if boost.running is some(running) { chains.reaches_by_holder(tasks, id, running) }
  if holder_of(tasks, id) is some(holder) {
    lead_to_lifted(marks, boost, tasks, ends, found, holder, links - 1)
  }
}

// From the running task, the new waits' marks lead to just the rest of them.
pub proof fn lead_to_new_waiters(
  marks: Marks,
  boost: Boost,
  tasks: Map<TaskId, Task>,
  running: TaskId,
  found: [TaskId],
  id: TaskId,
  links: Int,
) {
  require boost.running == running, tasks.get(running)?.state == :running
  require marks.fits(tasks), marks.has_no_blocked(), ends_within(tasks, id, links)
  require marks.leads_to_just([running], boost.first_new_ticket, found)
  decreases max(links, 0)

  claim found.has(id)
    == (marks.covers(tasks, id) and boost.lifts(tasks, id) and boost.ends_at_running(tasks, id))

  lifts.follows_holder(boost, tasks, id)
  chains.reaches_by_holder(tasks, id, running)
  if holder_of(tasks, id) is some(holder) {
    lead_to_new_waiters(marks, boost, tasks, running, found, holder, links - 1)
  }
}
