// Marks that lead a boost with a limit to the blocked and waiting tasks that it has to lift.
//
// Such a task is marked if it has used time, and so is each task ahead of it in its chain. A boost
// follows the marks back from the far ends of the chains that it lifts. So it never comes to a
// chain that it passes over, or to a crowd that has no time to forget. Ready and running tasks have
// no marks, since a boost finds those anyway.
//
// A task's marked waiters are in the order in which their waits began, so a boost can skip all of
// the lasting ones in a step.
//
// The queue calls `remove` before a task changes its state or leaves, and `update` once its state
// or time has changed. A boost with no limit needs no marks, so for its queue those do nothing.
import sorted { SortedMap }
import ./chains { ends_within, holder_of }
import ./lifts { Boost }
import ./lines { Task, TaskId }
import ./roster { holders_exist }
import ./tickets { Ticket }

// The mark on a wait. These sort by holder, and then by the waiter's ticket.
data Mark { holder: TaskId, ticket: Ticket, waiter: TaskId }

Mark is Ordered

pub type Marks {
  pub readonly are_kept: Bool,
  blocked: Set<TaskId> = Set(),
  waiters: SortedMap<Mark, ()> = SortedMap.new(),
}
  claim @waiters.is_valid()
  claim @are_kept or (@blocked.is_empty() and @waiters.entries().is_empty())

pub fn Marks.new(are_kept: Bool) -> Marks { Marks { are_kept } }

// Unmarks a task that's about to change its state or leave, which may leave a gap at that task.
//
// The waiters ahead of it keep their marks until they're lifted, or else each short wait on a long
// chain would walk all of it. A blocked holder doesn't, since a crowd of those would slow a boost.
pub fn Marks.remove(edit self, tasks: Map<TaskId, Task>, used: Map<TaskId, Duration>, id: TaskId) {
  proved require @fits(tasks)

  claim @are_right(tasks) and not @is_marked(id)
  claim every other: TaskId { other == id or not @is_gap(tasks, other) }
  claim every other, time in used {
    if other != id and time > 0s and (old self).covers(tasks, other) { @covers(tasks, other) }
  }

  if not @are_kept { return }
  match tasks.get(id)?.state {
    some(:blocked) => @blocked.swap_remove(id)
    some(:waiting_on(holder)) => {
      _ = @waiters.remove(Mark { holder, ticket: tasks[id].ticket, waiter: id })
      if not @is_needed(used, holder) { @blocked.swap_remove(holder) }
    }
    else => {}
  }
}

// Marks a task whose state or time has just changed, if it now needs that.
pub fn Marks.update(edit self, tasks: Map<TaskId, Task>, used: Map<TaskId, Duration>, id: TaskId) {
  proved require tasks.has(id) and holders_exist(tasks) and @are_right(tasks)
  proved require every other: TaskId { other == id or not @is_gap(tasks, other) }
  proved require every other, time in used { other == id or time <= 0s or @covers(tasks, other) }

  claim @is_complete(tasks, used)

  if not @are_kept or tasks[id].state is :ready | :running { return }
  if @is_needed(used, id) { @add(tasks, id) }
}

// Whether a task has to be marked while it's blocked or waiting.
fn Marks.is_needed(self, used: Map<TaskId, Duration>, id: TaskId) -> Bool {
  claim result == ((used.get(id) else 0s) > 0s or @has_marked_waiter(id))

  (used.get(id) else 0s) > 0s or @finds_marked_waiter(id)
}

// Marks a task, and its chain as far as the first task that's marked already.
pub fn Marks.add(edit self, tasks: Map<TaskId, Task>, id: TaskId) {
  proved require @are_kept and tasks.has(id) and holders_exist(tasks)

  claim if (old self).are_right(tasks) { @are_right(tasks) }
  claim every other: TaskId {
    if @is_gap(tasks, other) { other != id and (old self).is_gap(tasks, other) }
  }

  claim every other: TaskId {
    if other == id or (old self).covers(tasks, other) { @covers(tasks, other) }
  }

  var at = id
  spec var unmarked = SpecMap.of(tasks)
  while tasks[at].state is :waiting_on(holder) {
    invariant tasks.has(at)
    invariant if (old self).are_right(tasks) { @are_right(tasks) }
    invariant every other: TaskId {
      if @is_gap(tasks, other) { other == at or (old self).is_gap(tasks, other) }
    }

    invariant every other: TaskId {
      if other == id or (old self).covers(tasks, other) { other == at or @covers(tasks, other) }
    }

    invariant every other: TaskId { unmarked.has(other) or @covers(tasks, other) }
    decreases unmarked.size()

    if @waiters.put(Mark { holder, ticket: tasks[at].ticket, waiter: at }, ()) is not none {
      return
    }

    spec unmarked = unmarked.without(at)
    at = holder
  }

  if tasks[at].state is :blocked { @blocked.add(at) }
}

// Returns the blocked tasks that are marked, and unmarks them. Their waiters keep their marks.
pub fn Marks.take_blocked(edit self) -> List<TaskId> {
  claim every id: TaskId { result.has(id) == (old @blocked).has(id) }
  claim @blocked.is_empty()

  ids = @blocked.keys()
  @blocked = Set()
  ids
}

// Returns these tasks, and each marked waiter whose chain leads to one of them, and unmarks those
// waiters. It doesn't follow a wait whose ticket is before `since`.
pub fn Marks.collect(
  edit self,
  take ends: List<TaskId>,
  since: Ticket = tickets.first_ticket,
) -> List<TaskId> {
  claim (old self).leads_to_just(ends, since, result)
  claim every mark: Mark {
    @waiters.has(mark)
      == ((old @waiters).has(mark) and not (result.has(mark.holder) and mark.ticket >= since))
  }

  var found = ends, done = 0
  while done < found.size {
    invariant 0 <= done <= found.size
    invariant every id in found {
      (old ends).has(id) or (old self).waits_on_any(id, found, since)
    }

    invariant every mark: Mark {
      if @waiters.has(mark) {
        (old @waiters).has(mark) and not (found[..done].has(mark.holder) and mark.ticket >= since)
      } else if (old @waiters).has(mark) {
        found.has(mark.holder) and mark.ticket >= since and found.has(mark.waiter)
      }
    }

    decreases (@waiters.size, found.size - done)

    if @first_mark(found[done], since) is some(mark) {
      _ = @waiters.remove(mark)
      found.push(mark.waiter)
    } else {
      done += 1
    }
  }

  found
}

// Marks those of these tasks that a collection has left with marked waiters, so that a later boost
// can find those.
pub fn Marks.rejoin(edit self, tasks: Map<TaskId, Task>, ids: [TaskId]) {
  proved require holders_exist(tasks) and every id in ids { tasks.has(id) }
  proved require @are_kept and @are_right(tasks)
  proved require every id: TaskId { not @is_gap(tasks, id) or ids.has(id) }

  claim @fits(tasks)
  claim every id: TaskId { not (old self).covers(tasks, id) or @covers(tasks, id) }

  for done, id in ids {
    invariant every other: TaskId {
      if @is_gap(tasks, other) { ids.has(other) and not ids[..done].has(other) }
    }

    if @finds_marked_waiter(id) { @add(tasks, id) }
  }
}

fn Marks.finds_marked_waiter(self, holder: TaskId) -> Bool {
  claim result == @has_marked_waiter(holder)

  @first_mark(holder, tickets.first_ticket) is not none
}

// Returns the first mark of a wait on this task whose ticket is `since` or later.
fn Marks.first_mark(self, holder: TaskId, since: Ticket) -> Mark? {
  claim if result is some(mark) {
    mark.holder == holder and mark.ticket >= since and @waiters.has(mark)
  }

  claim every entry in @waiters.entries() {
    entry.key.holder != holder or entry.key.ticket < since or result is not none
  }

  var rest = @waiters.iter().at_least(Mark { holder, ticket: since, waiter: lines.lowest_id })
  mark = (try rest.next()).key
  if mark.holder == holder { mark } else { none }
}

// ## Terms for the claims

// Whether a task is marked, or couldn't be, because of its state or because no marks are kept.
pub spec fn Marks.covers(self, tasks: Map<TaskId, Task>, id: TaskId) -> Bool {
  not @are_kept or match tasks.get(id)?.state {
    some(:blocked) => @blocked.has(id)
    some(:waiting_on(holder)) => @waiters.has(Mark { holder, ticket: tasks[id].ticket, waiter: id })
    else => true
  }
}

pub spec fn Marks.is_marked(self, id: TaskId) -> Bool {
  @blocked.has(id) or any entry in @waiters.entries() { entry.key.waiter == id }
}

pub spec fn Marks.has_marked_waiter(self, id: TaskId) -> Bool {
  any entry in @waiters.entries() { entry.key.holder == id }
}

// Whether the marks are right, and run on to the end of each chain.
pub spec fn Marks.fits(self, tasks: Map<TaskId, Task>) -> Bool {
  @are_right(tasks) and every id: TaskId { not @is_gap(tasks, id) }
}

// Whether a task has a marked waiter, but lacks a mark of its own.
pub spec fn Marks.is_gap(self, tasks: Map<TaskId, Task>, id: TaskId) -> Bool {
  @has_marked_waiter(id) and not @covers(tasks, id)
}

// Whether each mark is right for its task's state and ticket.
pub spec fn Marks.are_right(self, tasks: Map<TaskId, Task>) -> Bool {
  (every id in @blocked { tasks.get(id)?.state == :blocked })
    and every entry in @waiters.entries() {
      holder_of(tasks, entry.key.waiter) == entry.key.holder
        and tasks.get(entry.key.waiter)?.ticket == entry.key.ticket
    }
}

// Whether they fit, and cover every task that has used time.
pub spec fn Marks.is_complete(self, tasks: Map<TaskId, Task>, used: Map<TaskId, Duration>) -> Bool {
  opaque
  @fits(tasks) and every id, time in used { time <= 0s or @covers(tasks, id) }
}

// Whether `found` has just these ends, and the marked waiters of its tasks whose tickets are
// `since` or later.
pub spec fn Marks.leads_to_just(self, ends: [TaskId], since: Ticket, found: [TaskId]) -> Bool {
  (every id in ends { found.has(id) })
    and (every entry in @waiters.entries() {
      if found.has(entry.key.holder) and entry.key.ticket >= since { found.has(entry.key.waiter) }
    })
    and every id in found { ends.has(id) or @waits_on_any(id, found, since) }
}

spec fn Marks.waits_on_any(self, id: TaskId, holders: [TaskId], since: Ticket) -> Bool {
  any entry in @waiters.entries() {
    holders.has(entry.key.holder) and entry.key.ticket >= since and entry.key.waiter == id
  }
}

// ## Lemmas

// A task that has no mark can change its state.
pub proof fn still_fit(
  marks: Marks,
  after: Map<TaskId, Task>,
  before: Map<TaskId, Task>,
  id: TaskId,
) {
  require marks.are_right(before), not marks.is_marked(id)
  require every other: TaskId { other == id or not marks.is_gap(before, other) }
  require every other: TaskId {
    other == id
      or (after.get(other)?.state == before.get(other)?.state
        and after.get(other)?.ticket == before.get(other)?.ticket)
  }

  claim marks.are_right(after)
  claim every other: TaskId { other == id or not marks.is_gap(after, other) }
  claim marks.has_marked_waiter(id) or marks.fits(after)
}

// From the picked tasks and the marked blocked ones, the marks lead to just the covered tasks that
// are lifted and whose chains don't end at the running task.
pub proof fn lead_from_picked_or_blocked(
  marks: Marks,
  boost: Boost,
  tasks: Map<TaskId, Task>,
  ends: [TaskId],
  found: [TaskId],
  id: TaskId,
  links: Int,
) {
  require marks.are_kept, marks.fits(tasks), ends_within(tasks, id, links)
  require marks.leads_to_just(ends, tickets.first_ticket, found)
  require every end: TaskId {
    ends.has(end)
      == (boost.lifts_end(tasks, end) and marks.covers(tasks, end) and boost.running != end)
  }

  require if boost.running is some(running) { tasks.get(running)?.state == :running }
  decreases max(links, 0)

  claim found.has(id)
    == (marks.covers(tasks, id) and boost.lifts(tasks, id) and not boost.ends_at_running(tasks, id))

  lifts.follows_holder(boost, tasks, id)  // A boost follows waits just as the marks do.
  if boost.running is some(running) { chains.reaches_by_holder(tasks, id, running) }
  if holder_of(tasks, id) is some(holder) {
    lead_from_picked_or_blocked(marks, boost, tasks, ends, found, holder, links - 1)
  }
}

// From the running task, the new waits' marks lead to just those whose chains do.
pub proof fn lead_from_running(
  marks: Marks,
  boost: Boost,
  tasks: Map<TaskId, Task>,
  running: TaskId,
  found: [TaskId],
  id: TaskId,
  links: Int,
) {
  require boost.running == running, tasks.get(running)?.state == :running
  require marks.are_kept, marks.fits(tasks), ends_within(tasks, id, links)
  require marks.leads_to_just([running], boost.first_since_boost, found)
  decreases max(links, 0)

  claim found.has(id)
    == (marks.covers(tasks, id) and boost.lifts(tasks, id) and boost.ends_at_running(tasks, id))

  lifts.follows_holder(boost, tasks, id)
  chains.reaches_by_holder(tasks, id, running)
  if holder_of(tasks, id) is some(holder) {
    lead_from_running(marks, boost, tasks, running, found, holder, links - 1)
  }
}
