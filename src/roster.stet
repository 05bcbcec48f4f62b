// Keeps each task at the highest of its own level and the levels of those that wait on it.
import ./chains { Links, all_end_within, holder_of, reaches }
import ./lines { Lines, State, Task, TaskId }
import ./tickets { Ticket }

pub type Roster {
  pub readonly lines: Lines,
  // No chain of waits is longer than this, so none is a circle.
  pub readonly chain_limit: ProofOnly<Links> = proof_only(Links { count: 0 }),
}
  claim all_end_within(@lines.tasks, @chain_limit.count)
  claim every id, _ in @lines.tasks { is_settled(@lines.tasks, id) }
  claim holders_exist(@lines.tasks)

pub fn Roster.new(level_count: Size) -> Roster {
  claim result.lines.tasks.is_empty() and result.lines.is_unused(level_count)

  Roster { lines: Lines.new(level_count) }
}

pub fn Roster.get(self, id: TaskId) -> Task? { try @lines.tasks.get(id) }

// Adds or changes a task, and starts, changes or ends the loan that it makes.
pub fn Roster.put(
  edit self,
  id: TaskId,
  state: State,
  own_level: Size,
  ticket: Ticket,
  now: Duration,
) {
  proved require own_level < @lines.level_count()
  proved require if state is :waiting_on(holder) { @lines.tasks.has(holder) }
  proved require if state is :waiting_on(holder) {
    holder_of(@lines.tasks, id) == holder or not reaches(@lines.tasks, holder, id)
  }

  claim @get(id) is some(task)
    and task.state == state
    and task.own_level == own_level
    and task.ticket == ticket
  claim every other: TaskId {
    other == id or is_same_but_for_loans(@get(other), (old self).get(other))
  }

  claim @lines.keeps_waits(old @lines, now)

  before = @get(id)
  level = level_with_loans(@lines, id, own_level)
  @lines.put(id, Task { state, own_level, level, ticket }, now)

  proof if state is :waiting_on(holder) and before?.state != state {
    chains.joined_chains_end(@lines.tasks, old @lines.tasks, id, holder, @chain_limit.count)
  } else {
    chains.chains_stay_short(@lines.tasks, old @lines.tasks, @chain_limit.count)
  }

  @chain_limit = proof_only(
    if state is :waiting_on(_) and before?.state != state {
      Links { count: 2 * @chain_limit.count + 1 }
    } else {
      @chain_limit
    }
  )

  // Only the task's old and new holders can be at the wrong level now.
  prove every other: TaskId {
    if before?.state != :waiting_on(other) and state != :waiting_on(other) {
      is_settled(@lines.tasks, other)
    }
  } by {
    cases other == id
  }

  if before?.state is some(:waiting_on(holder)) { settle(edit @lines, holder, now, @chain_limit) }
  if state is :waiting_on(holder) { settle(edit @lines, holder, now, @chain_limit) }
}

// Removes a task that has no waiters, and ends the loan that it makes.
pub fn Roster.remove(edit self, id: TaskId, now: Duration) {
  proved require every _, other in @lines.tasks { other.state != :waiting_on(id) }

  claim @get(id) is none
  claim every other: TaskId {
    other == id or is_same_but_for_loans(@get(other), (old self).get(other))
  }

  claim @lines.keeps_waits(old @lines, now)

  task = @get(id) else return
  @lines.remove(id, now)
  proof chains.chains_stay_short(@lines.tasks, old @lines.tasks, @chain_limit.count)
  if task.state is :waiting_on(holder) { settle(edit @lines, holder, now, @chain_limit) }
}

// Whether `start` is `goal`, or waits on it through any number of others.
//
// It searches from both ends, a step at a time, and stops when either search runs out. So a few
// tasks can join a long chain cheaply, and so can a crowd join a short one.
pub fn Roster.leads_to(self, start: TaskId, goal: TaskId) -> Bool {
  claim result == reaches(@lines.tasks, start, goal)

  var at = start

  // Tasks that lead to the goal. Each stands for the rest of its line too.
  var unvisited = List<TaskId>()
  if @lines.first_waiter(goal) is some(first) { unvisited.push(first) }

  proof chains.reaches_by_waiter(@lines.tasks, start, goal, @chain_limit.count)
  spec var links_left = @chain_limit.count
  while at != goal {
    invariant reaches(@lines.tasks, at, goal) == reaches(@lines.tasks, start, goal)
    invariant every id in unvisited {
      holder_of(@lines.tasks, id) is some(its) and reaches(@lines.tasks, its, goal)
    }

    invariant if start != goal and reaches(@lines.tasks, start, goal) {
      any id in unvisited { chains.reaches_line(@lines.tasks, start, id) }
    }

    invariant start != goal or at == goal
    invariant chains.ends_within(@lines.tasks, at, links_left)
    decreases links_left

    waiter = unvisited.pop() else return false
    proof chains.reaches_by_holder(@lines.tasks, waiter, goal)
    if waiter == start { return true }
    proof chains.reaches_by_waiter(@lines.tasks, start, waiter, @chain_limit.count)
    if @lines.next_waiter(waiter) is some(next) { unvisited.push(next) }
    if @lines.first_waiter(waiter) is some(first) { unvisited.push(first) }

    proof chains.reaches_by_holder(@lines.tasks, at, goal)
    some(:waiting_on(holder)) = @get(at)?.state else return false
    at = holder
    spec links_left -= 1
  }

  true
}

// Returns the task that has earned this one's level: the task itself, or else its lender. A line of
// waiters is in order of level and then of ticket, so this visits only the first in each.
pub fn Roster.source_of_level(self, id: TaskId) -> TaskId {
  proved require @lines.tasks.has(id)

  claim chains.owes_level_to(@lines.tasks, id, result)
  claim (result == id) == (@get(id)?.level == @get(id)?.own_level)

  var at = id
  spec var links = Links { count: 0 }
  loop {
    invariant @lines.tasks.has(at) and @get(at)?.level == @get(id)?.level
    invariant at == id or @get(id)?.level != @get(id)?.own_level
    invariant links.count >= 0 and chains.lends_first(@lines.tasks, at, id, links.count)
    invariant reaches(@lines.tasks, at, id)
    invariant not chains.ends_within(@lines.tasks, at, links.count - 1)
    decreases @chain_limit.count + 1 - links.count

    proof if links.count > @chain_limit.count {
      chains.ends_within_more(@lines.tasks, at, @chain_limit.count, links.count - 1)
    }

    task = @lines.tasks[at]
    if task.level == task.own_level { return at }
    at = @lines.first_waiter(at) else never
    proof chains.reaches_by_holder(@lines.tasks, at, id)
    spec links = Links { count: links.count + 1 }
  }
}

fn level_with_loans(lines: Lines, id: TaskId, own_level: Size) -> Size {
  claim is_level_with_loans(lines.tasks, id, own_level, result)

  waiter = lines.first_waiter(id) else return own_level
  min(own_level, lines.tasks[waiter].level)
}

// Works out a task's level again after its waiters have changed, and passes any change along the
// chain of tasks that it waits on.
fn settle(edit lines: Lines, id: TaskId, now: Duration, chain_limit: ProofOnly<Links>) {
  proved require lines.tasks.has(id) and holders_exist(lines.tasks)
  proved require all_end_within(lines.tasks, chain_limit.count)

  claim all_end_within(lines.tasks, chain_limit.count)
  claim is_settled(lines.tasks, id)
  claim every other: TaskId {
    if is_settled(old lines.tasks, other) { is_settled(lines.tasks, other) }
  }

  claim every other: TaskId {
    is_same_but_for_loans(lines.tasks.get(other), (old lines.tasks).get(other))
  }

  claim lines.keeps_waits(old lines, now)

  var at = id
  spec var links_left = chain_limit.count
  loop {
    invariant lines.tasks.has(at)
    invariant all_end_within(lines.tasks, chain_limit.count)
    invariant lines.keeps_waits(old lines, now)
    invariant chains.ends_within(old lines.tasks, at, links_left)
    decreases links_left
    invariant every other: TaskId {
      is_same_but_for_loans(lines.tasks.get(other), (old lines.tasks).get(other))
    }

    invariant every other: TaskId {
      if other != at and (other == id or is_settled(old lines.tasks, other)) {
        is_settled(lines.tasks, other)
      }
    }

    task = lines.tasks[at]
    level = level_with_loans(lines, at, task.own_level)
    if level == task.level { return }
    lines.put(at, Task { ..task, level }, now)
    proof chains.chains_stay_short(lines.tasks, old lines.tasks, chain_limit.count)
    :waiting_on(holder) = task.state else return
    at = holder
    spec links_left -= 1
  }
}

// A task is no lower than its own level or than any of its waiters, and it's only above its own
// level if a waiter is there now.
pub spec fn is_level_with_loans(
  tasks: Map<TaskId, Task>,
  id: TaskId,
  own_level: Int,
  level: Int,
) -> Bool {
  level <= own_level
    and (every _, waiter in tasks {
      if waiter.state == :waiting_on(id) { level <= waiter.level }
    })
    and (level == own_level
      or any _, waiter in tasks { waiter.state == :waiting_on(id) and waiter.level == level })
}

pub spec fn is_settled(tasks: Map<TaskId, Task>, id: TaskId) -> Bool {
  if tasks.get(id) is some(task) {
    is_level_with_loans(tasks, id, task.own_level, task.level)
  } else {
    true
  }
}

pub spec fn holders_exist(tasks: Map<TaskId, Task>) -> Bool {
  every _, task in tasks {
    if task.state is :waiting_on(holder) { tasks.has(holder) }
  }
}

pub spec fn is_same_but_for_loans(after: Task?, before: Task?) -> Bool {
  after?.state == before?.state
    and after?.own_level == before?.own_level
    and after?.ticket == before?.ticket
}
