// Keeps each task at the highest of its own level and the levels of those that wait on it.
import ./lines { Lines, State, Task, TaskId }

pub type Roster { pub readonly lines: Lines }
  claim every id, _ in @lines.tasks { is_settled(@lines.tasks, id) }
  claim holders_exist(@lines.tasks)

pub fn Roster.new(level_count: Size) -> Roster {
  claim result.lines.tasks.is_empty()

  Roster { lines: Lines.new(level_count) }
}

pub fn Roster.get(self, id: TaskId) -> Task? { try @lines.tasks.get(id) }

// Adds or changes a task, and starts, changes or ends the loan that it makes.
pub fn Roster.put(
  edit self,
  id: TaskId,
  state: State,
  own_level: Size,
  ticket: Int,
  now: Duration,
) {
  proved require if state is :waiting_on(holder) { @lines.tasks.has(holder) }

  claim @get(id) is some(task) and task.state == state and task.own_level == own_level
  claim every other: TaskId {
    other == id or is_same_but_for_loans(@get(other), (old self).get(other))
  }

  before = @get(id)
  level = level_with_loans(@lines, id, own_level)
  @lines.put(id, Task { state, own_level, level, ticket }, now)

  // Only the task's old and new holders can be at the wrong level now.
  prove every other: TaskId {
    if before?.state != :waiting_on(other) and state != :waiting_on(other) {
      is_settled(@lines.tasks, other)
    }
  } by {
    cases other == id
  }

  if before?.state is some(:waiting_on(holder)) { settle(edit @lines, holder, now) }
  if state is :waiting_on(holder) { settle(edit @lines, holder, now) }
}

// Removes a task that has no waiters, and ends the loan that it makes.
pub fn Roster.remove(edit self, id: TaskId, now: Duration) {
  proved require every _, other in @lines.tasks { other.state != :waiting_on(id) }

  claim @get(id) is none
  claim every other: TaskId {
    other == id or is_same_but_for_loans(@get(other), (old self).get(other))
  }

  task = @get(id) else return
  @lines.remove(id, now)
  if task.state is :waiting_on(holder) { settle(edit @lines, holder, now) }
}

// Whether `start` is `goal`, or waits on it through any number of others.
pub fn Roster.leads_to(self, start: TaskId, goal: TaskId) -> Bool {
  // Without this, a chain that grew from its far end would be walked again for each new link.
  if @lines.first_waiter(goal) is none { return start == goal }

  var at = start
  while at != goal {
    some(:waiting_on(holder)) = @get(at)?.state else return false
    at = holder
  }

  true
}

fn level_with_loans(lines: Lines, id: TaskId, own_level: Size) -> Size {
  claim is_level_with_loans(lines.tasks, id, own_level, result)

  waiter = lines.first_waiter(id) else return own_level
  min(own_level, lines.tasks[waiter].level)
}

// Works out a task's level again after its waiters have changed, and passes any change along the
// chain of tasks that it waits on.
fn settle(edit lines: Lines, id: TaskId, now: Duration) {
  claim is_settled(lines.tasks, id)
  claim every other: TaskId {
    if is_settled(old lines.tasks, other) { is_settled(lines.tasks, other) }
  }

  claim every other: TaskId {
    is_same_but_for_loans(lines.tasks.get(other), (old lines.tasks).get(other))
  }

  var at = id
  loop {
    invariant every other: TaskId {
      is_same_but_for_loans(lines.tasks.get(other), (old lines.tasks).get(other))
    }

    invariant every other: TaskId {
      if other != at and (other == id or is_settled(old lines.tasks, other)) {
        is_settled(lines.tasks, other)
      }
    }

    task = lines.tasks[at]
    level = level_with_loans(lines, at, task.own_level)
    if level == task.level { return }
    lines.put(at, Task { ..task, level }, now)
    :waiting_on(holder) = task.state else return
    at = holder
  }
}

// A task is no lower than its own level or than any of its waiters, and it's only above its own
// level if a waiter is there now.
pub spec fn is_level_with_loans(
  tasks: Map<TaskId, Task>,
  id: TaskId,
  own_level: Int,
  level: Int,
) -> Bool {
  level <= own_level
    and (every _, waiter in tasks {
      if waiter.state == :waiting_on(id) { level <= waiter.level }
    })
    and (level == own_level
      or any _, waiter in tasks { waiter.state == :waiting_on(id) and waiter.level == level })
}

pub spec fn is_settled(tasks: Map<TaskId, Task>, id: TaskId) -> Bool {
  if tasks.get(id) is some(task) {
    is_level_with_loans(tasks, id, task.own_level, task.level)
  } else {
    true
  }
}

pub spec fn holders_exist(tasks: Map<TaskId, Task>) -> Bool {
  every _, task in tasks {
    if task.state is :waiting_on(holder) { tasks.has(holder) }
  }
}

pub spec fn is_same_but_for_loans(after: Task?, before: Task?) -> Bool {
  after?.state == before?.state
    and after?.own_level == before?.own_level
    and after?.ticket == before?.ticket
}
