// Keeps each task at the highest of its own level and the levels of those that wait on it.
import ./lines { Lines, State, Task, TaskId }

pub type Roster { pub readonly lines: Lines }

pub fn Roster.new(level_count: Size) -> Roster { Roster { lines: Lines.new(level_count) } }

pub fn Roster.get(self, id: TaskId) -> Task? { try @lines.tasks.get(id) }

// Adds or changes a task, and starts, changes or ends the loan that it makes.
pub fn Roster.put(
  edit self,
  id: TaskId,
  state: State,
  own_level: Size,
  ticket: Int,
  now: Duration,
) {
  before = @get(id)
  level = level_with_loans(@lines, id, own_level)
  @lines.put(id, Task { state, own_level, level, ticket }, now)
  if before?.state is some(:waiting_on(holder)) { settle(edit @lines, holder, now) }
  if state is :waiting_on(holder) { settle(edit @lines, holder, now) }
}

// Removes a task that has no waiters, and ends the loan that it makes.
pub fn Roster.remove(edit self, id: TaskId, now: Duration) {
  task = @get(id) else return
  @lines.remove(id, now)
  if task.state is :waiting_on(holder) { settle(edit @lines, holder, now) }
}

// Whether `start` is `goal`, or waits on it through any number of others.
pub fn Roster.leads_to(self, start: TaskId, goal: TaskId) -> Bool {
  // Without this, a chain that grew from its far end would be walked again for each new link.
  if @lines.first_waiter(goal) is none { return start == goal }

  var at = start
  while at != goal {
    some(:waiting_on(holder)) = @get(at)?.state else return false
    at = holder
  }

  true
}

fn level_with_loans(lines: Lines, id: TaskId, own_level: Size) -> Size {
  waiter = lines.first_waiter(id) else return own_level
  min(own_level, lines.tasks[waiter].level)
}

// Works out a task's level again after its waiters have changed, and passes any change along the
// chain of tasks that it waits on.
fn settle(edit lines: Lines, id: TaskId, now: Duration) {
  var at = id
  loop {
    task = lines.tasks[at]
    level = level_with_loans(lines, at, task.own_level)
    if level == task.level { return }
    lines.put(at, Task { ..task, level }, now)
    :waiting_on(holder) = task.state else return
    at = holder
  }
}
