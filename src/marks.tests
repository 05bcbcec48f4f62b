import ./lines { State }

// The tasks are numbered from 0.
fn tasks_in(states: [State]) -> Map<TaskId, Task> {
  var tasks = Map<TaskId, Task>()
  for at, state in states {
    tasks[TaskId(at)] = Task { state, own_level: 0, level: 0, ticket: Ticket(at) }
  }

  tasks
}

fn on(holder: Int) -> State { :waiting_on(TaskId(holder)) }

// Collects from these tasks and the blocked ones, as a boost does.
fn collected(edit marks: Marks, ends: [Int]) -> List<Int> {
  blocked = marks.take_blocked()
  marks.collect(ends.map(end => TaskId(end)) + blocked).map(id => Int(id)).sorted()
}

test "a chain's marks are collected once, and only from its far end" {
  tasks = tasks_in([:ready, on(0), on(1), on(0), :ready, on(4)])
  var marks = Marks(are_kept: true)
  for id in [2, 5] { marks.add(tasks, TaskId(id)) }
  expect collected(edit marks, [0]) == [0, 1, 2]
  expect collected(edit marks, [0, 4]) == [0, 4, 5]
}

test "a blocked task is collected just if it or one of its waiters was marked" {
  tasks = tasks_in([:blocked, :blocked, :blocked, on(2), on(3), on(0)])
  var marks = Marks(are_kept: true)
  for id in [1, 4] { marks.add(tasks, TaskId(id)) }
  expect collected(edit marks, []) == [1, 2, 3, 4]
  expect collected(edit marks, []) == []
}

test "a collection leaves the marks of the blocked tasks' chains alone" {
  tasks = tasks_in([:running, on(0), :blocked, on(2)])
  var marks = Marks(are_kept: true)
  for id in [1, 3] { marks.add(tasks, TaskId(id)) }
  expect marks.collect([TaskId(0)]) == [TaskId(0), TaskId(1)]
  expect collected(edit marks, []) == [2, 3]
}

test "a blocked task loses its mark with its last marked waiter, unless it has used time" {
  tasks = tasks_in([:blocked, on(0), :blocked, on(2), :blocked, on(4), on(4)])
  used = Map.of([1, 2, 3, 5, 6], id => (TaskId(id), 1ms))
  var marks = Marks(are_kept: true)
  for id, _ in used { marks.add(tasks, id) }
  for id in [1, 3, 5] { marks.remove(tasks, used, TaskId(id)) }
  expect collected(edit marks, []) == [2, 4, 6]
}

test "a collection that skips the earlier waits leaves a way to them, and no other marks" {
  tasks = tasks_in([:running, on(0), on(4), on(1), on(0), on(0), on(2)])
  var marks = Marks(are_kept: true)
  for id in [3, 5, 6] { marks.add(tasks, TaskId(id)) }
  found = marks.collect([TaskId(0)], since: 3)
  expect found == [TaskId(0), TaskId(4), TaskId(5)]
  marks.rejoin(tasks, found)
  expect collected(edit marks, [0]) == [0, 1, 2, 3, 4, 6]
}

test "an update marks a task that has used time, but only if marks are kept" {
  are_kept = each(true, false)
  tasks = tasks_in([:ready, on(0), on(0)])
  var marks = Marks(are_kept), used = Map<TaskId, Duration>()
  for (id, time) in [(TaskId(1), 0s), (TaskId(2), 1ms)] {
    used[id] = time
    marks.update(tasks, used, id)
  }

  expect collected(edit marks, [0]) == if are_kept { [0, 2] } else { [0] }
}
