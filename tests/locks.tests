// README.md's two ways to use the queue with a lock.
import mlfq { Queue, TaskId }
import ./helpers { run }

type Way = wake_all | wait_in_line

// The first task holds the lock, and the rest wait for it.
type Lock { way: Way, line: Deque<TaskId> = Deque() }

// Returns the task to wait on, or none if this one holds the lock now.
fn Lock.acquire(edit self, task: TaskId) -> TaskId? {
  if @line.first() == task { return none }
  holder = if @way is :wake_all { @line.first() } else { @line.last() }
  @line.push_back(task)
  holder
}

fn Lock.release(edit self, edit queue: Queue) {
  _ = @line.pop_front()
  match @way {
    :wake_all => while @line.pop_front() is some(waiter) { queue.wake(waiter) }
    :wait_in_line => if @line.first() is some(next) { queue.wake(next) }
  }
}

// Each task needs the lock for 15ms, and a try that finds it taken costs 1µs. Returns the order in
// which they got it, and the number of turns.
fn contend(edit queue: Queue, edit lock: Lock) -> (List<TaskId>, Int) {
  var owners = List<TaskId>(), turns = 0, work_left = 15ms
  while queue.next() is some(turn) {
    turns += 1
    if lock.acquire(turn.task) is some(holder) {
      queue.report(1us, :waiting_on(holder))
    } else if turn.slice < work_left {
      work_left -= turn.slice
      queue.report(turn.slice, :yielded)
    } else {
      owners.push(turn.task)
      lock.release(edit queue)
      queue.report(replace(edit work_left, 15ms), :finished)
    }
  }

  (owners, turns)
}

test "waking every waiter takes about n * n / 2 turns, and waiting in line takes 3 * n" {
  (way, count, expected) = each((Way.wake_all, 500, 125_750), (Way.wait_in_line, 20_000, 59_999))

  var queue = Queue(), lock = Lock { way }
  tasks = List.filled_by(count, _ => queue.add())
  (owners, turns) = contend(edit queue, edit lock)
  expect owners.sorted() == tasks and turns == expected
}

test "waking every waiter hands the lock on by level, and waiting in line by arrival" {
  var queue = Queue(), lock = Lock { way: each(Way.all) }
  tasks = List.filled_by(4, _ => queue.add())
  [owner, sunk, early, late] = tasks else panic("there are four")
  expect lock.acquire(owner) is none
  run(edit queue, owner, 0s, :yielded)
  for (task, length) in [(sunk, 100ms), (early, 1ms), (late, 1ms)] {
    run(edit queue, task, length, :waiting_on(lock.acquire(task) else panic("it's taken")))
  }

  expect contend(edit queue, edit lock).0
    == if lock.way is :wake_all { [owner, early, late, sunk] } else { tasks }
}
