// The default policy has a boost every second.
import mlfq { Policy, Queue, Turn }
import ./helpers { add_and_run, advance_to, level_of, run, sink_jobs, used_by }

test "a boost lifts ready and blocked tasks, and forgets their time" {
  var queue = Queue()
  (ready, blocked) = (queue.add(), queue.add())
  run(edit queue, ready, 100ms, :yielded)
  run(edit queue, blocked, 30ms, :blocked)
  queue.advance(870ms - 1us)
  expect level_of(queue, ready) == 2 and level_of(queue, blocked) == 1

  queue.advance(1us)
  expect queue.now == 1s
  for task in [ready, blocked] {
    expect level_of(queue, task) == 0 and used_by(queue, task) == 0s
  }

  expect queue.status(blocked)?.state == :blocked
}

test "a stream of short jobs starves a long one only until the boost" {
  var queue = Queue()
  [long] = sink_jobs<1>(edit queue)
  for _ in 0..90 { add_and_run(edit queue, 10ms, :finished) }

  _ = queue.add()
  run(edit queue, long, 10ms, :yielded)
}

test "runs of 0s bring no boost closer, so they hold a long job up until time passes" {
  var queue = Queue()
  [long] = sink_jobs<1>(edit queue)
  task = queue.add()
  for _ in 0..1000 {
    expect run(edit queue, task, 0s, :yielded) == Turn { task, level: 0, slice: 10ms }
  }

  expect queue.now == 100ms
  advance_to(edit queue, 1s)
  expect queue.next() == Turn { task: long, level: 0, slice: 10ms }
}

test "a run is charged for the part that came after its last boost" {
  var queue = Queue()
  task = add_and_run(edit queue, 5s + 30ms, :yielded)
  expect used_by(queue, task) == 30ms and level_of(queue, task) == 1
}

test "a boost that's announced during a run forgets the earlier time, and not the rest of the run" {
  var queue = Queue()
  task = add_and_run(edit queue, 990ms, :yielded)
  _ = queue.next()
  queue.advance(40ms)
  expect used_by(queue, task) == 0s

  // A run that's shorter than the time that has passed is taken to have begun with its turn.
  (length, charged) = each((50ms, 40ms), (40ms, 30ms), (35ms, 25ms), (5ms, 0s))
  queue.report(length, :yielded)
  expect used_by(queue, task) == charged
}

test "yielding near the end of a run doesn't avoid demotion when the report comes after a boost" {
  var whole = Queue()
  task = whole.add()
  whole.advance(970ms)
  var split = copy whole

  // In both queues the task runs for 25ms, and the last report comes at 1030ms.
  _ = whole.next()
  whole.advance(60ms)
  whole.report(25ms, :yielded)

  run(edit split, task, 24ms, :yielded)
  _ = split.next()
  split.advance(36ms)
  split.report(1ms, :yielded)

  expect split.now == whole.now
  expect level_of(split, task) == level_of(whole, task)
}

test "time that's announced during a turn isn't counted twice" {
  var queue = Queue()
  task = queue.add()
  _ = queue.next()
  queue.advance(4ms)
  queue.report(10ms, :yielded)
  expect queue.now == 10ms and used_by(queue, task) == 10ms

  // A runner that charges for CPU time may report less than has passed.
  _ = queue.next()
  queue.advance(7ms)
  queue.report(2ms, :yielded)
  expect queue.now == 17ms and used_by(queue, task) == 12ms
}

test "each advance during a turn takes just the time since the last" {
  var queue = Queue()
  task = queue.add()
  _ = queue.next()
  for offset in [2ms, 4ms, 6ms] {
    queue.advance(2ms)
    expect queue.now == offset
  }

  queue.report(10ms, :yielded)
  expect queue.now == 10ms and used_by(queue, task) == 10ms
}

test "the clock neither goes back nor overflows" {
  var queue = Queue()
  _ = queue.add()
  forever = Duration.from_seconds(Int.max_value())
  expect queue.advance(-1us) fails :negative_time
  queue.advance(forever)
  expect queue.advance(1us) fails :clock_overflow
  _ = queue.next()
  expect queue.report(1us, :yielded) fails :clock_overflow
  expect queue.now == forever
}

test "however a run is split, even across boosts, the task ends up the same" (
  pieces: List<(u8, Bool)>,
) {
  var split = Queue(), whole = Queue(), total = 0s
  (in_split, in_whole) = (split.add(), whole.add())
  for (ms, blocks) in pieces {
    run(edit split, in_split, Int(ms) * 1ms, if blocks { :blocked } else { :yielded })
    split.wake(in_split)
    total += Int(ms) * 1ms
  }

  run(edit whole, in_whole, total, :yielded)
  expect split.status(in_split) == whole.status(in_whole)
}

type Millis = Int where 1 <= it <= 200

test "under any flood of new tasks, a ready task waits one boost at most for each that's older" (
  period: Millis,
  count: Millis,
) {
  var queue = Queue(Policy { boost_period: period * 1ms, boost_limit: each(none, 1, 3) })
  regulars = List.filled_by(1 + count % 8, _ => queue.add())
  var last_ran = Map.of(regulars, id => (id, 0s))
  longest_gap = (period * 1ms + queue.policy.bottom_slice) * (regulars.size + 2)
  for _ in 0..1000 {
    while queue.size() < regulars.size + 2 { _ = queue.add() }
    turn = queue.next() else panic("the regulars are ready")
    is_regular = regulars.has(turn.task)
    queue.report(turn.slice, if is_regular { :yielded } else { :finished })
    if is_regular { last_ran[turn.task] = queue.now }
    for id in regulars { expect queue.now - last_ran[id] <= longest_gap }
  }
}
