// A law could be proved and still say nothing, if its function never got as far as the case that
// it's about. These show that they do.
import ./tests/helpers { add_and_run, limited_to, run, sink_jobs }

test "after a boost, only the tasks that were in line first overtake one, and just once each" {
  var queue = Queue()
  tasks = sink_jobs<3>(edit queue)
  _ = queue.add()
  var calls = List<Call>()
  for _ in 0..9 { calls += [:add, :next, :next, :report(1ms, :yielded)] }
  expect overtakers(edit queue, tasks[2], :advance(1s), calls) == [tasks[0], tasks[1]]
  expect queue.status(tasks[2])?.state == :running
}

test "the task that a boost interrupts doesn't overtake one that it picks" {
  var queue = limited_to(each(none, 2))
  tasks = [queue.add(), queue.add(), queue.add()]
  for task in tasks { run(edit queue, task, 330ms, :yielded) }

  _ = queue.next()
  calls: List<Call> = [:report(10ms, :interrupted), :next, :report(1ms, :interrupted), :next]
  expect overtakers(edit queue, tasks[2], :advance(10ms), calls) == [tasks[1]]
  expect queue.status(tasks[2])?.state == :running
}

test "with a limit, each boost that's followed by a turn moves a task up, until one picks it" {
  var queue = limited_to(2)
  tasks = sink_jobs<4>(edit queue)

  var calls: List<Call> = [:add, :advance(1s)]
  for _ in 0..9 { calls += [:add, :next, :report(1ms, :yielded)] }
  if each(true, false) {
    expect sees_boost_and_turn(edit queue, tasks[3], calls)
  } else {
    for call in calls + [:add] { _ = make_call(edit queue, call) }
    expect overtakers(edit queue, tasks[3], calls[1], calls[2..]) == [tasks[2]]
    expect queue.status(tasks[3])?.state == :running
  }
}

test "a run that's split around a boost costs what the whole one does" {
  var queue = Queue()
  _ = queue.add()
  queue.advance(990ms)
  first = Part { length: each(9ms, 10ms, 11ms), advanced: each(0s, 9ms) }
  second = Part { length: 25ms, advanced: each(0s, 25ms) }
  used = first.length + 15ms
  expect splitting_saves_nothing(queue, first, each(:yielded, :blocked), 0s, second)
    == Charges { whole: used, split: used }
}

test "a lender spends just each allowance, however short the borrower's runs are" {
  var queue = Queue()
  [job] = sink_jobs<1>(edit queue)
  lender = queue.add()

  pause: Outcome = each(:yielded, :blocked)
  var calls: List<Call> = [:next, :report(4ms, :waiting_on(job))]
  for _ in 0..150 { calls += [:next, :report(1ms, pause), :wake(job)] }
  match each(0..4) {
    0 => expect micros_spent_at(edit queue, lender, 0, calls) == 20_000
    1 => expect micros_spent_at(edit queue, lender, 1, calls) == 80_000
    2 => expect micros_billed(edit queue, lender, calls) == 100_000
    else => expect micros_billed(edit queue, job, calls) == 150_000
  }
}

test "the turns from one place in line add up to a whole slice, and the next isn't counted" {
  var queue = Queue()
  _ = sink_jobs<1>(edit queue)

  var calls = List<Call>()
  for _ in 0..9 {
    calls += [:add, :report(16ms, :interrupted), :next, :report(2ms, :finished), :next]
  }

  expect micros_from_one_place(edit queue, calls) == (80ms, 80_000)
}

test "a wait that has seen a boost gets no time back from the next, while its holder runs" {
  var queue = limited_to(1)
  [_, job] = sink_jobs<2>(edit queue)
  waiter = add_and_run(edit queue, 30ms, :waiting_on(job))

  calls: List<Call> = [:advance(1s), :next, :report(100ms, :yielded), :next]
  last = each<Call>(:advance(1s), :report(1s, :yielded))
  before = call_with_lasting_wait(edit queue, waiter, calls, last) else panic("the wait lasts")
  expect before.status(job)?.state == :running
  expect queue.status(waiter)?.used == if last is :advance(_) { 30ms } else { 1030ms }
}
