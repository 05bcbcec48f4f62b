// Who pays for a turn on a loan. With the default policy, a task sinks after 20 and 100 ms in all.
import mlfq { Queue }

test "a long job gets no more than its share by having a helper wait on it" {
  var queue = Queue()
  (a, b, helper) = (queue.add(), queue.add(), queue.add())
  var had = Map.of_pairs([(a, 0s), (b, 0s)])
  while queue.now < 10s {
    turn = queue.next() else panic("the long jobs are ready")
    if turn.task == helper {
      queue.report(0s, :waiting_on(a))
    } else {
      queue.report(turn.slice, :yielded)
      had[turn.task] += turn.slice
    }
  }

  expect (had[a], had[b]) == (5s, 5s)
}
