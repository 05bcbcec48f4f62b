import mlfq { Queue, Refusal }

// Returns the text of the refusal that a call has to meet.
fn refusal_of(edit queue: Queue, call: fn(edit Queue) fails Refusal) -> Text {
  call(edit queue) catch refusal { return "{refusal}" }
  panic("the call wasn't refused")
}

test "each refusal says what was wrong" {
  var queue = Queue()
  task = queue.add()
  expect refusal_of(edit queue, (edit q) => q.report(1ms, :yielded)) == "there's no turn to report"

  _ = queue.next()
  expect refusal_of(edit queue, (edit q) => { _ = q.next() })
    == "the last turn hasn't been reported yet"
  expect refusal_of(edit queue, (edit q) => q.report(-1us, :yielded))
    == "a length of time can't be negative"
  expect refusal_of(edit queue, (edit q) => { q.cancel(task) })
    == "a running task can't be canceled, so report it as finished"
  expect refusal_of(edit queue, (edit q) => q.report(1ms, :waiting_on(task)))
    == "that wait would leave the task waiting on itself"

  queue.advance(Duration.from_seconds(Int.max_value()))
  expect refusal_of(edit queue, (edit q) => q.advance(1us))
    == "the queue's clock can't run for more than 36,000 years"
}
