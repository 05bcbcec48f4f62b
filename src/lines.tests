test "the tasks that have been ready longest are found, whatever their levels" (
  tasks: List<(u8, Bool)>,
  most: u8,
) {
  var lines = Lines.new(4), ready = List<TaskId>()
  for ticket, (number, is_ready) in tasks {
    id = TaskId(tasks.size - ticket)
    level = Int(number) % 4
    state: State = if is_ready { :ready } else { :blocked }
    lines.put(id, Task { state, own_level: level, level, ticket: Ticket(ticket) }, 0s)
    if is_ready { ready.push(id) }
  }

  expect lines.longest_ready(most) == ready.first_items(most)
}
