test "a spare ticket is between the one that it's behind and the next to be drawn" {
  var tickets = Tickets()
  (first, second) = (tickets.draw(), tickets.draw())
  last = tickets.behind_all()
  expect first < tickets.just_behind(first) < second < last < tickets.draw()
}

test "a boost divides the tickets that were drawn before it from those that are drawn after" {
  var tickets = Tickets()
  before = tickets.draw()
  expect before >= tickets.first_since_boost

  tickets.note_boost()
  expect before < tickets.first_since_boost <= tickets.draw()
}
