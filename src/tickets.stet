// Tickets, which record the order in which tasks entered their present states.
//
// A task draws a ticket whenever its state changes, and keeps it through boosts, loans and charges.
// Later tickets are higher, so that one number answers three questions:
// - Which ready task goes first at its level, or is picked first by a boost?
// - Which of a task's waiters at a level began to wait first, and so is its lender?
// - Is a wait lasting? It is if its ticket was drawn before the last boost.
//
// A task whose turn is cut short gets its old ticket back. But if a boost came during that turn,
// the task has to go behind the boost's picks, and stay ahead of the tasks after them. So only
// every second number is drawn, which leaves a spare ticket just behind each.

pub type Ticket = distinct Int where it >= 0

pub const first_ticket = Ticket(0)

pub type Tickets {
  pub readonly next: Ticket = first_ticket,
  pub readonly first_since_boost: Ticket = first_ticket,  // Waits with earlier tickets are lasting.
}
  claim @first_since_boost <= @next

pub fn Tickets.new() -> Tickets { Tickets {} }

// Returns a ticket that's behind all of the others, and passes over its spare.
pub fn Tickets.draw(edit self) -> Ticket {
  claim result == old @next and @has_room_behind(result)

  ticket = @next
  @next = Ticket(Int(ticket).checked_add(2) else panic("the queue has run out of tickets"))
  ticket
}

// Returns the spare ticket behind this one.
pub fn Tickets.just_behind(self, ticket: Ticket) -> Ticket {
  proved require @has_room_behind(ticket)

  claim ticket < result < @next and Int(result) == Int(ticket) + 1

  ticket + 1
}

// Returns the spare ticket behind the last one that was drawn.
pub fn Tickets.behind_all(self) -> Ticket {
  proved require @next > first_ticket

  claim result < @next and every ticket: Ticket { not @has_room_behind(ticket) or ticket < result }

  @next - 1
}

// Makes every wait that has begun a lasting one.
pub fn Tickets.note_boost(edit self) { @first_since_boost = @next }

// Whether there's a ticket behind this one that's still ahead of any that will be drawn.
pub spec fn Tickets.has_room_behind(self, ticket: Ticket) -> Bool { Int(ticket) + 1 < Int(@next) }
