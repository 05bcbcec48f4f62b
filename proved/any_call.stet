// Any one call on a queue, for the laws that are about a sequence of calls.
part of proved

pub type Call =
  | add
  | next
  | report(Duration, Outcome)
  | advance(Duration)
  | wake(TaskId)
  | cancel(TaskId)

// Makes any call, and returns the turn that it began, if any. A refusal is ignored. Its claims
// are grouped by the laws that need them.
fn make_call(edit queue: Queue, call: Call) -> Turn? {
  // ## For every law

  claim identical(queue.policy, old queue.policy) and queue.now >= old queue.now

  // ## For `micros_spent_at`, `micros_billed` and `micros_from_one_place`, which follow a turn

  // A turn fits in its payer's allowance, and is paid for when it ends.
  claim if result is some(turn) {
    old queue.run is none
      and queue.run is some(run)
      and run.task == turn.task
      and run.slice == turn.slice
      and run.started == queue.now
      and can_afford(old queue, run.lender else run.task, turn)
  }

  // A turn stays as it began, except that a boost may let its lender off.
  claim if old queue.run is some(before) and queue.run is some(run) {
    run.task == before.task
      and run.slice == before.slice
      and run.started == before.started
      and (run.lender == before.lender or queue.has_boosted_since(old queue.now))
  }

  claim if old queue.run is none and result is none { queue.run is none }

  // ## For `micros_spent_at` and `micros_billed`, which add up what a task pays

  // Between boosts, a task's time grows by just its bill.
  claim every id: TaskId {
    if (old queue).status(id) is not none
        and not turn_spans_boost(old queue)
        and not queue.has_boosted_since(old queue.now) {
      has_paid(queue, old queue, id, bill_for(id, call, old queue.run, queue.run).micros())
    }
  }

  claim every id: TaskId { bill_for(id, call, old queue.run, queue.run) >= 0s }

  // ## For `micros_from_one_place`

  // A task keeps what's left of its slice while it's ready, and its next turn is no longer.
  claim every id: TaskId {
    if (old queue).slice_left(id) is some(left) {
      if result is some(turn) and turn.task == id {
        turn.slice <= left
      } else {
        queue.status(id) is none or queue.slice_left(id) == left
      }
    }
  }

  // A task that doesn't go to the back after its turn has just the rest of its slice left.
  claim if old queue.run is some(run) and queue.run is none {
    call is :report(length, _)
      and length >= 0s
      and if queue.ticket(run.task) is some(ticket) and ticket < old queue.tickets.next {
        queue.slice_left(run.task) == run.slice - length
      }
  }

  // ## For `call_with_lasting_wait`

  claim queue.ages_waits(old queue)

  // Only a boost that lifts a task gives it time back.
  claim every id: TaskId {
    if (old queue).waiter_ticket(id) is not none and not (old queue).boost_lifts(id) {
      has_kept_time(queue, old queue, id)
    }
  }

  // ## For `overtakers` and `sees_boost_and_turn`, which say that no ready task starves

  // No task comes in front of one that stays ready.
  claim every id: TaskId {
    (old queue).ticket(id) is none or has_lost_no_ground(queue, old queue, id)
  } by {
    // Taking the running task separately saves the prover a long search.
    prove every other: TaskId {
      if (old queue).ticket(id) is not none and is_in_front(queue, other, id) {
        is_in_front(old queue, other, id)
      }
    } by {
      cases old queue.run?.task == other
    }
  }

  // The task that was running can't come back in front of one that a boost has picked.
  claim every id: TaskId {
    if old queue.run is some(run)
        and queue.has_boosted_since(old queue.now)
        and (old queue).boost_picks(id) {
      not is_in_front(queue, run.task, id)
    }
  }

  // A ready task is only charged for a turn that it was already due to pay for.
  claim every id: TaskId {
    if (old queue).ticket(id) is not none and queue.status(id) is some(task) {
      if queue.has_boosted_since(old queue.now) and (old queue).boost_picks(id) {
        task.used == 0s and queue.lender() != id
      } else if (old queue).lender() != id {
        task.used == (old queue).status(id)?.used and queue.lender() != id
      }
    }
  }

  // A turn takes a task out of the line, and not from behind one at the top level.
  claim if result?.task is some(chosen) {
    queue.ticket(chosen) is none and (old queue).ticket(chosen) is not none
  }

  claim every id: TaskId {
    if result?.task is some(chosen) and (old queue).status(id)?.level == 0 {
      not (old queue).has_waited_longer(id, chosen)
    }
  }

  // A task that has used no time can't be outranked, so it leaves the line when its turn begins.
  claim if result?.task is some(chosen) and (old queue).status(chosen)?.used == 0s {
    ticket_of(queue, chosen) is none
  }

  proof mlfq.lifts_picked(queue)
  match call {
    :add => _ = queue.add()
    :next => return queue.next() catch _ { none }
    :report(length, outcome) => queue.report(length, outcome) catch _ {}
    :advance(elapsed) => queue.advance(elapsed) catch _ {}
    :wake(id) => queue.wake(id)
    :cancel(id) => _ = queue.cancel(id) catch _ { false }
  }

  none
}
