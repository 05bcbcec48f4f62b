import mlfq { BoostLimit, Level, Outcome, Policy, Queue, TaskId }
import random
import ./model { Model }

type Pair { queue: Queue, model: Model, ids: List<TaskId> = [] }

fn micros(edit rng: random.Rng, most: Size) -> Duration { (1 + rng.below(most)) * 1us }

// The times are tiny, so that runs often end exactly on an allowance or a boost.
fn random_policy(edit rng: random.Rng) -> Policy {
  Policy {
    upper_levels: List.filled_by(rng.below(5), _ => {
      Level { slice: micros(edit rng, 6), allowance: micros(edit rng, 8) }
    }),
    bottom_slice: micros(edit rng, 9),
    boost_period: micros(edit rng, 300),
  }
}

fn Pair.add(edit self) {
  id = @queue.add()
  expect not @ids.has(id)
  @ids.push(id)
  @model.add(id)
}

fn Pair.report(edit self, length: Duration, outcome: Outcome) {
  if @model.running() is none {
    expect @queue.report(length, outcome) fails :no_turn_in_progress
  } else if outcome is :waiting_on(holder) and @model.would_deadlock(holder) {
    expect @queue.report(length, outcome) fails :deadlock
  } else {
    @queue.report(length, outcome)
    @model.report(length, outcome)
  }
}

fn Pair.cancel(edit self, id: TaskId) {
  if @model.running() == id {
    expect @queue.cancel(id) fails :task_is_running
  } else {
    is_there = @model.status(id) is not none
    expect @queue.cancel(id) == is_there
    if is_there { @model.remove(id) }
  }
}

fn Pair.step(edit self, edit rng: random.Rng) {
  // Mostly a task that's still there, and sometimes one that may be gone.
  present = @ids.filter(id => @model.status(id) is not none)
  id = rng.choice(if present.is_empty() or rng.below(10) == 0 { @ids } else { present })
    else panic("no ids")
  length = micros(edit rng, 10) - 1us
  match rng.below(32) {
    0..=1 => if present.size < 10 { @add() }
    2 => if rng.below(2) == 0 { @cancel(id) } else { @report(length, :finished) }
    3..=6 => @report(length, :yielded)
    7 => @report(length, :blocked)
    8..=14 => @report(length, :waiting_on(id))
    15..=19 => {
      @queue.wake(id)
      @model.wake(id)
    }
    20..=21 => {
      @queue.advance(length)
      for _ in 0..length.micros() { @model.tick() }
    }
    else => if @model.running() is none {
      expect @queue.next() == @model.next()
    } else {
      expect @queue.next() fails :turn_in_progress
    }
  }
}

// Stops any turn that's out, often for a new task and often before its slice ends.
fn Pair.interrupt(edit self, edit rng: random.Rng) {
  if @queue.size() < 10 and rng.below(3) == 0 { @add() }
  @report(micros(edit rng, 4) - 1us, :interrupted)
}

fn compare(policy: Policy, edit rng: random.Rng, interrupts: Bool) {
  var pair = Pair { queue: Queue(policy), model: Model(policy) }
  for _ in 0..=rng.below(8) { pair.add() }
  for _ in 0..300 {
    if interrupts and rng.below(5) == 0 { pair.interrupt(edit rng) } else { pair.step(edit rng) }
    expect pair.queue.now == pair.model.now
    expect pair.queue.is_outranked() == pair.model.is_outranked()
    for id in pair.ids { expect pair.queue.status(id) == pair.model.status(id) }
    expect pair.queue.size() == pair.ids.count(id => pair.model.status(id) is not none)
    expect pair.queue.waits()
      == List.filled_by(policy.upper_levels.size + 1, level => pair.model.waits_at(level))
  }
}

test "the queue agrees with a plain model after every call" (seed: u64) {
  var rng = random.new(seed)
  policy = random_policy(edit rng)
  compare(policy, edit rng, interrupts: false)
}

test "so does a queue whose boosts have a limit" (seed: u64) {
  var rng = random.new(seed)
  var policy = random_policy(edit rng)
  policy.boost_limit = 1 + rng.below(4)

  // With a short period, one turn or one call often spans several boosts.
  if rng.below(2) == 0 { policy.boost_period = micros(edit rng, 30) }
  compare(policy, edit rng, interrupts: false)
}

test "so does a queue whose turns are interrupted" (seed: u64) {
  var rng = random.new(seed)
  var policy = random_policy(edit rng)
  policy.boost_limit = BoostLimit.of(rng.below(4))
  if rng.below(2) == 0 { policy.boost_period = micros(edit rng, 60) }
  compare(policy, edit rng, interrupts: true)
}
