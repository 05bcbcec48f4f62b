// The levels, and the rules that turn the time a task has used into its level and its next slice.

// Zero is ruled out because a turn of no length lets nothing run.
pub type Span = Duration where it > 0s

// Zero is ruled out because boosts that picked no task would let the lower levels starve.
pub type BoostLimit = Int where it >= 1

pub data Level {
  slice: Span,      // The longest turn that a task is offered here.
  allowance: Span,  // How long a task may run here, over all of its turns, before it sinks.
}

// Levels are numbered from 0, which is the highest. The bottom one follows the upper ones, and has
// no allowance, since there's nowhere to sink to.
pub data Policy {
  upper_levels: List<Level> = [
    Level { slice: 10ms, allowance: 20ms },
    Level { slice: 20ms, allowance: 80ms },
  ],
  bottom_slice: Span = 80ms,
  boost_period: Span = 1s,  // How often tasks are lifted to the top, with their time forgotten.
  boost_limit: BoostLimit? = none,  // How many ready tasks a boost picks, or none for all of them.
}

pub fn Policy.level_count(self) -> Int { @upper_levels.size + 1 }

// This is for callers. The queue itself only ever looks at `boost_limit`.
pub fn Policy.limits_boosts(self) -> Bool { @boost_limit is not none }

// Returns the length of a full turn at a level.
pub fn Policy.slice_at(self, level: Size) -> Span {
  require level < @level_count()

  if level < @upper_levels.size { @upper_levels[level].slice } else { @bottom_slice }
}

// A task's own level, and the length of its next turn there.
pub data Standing { level: Size, slice: Span }

// A standing depends only on the total that was used. So time beyond one allowance counts against
// the next, and it can't matter how the runs were split.
pub fn Policy.standing(self, used: Duration) -> Standing {
  require used >= 0s

  claim result.level < @level_count() and @is_level_for(used.micros(), result.level)
  claim used > 0s or result.level == 0
  claim result.slice <= @slice_at(result.level)

  // The turn ends where the allowance does, or a task could stop just short of it and be given
  // another full slice.
  claim if result.level < @upper_levels.size {
    used.micros() + result.slice.micros() <= @time_to_reach(result.level + 1)
  }

  claim result.slice == @slice_at(result.level)
    or used.micros() + result.slice.micros() == @time_to_reach(result.level + 1)

  var left = used
  for level, limits in @upper_levels {
    invariant left >= 0s and left.micros() == used.micros() - @time_to_reach(level)

    if left < limits.allowance {
      return Standing { level, slice: min(limits.slice, limits.allowance - left) }
    }

    left -= limits.allowance
  }

  Standing { level: @upper_levels.size, slice: @bottom_slice }
}

// The microseconds that a task has to use before it sinks to a level.
pub spec fn Policy.time_to_reach(self, level: Size) -> Int {
  @upper_levels[..min(level, @upper_levels.size)].sum(above => above.allowance.micros())
}

// Whether these microseconds use up every allowance above a level, and not the level's own.
pub spec fn Policy.is_level_for(self, used: Int, level: Size) -> Bool {
  opaque
  @time_to_reach(level) <= used
    and (level == @upper_levels.size or used < @time_to_reach(level + 1))
}

// No total is right for two levels.
pub proof fn level_is_unique(policy: Policy, used: Int, a: Size, b: Size) {
  require a < policy.level_count(), policy.is_level_for(used, a)
  require b < policy.level_count(), policy.is_level_for(used, b)

  claim a == b
}
