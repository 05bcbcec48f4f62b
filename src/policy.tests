test "a task sinks when its allowance is used up, and not before" {
  policy = Policy {}
  expect policy.standing(0s).level == 0
  expect policy.standing(20ms - 1us).level == 0
  expect policy.standing(20ms).level == 1
  expect policy.standing(100ms - 1us).level == 1
  expect policy.standing(100ms).level == 2
  expect policy.standing(1000h).level == 2
}

test "a turn ends where the allowance does" {
  policy = Policy {}
  expect policy.standing(0s).slice == 10ms
  expect policy.standing(19ms).slice == 1ms
  expect policy.standing(20ms).slice == 20ms
  expect policy.standing(95ms).slice == 5ms
  expect policy.standing(100ms).slice == 80ms
}

test "a policy may have just one level" {
  policy = Policy { upper_levels: [], bottom_slice: 5ms }
  expect policy.level_count() == 1
  expect policy.standing(1h).level == 0 and policy.standing(1h).slice == 5ms
}

test "allowances may add up to more than a Duration holds" {
  forever = Duration.from_seconds(Int.max_value())
  level = Level { slice: 1ms, allowance: forever }
  expect Policy { upper_levels: [level, level, level] }.standing(forever).level == 1
}

test "a policy says whether it limits boosts" {
  expect Policy { boost_limit: 1 }.limits_boosts()
  expect not Policy {}.limits_boosts()
}
