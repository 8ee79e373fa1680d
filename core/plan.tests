test "ticks are spread evenly before and after the plan's beat" {
  plan = Plan { beat: 2, age: 1000, period: 24_000 }
  expect plan.time_until(960) == -1000
  expect plan.time_until(1200) == 11_000
  expect plan.time_until(1440) == 23_000
  expect plan.time_until(0) == -49_000
}

test "a tick that needs more time holds the beat further back" {
  plan = Plan { beat: 0, age: 1000, period: 24_000 }
  expect plan.last_beat_allowing(960, 23_000) == 1
  expect plan.last_beat_allowing(960, 23_001) == 0
  expect plan.last_beat_allowing(0, 50_000) == -3
}
