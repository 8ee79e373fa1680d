test "ticks are spread evenly before and after the plan's beat" {
  plan = Plan { beat: 2, age: 1000, period: 24_000 }
  expect plan.time_until(960) == -1000
  expect plan.time_until(1200) == 11_000
  expect plan.time_until(1440) == 23_000
  expect plan.time_until(0) == -49_000
}
