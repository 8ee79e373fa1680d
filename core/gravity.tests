import ../tests/motions { upright }

// Each direction is a unit vector in thousandths. `across` is at a right angle to `up`.
fn along(up: [Int; 3], g: Int, across: [Int; 3] = [0; 3]) -> Reading {
  Reading {
    x: i16(up[0] * g + across[0]),
    y: i16(up[1] * g + across[1]),
    z: i16(up[2] * g + across[2]),
  }
}

test "only the push along gravity is felt, whichever way the sensor points" {
  (up, across) = each(
    ([1000, 0, 0], [0, 600, 800]),
    ([0, -1000, 0], [600, 0, 800]),
    ([0, 0, -1000], [600, 800, 0]),
    ([-480, 640, 600], [800, 600, 0]),
    ([600, -480, 640], [0, 800, 600]),
  )

  var gravity = Gravity.new()
  for _ in 0..1000 { expect gravity.upward(along(up, 1), 240).abs() <= 1 }
  expect (gravity.upward(along(up, 3, across), 240) - 2000).abs() <= 5
}

test "four seconds after the baton is turned on its side, a push is felt at nearly full strength" {
  var gravity = Gravity.new()
  for _ in 0..2000 { _ = gravity.upward(upright(1000), 240) }
  for _ in 0..800 { _ = gravity.upward(along([1000, 0, 0], 1), 240) }
  expect gravity.upward(along([1000, 0, 0], 2), 240) >= 990
}
