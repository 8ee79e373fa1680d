fn Stillness.keep_still(edit self, ms: Int) {
  for _ in 0..ms { @observe(true, per_ms, is_sinking: false) }
}

fn Stillness.move(edit self) { @observe(false, per_ms, is_sinking: false) }

test "a still spell is a stop once it's 150 ms more than twice the longest in the beat before" {
  var stillness = Stillness.new()
  (longest, limit) = each((0, 150), (100, 350), (900, 1950))
  for ms in [longest / 2, longest, longest / 3] {
    stillness.keep_still(ms)
    stillness.move()
  }

  stillness.start_beat(was_hurried: false)
  stillness.keep_still(limit)
  expect not stillness.has_stopped
  stillness.keep_still(1)
  expect stillness.has_stopped
}

test "if the spells in the beat before add up to over twice the longest, their total is allowed" {
  var stillness = Stillness.new()
  for _ in 0..8 {
    stillness.keep_still(100)
    stillness.move()
  }

  stillness.start_beat(was_hurried: false)
  stillness.keep_still(950)
  expect not stillness.has_stopped
  stillness.keep_still(1)
  expect stillness.has_stopped
}

test "short still spells don't add up to a stop" {
  var stillness = Stillness.new()
  for _ in 0..10 {
    stillness.keep_still(150)
    stillness.move()
  }

  expect not stillness.has_stopped
}

test "a still spell is a stop only once held for 120 ms, less a quarter of its time sinking" {
  var stillness = Stillness.new()
  stillness.keep_still(100)
  stillness.move()
  for _ in 0..2 {
    stillness.keep_still(60)
    for _ in 0..100 { stillness.observe(true, per_ms, is_sinking: true) }
  }

  stillness.keep_still(50)
  expect not stillness.has_stopped
  stillness.keep_still(1)
  expect stillness.has_stopped
}

test "the moments in which noise hides a long float don't add up to a stop" {
  var stillness = Stillness.new()
  for _ in 0..10 {
    stillness.keep_still(30)
    for _ in 0..120 { stillness.observe(true, per_ms, is_sinking: true) }
  }

  expect not stillness.has_stopped
}

test "a stop lasts until the next beat, even if the baton moves" {
  var stillness = Stillness.new()
  stillness.keep_still(200)
  stillness.move()
  expect stillness.has_stopped
  stillness.start_beat(was_hurried: false)
  expect not stillness.has_stopped
}

test "a still spell that became too long after a beat fell isn't a stop before that beat" {
  var stillness = Stillness.new()
  stillness.keep_still(251)
  stillness.move()
  expect stillness.had_stopped(101 * per_ms) and not stillness.had_stopped(102 * per_ms)
}

test "a hurried beat's short spell doesn't lower the limit, until the beat after" {
  var stillness = Stillness.new()
  (is_later, limit) = each((false, 750), (true, 350))
  stillness.keep_still(300)
  stillness.start_beat(was_hurried: false)
  stillness.keep_still(100)
  stillness.start_beat(was_hurried: true)
  if is_later {
    stillness.keep_still(100)
    stillness.start_beat(was_hurried: false)
  }

  stillness.keep_still(limit)
  expect not stillness.has_stopped
  stillness.keep_still(1)
  expect stillness.has_stopped
}

test "a long pause is forgotten after one beat without a still spell" {
  var stillness = Stillness.new()
  stillness.keep_still(10_000)
  stillness.start_beat(was_hurried: false)
  stillness.move()
  stillness.start_beat(was_hurried: false)
  stillness.keep_still(151)
  expect stillness.has_stopped
}

type StillMs = Int where 0 <= it <= 2200
type Thousandth = Int where 0 <= it < 1000

// Where noise breaks into a spell, for 20 ms each time.
type Blips = List<Thousandth> where it.size <= 7

test "a hand that's still as long in every beat hasn't stopped, wherever noise breaks its spells" (
  still_ms: StillMs,
  beats: [Blips; 4],
) {
  var stillness = Stillness.new()
  for index, blips in beats {
    for ms in 0..still_ms {
      is_broken = blips.any(place => 0 <= ms - place * still_ms / 1000 < 20)
      stillness.observe(not is_broken, per_ms, is_sinking: false)
    }

    // The first spell is the count-in's, when there's nothing to stop.
    expect index == 0 or not stillness.has_stopped
    stillness.move()
    stillness.start_beat(was_hurried: false)
  }
}
