fn Stillness.rest(edit self, ms: Int) {
  for _ in 0..ms { @observe(true, per_ms) }
}

fn Stillness.move(edit self) { @observe(false, per_ms) }

test "a rest is a stop once it's 150 ms more than twice the longest in the beat before" {
  var stillness = Stillness.new()
  (longest, limit) = each((0, 150), (100, 350), (900, 1950))
  for ms in [longest / 2, longest, longest / 3] {
    stillness.rest(ms)
    stillness.move()
  }

  stillness.start_beat()
  stillness.rest(limit)
  expect not stillness.has_stopped
  stillness.rest(1)
  expect stillness.has_stopped
}

test "if the rests in the beat before add up to over twice the longest, their total is allowed" {
  var stillness = Stillness.new()
  for _ in 0..8 {
    stillness.rest(100)
    stillness.move()
  }

  stillness.start_beat()
  stillness.rest(950)
  expect not stillness.has_stopped
  stillness.rest(1)
  expect stillness.has_stopped
}

test "short rests don't add up to a stop" {
  var stillness = Stillness.new()
  for _ in 0..10 {
    stillness.rest(150)
    stillness.move()
  }

  expect not stillness.has_stopped
}

test "a rest is a stop only once it's been held for 120 ms, less a quarter of its time sinking" {
  var stillness = Stillness.new()
  stillness.rest(100)
  stillness.move()
  for _ in 0..2 {
    stillness.rest(60)
    for _ in 0..100 { stillness.observe(true, per_ms, is_sinking: true) }
  }

  stillness.rest(50)
  expect not stillness.has_stopped
  stillness.rest(1)
  expect stillness.has_stopped
}

test "the moments in which noise hides a long float don't add up to a stop" {
  var stillness = Stillness.new()
  for _ in 0..10 {
    stillness.rest(30)
    for _ in 0..120 { stillness.observe(true, per_ms, is_sinking: true) }
  }

  expect not stillness.has_stopped
}

test "a stop lasts until the next beat, even if the baton moves" {
  var stillness = Stillness.new()
  stillness.rest(200)
  stillness.move()
  expect stillness.has_stopped
  stillness.start_beat()
  expect not stillness.has_stopped
}

test "a rest that became too long after a beat fell isn't a stop before that beat" {
  var stillness = Stillness.new()
  stillness.rest(251)
  stillness.move()
  expect stillness.had_stopped(101 * per_ms) and not stillness.had_stopped(102 * per_ms)
}

test "a hurried beat's short rest doesn't lower the limit, until the beat after" {
  var stillness = Stillness.new()
  (is_later, limit) = each((false, 750), (true, 350))
  stillness.rest(300)
  stillness.start_beat()
  stillness.rest(100)
  stillness.start_beat(was_hurried: true)
  if is_later {
    stillness.rest(100)
    stillness.start_beat()
  }

  stillness.rest(limit)
  expect not stillness.has_stopped
  stillness.rest(1)
  expect stillness.has_stopped
}

test "a long pause is forgotten after one beat without a rest" {
  var stillness = Stillness.new()
  stillness.rest(10_000)
  stillness.start_beat()
  stillness.move()
  stillness.start_beat()
  stillness.rest(151)
  expect stillness.has_stopped
}

type StillMs = Int where 0 <= it <= 2200
type Thousandth = Int where 0 <= it < 1000

// Where noise breaks into a rest, for 20 ms each time.
type Blips = List<Thousandth> where it.size <= 7

test "a hand that rests as long in every beat hasn't stopped, wherever noise breaks its rests" (
  rest_ms: StillMs,
  beats: [Blips; 4],
) {
  var stillness = Stillness.new()
  for index, blips in beats {
    for ms in 0..rest_ms {
      is_broken = blips.any(place => 0 <= ms - place * rest_ms / 1000 < 20)
      stillness.observe(not is_broken, per_ms)
    }

    // The first rest is the count-in's, when there's nothing to stop.
    expect index == 0 or not stillness.has_stopped
    stillness.move()
    stillness.start_beat()
  }
}
