import ./score { WindUpMs }

fn figure_with(wind_up_ms: WindUpMs, ticks: [u32]) -> Figure {
  require ticks.is_sorted()  // Band.new refuses any other part.

  Figure.new(Part {
    instrument: :bell,
    wind_up_ms,
    notes: ticks.map(tick => Note { tick, pitch: 60 }),
  })
}

// Plays for two seconds at 120 beats a minute, with the score's first beat at 24,000 samples, and
// returns when each note sounded. The plan is taken away at `stop`.
fn landings(edit figure: Figure, span: Span, stop: Int = 96_000) -> List<Int> {
  var times = List<Int>(), now = 0
  while now < 96_000 {
    figure.step(
      if now < stop { Plan { beat: -1, age: now, period: 24_000 } } else { none },
      span,
      level: 100,
    )
    for slot in figure.strikes {
      if slot is some(strike) { times.push(now + strike.offset) }
    }

    now += span
  }

  times
}

test "a note lands on its exact sample, whatever the wind-up and the span" {
  var figure = figure_with(each(1, 60, 333, 450), [0, 240, 481])
  expect landings(edit figure, each(7, 240, 960)) == [24_000, 36_000, 48_050]
}

test "two arms play a chord, and a third note has to wait for one of them" {
  var figure = figure_with(100, [0, 0, 0])
  expect landings(edit figure, 240) == [24_000, 24_000, 29_040]
}

test "a note that's asked for too late still takes the whole wind-up" {
  var figure = figure_with(700, [0])
  expect landings(edit figure, 240) == [33_600]
}

test "with no plan, released strokes land and no others start" {
  var figure = figure_with(400, [0, 240, 480])
  expect landings(edit figure, 240, stop: 20_000) == [24_000, 36_000]
  expect figure.released() == 2 and figure.played() == 2
}

test "the sound starts where the stroke lands" {
  var figure = figure_with(10, [0]), mix = [Amplitude(0); 960]
  figure.step(Plan { beat: 0, age: -700, period: 24_000 }, 960, level: 100)
  figure.render(edit mix)

  // The wave starts from zero, so its first sample is silent too.
  expect mix.find_where(sample => sample != 0) == 701
}

test "an arm rises to its full height and falls back, without a jump" {
  expect cam_height(1000) == 0 and cam_height(250) == full_lift and cam_height(0) == 0
  for left in 0..250 { expect 0 <= cam_height(left + 1) - cam_height(left) <= 8 }
  for left in 250..1000 { expect 0 <= cam_height(left) - cam_height(left + 1) <= 4 }
}

test "the arms take turns, and each is at the top a quarter of a wind-up before its note" {
  var figure = figure_with(100, [0, 240]), arms_at = Map<Int, [Lift; 2]>()
  for now in 0..48_000 by 240 {
    arms_at[now] = figure.arms()
    figure.step(Plan { beat: -1, age: now, period: 24_000 }, 240, level: 100)
  }

  expect arms_at.get(22_800) == [full_lift, 0] and arms_at.get(34_800) == [0, full_lift]
  for now in [0, 19_200, 24_000, 36_000, 47_760] { expect arms_at.get(now) == [0, 0] }
}

// The same plan, with new wind-ups given at some times. For each note, this returns the start of
// the span in which it was released, and when it sounded.
fn strokes_with(edit figure: Figure, changes: [(Int, WindUpMs)]) -> List<(Int, Int)> {
  var releases = List<Int>(), strokes = List<(Int, Int)>()
  for now in 0..96_000 by 240 {
    for (time, ms) in changes {
      if time == now { figure.set_wind_up(ms) }
    }

    figure.step(Plan { beat: -1, age: now, period: 24_000 }, 240, level: 100)
    releases.grow_to(figure.released(), now)
    for slot in figure.strikes {
      if slot is some(strike) { strokes.push((releases[strike.index], now + strike.offset)) }
    }
  }

  strokes
}

test "a new wind-up is for the next stroke, and not for the one under way" {
  var figure = figure_with(200, [0, 480])
  (ms, release) = each((1, 47_760), (100, 43_200), (500, 24_000))
  expect strokes_with(edit figure, [(19_200, ms)]) == [(14_400, 24_000), (release, 48_000)]
}

test "a shorter wind-up doesn't let a note overtake a late one" {
  // The third note is due at 48,000, and has a free arm from 24,240.
  var figure = figure_with(400, [0, 240, 480])
  expect strokes_with(edit figure, [(9600, 1500), (12_000, 100)])
    == [(4800, 24_000), (9600, 81_600), (76_800, 81_600)]
}

test "the time that a note needs allows for a slower stroke ahead of it" {
  var figure = figure_with(1500, [0, 4800])
  figure.step(Plan { beat: -1, age: 0, period: 24_000 }, 240, level: 100)
  (ms, needed) = each((100, 71_760), (1495, 71_760), (1500, 72_000), (2000, 96_000))
  figure.set_wind_up(ms)
  expect figure.time_needed() == needed
}

test "an arm that's under way goes on as it would have, whatever wind-up is given" {
  var figure = figure_with(400, [0]), plain = figure_with(400, [0])
  ms = each(1, 100, 65_535)
  for now in 0..24_240 by 240 {
    if now == 9600 { figure.set_wind_up(ms) }
    expect figure.arms() == plain.arms()
    figure.step(Plan { beat: -1, age: now, period: 24_000 }, 240, level: 100)
    plain.step(Plan { beat: -1, age: now, period: 24_000 }, 240, level: 100)
  }

  expect figure.is_finished()
}
