// The stage checks that notes land in order, and that each stroke takes the wind-up that its figure
// had as it was released.

import sim
import tasks
import ../clockwork { Band, Lift, WindUpMs }
import ../waving { Hand }
import ./cams { expect_cams }
import ./stage { Stage, even_part, soloist, trio }
import ./times { expect_times, seconds, times_from }

// A smooth hand that beats every 0.6 s from 2 s.
fn steady_hand() -> Hand {
  var hand = Hand.new()
  hand.add_phrase(2.0, List.filled(30, 0.6))
  hand
}

// The first three of a part's eight strokes take one time, and the other five take another.
fn expect_strokes(stage: Stage, part: Size, first: F64, rest: F64) {
  lengths = List.filled_by(8, i => stage.landings[part][i] - stage.releases[part][i])
  expect_times(lengths, List.filled(3, first) + List.filled(5, rest), 0.005)
}

// Plays eight notes on a figure that's given a new wind-up at 4.5 s.
fn changed_midway(from: WindUpMs, to: WindUpMs, full_swing: Int? = none) -> Stage {
  var stage = Stage.new([even_part(from, 480, 8)]), hand = steady_hand()
  if full_swing is some(mm) { stage.set_full_swing(mm) }
  stage.follow(edit hand, 4.5)
  stage.set_wind_up(0, to)
  stage.follow(edit hand, 9.0)
  stage
}

// Steps both bands with one reading, and expects the same frame, poses and sound.
fn step_alike(edit a: Band, edit b: Band, edit hand: Hand, now: Int) {
  var audio = [i16(0); 240], other = [i16(0); 240]
  reading = hand.reading(seconds(now))
  expect a.step(reading, edit audio) == b.step(reading, edit other) and audio == other
  for part in 0..a.size() { expect a.pose(part) == b.pose(part) }
}

test "a band that's given its wind-ups before its first reading plays as one made with them" {
  var parts = trio(8)
  for edit part in parts { part.wind_up_ms = 300 }

  var band = Band.new(parts), made = Band.new(trio(8)), hand = steady_hand()
  for part, ms in [60, 220, 650] { band.set_wind_up(part, ms) }
  for now in 0..480_000 by 240 { step_alike(edit band, edit made, edit hand, now) }
  expect band.pose(0).played == 32 and band.pose(2).played == 8
}

test "giving a figure the wind-up that it has, or one that's then taken back, changes nothing" {
  var band = Band.new(trio(8)), plain = Band.new(trio(8)), hand = steady_hand()
  detour = each(none, some(1), some(65_535))
  for now in 0..480_000 by 240 {
    for part, ms in [60, 220, 650] {
      if detour is some(other) { band.set_wind_up(part, other) }
      expect band.pose(part) == plain.pose(part)
      band.set_wind_up(part, ms)
    }

    step_alike(edit band, edit plain, edit hand, now)
  }

  expect band.pose(0).played == 32 and band.pose(2).played == 8
}

test "a figure that's given a longer wind-up releases earlier, and stays on the beat" {
  stage = changed_midway(100, 300)
  expect_times(stage.landings[0], times_from(3.2, 8, 0.6))
  expect_strokes(stage, 0, 0.1, 0.3)
}

test "a figure that's given a shorter wind-up releases later, and still lifts its arm fully" {
  var stage = Stage.new([even_part(300, 480, 8)]), hand = steady_hand(), highest = [0; 8]
  while seconds(stage.now) < 9.0 {
    if seconds(stage.now) == 4.5 { stage.set_wind_up(0, 100) }
    stage.step(hand.reading(seconds(stage.now)))
    pose = stage.band.pose(0)
    for note in pose.played..pose.released {
      highest[note] = max(highest[note], pose.arms[note % 2])
    }
  }

  expect_times(stage.landings[0], times_from(3.2, 8, 0.6))
  expect_strokes(stage, 0, 0.3, 0.1)
  expect highest.all(height => height > 950)
}

test "only the later of two wind-ups counts, and only for the figure that it's given to" {
  var stage = Stage.new(List.filled(2, even_part(200, 480, 8))), hand = steady_hand()
  stage.follow(edit hand, 4.5)
  stage.set_wind_up(0, 50)
  stage.set_wind_up(0, 300)
  expect stage.band.wind_up_ms(0) == 300 and stage.band.wind_up_ms(1) == 200

  stage.follow(edit hand, 9.0)
  expect_strokes(stage, 0, 0.2, 0.3)
  expect_strokes(stage, 1, 0.2, 0.2)
  for times in stage.landings { expect_times(times, times_from(3.2, 8, 0.6)) }
}

test "a note sounds late if a longer wind-up leaves too little time for it" {
  expect_times(changed_midway(100, 700).landings[0], [3.2, 3.8, 4.4, 5.2, 5.6, 6.2, 6.8, 7.4])
}

test "a wind-up doesn't wake a waiting band, and the next count-in allows for it" {
  (is_changed, restart) = each((true, 10.8), (false, 10.2))
  var stage = Stage.new(soloist(12)), hand = Hand.new()
  hand.add_phrase(2.0, List.filled(5, 0.6))
  hand.add_phrase(9.0, List.filled(14, 0.6))
  stage.follow(edit hand, 7.0)
  played = stage.landings[0].size
  if is_changed { stage.set_wind_up(0, 650) }
  while seconds(stage.now) < 9.6 {
    stage.step(hand.reading(seconds(stage.now)))
    expect stage.state == :waiting
  }

  stage.follow(edit hand, 17.0)
  expect 0 < played < 12
  expect_times(stage.landings[0][played..], times_from(restart, 12 - played, 0.6))
}

test "a count-in allows for a wind-up that's given before its second beat is noticed, and no later" {
  var rehearsal = Stage.new([]), twin = steady_hand()
  while rehearsal.heard.size < 2 { rehearsal.step(twin.reading(seconds(rehearsal.now))) }

  // The rehearsal has just taken the reading that reveals the beat.
  (change, first) = each((rehearsal.now - 240, 3.8), (rehearsal.now, 3.2))
  var stage = Stage.new([even_part(100, 480, 8), even_part(100, 480, 8)]), hand = steady_hand()
  stage.follow(edit hand, seconds(change))
  stage.set_wind_up(1, 650)
  stage.follow(edit hand, 9.0)
  expect_times(stage.landings[0], times_from(first, 8, 0.6))
  expect_times(stage.landings[1][..1], [max(first, seconds(change) + 0.65)])
  expect_times(stage.landings[1][1..], times_from(first + 0.6, 7, 0.6))
}

// The second of two figures releases its fourth note at 4.35 s with a wind-up that's far too long,
// and is corrected before it has an arm free for the fifth.
fn with_slow_stroke(edit hand: Hand, ms: WindUpMs) -> Stage {
  var stage = Stage.new(List.filled(2, even_part(100, 480, 8)))
  stage.follow(edit hand, 4.35)
  stage.set_wind_up(1, ms)
  stage.step(hand.reading(4.35))
  stage.set_wind_up(1, 100)
  stage
}

test "notes wait behind a slow stroke, and the band waits for them by whole beats" {
  var hand = steady_hand(), stage = with_slow_stroke(edit hand, 2550)
  stage.follow(edit hand, 10.0)
  expect_times(stage.landings[0], [3.2, 3.8, 4.4, 6.2, 6.8, 7.4, 8.0, 8.6])
  expect_times(stage.landings[1], [3.2, 3.8, 4.4, 6.9, 6.9, 7.4, 8.0, 8.6])
  expect stage.landings[1][3] == stage.landings[1][4]
}

test "a note that waits behind a slow stroke isn't played in a stop, and a count-in allows for it" {
  (restart, first) = each((7.0, 10.0), (12.0, 13.8))
  var hand = Hand.new()
  hand.add_phrase(2.0, List.filled(5, 0.6))
  hand.add_phrase(restart, List.filled(12, 0.6))
  var stage = with_slow_stroke(edit hand, 5150)
  stage.follow(edit hand, 17.0)
  expect_times(stage.landings[1], [3.2, 3.8, 4.4, 9.5] + times_from(first, 4, 0.6))
  expect_times(stage.landings[0][3..], times_from(first - 0.6, 5, 0.6))
}

type Figure = Int where 0 <= it < 3
type LongWindUp = Int where 1 <= it <= 2500
type Readings = Int where 0 <= it <= 30
type LongGapMs = Int where 250 <= it <= 1500

// A wind-up, and how many readings come before it's given.
data Change { after: Readings, part: Figure, ms: LongWindUp }

test "however the wind-ups change, each note is played in order, and each arm follows its stroke" (
  gaps_ms: [LongGapMs; 6],
  changes: [Change; 16],
) {
  var stage = Stage.new(trio(6)), plain = Stage.new(trio(600)), hand = Hand.new(), next = 0
  hand.add_phrase(1.2, [0.6] + gaps_ms.map(ms => F64(ms) / 1000.0) + List.filled(150, 0.5))

  var readings = -90, poses = List<(F64, List<[Lift; 2]>)>()
  while stage.state != :finished {
    while changes.get(next) is some(change) and change.after <= readings {
      stage.set_wind_up(change.part, change.ms)
      next += 1
      readings = 0
    }

    expect seconds(stage.now) < 70.0
    reading = hand.reading(seconds(stage.now))
    stage.step(reading, 960)
    readings += 1
    poses.push((seconds(stage.now), List.filled_by(3, part => stage.band.pose(part).arms)))

    // The changes don't start or stop the band, or move its beat.
    plain.step(reading, 960)
    if stage.state != :finished {
      expect stage.state == plain.state and stage.expected == plain.expected
    }
  }

  expect stage.landings.map(times => times.size) == [24, 12, 6]
  expect_cams(stage, poses)
}

test "a wind-up leaves the level and the full swing as they were" {
  soft = changed_midway(100, 300, full_swing: 400)
  expect soft.loudnesses[0].all(loudness => 46 <= loudness <= 53)
  expect soft.state == :finished and soft.landings == changed_midway(100, 300).landings
}

// Gives a figure of a new trio a wind-up, and reads it back.
fn read_back(part: Size, ms: Int) -> Int {
  var band = Band.new(trio(8))
  band.set_wind_up(part, ms)
  band.wind_up_ms(part)
}

test "a wind-up is from 1 to 65,535 ms" {
  ms = each(1, 65_535)
  expect read_back(each(0..3), ms) == ms
}

test "a wind-up that's out of range, or is for a figure that the band doesn't have, is refused" {
  sim.allow_panics(1)
  (part, ms) = each((0, 0), (0, 65_536), (3, 300))
  expect tasks.isolated(() => read_back(part, ms)) fails tasks.StopReport { reason: :panic, .. }
}

test "the beats that are repeated for the longest wind-up are only won back by a count-in" {
  // Two strokes land at about 69.25 s. The band leaves time for a third, unless it's stopped.
  (stops, next) = each((false, 134.75), (true, 69.5))
  var stage = Stage.new(List.filled(2, even_part(100, 480, 12))), hand = Hand.new()
  hand.add_phrase(2.0, List.filled(if stops { 12 } else { 540 }, 0.25))
  if stops { hand.add_phrase(9.0, List.filled(250, 0.25)) }

  stage.follow(edit hand, 3.7)
  stage.set_wind_up(1, 65_535)
  stage.follow(edit hand, 4.7)
  stage.set_wind_up(1, 1)
  stage.follow(edit hand, next + 1.5)
  expect stage.state == :finished
  expect_times(stage.landings[1][6..8], [69.235, 69.285], 0.005)
  expect_times(stage.landings[0][8..], times_from(next, 4, 0.25))
  expect_times(stage.landings[1][8..], stage.landings[0][8..])
}

test "a wind-up that grows from 100 to 300 ms moves the releases, and not the notes" {
  var stage = Stage.new(soloist(4)), hand = Hand.new()
  hand.add_phrase(1.0, List.filled(5, 0.5))
  stage.follow(edit hand, 2.6)
  stage.set_wind_up(0, 300)
  stage.follow(edit hand, 5.0)
  expect stage.releases[0].map(time => time.to_fixed(1)) == ["1.9", "2.4", "2.7", "3.2"]
  expect stage.landings[0].map(time => time.to_fixed(1)) == ["2.0", "2.5", "3.0", "3.5"]
}
