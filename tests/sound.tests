// The stage compares every step's sound with the strikes. These listen for what a child would miss.

import ../clockwork { Band, Instrument, Note, Part, sample_rate }
import ../waving { Hand }
import ./stage { Stage, even_part, soloist }
import ./times { seconds }

fn sample_at(time: F64) -> Int {
  (time * F64(sample_rate)).round().to_int() else panic("no time")
}

// The time from the first sound to the last, in milliseconds.
fn ringing_ms(sound: [i16]) -> Int {
  first = sound.find_where(sample => sample != 0) else panic("there's no sound")
  last = sound.find_last_where(sample => sample != 0) else panic("there's no sound")
  (last - first) * 1000 / sample_rate
}

test "each figure plays its own instrument, which rings on after the band has finished" {
  // A note fades to nothing a little before its longest partial ends.
  (instrument, length_ms) =
    each((Instrument.bell, 2000), (:xylophone, 700), (:bass, 1300), (:drum, 300))
  var stage = Stage.new([Part { ..even_part(100, 480, 1), instrument }]), hand = Hand.new()
  hand.add_phrase(1.0, [0.5, 0.5])
  stage.follow(edit hand, 2.1)
  expect stage.state == :finished

  stage.follow(edit hand, 4.5)
  expect length_ms * 8 / 10 < ringing_ms(stage.sound) <= length_ms
}

test "a stroke that lands after the baton has stopped is heard, and rings out" {
  notes: List<Note> = [Note { tick: 0, pitch: 72 }, Note { tick: 16 * 480, pitch: 72 }]
  var stage = Stage.new([Part { instrument: :bell, wind_up_ms: 1800, notes }]), hand = Hand.new()
  hand.add_phrase(1.0, [0.5, 0.5])
  stage.follow(edit hand, 3.0)
  expect stage.state == :waiting and stage.releases[0].size == 1 and stage.landings[0].is_empty()

  stage.follow(edit hand, 6.0)
  expect stage.state == :waiting
  expect stage.sound.find_where(sample => sample != 0) == sample_at(stage.landings[0][0]) + 1
  expect ringing_ms(stage.sound) > 1600
}

test "a note that's ringing when the band starts to wait isn't cut off" {
  notes: List<Note> = [Note { tick: 0, pitch: 72 }, Note { tick: 16 * 480, pitch: 72 }]
  var stage = Stage.new([Part { instrument: :bell, wind_up_ms: 100, notes }]), hand = Hand.new()
  hand.add_phrase(1.0, [0.5, 0.5])
  stage.follow(edit hand, 2.8)
  expect stage.state == :waiting and stage.landings[0].size == 1

  stage.follow(edit hand, 4.5)
  expect ringing_ms(stage.sound) > 1600
}

test "a band that's too loud clips, and doesn't wrap around" {
  var alone = Band.new(soloist(1))
  var crowd = Band.new(List.filled(20, even_part(100, 480, 1)))
  var hand = Hand.new(), one = [i16(0); 240], many = [i16(0); 240], clipped = 0
  hand.add_phrase(1.0, [0.5, 0.5])
  for now in 0..120_000 by 240 {
    reading = hand.reading(seconds(now))
    _ = alone.step(reading, edit one)
    _ = crowd.step(reading, edit many)
    for i in 0..240 { expect many[i] == (20 * Int(one[i])).clamp(-32_768, 32_767) }
    clipped += many.count(sample => sample == 32_767)
  }

  expect clipped > 0
}
