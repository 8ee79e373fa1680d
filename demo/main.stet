// A simulated child conducts a round. She speeds up through a soft passage, wanders off, and comes
// back to end it slowly. This prints what each figure did, and saves the sound if it's given a
// file's name.

import clockwork { Band, sample_rate }
import io
import ../waving { Hand, Manner }
import ./chart { Row }
import ./tune
import ./wav

// The baton gives 200 readings a second.
const span = sample_rate / 200
const column_ms = 50
const column = sample_rate * column_ms / 1000
const length = 32 * sample_rate

// Her usual swings are a little bigger than this, and her soft ones about half of it.
const full_swing_mm = 170

fn child() -> Hand {
  var hand = Hand.new(Manner { style: :bouncing, noise: 60.0 })
  heights = List.filled_by(21, beat => if 7 <= beat < 13 { 0.09 } else { 0.2 })
  hand.add_phrase(1.0, List.filled_by(21, beat => 0.6 - 0.008 * F64(beat)), heights)
  hand.add_phrase(15.5, List.filled_by(22, beat => 0.56 + 0.006 * F64(beat)))
  hand
}

data Performance { sound: List<i16>, rows: List<Row> }

fn perform() -> Performance {
  parts = tune.parts()
  var band = Band.new(parts), hand = child(), sound = List.filled(length, i16(0))
  var baton = Row { name: "baton", cells: List.filled(length / column, " ") }
  var figures = parts.map(part => {
    Row { name: "{part.instrument.name} {part.wind_up_ms} ms", cells: baton.cells }
  })

  band.set_full_swing(full_swing_mm)
  for now in 0..length by span {
    reading = hand.reading(F64(now) / F64(sample_rate))
    frame = band.step(reading, edit sound[now..now + span])

    at = now / column
    if frame.state is :waiting { baton.cells[at] = "." }
    if frame.beat_ago is some(ago) { baton.cells[(now - ago) / column] = "v" }
    for index in 0..band.size() {
      pose = band.pose(index)
      edit cell = figures[index].cells[at]
      if pose.strikes[0] is not none {
        cell = "*"
      } else if cell != "*" {
        cell = chart.height_cell(max(pose.arms[0], pose.arms[1]))
      }
    }
  }

  Performance { sound, rows: [baton] + figures }
}

fn main() -> u8 {
  args = Env.args()
  if args.size > 1 {
    Log.line("usage: demo [FILE.wav]")
    return 2
  }

  show = perform()
  Console.print("v is a beat and * a note. Bars are a figure's higher arm, and dots show waiting.")
  Console.print(chart.draw(show.rows, column_ms).trim_end())
  if args.first() is some(file) { io.save("{file}", wav.encode(show.sound, sample_rate)) }
  0
}
