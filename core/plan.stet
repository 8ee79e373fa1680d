// Ties the score to the baton, so that each note has a time at which it should sound.

import ./samples { Period, max_period, max_span }
import ./score { max_wind_up, ticks_per_beat }

// A beat of the score. The range has room for a count-in before the first tick and a beat after the
// last.
pub type ScoreBeat = Int where -1000 <= it <= 10_000_000

// How long ago a beat was. The tracker's estimate of it can be a little in the future.
pub type BeatAge = Int where -max_period <= it <= 2 * max_period

// Says that `beat` was `age` ago, and that another comes every `period`.
pub data Plan { beat: ScoreBeat, age: BeatAge, period: Period }

// Returns the time until a tick should sound, which is negative if that has passed.
pub fn Plan.time_until(self, tick: u32) -> Int {
  // The next beat is a period after this one, and every tick is in proportion, rounded down.
  spec ticks = Int(tick) - @beat * ticks_per_beat
  claim if ticks == ticks_per_beat { result == @period - @age }
  claim 0 <= ticks * @period - (result + @age) * ticks_per_beat < ticks_per_beat

  ((Int(tick) - @beat * ticks_per_beat) * @period).floor_div(ticks_per_beat) - @age
}

// Returns the furthest that `beat` could be, if a tick has to be at least `time` away.
pub fn Plan.last_beat_allowing(self, tick: u32, time: Int) -> Int {
  require -max_period <= time <= 2 * max_wind_up + max_span
  claim result >= -1000

  (Int(tick) * @period - (time + @age) * ticks_per_beat).floor_div(@period * ticks_per_beat)
}
