// Motions that waving.stet's hand can't make. Times are in seconds, and accelerations in g.

import math { pi, tau }
import random
import ../clockwork { Reading }
import ../waving { Hand, Manner, Style }
import ./stage { Stage }
import ./times { seconds }

pub fn thousandths(g: F64) -> i16 { i16((1000.0 * g).to_int_clamped(-16_000, 16_000)) }

pub fn upright(z: i16) -> Reading { Reading { x: 0, y: 0, z } }

// What a baton feels along its own x and z, with gravity left in.
pub data Felt { x: F64, z: F64 }

// `noise` is in thousandths of g, and `turn` is the sensor's angle about its y axis, in degrees.
// `scale` is what it reads for 1 g.
pub data Sensor {
  noise: F64 = 0.0,
  turn: F64 = 0.0,
  scale: F64 = 1.0,
  rng: random.Rng = random.new(1),
}

pub fn Sensor.new(noise: Int, turn: Int, seed: u64) -> Sensor {
  Sensor { noise: F64(noise), turn: F64(turn), rng: random.new(seed) }
}

pub fn Sensor.read(edit self, felt: Felt) -> Reading {
  (sin, cos) = (@turn.to_radians().sin(), @turn.to_radians().cos())
  Reading {
    x: @measure(felt.x * cos + felt.z * sin),
    y: @measure(0.0),
    z: @measure(felt.z * cos - felt.x * sin),
  }
}

fn Sensor.measure(edit self, g: F64) -> i16 {
  thousandths(g * @scale + @rng.normal() * @noise / 1000.0)
}

// Steps a band through a motion, until a time.
pub fn Sensor.play(edit self, edit stage: Stage, until: F64, motion: fn(F64) -> Felt) {
  while seconds(stage.now) < until { stage.step(@read(motion(seconds(stage.now)))) }
}

const forearm_length = 0.3

// The end of a forearm that's `angle` above level, with that angle's first two derivatives.
fn on_forearm(angle: F64, speed: F64, acceleration: F64) -> Felt {
  Felt {
    x: angle.sin() - forearm_length * speed * speed / 9.81,
    z: angle.cos() + forearm_length * acceleration / 9.81,
  }
}

// Swings through `arc` metres about `centre` degrees above level, and first beats at 2 s.
pub data Forearm { centre: F64, arc: F64, period: F64 }

pub fn Forearm.at(self, time: F64) -> Felt {
  (centre, reach, rate) = (@centre.to_radians(), @arc / 2.0 / forearm_length, tau / @period)
  if time < 2.0 - @period / 2.0 { return on_forearm(centre + reach, 0.0, 0.0) }

  (sin, cos) = ((rate * (time - 2.0)).sin(), (rate * (time - 2.0)).cos())
  on_forearm(centre - reach * cos, reach * rate * sin, reach * rate * rate * cos)
}

pub fn Forearm.rise_mm(self) -> F64 {
  2000.0 * forearm_length * @centre.to_radians().cos() * (@arc / 2.0 / forearm_length).sin()
}

// Accelerates at `g` along a line that's `slant` degrees from upright.
pub fn along_line(g: F64, slant: F64 = 0.0) -> Felt {
  Felt { x: g * slant.to_radians().sin(), z: 1.0 + g * slant.to_radians().cos() }
}

// A hand that leaves the noise and the grip to a Sensor.
pub fn exact(style: Style, height: F64 = 0.2) -> Hand {
  Hand.new(Manner { style, height, noise: 0.0, tilt: 0.0 })
}

// The acceleration of a hand that was made with `exact`.
pub fn acceleration_of(edit hand: Hand, time: F64) -> F64 {
  F64(hand.reading(time).z) / 1000.0 - 1.0
}

// Steps a band through such a hand's swings, along a line that's `slant` degrees from upright.
pub fn Sensor.follow(edit self, edit stage: Stage, edit hand: Hand, until: F64, slant: F64 = 0.0) {
  @play(edit stage, until, time => along_line(acceleration_of(edit hand, time), slant))
}

// Raises the hand `height` metres along half a cosine, and leaves it there. A drop is negative.
pub data Glide { start: F64, height: F64 = 0.15, length: F64 = 0.5 }

pub fn Glide.acceleration(self, time: F64) -> F64 {
  done = (time - @start) / @length
  if 0.0 <= done < 1.0 {
    @height / 2.0 * (pi / @length).powi(2) * (pi * done).cos() / 9.81
  } else {
    0.0
  }
}

// The same glide from the elbow, by a forearm that begins level.
pub fn Glide.pivoted(self, time: F64) -> Felt {
  phase = pi * ((time - @start) / @length).clamp(0.0, 1.0)
  reach = @height / 2.0 / forearm_length
  acceleration = @acceleration(time) * 9.81 / forearm_length
  on_forearm(reach * (1.0 - phase.cos()), reach * pi / @length * phase.sin(), acceleration)
}

// A resting hand's arm drops `height` metres, starting now, and the band has to wait throughout.
pub fn drop_arm(edit stage: Stage, edit hand: Hand, height: F64, length: F64) {
  drop = Glide { start: seconds(stage.now), height: -height, length }
  tilt = Manner {}.tilt
  while seconds(stage.now) < drop.start + length {
    (rest, up) = (hand.reading(seconds(stage.now)), drop.acceleration(seconds(stage.now)))
    stage.step(Reading {
      x: rest.x + thousandths(0.6 * up * tilt.sin()),
      y: rest.y + thousandths(-0.8 * up * tilt.sin()),
      z: rest.z + thousandths(up * tilt.cos()),
    })

    expect stage.state == :waiting
  }
}

// Raises the hand `height` metres, and leaves it there. It gains speed for `gain`, keeps that speed
// for `coast`, and loses it over `loss`.
pub data Move { start: F64, height: F64, gain: F64, coast: F64, loss: F64 }

pub fn Move.end(self) -> F64 { @start + @gain + @coast + @loss }

pub fn Move.acceleration(self, time: F64) -> F64 {
  speed = @height / (@gain / 2.0 + @coast + @loss / 2.0)
  speed * (bump(time - @start, @gain) - bump(@end() - time, @loss)) / 9.81
}

// Half a sine wave, whose area is 1.
fn bump(time: F64, length: F64) -> F64 {
  if 0.0 <= time < length { pi / 2.0 / length * (pi * time / length).sin() } else { 0.0 }
}

// Moves at an even speed, between turns that take `turn`. It rests until the top before its first
// beat, and from the top after its last.
pub data EvenHand {
  first: F64 = 2.0,
  count: Size = 20,
  height: F64 = 0.25,
  period: F64 = 1.0,
  turn: F64 = 0.2,
}

pub fn EvenHand.beats(self) -> List<F64> { List.filled_by(@count, i => @first + F64(i) * @period) }

pub fn EvenHand.end(self) -> F64 { @first + (F64(@count) - 0.5) * @period }

pub fn EvenHand.acceleration(self, time: F64) -> F64 {
  half = @period / 2.0
  if not (@first - half <= time < @end()) { return 0.0 }

  // The turns are numbered from the first beat, so the odd ones are tops.
  number = ((time - @first) / half).round()
  distance = time - @first - number * half
  if distance.abs() > @turn / 2.0 { return 0.0 }

  speed = @height / (half - @turn + 2.0 * @turn / pi)
  (pi * number).cos() * pi * speed / @turn * (pi * distance / @turn).cos() / 9.81
}

// Its height is in proportion to asin(-sharpness cos), which is even at 1 and smooth near 0. It
// beats 20 times from 2 s, and rests before and after.
pub data RoundHand { height: F64 = 0.15, period: F64 = 1.0, sharpness: F64 = 0.9 }

pub fn RoundHand.beats(self) -> List<F64> { List.filled_by(20, i => 2.0 + F64(i) * @period) }

pub fn RoundHand.acceleration(self, time: F64) -> F64 {
  done = (time - 2.0) / @period
  if not (-0.5 <= done < 19.5) { return 0.0 }

  sine = @sharpness * (tau * done).cos()
  bend = sine * (1.0 - @sharpness.powi(2)) / (1.0 - sine * sine).pow(1.5)
  @height / 2.0 / @sharpness.asin() * (tau / @period).powi(2) * bend / 9.81
}
