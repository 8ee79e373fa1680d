// The first look at the sensor's readings, which drops wild ones and measures their noise.

import ./acceleration { Capped, Reading, strongest }
import ./arithmetic { approach, unit }
import ./samples { Span, per_ms }
import ./smoother { Smoothed }

// The time constant with which the noise is averaged.
const noise_time = 1000 * per_ms

pub type Denoiser {
  recent: [Reading; 2] = [Reading { x: 0, y: 0, z: 0 }; 2],
  deviation: Smoothed = 0,
}

pub fn Denoiser.new() -> Denoiser { Denoiser {} }

// The sensor's noise, as a standard deviation.
pub fn Denoiser.noise(self) -> Capped { @deviation / unit }

// Returns the median of the latest three readings, which lags by one. That drops a single wild
// reading, which would otherwise tilt the estimate of gravity for a second or more.
pub fn Denoiser.clean(edit self, reading: Reading, span: Span) -> Reading {
  (a, b) = (@recent[0], @recent[1])
  @recent = [b, reading]

  // A hand's acceleration hardly bends from one reading to the next, so the bend is nearly all
  // noise. On each axis, it averages about twice the noise's standard deviation.
  total = bend(a.x, b.x, reading.x) + bend(a.y, b.y, reading.y) + bend(a.z, b.z, reading.z)
  @deviation = approach(@deviation, min(total / 6, strongest) * unit, span, noise_time)

  Reading {
    x: median(a.x, b.x, reading.x),
    y: median(a.y, b.y, reading.y),
    z: median(a.z, b.z, reading.z),
  }
}

fn bend(a: i16, b: i16, c: i16) -> Int { (Int(a) - 2 * Int(b) + c).abs() }

fn median(a: i16, b: i16, c: i16) -> i16 {
  claim result == a + b + c - min(a, min(b, c)) - max(a, max(b, c))

  max(min(a, b), min(max(a, b), c))
}
