// Calms the noise in an acceleration, with two low-pass stages.

import ./acceleration { Capped, strongest }
import ./arithmetic { approach, unit }
import ./samples { Span, per_ms }

const stage_time = 12 * per_ms

// How far the output lags behind the input.
pub const smoothing_delay = 2 * stage_time

// An acceleration times `unit`.
pub type Smoothed = Int where -strongest * unit <= it <= strongest * unit

pub type Smoother { stages: [Smoothed; 2] = [0; 2] }

pub fn Smoother.new() -> Smoother { Smoother {} }

pub fn Smoother.add(edit self, acceleration: Capped, span: Span) {
  @stages[0] = approach(@stages[0], acceleration * unit, span, stage_time)
  @stages[1] = approach(@stages[1], @stages[0], span, stage_time)
}

pub fn Smoother.value(self) -> Capped { @stages[1] / unit }
