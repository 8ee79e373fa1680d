// A toy band of mechanical figures that follows a waved baton.

pub module

must not panic

import ./core/detector
import ./core/figure
import ./core/score

pub type Instrument = score.Instrument

pub type WindUpMs = score.WindUpMs

pub type Loudness = score.Loudness

pub type Pitch = score.Pitch

pub type Note = score.Note
pub type Part = score.Part
pub type Reading = detector.Reading
pub type Strike = figure.Strike
