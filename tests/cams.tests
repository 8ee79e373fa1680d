// Compares the figures' arms with a plain version of the cam.

import ../clockwork { Lift, full_lift }
import ./stage { Stage }

// The plain version of the cam, for the share of a stroke that's done. It gives 0 outside a stroke.
fn plain_height(done: F64) -> F64 {
  if done <= 0.0 or done >= 1.0 { return 0.0 }
  if done > 0.75 { return 1.0 - ((done - 0.75) / 0.25).powi(2) }

  risen = done / 0.75
  3.0 * risen.powi(2) - 2.0 * risen.powi(3)
}

// Takes every figure's arms at some times, from a stage that has finished.
pub fn expect_cams(stage: Stage, poses: [(F64, List<[Lift; 2]>)]) {
  for index in 0..stage.parts.size {
    for (time, arms) in poses {
      var heights = [0.0, 0.0]
      for i, landing in stage.landings[index] {
        wind_up = stage.wind_ups[index][i]
        heights[i % 2] += plain_height(1.0 - (landing - time) / wind_up) * F64(full_lift)
      }

      // The band's cam moves in thousandths of a stroke, and falls by up to 8 in each.
      for arm in 0..2 { expect (F64(arms[index][arm]) - heights[arm]).abs() < 9.0 }
    }
  }
}
