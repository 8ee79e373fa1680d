// Times in the tests are in seconds.

import ../core/samples { sample_rate }

pub fn seconds(samples: Int) -> F64 { F64(samples) / F64(sample_rate) }

pub fn times_from(first: F64, count: Size, gap: F64) -> List<F64> {
  List.filled_by(count, i => first + F64(i) * gap)
}

pub fn is_near(time: F64, wanted: F64, tolerance: F64 = 0.05) -> Bool {
  (time - wanted).abs() < tolerance
}

// Expects just the wanted times, in their order.
pub fn expect_times(times: [F64], wanted: [F64], tolerance: F64 = 0.05) {
  expect times.size == wanted.size
  for i, time in times { expect (time - wanted[i]).abs() < tolerance }
}
