// A slow model of the points of a shifted chart.

import saturation { Point }
import ./table { model_round }

// The points must be halves already. Each sum is taken in an F64, and then rounded to an F32.
pub fn model_sums(points: [Point], offset: F32) -> List<Point> {
  points.map(point => Point { ..point, pressure: F32(F64(point.pressure) + offset) })
}

pub fn expect_rounded(held: [Point], sums: [Point]) {
  expect held.size == sums.size
  for i, sum in sums {
    expect model_round(sum.pressure) == F64(held[i].pressure)
    expect held[i].temperature.bits() == sum.temperature.bits()
  }
}
