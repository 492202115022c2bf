// Compares shifts with the slow models of tables and blends.

import random
import saturation { Blend, Point, Table }
import ./helpers/charts { curve_points, held_points }
import ./blend_model { model_refusal, sound_lists }
import ./model { PointCount, any_column, model_flaws, model_round, paired }

// Offsets of both signs, from too small to move any half to too large for all of them.
fn offsets(edit rng: random.Rng) -> List<F32> {
  List.filled_by(50, i => F32((2.0 * rng.float() - 1.0).ldexp(i - 30)))
}

// The points must be halves already. Each sum is taken in an F64, and then rounded to an F32.
fn model_sums(points: [Point], offset: F32) -> List<Point> {
  points.map(point => Point { ..point, pressure: F32(F64(point.pressure) + offset) })
}

fn expect_rounded(held: [Point], sums: [Point]) {
  expect held.size == sums.size
  for i, sum in sums {
    expect model_round(sum.pressure) == F64(held[i].pressure)
    expect held[i].temperature.bits() == sum.temperature.bits()
  }
}

test "a table is shifted or refused as the model says, and stays as it was" (
  seed: Int,
  size: PointCount,
  any_offset: F32,
) {
  var rng = random.new(seed)
  pressures = any_column(edit rng, size)
  points = paired(pressures, any_column(edit rng, size))
  chart = Table(points)

  for offset in offsets(edit rng) + [any_offset] {
    sums = model_sums(points, offset)
    expected = model_flaws(:pressure, sums.map(sum => sum.pressure))
    if not offset.is_finite() {
      expect chart.shifted(offset) fails :offset_not_finite
    } else if expected.is_empty() {
      expect_rounded(held_points(chart.shifted(offset)), sums)
    } else {
      expect chart.shifted(offset) fails :bad_points(:flawed(flaws)) and flaws == expected
    }

    expect held_points(chart) == points
  }
}

test "a blend is shifted or refused as the model says, and stays as it was" (
  seed: Int,
  any_offset: F32,
) {
  var rng = random.new(seed)
  (bubble_points, dew_points) = sound_lists(edit rng)
  blend = Blend(bubble_points, dew_points)
  (bubble, dew) = (curve_points(blend, :bubble), curve_points(blend, :dew))

  for offset in offsets(edit rng) + [any_offset] {
    (bubble_sums, dew_sums) = (model_sums(bubble, offset), model_sums(dew, offset))
    if not offset.is_finite() {
      expect blend.shifted(offset) fails :offset_not_finite
    } else if model_refusal(bubble_sums, dew_sums) is some(expected) {
      expect blend.shifted(offset) fails :bad_points(refusal) and refusal == expected
    } else {
      site = blend.shifted(offset)
      expect_rounded(curve_points(site, :bubble), bubble_sums)
      expect_rounded(curve_points(site, :dew), dew_sums)
    }

    expect curve_points(blend, :bubble) == bubble and curve_points(blend, :dew) == dew
  }
}
