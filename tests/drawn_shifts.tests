// Compares drawn shifts with the slow models.

import random
import saturation { Blend, Table }
import ./generators/columns { PointCount, any_column, offsets }
import ./generators/curves { sound_lists }
import ./helpers/charts { curve_points, held_points, paired }
import ./models/blend { model_refusal }
import ./models/shift { expect_rounded, model_sums }
import ./models/table { model_flaws }

test "a table is shifted or refused as the model says, and stays as it was" (
  seed: Int,
  size: PointCount,
  any_offset: F32,
) {
  var rng = random.new(seed)
  pressures = any_column(edit rng, size)
  points = paired(pressures, any_column(edit rng, size))
  chart = Table(points)

  for offset in offsets(edit rng) + [any_offset] {
    sums = model_sums(points, offset)
    expected = model_flaws(:pressure, sums.map(sum => sum.pressure))
    if not offset.is_finite() {
      expect chart.shifted(offset) fails :offset_not_finite
    } else if expected.is_empty() {
      expect_rounded(held_points(chart.shifted(offset)), sums)
    } else {
      expect chart.shifted(offset) fails :bad_points(:flawed(flaws)) and flaws == expected
    }

    expect held_points(chart) == points
  }
}

test "a blend is shifted or refused as the model says, and stays as it was" (
  seed: Int,
  any_offset: F32,
) {
  var rng = random.new(seed)
  (bubble_points, dew_points) = sound_lists(edit rng)
  blend = Blend(bubble_points, dew_points)
  (bubble, dew) = (curve_points(blend, :bubble), curve_points(blend, :dew))

  for offset in offsets(edit rng) + [any_offset] {
    (bubble_sums, dew_sums) = (model_sums(bubble, offset), model_sums(dew, offset))
    if not offset.is_finite() {
      expect blend.shifted(offset) fails :offset_not_finite
    } else if model_refusal(bubble_sums, dew_sums) is some(expected) {
      expect blend.shifted(offset) fails :bad_points(refusal) and refusal == expected
    } else {
      site = blend.shifted(offset)
      expect_rounded(curve_points(site, :bubble), bubble_sums)
      expect_rounded(curve_points(site, :dew), dew_sums)
    }

    expect curve_points(blend, :bubble) == bubble and curve_points(blend, :dew) == dew
  }
}
