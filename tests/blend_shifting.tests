import saturation { Blend, Crossing, Curve, Entry, Point, PressureRange }
import ./helpers/answers { is_about }
import ./helpers/charts { blend_a, blend_of, curve_points, every_half, points_of }
import ./helpers/refusals { message_for }

test "both curves move by the same offset, and keep their temperatures" {
  site = blend_a().shifted(2.5)
  expect curve_points(site, :bubble)
    == points_of([(52.5, 20.0), (82.5, 40.0), (122.5, 60.0), (227.5, 100.0)])
  expect curve_points(site, :dew)
    == points_of([(40.5, 20.0), (65.5, 40.0), (99.5, 60.0), (198.5, 100.0)])
}

test "a shifted blend is read like any other, over ranges that moved" {
  site = blend_a().shifted(2.5)
  expect is_about(site.temperature_at(:bubble, 65.5), 28.667)
  expect is_about(site.temperature_at(:dew, 65.5), 40.0)
  expect is_about(site.glide_at(65.5), 11.333)
  expect is_about(site.mean_temperature_at(65.5), 34.333)
  expect is_about(site.pressure_at_mean(45.0), 82.5)
  expect site.glide_at(51.0) == :below_range
  expect is_about(site.glide_at(198.0), 11.036)
}

test "a line that's liquid by the sea-level chart is saturated by the shifted one" {
  blend = blend_a()
  expect blend.shifted(2.5).state(81.0, 40.0) == :in_range(:saturated)
  expect blend.state(81.0, 40.0) == :in_range(:liquid)
}

test "a blend can be shifted by zero, or there and back" {
  (blend, curve) = (blend_a(), each(Curve.all))
  expect curve_points(blend.shifted(0.0), curve) == curve_points(blend, curve)
  expect curve_points(blend.shifted(-60.0).shifted(60.0), curve) == curve_points(blend, curve)
}

test "a shift that takes pressures too far names each by its curve and index" {
  pairs: List<(F32, F32)> = [(100.0, 0.0), (60_000.0, 50.0)]
  blend = blend_of(pairs, pairs)
  expect blend.shifted(6000.0) fails :bad_points(
    :bad_lists(
      some(:flawed([:does_not_fit(:pressure, Entry { index: 1, .. })])),
      some(:flawed([:does_not_fit(:pressure, Entry { index: 1, .. })])),
    )
  )

  flaw = "the pressure of point 1 (66000) doesn't fit in half precision"
  expect message_for(() => blend.shifted(6000.0))
    == "after the shift, in the bubble list, {flaw}; in the dew list, {flaw}"
  for curve in Curve.all { expect curve_points(blend, curve) == points_of(pairs) }
}

test "a curve that survives a shift isn't blamed for the other" {
  blend = blend_of([(100.0, 0.0), (60_000.0, 50.0)], [(-60_000.0, 0.0), (50_000.0, 50.0)])
  expect blend.shifted(6000.0) fails :bad_points(:bad_lists(some(_), none))
  expect blend.shifted(-6000.0) fails :bad_points(:bad_lists(none, some(_)))
}

test "a blend refuses an offset that isn't finite as such" {
  (blend, offset) = (blend_a(), each(F32.infinity(), -F32.infinity(), F32.nan()))
  expect blend.shifted(offset) fails :offset_not_finite
  expect message_for(() => blend.shifted(offset)) == "the offset isn't finite"
  expect blend.superheat(63.0, 50.0) == :in_range(10.0)
}

test "a shift that would merge a curve's neighbors is refused" {
  blend = blend_of([(1023.0, 0.0), (1023.5, 1.0)], [(1000.0, 1.0), (1100.0, 2.0)])
  merged = "the pressures of points 0 and 1 (1025.6 and 1026.1) both round to 1026"
  expect message_for(() => blend.shifted(2.6)) == "after the shift, in the bubble list, {merged}"
}

test "a shift that would leave the curves one shared pressure is refused" {
  blend = blend_of([(1023.0, 0.0), (1100.0, 10.0)], [(900.0, 0.0), (1023.5, 10.0)])
  expect blend.shifted(2.6) fails :bad_points(:no_shared_range(bubble, dew))
    and bubble == PressureRange { low: 1026.0, high: 1103.0 }
    and dew == PressureRange { low: 902.5, high: 1026.0 }

  ranges = "the bubble range (1026 to 1103) and the dew range (902.5 to 1026)"
  expect message_for(() => blend.shifted(2.6))
    == "after the shift, {ranges} share only one pressure"
}

test "a shift that would make touching curves cross is refused" {
  // The ends move by 2.59375 and 2.625, and the point halfway between them by 2.625.
  blend = blend_of([(40.0, 0.0), (120.0, 40.0)], [(40.0, 0.0), (80.0, 20.0), (120.0, 40.0)])
  expect blend.shifted(2.6) fails :bad_points(:curves_cross(named))
    and named
      == [Crossing { curve: :dew, index: 1, point: Point { pressure: 82.6, temperature: 20.0 } }]

  cold = "dew point 1 (82.6, 20) is colder than the bubble curve"
  expect message_for(() => blend.shifted(2.6)) == "after the shift, the curves cross: {cold}"

  // This offset needs no rounding, so the curves still touch.
  expect blend.shifted(2.5).glide_at(82.5) == :in_range(0.0)
}

test "after a refused shift, the original is read at the gauge's pressure less the offset" {
  blend = blend_of(
    [(50.0, 20.0), (80.0, 40.0), (120.0, 60.0)],
    [(50.0, 20.0), (65.0, 30.0), (80.0, 40.0), (120.0, 60.0)],
  )

  offset: F32 = 2.6
  expect blend.shifted(offset) fails :bad_points(:curves_cross([
    Crossing { curve: :dew, index: 1, .. },
  ]))
  expect is_about(blend.superheat(82.6 - offset, 50.0), 10.0)
}

test "the largest blend keeps every half when it's shifted by zero" {
  points = every_half()
  site = Blend(points, points).shifted(0.0)
  for curve in Curve.all { expect curve_points(site, curve) == points }
}
