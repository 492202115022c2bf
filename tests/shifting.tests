import saturation { Entry, Flaw, Point, Table }
import ./helpers/answers { is_about }
import ./helpers/charts { every_half, half_at, held_points, points_of, table_of }
import ./helpers/refusals { at, flaws_after_shift, message_for }

// A chart in psig and °F. It's a constant, as a meter's would be.
const sea_level: Table = table_of([
  (6.5, 0.0),
  (18.4, 20.0),
  (35.0, 40.0),
  (57.4, 60.0),
]) catch refusal {
  panic("{refusal}")
}

test "a table shifted for a mile up shows more superheat, and the original doesn't" {
  site = sea_level.shifted(2.6)
  expect held_points(site)
    == points_of([(9.1015625, 0.0), (21.0, 20.0), (37.59375, 40.0), (60.0, 60.0)])
  expect is_about(site.temperature_at(35.0), 36.874)
  expect is_about(site.superheat(35.0, 50.0), 13.126)
  expect sea_level.temperature_at(35.0) == :in_range(40.0)
  expect sea_level.superheat(35.0, 50.0) == :in_range(10.0)
}

test "a table's range moves with its points" {
  site = sea_level.shifted(2.6)
  expect site.temperature_at(8.0) == :below_range
  expect is_about(site.temperature_at(59.0), 59.107)
  expect is_about(sea_level.temperature_at(8.0), 2.520)
  expect sea_level.temperature_at(59.0) == :above_range
}

test "a table can be shifted by zero, or there and back" {
  expect held_points(sea_level.shifted(0.0)) == held_points(sea_level)
  expect held_points(sea_level.shifted(2.6).shifted(-2.6)) == held_points(sea_level)
}

test "each shift rounds again, so many small ones aren't one large one" {
  chart = table_of([(100.0, 0.0), (300.0, 50.0)])
  expect held_points(chart.shifted(2.6)) == points_of([(102.625, 0.0), (302.5, 50.0)])

  var site = copy chart
  for _ in 0..26 { site = site.shifted(0.1) }
  expect held_points(site) == points_of([(103.25, 0.0), (300.0, 50.0)])
}

test "a negative offset turns absolute pressures into gauge pressures" {
  gauge = table_of([(243.3, -5.0), (292.8, 0.0), (349.7, 5.0)]).shifted(-101.3)
  expect held_points(gauge) == points_of([(142.0, -5.0), (191.5, 0.0), (248.5, 5.0)])
  expect is_about(gauge.temperature_at(200.0), 0.746)
}

test "the sum is rounded to an F32 first, and then to a half" {
  // The exact sum is past halfway to 2050, but the F32 is the tie, which goes to the even 2048.
  site = table_of([(0.0, 0.0), (2048.0, 1.0)]).shifted(1.00001)
  expect site.point(1).pressure == 2048.0
}

test "a shift that takes a pressure too far names that point alone" {
  chart = table_of([(100.0, 0.0), (60_000.0, 50.0)])
  expect held_points(chart.shifted(5000.0)) == points_of([(5100.0, 0.0), (64_992.0, 50.0)])
  expect flaws_after_shift(chart, 6000.0) == [:does_not_fit(:pressure, at(1, 66_000.0))]
  expect message_for(() => chart.shifted(6000.0))
    == "after the shift, the pressure of point 1 (66000) doesn't fit in half precision"
  expect held_points(chart) == points_of([(100.0, 0.0), (60_000.0, 50.0)])
}

test "a sum has to round to a finite half, at either end" {
  chart = table_of([(-65_504.0, 0.0), (65_504.0, 1.0)])
  expect chart.shifted(15.0).point(1).pressure == 65_504.0
  expect chart.shifted(-15.0).point(0).pressure == -65_504.0
  expect flaws_after_shift(chart, 16.0) == [:does_not_fit(:pressure, at(1, 65_520.0))]
  expect flaws_after_shift(chart, -16.0) == [:does_not_fit(:pressure, at(0, -65_520.0))]

  huge = F32.max_value()
  expect flaws_after_shift(chart, huge)
    == [:does_not_fit(:pressure, at(0, huge)), :does_not_fit(:pressure, at(1, huge))]
}

test "an offset that isn't finite is refused as such" {
  offset = each(F32.infinity(), -F32.infinity(), F32.nan())
  expect sea_level.shifted(offset) fails :offset_not_finite
  expect message_for(() => sea_level.shifted(offset)) == "the offset isn't finite"
  expect sea_level.temperature_at(35.0) == :in_range(40.0)
}

test "a shift that would merge neighbors is refused" {
  chart = table_of([(1023.0, 0.0), (1023.5, 1.0)])
  expect flaws_after_shift(chart, 2.6) == [:merged(:pressure, at(0, 1025.6), at(1, 1026.1))]
  expect message_for(() => chart.shifted(2.6))
    == "after the shift, the pressures of points 0 and 1 (1025.6 and 1026.1) both round to 1026"
}

test "a shift's refusal names every flaw, of every kind" {
  chart = table_of([(0.0, 0.0), (half_at(1), 1.0), (1.0, 2.0), (60_000.0, 3.0)])
  expect flaws_after_shift(chart, 6000.0) == [
    :not_rising(:pressure, at(0, 6000.0), at(1, 6000.0)),
    :merged(:pressure, at(1, 6000.0), at(2, 6001.0)),
    :does_not_fit(:pressure, at(3, 66_000.0)),
  ]
}

test "a shift keeps the sign of a zero temperature, but not of a zero pressure" {
  first = table_of([(-0.0, -0.0), (1.0, 1.0)]).shifted(0.0).point(0)
  expect first.pressure.bits() == F32(0.0).bits()
  expect first.temperature.bits() == F32(-0.0).bits()
}

test "the largest table keeps every half when it's shifted by zero" {
  points = every_half()
  expect held_points(Table(points).shifted(0.0)) == points
}
