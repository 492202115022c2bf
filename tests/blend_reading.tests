import saturation { Answer, Blend, Curve, State }
import ./helpers/answers { is_about, value_of }
import ./helpers/charts { blend_a, blend_of, every_half, table_of }

const r134a: List<(F32, F32)> = [(142.0, -5.0), (191.5, 0.0), (248.4, 5.0)]

test "each curve is read in both directions" {
  expect is_about(blend_a().temperature_at(:bubble, 63.0), 28.667)
  expect blend_a().temperature_at(:dew, 63.0) == :in_range(40.0)
  expect blend_a().temperature_at(:bubble, 80.0) == :in_range(40.0)
  expect blend_a().temperature_at(:dew, 80.0) == :in_range(50.0)
  expect blend_a().pressure_at(:bubble, 40.0) == :in_range(80.0)
  expect blend_a().pressure_at(:dew, 40.0) == :in_range(63.0)
}

test "each curve is read over its whole range, and no further" {
  blend = blend_a()
  curve = each(Curve.all)
  (first, last) = (blend.point(curve, 0), blend.point(curve, 3))
  for end in [first, last] {
    expect blend.temperature_at(curve, end.pressure) == :in_range(end.temperature)
    expect blend.pressure_at(curve, end.temperature) == :in_range(end.pressure)
  }

  expect blend.temperature_at(curve, first.pressure.nextafter(0.0)) == :below_range
  expect blend.temperature_at(curve, last.pressure.nextafter(999.0)) == :above_range
  expect blend.pressure_at(curve, first.temperature.nextafter(0.0)) == :below_range
  expect blend.pressure_at(curve, last.temperature.nextafter(999.0)) == :above_range
  expect blend.temperature_at(curve, F32.nan()) == :not_a_number
  expect blend.pressure_at(curve, F32.nan()) == :not_a_number
}

// These two tests are why a table and a blend can't share one lookup.
test "a blend's answer can differ from a table's in its last digit" {
  pairs: List<(F32, F32)> = [(2000.0, 0.0), (2400.0, 40.0)]
  expect table_of(pairs).temperature_at(2001.0) == :in_range(F32(0.1).nextafter(0.0))
  expect blend_of(pairs, pairs).temperature_at(each(Curve.all), 2001.0) == :in_range(0.1)
}

test "at a point whose temperature is -0, a table gives -0 and a blend gives 0" {
  pairs: List<(F32, F32)> = [(30.0, -20.0), (190.0, -0.0)]
  expect value_of(table_of(pairs).temperature_at(190.0)).bits() == F32(-0.0).bits()

  blend = blend_of(pairs, pairs)
  expect value_of(blend.temperature_at(each(Curve.all), 190.0)).bits() == 0
  expect value_of(blend.mean_temperature_at(190.0)).bits() == 0
}

test "superheat is from the dew curve, and subcooling from the bubble curve" {
  expect blend_a().superheat(63.0, 50.0) == :in_range(10.0)
  expect is_about(blend_a().subcooling(63.0, 50.0), -21.333)
  expect blend_a().superheat(80.0, 45.0) == :in_range(-5.0)
  expect blend_a().subcooling(80.0, 45.0) == :in_range(-5.0)
  expect is_about(blend_of(r134a, r134a).superheat(200.0, 8.0), 7.253)
}

test "superheat and subcooling each need only their own curve" {
  expect is_about(blend_a().superheat(44.0, 30.0), 5.2)
  expect blend_a().subcooling(44.0, 30.0) == :below_range
  expect is_about(blend_a().subcooling(210.0, 85.0), 9.286)
  expect blend_a().superheat(210.0, 85.0) == :above_range
}

test "a line temperature that isn't finite is flagged, whatever the pressure" {
  line = each(F32.nan(), F32.infinity(), -F32.infinity())
  pressure = each(F32(44), F32(80), F32(210))
  expect blend_a().superheat(pressure, line) == :not_a_number
  expect blend_a().subcooling(pressure, line) == :not_a_number
  expect blend_a().state(pressure, line) == :not_a_number
}

test "the most extreme line temperatures don't overflow, and have a state" {
  line = each(F32.max_value(), -F32.max_value())
  expect blend_a().superheat(80.0, line) == :in_range(line)
  expect blend_a().subcooling(80.0, line) == :in_range(-line)
  expect blend_a().state(80.0, line) == :in_range(if line > 0.0 { :vapor } else { :liquid })
}

test "a saturated line reads 0, and not -0" {
  blend = blend_of(r134a, r134a)
  line = each(F32(0), -F32(0))
  expect value_of(blend.superheat(191.5, line)).bits() == 0
  expect value_of(blend.subcooling(191.5, line)).bits() == 0
}

// Two plain tables of these points give a dew temperature below the bubble temperature.
test "curves on one line agree at every pressure, though one has more points" {
  straight: List<(F32, F32)> = [(2000.0, 0.0), (2400.0, 40.0)]
  touching: List<(F32, F32)> = [(2000.0, 0.0), (2200.0, 20.0), (2400.0, 40.0)]
  blend = blend_of(straight, touching)

  var pressure = F32(2000)
  while pressure <= 2400.0 {
    expect blend.temperature_at(:dew, pressure) == blend.temperature_at(:bubble, pressure)
    expect value_of(blend.glide_at(pressure)).bits() == 0
    pressure = pressure.nextafter(9999.0)
  }
}

test "a point is exact, even where it touches a far taller step of the other curve" {
  tall: List<(F32, F32)> = [(-60_000.0, -60_000.0), (60_000.0, 60_000.0)]
  short: List<(F32, F32)> = [(0.001, 0.001), (0.002, 0.002), (0.003, 0.003)]
  blend = blend_of(tall, short)
  point = blend.point(:dew, each(0..3))
  expect blend.temperature_at(each(Curve.all), point.pressure) == :in_range(point.temperature)
}

test "the largest blend finds every point and every midpoint" {
  points = every_half()
  blend = Blend(points, points)
  curve = each(Curve.all)
  for index, point in points {
    expect blend.temperature_at(curve, point.pressure) == :in_range(point.temperature)
    if points.get(index + 1) is some(next) {
      middle = (point.temperature + next.temperature) / 2.0
      expect blend.pressure_at(curve, middle) == :in_range(middle)
      expect blend.pressure_at_mean(middle) == :in_range(middle)
    }
  }
}

test "glide is the gap between the curves, and the mean is halfway across it" {
  expect is_about(blend_a().glide_at(63.0), 11.333)
  expect is_about(blend_a().mean_temperature_at(63.0), 34.333)
  expect is_about(blend_a().mean_temperature_at(50.0), 24.8)
  expect is_about(blend_a().mean_temperature_at(196.0), 94.476)
}

test "a pure refrigerant has no glide" {
  blend = blend_of(r134a, r134a)
  expect blend.glide_at(200.0) == :in_range(0.0)
  expect is_about(blend.mean_temperature_at(200.0), 0.747)
  expect blend.state(200.0, 8.0) == :in_range(:vapor)
}

test "glide is 0, and not -0, where a dew point of -0 meets a bubble point of 0" {
  blend = blend_of([(1.0, -1.0), (2.0, 0.0)], [(1.0, -1.0), (2.0, -0.0)])
  expect value_of(blend.glide_at(2.0)).bits() == 0
}

test "a line is saturated from the bubble temperature to the dew temperature, and no further" {
  lines: List<F32> = [39.0, F32(40).nextafter(0.0), 40.0, 45.0, 50.0, F32(50).nextafter(99.0), 51.0]
  states: List<State> = [:liquid, :liquid, :saturated, :saturated, :saturated, :vapor, :vapor]
  for i, line in lines { expect blend_a().state(80.0, line) == :in_range(states[i]) }

  expect blend_a().state(63.0, 50.0) == :in_range(:vapor)
}

test "glide, mean and state need a pressure in the shared range" {
  blend = blend_a()
  for below in [-F32.infinity(), 0.0, 44.0, F32(50).nextafter(0.0)] {
    expect blend.glide_at(below) == :below_range
    expect blend.mean_temperature_at(below) == :below_range
    expect blend.state(below, 30.0) == :below_range
  }

  for above in [F32(196).nextafter(999.0), 210.0, 999.0, F32.infinity()] {
    expect blend.glide_at(above) == :above_range
    expect blend.mean_temperature_at(above) == :above_range
    expect blend.state(above, 85.0) == :above_range
  }

  expect blend.glide_at(F32.nan()) == :not_a_number
  expect blend.mean_temperature_at(F32.nan()) == :not_a_number
  expect blend.state(F32.nan(), 30.0) == :not_a_number
}

test "only a state that's in range has a value" {
  inside = blend_a().state(each(F32(50), F32(196)), 0.0)
  expect inside.is_in_range() and inside.value() == :liquid

  outside = blend_a().state(each(F32(44), F32(210), F32.nan()), 0.0)
  expect not outside.is_in_range() and outside.value() is none
}

test "a wanted mean gives the pressure that has it" {
  expect blend_a().pressure_at_mean(45.0) == :in_range(80.0)
  expect is_about(blend_a().pressure_at_mean(40.0), 72.031)
  expect is_about(blend_a().pressure_at_mean(24.8), 50.0)
  expect is_about(blend_a().pressure_at_mean(94.476), 195.999)
  expect blend_of(r134a, r134a).pressure_at_mean(0.0) == :in_range(191.5)
}

test "a wanted mean has to be between the means at the shared range's ends" {
  blend = blend_a()
  coldest = value_of(blend.mean_temperature_at(50.0))
  warmest = value_of(blend.mean_temperature_at(196.0))
  expect blend.pressure_at_mean(coldest) == :in_range(50.0)
  expect blend.pressure_at_mean(warmest) == :in_range(196.0)
  expect blend.pressure_at_mean(each(coldest.nextafter(0.0), 24.0, -F32.infinity())) == :below_range
  expect blend.pressure_at_mean(each(warmest.nextafter(99.0), 95.0, F32.infinity())) == :above_range
  expect blend.pressure_at_mean(F32.nan()) == :not_a_number
}

// The dew temperature at 50 is 5.4, and averaging that as an F32 would give more than 0.7.
test "the true mean at an end of the shared range is in range" {
  blend = blend_of([(50.0, -4.0), (80.0, 10.0)], [(38.0, 0.0), (63.0, 11.25)])
  expect blend.pressure_at_mean(0.7) == :in_range(50.0)
}

test "a shared range that's too narrow to move the mean still has a pressure for it" {
  blend = blend_of([(-60_000.0, 99.0), (0.001, 100.0)], [(0.0, 110.0), (60_000.0, 111.0)])
  expect blend.mean_temperature_at(each(F32(0), F32(0.001))) == :in_range(105.0)
  expect blend.pressure_at_mean(105.0) == :in_range(blend.point(:bubble, 1).pressure)
}

test "on a realistic chart, a round trip through the mean comes back within 0.0001" {
  blend = blend_a()
  for thousandths in 50_000..=196_000 {
    start = F32(thousandths) / 1000.0
    end = value_of(blend.pressure_at_mean(value_of(blend.mean_temperature_at(start))))
    expect (end - start).abs() <= 0.0001
  }

  for thousandths in 24_800..=94_476 {
    start = F32(thousandths) / 1000.0
    end = value_of(blend.mean_temperature_at(value_of(blend.pressure_at_mean(start))))
    expect (end - start).abs() <= 0.0001
  }
}
