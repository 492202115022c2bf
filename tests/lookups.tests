import saturation { Answer, Table }
import ./helpers/answers { value_of }
import ./helpers/charts { every_half, small_table, table_of }

fn temperature_at(pressure: F32) -> Answer { small_table().temperature_at(pressure) }
fn pressure_at(temperature: F32) -> Answer { small_table().pressure_at(temperature) }

test "a pressure gives the temperature on the line between its neighbors" {
  expect temperature_at(-50.0) == :in_range(-40.0)
  expect temperature_at(0.0) == :in_range(-27.5)
  expect temperature_at(-0.0) == :in_range(-27.5)
  expect temperature_at(30.0) == :in_range(-20.0)
  expect temperature_at(110.0) == :in_range(-10.0)
  expect temperature_at(400.0) == :in_range(15.0)
  expect temperature_at(470.0) == :in_range(20.0)
}

test "a temperature gives the pressure on the same line" {
  expect pressure_at(-40.0) == :in_range(-50.0)
  expect pressure_at(-27.5) == :in_range(0.0)
  expect pressure_at(0.0) == :in_range(190.0)
  expect pressure_at(-0.0) == :in_range(190.0)
  expect pressure_at(15.0) == :in_range(400.0)
  expect pressure_at(20.0) == :in_range(470.0)
}

test "the nearest input outside either end is out of range" {
  expect temperature_at(F32(-50).nextafter(-99.0)) == :below_range
  expect temperature_at(F32(470).nextafter(999.0)) == :above_range
  expect pressure_at(F32(-40).nextafter(-99.0)) == :below_range
  expect pressure_at(F32(20).nextafter(99.0)) == :above_range
}

test "an infinity is out of range, and a NaN is neither above nor below" {
  expect temperature_at(-F32.infinity()) == :below_range
  expect pressure_at(F32.infinity()) == :above_range
  expect temperature_at(F32.nan()) == :not_a_number
  expect pressure_at(F32.nan()) == :not_a_number
}

test "only an answer that's in range has a value" {
  expect temperature_at(110.0).is_in_range() and temperature_at(110.0).value() == -10.0

  answer = temperature_at(each(-51.0, 471.0, F32.nan()))
  expect not answer.is_in_range() and answer.value() is none
}

test "the range is that of the rounded points" {
  chart = table_of([(0.0, 0.0), (2048.9, 70.0)])
  expect chart.temperature_at(2048.0) == :in_range(70.0)
  expect chart.temperature_at(2048.9) == :above_range
}

// In the next two tests, the first step's height has too many bits for an F32.
test "rounding can't carry an answer past the end of its step" {
  chart = table_of([(-60_000.0, -60_000.0), (1.0, 0.003), (2.0, 0.004)])
  expect value_of(chart.temperature_at(F32(1).nextafter(0.0))) <= chart.point(1).temperature
}

test "the last point is exact, however tall its step" {
  chart = table_of([(0.0, -60_000.0), (1.0, 0.001)])
  expect chart.temperature_at(1.0) == :in_range(chart.point(1).temperature)
}

test "the largest table finds every point and every midpoint" {
  points = every_half()
  chart = Table(points)
  for index, point in points {
    expect chart.temperature_at(point.pressure) == :in_range(point.temperature)
    if points.get(index + 1) is some(next) {
      middle = (point.temperature + next.temperature) / 2.0
      expect chart.pressure_at(middle) == :in_range(middle)
    }
  }
}
