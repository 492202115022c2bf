import saturation { Table }
import ./helpers/answers { value_of }
import ./helpers/charts { small_table, table_of }

// The small table's saturation temperature is -10 at a pressure of 110, and 15 at 400.

test "superheat is how far the line is above saturation" {
  expect small_table().superheat(110.0, -3.5) == :in_range(6.5)
  expect small_table().superheat(110.0, -12.0) == :in_range(-2.0)
}

test "subcooling is how far the line is below saturation" {
  expect small_table().subcooling(400.0, 7.0) == :in_range(8.0)
  expect small_table().subcooling(400.0, 16.5) == :in_range(-1.5)
}

test "a saturated line reads 0, and not -0" {
  expect value_of(small_table().superheat(400.0, 15.0)).bits() == 0
  expect value_of(small_table().subcooling(400.0, 15.0)).bits() == 0
}

test "a saturated line reads 0 even if the sensor or the table has -0" {
  expect value_of(small_table().superheat(190.0, -0.0)).bits() == 0

  chart = table_of([(30.0, -20.0), (190.0, -0.0)])
  expect value_of(chart.subcooling(190.0, 0.0)).bits() == 0
}

test "a pressure outside the table is flagged" {
  chart = small_table()
  expect chart.superheat(-51.0, 0.0) == :below_range
    and chart.subcooling(-51.0, 0.0) == :below_range
  expect chart.superheat(471.0, 0.0) == :above_range
    and chart.subcooling(471.0, 0.0) == :above_range
  expect chart.superheat(F32.nan(), 0.0) == :not_a_number
  expect chart.subcooling(F32.nan(), 0.0) == :not_a_number
}

test "the line may be hotter or colder than any point in the table" {
  expect small_table().superheat(400.0, 95.0) == :in_range(80.0)
  expect small_table().subcooling(110.0, -45.0) == :in_range(35.0)
}

test "a line temperature that isn't finite is flagged, whatever the pressure" {
  line = each(F32.nan(), F32.infinity(), -F32.infinity())
  pressure = each(F32(110), F32(999))
  expect small_table().superheat(pressure, line) == :not_a_number
  expect small_table().subcooling(pressure, line) == :not_a_number
}

test "the most extreme line temperatures don't overflow" {
  line = each(F32.max_value(), -F32.max_value())
  expect small_table().superheat(110.0, line) == :in_range(line)
  expect small_table().subcooling(110.0, line) == :in_range(-line)
}
