// Rules that compare several calls. They use only what a caller can see of a table, along with one
// formula on plain numbers that an importer can spell out: `fraction_of`.

part of saturation

pub proof fn points_rise_strictly(chart: Table, i: Int, j: Int) {
  require 0 <= i < j < chart.size()

  claim chart.point(i).pressure < chart.point(j).pressure
  claim chart.point(i).temperature < chart.point(j).temperature
}

pub proof fn in_range_means_inside(chart: Table, x: F32) {
  claim chart.temperature_at(x).is_in_range()
    == (chart.point(0).pressure <= x <= chart.point(chart.size() - 1).pressure)
  claim chart.pressure_at(x).is_in_range()
    == (chart.point(0).temperature <= x <= chart.point(chart.size() - 1).temperature)
}

pub proof fn temperature_never_falls(chart: Table, low: F32, high: F32) {
  require low <= high

  claim if chart.temperature_at(low) is :in_range(a)
      and chart.temperature_at(high) is :in_range(b) {
    a <= b
  }

  if chart.temperature_at(low) is :in_range(a) and chart.temperature_at(high) is :in_range(b) {
    column.reading_never_falls(chart.pressures, chart.temperatures, low, a, high, b)
  }
}

pub proof fn pressure_never_falls(chart: Table, low: F32, high: F32) {
  require low <= high

  claim if chart.pressure_at(low) is :in_range(a) and chart.pressure_at(high) is :in_range(b) {
    a <= b
  }

  if chart.pressure_at(low) is :in_range(a) and chart.pressure_at(high) is :in_range(b) {
    column.reading_never_falls(chart.temperatures, chart.pressures, low, a, high, b)
  }
}

// A round trip is never out of range, and ends in the step where it started.
pub proof fn pressure_comes_back(chart: Table, step: Int, start: F32) {
  require 0 <= step < chart.size() - 1
  require chart.point(step).pressure <= start <= chart.point(step + 1).pressure

  claim chart.temperature_at(start) is :in_range(temperature)
    and chart.pressure_at(temperature) is :in_range(end)
    and chart.point(step).pressure <= end <= chart.point(step + 1).pressure

  column.rises_throughout(chart.pressures)
  column.rises_throughout(chart.temperatures)
}

pub proof fn temperature_comes_back(chart: Table, step: Int, start: F32) {
  require 0 <= step < chart.size() - 1
  require chart.point(step).temperature <= start <= chart.point(step + 1).temperature

  claim chart.pressure_at(start) is :in_range(pressure)
    and chart.temperature_at(pressure) is :in_range(end)
    and chart.point(step).temperature <= end <= chart.point(step + 1).temperature

  column.rises_throughout(chart.pressures)
  column.rises_throughout(chart.temperatures)
}

// A round trip also comes back within 1/4,000 of that step.
pub proof fn pressure_comes_back_near(chart: Table, step: Int, start: F32) {
  require 0 <= step < chart.size() - 1
  require chart.point(step).pressure <= start <= chart.point(step + 1).pressure

  claim chart.temperature_at(start) is :in_range(temperature)
    and chart.pressure_at(temperature) is :in_range(end)
    and (end - start).abs()
      <= (chart.point(step + 1).pressure - chart.point(step).pressure) / 4000.0

  pressure_comes_back(chart, step, start)
  if chart.temperature_at(start) is :in_range(there)
      and chart.pressure_at(there) is :in_range(back) {
    column.reading_back_is_near(chart.pressures, chart.temperatures, step, start, there, back)
  }
}

pub proof fn temperature_comes_back_near(chart: Table, step: Int, start: F32) {
  require 0 <= step < chart.size() - 1
  require chart.point(step).temperature <= start <= chart.point(step + 1).temperature

  claim chart.pressure_at(start) is :in_range(pressure)
    and chart.temperature_at(pressure) is :in_range(end)
    and (end - start).abs()
      <= (chart.point(step + 1).temperature - chart.point(step).temperature) / 4000.0

  temperature_comes_back(chart, step, start)
  if chart.pressure_at(start) is :in_range(there)
      and chart.temperature_at(there) is :in_range(back) {
    column.reading_back_is_near(chart.temperatures, chart.pressures, step, start, there, back)
  }
}

// An answer is on the straight line: it's as far along its step as the input is, within 1/8,000.
// A round trip alone wouldn't show that, since a wrong curve can be undone too.
pub proof fn temperature_is_near_the_line(chart: Table, step: Int, pressure: F32) {
  require 0 <= step < chart.size() - 1
  require chart.point(step).pressure <= pressure <= chart.point(step + 1).pressure

  spec low = chart.point(step)
  spec high = chart.point(step + 1)

  claim chart.temperature_at(pressure) is :in_range(temperature)
    and (
      fraction_of(low.temperature, high.temperature, temperature)
        - fraction_of(low.pressure, high.pressure, pressure)
    ).abs() <= 1.0 / 8000.0

  pressure_comes_back(chart, step, pressure)
  if chart.temperature_at(pressure) is :in_range(found) {
    column.reading_keeps_fraction(chart.pressures, chart.temperatures, step, pressure, found)
  }
}

pub proof fn pressure_is_near_the_line(chart: Table, step: Int, temperature: F32) {
  require 0 <= step < chart.size() - 1
  require chart.point(step).temperature <= temperature <= chart.point(step + 1).temperature

  spec low = chart.point(step)
  spec high = chart.point(step + 1)

  claim chart.pressure_at(temperature) is :in_range(pressure)
    and (
      fraction_of(low.pressure, high.pressure, pressure)
        - fraction_of(low.temperature, high.temperature, temperature)
    ).abs() <= 1.0 / 8000.0

  temperature_comes_back(chart, step, temperature)
  if chart.pressure_at(temperature) is :in_range(found) {
    column.reading_keeps_fraction(chart.temperatures, chart.pressures, step, temperature, found)
  }
}

// A line that's no warmer than a point, at that point's pressure or more, may have liquid in it. A
// positive superheat there would tell a technician that the compressor was safe.
pub proof fn wet_line_shows_no_superheat(chart: Table, i: Int, pressure: F32, line: F32) {
  require 0 <= i < chart.size()
  require pressure >= chart.point(i).pressure, line <= chart.point(i).temperature

  claim if chart.superheat(pressure, line) is :in_range(degrees) { degrees <= 0.0 }

  // The point's temperature lies between the line's and the saturation temperature.
  if line.is_finite() and chart.temperature_at(pressure) is :in_range(saturation) {
    prove saturation >= chart.point(i).temperature
    difference_is_not_positive(line, saturation)
  }
}

// Likewise, a line that may have vapor in it is never shown as subcooled.
pub proof fn flashing_line_shows_no_subcooling(chart: Table, i: Int, pressure: F32, line: F32) {
  require 0 <= i < chart.size()
  require pressure <= chart.point(i).pressure, line >= chart.point(i).temperature

  claim if chart.subcooling(pressure, line) is :in_range(degrees) { degrees <= 0.0 }

  // The point's temperature lies between the line's and the saturation temperature.
  if line.is_finite() and chart.temperature_at(pressure) is :in_range(saturation) {
    prove saturation <= chart.point(i).temperature
    difference_is_not_positive(saturation, line)
  }
}

proof fn difference_is_not_positive(low: F32, high: F32) {
  require low <= high, low.is_finite() or high.is_finite()

  claim low - high <= 0.0
}
