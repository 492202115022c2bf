// Rules that compare several calls. They use only what a caller can see of a blend, along with two
// formulas on plain numbers that an importer can spell out: `fraction_of` and `is_halfway`.

part of saturation

pub proof fn curve_rises_strictly(blend: Blend, curve: Curve, i: Int, j: Int) {
  require 0 <= i < j < blend.size(curve)

  claim blend.point(curve, i).pressure < blend.point(curve, j).pressure
  claim blend.point(curve, i).temperature < blend.point(curve, j).temperature

  points_rise_strictly(blend.chart(curve), i, j)
}

pub proof fn in_range_means_inside_curve(blend: Blend, curve: Curve, x: F32) {
  spec first = blend.point(curve, 0)
  spec last = blend.point(curve, blend.size(curve) - 1)

  claim blend.temperature_at(curve, x).is_in_range() == (first.pressure <= x <= last.pressure)
  claim blend.pressure_at(curve, x).is_in_range() == (first.temperature <= x <= last.temperature)
}

// As with a table, a value is exact at a point, and stays between the neighboring points elsewhere.
pub proof fn curve_is_read_between_points(blend: Blend, curve: Curve, x: F32) {
  spec first = blend.point(curve, 0)
  spec last = blend.point(curve, blend.size(curve) - 1)

  claim match blend.temperature_at(curve, x) {
    :not_a_number => x.is_nan()
    :below_range => x < first.pressure
    :above_range => x > last.pressure
    :in_range(found) => first.pressure <= x <= last.pressure and every i in 0..blend.size(curve) {
      (x < blend.point(curve, i).pressure or found >= blend.point(curve, i).temperature)
        and (x > blend.point(curve, i).pressure or found <= blend.point(curve, i).temperature)
    }
  }

  claim match blend.pressure_at(curve, x) {
    :not_a_number => x.is_nan()
    :below_range => x < first.temperature
    :above_range => x > last.temperature
    :in_range(found) => first.temperature <= x <= last.temperature
      and every i in 0..blend.size(curve) {
        (x < blend.point(curve, i).temperature or found >= blend.point(curve, i).pressure)
          and (x > blend.point(curve, i).temperature or found <= blend.point(curve, i).pressure)
      }
  }

  chart = blend.chart(curve)
  if covers(chart.pressures, x) {
    exact.reading_is_between_points(chart.pressures, chart.temperatures, x)
  }

  if covers(chart.temperatures, x) {
    exact.reading_is_between_points(chart.temperatures, chart.pressures, x)
  }
}

pub proof fn curve_never_falls(blend: Blend, curve: Curve, low: F32, high: F32) {
  require low <= high

  claim if blend.temperature_at(curve, low) is :in_range(a)
      and blend.temperature_at(curve, high) is :in_range(b) {
    a <= b
  }

  claim if blend.pressure_at(curve, low) is :in_range(a)
      and blend.pressure_at(curve, high) is :in_range(b) {
    a <= b
  }

  chart = blend.chart(curve)
  if covers(chart.pressures, low) and covers(chart.pressures, high) {
    exact.reading_never_falls(chart.pressures, chart.temperatures, low, high)
  }

  if covers(chart.temperatures, low) and covers(chart.temperatures, high) {
    exact.reading_never_falls(chart.temperatures, chart.pressures, low, high)
  }
}

// An answer is as far along its step as the input is, within 1/8,000. A round trip ends in the step
// where it started, within 1/4,000 of that step.
pub proof fn curve_pressure_comes_back(blend: Blend, curve: Curve, step: Int, start: F32) {
  require 0 <= step < blend.size(curve) - 1
  require blend.point(curve, step).pressure <= start <= blend.point(curve, step + 1).pressure

  spec low = blend.point(curve, step)
  spec high = blend.point(curve, step + 1)

  claim blend.temperature_at(curve, start) is :in_range(found)
    and (
      fraction_of(low.temperature, high.temperature, found)
        - fraction_of(low.pressure, high.pressure, start)
    ).abs() <= 1.0 / 8000.0

  claim blend.temperature_at(curve, start) is :in_range(found)
    and blend.pressure_at(curve, found) is :in_range(end)
    and low.pressure <= end <= high.pressure
    and (end - start).abs() <= (high.pressure - low.pressure) / 4000.0

  chart = blend.chart(curve)
  exact.reading_keeps_fraction(chart.pressures, chart.temperatures, step, start)
  exact.reading_back_is_near(chart.pressures, chart.temperatures, step, start)
}

pub proof fn curve_temperature_comes_back(blend: Blend, curve: Curve, step: Int, start: F32) {
  require 0 <= step < blend.size(curve) - 1
  require blend.point(curve, step).temperature <= start <= blend.point(curve, step + 1).temperature

  spec low = blend.point(curve, step)
  spec high = blend.point(curve, step + 1)

  claim blend.pressure_at(curve, start) is :in_range(found)
    and (
      fraction_of(low.pressure, high.pressure, found)
        - fraction_of(low.temperature, high.temperature, start)
    ).abs() <= 1.0 / 8000.0

  claim blend.pressure_at(curve, start) is :in_range(found)
    and blend.temperature_at(curve, found) is :in_range(end)
    and low.temperature <= end <= high.temperature
    and (end - start).abs() <= (high.temperature - low.temperature) / 4000.0

  chart = blend.chart(curve)
  exact.reading_keeps_fraction(chart.temperatures, chart.pressures, step, start)
  exact.reading_back_is_near(chart.temperatures, chart.pressures, step, start)
}

// As with a table, a line that may have liquid in it never shows superheat.
pub proof fn wet_blend_shows_no_superheat(blend: Blend, i: Int, pressure: F32, line: F32) {
  require 0 <= i < blend.size(:dew)
  require pressure >= blend.point(:dew, i).pressure, line <= blend.point(:dew, i).temperature

  claim if blend.superheat(pressure, line) is :in_range(degrees) { degrees <= 0.0 }

  if line.is_finite() and blend.temperature_at(:dew, pressure) is :in_range(dew) {
    curve_is_read_between_points(blend, :dew, pressure)
    difference_is_not_positive(line, dew)
  }
}

// And a line that may have vapor in it is never shown as subcooled.
pub proof fn flashing_blend_shows_no_subcooling(blend: Blend, i: Int, pressure: F32, line: F32) {
  require 0 <= i < blend.size(:bubble)
  require pressure <= blend.point(:bubble, i).pressure, line >= blend.point(:bubble, i).temperature

  claim if blend.subcooling(pressure, line) is :in_range(degrees) { degrees <= 0.0 }

  if line.is_finite() and blend.temperature_at(:bubble, pressure) is :in_range(bubble) {
    curve_is_read_between_points(blend, :bubble, pressure)
    difference_is_not_positive(bubble, line)
  }
}

pub proof fn dew_is_never_below_bubble(blend: Blend, pressure: F32) {
  claim if blend.temperature_at(:bubble, pressure) is :in_range(bubble)
      and blend.temperature_at(:dew, pressure) is :in_range(dew) {
    -65_504.0 <= bubble <= dew <= 65_504.0
  }

  (low, high) = (blend.bubble, blend.dew)
  if is_shared(blend, pressure) {
    exact.curves_keep_order(
      low.pressures, low.temperatures, high.pressures, high.temperatures, pressure,
    )
  }
}

pub proof fn glide_is_never_negative(blend: Blend, pressure: F32) {
  claim if blend.glide_at(pressure) is :in_range(glide) {
    glide >= 0.0 and glide.is_finite() and not identical(glide, -0.0)
  }

  dew_is_never_below_bubble(blend, pressure)
  exact.reading_has_one_zero(blend.dew.pressures, blend.dew.temperatures, pressure)
  if blend.temperature_at(:bubble, pressure) is :in_range(bubble)
      and blend.temperature_at(:dew, pressure) is :in_range(dew) {
    gap_is_not_negative(bubble, dew)
  }
}

pub proof fn mean_is_halfway(blend: Blend, pressure: F32) {
  claim if blend.mean_temperature_at(pressure) is :in_range(mean) {
    blend.temperature_at(:bubble, pressure) is :in_range(bubble)
      and blend.temperature_at(:dew, pressure) is :in_range(dew)
      and bubble <= mean <= dew
      and exact.is_halfway(bubble, mean, dew)
  }

  dew_is_never_below_bubble(blend, pressure)
  if is_shared(blend, pressure) {
    exact.reading_never_falls(blend.bubble.pressures, blend.bubble.temperatures, pressure, pressure)
    exact.reading_never_falls(blend.dew.pressures, blend.dew.temperatures, pressure, pressure)
    exact.midpoint_is_halfway(ticks_on(blend.bubble, pressure), ticks_on(blend.dew, pressure))
  }
}

// A technician mustn't be told that one line is both dry and full of liquid.
pub proof fn never_superheated_and_subcooled(blend: Blend, pressure: F32, line: F32) {
  claim if blend.superheat(pressure, line) is :in_range(superheat)
      and blend.subcooling(pressure, line) is :in_range(subcooling) {
    superheat <= 0.0 or subcooling <= 0.0
  }

  dew_is_never_below_bubble(blend, pressure)
  if line.is_finite()
      and blend.temperature_at(:bubble, pressure) is :in_range(bubble)
      and blend.temperature_at(:dew, pressure) is :in_range(dew) {
    if line > dew { difference_is_not_positive(bubble, line) }
  }
}

pub proof fn state_agrees_with_readings(blend: Blend, pressure: F32, line: F32) {
  claim if blend.state(pressure, line) is :in_range(state) {
    blend.superheat(pressure, line) is :in_range(superheat)
      and blend.subcooling(pressure, line) is :in_range(subcooling)
      and (state == :vapor) == (superheat > 0.0)
      and (state == :liquid) == (subcooling > 0.0)
  }

  never_superheated_and_subcooled(blend, pressure, line)
}

pub proof fn mean_never_falls(blend: Blend, low: F32, high: F32) {
  require low <= high

  claim if blend.mean_temperature_at(low) is :in_range(a)
      and blend.mean_temperature_at(high) is :in_range(b) {
    a <= b
  }

  mean_keeps_order(blend, low, high)
}

pub proof fn pressure_for_mean_never_falls(blend: Blend, low: F32, high: F32) {
  require low <= high

  claim if blend.pressure_at_mean(low) is :in_range(a)
      and blend.pressure_at_mean(high) is :in_range(b) {
    a <= b
  }

  if coldest_mean(blend) <= low and high < warmest_mean(blend) {
    stretches_keep_order(blend, low, blend.stretch_for(low), high, blend.stretch_for(high))
  }
}

// A round trip through the mean is never out of range, whichever side it starts from.
pub proof fn mean_comes_back(blend: Blend, start: F32) {
  claim if blend.mean_temperature_at(start) is :in_range(mean) {
    blend.pressure_at_mean(mean).is_in_range()
  }

  claim if blend.pressure_at_mean(start) is :in_range(pressure) {
    blend.mean_temperature_at(pressure).is_in_range()
  }

  mean_keeps_order(blend, lowest_shared(blend), start)
  mean_keeps_order(blend, start, highest_shared(blend))
}

// The pressure for a mean is on the right side of each point of either curve.
pub proof fn pressure_for_mean_is_between_points(blend: Blend, curve: Curve, i: Int, mean: F32) {
  require 0 <= i < blend.size(curve)

  spec at_point = blend.point(curve, i).pressure

  claim if blend.mean_temperature_at(at_point) is :in_range(point_mean)
      and blend.pressure_at_mean(mean) is :in_range(pressure) {
    if point_mean <= mean { at_point <= pressure } else { pressure <= at_point }
  }

  mean_keeps_order(blend, at_point, highest_shared(blend))
  if coldest_mean(blend) <= mean < warmest_mean(blend) {
    stretch = blend.stretch_for(mean)
    prove at_point <= stretch.low or stretch.high <= at_point
    along_stays_inside(blend, stretch, mean)
    mean_keeps_order(blend, at_point, stretch.low)
    mean_keeps_order(blend, stretch.high, at_point)
  }
}
