// A blend's mean temperature, which is halfway between its bubble and dew temperatures.

part of saturation

// The mean temperature at a pressure that both curves cover.
pub fn Blend.mean_temperature_at(self, pressure: F32) -> Answer {
  claim is_flagged(result, lowest_shared(self), pressure, highest_shared(self))
  claim if result is :in_range(mean) { identical(mean, mean_of(self, pressure)) }
  claim never allocates
  claim never frees
  claim never panics
  claim terminates

  shared = shared_range(@bubble, @dew)
  if pressure.is_nan() { return :not_a_number }
  if pressure < shared.low { return :below_range }
  if pressure > shared.high { return :above_range }

  :in_range(@mean_at(pressure))
}

fn Blend.mean_at(self, pressure: F32) -> F32 {
  proved require is_shared(self, pressure)

  claim identical(result, mean_of(self, pressure))

  // Averaging the two rounded temperatures would round twice, and could put the true mean at an
  // end of the shared range outside the range of means.
  bubble = exact.ticks_at(@bubble.pressures, @bubble.temperatures, pressure)
  dew = exact.ticks_at(@dew.pressures, @dew.temperatures, pressure)
  exact.from_ticks((bubble + dew) / 2)
}

// The pressure that gives a mean temperature, which has to be between the means at the ends of the
// range that both curves cover.
pub fn Blend.pressure_at_mean(self, mean: F32) -> Answer {
  claim is_flagged(result, coldest_mean(self), mean, warmest_mean(self))
  claim if result is :in_range(pressure) { is_shared(self, pressure) }
  claim if result is :in_range(pressure) {
    if mean < warmest_mean(self) {
      pressure == along(self, @stretch_for(mean), mean)
    } else {
      pressure == highest_shared(self)
    }
  }

  claim never allocates
  claim never frees
  claim never panics
  claim terminates

  shared = shared_range(@bubble, @dew)
  (coldest, warmest) = (@mean_at(shared.low), @mean_at(shared.high))
  if mean.is_nan() { return :not_a_number }
  if mean < coldest { return :below_range }
  if mean > warmest { return :above_range }
  if mean == warmest { return :in_range(shared.high) }

  PressureRange { low, high } = @stretch_for(mean)
  proof mean_is_in_reach(self, low)
  :in_range(interpolate(@mean_at(low), @mean_at(high), low, high, mean))
}

// A stretch is where a step of one curve overlaps a step of the other, so the mean is straight
// there.
fn Blend.stretch_for(self, mean: F32) -> PressureRange {
  proved require coldest_mean(self) <= mean < warmest_mean(self)

  claim is_stretch_for(self, mean, result)

  stretch = overlap(@step_for(@bubble, mean), @step_for(@dew, mean))
  prove is_shared(self, stretch.low) and is_shared(self, stretch.high)
  proof mean_keeps_order(self, stretch.low, lowest_shared(self))
  proof mean_keeps_order(self, highest_shared(self), stretch.high)
  proof mean_is_in_reach(self, stretch.high)
  proof mean_keeps_order(self, stretch.high, stretch.low)
  stretch
}

// Returns the step of one of the blend's tables in which the mean temperature passes `mean`.
fn Blend.step_for(self, chart: Table, mean: F32) -> PressureRange {
  proved require first_pressure(chart) <= lowest_shared(self)
    and highest_shared(self) <= last_pressure(chart)

  claim has_point_at(chart, result.low) and has_point_at(chart, result.high)
  claim has_none_inside(chart, result)
  claim covers(chart.pressures, result.low) and covers(chart.pressures, result.high)
  claim is_before(self, result.low, mean) and not is_before(self, result.high, mean)

  proof column.rises_throughout(chart.pressures)
  proof shared_range_is_wide(self)

  inner = chart.pressures[1..chart.size() - 1]
  step = inner.partition_point(entry => @has_yet_to_pass(entry.to_f32(), mean))
  prove if step > 0 { @has_yet_to_pass(inner[step - 1].to_f32(), mean) }
  prove if step < inner.size { not @has_yet_to_pass(inner[step].to_f32(), mean) }
  prove if step > 0 { is_before(self, chart.pressures[step].to_f32(), mean) }
  prove if step < inner.size {
    not is_before(self, chart.pressures[step + 1].to_f32(), mean)
  }

  PressureRange { low: chart.point(step).pressure, high: chart.point(step + 1).pressure }
}

// Whether the mean temperature has yet to pass `mean` at this pressure, which needn't be shared.
fn Blend.has_yet_to_pass(self, pressure: F32, mean: F32) -> Bool {
  claim result == is_before(self, pressure, mean)
  claim never panics
  claim terminates

  shared = shared_range(@bubble, @dew)
  if shared.low < pressure < shared.high {
    @mean_at(pressure) <= mean
  } else {
    pressure <= shared.low
  }
}
