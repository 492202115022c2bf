// A blend's mean temperature, which is halfway between its bubble and dew temperatures.

part of saturation

// The mean temperature at a pressure that both curves cover.
pub fn Blend.mean_temperature_at(self, pressure: F32) -> Answer {
  shared = shared_range(@bubble, @dew)
  if pressure.is_nan() { return :not_a_number }
  if pressure < shared.low { return :below_range }
  if pressure > shared.high { return :above_range }

  :in_range(@mean_at(pressure))
}

fn Blend.mean_at(self, pressure: F32) -> F32 {
  bubble = exact.value_at(@bubble.pressures, @bubble.temperatures, pressure)
  dew = exact.value_at(@dew.pressures, @dew.temperatures, pressure)
  (bubble + dew) / 2.0
}

// The pressure that gives a mean temperature, which has to be between the means at the ends of the
// range that both curves cover.
pub fn Blend.pressure_at_mean(self, mean: F32) -> Answer {
  shared = shared_range(@bubble, @dew)
  (coldest, warmest) = (@mean_at(shared.low), @mean_at(shared.high))
  if mean.is_nan() { return :not_a_number }
  if mean < coldest { return :below_range }
  if mean > warmest { return :above_range }
  if mean == warmest { return :in_range(shared.high) }

  // The mean is a straight line where a step of one curve overlaps a step of the other.
  PressureRange { low, high } = overlap(@step_for(@bubble, mean), @step_for(@dew, mean))
  :in_range(interpolate(@mean_at(low), @mean_at(high), low, high, mean))
}

// Returns the step of one of the blend's tables in which the mean temperature passes `mean`.
fn Blend.step_for(self, chart: Table, mean: F32) -> PressureRange {
  shared = shared_range(@bubble, @dew)
  step = chart.pressures[1..chart.size() - 1].partition_point(entry => {
    pressure = entry.to_f32()
    pressure <= shared.low or (pressure < shared.high and @mean_at(pressure) <= mean)
  })

  PressureRange { low: chart.point(step).pressure, high: chart.point(step + 1).pressure }
}
