// What the claims about the mean temperature mean, and the lemmas behind them. None of this is
// compiled.

part of saturation

spec fn ticks_on(chart: Table, pressure: F32) -> Int {
  exact.tick_reading(chart.pressures, chart.temperatures, pressure)
}

spec fn mean_in_ticks(blend: Blend, pressure: F32) -> Int {
  (ticks_on(blend.bubble, pressure) + ticks_on(blend.dew, pressure)) / 2
}

spec fn mean_of(blend: Blend, pressure: F32) -> F32 {
  opaque

  exact.in_units(mean_in_ticks(blend, pressure))
}

spec fn coldest_mean(blend: Blend) -> F32 { mean_of(blend, lowest_shared(blend)) }
spec fn warmest_mean(blend: Blend) -> F32 { mean_of(blend, highest_shared(blend)) }

spec fn is_before(blend: Blend, pressure: F32, mean: F32) -> Bool {
  pressure <= lowest_shared(blend)
    or (pressure < highest_shared(blend) and mean_of(blend, pressure) <= mean)
}

spec fn has_point_at(chart: Table, pressure: F32) -> Bool {
  any entry in chart.pressures { entry.to_f32() == pressure }
}

spec fn has_none_inside(chart: Table, range: PressureRange) -> Bool {
  every entry in chart.pressures { entry.to_f32() <= range.low or range.high <= entry.to_f32() }
}

// The stretch runs from a point of either curve to the next, and the mean passes `mean` in it.
spec fn is_stretch_for(blend: Blend, mean: F32, stretch: PressureRange) -> Bool {
  PressureRange { low, high } = stretch
  is_shared(blend, low)
    and is_shared(blend, high)
    and low < high
    and mean_of(blend, low) <= mean < mean_of(blend, high)
    and (has_point_at(blend.bubble, low) or has_point_at(blend.dew, low))
    and (has_point_at(blend.bubble, high) or has_point_at(blend.dew, high))
    and has_none_inside(blend.bubble, stretch)
    and has_none_inside(blend.dew, stretch)
}

// The pressure that a stretch's straight line gives for a mean.
spec fn along(blend: Blend, stretch: PressureRange, mean: F32) -> F32 {
  PressureRange { low, high } = stretch
  column.line(mean_of(blend, low), mean_of(blend, high), low, high, mean)
}

proof fn mean_keeps_order(blend: Blend, low: F32, high: F32) {
  claim if is_shared(blend, low) and is_shared(blend, high) and low <= high {
    -65_504.0 <= mean_of(blend, low) <= mean_of(blend, high) <= 65_504.0
  }

  if is_shared(blend, low) and is_shared(blend, high) and low <= high {
    exact.reading_never_falls(blend.bubble.pressures, blend.bubble.temperatures, low, high)
    exact.reading_never_falls(blend.dew.pressures, blend.dew.temperatures, low, high)
    exact.units_keep_order(mean_in_ticks(blend, low), mean_in_ticks(blend, high))
  }
}

proof fn mean_is_in_reach(blend: Blend, pressure: F32) {
  require is_shared(blend, pressure)

  claim -65_504.0 <= mean_of(blend, pressure) <= 65_504.0

  mean_keeps_order(blend, pressure, pressure)
}

proof fn line_stays_inside(x0: F32, x1: F32, y0: F32, y1: F32, x: F32) {
  require -65_504.0 <= x0 <= x < x1 <= 65_504.0, -65_504.0 <= y0 < y1 <= 65_504.0

  claim y0 <= column.line(x0, x1, y0, y1, x) <= y1
}

// Equal numbers may still differ in the sign of a zero.
proof fn equal_lines_agree(first: [F32; 4], second: [F32; 4], x: F32) {
  require -65_504.0 <= first[0] <= x < first[1] <= 65_504.0,
    -65_504.0 <= first[2] < first[3] <= 65_504.0
  require first[0] == second[0], first[1] == second[1], first[2] == second[2], first[3] == second[3]

  claim column.line(first[0], first[1], first[2], first[3], x)
    == column.line(second[0], second[1], second[2], second[3], x)

  (t, u) = ((x - first[0]) / (first[1] - first[0]), (x - second[0]) / (second[1] - second[0]))
  prove x - first[0] == x - second[0]
  prove first[1] - first[0] == second[1] - second[0]
  prove t == u
  prove 0.0 <= t <= 1.0
  prove first[3] - first[2] == second[3] - second[2]
  prove t * (first[3] - first[2]) == u * (second[3] - second[2])
  prove first[2] + t * (first[3] - first[2]) == second[2] + u * (second[3] - second[2])
}

proof fn along_stays_inside(blend: Blend, stretch: PressureRange, mean: F32) {
  require is_stretch_for(blend, mean, stretch)

  claim stretch.low <= along(blend, stretch, mean) <= stretch.high

  PressureRange { low, high } = stretch
  mean_keeps_order(blend, low, high)
  line_stays_inside(mean_of(blend, low), mean_of(blend, high), low, high, mean)
}

proof fn stretches_keep_order(
  blend: Blend,
  a: F32,
  first: PressureRange,
  b: F32,
  second: PressureRange,
) {
  require is_stretch_for(blend, a, first), is_stretch_for(blend, b, second), a <= b

  claim along(blend, first, a) <= along(blend, second, b)

  along_stays_inside(blend, first, a)
  mean_keeps_order(blend, second.high, first.low)

  // Two stretches that overlap are the same one.
  if second.low < first.high {
    prove first.low < second.high
    prove first.low == second.low and first.high == second.high
    mean_keeps_order(blend, first.low, second.low)
    mean_keeps_order(blend, second.low, first.low)
    mean_keeps_order(blend, first.high, second.high)
    mean_keeps_order(blend, second.high, first.high)
    (x0, x1) = (mean_of(blend, first.low), mean_of(blend, first.high))
    column.line_never_falls(x0, x1, first.low, first.high, a, b)
    equal_lines_agree(
      [x0, x1, first.low, first.high],
      [mean_of(blend, second.low), mean_of(blend, second.high), second.low, second.high],
      b,
    )
  }
}
