// What the claims about a blend's readings mean, and the lemmas behind them. None of this is
// compiled.

part of saturation

spec fn is_shared(blend: Blend, pressure: F32) -> Bool {
  covers(blend.bubble.pressures, pressure) and covers(blend.dew.pressures, pressure)
}

spec fn first_pressure(chart: Table) -> F32 { chart.pressures[0].to_f32() }
spec fn last_pressure(chart: Table) -> F32 { chart.pressures[chart.pressures.size - 1].to_f32() }

spec fn lowest_shared(blend: Blend) -> F32 {
  max(first_pressure(blend.bubble), first_pressure(blend.dew))
}

spec fn highest_shared(blend: Blend) -> F32 {
  min(last_pressure(blend.bubble), last_pressure(blend.dew))
}

proof fn shared_range_is_wide(blend: Blend) {
  claim -65_504.0 <= lowest_shared(blend) < highest_shared(blend) <= 65_504.0
  claim is_shared(blend, lowest_shared(blend)) and is_shared(blend, highest_shared(blend))

  column.rises_throughout(blend.bubble.pressures)
}

// An answer has a value just if the input is from `low` to `high`, and otherwise says why not.
spec fn is_flagged(answer: Answer, low: F32, x: F32, high: F32) -> Bool {
  match answer {
    :in_range(_) => low <= x <= high
    :below_range => x < low
    :above_range => x > high
    :not_a_number => x.is_nan()
  }
}

proof fn gap_is_not_negative(low: F32, high: F32) {
  require -65_504.0 <= low <= high <= 65_504.0, not identical(high, -0.0)

  claim high - low >= 0.0 and (high - low).is_finite() and not identical(high - low, -0.0)
}
