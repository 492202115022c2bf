// What the claims about a blend mean, and the lemmas behind them. None of this is compiled.

part of saturation

spec fn do_overlap(a: [F16], b: [F16]) -> Bool {
  a.size > 0
    and b.size > 0
    and a[0].to_f32() < b[b.size - 1].to_f32()
    and b[0].to_f32() < a[a.size - 1].to_f32()
}

spec fn is_shared(blend: Blend, pressure: F32) -> Bool {
  covers(blend.bubble.pressures, pressure) and covers(blend.dew.pressures, pressure)
}

spec fn first_pressure(chart: Table) -> F32 { chart.pressures[0].to_f32() }
spec fn last_pressure(chart: Table) -> F32 { chart.pressures[chart.pressures.size - 1].to_f32() }

spec fn lowest_shared(blend: Blend) -> F32 {
  max(first_pressure(blend.bubble), first_pressure(blend.dew))
}

spec fn highest_shared(blend: Blend) -> F32 {
  min(last_pressure(blend.bubble), last_pressure(blend.dew))
}

proof fn shared_range_is_wide(blend: Blend) {
  claim -65_504.0 <= lowest_shared(blend) < highest_shared(blend) <= 65_504.0
  claim is_shared(blend, lowest_shared(blend)) and is_shared(blend, highest_shared(blend))

  column.rises_throughout(blend.bubble.pressures)
}

// An answer has a value just if the input is from `low` to `high`, and otherwise says why not.
spec fn is_flagged(answer: Answer, low: F32, x: F32, high: F32) -> Bool {
  match answer {
    :in_range(_) => low <= x <= high
    :below_range => x < low
    :above_range => x > high
    :not_a_number => x.is_nan()
  }
}

// Whether a point of one curve's table is on the wrong side of the other table.
spec fn is_wrong_at(curve: Curve, own: Table, other: Table, i: Int) -> Bool {
  0 <= i < own.pressures.size
    and exact_side(
      other.pressures,
      other.temperatures,
      own.pressures[i].to_f32(),
      own.temperatures[i].to_f32(),
    ) is some(side)
    and if curve is :dew { side is :below } else { side is :above }
}

spec fn never_cross(bubble: Table, dew: Table) -> Bool {
  (every i in 0..bubble.pressures.size { not is_wrong_at(:bubble, bubble, dew, i) })
    and every i in 0..dew.pressures.size { not is_wrong_at(:dew, dew, bubble, i) }
}

spec fn is_true_crossing(
  crossing: Crossing,
  curve: Curve,
  supplied: [Point],
  own: Table,
  other: Table,
) -> Bool {
  crossing.curve == curve
    and 0 <= crossing.index < supplied.size
    and identical(crossing.point, supplied[crossing.index])
    and is_wrong_at(curve, own, other, crossing.index)
}

spec fn names_every_crossing(
  crossings: [Crossing],
  curve: Curve,
  own: Table,
  other: Table,
) -> Bool {
  every i in 0..own.pressures.size {
    not is_wrong_at(curve, own, other, i) or names_point(crossings, curve, i)
  }
}

spec fn names_point(crossings: [Crossing], curve: Curve, i: Int) -> Bool {
  any crossing in crossings { crossing.curve == curve and crossing.index == i }
}

// The order is strict, so no point is named twice.
spec fn are_in_order(crossings: [Crossing]) -> Bool {
  every j in 0..crossings.size {
    every i in 0..j {
      if crossings[i].curve == crossings[j].curve {
        crossings[i].index < crossings[j].index
      } else {
        crossings[i].curve is :bubble
      }
    }
  }
}

spec fn is_range_of(range: PressureRange, chart: Table) -> Bool {
  range.low == first_pressure(chart) and range.high == last_pressure(chart)
}

proof fn gap_is_not_negative(low: F32, high: F32) {
  require -65_504.0 <= low <= high <= 65_504.0, not identical(high, -0.0)

  claim high - low >= 0.0 and (high - low).is_finite() and not identical(high - low, -0.0)
}
