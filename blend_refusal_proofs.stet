// What the claims about a blend's refusal mean. These definitions share nothing with the code that
// they check, and none of this is compiled.

part of saturation

spec fn do_overlap(a: [F16], b: [F16]) -> Bool {
  a.size > 0
    and b.size > 0
    and a[0].to_f32() < b[b.size - 1].to_f32()
    and b[0].to_f32() < a[a.size - 1].to_f32()
}

// Whether a point of one curve's table is on the wrong side of the other table.
spec fn is_wrong_at(curve: Curve, own: Table, other: Table, i: Int) -> Bool {
  0 <= i < own.pressures.size
    and exact_side(
      other.pressures,
      other.temperatures,
      own.pressures[i].to_f32(),
      own.temperatures[i].to_f32(),
    ) is some(side)
    and if curve is :dew { side is :below } else { side is :above }
}

spec fn never_cross(bubble: Table, dew: Table) -> Bool {
  (every i in 0..bubble.pressures.size { not is_wrong_at(:bubble, bubble, dew, i) })
    and every i in 0..dew.pressures.size { not is_wrong_at(:dew, dew, bubble, i) }
}

spec fn is_true_crossing(
  crossing: Crossing,
  curve: Curve,
  supplied: [Point],
  own: Table,
  other: Table,
) -> Bool {
  crossing.curve == curve
    and 0 <= crossing.index < supplied.size
    and identical(crossing.point, supplied[crossing.index])
    and is_wrong_at(curve, own, other, crossing.index)
}

spec fn names_every_crossing(
  crossings: [Crossing],
  curve: Curve,
  own: Table,
  other: Table,
) -> Bool {
  every i in 0..own.pressures.size {
    not is_wrong_at(curve, own, other, i) or names_crossing_at(crossings, curve, i)
  }
}

spec fn names_crossing_at(crossings: [Crossing], curve: Curve, i: Int) -> Bool {
  any crossing in crossings { crossing.curve == curve and crossing.index == i }
}

// The order is strict, so no point is named twice.
spec fn crossings_are_in_order(crossings: [Crossing]) -> Bool {
  every j in 0..crossings.size {
    every i in 0..j { crossing_comes_before(crossings[i], crossings[j]) }
  }
}

spec fn crossing_comes_before(a: Crossing, b: Crossing) -> Bool {
  if a.curve == b.curve { a.index < b.index } else { a.curve is :bubble }
}

spec fn is_range_of(range: PressureRange, chart: Table) -> Bool {
  range.low == first_pressure(chart) and range.high == last_pressure(chart)
}
