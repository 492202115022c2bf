// Proves that a blend's mean temperature is halfway between its two temperatures, but for rounding.
// None of this is compiled.

part of exact

// Each of the three numbers was rounded, so this allows for that.
pub spec fn is_halfway(low: F64, middle: F64, high: F64) -> Bool {
  (middle - (low + high) / 2.0).abs() <= 1e-7 * (low.abs() + high.abs()) + 1e-13
}

pub proof fn midpoint_is_halfway(a: Int, b: Int) {
  require -most_ticks <= a <= most_ticks, -most_ticks <= b <= most_ticks

  spec middle = (a + b) / 2

  claim min(in_units(a), in_units(b)) <= in_units(middle) <= max(in_units(a), in_units(b))
  claim is_halfway(in_units(a), in_units(middle), in_units(b))

  units_keep_order(min(a, b), middle)
  units_keep_order(middle, max(a, b))
  units_are_rounded(a)
  midpoint_is_near(a, b)
  rounding_keeps_halfway(
    in_units(a),
    in_units(middle),
    in_units(b),
    F64(a) / scale,
    F64(middle) / scale,
    F64(b) / scale,
  )
}

spec fn is_near_midpoint(a: F64, m: F64, b: F64) -> Bool {
  (m - (a + b) / 2.0).abs() <= 1e-13 * (a.abs() + b.abs()) + 2e-14
}

proof fn midpoint_is_near(a: Int, b: Int) {
  require -most_ticks <= a <= most_ticks, -most_ticks <= b <= most_ticks

  claim is_near_midpoint(F64(a) / scale, F64((a + b) / 2) / scale, F64(b) / scale)

  sum_is_near(a, b)
  halving_is_near(a + b)
  halved_sum_is_near(F64(a) / scale, F64((a + b) / 2) / scale, F64(b) / scale, F64(a + b) / scale)
}

proof fn sum_is_near(a: Int, b: Int) {
  require -most_ticks <= a <= most_ticks, -most_ticks <= b <= most_ticks

  spec x = F64(a) / scale
  spec y = F64(b) / scale

  claim (F64(a + b) / scale - (x + y)).abs() <= 1e-14 * (x.abs() + y.abs()) + 1e-16
  claim x.abs() <= 1e5 and y.abs() <= 1e5
}

proof fn halving_is_near(sum: Int) {
  require -2 * most_ticks <= sum <= 2 * most_ticks

  spec x = F64(sum) / scale

  claim (F64(sum / 2) / scale - x / 2.0).abs() <= 1e-14 * x.abs() + 1.5e-14
  claim x.abs() <= 2e5 and (F64(sum / 2) / scale).abs() <= 1e5
}

proof fn halved_sum_is_near(a: F64, m: F64, b: F64, sum: F64) {
  require a.abs() <= 1e5, m.abs() <= 1e5, b.abs() <= 1e5, sum.abs() <= 2e5
  require (sum - (a + b)).abs() <= 1e-14 * (a.abs() + b.abs()) + 1e-16
  require (m - sum / 2.0).abs() <= 1e-14 * sum.abs() + 1.5e-14

  claim is_near_midpoint(a, m, b)

  prove sum.abs() <= 1.01 * (a.abs() + b.abs()) + 1e-15
}

proof fn rounding_keeps_halfway(low: F64, middle: F64, high: F64, a: F64, m: F64, b: F64) {
  require is_rounded(low, a), is_rounded(middle, m), is_rounded(high, b), is_near_midpoint(a, m, b)

  claim is_halfway(low, middle, high)

  prove a.abs() <= 1.001 * low.abs() + 1e-15
  prove b.abs() <= 1.001 * high.abs() + 1e-15
  prove middle.abs() <= 0.52 * (low.abs() + high.abs()) + 1e-12
}
