// Says which side of a curve a point is on, and proves that two curves whose points are on the
// right sides are in order everywhere. None of this is compiled.

part of exact

// A line's exact value at `x`, times the line's width.
spec fn level(x0: Int, x1: Int, y0: Int, y1: Int, x: Int) -> Int {
  y0 * (x1 - x0) + (x - x0) * (y1 - y0)
}

spec fn side_of_line(x0: Int, x1: Int, y0: Int, y1: Int, x: Int, y: Int) -> Side {
  height = y * (x1 - x0) - level(x0, x1, y0, y1, x)
  if height == 0 { :on } else if height > 0 { :above } else { :below }
}

spec fn side_of_step(from: [F16], to: [F16], step: Int, x: F32, y: F32) -> Side {
  side_of_line(
    tick_at(from, step),
    tick_at(from, step + 1),
    tick_at(to, step),
    tick_at(to, step + 1),
    in_ticks(x),
    in_ticks(y),
  )
}

pub spec fn exact_side(from: [F16], to: [F16], x: F32, y: F32) -> Side? {
  opaque

  if covers(from, x) { side_of_step(from, to, step_of(from, x), x, y) } else { none }
}

proof fn lines_agree_where_they_meet(x0: Int, x1: Int, x2: Int, y0: Int, y1: Int, y2: Int, y: Int) {
  require x0 < x1 < x2

  claim side_of_line(x0, x1, y0, y1, x1, y) == side_of_line(x1, x2, y1, y2, x1, y)
}

proof fn any_step_gives_side(from: [F16], to: [F16], step: Int, x: F32, y: F32) {
  require are_columns(from, to), holds(from, step, x)

  claim exact_side(from, to, x, y) == side_of_step(from, to, step, x, y)

  rises_throughout(from)
  prove covers(from, x)
  other = step_of(from, x)
  prove step - 1 <= other <= step + 1
  if other != step {
    i = min(step, other)
    step_is_whole(from, i)
    step_is_whole(from, i + 1)
    step_is_exact_at_ends(from, to, i, x)
    prove in_ticks(x) == tick_at(from, i + 1)
    lines_agree_where_they_meet(
      tick_at(from, i),
      tick_at(from, i + 1),
      tick_at(from, i + 2),
      tick_at(to, i),
      tick_at(to, i + 1),
      tick_at(to, i + 2),
      in_ticks(y),
    )
  }
}

// How far the second line is above the first at `x`, times both their widths.
spec fn gap(a: ExactLine, b: ExactLine, x: Int) -> Int {
  level(b.x0, b.x1, b.y0, b.y1, x) * (a.x1 - a.x0)
    - level(a.x0, a.x1, a.y0, a.y1, x) * (b.x1 - b.x0)
}

// The point is either past the line's ends, or isn't on that side of it.
spec fn avoids(a: ExactLine, x: Int, y: Int, side: Side) -> Bool {
  not (a.x0 <= x <= a.x1) or side_of_line(a.x0, a.x1, a.y0, a.y1, x, y) != side
}

proof fn gap_at_ends(a: ExactLine, b: ExactLine) {
  require a.x0 < a.x1

  claim gap(a, b, a.x0)
    == -(a.x1 - a.x0) * (a.y0 * (b.x1 - b.x0) - level(b.x0, b.x1, b.y0, b.y1, a.x0))
  claim gap(a, b, a.x1)
    == -(a.x1 - a.x0) * (a.y1 * (b.x1 - b.x0) - level(b.x0, b.x1, b.y0, b.y1, a.x1))
}

proof fn gap_is_straight(a: ExactLine, b: ExactLine, low: Int, x: Int, high: Int) {
  require low <= x <= high, gap(a, b, low) >= 0, gap(a, b, high) >= 0

  claim gap(a, b, x) >= 0

  slope = (b.y1 - b.y0) * (a.x1 - a.x0) - (a.y1 - a.y0) * (b.x1 - b.x0)
  prove gap(a, b, x) == gap(a, b, low) + (x - low) * slope
  prove gap(a, b, x) == gap(a, b, high) + (high - x) * -slope
  if slope >= 0 { mul_nonnegative(x - low, slope) } else { mul_nonnegative(high - x, -slope) }
}

proof fn rounding_down_keeps_gap(a: ExactLine, b: ExactLine, x: Int) {
  require a.x0 < a.x1,
    b.x0 < b.x1,
    a.y0 < a.y1,
    b.y0 < b.y1,
    a.x0 <= x,
    b.x0 <= x,
    gap(a, b, x) >= 0

  claim line(a.x0, a.x1, a.y0, a.y1, x) <= line(b.x0, b.x1, b.y0, b.y1, x)

  quotients_keep_order(
    line(a.x0, a.x1, a.y0, a.y1, x),
    level(a.x0, a.x1, a.y0, a.y1, x),
    a.x1 - a.x0,
    line(b.x0, b.x1, b.y0, b.y1, x),
    level(b.x0, b.x1, b.y0, b.y1, x),
    b.x1 - b.x0,
  )
}

proof fn quotients_keep_order(p: Int, m: Int, v: Int, q: Int, n: Int, w: Int) {
  require v > 0, w > 0, p * v <= m, n < (q + 1) * w, m * w <= n * v

  claim p <= q
}

// Where two lines overlap, each end of the overlap is an end of one of them.
proof fn lines_keep_order(a: ExactLine, b: ExactLine, x: Int) {
  require a.x0 < a.x1, b.x0 < b.x1, a.y0 < a.y1, b.y0 < b.y1, a.x0 <= x <= a.x1, b.x0 <= x <= b.x1
  require avoids(b, a.x0, a.y0, :above), avoids(b, a.x1, a.y1, :above)
  require avoids(a, b.x0, b.y0, :below), avoids(a, b.x1, b.y1, :below)

  claim line(a.x0, a.x1, a.y0, a.y1, x) <= line(b.x0, b.x1, b.y0, b.y1, x)

  gap_at_ends(a, b)
  gap_at_ends(b, a)

  // The lines are in order at both ends of the overlap, so they're in order between.
  prove if b.x0 <= a.x0 { gap(a, b, a.x0) >= 0 } else { gap(a, b, b.x0) >= 0 }

  // The prover doesn't need this step for the high end, but a reader does. This comment is what
  // keeps `stet prove --prune` from removing it.
  prove if a.x1 <= b.x1 { gap(a, b, a.x1) >= 0 } else { gap(a, b, b.x1) >= 0 }
  gap_is_straight(a, b, max(a.x0, b.x0), x, min(a.x1, b.x1))
  rounding_down_keeps_gap(a, b, x)
}

// No point of the first curve is on that side of the second.
pub spec fn keeps_off(xs: [F16], ys: [F16], side: Side, from: [F16], to: [F16]) -> Bool {
  xs.size == ys.size
    and every i in 0..xs.size { exact_side(from, to, xs[i].to_f32(), ys[i].to_f32()) != side }
}

proof fn point_avoids_step(
  xs: [F16],
  ys: [F16],
  i: Int,
  side: Side,
  from: [F16],
  to: [F16],
  step: Int,
) {
  require are_columns(xs, ys), are_columns(from, to), keeps_off(xs, ys, side, from, to)
  require 0 <= i < xs.size, 0 <= step < from.size - 1

  claim avoids(exact_line(from, to, step), tick_at(xs, i), tick_at(ys, i), side)

  if tick_at(from, step) <= tick_at(xs, i) <= tick_at(from, step + 1) {
    half_is_whole(xs[i])
    units_keep_order(tick_at(from, step), tick_at(xs, i))
    units_keep_order(tick_at(xs, i), tick_at(from, step + 1))
    any_step_gives_side(from, to, step, xs[i].to_f32(), ys[i].to_f32())
  }
}

pub proof fn curves_keep_order(
  low_xs: [F16],
  low_ys: [F16],
  high_xs: [F16],
  high_ys: [F16],
  x: F32,
) {
  require are_columns(low_xs, low_ys), are_columns(high_xs, high_ys)
  require keeps_off(low_xs, low_ys, :above, high_xs, high_ys)
  require keeps_off(high_xs, high_ys, :below, low_xs, low_ys)
  require covers(low_xs, x), covers(high_xs, x)

  claim reading(low_xs, low_ys, x) <= reading(high_xs, high_ys, x)

  (i, j) = (step_of(low_xs, x), step_of(high_xs, x))
  step_is_whole(low_xs, i)
  step_is_whole(low_ys, i)
  step_is_whole(high_xs, j)
  step_is_whole(high_ys, j)
  step_stays_inside(low_xs, low_ys, i, x)
  step_stays_inside(high_xs, high_ys, j, x)
  point_avoids_step(low_xs, low_ys, i, :above, high_xs, high_ys, j)
  point_avoids_step(low_xs, low_ys, i + 1, :above, high_xs, high_ys, j)
  point_avoids_step(high_xs, high_ys, j, :below, low_xs, low_ys, i)
  point_avoids_step(high_xs, high_ys, j + 1, :below, low_xs, low_ys, i)
  lines_keep_order(exact_line(low_xs, low_ys, i), exact_line(high_xs, high_ys, j), in_ticks(x))
  units_keep_order(on_step(low_xs, low_ys, i, x), on_step(high_xs, high_ys, j, x))
}
