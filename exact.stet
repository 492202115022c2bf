// Follows the straight lines of a pair of columns in whole numbers, and rounds only the answer.
//
// A table's lookup, `look_up_in_floats` in column.stet, rounds at each operation. So two curves
// that touch could give answers in the wrong order. Here an answer is rounded from the exact line,
// and rounding keeps any order.

part exact_proofs, fraction_proofs, halfway_proofs, side_proofs

import half { F16 }
import ./column { fraction_limit, fraction_of, is_column, is_read_from, rises_throughout, step_of }
import ./every_half { at_bits, row_has }
import ./halves { halves_make_wide_steps, is_wide_step }
import ./saturation { Answer }

// A tick is 2^-46, the finest at which the distance between any two halves fits in an Int. Every
// half is a whole number of ticks, and neighbors are at least 2^22 of them apart.
const ticks_per_unit = 1 << 46

fn ticks(value: F32) -> Int {
  proved require -65_504.0 <= value <= 65_504.0

  claim result == in_ticks(value)

  Int(F64(value) * F64(ticks_per_unit))
}

pub fn from_ticks(count: Int) -> F32 { F32(F64(count) / F64(ticks_per_unit)) }

// A step of a pair of columns, in ticks.
data Line { x0: Int, x1: Int, y0: Int, y1: Int }

// Returns the step that holds `x`.
fn step_at(from: [F16], x: F32) -> Int {
  proved require is_column(from) and covers(from, x)

  claim result == step_of(from, x) and holds(from, result, x)

  step = from[1..from.size - 1].partition_point(entry => entry.to_f32() <= x)
  prove holds(from, step, x) and (x < from[step + 1].to_f32() or step == from.size - 2)
  proof rises_throughout(from)
  step
}

fn line_of(from: [F16], to: [F16], step: Int) -> Line {
  proved require are_columns(from, to) and 0 <= step < from.size - 1

  claim result.x0 == tick_at(from, step) and result.x1 == tick_at(from, step + 1)
  claim result.y0 == tick_at(to, step) and result.y1 == tick_at(to, step + 1)
  claim -most_ticks <= result.x0 <= result.x1 <= most_ticks
  claim -most_ticks <= result.y0 <= result.y1 <= most_ticks

  proof step_never_falls(from, step)
  proof step_never_falls(to, step)

  Line {
    x0: ticks(from[step].to_f32()),
    x1: ticks(from[step + 1].to_f32()),
    y0: ticks(to[step].to_f32()),
    y1: ticks(to[step + 1].to_f32()),
  }
}

// A blend's lookup. It finds where `x` lies in one column, and returns the number at that place in
// the other.
pub fn look_up_in_ticks(from: [F16], to: [F16], x: F32) -> Answer {
  proved require are_columns(from, to)

  claim is_answer_for(from, to, x, result)

  if x.is_nan() { return :not_a_number }
  if x < from[0].to_f32() { return :below_range }
  if x > from[from.size - 1].to_f32() { return :above_range }

  proof reading_never_falls(from, to, x, x)
  :in_range(from_ticks(ticks_at(from, to, x)))
}

// That answer as a count of ticks, rounded down, for an `x` that's known to be in range.
pub fn ticks_at(from: [F16], to: [F16], x: F32) -> Int {
  proved require are_columns(from, to) and covers(from, x)

  claim result == tick_reading(from, to, x) and -most_ticks <= result <= most_ticks

  step = step_at(from, x)
  proof step_stays_inside(from, to, step, x)

  Line { x0, x1, y0, y1 } = line_of(from, to, step)
  run = ticks(x) - x0
  if run == 0 { return y0 }
  y0 + Int(i128(run) * (y1 - y0) / (x1 - x0))
}

pub type Side = below | on | above

// Says which side of the curve a point of halves is on, or none if the curve doesn't reach `x`.
pub fn side_of(from: [F16], to: [F16], x: F32, y: F32) -> Side? {
  proved require are_columns(from, to) and not x.is_nan() and -65_504.0 <= y <= 65_504.0

  claim result == exact_side(from, to, x, y)

  if x < from[0].to_f32() or x > from[from.size - 1].to_f32() { return none }

  // These products can have 82 significant bits, so even an F64 would misjudge a close point.
  Line { x0, x1, y0, y1 } = line_of(from, to, step_at(from, x))
  point_rise = i128(ticks(y) - y0) * (x1 - x0)
  line_rise = i128(ticks(x) - x0) * (y1 - y0)
  if point_rise < line_rise { :below } else if point_rise > line_rise { :above } else { :on }
}
