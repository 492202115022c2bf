// Follows the straight lines of a pair of columns in whole numbers, with no rounding along the way.
//
// A table's lookup rounds at each operation, so two curves that touch could give answers in the
// wrong order. Here an answer is rounded from the exact line, and rounding keeps any order.

import half { F16 }
import ./answer { Answer }

// A tick is 2^-46, the finest at which the distance between any two halves fits in an Int. Every
// half is a whole number of ticks, and neighbors are at least 2^22 of them apart.
const ticks_per_unit = 1 << 46

fn ticks(value: F32) -> Int { Int(F64(value) * F64(ticks_per_unit)) }

fn from_ticks(count: Int) -> F32 { F32(count) / F32(ticks_per_unit) }

// A step of a pair of columns, in ticks.
data Line { x0: Int, x1: Int, y0: Int, y1: Int }

// Returns the step that holds `x`, as the position of its lower entry.
fn step_at(from: [F16], x: F32) -> Int {
  from[1..from.size - 1].partition_point(entry => entry.to_f32() <= x)
}

fn line_of(from: [F16], to: [F16], step: Int) -> Line {
  Line {
    x0: ticks(from[step].to_f32()),
    x1: ticks(from[step + 1].to_f32()),
    y0: ticks(to[step].to_f32()),
    y1: ticks(to[step + 1].to_f32()),
  }
}

// Finds where `x` lies in one column, and returns the number at that place in the other.
pub fn look_up(from: [F16], to: [F16], x: F32) -> Answer {
  if x.is_nan() { return :not_a_number }
  if x < from[0].to_f32() { return :below_range }
  if x > from[from.size - 1].to_f32() { return :above_range }

  :in_range(value_at(from, to, x))
}

// The same, for an `x` that's known to be in range.
pub fn value_at(from: [F16], to: [F16], x: F32) -> F32 {
  Line { x0, x1, y0, y1 } = line_of(from, to, step_at(from, x))
  from_ticks(y0 + Int(i128(ticks(x) - x0) * (y1 - y0) / (x1 - x0)))
}

pub type Side = below | on | above

// Says which side of the curve a point of halves is on, or none if the curve doesn't reach `x`.
pub fn side_of(from: [F16], to: [F16], x: F32, y: F32) -> Side? {
  if x < from[0].to_f32() or x > from[from.size - 1].to_f32() { return none }

  // These products can have 82 significant bits, so even an F64 would misjudge a close point.
  Line { x0, x1, y0, y1 } = line_of(from, to, step_at(from, x))
  point_rise = i128(ticks(y) - y0) * (x1 - x0)
  line_rise = i128(ticks(x) - x0) * (y1 - y0)
  if point_rise < line_rise { :below } else if point_rise > line_rise { :above } else { :on }
}
