// A column is one quantity of a table: half-precision numbers that rise strictly. A step runs
// from one entry to the next, and everywhere in the package it has its lower entry's index.

part column_proofs

import half { F16 }
import ./halves { halves_make_wide_steps, is_wide_step }
import ./saturation { Answer }

const largest_half: F32 = 65_504.0

// The number that a column holds in place of `value`.
pub fn rounded(value: F32) -> F32 { F16.from_f32(value).to_f32() }

// This is false for a NaN, and for a number so large that it rounds to an infinity.
pub fn fits(value: F32) -> Bool { -largest_half <= rounded(value) <= largest_half }

// A table's lookup. It finds where `x` lies in one column, and returns the number at that place in
// the other, rounding at each operation. A blend uses the slower `look_up_in_ticks`, in exact.stet,
// which rounds only at the end. Their last digits differ, so neither can replace the other.
pub fn look_up_in_floats(from: [F16], to: [F16], x: F32) -> Answer {
  require from.size == to.size, from.size >= 2
  proved require is_column(from) and is_column(to)

  claim is_read_from(from, to, x, result)
  claim if result is :in_range(y) { is_on_line(from, to, x, y) }

  proof rises_throughout(from)
  proof rises_throughout(to)

  last = from.size - 1
  if x.is_nan() { return :not_a_number }
  if x < from[0].to_f32() { return :below_range }
  if x > from[last].to_f32() { return :above_range }

  // An entry starts the step above it, which gives its partner exactly. The last entry has no step.
  if x == from[last].to_f32() { return :in_range(to[last].to_f32()) }

  // Converting each entry is as fast as searching the bit patterns, which needs `x` rounded first.
  step = from[1..last].partition_point(entry => entry.to_f32() <= x)
  (x0, x1) = (from[step].to_f32(), from[step + 1].to_f32())
  :in_range(interpolate(x0, x1, to[step].to_f32(), to[step + 1].to_f32(), x))
}

// Follows the straight line from (x0, y0) to (x1, y1).
pub fn interpolate(x0: F32, x1: F32, y0: F32, y1: F32, x: F32) -> F32 {
  proved require -65_504.0 <= x0 <= x < x1 <= 65_504.0 and -65_504.0 <= y0 < y1 <= 65_504.0

  claim y0 <= result <= y1
  claim if x == x0 { result == y0 }

  // `x` appears once, so no rounding here can reverse the order of two inputs. That isn't true of
  // the usual (1 - t) * y0 + t * y1.
  y = y0 + (x - x0) / (x1 - x0) * (y1 - y0)

  // If y1 - y0 was rounded up, `y` can pass y1, and the curve would then fall as the next step
  // began.
  min(y, y1)
}
