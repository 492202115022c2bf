// What the claims about columns mean, and the lemmas behind them. None of this is compiled.

part of column

// Entries are compared as numbers, because -0 and 0 have different bits but make no step.
pub spec fn is_column(entries: [F16]) -> Bool {
  entries.size >= 2
    and (every entry in entries { -65_504.0 <= entry.to_f32() <= 65_504.0 })
    and every i in 1..entries.size { entries[i - 1].to_f32() < entries[i].to_f32() }
}

pub proof fn rises_throughout(entries: [F16]) {
  require every i in 1..entries.size { entries[i - 1].to_f32() < entries[i].to_f32() }

  claim every j in 0..entries.size {
    every i in 0..j { entries[i].to_f32() < entries[j].to_f32() }
  }

  if entries.size > 1 { rises_throughout(entries[..entries.size - 1]) }
}

// The flag is right, and a value is on the same side of each point as `x` is. So it's exact at a
// point, and between two points it stays between their partners.
pub spec fn is_read_from(from: [F16], to: [F16], x: F32, answer: Answer) -> Bool {
  from.size == to.size and from.size > 0 and match answer {
    :not_a_number => x.is_nan()
    :below_range => x < from[0].to_f32()
    :above_range => x > from[from.size - 1].to_f32()
    :in_range(y) => from[0].to_f32() <= x <= from[from.size - 1].to_f32()
      and every i in 0..from.size {
        (x < from[i].to_f32() or y >= to[i].to_f32())
          and (x > from[i].to_f32() or y <= to[i].to_f32())
      }
  }
}

// Within each step, `y` is what the step's straight line gives for `x`.
pub spec fn is_on_line(from: [F16], to: [F16], x: F32, y: F32) -> Bool {
  from.size == to.size and every i in 0..from.size - 1 {
    if from[i].to_f32() <= x < from[i + 1].to_f32() {
      y == line(from[i].to_f32(), from[i + 1].to_f32(), to[i].to_f32(), to[i + 1].to_f32(), x)
    }
  }
}

// This repeats `interpolate` on purpose, so that a slip there fails a proof.
pub spec fn line(x0: F32, x1: F32, y0: F32, y1: F32, x: F32) -> F32 {
  min(y0 + (x - x0) / (x1 - x0) * (y1 - y0), y1)
}

pub proof fn line_never_falls(x0: F32, x1: F32, y0: F32, y1: F32, a: F32, b: F32) {
  require -65_504.0 <= x0 <= a <= b < x1 <= 65_504.0, -65_504.0 <= y0 < y1 <= 65_504.0

  claim line(x0, x1, y0, y1, a) <= line(x0, x1, y0, y1, b)

  // Each rounded operation keeps the order of its inputs.
  prove 0.0 <= a - x0 <= b - x0 <= x1 - x0

  (ta, tb) = ((a - x0) / (x1 - x0), (b - x0) / (x1 - x0))
  prove 0.0 <= ta <= tb <= 1.0
  prove 0.0 <= ta * (y1 - y0) <= tb * (y1 - y0)
  prove y0 + ta * (y1 - y0) <= y0 + tb * (y1 - y0)
}

// Returns the step that `x` is in. An entry is in the step that it starts, except for the last.
pub spec fn step_of(entries: [F16], x: F32) -> Int {
  claim if is_column(entries) and entries[0].to_f32() <= x <= entries[entries.size - 1].to_f32() {
    0 <= result < entries.size - 1
      and entries[result].to_f32() <= x <= entries[result + 1].to_f32()
      and (x < entries[result + 1].to_f32() or result == entries.size - 2)
  }

  top = entries.size - 2
  if top <= 0 or entries[top].to_f32() <= x { top } else { step_of(entries[..top + 1], x) }
}

pub proof fn reading_never_falls(from: [F16], to: [F16], a: F32, ya: F32, b: F32, yb: F32) {
  require is_column(from), is_column(to), a <= b
  require is_read_from(from, to, a, :in_range(ya)), is_on_line(from, to, a, ya)
  require is_read_from(from, to, b, :in_range(yb)), is_on_line(from, to, b, yb)

  claim ya <= yb

  // Either an entry lies between the two inputs, or they're on the same line.
  step = step_of(from, a)
  (x0, x1) = (from[step].to_f32(), from[step + 1].to_f32())
  if b < x1 {
    line_never_falls(x0, x1, to[step].to_f32(), to[step + 1].to_f32(), a, b)
  }
}

// How far `x` is along a step, from 0 at its low end to 1 at its high end.
pub spec fn fraction_of(low: F32, high: F32, x: F32) -> F32 { (x - low) / (high - low) }

// How much the fractions of a lookup's input and its answer can differ. Nearly all of that is from
// rounding the answer to an F32, by 2^-24 of a number that may be 2,050 times as large as its step.
// It's a little under the laws' 1/8,000, which leaves room to use it twice for their 1/4,000.
pub const fraction_limit: F32 = 1.24e-4

proof fn scaling_keeps_fraction(y0: F32, y1: F32, t: F32) {
  require is_wide_step(y0, y1), 0.0 <= t <= 1.0

  claim (fraction_of(y0, y1, min(y0 + t * (y1 - y0), y1)) - t).abs() <= fraction_limit

  prove y0 <= min(y0 + t * (y1 - y0), y1) <= y1
}

pub proof fn fraction_is_inside(x0: F32, x1: F32, x: F32) {
  require is_wide_step(x0, x1), x0 <= x <= x1

  claim 0.0 <= fraction_of(x0, x1, x) <= 1.0
  claim if x == x1 { fraction_of(x0, x1, x) == 1.0 }
}

// The answer is as far along its step as the input is.
pub proof fn reading_keeps_fraction(from: [F16], to: [F16], step: Int, x: F32, y: F32) {
  require is_column(from), is_column(to), 0 <= step < from.size - 1
  require is_read_from(from, to, x, :in_range(y)), is_on_line(from, to, x, y)
  require from[step].to_f32() <= x <= from[step + 1].to_f32()

  claim (
    fraction_of(to[step].to_f32(), to[step + 1].to_f32(), y)
      - fraction_of(from[step].to_f32(), from[step + 1].to_f32(), x)
  ).abs() <= fraction_limit

  (x0, x1) = (from[step].to_f32(), from[step + 1].to_f32())
  (y0, y1) = (to[step].to_f32(), to[step + 1].to_f32())

  // The step is wide in both columns.
  halves_make_wide_steps(from[step], from[step + 1])
  halves_make_wide_steps(to[step], to[step + 1])

  line_keeps_fraction(x0, x1, y0, y1, x, y)
}

proof fn line_keeps_fraction(x0: F32, x1: F32, y0: F32, y1: F32, x: F32, y: F32) {
  require is_wide_step(x0, x1), is_wide_step(y0, y1), x0 <= x <= x1
  require if x < x1 { y == line(x0, x1, y0, y1, x) } else { y == y1 }

  claim (fraction_of(y0, y1, y) - fraction_of(x0, x1, x)).abs() <= fraction_limit

  fraction_is_inside(x0, x1, x)
  if x < x1 {
    scaling_keeps_fraction(y0, y1, fraction_of(x0, x1, x))
  } else {
    fraction_is_inside(y0, y1, y)
  }
}

pub proof fn near_fractions_are_near(x0: F32, x1: F32, start: F32, between: F32, end: F32) {
  require is_wide_step(x0, x1), x0 <= start <= x1, x0 <= end <= x1
  require (between - fraction_of(x0, x1, start)).abs() <= fraction_limit
  require (fraction_of(x0, x1, end) - between).abs() <= fraction_limit
  require 0.0 <= between <= 1.0

  claim (end - start).abs() <= (x1 - x0) / 4000.0
}

pub proof fn reading_back_is_near(from: [F16], to: [F16], step: Int, start: F32, y: F32, end: F32) {
  require is_column(from), is_column(to), 0 <= step < from.size - 1
  require is_read_from(from, to, start, :in_range(y)), is_on_line(from, to, start, y)
  require is_read_from(to, from, y, :in_range(end)), is_on_line(to, from, y, end)
  require from[step].to_f32() <= start <= from[step + 1].to_f32()

  claim (end - start).abs() <= (from[step + 1].to_f32() - from[step].to_f32()) / 4000.0

  (x0, x1) = (from[step].to_f32(), from[step + 1].to_f32())
  (y0, y1) = (to[step].to_f32(), to[step + 1].to_f32())

  // The step is wide in both columns.
  halves_make_wide_steps(from[step], from[step + 1])
  halves_make_wide_steps(to[step], to[step + 1])

  reading_keeps_fraction(from, to, step, start, y)
  reading_keeps_fraction(to, from, step, y, end)
  fraction_is_inside(y0, y1, y)
  near_fractions_are_near(x0, x1, start, fraction_of(y0, y1, y), end)
}
