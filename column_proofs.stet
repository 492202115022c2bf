// What the claims about columns mean, and the lemmas behind them. None of this is compiled.

part of column

// Entries are compared as numbers, because -0 and 0 have different bits but make no step.
pub spec fn is_column(entries: [F16]) -> Bool {
  entries.size >= 2
    and (every entry in entries { -65_504.0 <= entry.to_f32() <= 65_504.0 })
    and every i in 1..entries.size { entries[i - 1].to_f32() < entries[i].to_f32() }
}

pub proof fn rises_throughout(entries: [F16]) {
  require every i in 1..entries.size { entries[i - 1].to_f32() < entries[i].to_f32() }

  claim every j in 0..entries.size {
    every i in 0..j { entries[i].to_f32() < entries[j].to_f32() }
  }

  if entries.size > 1 { rises_throughout(entries[..entries.size - 1]) }
}

// The flag is right, and a value is on the same side of each point as `x` is. So it's exact at a
// point, and between two points it stays between their partners.
pub spec fn is_read_from(from: [F16], to: [F16], x: F32, answer: Answer) -> Bool {
  from.size == to.size and from.size > 0 and match answer {
    :not_a_number => x.is_nan()
    :below_range => x < from[0].to_f32()
    :above_range => x > from[from.size - 1].to_f32()
    :in_range(y) => from[0].to_f32() <= x <= from[from.size - 1].to_f32()
      and every i in 0..from.size {
        (x < from[i].to_f32() or y >= to[i].to_f32())
          and (x > from[i].to_f32() or y <= to[i].to_f32())
      }
  }
}

// Within each step, `y` is what the step's straight line gives for `x`.
pub spec fn is_on_line(from: [F16], to: [F16], x: F32, y: F32) -> Bool {
  from.size == to.size and every i in 1..from.size {
    if from[i - 1].to_f32() <= x < from[i].to_f32() {
      y == line(from[i - 1].to_f32(), from[i].to_f32(), to[i - 1].to_f32(), to[i].to_f32(), x)
    }
  }
}

// This repeats `interpolate` on purpose, so that a slip there fails a proof.
spec fn line(x0: F32, x1: F32, y0: F32, y1: F32, x: F32) -> F32 {
  min(y0 + (x - x0) / (x1 - x0) * (y1 - y0), y1)
}

proof fn line_never_falls(x0: F32, x1: F32, y0: F32, y1: F32, a: F32, b: F32) {
  require -65_504.0 <= x0 <= a <= b < x1 <= 65_504.0, -65_504.0 <= y0 < y1 <= 65_504.0

  claim line(x0, x1, y0, y1, a) <= line(x0, x1, y0, y1, b)

  // Each rounded operation keeps the order of its inputs.
  prove 0.0 <= a - x0 <= b - x0 <= x1 - x0

  (ta, tb) = ((a - x0) / (x1 - x0), (b - x0) / (x1 - x0))
  prove 0.0 <= ta <= tb <= 1.0
  prove 0.0 <= ta * (y1 - y0) <= tb * (y1 - y0)
  prove y0 + ta * (y1 - y0) <= y0 + tb * (y1 - y0)
}

// Returns the step that `x` is in, as the position of its upper entry.
pub spec fn step_of(entries: [F16], x: F32) -> Int {
  claim if is_column(entries) and entries[0].to_f32() <= x <= entries[entries.size - 1].to_f32() {
    1 <= result < entries.size and entries[result - 1].to_f32() <= x <= entries[result].to_f32()
  }

  last = entries.size - 1
  if last <= 1 or entries[last - 1].to_f32() <= x { last } else { step_of(entries[..last], x) }
}

pub proof fn reading_never_falls(from: [F16], to: [F16], a: F32, ya: F32, b: F32, yb: F32) {
  require is_column(from), is_column(to), a <= b
  require is_read_from(from, to, a, :in_range(ya)), is_on_line(from, to, a, ya)
  require is_read_from(from, to, b, :in_range(yb)), is_on_line(from, to, b, yb)

  claim ya <= yb

  // Either an entry lies between the two inputs, or they're on the same line.
  i = step_of(from, a)
  if b < from[i].to_f32() {
    line_never_falls(
      from[i - 1].to_f32(),
      from[i].to_f32(),
      to[i - 1].to_f32(),
      to[i].to_f32(),
      a,
      b,
    )
  }
}
