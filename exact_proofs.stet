// What the claims about exact lookups mean, and the lemmas behind them. None of this is compiled.

part of exact

// The ticks in a unit, 2^46. The proofs don't use the code's constant, so that a slip there fails.
const scale = 70_368_744_177_664.0

pub const most_ticks = 65_504 << 46

pub spec fn are_columns(from: [F16], to: [F16]) -> Bool {
  from.size == to.size and is_column(from) and is_column(to)
}

pub spec fn covers(entries: [F16], x: F32) -> Bool {
  entries.size > 0 and entries[0].to_f32() <= x <= entries[entries.size - 1].to_f32()
}

// A step holds both of its ends.
pub spec fn holds(entries: [F16], step: Int, x: F32) -> Bool {
  0 <= step < entries.size - 1 and entries[step].to_f32() <= x <= entries[step + 1].to_f32()
}

// These repeat the code's arithmetic on purpose, so that a slip there fails a proof.
spec fn in_ticks(value: F32) -> Int {
  claim -most_ticks <= result <= most_ticks

  if -65_504.0 <= value <= 65_504.0 { Int(F64(value) * scale) } else { 0 }
}

pub spec fn in_units(count: Int) -> F32 {
  if -most_ticks <= count <= most_ticks { F32(F64(count) / scale) } else { 0.0 }
}

spec fn tick_at(entries: [F16], i: Int) -> Int {
  if 0 <= i < entries.size { in_ticks(entries[i].to_f32()) } else { 0 }
}

spec data ExactLine { x0: Int, x1: Int, y0: Int, y1: Int }

spec fn exact_line(from: [F16], to: [F16], step: Int) -> ExactLine {
  ExactLine {
    x0: tick_at(from, step),
    x1: tick_at(from, step + 1),
    y0: tick_at(to, step),
    y1: tick_at(to, step + 1),
  }
}

spec fn line(x0: Int, x1: Int, y0: Int, y1: Int, x: Int) -> Int {
  if x0 < x1 { y0 + (x - x0) * (y1 - y0) / (x1 - x0) } else { y0 }
}

spec fn on_step(from: [F16], to: [F16], step: Int, x: F32) -> Int {
  line(
    tick_at(from, step),
    tick_at(from, step + 1),
    tick_at(to, step),
    tick_at(to, step + 1),
    in_ticks(x),
  )
}

pub spec fn tick_reading(from: [F16], to: [F16], x: F32) -> Int {
  opaque

  on_step(from, to, step_of(from, x), x)
}

// What a lookup gives for an `x` that's in range.
pub spec fn reading(from: [F16], to: [F16], x: F32) -> F32 { in_units(tick_reading(from, to, x)) }

pub spec fn is_answer_for(from: [F16], to: [F16], x: F32, answer: Answer) -> Bool {
  from.size > 0 and match answer {
    :not_a_number => x.is_nan()
    :below_range => x < from[0].to_f32()
    :above_range => x > from[from.size - 1].to_f32()
    :in_range(y) =>
      covers(from, x) and identical(y, reading(from, to, x)) and -65_504.0 <= y <= 65_504.0
  }
}

// Ticks lose nothing of this number.
spec fn is_whole(value: F32) -> Bool {
  F64(in_ticks(value)) == F64(value) * scale and in_units(in_ticks(value)) == value
}

spec fn is_whole_if_finite(bits: Int) -> Bool {
  not (-65_504.0 <= at_bits(bits) <= 65_504.0) or is_whole(at_bits(bits))
}

proof fn row_is_whole(high_byte: u8) {
  claim row_has(is_whole_if_finite, high_byte) by {
    cases high_byte  // This tries each row in turn. The comment keeps it from being pruned.
  }
}

proof fn pattern_is_whole(bits: Int) {
  require 0 <= bits <= 0xffff

  claim is_whole_if_finite(bits)

  row_is_whole(u8(bits / 256))
}

proof fn half_is_whole(number: F16) {
  require -65_504.0 <= number.to_f32() <= 65_504.0

  claim is_whole(number.to_f32())

  pattern_is_whole(Int(number.bits()))
}

proof fn ticks_keep_order(a: F32, b: F32) {
  require -65_504.0 <= a <= b <= 65_504.0

  claim -most_ticks <= in_ticks(a) <= in_ticks(b) <= most_ticks

  prove F64(a) * scale <= F64(b) * scale
}

pub proof fn units_keep_order(a: Int, b: Int) {
  require -most_ticks <= a <= b <= most_ticks

  claim -65_504.0 <= in_units(a) <= in_units(b) <= 65_504.0
}

// The value is `exact`, but for rounding to an F32. That moves it by 2^-24 of itself at most, which
// is just under 5.962e-8.
spec fn is_rounded(value: F64, exact: F64) -> Bool {
  value.abs() <= 65_504.0
    and exact.abs() <= 1e5
    and (value - exact).abs() <= value.abs() * 5.962e-8 + 1e-16
}

proof fn units_are_rounded(count: Int) {
  require -most_ticks <= count <= most_ticks

  claim is_rounded(in_units(count), F64(count) / scale)
}

proof fn step_never_falls(entries: [F16], step: Int) {
  require is_column(entries), 0 <= step < entries.size - 1

  claim -most_ticks <= tick_at(entries, step) <= tick_at(entries, step + 1) <= most_ticks

  ticks_keep_order(entries[step].to_f32(), entries[step + 1].to_f32())
}

proof fn step_is_whole(entries: [F16], step: Int) {
  require is_column(entries), 0 <= step < entries.size - 1

  claim -most_ticks <= tick_at(entries, step) < tick_at(entries, step + 1) <= most_ticks
  claim is_whole(entries[step].to_f32()) and is_whole(entries[step + 1].to_f32())

  half_is_whole(entries[step])
  ticks_keep_order(entries[step].to_f32(), entries[step + 1].to_f32())
}

proof fn line_never_falls(x0: Int, x1: Int, y0: Int, y1: Int, a: Int, b: Int) {
  require x0 <= a <= b <= x1, y0 <= y1

  claim y0 <= line(x0, x1, y0, y1, a) <= line(x0, x1, y0, y1, b) <= y1
  claim if x0 < x1 {
    line(x0, x1, y0, y1, x0) == y0 and line(x0, x1, y0, y1, x1) == y1
  }
}

proof fn step_stays_inside(from: [F16], to: [F16], step: Int, x: F32) {
  require are_columns(from, to), holds(from, step, x)

  claim tick_at(from, step) <= in_ticks(x) <= tick_at(from, step + 1)
  claim tick_at(to, step) <= on_step(from, to, step, x) <= tick_at(to, step + 1)

  step_never_falls(to, step)
  ticks_keep_order(from[step].to_f32(), x)
}

proof fn step_is_exact_at_ends(from: [F16], to: [F16], step: Int, x: F32) {
  require are_columns(from, to), holds(from, step, x)

  claim if x == from[step].to_f32() { on_step(from, to, step, x) == tick_at(to, step) }
  claim if x == from[step + 1].to_f32() { on_step(from, to, step, x) == tick_at(to, step + 1) }
  claim if x == from[step + 1].to_f32() { in_ticks(x) == tick_at(from, step + 1) }

  step_is_whole(from, step)
  step_stays_inside(from, to, step, x)
  if x == from[step].to_f32() { ticks_keep_order(x, from[step].to_f32()) }
  if x == from[step + 1].to_f32() { ticks_keep_order(from[step + 1].to_f32(), x) }
}

// An entry is in two steps, and they agree there.
proof fn any_step_gives_reading(from: [F16], to: [F16], step: Int, x: F32) {
  require are_columns(from, to), holds(from, step, x)

  claim covers(from, x)
  claim tick_reading(from, to, x) == on_step(from, to, step, x)

  rises_throughout(from)
  other = step_of(from, x)
  prove step - 1 <= other <= step + 1
  step_is_exact_at_ends(from, to, step, x)
  step_is_exact_at_ends(from, to, other, x)
}

pub proof fn reading_is_between_points(from: [F16], to: [F16], x: F32) {
  require are_columns(from, to), covers(from, x)

  claim is_read_from(from, to, x, :in_range(reading(from, to, x)))

  step = step_of(from, x)
  y = reading(from, to, x)
  step_is_whole(to, step)
  step_stays_inside(from, to, step, x)
  step_is_exact_at_ends(from, to, step, x)
  units_keep_order(tick_at(to, step), on_step(from, to, step, x))
  units_keep_order(on_step(from, to, step, x), tick_at(to, step + 1))
  prove to[step].to_f32() <= y <= to[step + 1].to_f32()
  prove if x == from[step].to_f32() { y == to[step].to_f32() }
  prove if x == from[step + 1].to_f32() { y == to[step + 1].to_f32() }
  rises_throughout(from)
  rises_throughout(to)
}

pub proof fn reading_never_falls(from: [F16], to: [F16], a: F32, b: F32) {
  require are_columns(from, to), covers(from, a), covers(from, b), a <= b

  claim -most_ticks <= tick_reading(from, to, a) <= tick_reading(from, to, b) <= most_ticks
  claim -65_504.0 <= reading(from, to, a) <= reading(from, to, b) <= 65_504.0

  // Either both inputs are in one step, or an entry lies between them.
  (i, j) = (step_of(from, a), step_of(from, b))
  step_stays_inside(from, to, i, a)
  step_stays_inside(from, to, j, b)
  prove tick_reading(from, to, a) == on_step(from, to, i, a)
  prove tick_reading(from, to, b) == on_step(from, to, j, b)
  if i == j {
    ExactLine { x0, x1, y0, y1 } = exact_line(from, to, i)
    line_never_falls(x0, x1, y0, y1, in_ticks(a), in_ticks(b))
  } else {
    rises_throughout(from)
    rises_throughout(to)
    prove i + 1 <= j
    ticks_keep_order(to[i + 1].to_f32(), to[j].to_f32())
  }

  units_keep_order(tick_reading(from, to, a), tick_reading(from, to, b))
}

proof fn units_have_one_zero(count: Int) {
  claim not identical(in_units(count), -0.0)

  if -most_ticks <= count <= -1 { units_keep_order(count, -1) }
  if 1 <= count <= most_ticks { units_keep_order(1, count) }
  if count == 0 { prove identical(in_units(0), 0.0) }
}

pub proof fn reading_has_one_zero(from: [F16], to: [F16], x: F32) {
  claim not identical(reading(from, to, x), -0.0)

  units_have_one_zero(tick_reading(from, to, x))
}
