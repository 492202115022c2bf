// Limits the error of a blend's lookup, to the same `fraction_limit` as a table's. None of this is
// compiled.
//
// The limit is on the gap between two fractions: how far the input is along its step, and how far
// the answer is along its own. The proof crosses that gap in three hops, by way of the same two
// fractions as ratios of ticks. Each error here is a share of a step, and is rounded up.
//
//   From the input's fraction to its ratio     input_error    7e-7       fraction_is_ratio
//   From that ratio to the answer's            line_error     3.61e-7    line_keeps_ratio
//   From the answer's ratio to its fraction    answer_error   1.227e-4   fraction_is_ratio
//
// `fractions_are_near` adds those up to 1.2377e-4, which is under the limit of 1.24e-4.

part of exact

// A step is at least 4e-8 wide, by `is_wide_step`, and that's over 2,814,000 ticks.
const fewest_ticks = 2_800_000

// One tick of so narrow a step, which is 1 / fewest_ticks.
const one_tick = 3.6e-7

// The line is rounded down to a whole tick, and comparing two ratios loses 2e-12 more.
const line_error = 3.61e-7

// A fraction is worked out in F32s, so its two differences and their quotient are each rounded.
const division_error = 3e-7

// An input is cut to a whole tick, which moves it by under 1.5e-14, in a step of at least 4e-8.
const truncation_error = 3.8e-7

// An answer is rounded to an F32, which moves it by 5.962e-8 of itself at most. It may be 2,050
// times as large as its step, by `is_wide_step`. This is nearly all of the limit.
const rounding_error = 1.223e-4

// These are division_error plus truncation_error, and division_error plus rounding_error. Each
// leaves a little over for the proof's own arithmetic in F64s.
const input_error = 7e-7
const answer_error = 1.227e-4

spec fn ratio(numerator: Int, denominator: Int) -> F64 {
  if 0 <= numerator <= denominator and 1 <= denominator <= 2 * most_ticks {
    F64(numerator) / F64(denominator)
  } else {
    0.0
  }
}

// `after` is the ratio that's left once the first binary digit is taken off `before`.
spec fn drops_digit(before: F64, digit: F64, after: F64) -> Bool {
  0.0 <= before <= 1.0001
    and 0.0 <= after <= 1.0001
    and (before - (after + digit) / 2.0).abs() <= 1e-14
}

proof fn ratio_drops_digit(numerator: Int, denominator: Int) {
  require 0 <= numerator <= denominator, 1 <= denominator <= 2 * most_ticks

  claim if 2 * numerator <= denominator {
    drops_digit(ratio(numerator, denominator), 0.0, ratio(2 * numerator, denominator))
  }

  claim if 2 * numerator > denominator {
    drops_digit(ratio(numerator, denominator), 1.0, ratio(2 * numerator - denominator, denominator))
  }

  claim if 2 * numerator <= denominator {
    ratio(numerator, denominator) <= 0.5 + 1e-13
  } else {
    ratio(numerator, denominator) >= 0.5 - 1e-13
  }
}

// The prover doesn't relate a product of Ints to one of floats, so this compares two ratios a
// binary digit at a time. The slack doubles with each digit, until any two ratios are within it.
proof fn ratios_keep_order(a: Int, b: Int, c: Int, d: Int, slack: Int) {
  require 0 <= a <= b, 1 <= b <= 2 * most_ticks, 0 <= c <= d, 1 <= d <= 2 * most_ticks
  require a * d <= c * b, 2 <= slack <= 4_000_000_000_000
  decreases 4_000_000_000_000 - slack

  claim ratio(a, b) - ratio(c, d) <= F64(slack) * 1e-12

  if slack > 2_000_000_000_000 { return }
  if 2 * c <= d {
    ratios_keep_order(2 * a, b, 2 * c, d, 2 * slack - 1)
  } else if 2 * a > b {
    (next_a, next_c) = (2 * a - b, 2 * c - d)
    ratios_keep_order(next_a, b, next_c, d, 2 * slack - 1)
  }
}

proof fn one_tick_is_small(numerator: Int, denominator: Int) {
  require 0 <= numerator < denominator, fewest_ticks <= denominator <= 2 * most_ticks

  claim ratio(numerator + 1, denominator) - ratio(numerator, denominator) <= one_tick
}

proof fn squeezed_is_near(low: F64, x: F64, high: F64) {
  require 0.0 <= low <= 1.0001, 0.0 <= x <= 1.0001, 0.0 <= high <= 1.0001
  require low - x <= F64(2) * 1e-12, x - high <= F64(2) * 1e-12, high - low <= one_tick

  claim (low - x).abs() <= line_error
}

// The middle hop.
proof fn line_keeps_ratio(x0: Int, x1: Int, y0: Int, y1: Int, x: Int) {
  require x0 <= x <= x1, 1 <= x1 - x0 <= 2 * most_ticks, fewest_ticks <= y1 - y0 <= 2 * most_ticks

  claim (ratio(line(x0, x1, y0, y1, x) - y0, y1 - y0) - ratio(x - x0, x1 - x0)).abs() <= line_error

  (run, width, rise, height) = (x - x0, x1 - x0, line(x0, x1, y0, y1, x) - y0, y1 - y0)
  ratio_drops_digit(run, width)
  ratio_drops_digit(rise, height)
  ratios_keep_order(rise, height, run, width, 2)
  if rise < height {
    ratio_drops_digit(rise + 1, height)
    one_tick_is_small(rise, height)
    ratios_keep_order(run, width, rise + 1, height, 2)
  } else {
    ratios_keep_order(run, width, rise, height, 2)
    squeezed_is_near(ratio(rise, height), ratio(run, width), ratio(rise, height))
  }
}

// A step between two halves, with its ends in ticks.
spec fn is_whole_step(low: F32, high: F32, first: Int, last: Int) -> Bool {
  is_wide_step(low, high)
    and -most_ticks <= first < last <= most_ticks
    and F64(first) == F64(low) * scale
    and F64(last) == F64(high) * scale
}

proof fn step_has_many_ticks(low: F32, high: F32, first: Int, last: Int) {
  require is_whole_step(low, high, first, last)

  claim last - first >= fewest_ticks
}

// The same limits as `is_wide_step`, for a number in the step, in F64.
spec fn is_in_wide_step(x: F64, width: F64) -> Bool {
  3.99e-8 <= width <= 2e5 and -65_504.0 <= x <= 65_504.0 and x.abs() <= 2050.001 * width
}

proof fn step_is_wide_at(low: F32, high: F32, x: F32) {
  require is_wide_step(low, high), low <= x <= high

  claim is_in_wide_step(x, F64(high) - F64(low))
}

proof fn distance_is_near(low: F32, high: F32, x: F32) {
  require -65_504.0 <= low <= x <= high <= 65_504.0, high - low >= 4e-8

  claim (F64(x - low) - (F64(x) - F64(low))).abs() <= 6e-8 * (F64(high) - F64(low))
  claim 0.0 <= F64(x) - F64(low) <= F64(high) - F64(low)
}

proof fn quotient_is_near(a: F32, b: F32, run: F64, width: F64) {
  require 0.0 <= a <= b, 4e-8 <= b <= 2e5, 0.0 <= run <= width, 3.99e-8 <= width <= 2e5
  require (F64(a) - run).abs() <= 6e-8 * width, (F64(b) - width).abs() <= 6e-8 * width

  claim (F64(a / b) - run / width).abs() <= division_error
}

// The number is within a tick of `count`, as an input is.
spec fn is_truncated(value: F64, count: Int) -> Bool {
  -most_ticks <= count <= most_ticks
    and (value - F64(count) / scale).abs() <= value.abs() * 1e-14 + 1.5e-14
}

proof fn ticks_are_truncated(value: F32) {
  require -65_504.0 <= value <= 65_504.0

  claim is_truncated(value, in_ticks(value))
}

proof fn run_is_near(low: F64, x: F64, width: F64, first: Int, count: Int) {
  require is_in_wide_step(low, width), is_in_wide_step(x, width), low <= x
  require -most_ticks <= first <= count <= most_ticks, F64(first) == low * scale

  spec miss = (F64(count - first) - (x - low) * scale).abs()

  claim if F64(count) == x * scale { miss <= 1e-10 * width * scale }
  claim if is_truncated(x, count) { miss <= truncation_error * width * scale }
  claim if is_rounded(x, F64(count) / scale) { miss <= rounding_error * width * scale }
}

proof fn scaled_quotient_is_near(
  run: F64,
  width: F64,
  numerator: F64,
  denominator: F64,
  miss: F64,
) {
  require 3.99e-8 <= width <= 2e5,
    0.0 <= run <= width,
    0.0 <= numerator <= denominator,
    1.0 <= denominator <= 1e19
  require 0.0 <= miss <= 0.001, (numerator - run * scale).abs() <= miss * width * scale
  require (denominator - width * scale).abs() <= 1e-10 * width * scale

  claim (run / width - numerator / denominator).abs() <= miss + 1e-9
}

proof fn quotient_is_inside(a: F64, b: F64) {
  require 0.0 <= a <= b, 1e-8 <= b <= 1e19

  claim 0.0 <= a / b <= 1.0001
}

proof fn floats_keep_order(a: Int, b: Int) {
  require 0 <= a <= b, 1 <= b <= 2 * most_ticks

  claim 0.0 <= F64(a) <= F64(b) and 1.0 <= F64(b) <= 1e19
}

// The first hop, for an input that was truncated, and the last, for an answer that was rounded.
proof fn fraction_is_ratio(low: F32, high: F32, x: F32, first: Int, last: Int, count: Int) {
  require is_whole_step(low, high, first, last), low <= x <= high, first <= count <= last

  spec miss = (F64(fraction_of(low, high, x)) - ratio(count - first, last - first)).abs()

  claim if is_truncated(x, count) { miss <= input_error }
  claim if is_rounded(x, F64(count) / scale) { miss <= answer_error }

  (run, width) = (F64(x) - F64(low), F64(high) - F64(low))
  (numerator, denominator) = (F64(count - first), F64(last - first))
  step_is_wide_at(low, high, low)
  step_is_wide_at(low, high, high)
  distance_is_near(low, high, x)
  distance_is_near(low, high, high)
  quotient_is_near(x - low, high - low, run, width)
  run_is_near(low, x, width, first, count)
  run_is_near(low, high, width, first, last)
  column.fraction_is_inside(low, high, x)
  quotient_is_inside(run, width)
  floats_keep_order(count - first, last - first)
  if is_truncated(x, count) {
    scaled_quotient_is_near(run, width, numerator, denominator, truncation_error)
    misses_add_up(
      fraction_of(low, high, x),
      run / width,
      numerator / denominator,
      division_error,
      truncation_error + 1e-9,
    )
  }

  if is_rounded(x, F64(count) / scale) {
    scaled_quotient_is_near(run, width, numerator, denominator, rounding_error)
    misses_add_up(
      fraction_of(low, high, x),
      run / width,
      numerator / denominator,
      division_error,
      rounding_error + 1e-9,
    )
  }
}

proof fn misses_add_up(a: F64, b: F64, c: F64, first: F64, second: F64) {
  require 0.0 <= a <= 1.0001,
    0.0 <= b <= 1.0001,
    0.0 <= c <= 1.0001,
    0.0 <= first <= 1.0,
    0.0 <= second <= 1.0
  require (a - b).abs() <= first, (b - c).abs() <= second

  claim (a - c).abs() <= first + second + 1e-12
}

proof fn fractions_are_near(input: F32, input_ratio: F64, output_ratio: F64, output: F32) {
  require 0.0 <= input <= 1.0,
    0.0 <= output <= 1.0,
    0.0 <= input_ratio <= 1.0001,
    0.0 <= output_ratio <= 1.0001
  require (F64(input) - input_ratio).abs() <= input_error,
    (F64(output) - output_ratio).abs() <= answer_error
  require (output_ratio - input_ratio).abs() <= line_error

  claim (output - input).abs() <= fraction_limit
}

spec fn fraction_in(entries: [F16], step: Int, x: F32) -> F32 {
  if 0 <= step < entries.size - 1 {
    fraction_of(entries[step].to_f32(), entries[step + 1].to_f32(), x)
  } else {
    0.0
  }
}

// The answer is as far along its step as the input is, to the same limit as a table's.
pub proof fn reading_keeps_fraction(from: [F16], to: [F16], step: Int, x: F32) {
  require are_columns(from, to), holds(from, step, x)

  spec y = reading(from, to, x)

  claim covers(from, x) and holds(to, step, y)
  claim (fraction_in(to, step, y) - fraction_in(from, step, x)).abs() <= fraction_limit

  (x0, x1, y0, y1) =
    (from[step].to_f32(), from[step + 1].to_f32(), to[step].to_f32(), to[step + 1].to_f32())
  in_step = exact_line(from, to, step)
  count = on_step(from, to, step, x)
  any_step_gives_reading(from, to, step, x)
  reading_is_between_points(from, to, x)
  step_is_whole(from, step)
  step_is_whole(to, step)
  step_stays_inside(from, to, step, x)
  halves_make_wide_steps(to[step], to[step + 1])
  ticks_are_truncated(x)
  units_are_rounded(count)
  step_has_many_ticks(y0, y1, in_step.y0, in_step.y1)
  fraction_is_ratio(x0, x1, x, in_step.x0, in_step.x1, in_ticks(x))
  fraction_is_ratio(y0, y1, y, in_step.y0, in_step.y1, count)
  line_keeps_ratio(in_step.x0, in_step.x1, in_step.y0, in_step.y1, in_ticks(x))
  column.fraction_is_inside(x0, x1, x)
  column.fraction_is_inside(y0, y1, y)
  ratio_drops_digit(in_ticks(x) - in_step.x0, in_step.x1 - in_step.x0)
  ratio_drops_digit(count - in_step.y0, in_step.y1 - in_step.y0)
  fractions_are_near(
    fraction_of(x0, x1, x),
    ratio(in_ticks(x) - in_step.x0, in_step.x1 - in_step.x0),
    ratio(count - in_step.y0, in_step.y1 - in_step.y0),
    fraction_of(y0, y1, y),
  )
}

pub proof fn reading_back_is_near(from: [F16], to: [F16], step: Int, start: F32) {
  require are_columns(from, to), holds(from, step, start)

  spec y = reading(from, to, start)
  spec end = reading(to, from, y)

  claim covers(to, y) and holds(from, step, end)
  claim (end - start).abs() <= (from[step + 1].to_f32() - from[step].to_f32()) / 4000.0

  reading_keeps_fraction(from, to, step, start)
  reading_keeps_fraction(to, from, step, y)
  halves_make_wide_steps(from[step], from[step + 1])
  column.fraction_is_inside(to[step].to_f32(), to[step + 1].to_f32(), y)
  column.near_fractions_are_near(
    from[step].to_f32(),
    from[step + 1].to_f32(),
    start,
    fraction_in(to, step, y),
    end,
  )
}
