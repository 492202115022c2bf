// Compares blends with a slow model, on curves that touch, nearly touch or just cross.

import half { F16 }
import random
import saturation { Blend, BlendRefusal, Crossing, Curve, Point, PressureRange, Refusal, Table }
import ./helpers/answers { value_of }
import ./helpers/charts { half_at, top_rank }
import ./model { any_column, expect_back_near, expect_like_model, model_round, paired, probes }

fn held(value: F32) -> F32 { F32(model_round(value) else panic("{value} fits")) }
fn pressures_of(points: [Point]) -> List<F32> { points.map(point => held(point.pressure)) }
fn temperatures_of(points: [Point]) -> List<F32> { points.map(point => held(point.temperature)) }

// Every half is a whole number of 2^-24.
fn whole(value: F32) -> i128 { Int(held(value).ldexp(24)) }

fn model_crossings(curve: Curve, own: [Point], other: [Point]) -> List<Crossing> {
  var crossings = List<Crossing>()
  for index, point in own {
    for i in 1..other.size {
      (low, high) = (other[i - 1], other[i])
      after_low = whole(point.pressure) - whole(low.pressure)
      before_high = whole(high.pressure) - whole(point.pressure)
      if after_low < 0 or before_high < 0 { continue }

      own_level = whole(point.temperature) * (after_low + before_high)
      other_level = whole(low.temperature) * before_high + whole(high.temperature) * after_low
      is_wrong = if curve == :dew { own_level < other_level } else { other_level < own_level }
      if is_wrong { crossings.push_unique(Crossing { curve, index, point }) }
    }
  }

  crossings
}

fn table_refusal(points: [Point]) -> Refusal? {
  _ = Table(points) catch refusal { return refusal }
  none
}

fn model_range(points: [Point]) -> PressureRange {
  PressureRange { low: held(points[0].pressure), high: held(points[points.size - 1].pressure) }
}

pub fn model_refusal(bubble: [Point], dew: [Point]) -> BlendRefusal? {
  if table_refusal(bubble) is not none or table_refusal(dew) is not none {
    return :bad_lists(table_refusal(bubble), table_refusal(dew))
  }

  (a, b) = (model_range(bubble), model_range(dew))
  if a.high <= b.low or b.high <= a.low { return :no_shared_range(a, b) }

  crossings = model_crossings(:bubble, bubble, dew) + model_crossings(:dew, dew, bubble)
  if crossings.is_empty() { none } else { :curves_cross(crossings) }
}

fn rank_near(value: F64) -> Int {
  rank = Int(F16.from_f64(min(value.abs(), 65_504.0)).bits())
  if value < 0.0 { -rank } else { rank }
}

// A curve that runs along `base` and a little past its ends, mostly just to one side of it.
fn curve_beside(edit rng: random.Rng, base: [Point], side: Int) -> List<Point> {
  var points = List<Point>()
  for i in 1..base.size {
    (low, high) = (base[i - 1], base[i])
    for t in [-rng.float(), 0.0, rng.float() / 1e5, rng.float(), 0.5, 1.0, 1.0 + rng.float()] {
      if rng.below(4) == 0 or (t < 0.0 and i > 1) or (t > 1.0 and i < base.size - 1) { continue }

      pressure = half_at(rank_near(low.pressure + t * (F64(high.pressure) - low.pressure)))
      along = (F64(pressure) - low.pressure) / (F64(high.pressure) - low.pressure)
      rank = rank_near(low.temperature + along * (F64(high.temperature) - low.temperature))
      temperature = half_at((rank + side * rng.below(3)).clamp(-top_rank, top_rank))

      if points.last() is some(last)
          and (pressure <= last.pressure or temperature <= last.temperature) {
        continue
      }

      points.push(Point { pressure, temperature })
    }
  }

  points
}

fn any_curve(edit rng: random.Rng) -> List<Point> {
  size = 2 + rng.below(6)
  pressures = any_column(edit rng, size)
  paired(pressures, any_column(edit rng, size))
}

// Points on one straight line, which passes close to zero, where an F32 is finest.
fn straight_curve(edit rng: random.Rng, slope: F32) -> List<Point> {
  places = List.filled_by(2 + rng.below(6), _ => F32(rng.below(201) - 100).ldexp(-rng.below(18)))
  places.sorted_by(x => x).map(x => Point { pressure: 7.0 * x, temperature: slope * x })
}

// A bubble list and a dew list, which may or may not make a blend.
fn any_lists(edit rng: random.Rng) -> (List<Point>, List<Point>) {
  base = any_curve(edit rng)
  slope = F32(1 + rng.below(19))
  match rng.below(4) {
    0 => (copy base, curve_beside(edit rng, base, 1))
    1 => (curve_beside(edit rng, base, -1), base)
    2 => (straight_curve(edit rng, slope), straight_curve(edit rng, slope))
    else => (base, any_curve(edit rng))
  }
}

pub fn sound_lists(edit rng: random.Rng) -> (List<Point>, List<Point>) {
  loop {
    (bubble, dew) = any_lists(edit rng)
    if model_refusal(bubble, dew) is none { return (bubble, dew) }
  }
}

// Moves each value by about as much as rounding does.
fn blurred(edit rng: random.Rng, points: [Point]) -> List<Point> {
  points.map(point => Point {
    pressure: point.pressure * F32(1.0 + (rng.float() - 0.5) / 1500.0),
    temperature: point.temperature * F32(1.0 + (rng.float() - 0.5) / 1500.0),
  })
}

fn refusal_of(bubble: [Point], dew: [Point]) -> BlendRefusal? {
  _ = Blend(bubble, dew) catch refusal { return refusal }
  none
}

test "two lists are refused exactly as the model refuses them" (seed: Int) {
  var rng = random.new(seed)
  (bubble, dew) = any_lists(edit rng)
  expect refusal_of(bubble, dew) == model_refusal(bubble, dew)
  expect refusal_of(dew, bubble) == model_refusal(dew, bubble)

  (rough_bubble, rough_dew) = (blurred(edit rng, bubble), blurred(edit rng, dew))
  expect refusal_of(rough_bubble, rough_dew) == model_refusal(rough_bubble, rough_dew)
}

// `there` looks up `xs` in `ys`, and `back` does the reverse.
fn expect_table_rules(
  edit rng: random.Rng,
  xs: [F32],
  ys: [F32],
  there: fn(F32) -> saturation.Answer,
  back: fn(F32) -> saturation.Answer,
) {
  for i, x in xs { expect there(x) == :in_range(ys[i]) }

  var previous = -F32.infinity()
  for start in probes(edit rng, xs) {
    expect_like_model(xs, ys, start, there(start))
    y = there(start).value() else continue
    expect y >= previous
    previous = y

    end = value_of(back(y))
    expect xs.all(x => (x > start or x <= end) and (x < start or x >= end))
    expect_back_near(xs, ys, start, end)
  }
}

test "each curve keeps a table's rules, in both directions" (seed: Int, curve: Curve) {
  var rng = random.new(seed)
  (bubble, dew) = sound_lists(edit rng)
  blend = Blend(bubble, dew)
  points = if curve == :dew { dew } else { bubble }
  (ps, ts) = (pressures_of(points), temperatures_of(points))

  expect_table_rules(
    edit rng,
    ps,
    ts,
    p => blend.temperature_at(curve, p),
    t => blend.pressure_at(curve, t),
  )
  expect_table_rules(
    edit rng,
    ts,
    ps,
    t => blend.pressure_at(curve, t),
    p => blend.temperature_at(curve, p),
  )
}

// The pressures of both curves' points, in order.
fn all_pressures(bubble: [Point], dew: [Point]) -> List<F32> {
  (pressures_of(bubble) + pressures_of(dew)).sorted_by(x => x)
}

test "the dew temperature is never below the bubble temperature" (seed: Int, any_line: F32) {
  var rng = random.new(seed)
  (bubble_points, dew_points) = sound_lists(edit rng)
  blend = Blend(bubble_points, dew_points)

  for pressure in probes(edit rng, all_pressures(bubble_points, dew_points)) {
    bubble = blend.temperature_at(:bubble, pressure).value() else continue
    dew = blend.temperature_at(:dew, pressure).value() else continue
    mean = value_of(blend.mean_temperature_at(pressure))
    expect bubble <= mean <= dew

    // Each of the three was rounded to a whole 2^-46, and then to an F32.
    rounding = F64(bubble.abs() + dew.abs()) * 6e-8 + 1e-14
    expect (mean - (F64(bubble) + dew) / 2.0).abs() <= rounding
    expect value_of(blend.glide_at(pressure)).bits() == (dew - bubble).abs().bits()

    for line in probes(edit rng, [bubble, dew]) + [any_line] {
      if not line.is_finite() { continue }
      state = blend.state(pressure, line).value() else panic("{pressure} is in range")
      expect (state == :vapor) == (value_of(blend.superheat(pressure, line)) > 0.0)
      expect (state == :liquid) == (value_of(blend.subcooling(pressure, line)) > 0.0)
      expect (state == :saturated) == (bubble <= line <= dew)
    }
  }
}

// The largest rise in `column` over the steps that hold `pressure`.
fn largest_step(pressures: [F32], column: [F32], pressure: F32) -> F32 {
  var largest = F32(0)
  for i in 1..column.size {
    if pressures[i - 1] <= pressure <= pressures[i] {
      largest = max(largest, column[i] - column[i - 1])
    }
  }

  largest
}

fn widest_step(points: [Point], pressure: F32) -> F32 {
  largest_step(pressures_of(points), pressures_of(points), pressure)
}

fn tallest_step(points: [Point], pressure: F32) -> F32 {
  largest_step(pressures_of(points), temperatures_of(points), pressure)
}

test "the mean rises with pressure, and leads back near that pressure" (seed: Int) {
  var rng = random.new(seed)
  (bubble, dew) = sound_lists(edit rng)
  blend = Blend(bubble, dew)

  var previous = -F32.infinity()
  for start in probes(edit rng, all_pressures(bubble, dew)) {
    mean = blend.mean_temperature_at(start).value() else continue
    expect mean >= previous
    previous = mean

    end = value_of(blend.pressure_at_mean(mean))
    widest = max(
      max(widest_step(bubble, start), widest_step(dew, start)),
      max(widest_step(bubble, end), widest_step(dew, end)),
    )

    expect blend.mean_temperature_at(end).is_in_range() and (end - start).abs() <= widest / 1000.0
  }
}

test "the pressure rises with the wanted mean, and leads back near that mean" (seed: Int) {
  var rng = random.new(seed)
  (bubble, dew) = sound_lists(edit rng)
  blend = Blend(bubble, dew)
  means = all_pressures(bubble, dew).filter_map(p => blend.mean_temperature_at(p).value())

  var previous = -F32.infinity()
  for start in probes(edit rng, means) {
    answer = blend.pressure_at_mean(start)
    expect (answer == :below_range) == (start < means[0])
    expect (answer == :above_range) == (start > means[means.size - 1])
    pressure = answer.value() else continue
    expect pressure >= previous
    previous = pressure

    end = value_of(blend.mean_temperature_at(pressure))
    tallest = max(tallest_step(bubble, pressure), tallest_step(dew, pressure))
    expect blend.pressure_at_mean(end).is_in_range() and (end - start).abs() <= tallest / 1000.0
  }
}
