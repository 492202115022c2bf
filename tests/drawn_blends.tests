// Compares drawn blends with the slow models, and checks the rules that relate their readings.

import random
import saturation { Answer, Blend, BlendRefusal, Curve, Point }
import ./generators/columns { probes }
import ./generators/curves { any_lists, blurred, sound_lists }
import ./helpers/answers { value_of }
import ./models/blend { model_refusal, pressures_of, temperatures_of }
import ./models/table { expect_answer_like_model, expect_back_near }

fn refusal_of(bubble: [Point], dew: [Point]) -> BlendRefusal? {
  _ = Blend(bubble, dew) catch refusal { return refusal }
  none
}

test "two lists are refused exactly as the model refuses them" (seed: Int) {
  var rng = random.new(seed)
  (bubble, dew) = any_lists(edit rng)
  expect refusal_of(bubble, dew) == model_refusal(bubble, dew)
  expect refusal_of(dew, bubble) == model_refusal(dew, bubble)

  (rough_bubble, rough_dew) = (blurred(edit rng, bubble), blurred(edit rng, dew))
  expect refusal_of(rough_bubble, rough_dew) == model_refusal(rough_bubble, rough_dew)
}

// `there` looks up `xs` in `ys`, and `back` does the reverse.
fn expect_table_rules(
  edit rng: random.Rng,
  xs: [F32],
  ys: [F32],
  there: fn(F32) -> Answer,
  back: fn(F32) -> Answer,
) {
  for i, x in xs { expect there(x) == :in_range(ys[i]) }

  var previous = -F32.infinity()
  for start in probes(edit rng, xs) {
    expect_answer_like_model(xs, ys, start, there(start))
    y = there(start).value() else continue
    expect y >= previous
    previous = y

    end = value_of(back(y))
    expect xs.all(x => (x > start or x <= end) and (x < start or x >= end))
    expect_back_near(xs, ys, start, end)
  }
}

test "each curve keeps a table's rules, in both directions" (seed: Int, curve: Curve) {
  var rng = random.new(seed)
  (bubble, dew) = sound_lists(edit rng)
  blend = Blend(bubble, dew)
  points = if curve == :dew { dew } else { bubble }
  (ps, ts) = (pressures_of(points), temperatures_of(points))

  expect_table_rules(
    edit rng,
    ps,
    ts,
    p => blend.temperature_at(curve, p),
    t => blend.pressure_at(curve, t),
  )
  expect_table_rules(
    edit rng,
    ts,
    ps,
    t => blend.pressure_at(curve, t),
    p => blend.temperature_at(curve, p),
  )
}

// The pressures of both curves' points, in order.
fn all_pressures(bubble: [Point], dew: [Point]) -> List<F32> {
  (pressures_of(bubble) + pressures_of(dew)).sorted_by(x => x)
}

test "the dew temperature is never below the bubble temperature" (seed: Int, any_line: F32) {
  var rng = random.new(seed)
  (bubble_points, dew_points) = sound_lists(edit rng)
  blend = Blend(bubble_points, dew_points)

  for pressure in probes(edit rng, all_pressures(bubble_points, dew_points)) {
    bubble = blend.temperature_at(:bubble, pressure).value() else continue
    dew = blend.temperature_at(:dew, pressure).value() else continue
    mean = value_of(blend.mean_temperature_at(pressure))
    expect bubble <= mean <= dew

    // Each of the three was rounded to a whole 2^-46, and then to an F32.
    rounding = F64(bubble.abs() + dew.abs()) * 6e-8 + 1e-14
    expect (mean - (F64(bubble) + dew) / 2.0).abs() <= rounding
    expect value_of(blend.glide_at(pressure)).bits() == (dew - bubble).abs().bits()

    for line in probes(edit rng, [bubble, dew]) + [any_line] {
      if not line.is_finite() { continue }
      state = blend.state(pressure, line).value() else panic("{pressure} is in range")
      expect (state == :vapor) == (value_of(blend.superheat(pressure, line)) > 0.0)
      expect (state == :liquid) == (value_of(blend.subcooling(pressure, line)) > 0.0)
      expect (state == :saturated) == (bubble <= line <= dew)
    }
  }
}

// The largest rise in `column` over the steps that hold `pressure`.
fn largest_step(pressures: [F32], column: [F32], pressure: F32) -> F32 {
  var largest = F32(0)
  for i in 1..column.size {
    if pressures[i - 1] <= pressure <= pressures[i] {
      largest = max(largest, column[i] - column[i - 1])
    }
  }

  largest
}

fn widest_step(points: [Point], pressure: F32) -> F32 {
  largest_step(pressures_of(points), pressures_of(points), pressure)
}

fn tallest_step(points: [Point], pressure: F32) -> F32 {
  largest_step(pressures_of(points), temperatures_of(points), pressure)
}

test "the mean rises with pressure, and leads back near that pressure" (seed: Int) {
  var rng = random.new(seed)
  (bubble, dew) = sound_lists(edit rng)
  blend = Blend(bubble, dew)

  var previous = -F32.infinity()
  for start in probes(edit rng, all_pressures(bubble, dew)) {
    mean = blend.mean_temperature_at(start).value() else continue
    expect mean >= previous
    previous = mean

    end = value_of(blend.pressure_at_mean(mean))
    widest = max(
      max(widest_step(bubble, start), widest_step(dew, start)),
      max(widest_step(bubble, end), widest_step(dew, end)),
    )

    expect blend.mean_temperature_at(end).is_in_range() and (end - start).abs() <= widest / 1000.0
  }
}

test "the pressure rises with the wanted mean, and leads back near that mean" (seed: Int) {
  var rng = random.new(seed)
  (bubble, dew) = sound_lists(edit rng)
  blend = Blend(bubble, dew)
  means = all_pressures(bubble, dew).filter_map(p => blend.mean_temperature_at(p).value())

  var previous = -F32.infinity()
  for start in probes(edit rng, means) {
    answer = blend.pressure_at_mean(start)
    expect (answer == :below_range) == (start < means[0])
    expect (answer == :above_range) == (start > means[means.size - 1])
    pressure = answer.value() else continue
    expect pressure >= previous
    previous = pressure

    end = value_of(blend.mean_temperature_at(pressure))
    tallest = max(tallest_step(bubble, pressure), tallest_step(dew, pressure))
    expect blend.pressure_at_mean(end).is_in_range() and (end - start).abs() <= tallest / 1000.0
  }
}
