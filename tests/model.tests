// Compares the package with a slow model in F64, which uses neither its code nor std's halves.

import random
import saturation { Answer, Entry, Flaw, Point, Quantity, Table }
import ./helpers/answers { value_of }
import ./helpers/charts { half_at, top_rank }

// A half has 11 significant bits, and no bit below 2^-24.
pub fn model_round(value: F32) -> F64? {
  if not (value.abs() < 65_520.0) { return none }

  (_, exponent) = F64(value).frexp()
  unit = F64(1).ldexp(max(exponent - 11, -24))
  (F64(value) / unit).round_half_even() * unit
}

pub fn model_flaws(quantity: Quantity, values: [F32]) -> List<Flaw> {
  var flaws = List<Flaw>()
  for index, value in values {
    entry = Entry { index, value }
    high = model_round(value) else {
      flaws.push(:does_not_fit(quantity, entry))
      continue
    }

    if values.get(index - 1) is some(previous) and model_round(previous) is some(low) {
      before = Entry { index: index - 1, value: previous }
      if previous >= value {
        flaws.push(:not_rising(quantity, before, entry))
      } else if low == high {
        flaws.push(:merged(quantity, before, entry))
      }
    }
  }

  flaws
}

// Checks one answer against the first step that holds `x`.
pub fn expect_like_model(from: [F32], to: [F32], x: F32, answer: Answer) {
  for i in 1..from.size {
    if from[i - 1] <= x <= from[i] {
      t = (F64(x) - from[i - 1]) / (F64(from[i]) - from[i - 1])
      exact = (1.0 - t) * to[i - 1] + t * to[i]

      // There are six roundings, each within 2^-24 of a number that's at most twice this scale.
      scale = max(to[i - 1].abs(), to[i].abs())
      expect (value_of(answer) - exact).abs() <= 1e-6 * F64(scale)
      return
    }
  }

  expect answer
    == if x.is_nan() { :not_a_number } else if x < from[0] { :below_range } else { :above_range }
}

// Values that mostly rise, by steps near the gap between halves, with the odd wild one.
pub fn rough_column(edit rng: random.Rng, size: Size) -> List<F32> {
  var values = List<F32>(), rank = rng.below(2 * top_rank + 1) - top_rank
  for _ in 0..size {
    rank = (rank + rng.below(12) - 1).clamp(-top_rank, top_rank)
    is_wild = rng.below(30) == 0
    wild = F32.from_bits(u32(rng.below(1 << 32)))
    values.push(if is_wild { wild } else { half_at(rank) * F32(1.0 + (rng.float() - 0.5) / 500.0) })
  }

  values
}

// Distinct halves in order, from anywhere in their range, so steps are of very different sizes.
fn sound_column(edit rng: random.Rng, size: Size) -> List<F32> {
  var ranks = Set<Int>()
  while ranks.size < size { ranks.add(rng.below(2 * top_rank + 1) - top_rank) }
  ranks.keys().sorted().map(rank => half_at(rank))
}

// Each entry, the F32s on either side of it, and a random place in each step, all in order.
pub fn probes(edit rng: random.Rng, column: [F32]) -> List<F32> {
  var xs = List<F32>()
  for index, x in column {
    xs.extend([x.nextafter(-F32.infinity()), x, x.nextafter(F32.infinity())])
    if column.get(index + 1) is some(next) { xs.push(x + (next - x) * F32(rng.float())) }
  }

  xs.sorted_by(x => x)
}

pub fn paired(pressures: [F32], temperatures: [F32]) -> List<Point> {
  List.filled_by(pressures.size, i => Point {
    pressure: pressures[i],
    temperature: temperatures[i],
  })
}

pub type PointCount = Int where 2 <= it <= 40

test "data is refused with exactly the model's flaws, or rounded as the model rounds it" (
  seed: Int,
  size: PointCount,
) {
  var rng = random.new(seed)
  pressures = rough_column(edit rng, size)
  temperatures = rough_column(edit rng, size)
  expected = model_flaws(:pressure, pressures) + model_flaws(:temperature, temperatures)

  chart = Table(paired(pressures, temperatures)) catch :flawed(flaws) {
    // They're compared as text, since a NaN doesn't equal itself.
    expect not flaws.is_empty() and "{flaws}" == "{expected}"
    return
  }

  expect expected.is_empty()
  for i in 0..size {
    expect model_round(pressures[i]) == F64(chart.point(i).pressure)
    expect model_round(temperatures[i]) == F64(chart.point(i).temperature)
  }
}

test "lookups agree with the model in both directions" (
  seed: Int,
  size: PointCount,
  any_input: F32,
) {
  var rng = random.new(seed)
  pressures = sound_column(edit rng, size)
  temperatures = sound_column(edit rng, size)
  chart = Table(paired(pressures, temperatures))

  for x in probes(edit rng, pressures) + [any_input] {
    expect_like_model(pressures, temperatures, x, chart.temperature_at(x))
  }

  for x in probes(edit rng, temperatures) + [any_input] {
    expect_like_model(temperatures, pressures, x, chart.pressure_at(x))
  }
}

test "temperatures never fall, and each leads back to the step that it came from" (
  seed: Int,
  size: PointCount,
) {
  var rng = random.new(seed)
  pressures = sound_column(edit rng, size)
  chart = Table(paired(pressures, sound_column(edit rng, size)))

  var previous = -F32.infinity()
  for start in probes(edit rng, pressures) {
    temperature = chart.temperature_at(start).value() else continue
    expect temperature >= previous
    previous = temperature

    end = value_of(chart.pressure_at(temperature))
    expect pressures.all(p => (p > start or p <= end) and (p < start or p >= end))
  }
}

// Checks a round trip from every step that holds `start`. `x` is the starting quantity.
pub fn expect_back_near(xs: [F32], ys: [F32], start: F32, end: F32) {
  for i in 1..xs.size {
    if xs[i - 1] <= start <= xs[i] {
      (width, height) = (F64(xs[i]) - xs[i - 1], F64(ys[i]) - ys[i - 1])
      miss = (F64(end) - start).abs()
      expect miss <= width / 4000.0

      // A wide step does far better: each lookup is within the model's tolerance, and the slope
      // scales the first one's error.
      x_scale = F64(max(xs[i - 1].abs(), xs[i].abs()))
      y_scale = F64(max(ys[i - 1].abs(), ys[i].abs()))
      expect miss <= 1e-6 * (x_scale + y_scale * width / height)
    }
  }
}

fn expect_round_trips_near(edit rng: random.Rng, pressures: [F32], temperatures: [F32]) {
  chart = Table(paired(pressures, temperatures))
  for start in probes(edit rng, pressures) {
    if pressures[0] <= start <= pressures[pressures.size - 1] {
      end = value_of(chart.pressure_at(value_of(chart.temperature_at(start))))
      expect_back_near(pressures, temperatures, start, end)
    }
  }

  for start in probes(edit rng, temperatures) {
    if temperatures[0] <= start <= temperatures[temperatures.size - 1] {
      end = value_of(chart.temperature_at(value_of(chart.pressure_at(start))))
      expect_back_near(temperatures, pressures, start, end)
    }
  }
}

// Halves that are all neighbors, so every step is as narrow as a step can be.
fn crowded_column(edit rng: random.Rng, size: Size) -> List<F32> {
  first = rng.below(2 * top_rank + 2 - size) - top_rank
  List.filled_by(size, i => half_at(first + i))
}

pub fn any_column(edit rng: random.Rng, size: Size) -> List<F32> {
  if rng.below(2) == 0 { sound_column(edit rng, size) } else { crowded_column(edit rng, size) }
}

test "a round trip from either side comes back near its start" (seed: Int, size: PointCount) {
  var rng = random.new(seed)
  pressures = any_column(edit rng, size)
  temperatures = any_column(edit rng, size)
  expect_round_trips_near(edit rng, pressures, temperatures)
}

test "a round trip comes back near its start on the flattest and steepest steps" {
  steps: List<List<F32>> = [
    [-65_504.0, 65_504.0],
    [65_472.0, 65_504.0],
    [2047.0, 2048.0],
    [-2048.0, -2047.0],
    [0.0, half_at(1)],
    [-65_504.0, half_at(-1)],
  ]

  var rng = random.new(1)
  for pressures in steps {
    for temperatures in steps {
      for _ in 0..100 { expect_round_trips_near(edit rng, pressures, temperatures) }
    }
  }
}
