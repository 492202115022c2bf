// Compares drawn tables with the slow model.

import random
import saturation { Table }
import ./generators/columns { PointCount, any_column, probes, rough_column, sound_column }
import ./helpers/answers { value_of }
import ./helpers/charts { half_at, paired }
import ./models/table { expect_answer_like_model, expect_back_near, model_flaws, model_round }

test "data is refused with exactly the model's flaws, or rounded as the model rounds it" (
  seed: Int,
  size: PointCount,
) {
  var rng = random.new(seed)
  pressures = rough_column(edit rng, size)
  temperatures = rough_column(edit rng, size)
  expected = model_flaws(:pressure, pressures) + model_flaws(:temperature, temperatures)

  chart = Table(paired(pressures, temperatures)) catch :flawed(flaws) {
    // They're compared as text, since a NaN doesn't equal itself.
    expect not flaws.is_empty() and "{flaws}" == "{expected}"
    return
  }

  expect expected.is_empty()
  for i in 0..size {
    expect model_round(pressures[i]) == F64(chart.point(i).pressure)
    expect model_round(temperatures[i]) == F64(chart.point(i).temperature)
  }
}

test "lookups agree with the model in both directions" (
  seed: Int,
  size: PointCount,
  any_input: F32,
) {
  var rng = random.new(seed)
  pressures = sound_column(edit rng, size)
  temperatures = sound_column(edit rng, size)
  chart = Table(paired(pressures, temperatures))

  for x in probes(edit rng, pressures) + [any_input] {
    expect_answer_like_model(pressures, temperatures, x, chart.temperature_at(x))
  }

  for x in probes(edit rng, temperatures) + [any_input] {
    expect_answer_like_model(temperatures, pressures, x, chart.pressure_at(x))
  }
}

test "temperatures never fall, and each leads back to the step that it came from" (
  seed: Int,
  size: PointCount,
) {
  var rng = random.new(seed)
  pressures = sound_column(edit rng, size)
  chart = Table(paired(pressures, sound_column(edit rng, size)))

  var previous = -F32.infinity()
  for start in probes(edit rng, pressures) {
    temperature = chart.temperature_at(start).value() else continue
    expect temperature >= previous
    previous = temperature

    end = value_of(chart.pressure_at(temperature))
    expect pressures.all(p => (p > start or p <= end) and (p < start or p >= end))
  }
}

fn expect_round_trips_near(edit rng: random.Rng, pressures: [F32], temperatures: [F32]) {
  chart = Table(paired(pressures, temperatures))
  for start in probes(edit rng, pressures) {
    if pressures[0] <= start <= pressures[pressures.size - 1] {
      end = value_of(chart.pressure_at(value_of(chart.temperature_at(start))))
      expect_back_near(pressures, temperatures, start, end)
    }
  }

  for start in probes(edit rng, temperatures) {
    if temperatures[0] <= start <= temperatures[temperatures.size - 1] {
      end = value_of(chart.temperature_at(value_of(chart.pressure_at(start))))
      expect_back_near(temperatures, pressures, start, end)
    }
  }
}

test "a round trip from either side comes back near its start" (seed: Int, size: PointCount) {
  var rng = random.new(seed)
  pressures = any_column(edit rng, size)
  temperatures = any_column(edit rng, size)
  expect_round_trips_near(edit rng, pressures, temperatures)
}

test "a round trip comes back near its start on the flattest and steepest steps" {
  steps: List<List<F32>> = [
    [-65_504.0, 65_504.0],
    [65_472.0, 65_504.0],
    [2047.0, 2048.0],
    [-2048.0, -2047.0],
    [0.0, half_at(1)],
    [-65_504.0, half_at(-1)],
  ]

  var rng = random.new(1)
  for pressures in steps {
    for temperatures in steps {
      for _ in 0..100 { expect_round_trips_near(edit rng, pressures, temperatures) }
    }
  }
}
