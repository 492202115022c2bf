// Compares the messages for drawn charts with a slow model, and reads back the points they name.

import random
import saturation { Blend, Point, Quantity, Table }
import ./helpers/charts { half_at }
import ./model { PointCount, model_round, paired }

// Whether point `i` is no higher than the one before it, where both fit.
fn is_no_rise(values: [F32], i: Int) -> Bool {
  1 <= i < values.size
    and model_round(values[i - 1]) is not none
    and model_round(values[i]) is not none
    and values[i] <= values[i - 1]
}

// Works from the values, and words each stretch that doesn't rise at its last point.
fn model_phrases(quantity: Quantity, values: [F32]) -> List<Text> {
  var phrases = List<Text>()
  for i, value in values {
    var start = i
    while is_no_rise(values, start) { start -= 1 }

    held = model_round(value) else {
      phrases.push("the {quantity} of point {i} ({value}) doesn't fit in half precision")
      continue
    }

    if i == 0 { continue }
    pair = "the {quantity}s of points {i - 1} and {i} ({values[i - 1]} and {value})"
    if start == i {
      if model_round(values[i - 1]) == held { phrases.push("{pair} both round to {F32(held)}") }
    } else if not is_no_rise(values, i + 1) {
      run = "the {quantity}s of points {start} to {i} ({values[start]} to {value})"
      phrases.push(if start == i - 1 { "{pair} don't rise" } else { "{run} never rise" })
    }
  }

  phrases
}

// The points whose value doesn't fit, or is out of order with a neighbor once both are rounded.
fn offenders(values: [F32]) -> Set<Int> {
  var points = Set<Int>()
  for i, value in values {
    if model_round(value) is none { points.add(i) }
    if values.get(i - 1) is some(before)
        and model_round(before) is some(low)
        and model_round(value) is some(high)
        and low >= high {
      points.extend([i - 1, i])
    }
  }

  points
}

// The points that a reader would go and check, from the phrases that begin with `opening`.
fn points_named(message: Str, opening: Str) -> Set<Int> {
  var points = Set<Int>()
  for phrase in message.split_text("; ") {
    rest = phrase.strip_prefix(opening) else continue
    words = rest.cut('(').0.words().list()
    numbers = words.filter_map(word => word.to_int())
    points.extend(numbers)
    if words.has("to") {
      for i in numbers[0]..numbers[1] { points.add(i) }
    }
  }

  points
}

// Each list comes with the words that begin its phrases.
fn expect_like_model(message: Str, lists: [(Text, List<Point>)]) {
  var expected = List<Text>()
  for (lead, points) in lists {
    for quantity in Quantity.all {
      values = points.map(p => if quantity is :pressure { p.pressure } else { p.temperature })
      expect points_named(message, "{lead}the {quantity}") == offenders(values)
      expected.append(model_phrases(quantity, values).map(phrase => "{lead}{phrase}"))
    }
  }

  expect message == expected.join("; ")
}

fn as_blend(bubble: [Point], dew: [Point]) -> List<(Text, List<Point>)> {
  [("in the bubble list, ", copy bubble), ("in the dew list, ", copy dew)]
}

// Falls, ties, merges, sound steps and values that don't fit, in any order. Halves are 2 apart
// here.
fn wandering_column(edit rng: random.Rng, size: Size) -> List<F32> {
  steps: List<F32> = [-5.0, -5.0, -0.25, 0.0, 0.25, 5.0]
  misfits: List<F32> = [F32.nan(), 70_000.0, -F32.infinity()]
  var values = List<F32>(), value: F32 = 3000.0
  for _ in 0..size {
    value += steps[rng.below(steps.size)]
    values.push(if rng.below(10) == 0 { misfits[rng.below(misfits.size)] } else { value })
  }

  values
}

fn wandering_points(edit rng: random.Rng, size: Size) -> List<Point> {
  pressures = wandering_column(edit rng, size)
  paired(pressures, wandering_column(edit rng, size))
}

test "a table's or a blend's message names just the offending points, with each run as one phrase" (
  seed: Int,
  size: PointCount,
) {
  var rng = random.new(seed)
  bubble = wandering_points(edit rng, size)
  dew = wandering_points(edit rng, size)

  // A list that's accepted is checked too, as a message that names nothing.
  var message = ""
  _ = Table(bubble) catch refusal { message = "{refusal}" }
  expect_like_model(message, [("", bubble)])

  message = ""
  _ = Blend(bubble, dew) catch refusal {
    if refusal is :bad_lists(_, _) { message = "{refusal}" }
  }

  expect_like_model(message, as_blend(bubble, dew))
}

test "a shift's message does too" (seed: Int, size: PointCount) {
  // Small pressures vanish in the sum, larger ones merge, and the largest don't fit.
  var rng = random.new(seed), rank = 0
  points = List.filled_by(size, i => {
    rank += 1 + rng.below(31_000 / size)
    Point { pressure: half_at(rank), temperature: F32(i) }
  })

  offset: F32 = each(60_000.0, 65_500.0)
  sums = points.map(point => Point { ..point, pressure: point.pressure + offset })
  (chart, blend) = (Table(points), Blend(points, points))

  var message = ""
  _ = chart.shifted(offset) catch refusal { message = "{refusal}" }
  expect_like_model(message.trim_prefix("after the shift, "), [("", sums)])

  message = ""
  _ = blend.shifted(offset) catch refusal { message = "{refusal}" }
  expect_like_model(message.trim_prefix("after the shift, "), as_blend(sums, sums))
}
