// A slow model of a refusal's message, and a reader that finds the points that a message names.

import saturation { Point, Quantity }
import ./table { model_round }

// Whether point `i` is no higher than the one before it, where both fit.
fn is_no_rise(values: [F32], i: Int) -> Bool {
  1 <= i < values.size
    and model_round(values[i - 1]) is not none
    and model_round(values[i]) is not none
    and values[i] <= values[i - 1]
}

// Works from the values, and words each stretch that doesn't rise at its last point.
fn model_phrases(quantity: Quantity, values: [F32]) -> List<Text> {
  var phrases = List<Text>()
  for i, value in values {
    var start = i
    while is_no_rise(values, start) { start -= 1 }

    held = model_round(value) else {
      phrases.push("the {quantity} of point {i} ({value}) doesn't fit in half precision")
      continue
    }

    if i == 0 { continue }
    pair = "the {quantity}s of points {i - 1} and {i} ({values[i - 1]} and {value})"
    if start == i {
      if model_round(values[i - 1]) == held { phrases.push("{pair} both round to {F32(held)}") }
    } else if not is_no_rise(values, i + 1) {
      run = "the {quantity}s of points {start} to {i} ({values[start]} to {value})"
      phrases.push(if start == i - 1 { "{pair} don't rise" } else { "{run} never rise" })
    }
  }

  phrases
}

// The points whose value doesn't fit, or is out of order with a neighbor once both are rounded.
fn offenders(values: [F32]) -> Set<Int> {
  var points = Set<Int>()
  for i, value in values {
    if model_round(value) is none { points.add(i) }
    if values.get(i - 1) is some(before)
        and model_round(before) is some(low)
        and model_round(value) is some(high)
        and low >= high {
      points.extend([i - 1, i])
    }
  }

  points
}

// The points that a reader would go and check, from the phrases that begin with `opening`.
fn points_named(message: Str, opening: Str) -> Set<Int> {
  var points = Set<Int>()
  for phrase in message.split_text("; ") {
    rest = phrase.strip_prefix(opening) else continue
    words = rest.cut('(').0.words().list()
    numbers = words.filter_map(word => word.to_int())
    points.extend(numbers)
    if words.has("to") {
      for i in numbers[0]..numbers[1] { points.add(i) }
    }
  }

  points
}

// Each list comes with the words that begin its phrases.
pub fn expect_message_like_model(message: Str, lists: [(Text, List<Point>)]) {
  var expected = List<Text>()
  for (lead, points) in lists {
    for quantity in Quantity.all {
      values = points.map(p => if quantity is :pressure { p.pressure } else { p.temperature })
      expect points_named(message, "{lead}the {quantity}") == offenders(values)
      expected.append(model_phrases(quantity, values).map(phrase => "{lead}{phrase}"))
    }
  }

  expect message == expected.join("; ")
}

pub fn as_blend(bubble: [Point], dew: [Point]) -> List<(Text, List<Point>)> {
  [("in the bubble list, ", copy bubble), ("in the dew list, ", copy dew)]
}
