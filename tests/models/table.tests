// A slow model of a table in F64, which uses neither the package's code nor std's halves.

import saturation { Answer, Entry, Flaw, Quantity }
import ../helpers/answers { value_of }

// A half has 11 significant bits, and no bit below 2^-24.
pub fn model_round(value: F32) -> F64? {
  if not (value.abs() < 65_520.0) { return none }

  (_, exponent) = F64(value).frexp()
  unit = F64(1).ldexp(max(exponent - 11, -24))
  (F64(value) / unit).round_half_even() * unit
}

pub fn model_flaws(quantity: Quantity, values: [F32]) -> List<Flaw> {
  var flaws = List<Flaw>()
  for index, value in values {
    entry = Entry { index, value }
    high = model_round(value) else {
      flaws.push(:does_not_fit(quantity, entry))
      continue
    }

    if values.get(index - 1) is some(previous) and model_round(previous) is some(low) {
      before = Entry { index: index - 1, value: previous }
      if previous >= value {
        flaws.push(:not_rising(quantity, before, entry))
      } else if low == high {
        flaws.push(:merged(quantity, before, entry))
      }
    }
  }

  flaws
}

// Checks one answer against the first step that holds `x`.
pub fn expect_answer_like_model(from: [F32], to: [F32], x: F32, answer: Answer) {
  for i in 1..from.size {
    if from[i - 1] <= x <= from[i] {
      t = (F64(x) - from[i - 1]) / (F64(from[i]) - from[i - 1])
      exact = (1.0 - t) * to[i - 1] + t * to[i]

      // There are six roundings, each within 2^-24 of a number that's at most twice this scale.
      scale = max(to[i - 1].abs(), to[i].abs())
      expect (value_of(answer) - exact).abs() <= 1e-6 * F64(scale)
      return
    }
  }

  expect answer
    == if x.is_nan() { :not_a_number } else if x < from[0] { :below_range } else { :above_range }
}

// Checks a round trip from every step that holds `start`. `x` is the starting quantity.
pub fn expect_back_near(xs: [F32], ys: [F32], start: F32, end: F32) {
  for i in 1..xs.size {
    if xs[i - 1] <= start <= xs[i] {
      (width, height) = (F64(xs[i]) - xs[i - 1], F64(ys[i]) - ys[i - 1])
      miss = (F64(end) - start).abs()
      expect miss <= width / 4000.0

      // A wide step does far better: each lookup is within the model's tolerance, and the slope
      // scales the first one's error.
      x_scale = F64(max(xs[i - 1].abs(), xs[i].abs()))
      y_scale = F64(max(ys[i - 1].abs(), ys[i].abs()))
      expect miss <= 1e-6 * (x_scale + y_scale * width / height)
    }
  }
}
