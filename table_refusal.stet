// Why a list of points can't become a table: the types, then the search, and then the wording.

part of saturation

pub type Quantity = pressure | temperature

// A value as it was supplied, and its point's position in the data, counting from 0.
pub data Entry { index: Int, value: F32 }

pub type Flaw =
  // It's a NaN, or is too large for half precision.
  | does_not_fit(Quantity, Entry)
  // These neighbors didn't rise even before rounding.
  | not_rising(Quantity, Entry, Entry)
  // These neighbors rise, but round to the same number.
  | merged(Quantity, Entry, Entry)

// The flaws in the pressures come first, and each quantity's are in the order of the points.
pub type Refusal = too_few_points(Int) | flawed(List<Flaw>)

// Returns all that keeps `values` from rising strictly in half precision.
fn find_flaws(quantity: Quantity, values: [F32]) -> List<Flaw> {
  claim result.is_empty() == survives_rounding(values)
  claim every flaw in result { is_true_flaw(flaw, quantity, values) }
  claim names_every_flaw(result, quantity, values)
  claim flaws_are_in_order(result)

  var flaws = List<Flaw>()
  for index in 0..values.size {
    // Stating this makes the proof much quicker.
    invariant every i in 0..index { is_sound_at(values, i) or names_flaw_at(flaws, quantity, i) }
    invariant every flaw in flaws { quantity_of(flaw) == quantity and blamed(flaw) < index }

    if flaw_at(quantity, values, index) is some(flaw) { flaws.push(flaw) }
  }

  flaws
}

// Judges one value, and the step up to it from the one before.
fn flaw_at(quantity: Quantity, values: [F32], index: Int) -> Flaw? {
  require 0 <= index < values.size

  claim (result is none) == is_sound_at(values, index)
  claim if result is some(flaw) {
    blamed(flaw) == index and is_true_flaw(flaw, quantity, values)
  }

  entry = Entry { index, value: values[index] }
  if not fits(entry.value) { return :does_not_fit(quantity, entry) }
  if index == 0 { return none }

  before = Entry { index: index - 1, value: values[index - 1] }
  if not fits(before.value) or rounded(before.value) < rounded(entry.value) { return none }
  if before.value < entry.value {
    :merged(quantity, before, entry)
  } else {
    :not_rising(quantity, before, entry)
  }
}

Flaw is Shown {
  fn text(self) -> Text {
    match self {
      :does_not_fit(quantity, entry) =>
        "the {quantity} of point {entry.index} ({entry.value}) doesn't fit in half precision"
      :not_rising(quantity, a, b) => "{name_pair(quantity, a, b)} don't rise"
      :merged(quantity, a, b) => "{name_pair(quantity, a, b)} both round to {rounded(b.value)}"
    }
  }
}

fn name_pair(quantity: Quantity, a: Entry, b: Entry) -> Text {
  "the {quantity}s of points {a.index} and {b.index} ({a.value} and {b.value})"
}

Refusal is Shown {
  fn text(self) -> Text {
    match self {
      :too_few_points(count) => "a table needs at least 2 points, but got {count}"
      :flawed(flaws) => phrases_for(flaws).join("; ")
    }
  }
}

// Gives each flaw a phrase, except that two or more pairs in a row that don't rise share one.
fn phrases_for(flaws: [Flaw]) -> List<Text> {
  var phrases = List<Text>(), run_start: Entry? = none
  for index, flaw in flaws {
    :not_rising(quantity, a, b) = flaw else {
      phrases.push("{flaw}")
      continue
    }

    if flaws.get(index + 1) is some(:not_rising(next_quantity, next, _))
        and next_quantity == quantity
        and next.index == b.index {
      if run_start is none { run_start = a }
    } else if run_start.take() is some(first) {
      phrases.push("{name_run(quantity, first, b)} never rise")
    } else {
      phrases.push("{flaw}")
    }
  }

  phrases
}

fn name_run(quantity: Quantity, first: Entry, last: Entry) -> Text {
  "the {quantity}s of points {first.index} to {last.index} ({first.value} to {last.value})"
}
