// Why a list of points can't become a table: the types, then the search, and then the wording.

part of saturation

pub type Quantity = pressure | temperature

// A value as it was supplied, and its point's position in the data, counting from 0.
pub data Entry { index: Int, value: F32 }

pub type Flaw =
  // It's a NaN, or is too large for half precision.
  | does_not_fit(Quantity, Entry)
  // These neighbors didn't rise even before rounding.
  | not_rising(Quantity, Entry, Entry)
  // These neighbors rise, but round to the same number.
  | merged(Quantity, Entry, Entry)

// The flaws in the pressures come first, and each quantity's are in the order of the points.
pub type Refusal = too_few_points(Int) | flawed(List<Flaw>)

// Returns all that keeps `values` from rising strictly in half precision.
fn find_flaws(quantity: Quantity, values: [F32]) -> List<Flaw> {
  claim result.is_empty() == survives_rounding(values)
  claim every flaw in result { is_true_flaw(flaw, quantity, values) }
  claim names_every_flaw(result, quantity, values)
  claim flaws_are_in_order(result)

  var flaws = List<Flaw>()
  for index in 0..values.size {
    // Stating this makes the proof much quicker.
    invariant every i in 0..index { is_sound_at(values, i) or names_flaw_at(flaws, quantity, i) }
    invariant every flaw in flaws { quantity_of(flaw) == quantity and blamed(flaw) < index }

    if flaw_at(quantity, values, index) is some(flaw) { flaws.push(flaw) }
  }

  flaws
}

// Judges one value, and the step up to it from the one before.
fn flaw_at(quantity: Quantity, values: [F32], index: Int) -> Flaw? {
  require 0 <= index < values.size

  claim (result is none) == is_sound_at(values, index)
  claim if result is some(flaw) {
    blamed(flaw) == index and is_true_flaw(flaw, quantity, values)
  }

  entry = Entry { index, value: values[index] }
  if not fits(entry.value) { return :does_not_fit(quantity, entry) }
  if index == 0 { return none }

  before = Entry { index: index - 1, value: values[index - 1] }
  if not fits(before.value) or rounded(before.value) < rounded(entry.value) { return none }
  if before.value < entry.value {
    :merged(quantity, before, entry)
  } else {
    :not_rising(quantity, before, entry)
  }
}

Flaw is Shown {
  fn text(self) -> Text {
    match self {
      :does_not_fit(quantity, entry) =>
        "the {quantity} of point {entry.index} ({entry.value}) doesn't fit in half precision"
      :not_rising(quantity, a, b) => "{name_points(quantity, a, "and", b)} don't rise"
      :merged(quantity, a, b) =>
        "{name_points(quantity, a, "and", b)} both round to {rounded(b.value)}"
    }
  }
}

Refusal is Shown {
  fn text(self) -> Text {
    match self {
      :too_few_points(count) => "a table needs at least 2 points, but got {count}"
      :flawed(flaws) => phrases_for(flaws).join("; ")
    }
  }
}

// Gives one phrase to each run, and one to each flaw that isn't in a run.
fn phrases_for(flaws: [Flaw]) -> List<Text> {
  var phrases = List<Text>(), start = 0
  for end in 1..=flaws.size {
    if end == flaws.size or not are_in_one_run(flaws[end - 1], flaws[end]) {
      phrases.push(phrase_for(flaws[start..end]))
      start = end
    }
  }

  phrases
}

// A run is two or more pairs in a row that don't rise in the same quantity.
fn are_in_one_run(flaw: Flaw, next: Flaw) -> Bool {
  flaw is :not_rising(quantity, _, end)
    and next is :not_rising(next_quantity, next_start, _)
    and next_quantity == quantity
    and next_start.index == end.index
}

// Words a whole run, or a single flaw.
fn phrase_for(flaws: [Flaw]) -> Text {
  require not flaws.is_empty()

  if flaws is [:not_rising(quantity, first, _), .., :not_rising(_, _, last)] {
    "{name_points(quantity, first, "to", last)} never rise"
  } else {
    flaws[0].text()
  }
}

fn name_points(quantity: Quantity, a: Entry, joiner: Str, b: Entry) -> Text {
  "the {quantity}s of points {a.index} {joiner} {b.index} ({a.value} {joiner} {b.value})"
}
