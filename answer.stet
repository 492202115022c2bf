// An answer's case is its flag. Only an input inside the table has a value, so a caller who forgets
// the flag has no guess to show by mistake.
pub type Answer = in_range(F32) | below_range | above_range | not_a_number

// Whether the input fell inside the table's range, which includes both ends.
pub fn Answer.is_in_range(self) -> Bool { self is :in_range(_) }

pub fn Answer.value(self) -> F32? {
  if self is :in_range(value) { value } else { none }
}
