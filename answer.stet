// What a lookup returns.

part of saturation

// An answer's case is its flag. Only an input inside the table has a value, so a caller who forgets
// the flag has no guess to show by mistake.
pub type Answer = in_range(F32) | below_range | above_range | not_a_number

// Whether the input fell inside the table's range, which includes both ends.
pub fn Answer.is_in_range(self) -> Bool {
  claim result == (self is not (:below_range | :above_range | :not_a_number))
  claim never allocates
  claim never frees
  claim never panics
  claim terminates

  self is :in_range(_)
}

// The number, or none if the input wasn't in range.
pub fn Answer.value(self) -> F32? {
  claim (result is not none) == @is_in_range()
  claim if result is some(number) { identical(self, :in_range(number)) }
  claim never allocates
  claim never frees
  claim never panics
  claim terminates

  if self is :in_range(value) { value } else { none }
}

// What's in a line. A saturated line has both liquid and vapor, or is just about to.
pub type State = liquid | saturated | vapor

// An answer that holds a state in place of a number.
pub type StateAnswer = in_range(State) | below_range | above_range | not_a_number

pub fn StateAnswer.is_in_range(self) -> Bool {
  claim result == (self is not (:below_range | :above_range | :not_a_number))
  claim never allocates
  claim never frees
  claim never panics
  claim terminates

  self is :in_range(_)
}

// The state, or none if the input wasn't in range.
pub fn StateAnswer.value(self) -> State? {
  claim (result is not none) == @is_in_range()
  claim if result is some(state) { self == :in_range(state) }
  claim never allocates
  claim never frees
  claim never panics
  claim terminates

  if self is :in_range(state) { state } else { none }
}
