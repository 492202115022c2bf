// Proves how far rounding to half precision moves a number, and how far apart halves are, which
// limits the error of a lookup. Only proofs use any of this.

import half { F16 }
import ./every_half { at_bits, row_has }

// std says nothing to a proof about rounding a number beyond the largest half.
pub spec fn is_near(held: F32, given: F32) -> Bool {
  if given.abs() <= 65_504.0 { (held - given).abs() <= given.abs() / 2000.0 + 3e-8 } else { true }
}

pub proof fn rounding_is_near(given: F32) { claim is_near(F16.from_f32(given).to_f32(), given) }

// A step that's wide next to its ends, so that rounding an F32 inside it moves that by very little
// of the step.
pub spec fn is_wide_step(low: F32, high: F32) -> Bool {
  -65_504.0 <= low < high <= 65_504.0
    and high - low >= 4e-8
    and low.abs() <= 2050.0 * (high - low)
    and high.abs() <= 2050.0 * (high - low)
}

pub proof fn halves_make_wide_steps(low: F16, high: F16) {
  require -65_504.0 <= low.to_f32() < high.to_f32() <= 65_504.0

  claim is_wide_step(low.to_f32(), high.to_f32())

  (a, b) = (rank_of(low), rank_of(high))
  has_its_rank(low)
  has_its_rank(high)
  if b <= a { ranks_rise(b, a) }
  ranks_rise(a + 1, b)
  next_is_apart(a)
  apart_is_wide(low.to_f32(), high.to_f32())
}

// Halves have 11 significant bits, and no bit below 2^-24, which is about 6e-8.
spec fn is_apart(low: F32, high: F32) -> Bool {
  low < high and low + max(low.abs() / 2048.0, 5e-8) <= high
}

proof fn apart_is_wide(low: F32, high: F32) {
  require -65_504.0 <= low, high <= 65_504.0, is_apart(low, high)

  claim is_wide_step(low, high)
}

// A rank counts finite halves from zero, in either direction. This is the rank of 65,504.
const top_rank = 0x7bff
const sign_bit = 0x8000

spec fn rank_of(number: F16) -> Int { rank_of_bits(Int(number.bits())) }

spec fn rank_of_bits(bits: Int) -> Int {
  if bits < sign_bit { bits } else { sign_bit - bits }
}

spec fn bits_of_rank(rank: Int) -> Int {
  if rank >= 0 { rank } else { sign_bit - rank }
}

spec fn at_rank(rank: Int) -> F32 { at_bits(bits_of_rank(rank)) }

// A pattern isn't finite, or else its rank gives its value.
spec fn is_ranked(bits: Int) -> Bool {
  rank = rank_of_bits(bits)
  not (-65_504.0 <= at_bits(bits) <= 65_504.0)
    or (-top_rank <= rank <= top_rank and at_bits(bits) == at_rank(rank))
}

proof fn row_is_ranked(high_byte: u8) {
  claim row_has(is_ranked, high_byte) by {
    cases high_byte  // This tries each row in turn. The comment keeps it from being pruned.
  }
}

proof fn pattern_is_ranked(bits: Int) {
  require 0 <= bits <= 0xffff

  claim is_ranked(bits)

  row_is_ranked(u8(bits / 256))
}

// A pattern that has a next half up is apart from it.
spec fn is_spaced(bits: Int) -> Bool {
  rank = rank_of_bits(bits)
  not (-top_rank <= rank < top_rank) or is_apart(at_rank(rank), at_rank(rank + 1))
}

proof fn row_is_spaced(high_byte: u8) {
  claim row_has(is_spaced, high_byte) by {
    cases high_byte  // This tries each row in turn. The comment keeps it from being pruned.
  }
}

proof fn pattern_is_spaced(bits: Int) {
  require 0 <= bits <= 0xffff

  claim is_spaced(bits)

  row_is_spaced(u8(bits / 256))
}

proof fn has_its_rank(number: F16) {
  require -65_504.0 <= number.to_f32() <= 65_504.0

  claim rank_of(number).abs() <= top_rank and number.to_f32() == at_rank(rank_of(number))

  pattern_is_ranked(Int(number.bits()))
}

proof fn next_is_apart(rank: Int) {
  require -top_rank <= rank < top_rank

  claim is_apart(at_rank(rank), at_rank(rank + 1))

  pattern_is_spaced(bits_of_rank(rank))
}

proof fn ranks_rise(low: Int, high: Int) {
  require -top_rank <= low <= high <= top_rank
  decreases high - low

  claim low == high or at_rank(low) < at_rank(high)

  if low < high {
    ranks_rise(low, high - 1)
    next_is_apart(high - 1)
  }
}

// A pattern is an infinity or a NaN, or else it rounds to itself.
spec fn is_kept(bits: Int) -> Bool {
  (bits % sign_bit) > top_rank or Int(F16.from_f32(at_bits(bits)).bits()) == bits
}

proof fn row_is_kept(high_byte: u8) {
  claim row_has(is_kept, high_byte) by {
    cases high_byte  // This tries each row in turn. The comment keeps it from being pruned.
  }
}

proof fn pattern_is_kept(bits: Int) {
  require 0 <= bits <= 0xffff

  claim is_kept(bits)

  row_is_kept(u8(bits / 256))
}

pub proof fn rounding_keeps_a_half(number: F16) {
  require -65_504.0 <= number.to_f32() <= 65_504.0

  claim identical(F16.from_f32(number.to_f32()), number)

  pattern_is_kept(Int(number.bits()))
}
