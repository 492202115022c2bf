// Proves how far rounding to half precision moves a number, and how far apart halves are, which
// limits the error of a lookup. Only proofs use any of this.

import half { F16 }

// std says nothing to a proof about rounding a number beyond the largest half.
pub spec fn is_near(held: F32, given: F32) -> Bool {
  if given.abs() <= 65_504.0 { (held - given).abs() <= given.abs() / 2000.0 + 3e-8 } else { true }
}

pub proof fn rounding_is_near(given: F32) { claim is_near(F16.from_f32(given).to_f32(), given) }

// A step that's wide next to its ends, so that rounding an F32 inside it moves that by very little
// of the step.
pub spec fn is_wide_step(low: F32, high: F32) -> Bool {
  -65_504.0 <= low < high <= 65_504.0
    and high - low >= 4e-8
    and low.abs() <= 2050.0 * (high - low)
    and high.abs() <= 2050.0 * (high - low)
}

pub proof fn halves_make_wide_steps(low: F16, high: F16) {
  require -65_504.0 <= low.to_f32() < high.to_f32() <= 65_504.0

  claim is_wide_step(low.to_f32(), high.to_f32())

  (a, b) = (rank_of(low), rank_of(high))
  has_its_rank(low)
  has_its_rank(high)
  if b <= a { ranks_rise(b, a) }
  ranks_rise(a + 1, b)
  next_is_apart(a)
  apart_is_wide(low.to_f32(), high.to_f32())
}

// Halves have 11 significant bits, and no bit below 2^-24, which is about 6e-8.
spec fn is_apart(low: F32, high: F32) -> Bool {
  low < high and low + max(low.abs() / 2048.0, 5e-8) <= high
}

proof fn apart_is_wide(low: F32, high: F32) {
  require -65_504.0 <= low, high <= 65_504.0, is_apart(low, high)

  claim is_wide_step(low, high)
}

// A rank counts finite halves from zero, in either direction. This is the rank of 65,504.
const top_rank = 0x7bff
const sign_bit = 0x8000

spec fn rank_of(number: F16) -> Int { rank_of_bits(Int(number.bits())) }

spec fn rank_of_bits(bits: Int) -> Int {
  if bits < sign_bit { bits } else { sign_bit - bits }
}

spec fn bits_of_rank(rank: Int) -> Int {
  if rank >= 0 { rank } else { sign_bit - rank }
}

spec fn at_rank(rank: Int) -> F32 { at_bits(bits_of_rank(rank)) }

spec fn at_bits(bits: Int) -> F32 {
  if 0 <= bits <= 0xffff { F16.from_bits(u16(bits)).to_f32() } else { 0.0 }
}

// A pattern isn't finite, or else its rank gives its value.
spec fn is_ranked(bits: Int) -> Bool {
  rank = rank_of_bits(bits)
  not (-65_504.0 <= at_bits(bits) <= 65_504.0)
    or (-top_rank <= rank <= top_rank and at_bits(bits) == at_rank(rank))
}

// A pattern that has a next half up is apart from it.
spec fn is_spaced(bits: Int) -> Bool {
  rank = rank_of_bits(bits)
  not (-top_rank <= rank < top_rank) or is_apart(at_rank(rank), at_rank(rank + 1))
}

// The prover has no formula for a half's value, but it can work one out. So it tries all 65,536.
// Keep these two lemmas apart. An importer's prover repeats them, and can't prove them as one.
proof fn row_is_ranked(high_byte: u8) {
  claim every low_byte in 0..256 { is_ranked(256 * high_byte + low_byte) }
}

proof fn row_is_spaced(high_byte: u8) {
  claim every low_byte in 0..256 { is_spaced(256 * high_byte + low_byte) }
}

proof fn pattern_is_spaced(bits: Int) {
  require 0 <= bits <= 0xffff

  claim is_ranked(bits) and is_spaced(bits)

  row_is_ranked(u8(bits / 256))
  row_is_spaced(u8(bits / 256))
}

proof fn has_its_rank(number: F16) {
  require -65_504.0 <= number.to_f32() <= 65_504.0

  claim rank_of(number).abs() <= top_rank and number.to_f32() == at_rank(rank_of(number))

  pattern_is_spaced(Int(number.bits()))
}

proof fn next_is_apart(rank: Int) {
  require -top_rank <= rank < top_rank

  claim is_apart(at_rank(rank), at_rank(rank + 1))

  pattern_is_spaced(bits_of_rank(rank))
}

proof fn ranks_rise(low: Int, high: Int) {
  require -top_rank <= low <= high <= top_rank
  decreases high - low

  claim low == high or at_rank(low) < at_rank(high)

  if low < high {
    ranks_rise(low, high - 1)
    next_is_apart(high - 1)
  }
}

// This also tries every half, so it's for the laws alone.
pub proof fn rounding_keeps_a_half(number: F16) {
  require -65_504.0 <= number.to_f32() <= 65_504.0

  claim identical(F16.from_f32(number.to_f32()), number)

  pattern_is_kept(Int(number.bits()))
}

proof fn pattern_is_kept(bits: Int) {
  require 0 <= bits <= 0xffff

  claim is_kept(u16(bits))

  row_is_kept(u8(bits / 256))
}

proof fn row_is_kept(high_byte: u8) {
  claim is_row_kept(high_byte) by { cases high_byte }
}

// This is ordinary code, because the prover gets stuck on the same `every` without the loop.
fn is_row_kept(high_byte: u8) -> Bool {
  claim if result {
    every low_byte in 0..256 { is_kept(u16(256 * high_byte + low_byte)) }
  }

  for low_byte in 0..256 {
    if not is_kept(u16(256 * Int(high_byte) + low_byte)) { return false }
  }

  true
}

// A pattern is an infinity or a NaN, or else it rounds to itself.
fn is_kept(bits: u16) -> Bool {
  (bits % 0x8000) >= 0x7c00 or F16.from_f32(F16.from_bits(bits).to_f32()).bits() == bits
}
