// Proves a fact about halves by trying all 65,536 bit patterns. The prover has no formula for a
// half's value, but it can work one out. None of this is compiled.
//
// Each fact is a spec function of a pattern, such as `is_ranked`, and has two lemmas.
// `row_is_ranked` tries it a row of 256 patterns at a time, and `pattern_is_ranked` gives it for
// any one pattern.
//
// An importer's prover repeats each lemma that it rests on. So give each fact its own lemmas, since
// that prover has failed on two facts as one. And use them only for the laws, and never in a proof
// of the code, or every importer's release would have to repeat them.

import half { F16 }

// The number that a bit pattern stands for, which may be an infinity or a NaN.
pub spec fn at_bits(bits: Int) -> F32 {
  if 0 <= bits <= 0xffff { F16.from_bits(u16(bits)).to_f32() } else { 0.0 }
}

// Whether the fact is true of each pattern that has this high byte.
pub spec fn row_has(fact: fn(Int) -> Bool, high_byte: u8) -> Bool {
  all_have(fact, 256 * high_byte, 256)
}

// This recurses because the prover won't work out an `every` whose body rounds to a half.
spec fn all_have(fact: fn(Int) -> Bool, first: Int, count: Int) -> Bool {
  claim if result {
    every bits in first..first + count { fact(bits) }
  }

  if count <= 0 { true } else { fact(first + count - 1) and all_have(fact, first, count - 1) }
}
