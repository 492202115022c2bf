// A column is one quantity of a table: half-precision numbers that rise strictly.

import half { F16 }

pub const largest_half: F32 = 65_504.0

// The number that a column holds in place of `value`.
pub fn rounded(value: F32) -> F32 { F16.from_f32(value).to_f32() }

// This is false for a NaN, and for a number so large that it rounds to an infinity.
pub fn fits(value: F32) -> Bool { -largest_half <= rounded(value) <= largest_half }

// Entries are compared as numbers, because -0 and 0 have different bits but make no step.
pub spec fn is_column(entries: [F16]) -> Bool {
  entries.size >= 2
    and (every entry in entries { -65_504.0 <= entry.to_f32() <= 65_504.0 })
    and every i in 1..entries.size { entries[i - 1].to_f32() < entries[i].to_f32() }
}
