// What the claims about a table's refusal mean. These definitions share nothing with the code that
// they check, and none of this is compiled.

part of saturation

spec fn as_half(value: F32) -> F32 { F16.from_f32(value).to_f32() }

spec fn is_in_reach(value: F32) -> Bool { -65_504.0 <= as_half(value) <= 65_504.0 }

spec fn survives_rounding(values: [F32]) -> Bool {
  (every value in values { is_in_reach(value) })
    and every i in 1..values.size { as_half(values[i - 1]) < as_half(values[i]) }
}

spec fn is_sound_at(values: [F32], i: Int) -> Bool {
  0 <= i < values.size
    and is_in_reach(values[i])
    and (i == 0 or not is_in_reach(values[i - 1]) or as_half(values[i - 1]) < as_half(values[i]))
}

// The position of the last point that a flaw names.
spec fn blamed(flaw: Flaw) -> Int {
  match flaw {
    :does_not_fit(_, entry) | :not_rising(_, _, entry) | :merged(_, _, entry) => entry.index
  }
}

spec fn quantity_of(flaw: Flaw) -> Quantity {
  match flaw {
    :does_not_fit(quantity, _) | :not_rising(quantity, _, _) | :merged(quantity, _, _) => quantity
  }
}

spec fn names_every_flaw(flaws: [Flaw], quantity: Quantity, values: [F32]) -> Bool {
  every i in 0..values.size { is_sound_at(values, i) or names_flaw_at(flaws, quantity, i) }
}

spec fn names_flaw_at(flaws: [Flaw], quantity: Quantity, i: Int) -> Bool {
  any flaw in flaws { quantity_of(flaw) == quantity and blamed(flaw) == i }
}

// The order is strict, so no flaw is given twice.
spec fn flaws_are_in_order(flaws: [Flaw]) -> Bool {
  every j in 0..flaws.size {
    every i in 0..j { flaw_comes_before(flaws[i], flaws[j]) }
  }
}

spec fn flaw_comes_before(a: Flaw, b: Flaw) -> Bool {
  if quantity_of(a) == quantity_of(b) { blamed(a) < blamed(b) } else { quantity_of(a) is :pressure }
}

spec fn is_true_flaw(flaw: Flaw, quantity: Quantity, values: [F32]) -> Bool {
  match flaw {
    :does_not_fit(named, entry) =>
      named == quantity and is_from(entry, values) and not is_in_reach(entry.value)
    :not_rising(named, a, b) =>
      named == quantity and is_bad_step(a, b, values) and not (a.value < b.value)
    :merged(named, a, b) => named == quantity and is_bad_step(a, b, values) and a.value < b.value
  }
}

spec fn is_bad_step(a: Entry, b: Entry, values: [F32]) -> Bool {
  is_from(a, values)
    and is_from(b, values)
    and b.index == a.index + 1
    and is_in_reach(a.value)
    and is_in_reach(b.value)
    and as_half(a.value) >= as_half(b.value)
}

spec fn is_from(entry: Entry, values: [F32]) -> Bool {
  0 <= entry.index < values.size and identical(entry.value, values[entry.index])
}
