// Catches refusals, and spells out what a test expects them to hold.

import saturation { Crossing, Curve, Entry, Flaw, Point, PressureRange, Table }
import ./charts { blend_of, table_of }

// What's printed for a refusal to build or shift a chart.
pub fn message_for<Chart, Refusal: Shown>(make: fn() -> Chart fails Refusal) -> Text {
  _ = make() catch refusal { return "{refusal}" }
  "accepted"
}

pub fn flaws_of(pairs: [(F32, F32)]) -> List<Flaw> {
  _ = table_of(pairs) catch :flawed(flaws) { return flaws }
  []
}

pub fn flaws_after_shift(chart: Table, offset: F32) -> List<Flaw> {
  _ = chart.shifted(offset) catch :bad_points(:flawed(flaws)) { return flaws }
  []
}

pub fn crossings_of(bubble: [(F32, F32)], dew: [(F32, F32)]) -> List<Crossing> {
  _ = blend_of(bubble, dew) catch :curves_cross(crossings) { return crossings }
  []
}

pub fn at(index: Int, value: F32) -> Entry { Entry { index, value } }

pub fn crossing(curve: Curve, index: Int, pressure: F32, temperature: F32) -> Crossing {
  Crossing { curve, index, point: Point { pressure, temperature } }
}

pub fn range(low: F32, high: F32) -> PressureRange { PressureRange { low, high } }
