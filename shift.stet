// Moves a chart's pressures by one offset, as for a gauge at another altitude.
//
// Rounding the sums can spoil a sound chart, so a shifted one is built and judged like any other.

part of saturation

// Returns a table with `offset` added to each pressure. Above sea level, the offset is positive.
pub fn Table.shifted(self, offset: F32) -> Table fails ShiftRefusal {
  if not offset.is_finite() { fail :offset_not_finite }
  Table(@shifted_points(offset)) catch refusal { fail :bad_points(refusal) }
}

// Returns a blend with `offset` added to each pressure of both curves.
pub fn Blend.shifted(self, offset: F32) -> Blend fails BlendShiftRefusal {
  if not offset.is_finite() { fail :offset_not_finite }
  Blend(@bubble.shifted_points(offset), @dew.shifted_points(offset)) catch refusal {
    fail :bad_points(refusal)
  }
}

fn Table.shifted_points(self, offset: F32) -> List<Point> {
  List.filled_by(@size(), index => {
    held = @point(index)
    Point { pressure: held.pressure + offset, temperature: held.temperature }
  })
}
