// Moves a chart's pressures by one offset, as for a gauge at another altitude.
//
// Rounding the sums can spoil a sound chart, so a shifted one is built and judged like any other.

part of saturation

// Returns a table with `offset` added to each pressure. Above sea level, the offset is positive.
pub fn Table.shifted(self, offset: F32) -> Table fails ShiftRefusal {
  claim (fails :offset_not_finite) == not offset.is_finite()
  claim if succeeds { has_moved_by(result, self, offset) }

  // A finite offset gets just what `Table` makes of the shifted points.
  claim if offset.is_finite() and Table(@shifted_points(offset)) returns built {
    succeeds and identical(result, built)
  }

  claim if offset.is_finite() and Table(@shifted_points(offset)) fails refusal {
    fails :bad_points(given) and identical(given, refusal)
  }

  claim never panics
  claim terminates

  if not offset.is_finite() { fail :offset_not_finite }
  Table(@shifted_points(offset)) catch refusal { fail :bad_points(refusal) }
}

// Returns a blend with `offset` added to each pressure of both curves.
pub fn Blend.shifted(self, offset: F32) -> Blend fails BlendShiftRefusal {
  spec bubble_points = @bubble.shifted_points(offset)
  spec dew_points = @dew.shifted_points(offset)

  claim (fails :offset_not_finite) == not offset.is_finite()
  claim if succeeds {
    has_moved_by(result.bubble, @bubble, offset) and has_moved_by(result.dew, @dew, offset)
  }

  // A finite offset gets just what `Blend` makes of the shifted points.
  claim if offset.is_finite() and Blend(bubble_points, dew_points) returns built {
    succeeds and identical(result, built)
  }

  claim if offset.is_finite() and Blend(bubble_points, dew_points) fails refusal {
    fails :bad_points(given) and identical(given, refusal)
  }

  claim never panics
  claim terminates

  if not offset.is_finite() { fail :offset_not_finite }
  Blend(@bubble.shifted_points(offset), @dew.shifted_points(offset)) catch refusal {
    fail :bad_points(refusal)
  }
}

fn Table.shifted_points(self, offset: F32) -> List<Point> {
  claim result.size == @size()
  claim every i, point in result {
    identical(point.pressure, @point(i).pressure + offset)
      and identical(point.temperature, @point(i).temperature)
  }

  List.filled_by(@size(), index => {
    held = @point(index)
    Point { pressure: held.pressure + offset, temperature: held.temperature }
  })
}

// Each pressure is its sum as std rounds it, which is never far from the sum.
spec fn has_moved_by(site: Table, chart: Table, offset: F32) -> Bool {
  site.size() == chart.size() and every i in 0..chart.size() {
    site.point(i).pressure == F16.from_f32(chart.point(i).pressure + offset).to_f32()
      and is_near(site.point(i).pressure, chart.point(i).pressure + offset)
  }
}
