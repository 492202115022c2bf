// A refrigerant that starts to boil at its bubble point, and finishes at its dew point.

part of saturation

// The tables are private, so that superheat and subcooling can't be read from the wrong one.
pub type Blend { bubble: Table, dew: Table }
  claim do_overlap(@bubble.pressures, @dew.pressures) and never_cross(@bubble, @dew)

// Rounds each list as a table does. They needn't have the same length, pressures or temperatures.
pub fn Blend.new(bubble_points: [Point], dew_points: [Point]) -> Blend fails BlendRefusal {
  spec bubble_refusal = refusal_of(bubble_points)
  spec dew_refusal = refusal_of(dew_points)

  claim (fails :bad_lists(_, _)) == (bubble_refusal is not none or dew_refusal is not none)
  claim if fails :bad_lists(a, b) { identical(a, bubble_refusal) and identical(b, dew_refusal) }

  // Two sound lists are refused for the first rule that they break, and for nothing else.
  claim if Table(bubble_points) returns bubbles and Table(dew_points) returns dews {
    if not do_overlap(bubbles.pressures, dews.pressures) {
      fails :no_shared_range(a, b) and is_range_of(a, bubbles) and is_range_of(b, dews)
    } else if not never_cross(bubbles, dews) {
      fails :curves_cross(_)
    } else {
      succeeds and identical(result.bubble, bubbles) and identical(result.dew, dews)
    }
  }

  // A crossing names every point on the wrong side, once, and no other.
  claim if fails :curves_cross(named) { crossings_are_in_order(named) }
  claim if fails :curves_cross(named)
      and Table(bubble_points) returns bubbles
      and Table(dew_points) returns dews {
    names_every_crossing(named, :bubble, bubbles, dews)
      and names_every_crossing(named, :dew, dews, bubbles)
  }

  claim if fails :curves_cross(named)
      and Table(bubble_points) returns bubbles
      and Table(dew_points) returns dews {
    every crossing in named {
      is_true_crossing(crossing, :bubble, bubble_points, bubbles, dews)
        or is_true_crossing(crossing, :dew, dew_points, dews, bubbles)
    }
  }

  claim never panics
  claim terminates

  bubble = Table(bubble_points) catch refusal { fail :bad_lists(refusal, refusal_of(dew_points)) }
  dew = Table(dew_points) catch refusal { fail :bad_lists(none, refusal) }

  shared = shared_range(bubble, dew)
  if shared.low >= shared.high { fail :no_shared_range(range_of(bubble), range_of(dew)) }

  crossings = find_crossings(:bubble, bubble_points, bubble, dew)
    + find_crossings(:dew, dew_points, dew, bubble)
  prove if not crossings.is_empty() {
    is_wrong_at(:bubble, bubble, dew, crossings[0].index)
      or is_wrong_at(:dew, dew, bubble, crossings[0].index)
  }

  prove crossings.is_empty() == never_cross(bubble, dew)
  if not crossings.is_empty() { fail :curves_cross(crossings) }

  Blend { bubble, dew }
}

fn range_of(chart: Table) -> PressureRange {
  PressureRange { low: chart.point(0).pressure, high: chart.point(chart.size() - 1).pressure }
}

// Its low end is above its high end if the ranges share no pressure.
fn overlap(a: PressureRange, b: PressureRange) -> PressureRange {
  PressureRange { low: max(a.low, b.low), high: min(a.high, b.high) }
}

fn shared_range(bubble: Table, dew: Table) -> PressureRange {
  overlap(range_of(bubble), range_of(dew))
}

fn Blend.chart(self, curve: Curve) -> read Table {
  match curve {
    :bubble => @bubble
    :dew => @dew
  }
}

// The number of points in a curve, which is at least 2.
pub fn Blend.size(self, curve: Curve) -> Int {
  claim result >= 2
  claim never allocates
  claim never frees
  claim never panics
  claim terminates

  @chart(curve).size()
}

// Returns one of a curve's points, after rounding. The first and last are that curve's range.
pub fn Blend.point(self, curve: Curve, index: Int) -> Point {
  require 0 <= index < @size(curve)

  claim never allocates
  claim never frees
  claim never panics
  claim terminates

  @chart(curve).point(index)
}

// The bubble or dew temperature at a pressure, anywhere in that curve's range.
pub fn Blend.temperature_at(self, curve: Curve, pressure: F32) -> Answer {
  spec held = @chart(curve)

  claim is_answer_for(held.pressures, held.temperatures, pressure, result)
  claim never allocates
  claim never frees
  claim never panics
  claim terminates

  chart = @chart(curve)
  exact.look_up_in_ticks(chart.pressures, chart.temperatures, pressure)
}

// The bubble or dew pressure at a temperature, anywhere in that curve's range.
pub fn Blend.pressure_at(self, curve: Curve, temperature: F32) -> Answer {
  spec held = @chart(curve)

  claim is_answer_for(held.temperatures, held.pressures, temperature, result)
  claim never allocates
  claim never frees
  claim never panics
  claim terminates

  chart = @chart(curve)
  exact.look_up_in_ticks(chart.temperatures, chart.pressures, temperature)
}

// How far a vapor line is above the dew temperature. It's negative if the line is below it.
pub fn Blend.superheat(self, pressure: F32, line_temperature: F32) -> Answer {
  claim if not line_temperature.is_finite() {
    result is :not_a_number
  } else if @temperature_at(:dew, pressure) is :in_range(dew) {
    result is :in_range(degrees) and degrees == line_temperature - dew
  } else {
    result == @temperature_at(:dew, pressure)
  }

  claim if result is :in_range(degrees) { degrees.is_finite() and not identical(degrees, -0.0) }

  claim never allocates
  claim never frees
  claim never panics
  claim terminates

  measure_line(:superheat, line_temperature, () => @temperature_at(:dew, pressure))
}

// How far a liquid line is below the bubble temperature. It's negative if the line is above it.
pub fn Blend.subcooling(self, pressure: F32, line_temperature: F32) -> Answer {
  claim if not line_temperature.is_finite() {
    result is :not_a_number
  } else if @temperature_at(:bubble, pressure) is :in_range(bubble) {
    result is :in_range(degrees) and degrees == bubble - line_temperature
  } else {
    result == @temperature_at(:bubble, pressure)
  }

  claim if result is :in_range(degrees) { degrees.is_finite() and not identical(degrees, -0.0) }

  claim never allocates
  claim never frees
  claim never panics
  claim terminates

  measure_line(:subcooling, line_temperature, () => @temperature_at(:bubble, pressure))
}

// The dew temperature less the bubble temperature, at a pressure that both curves cover.
pub fn Blend.glide_at(self, pressure: F32) -> Answer {
  claim is_flagged(result, lowest_shared(self), pressure, highest_shared(self))
  claim if result is :in_range(glide) {
    @temperature_at(:bubble, pressure) is :in_range(bubble)
      and @temperature_at(:dew, pressure) is :in_range(dew)
      and identical(glide, dew - bubble)
  }

  claim never allocates
  claim never frees
  claim never panics
  claim terminates

  match (@temperature_at(:bubble, pressure), @temperature_at(:dew, pressure)) {
    (:in_range(bubble), :in_range(dew)) => :in_range(dew - bubble)
    (:in_range(_), outside) | (outside, _) => outside
  }
}

// What's in a line, at a pressure that both curves cover.
pub fn Blend.state(self, pressure: F32, line_temperature: F32) -> StateAnswer {
  claim match result {
    :in_range(_) => line_temperature.is_finite() and is_shared(self, pressure)
    :below_range => line_temperature.is_finite() and pressure < lowest_shared(self)
    :above_range => line_temperature.is_finite() and pressure > highest_shared(self)
    :not_a_number => not line_temperature.is_finite() or pressure.is_nan()
  }

  claim never allocates
  claim never frees
  claim never panics
  claim terminates

  match (@superheat(pressure, line_temperature), @subcooling(pressure, line_temperature)) {
    (:in_range(superheat), :in_range(subcooling)) => :in_range(
      if superheat > 0.0 { :vapor } else if subcooling > 0.0 { :liquid } else { :saturated }
    )
    (:not_a_number, _) | (_, :not_a_number) => :not_a_number
    (:below_range, _) | (_, :below_range) => :below_range
    (:above_range, _) | (_, :above_range) => :above_range
  }
}
