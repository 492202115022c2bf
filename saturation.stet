// Half-precision pressure–temperature tables for a refrigerant's saturation curve, or for the two
// curves of a blend.
//
// A table has no units of its own. Its inputs and answers are in the units of its points.

pub module

// Each type that a caller meets is declared in a part. A wrapper for Python or Rust can't export an
// alias of a type from a private module.
part answer, degrees, laws, table_refusal, table_refusal_proofs
part blend, blend_laws, blend_proofs, blend_refusal, blend_refusal_proofs, mean, mean_proofs
part shift, shift_laws, shift_refusal

import half { F16 }
import ./column {
  fits, fraction_of, interpolate, is_column, is_on_line, is_read_from, look_up_in_floats, rounded,
}
import ./exact { covers, exact_side, is_answer_for }
import ./halves { is_near }

pub data Point { pressure: F32, temperature: F32 }

// A table takes four bytes for each point.
pub type Table { pressures: List<F16>, temperatures: List<F16> }
  where pressures.size == temperatures.size and pressures.size >= 2
  claim is_column(@pressures) and is_column(@temperatures)

// Rounds each point to the nearest half-precision numbers. The points go from coldest to hottest.
pub fn Table.new(points: [Point]) -> Table fails Refusal {
  spec given_pressures = points.map(point => point.pressure)
  spec given_temperatures = points.map(point => point.temperature)

  claim succeeds
    == (points.size >= 2
      and survives_rounding(given_pressures)
      and survives_rounding(given_temperatures))
  claim if succeeds {
    result.size() == points.size and every i, point in points {
      result.point(i).pressure == F16.from_f32(point.pressure).to_f32()
        and result.point(i).temperature == F16.from_f32(point.temperature).to_f32()
    }
  }

  // Rounding never moves a point far from where the caller put it.
  claim if succeeds {
    every i, point in points {
      is_near(result.point(i).pressure, point.pressure)
        and is_near(result.point(i).temperature, point.temperature)
    }
  }

  // A refusal gives the true reason, and names every offending point once and no other.
  claim (fails :too_few_points(_)) == (points.size < 2)
  claim if fails :too_few_points(count) { count == points.size }
  claim if fails :flawed(named) {
    names_every_flaw(named, :pressure, given_pressures)
      and names_every_flaw(named, :temperature, given_temperatures)
  }

  claim if fails :flawed(named) {
    not named.is_empty() and flaws_are_in_order(named) and every flaw in named {
      is_true_flaw(flaw, :pressure, given_pressures)
        or is_true_flaw(flaw, :temperature, given_temperatures)
    }
  }

  claim never panics
  claim terminates

  if points.size < 2 { fail :too_few_points(points.size) }

  pressures = points.map(point => point.pressure)
  temperatures = points.map(point => point.temperature)
  flaws = find_flaws(:pressure, pressures) + find_flaws(:temperature, temperatures)
  if not flaws.is_empty() { fail :flawed(flaws) }

  prove every point in points {
    is_near(F16.from_f32(point.pressure).to_f32(), point.pressure)
      and is_near(F16.from_f32(point.temperature).to_f32(), point.temperature)
  } by {
    // Each quantity is rounded by itself.
    halves.rounding_is_near(point.pressure)
    halves.rounding_is_near(point.temperature)
  }

  Table {
    pressures: pressures.map(value => F16.from_f32(value)),
    temperatures: temperatures.map(value => F16.from_f32(value)),
  }
}

// The number of points, which is at least 2.
pub fn Table.size(self) -> Int {
  claim result >= 2
  claim never allocates
  claim never frees
  claim never panics
  claim terminates

  @pressures.size
}

// Returns a point as the table holds it, after rounding. The first and last are the table's range.
pub fn Table.point(self, index: Int) -> Point {
  require 0 <= index < @size()

  claim never allocates
  claim never frees
  claim never panics
  claim terminates

  Point { pressure: @pressures[index].to_f32(), temperature: @temperatures[index].to_f32() }
}

// The saturation temperature at a pressure.
pub fn Table.temperature_at(self, pressure: F32) -> Answer {
  claim is_read_from(@pressures, @temperatures, pressure, result)
  claim if result is :in_range(found) { is_on_line(@pressures, @temperatures, pressure, found) }
  claim never allocates
  claim never frees
  claim never panics
  claim terminates

  look_up_in_floats(@pressures, @temperatures, pressure)
}

// The saturation pressure at a temperature.
pub fn Table.pressure_at(self, temperature: F32) -> Answer {
  claim is_read_from(@temperatures, @pressures, temperature, result)
  claim if result is :in_range(found) { is_on_line(@temperatures, @pressures, temperature, found) }
  claim never allocates
  claim never frees
  claim never panics
  claim terminates

  look_up_in_floats(@temperatures, @pressures, temperature)
}

// How far a vapor line is above the saturation temperature at its pressure. It's negative if the
// line is below it. For a blend with glide, use a Blend.
pub fn Table.superheat(self, pressure: F32, line_temperature: F32) -> Answer {
  claim if not line_temperature.is_finite() {
    result is :not_a_number
  } else if @temperature_at(pressure) is :in_range(saturation) {
    result is :in_range(degrees) and degrees == line_temperature - saturation
  } else {
    result == @temperature_at(pressure)
  }

  claim if result is :in_range(degrees) { degrees.is_finite() and not identical(degrees, -0.0) }

  claim never allocates
  claim never frees
  claim never panics
  claim terminates

  measure_line(:superheat, line_temperature, () => @temperature_at(pressure))
}

// How far a liquid line is below the saturation temperature at its pressure. It's negative if the
// line is above it. For a blend with glide, use a Blend.
pub fn Table.subcooling(self, pressure: F32, line_temperature: F32) -> Answer {
  claim if not line_temperature.is_finite() {
    result is :not_a_number
  } else if @temperature_at(pressure) is :in_range(saturation) {
    result is :in_range(degrees) and degrees == saturation - line_temperature
  } else {
    result == @temperature_at(pressure)
  }

  claim if result is :in_range(degrees) { degrees.is_finite() and not identical(degrees, -0.0) }

  claim never allocates
  claim never frees
  claim never panics
  claim terminates

  measure_line(:subcooling, line_temperature, () => @temperature_at(pressure))
}
