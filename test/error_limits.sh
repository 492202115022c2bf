#!/bin/sh
# Proves and releases a program whose own claims rest on the package's published limits on error.
# Its prover goes over each law's proof again, so only an importer shows that they can be cited.
. test/setup.sh

start_importer tool empty

cat > src/main.stet <<'END'
import hvac/saturation { Blend, Curve, Point, Table }

spec fn is_back(low: F32, high: F32, start: F32, end: F32) -> Bool {
  (end - start).abs() <= (high - low) / 4000.0
}

spec fn along(low: F32, high: F32, x: F32) -> F32 { (x - low) / (high - low) }

fn round_trip(chart: Table, start: F32) -> F32 {
  require chart.point(0).pressure <= start <= chart.point(1).pressure

  claim is_back(chart.point(0).pressure, chart.point(1).pressure, start, result)

  proof saturation.pressure_comes_back_near(chart, 0, start)
  there = chart.temperature_at(start).value() else panic("it's in range")
  chart.pressure_at(there).value() else panic("it's in range")
}

pub proof fn from_a_pressure(chart: Table, p: F32) {
  require chart.point(0).pressure <= p <= chart.point(1).pressure

  claim chart.temperature_at(p) is :in_range(t)
    and (
      along(chart.point(0).temperature, chart.point(1).temperature, t)
        - along(chart.point(0).pressure, chart.point(1).pressure, p)
    ).abs() <= 1.0 / 8000.0

  saturation.temperature_is_near_the_line(chart, 0, p)
}

pub proof fn from_a_temperature(chart: Table, t: F32) {
  require chart.point(0).temperature <= t <= chart.point(1).temperature

  claim chart.pressure_at(t) is :in_range(p)
    and chart.temperature_at(p) is :in_range(end)
    and is_back(chart.point(0).temperature, chart.point(1).temperature, t, end)
  claim chart.pressure_at(t) is :in_range(p)
    and (
      along(chart.point(0).pressure, chart.point(1).pressure, p)
        - along(chart.point(0).temperature, chart.point(1).temperature, t)
    ).abs() <= 1.0 / 8000.0

  saturation.temperature_comes_back_near(chart, 0, t)
  saturation.pressure_is_near_the_line(chart, 0, t)
}

pub proof fn from_a_curves_pressure(blend: Blend, curve: Curve, p: F32) {
  require blend.point(curve, 0).pressure <= p <= blend.point(curve, 1).pressure

  claim blend.temperature_at(curve, p) is :in_range(t)
    and blend.pressure_at(curve, t) is :in_range(end)
    and is_back(blend.point(curve, 0).pressure, blend.point(curve, 1).pressure, p, end)

  saturation.curve_pressure_comes_back(blend, curve, 0, p)
}

pub proof fn from_a_curves_temperature(blend: Blend, curve: Curve, t: F32) {
  require blend.point(curve, 0).temperature <= t <= blend.point(curve, 1).temperature

  claim blend.pressure_at(curve, t) is :in_range(p)
    and blend.temperature_at(curve, p) is :in_range(end)
    and is_back(blend.point(curve, 0).temperature, blend.point(curve, 1).temperature, t, end)

  saturation.curve_temperature_comes_back(blend, curve, 0, t)
}

fn main() {
  points = [Point { pressure: 1.0, temperature: 1.0 }, Point { pressure: 2.0, temperature: 3.0 }]
  Console.print("{round_trip(Table(points), 1.5)}")
}
END

stet release
[ "$(out/main)" = 1.5 ]
