#!/bin/sh
# Proves a meter's loop in a program that imports the package. The prover then goes over some of the
# package's proofs again, and can't repeat all that it could here, so only an importer shows this.
. test/setup.sh

start_importer tool empty

cat > src/main.stet <<'END'
import hvac/saturation { Blend, Point, Table }

fn count_readings(chart: Table, blend: Blend, pressure: F32, line: F32) -> Int {
  claim never allocates
  claim never frees
  claim never panics
  claim terminates

  answers = [
    chart.superheat(pressure, line),
    blend.temperature_at(:dew, pressure),
    blend.pressure_at(:bubble, line),
    blend.superheat(pressure, line),
    blend.subcooling(pressure, line),
    blend.glide_at(pressure),
    blend.mean_temperature_at(pressure),
    blend.pressure_at_mean(line),
  ]

  if blend.state(pressure, line).is_in_range() { answers.count(a => a.is_in_range()) } else { 0 }
}

fn main() {
  points = [Point { pressure: 1.0, temperature: 1.0 }, Point { pressure: 2.0, temperature: 2.0 }]
  (chart, blend) = (Table(points), Blend(points, points))
  Console.print("{count_readings(chart, blend, 1.5, 1.5)}")
  Console.print("{count_readings(chart.shifted(2.6), blend.shifted(2.6), 4.0, 1.5)}")
}
END

stet prove --thorough
