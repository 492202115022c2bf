import system { FakeLog, FakeStdout }

test "the demo prints its readings and a refusal" {
  var stdout = FakeStdout.new()
  with Console = edit stdout, Log = FakeLog.new() { main() }

  pressures = "the pressures of points 0 and 1 (2015.5 and 2016.4) both round to 2016"
  temperatures = "the temperatures of points 0 and 1 (70 and 70.02) both round to 70"
  expect stdout.out.utf8_lossy() == """
    R-134a, 23 points
    Saturation at 200 kPa: 0.7 °C
    Saturation at 42 °C: 972.9 kPa
    Superheat at 200 kPa and 8 °C: 7.3 K
    Subcooling at 1000 kPa and 37 °C: 5.9 K
    Subcooling at 2500 kPa and 60 °C: above the table
    Refused: {pressures}; {temperatures}

    """
}

test "on a real curve, a round trip comes back within 0.001 kPa" {
  for tenths in -500..=20_160 {
    start = F32(tenths) / 10.0
    temperature = r134a.temperature_at(start).value() else panic("{start} is in range")
    expect r134a.pressure_at(temperature) is :in_range(end) and (end - start).abs() <= 0.001
  }
}

test "on a real curve, a round trip from a temperature comes back within 0.0001 °C" {
  for hundredths in -4000..=7000 {
    start = F32(hundredths) / 100.0
    pressure = r134a.pressure_at(start).value() else panic("{start} is in range")
    expect r134a.temperature_at(pressure) is :in_range(end) and (end - start).abs() <= 0.0001
  }
}

test "with a point every 10 °C, the points that were left out are found within 0.6 °C" {
  points = r134a_points()
  coarse = Table(List.filled_by(12, i => points[2 * i]))
  for i in 1..points.size by 2 {
    expect coarse.temperature_at(points[i].pressure) is :in_range(found)
      and (found - points[i].temperature).abs() <= 0.6
  }
}

// The README warns of this, since too much superheat hides liquid on its way to the compressor.
test "between a coarse table's points, a saturated line shows superheat, and negative subcooling" {
  points = r134a_points()
  coarse = Table(List.filled_by(12, i => points[2 * i]))
  for i in 1..points.size by 2 {
    Point { pressure, temperature } = points[i]
    expect coarse.superheat(pressure, temperature) is :in_range(above) and 0.2 <= above <= 0.6
    expect coarse.subcooling(pressure, temperature) is :in_range(below) and -0.6 <= below <= -0.2
  }
}

// The furthest that a table of every `stride`th point up to 60 °C is from the points inside it.
fn worst_miss(stride: Int) -> F32 {
  points = r134a_points()
  coarse = Table(List.filled_by(20 / stride + 1, i => points[stride * i]))
  var worst = F32(0)
  for point in points[1..20] {
    found = coarse.temperature_at(point.pressure).value() else panic("{point} is in range")
    worst = max(worst, (found - point.temperature).abs())
  }

  worst
}

test "halving the spacing from 20 °C to 10 °C cuts the error to about a quarter" {
  expect 0.2 <= worst_miss(2) / worst_miss(4) <= 0.3
}
