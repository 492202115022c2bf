// Takes a few readings with a table for R-134a, and then shows data that's refused.
import saturation { Answer, Point, Table }

// Gauge pressure in kPa at sea level, from -40 °C in steps of 5 °C. These figures are only for the
// demo, so take a real tool's from the refrigerant's maker.
const r134a_pressures: List<F32> = [
  -50.1, -35.2, -16.9, 5.1, 31.4, 62.6, 99.3, 142.0, 191.5, 248.4, 313.3, 387.1,
  470.4, 564.1, 668.9, 785.7, 915.3, 1058.6, 1216.6, 1390.2, 1580.5, 1788.5, 2015.5,
]

fn r134a_points() -> List<Point> {
  List.filled_by(r134a_pressures.size, i => {
    Point { pressure: r134a_pressures[i], temperature: F32(5 * i - 40) }
  })
}

// A constant is built with the program, so bad data stops the build and never reaches a meter.
const r134a: Table = Table(r134a_points()) catch refusal { panic("{refusal}") }

fn show(label: Str, answer: Answer, unit: Str) {
  reading: Text = match answer {
    :in_range(value) => "{value.to_fixed(1)} {unit}"
    :below_range => "below the table"
    :above_range => "above the table"
    :not_a_number => "sensor fault"
  }

  Console.print("{label}: {reading}")
}

fn main() {
  Console.print("R-134a, {r134a.size()} points")
  show("Saturation at 200 kPa", r134a.temperature_at(200.0), "°C")
  show("Saturation at 42 °C", r134a.pressure_at(42.0), "kPa")
  show("Superheat at 200 kPa and 8 °C", r134a.superheat(200.0, 8.0), "K")
  show("Subcooling at 1000 kPa and 37 °C", r134a.subcooling(1000.0, 37.0), "K")
  show("Subcooling at 2500 kPa and 60 °C", r134a.subcooling(2500.0, 60.0), "K")

  too_close = [
    Point { pressure: 2015.5, temperature: 70.0 },
    Point { pressure: 2016.4, temperature: 70.02 },
  ]
  _ = Table(too_close) catch refusal { Console.print("Refused: {refusal}") }
}
