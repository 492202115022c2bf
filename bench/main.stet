// Times building and lookups, from a meter's table up to the largest that half precision allows.
import half { F16 }
import random
import saturation { Point, Table }
import extra/timing

// Counts half-precision numbers from zero, in either direction.
fn half_at(rank: Int) -> F32 {
  magnitude = F16.from_bits(u16(rank.abs())).to_f32()
  if rank < 0 { -magnitude } else { magnitude }
}

fn time_table(size: Size) {
  points = List.filled_by(size, i => {
    value = half_at(0x7bff - (size - 1) + i)
    Point { pressure: value, temperature: value }
  })

  // Every step is as likely as any other, so the search can't be predicted.
  var rng = random.new(1)
  readings = timing.inputs(List.filled_by(50_000, _ => {
    step = rng.below(size - 1)
    (points[step].pressure + points[step + 1].pressure) / 2.0
  }))

  chart = Table(points)
  report = timing.run((edit bench) => {
    bench.time("build", timing.inputs([points]), each_list => Table(each_list).size())
    bench.time("temperature_at", readings, x => chart.temperature_at(x))
    bench.time("pressure_at", readings, x => chart.pressure_at(x))
    bench.time("superheat", readings, x => chart.superheat(x, 20.0))
    bench.time("subcooling", readings, x => chart.subcooling(x, 20.0))
  })

  Console.print("{size} points\n{report.text()}\n")
}

fn main() {
  for size in [24, 256, 63_487] { time_table(size) }
}
