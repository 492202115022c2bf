// Times building and lookups, from a meter's table up to the largest that half precision allows.
import half { F16 }
import random
import saturation { Blend, Point, Table }
import extra/timing

// Counts half-precision numbers from zero, in either direction.
fn half_at(rank: Int) -> F32 {
  magnitude = F16.from_bits(u16(rank.abs())).to_f32()
  if rank < 0 { -magnitude } else { magnitude }
}

fn time_table(size: Size) {
  points = List.filled_by(size, i => {
    value = half_at(0x7bff - (size - 1) + i)
    Point { pressure: value, temperature: value }
  })

  // Every step is as likely as any other, so the search can't be predicted.
  var rng = random.new(1)
  readings = timing.inputs(List.filled_by(50_000, _ => {
    step = rng.below(size - 1)
    (points[step].pressure + points[step + 1].pressure) / 2.0
  }))

  // These points are neighboring halves, which most other offsets would merge.
  no_offset = timing.inputs([F32(0)])

  chart = Table(points)
  blend = Blend(points, points)
  report = timing.run((edit bench) => {
    bench.time("build", timing.inputs([points]), each_list => Table(each_list).size())
    bench.time("shifted", no_offset, offset => chart.shifted(offset).size())
    bench.time("temperature_at", readings, x => chart.temperature_at(x))
    bench.time("pressure_at", readings, x => chart.pressure_at(x))
    bench.time("superheat", readings, x => chart.superheat(x, 20.0))
    bench.time("subcooling", readings, x => chart.subcooling(x, 20.0))
    bench.time("blend build", timing.inputs([points]), list => Blend(list, list).size(:dew))
    bench.time("blend shifted", no_offset, offset => blend.shifted(offset).size(:dew))
    bench.time("blend temperature_at", readings, x => blend.temperature_at(:dew, x))
    bench.time("blend pressure_at", readings, x => blend.pressure_at(:bubble, x))
    bench.time("blend superheat", readings, x => blend.superheat(x, 20.0))
    bench.time("blend subcooling", readings, x => blend.subcooling(x, 20.0))
    bench.time("blend glide_at", readings, x => blend.glide_at(x))
    bench.time("blend state", readings, x => blend.state(x, 20.0))
    bench.time("blend mean_temperature_at", readings, x => blend.mean_temperature_at(x))
    bench.time("blend pressure_at_mean", readings, x => blend.pressure_at_mean(x))
  })

  Console.print("{size} points\n{report.text()}\n")
}

fn main() {
  for size in [24, 256, 63_487] { time_table(size) }
}
