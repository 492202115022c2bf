// Makes points, tables and blends, reads their points back, and holds the charts that tests share.

import half { F16 }
import saturation { Blend, Curve, Point, Table }

// Each pair is a pressure and a temperature.
pub fn points_of(pairs: [(F32, F32)]) -> List<Point> {
  pairs.map(((pressure, temperature)) => Point { pressure, temperature })
}

pub fn paired(pressures: [F32], temperatures: [F32]) -> List<Point> {
  List.filled_by(pressures.size, i => Point {
    pressure: pressures[i],
    temperature: temperatures[i],
  })
}

pub fn table_of(pairs: [(F32, F32)]) -> Table { Table(points_of(pairs)) }

pub fn blend_of(bubble: [(F32, F32)], dew: [(F32, F32)]) -> Blend {
  Blend(points_of(bubble), points_of(dew))
}

pub fn held_points(chart: Table) -> List<Point> {
  List.filled_by(chart.size(), i => chart.point(i))
}

pub fn curve_points(blend: Blend, curve: Curve) -> List<Point> {
  List.filled_by(blend.size(curve), i => blend.point(curve, i))
}

// The bit pattern of 65,504, which is also how many positive half-precision numbers there are.
pub const top_rank = 0x7bff

// Counts half-precision numbers from zero, in either direction.
pub fn half_at(rank: Int) -> F32 {
  magnitude = F16.from_bits(u16(rank.abs())).to_f32()
  if rank < 0 { -magnitude } else { magnitude }
}

// The points of the largest possible table, which has every half-precision number.
pub fn every_half() -> List<Point> {
  List.filled_by(2 * top_rank + 1, i => {
    Point { pressure: half_at(i - top_rank), temperature: half_at(i - top_rank) }
  })
}

// A small table in round numbers, which starts in a vacuum.
pub fn small_table() -> Table {
  table_of([(-50.0, -40.0), (30.0, -20.0), (190.0, 0.0), (470.0, 20.0)])
}

// A made-up chart in psig and °F, whose shared range is 50 to 196.
pub const a_bubble: List<(F32, F32)> = [(50.0, 20.0), (80.0, 40.0), (120.0, 60.0), (225.0, 100.0)]
pub const a_dew: List<(F32, F32)> = [(38.0, 20.0), (63.0, 40.0), (97.0, 60.0), (196.0, 100.0)]

pub fn blend_a() -> Blend { blend_of(a_bubble, a_dew) }
