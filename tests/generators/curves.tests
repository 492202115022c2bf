// Draws a blend's two lists, as curves that touch, nearly touch or just cross.

import half { F16 }
import random
import saturation { Point }
import ./columns { any_column }
import ../helpers/charts { half_at, paired, top_rank }
import ../models/blend { model_refusal }

fn rank_near(value: F64) -> Int {
  rank = Int(F16.from_f64(min(value.abs(), 65_504.0)).bits())
  if value < 0.0 { -rank } else { rank }
}

// A curve that runs along `base` and a little past its ends, mostly just to one side of it.
fn curve_beside(edit rng: random.Rng, base: [Point], side: Int) -> List<Point> {
  var points = List<Point>()
  for i in 1..base.size {
    (low, high) = (base[i - 1], base[i])
    for t in [-rng.float(), 0.0, rng.float() / 1e5, rng.float(), 0.5, 1.0, 1.0 + rng.float()] {
      if rng.below(4) == 0 or (t < 0.0 and i > 1) or (t > 1.0 and i < base.size - 1) { continue }

      pressure = half_at(rank_near(low.pressure + t * (F64(high.pressure) - low.pressure)))
      along = (F64(pressure) - low.pressure) / (F64(high.pressure) - low.pressure)
      rank = rank_near(low.temperature + along * (F64(high.temperature) - low.temperature))
      temperature = half_at((rank + side * rng.below(3)).clamp(-top_rank, top_rank))

      if points.last() is some(last)
          and (pressure <= last.pressure or temperature <= last.temperature) {
        continue
      }

      points.push(Point { pressure, temperature })
    }
  }

  points
}

fn any_curve(edit rng: random.Rng) -> List<Point> {
  size = 2 + rng.below(6)
  pressures = any_column(edit rng, size)
  paired(pressures, any_column(edit rng, size))
}

// Points on one straight line, which passes close to zero, where an F32 is finest.
fn straight_curve(edit rng: random.Rng, slope: F32) -> List<Point> {
  places = List.filled_by(2 + rng.below(6), _ => F32(rng.below(201) - 100).ldexp(-rng.below(18)))
  places.sorted_by(x => x).map(x => Point { pressure: 7.0 * x, temperature: slope * x })
}

// A bubble list and a dew list, which may or may not make a blend.
pub fn any_lists(edit rng: random.Rng) -> (List<Point>, List<Point>) {
  base = any_curve(edit rng)
  slope = F32(1 + rng.below(19))
  match rng.below(4) {
    0 => (copy base, curve_beside(edit rng, base, 1))
    1 => (curve_beside(edit rng, base, -1), base)
    2 => (straight_curve(edit rng, slope), straight_curve(edit rng, slope))
    else => (base, any_curve(edit rng))
  }
}

pub fn sound_lists(edit rng: random.Rng) -> (List<Point>, List<Point>) {
  loop {
    (bubble, dew) = any_lists(edit rng)
    if model_refusal(bubble, dew) is none { return (bubble, dew) }
  }
}

// Moves each value by about as much as rounding does.
pub fn blurred(edit rng: random.Rng, points: [Point]) -> List<Point> {
  points.map(point => Point {
    pressure: point.pressure * F32(1.0 + (rng.float() - 0.5) / 1500.0),
    temperature: point.temperature * F32(1.0 + (rng.float() - 0.5) / 1500.0),
  })
}
