// Draws a table's columns, and the inputs and offsets to try on them.

import random
import saturation { Point }
import ../helpers/charts { half_at, paired, top_rank }

pub type PointCount = Int where 2 <= it <= 40

// Values that mostly rise, by steps near the gap between halves, with the odd wild one.
pub fn rough_column(edit rng: random.Rng, size: Size) -> List<F32> {
  var values = List<F32>(), rank = rng.below(2 * top_rank + 1) - top_rank
  for _ in 0..size {
    rank = (rank + rng.below(12) - 1).clamp(-top_rank, top_rank)
    is_wild = rng.below(30) == 0
    wild = F32.from_bits(u32(rng.below(1 << 32)))
    values.push(if is_wild { wild } else { half_at(rank) * F32(1.0 + (rng.float() - 0.5) / 500.0) })
  }

  values
}

// Distinct halves in order, from anywhere in their range, so steps are of very different sizes.
pub fn sound_column(edit rng: random.Rng, size: Size) -> List<F32> {
  var ranks = Set<Int>()
  while ranks.size < size { ranks.add(rng.below(2 * top_rank + 1) - top_rank) }
  ranks.keys().sorted().map(rank => half_at(rank))
}

// Halves that are all neighbors, so every step is as narrow as a step can be.
fn crowded_column(edit rng: random.Rng, size: Size) -> List<F32> {
  first = rng.below(2 * top_rank + 2 - size) - top_rank
  List.filled_by(size, i => half_at(first + i))
}

pub fn any_column(edit rng: random.Rng, size: Size) -> List<F32> {
  if rng.below(2) == 0 { sound_column(edit rng, size) } else { crowded_column(edit rng, size) }
}

// Falls, ties, merges, sound steps and values that don't fit, in any order. Halves are 2 apart
// here.
fn wandering_column(edit rng: random.Rng, size: Size) -> List<F32> {
  steps: List<F32> = [-5.0, -5.0, -0.25, 0.0, 0.25, 5.0]
  misfits: List<F32> = [F32.nan(), 70_000.0, -F32.infinity()]
  var values = List<F32>(), value: F32 = 3000.0
  for _ in 0..size {
    value += steps[rng.below(steps.size)]
    values.push(if rng.below(10) == 0 { misfits[rng.below(misfits.size)] } else { value })
  }

  values
}

pub fn wandering_points(edit rng: random.Rng, size: Size) -> List<Point> {
  pressures = wandering_column(edit rng, size)
  paired(pressures, wandering_column(edit rng, size))
}

// Each entry, the F32s on either side of it, and a random place in each step, all in order.
pub fn probes(edit rng: random.Rng, column: [F32]) -> List<F32> {
  var xs = List<F32>()
  for index, x in column {
    xs.extend([x.nextafter(-F32.infinity()), x, x.nextafter(F32.infinity())])
    if column.get(index + 1) is some(next) { xs.push(x + (next - x) * F32(rng.float())) }
  }

  xs.sorted_by(x => x)
}

// Offsets of both signs, from too small to move any half to too large for all of them.
pub fn offsets(edit rng: random.Rng) -> List<F32> {
  List.filled_by(50, i => F32((2.0 * rng.float() - 1.0).ldexp(i - 30)))
}
