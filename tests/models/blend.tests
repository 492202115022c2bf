// A slow model of when a blend is refused, which judges a crossing in whole numbers.

import saturation { BlendRefusal, Crossing, Curve, Point, PressureRange, Refusal, Table }
import ./table { model_round }

fn held(value: F32) -> F32 { F32(model_round(value) else panic("{value} fits")) }

pub fn pressures_of(points: [Point]) -> List<F32> { points.map(point => held(point.pressure)) }

pub fn temperatures_of(points: [Point]) -> List<F32> {
  points.map(point => held(point.temperature))
}

// Every half is a whole number of 2^-24.
fn whole(value: F32) -> i128 { Int(held(value).ldexp(24)) }

fn model_crossings(curve: Curve, own: [Point], other: [Point]) -> List<Crossing> {
  var crossings = List<Crossing>()
  for index, point in own {
    for i in 1..other.size {
      (low, high) = (other[i - 1], other[i])
      after_low = whole(point.pressure) - whole(low.pressure)
      before_high = whole(high.pressure) - whole(point.pressure)
      if after_low < 0 or before_high < 0 { continue }

      own_level = whole(point.temperature) * (after_low + before_high)
      other_level = whole(low.temperature) * before_high + whole(high.temperature) * after_low
      is_wrong = if curve == :dew { own_level < other_level } else { other_level < own_level }
      if is_wrong { crossings.push_unique(Crossing { curve, index, point }) }
    }
  }

  crossings
}

fn table_refusal(points: [Point]) -> Refusal? {
  _ = Table(points) catch refusal { return refusal }
  none
}

fn model_range(points: [Point]) -> PressureRange {
  PressureRange { low: held(points[0].pressure), high: held(points[points.size - 1].pressure) }
}

pub fn model_refusal(bubble: [Point], dew: [Point]) -> BlendRefusal? {
  if table_refusal(bubble) is not none or table_refusal(dew) is not none {
    return :bad_lists(table_refusal(bubble), table_refusal(dew))
  }

  (a, b) = (model_range(bubble), model_range(dew))
  if a.high <= b.low or b.high <= a.low { return :no_shared_range(a, b) }

  crossings = model_crossings(:bubble, bubble, dew) + model_crossings(:dew, dew, bubble)
  if crossings.is_empty() { none } else { :curves_cross(crossings) }
}
