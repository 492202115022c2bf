// Why two lists of points can't become a blend: the types, then the search, and then the wording.

part of saturation

pub type Curve = bubble | dew

// A curve's first and last pressures, after rounding.
pub data PressureRange { low: F32, high: F32 }

// A point that's on the wrong side of the other curve, with its values as they were supplied.
pub data Crossing { curve: Curve, index: Int, point: Point }

pub type BlendRefusal =
  // What a table would say of the bubble list and of the dew list. A sound list has none.
  | bad_lists(Refusal?, Refusal?)
  // The bubble range and the dew range share one pressure, or none.
  | no_shared_range(PressureRange, PressureRange)
  // The bubble points come first, and each list's are in order.
  | curves_cross(List<Crossing>)

fn refusal_of(points: [Point]) -> Refusal? {
  claim if Table(points) fails refusal { identical(result, some(refusal)) } else { result is none }

  _ = Table(points) catch refusal { return refusal }
  none
}

// Both curves are straight between their points, so if they cross, a point is on the wrong side.
fn find_crossings(curve: Curve, supplied: [Point], own: Table, other: Table) -> List<Crossing> {
  proved require supplied.size == own.size()

  claim every crossing in result { is_true_crossing(crossing, curve, supplied, own, other) }
  claim names_every_crossing(result, curve, own, other)
  claim crossings_are_in_order(result)

  wrong_side: exact.Side = match curve {
    :bubble => :above
    :dew => :below
  }

  var crossings = List<Crossing>()
  for index, point in supplied {
    invariant every crossing in crossings { crossing.curve == curve and crossing.index < index }

    held = own.point(index)
    side = exact.side_of(other.pressures, other.temperatures, held.pressure, held.temperature)
    if side == wrong_side { crossings.push(Crossing { curve, index, point }) }
  }

  crossings
}

Crossing is Shown {
  fn text(self) -> Text {
    side = match @curve {
      :bubble => "warmer than the dew curve"
      :dew => "colder than the bubble curve"
    }

    "{@curve} point {@index} ({@point.pressure}, {@point.temperature}) is {side}"
  }
}

BlendRefusal is Shown {
  fn text(self) -> Text {
    match self {
      :bad_lists(bubble, dew) =>
        (phrases_for_list(:bubble, bubble) + phrases_for_list(:dew, dew)).join("; ")
      :no_shared_range(bubble, dew) => {
        do_touch = bubble.high == dew.low or dew.high == bubble.low
        overlap = if do_touch { "only one pressure" } else { "no pressure" }
        "{name_range(:bubble, bubble)} and {name_range(:dew, dew)} share {overlap}"
      }
      :curves_cross(points) => "the curves cross: " + points.map(point => "{point}").join("; ")
    }
  }
}

// Each phrase names its list, so it can be read alone, or in a message that was cut short.
fn phrases_for_list(curve: Curve, refusal: Refusal?) -> List<Text> {
  match refusal {
    none => []
    some(:flawed(flaws)) => phrases_for(flaws).map(phrase => "in the {curve} list, {phrase}")
    some(too_few) => ["in the {curve} list, {too_few}"]
  }
}

fn name_range(curve: Curve, range: PressureRange) -> Text {
  "the {curve} range ({range.low} to {range.high})"
}
