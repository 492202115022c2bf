// Says why two lists of points can't become a blend.

part of saturation

pub type Curve = bubble | dew

// A curve's first and last pressures, after rounding.
pub data PressureRange { low: F32, high: F32 }

// A point that's on the wrong side of the other curve, with its values as they were supplied.
pub data Crossing { curve: Curve, index: Int, point: Point }

pub type BlendRefusal =
  // What a table would say of the bubble list and of the dew list. A sound list has none.
  | bad_lists(Refusal?, Refusal?)
  // The bubble range and the dew range share one pressure, or none.
  | no_shared_range(PressureRange, PressureRange)
  // The bubble points come first, and each list's are in order.
  | curves_cross(List<Crossing>)

Crossing is Shown {
  fn text(self) -> Text {
    fault = match @curve {
      :bubble => "warmer than the dew curve"
      :dew => "colder than the bubble curve"
    }

    "{@curve} point {@index} ({@point.pressure}, {@point.temperature}) is {fault}"
  }
}

BlendRefusal is Shown {
  fn text(self) -> Text {
    match self {
      :bad_lists(bubble, dew) => (name_faults(:bubble, bubble) + name_faults(:dew, dew)).join("; ")
      :no_shared_range(bubble, dew) => {
        do_touch = bubble.high == dew.low or dew.high == bubble.low
        overlap = if do_touch { "only one pressure" } else { "no pressure" }
        "{name_range(:bubble, bubble)} and {name_range(:dew, dew)} share {overlap}"
      }
      :curves_cross(points) => "the curves cross: " + points.map(point => "{point}").join("; ")
    }
  }
}

// Each fault names its list, so it can be read alone, or in a message that was cut short.
fn name_faults(curve: Curve, refusal: Refusal?) -> List<Text> {
  match refusal {
    none => []
    some(:flawed(flaws)) => phrases_for(flaws).map(phrase => "in the {curve} list, {phrase}")
    some(too_few) => ["in the {curve} list, {too_few}"]
  }
}

fn name_range(curve: Curve, range: PressureRange) -> Text {
  "the {curve} range ({range.low} to {range.high})"
}
