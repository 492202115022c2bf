// Says why a chart can't be shifted.

import ./refusal { Refusal }

pub type ShiftRefusal =
  | offset_not_finite
  // What `Table` says of the shifted points. Its pressures are the sums, before they're rounded.
  | bad_points(Refusal)

ShiftRefusal is Shown {
  fn text(self) -> Text {
    match self {
      :offset_not_finite => "the offset isn't finite"
      :bad_points(refusal) => "after the shift, {refusal}"
    }
  }
}
