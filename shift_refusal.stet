// Why a chart can't be shifted: the types, and then the wording. The search is a table's or a
// blend's.

part of saturation

pub type ShiftRefusal =
  | offset_not_finite
  // What `Table` says of the shifted points. Its pressures are the sums, before they're rounded.
  | bad_points(Refusal)

pub type BlendShiftRefusal =
  | offset_not_finite
  // What `Blend` says of both curves' shifted points.
  | bad_points(BlendRefusal)

ShiftRefusal is Shown {
  fn text(self) -> Text {
    match self {
      :offset_not_finite => "the offset isn't finite"
      :bad_points(refusal) => "after the shift, {refusal}"
    }
  }
}

BlendShiftRefusal is Shown {
  fn text(self) -> Text {
    match self {
      :offset_not_finite => "{ShiftRefusal.offset_not_finite}"
      :bad_points(refusal) => "after the shift, {refusal}"
    }
  }
}
