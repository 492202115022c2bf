// Compares the messages for drawn charts with the slow model.

import random
import saturation { Blend, Point, Table }
import ./generators/columns { PointCount, wandering_points }
import ./helpers/charts { half_at }
import ./models/message { as_blend, expect_message_like_model }

test "a table's or a blend's message names just the offending points, with each run as one phrase" (
  seed: Int,
  size: PointCount,
) {
  var rng = random.new(seed)
  bubble = wandering_points(edit rng, size)
  dew = wandering_points(edit rng, size)

  // A list that's accepted is checked too, as a message that names nothing.
  var message = ""
  _ = Table(bubble) catch refusal { message = "{refusal}" }
  expect_message_like_model(message, [("", bubble)])

  message = ""
  _ = Blend(bubble, dew) catch refusal {
    if refusal is :bad_lists(_, _) { message = "{refusal}" }
  }

  expect_message_like_model(message, as_blend(bubble, dew))
}

test "a shift's message does too" (seed: Int, size: PointCount) {
  // Small pressures vanish in the sum, larger ones merge, and the largest don't fit.
  var rng = random.new(seed), rank = 0
  points = List.filled_by(size, i => {
    rank += 1 + rng.below(31_000 / size)
    Point { pressure: half_at(rank), temperature: F32(i) }
  })

  offset: F32 = each(60_000.0, 65_500.0)
  sums = points.map(point => Point { ..point, pressure: point.pressure + offset })
  (chart, blend) = (Table(points), Blend(points, points))

  var message = ""
  _ = chart.shifted(offset) catch refusal { message = "{refusal}" }
  expect_message_like_model(message.trim_prefix("after the shift, "), [("", sums)])

  message = ""
  _ = blend.shifted(offset) catch refusal { message = "{refusal}" }
  expect_message_like_model(message.trim_prefix("after the shift, "), as_blend(sums, sums))
}
