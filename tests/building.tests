import saturation { Entry, Flaw, Point, Table }
import sim
import tasks
import ./helpers/charts { every_half, half_at, small_table, table_of, top_rank }
import ./helpers/refusals { at, flaws_of, message_for }

test "entries round to the nearest half, and ties to the even one" {
  chart = table_of([(-50.1, -40.0), (2049.0, 0.1), (2051.0, 70.04)])
  expect chart.size() == 3
  expect chart.point(0) == Point { pressure: -50.09375, temperature: -40.0 }
  expect chart.point(1) == Point { pressure: 2048.0, temperature: 0.0999755859375 }
  expect chart.point(2) == Point { pressure: 2052.0, temperature: 70.0625 }
}

test "a table needs two points" {
  expect Table([]) fails :too_few_points(0)
  expect table_of([(1.0, 1.0)]) fails :too_few_points(1)
  expect table_of([(1.0, 1.0), (2.0, 2.0)]) succeeds
}

test "neighbors that rounding would merge are named" {
  expect flaws_of([(100.0, 0.0), (2048.2, 1.0), (2048.9, 2.0)])
    == [:merged(:pressure, at(1, 2048.2), at(2, 2048.9))]
  expect flaws_of([(1.0, 300.0), (2.0, 300.1)])
    == [:merged(:temperature, at(0, 300.0), at(1, 300.1))]
}

test "neighbors that round to -0 and 0 are merged" {
  expect flaws_of([(-1e-9, 0.0), (1e-9, 1.0)]) == [:merged(:pressure, at(0, -1e-9), at(1, 1e-9))]
}

test "data that repeats or falls isn't blamed on rounding" {
  expect flaws_of([(1.0, 5.0), (1.0, 4.0)]) == [
    :not_rising(:pressure, at(0, 1.0), at(1, 1.0)),
    :not_rising(:temperature, at(0, 5.0), at(1, 4.0)),
  ]
}

test "a value has to round to a finite half" {
  expect flaws_of([(-65_519.0, 0.0), (65_519.0, 1.0)]).is_empty()
  expect flaws_of([(-65_520.0, 0.0), (65_520.0, F32.infinity())]) == [
    :does_not_fit(:pressure, at(0, -65_520.0)),
    :does_not_fit(:pressure, at(1, 65_520.0)),
    :does_not_fit(:temperature, at(1, F32.infinity())),
  ]
}

test "a NaN is named, and its neighbors aren't" {
  expect flaws_of([(1.0, 1.0), (F32.nan(), 2.0), (3.0, 3.0)])
    is [:does_not_fit(:pressure, Entry { index: 1, .. })]
}

test "a value that's too large is named, and the fall after it isn't" {
  expect flaws_of([(1.0, 1.0), (70_000.0, 2.0), (3.0, 3.0)])
    == [:does_not_fit(:pressure, at(1, 70_000.0))]
}

test "a refusal's message names each offending point" {
  expect message_for(() => table_of([(1.0, 1.0)])) == "a table needs at least 2 points, but got 1"
  expect message_for(() => table_of([(1.0, 1.0), (101_325.0, 2.0)]))
    == "the pressure of point 1 (101325) doesn't fit in half precision"

  merged = "the pressures of points 0 and 1 (2048.2 and 2048.9) both round to 2048"
  falling = "the temperatures of points 0 and 1 (5 and 4) don't rise"
  expect message_for(() => table_of([(2048.2, 5.0), (2048.9, 4.0)])) == "{merged}; {falling}"
}

test "a single point is only too few, even if it doesn't fit" {
  expect table_of([(F32.nan(), F32.infinity())]) fails :too_few_points(1)
  expect message_for(() => table_of([(F32.nan(), F32.infinity())]))
    == "a table needs at least 2 points, but got 1"
  expect message_for(() => table_of([(1.0, 0.0), (2.0, F32.infinity())]))
    == "the temperature of point 1 (Infinity) doesn't fit in half precision"
}

test "a long refusal's message has every flaw, of every kind and in both quantities" {
  block: List<F32> = [2048.25, 2048.75, 5.0, 70_000.0]
  values = List.filled_by(400, i => block[i % 4])

  var expected = List<Text>()
  for name in ["pressure", "temperature"] {
    for i in 0..400 by 4 {
      expected.extend([
        "the {name}s of points {i} and {i + 1} (2048.25 and 2048.75) both round to 2048",
        "the {name}s of points {i + 1} and {i + 2} (2048.75 and 5) don't rise",
        "the {name} of point {i + 3} (70000) doesn't fit in half precision",
      ])
    }
  }

  expect message_for(() => table_of(values.map(value => (value, value)))) == expected.join("; ")
}

test "the largest table keeps every half exactly" {
  points = every_half()
  chart = Table(points)
  expect chart.size() == 63_487
  for index, point in points { expect chart.point(index) == point }
}

test "a value just short of halfway to the next half is merged, and one just past it isn't" {
  for rank in -top_rank..top_rank {
    (low, high) = (half_at(rank), half_at(rank + 1))
    halfway = (low + high) / 2.0
    (short, past) = (halfway.nextafter(low), halfway.nextafter(high))
    expect flaws_of([(low, 0.0), (short, 1.0)]) == [:merged(:pressure, at(0, low), at(1, short))]
    expect flaws_of([(low, 0.0), (past, 1.0)]).is_empty()
  }
}

// A caller's slip mustn't be answered with some other point.
test "asking for a point that isn't in the table panics" {
  sim.allow_panics(1)
  chart = small_table()
  index = each(-1, chart.size(), Int.min_value(), Int.max_value())
  expect tasks.isolated(() => chart.point(index)) fails tasks.StopReport { reason: :panic, .. }
}
