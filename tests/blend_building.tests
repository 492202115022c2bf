import saturation { Crossing, Curve, Entry, Point, PressureRange }
import sim
import tasks
import ./helpers/charts { a_bubble, a_dew, blend_a, blend_of, half_at }
import ./helpers/refusals { crossing, crossings_of, message_for, range }

test "each curve has its own size and rounded points" {
  blend = blend_of([(142.0, -5.0), (248.4, 5.0)], [(100.1, -5.0), (150.0, 0.1), (200.0, 5.0)])
  expect blend.size(:bubble) == 2 and blend.size(:dew) == 3
  expect blend.point(:bubble, 1) == Point { pressure: 248.375, temperature: 5.0 }
  expect blend.point(:dew, 0) == Point { pressure: 100.125, temperature: -5.0 }
  expect blend.point(:dew, 1) == Point { pressure: 150.0, temperature: 0.0999755859375 }
}

test "asking for a point that isn't in the curve panics" {
  sim.allow_panics(1)
  blend = blend_a()
  (curve, index) = (each(Curve.all), each(-1, 4))
  expect tasks.isolated(() => blend.point(curve, index)) fails tasks.StopReport {
    reason: :panic,
    ..,
  }
}

test "a refusal gives what's wrong with both lists, bubble first" {
  bubble: List<(F32, F32)> = [(50.0, 20.0)]
  dew: List<(F32, F32)> = [(2015.5, 70.0), (2016.4, 71.0)]
  expect blend_of(bubble, dew) fails :bad_lists(
    some(:too_few_points(1)),
    some(:flawed([:merged(:pressure, Entry { index: 0, .. }, Entry { index: 1, .. })])),
  )

  too_few = "in the bubble list, a table needs at least 2 points, but got 1"
  merged = "in the dew list, the pressures of points 0 and 1 (2015.5 and 2016.4) both round to 2016"
  expect message_for(() => blend_of(bubble, dew)) == "{too_few}; {merged}"
}

test "a sound list isn't blamed for the other" {
  expect blend_of([], a_dew) fails :bad_lists(some(:too_few_points(0)), none)
  expect blend_of(a_bubble, []) fails :bad_lists(none, some(:too_few_points(0)))
  expect message_for(() => blend_of(a_bubble, []))
    == "in the dew list, a table needs at least 2 points, but got 0"
}

test "every flaw in a long message says which list it's in" {
  pairs = List.filled(200, (F32(70_000), F32.nan()))
  var expected = List<Text>()
  for list in ["bubble", "dew"] {
    for (name, value) in [("pressure", "70000"), ("temperature", "NaN")] {
      for i in 0..200 {
        flaw = "the {name} of point {i} ({value}) doesn't fit in half precision"
        expected.push("in the {list} list, {flaw}")
      }
    }
  }

  expect message_for(() => blend_of(pairs, pairs)) == expected.join("; ")
}

test "ranges that share one pressure are refused" {
  low: List<(F32, F32)> = [(50.0, 20.0), (80.0, 40.0)]
  high: List<(F32, F32)> = [(80.0, 50.0), (97.0, 60.0)]
  expect blend_of(low, high) fails :no_shared_range(bubble, dew)
    and bubble == range(50.0, 80.0)
    and dew == range(80.0, 97.0)
  expect message_for(() => blend_of(low, high))
    == "the bubble range (50 to 80) and the dew range (80 to 97) share only one pressure"

  // These cross at that pressure too, but the ranges are judged first.
  expect message_for(() => blend_of(high, low))
    == "the bubble range (80 to 97) and the dew range (50 to 80) share only one pressure"
}

test "ranges that share nothing are refused" {
  expect message_for(() => blend_of([(50.0, 20.0), (80.0, 40.0)], [(81.0, 50.0), (97.0, 60.0)]))
    == "the bubble range (50 to 80) and the dew range (81 to 97) share no pressure"
}

test "the ranges are compared after rounding" {
  bubble: List<(F32, F32)> = [(50.0, 20.0), (80.02, 40.0)]
  expect message_for(() => blend_of(bubble, [(79.98, 50.0), (97.0, 60.0)]))
    == "the bubble range (50 to 80) and the dew range (80 to 97) share only one pressure"
  expect blend_of(bubble, [(79.96, 50.0), (97.0, 60.0)]) succeeds
}

test "lists that were swapped are refused, for each of their points in the shared range" {
  expect crossings_of(a_dew, a_bubble) == [
    crossing(:bubble, 1, 63.0, 40.0),
    crossing(:bubble, 2, 97.0, 60.0),
    crossing(:bubble, 3, 196.0, 100.0),
    crossing(:dew, 0, 50.0, 20.0),
    crossing(:dew, 1, 80.0, 40.0),
    crossing(:dew, 2, 120.0, 60.0),
  ]
}

test "a crossing that rounding makes is refused, with the point as it was supplied" {
  bubble: List<(F32, F32)> = [(2000.0, 0.0), (2400.0, 40.0)]
  expect crossings_of(bubble, [(2000.0, 0.0), (2201.2, 20.15), (2400.0, 40.0)])
    == [crossing(:dew, 1, 2201.2, 20.15)]
}

test "a crossing that rounding removes is accepted" {
  bubble: List<(F32, F32)> = [(2000.0, 0.0), (2400.0, 40.0)]
  expect blend_of(bubble, [(2000.0, 0.0), (2200.9, 20.0), (2400.0, 40.0)]) succeeds
}

test "a point exactly on the other curve is accepted" {
  straight: List<(F32, F32)> = [(2000.0, 0.0), (2400.0, 40.0)]
  touching: List<(F32, F32)> = [(2000.0, 0.0), (2200.0, 20.0), (2400.0, 40.0)]
  expect blend_of(straight, touching) succeeds
  expect blend_of(touching, straight) succeeds
  expect blend_of(a_dew, a_dew) succeeds
}

test "a point that's off the other curve by less than an F64 can tell is judged rightly" {
  // The long line passes under the short one's first point by about 2^-80 of its own height.
  tiny = half_at(1)
  long: List<(F32, F32)> = [(-65_504.0, -65_504.0), (2.0 * tiny, 3.0 * tiny)]
  short: List<(F32, F32)> = [(tiny, 2.0 * tiny), (2.0 * tiny, 3.0 * tiny)]
  expect crossings_of(short, long) == [crossing(:bubble, 0, tiny, 2.0 * tiny)]
  expect blend_of(long, short) succeeds
}

test "a crossing's message says which way each point is wrong" {
  warm = "bubble point 1 (80.01, 50.1) is warmer than the dew curve"
  cold = "dew point 1 (80, 40) is colder than the bubble curve"
  expect message_for(() => blend_of([(50.0, 20.0), (80.01, 50.1)], [(50.0, 30.0), (80.0, 40.0)]))
    == "the curves cross: {warm}; {cold}"
}

test "a long crossing's message names every point" {
  cold = List.filled_by(300, i => (F32(i), F32(i)))
  warm = List.filled_by(300, i => (F32(i), F32(i + 1)))
  expected = List.filled_by(
    300,
    i => "bubble point {i} ({i}, {i + 1}) is warmer than the dew curve",
  ) + List.filled_by(300, i => "dew point {i} ({i}, {i}) is colder than the bubble curve")
  expect message_for(() => blend_of(warm, cold)) == "the curves cross: " + expected.join("; ")
}
