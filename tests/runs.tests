// A refusal's message gives pairs in a row that don't rise as one phrase.

import saturation { Blend, Point, Table }
import ./helpers/charts { every_half, points_of, table_of }
import ./helpers/refusals { message_for }

// The temperatures are sound, and count from 0.
fn with_pressures(pressures: [F32]) -> List<Point> {
  List.filled_by(pressures.size, i => Point { pressure: pressures[i], temperature: F32(i) })
}

fn hottest_first() -> List<Point> {
  List.filled_by(23, i => Point { pressure: F32(2000 - 80 * i), temperature: F32(60 - 5 * i) })
}

const falling_pressures = "the pressures of points 0 to 22 (2000 to 240) never rise"
const falling_temperatures = "the temperatures of points 0 to 22 (60 to -50) never rise"

test "a chart given hottest first gets two phrases, and its refusal holds each pair" {
  expect Table(hottest_first()) fails :flawed(flaws) and flaws.size == 44
  expect message_for(() => Table(hottest_first())) == "{falling_pressures}; {falling_temperatures}"
}

test "a blend given hottest first gets two phrases for each list" {
  phrases = [
    "in the bubble list, {falling_pressures}",
    "in the bubble list, {falling_temperatures}",
    "in the dew list, {falling_pressures}",
    "in the dew list, {falling_temperatures}",
  ]

  expect message_for(() => Blend(hottest_first(), hottest_first())) == phrases.join("; ")
}

test "a blend's message can give a run in one list, and too few points in the other" {
  run = "in the bubble list, the pressures of points 0 to 2 (3 to 1) never rise"
  too_few = "in the dew list, a table needs at least 2 points, but got 1"
  expect message_for(() => Blend(with_pressures([3.0, 2.0, 1.0]), with_pressures([1.0])))
    == "{run}; {too_few}"
}

test "the largest chart given hottest first gets two phrases too" {
  run = "of points 0 to 63486 (65504 to -65504) never rise"
  expect message_for(() => Table(every_half().reversed()))
    == "the pressures {run}; the temperatures {run}"
}

test "a sound pair ends a run, and a lone pair is no run" {
  run = "the pressures of points 1 to 4 (20 to 12) never rise"
  pair = "the pressures of points 5 and 6 (30 and 29) don't rise"
  expect message_for(() => Table(with_pressures([10.0, 20.0, 20.0, 15.0, 12.0, 30.0, 29.0])))
    == "{run}; {pair}"
}

test "a value that doesn't fit ends a run" {
  run = "the pressures of points 0 to 2 (40 to 20) never rise"
  misfit = "the pressure of point 3 (NaN) doesn't fit in half precision"
  pair = "the pressures of points 4 and 5 (15 and 10) don't rise"
  expect message_for(() => Table(with_pressures([40.0, 30.0, 20.0, F32.nan(), 15.0, 10.0])))
    == "{run}; {misfit}; {pair}"
}

test "merged pairs end a run, and make none of their own" {
  phrases = [
    "the pressures of points 0 to 2 (3000.1 to 2048.2) never rise",
    "the pressures of points 2 and 3 (2048.2 and 2048.4) both round to 2048",
    "the pressures of points 3 and 4 (2048.4 and 2048.6) both round to 2048",
    "the pressures of points 4 to 6 (2048.6 to 1) never rise",
  ]

  points = with_pressures([3000.1, 2500.0, 2048.2, 2048.4, 2048.6, 2.0, 1.0])
  expect message_for(() => Table(points)) == phrases.join("; ")
}

test "pairs that fall make a run, even if they round to one number" {
  expect message_for(() => Table(with_pressures([2048.9, 2048.6, 2048.2])))
    == "the pressures of points 0 to 2 (2048.9 to 2048.2) never rise"
}

test "a run of pressures doesn't go on into the temperatures" {
  pressures = "the pressures of points 0 and 1 (2 and 1) don't rise"
  temperatures = "the temperatures of points 1 and 2 (5 and 4) don't rise"
  expect message_for(() => table_of([(2.0, 0.0), (1.0, 5.0), (3.0, 4.0)]))
    == "{pressures}; {temperatures}"
}

test "a flaw in the temperatures doesn't end a run of pressures" {
  run = "the pressures of points 0 to 2 (3 to 1) never rise"
  misfit = "the temperature of point 1 (NaN) doesn't fit in half precision"
  expect message_for(() => table_of([(3.0, 0.0), (2.0, F32.nan()), (1.0, 2.0)]))
    == "{run}; {misfit}"
}

test "a shift's refusal gives a run as one phrase" {
  points = points_of([(0.0001, 0.0), (0.0002, 10.0), (0.0003, 20.0), (0.0004, 30.0)])
  (chart, blend) = (Table(points), Blend(points, points))
  run = "the pressures of points 0 to 3 (60000 to 60000) never rise"
  expect chart.shifted(60_000.0) fails refusal and "{refusal}" == "after the shift, {run}"
  expect blend.shifted(60_000.0) fails refusal
    and "{refusal}" == "after the shift, in the bubble list, {run}; in the dew list, {run}"
}
