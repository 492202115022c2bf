# saturation
Pressure–temperature tables for a refrigerant, in half precision, with superheat and subcooling. You supply the refrigerant's data points. A table takes four bytes a point, and answers in both directions by following a straight line between neighboring points. For a refrigerant with glide, such as R-407C, use a [blend](#blends). Either can be [corrected for altitude](#correcting-for-altitude).

Add it to a program with `stet add PATH_TO_THIS_FOLDER hvac/saturation`.

```stet
import hvac/saturation { Point, Table }

fn main() {
  // R-134a, as gauge pressure in kPa and °C. This fails if the points can't make a table.
  r134a = Table([
    Point { pressure: 142.0, temperature: -5.0 },
    Point { pressure: 191.5, temperature: 0.0 },
    Point { pressure: 248.4, temperature: 5.0 },
  ])

  // The gauge reads 200 kPa, and the suction line is at 8 °C.
  match r134a.superheat(200.0, 8.0) {
    :in_range(degrees) => Console.print("superheat {degrees.to_fixed(1)} K")  // superheat 7.3 K
    :below_range | :above_range => Console.print("the pressure is outside the table")
    :not_a_number => Console.print("check the sensors")
  }
}
```

| Call | What it gives |
|-|-|
| `Table(points)` | A table of two or more points, which go from coldest to hottest |
| `temperature_at(pressure)` | The saturation temperature |
| `pressure_at(temperature)` | The saturation pressure |
| `superheat(pressure, line_temperature)` | The line temperature less the saturation temperature, which may be negative |
| `subcooling(pressure, line_temperature)` | The saturation temperature less the line temperature, which may be negative |
| `size()`, `point(index)` | The points after rounding. An index that isn't in the table panics |
| `shifted(offset)` | A new table, with the offset added to each pressure |

Numbers are F32. The four lookups return an `Answer`, whose case is the range flag, and which has a value only if it's `:in_range`. Match it as above, or call `is_in_range()` or `value()`. For superheat and subcooling, the flag is about the pressure, and the line may be at any finite temperature.

`Table` fails with `:too_few_points(count)` or `:flawed(flaws)`. The flaws name each value that doesn't fit in half precision, and each pair of neighbors that don't rise or that round to the same number. Points count from 0, and a refusal prints like this:

    the pressures of points 0 and 1 (2015.5 and 2016.4) both round to 2016

Where two or more pairs in a row don't rise in the same quantity, as in a chart that's given hottest first, the message gives them as one phrase. So does a blend's or a shift's. A sound pair, or a flaw of another kind, ends the run, and the refusal itself still holds each pair.

    the pressures of points 0 to 22 (2000 to 240) never rise

Other flaws can still make a long message, and a log line stops at about 1,000 bytes. So does the error from a `main` that fails, as the one above would. To see every flaw, catch the refusal and pass `"{refusal}"` to `Console.print`, as the demo does.

demo/main.stet is a fuller program, which makes its table a constant, as firmware would. Build it with `stet build demo/main.stet -o tmp/demo`. bench/main.stet times the calls. On one x86-64 machine a lookup took 17 ns with 24 points, and 54 ns with 63,487, the most that half precision allows.

## Blends
A blend starts to boil at its bubble point, and finishes at its dew point, which is warmer. A `Blend` holds both curves, at four bytes a point, and always takes superheat from the dew curve and subcooling from the bubble curve.

```stet
import hvac/saturation { Blend, Point }

fn main() {
  // A made-up chart, in psig and °F. This fails if the two lists are swapped.
  blend = Blend(
    bubble_points: [
      Point { pressure: 50.0, temperature: 20.0 },
      Point { pressure: 80.0, temperature: 40.0 },
      Point { pressure: 120.0, temperature: 60.0 },
      Point { pressure: 225.0, temperature: 100.0 },
    ],
    dew_points: [
      Point { pressure: 38.0, temperature: 20.0 },
      Point { pressure: 63.0, temperature: 40.0 },
      Point { pressure: 97.0, temperature: 60.0 },
      Point { pressure: 196.0, temperature: 100.0 },
    ],
  )

  // The gauge reads 63 psig, and the suction line is at 50 °F.
  match blend.superheat(63.0, 50.0) {
    :in_range(degrees) => Console.print("superheat {degrees.to_fixed(1)} °F")  // superheat 10.0 °F
    :below_range | :above_range => Console.print("the pressure is outside the dew curve")
    :not_a_number => Console.print("check the sensors")
  }

  match blend.state(63.0, 50.0) {
    :in_range(state) => Console.print("the line holds {state}")  // the line holds vapor
    :below_range | :above_range => Console.print("the pressure is outside the shared range")
    :not_a_number => Console.print("check the sensors")
  }

  // The coil should average 40 °F.
  match blend.pressure_at_mean(40.0) {
    :in_range(psig) => Console.print("set {psig.to_fixed(1)} psig")  // set 72.0 psig
    :below_range | :above_range | :not_a_number => Console.print("the chart has no such mean")
  }
}
```

A `curve` is `:bubble` or `:dew`. The *shared range* is the pressures that both curves cover, ends included.

| Call | What it gives | Its range |
|-|-|-|
| `Blend(bubble_points, dew_points)` | A blend. The lists needn't have the same length, pressures or temperatures, and a pure refrigerant can use one list for both | |
| `temperature_at(curve, pressure)` | The bubble or dew temperature | That curve's |
| `pressure_at(curve, temperature)` | The bubble or dew pressure | That curve's |
| `superheat(pressure, line_temperature)` | The line temperature less the dew temperature | The dew curve's |
| `subcooling(pressure, line_temperature)` | The bubble temperature less the line temperature | The bubble curve's |
| `glide_at(pressure)` | The dew temperature less the bubble temperature | Shared |
| `mean_temperature_at(pressure)` | The temperature halfway between the two | Shared |
| `pressure_at_mean(mean)` | The pressure that gives that mean temperature | Between the means at the shared range's ends |
| `state(pressure, line_temperature)` | `:vapor` if superheat is positive, `:liquid` if subcooling is, and otherwise `:saturated` | Shared |
| `size(curve)`, `point(curve, index)` | That curve's points after rounding. An index that isn't in it panics | |
| `shifted(offset)` | A new blend, with the offset added to each pressure of both curves | |

`state` returns a `StateAnswer`, which is an `Answer` with a state in place of the number. A line temperature that isn't finite gives `:not_a_number`, as it does for a table.

`Blend` fails with the first of these that applies, and its refusal prints in plain words too.
1. `:bad_lists(bubble, dew)`, if either list can't make a table. Each is the refusal that `Table` would give, or none for a sound list.
2. `:no_shared_range(bubble, dew)`, with both rounded ranges of pressure, if they share one pressure or none.
3. `:curves_cross(crossings)`, if the dew curve is anywhere colder than the bubble curve. That's judged exactly, on the rounded points and the straight lines between them, and the curves may touch. Each crossing gives a point's `curve` and `index`, and the `point` as you supplied it.

**A round trip through the mean** stays in range. From a pressure, it ends within 1/1,000 of the widest step of pressure that either curve has at the trip's start or end. From a mean, it ends within 1/1,000 of the tallest step of temperature that either curve has at the pressure that was found. A realistic chart does far better: on the one above, both come back within 0.0001.

A blend works out each line in whole numbers and rounds at the end, so that curves which touch never change places. So its answer can differ in the last digits from that of a table with the same points. It's also slower: with 24 points in each list, a lookup took 45 ns on the machine above, and `pressure_at_mean` took 0.8 µs. With 63,487 they took 130 ns and 6 µs.

## Correcting for altitude
Charts are printed for sea level. Higher up the air presses less, so a gauge reads higher at the same saturation temperature. `shifted(offset)` gives a new table or blend for the site, and leaves the original as it was.

**Above sea level the offset is positive.** It's the air's pressure at sea level less that at the site, in the chart's own unit, and your tool works it out. A mile up, it's about 2.6 psi. A negative offset is for a site below sea level, or turns absolute pressures into gauge pressures.

```stet
import hvac/saturation { Point, Table }

fn main() {
  // A chart for sea level, in psig and °F.
  sea_level = Table([
    Point { pressure: 6.5, temperature: 0.0 },
    Point { pressure: 18.4, temperature: 20.0 },
    Point { pressure: 35.0, temperature: 40.0 },
    Point { pressure: 57.4, temperature: 60.0 },
  ])

  // The job is a mile up. A shift can be refused, and the next example shows what to do then.
  site = sea_level.shifted(2.6) catch refusal {
    Console.print("can't correct for altitude: {refusal}")
    return
  }

  // The gauge reads 35 psig, and the suction line is at 50 °F. At sea level that would be 10 °F.
  match site.superheat(35.0, 50.0) {
    :in_range(degrees) => Console.print("superheat {degrees.to_fixed(1)} °F")  // superheat 13.1 °F
    :below_range | :above_range => Console.print("the pressure is outside the table")
    :not_a_number => Console.print("check the sensors")
  }
}
```

Each new pressure is the held one plus the offset, summed as an F32 and then rounded to half precision. The temperatures stay the same. The result is an ordinary table or blend, whose ranges have moved with its points. It can be shifted again, but each shift rounds again, so start from the built-in chart at each new site. A shift allocates, so keep it out of a meter's loop.

A table fails with a `ShiftRefusal`, and a blend with a `BlendShiftRefusal`. Both have two cases, and print in plain words.
1. `:offset_not_finite`, for an infinity or a NaN.
2. `:bad_points(refusal)`, with what `Table` or `Blend` says of the shifted points. So it names each pressure that no longer fits in half precision, by its index and for a blend by its curve. A point's pressure is given as the sum, before rounding.

**Even a small offset can be refused,** since rounding moves each sum a little differently. Very close neighbors can merge, as 1023 and 1023.5 do when shifted by 2.6. A blend's curves can cross where they touched or nearly did, and a very narrow shared range can shrink to one pressure. Giving both lists the same pressures avoids those last two.

**If a shift is refused, keep the original chart.** Subtract the offset from each gauge reading before you pass it in, and add the offset to each pressure that you look up, with `pressure_at` or `pressure_at_mean`. Temperatures need no correction. This works for a table or a blend, and for any finite offset, since no point is rounded again.

```stet
import hvac/saturation { Blend, Point }

fn main() {
  // A chart for sea level, in psig and °F. Its curves touch, and a shift by 2.6 would cross them.
  sea_level = Blend(
    bubble_points: [
      Point { pressure: 50.0, temperature: 20.0 },
      Point { pressure: 80.0, temperature: 40.0 },
      Point { pressure: 120.0, temperature: 60.0 },
    ],
    dew_points: [
      Point { pressure: 50.0, temperature: 20.0 },
      Point { pressure: 65.0, temperature: 30.0 },
      Point { pressure: 80.0, temperature: 40.0 },
      Point { pressure: 120.0, temperature: 60.0 },
    ],
  )

  offset: F32 = 2.6

  // The gauge reads 82.6 psig, and the suction line is at 50 °F.
  match sea_level.superheat(82.6 - offset, 50.0) {
    :in_range(degrees) => Console.print("superheat {degrees.to_fixed(1)} °F")  // superheat 10.0 °F
    :below_range | :above_range => Console.print("the pressure is outside the dew curve")
    :not_a_number => Console.print("check the sensors")
  }

  // The coil should average 40 °F.
  match sea_level.pressure_at_mean(40.0) {
    :in_range(psig) => Console.print("set {(psig + offset).to_fixed(1)} psig")  // set 82.6 psig
    :below_range | :above_range | :not_a_number => Console.print("the chart has no such mean")
  }
}
```

## Calling it from another language
Write a small wrapper in Stet, with an `export fn` for each call that your tool needs, and release it with `stet release --lib`. An export can return any answer and fail with any refusal, and the host gets all that it holds. Keep a `Table` or a `Blend` in a private field of a type of your own, which the host gets as a handle. test/wrapper.sh has a whole wrapper, and reads it from Python.

## Choosing the points
- **Use the gauge's own units.** Nothing is converted, so subtract the air's pressure from absolute data first, or shift the built chart, which rounds it twice. A vacuum is negative.
- **Prefer kPa, bar or psi, and °C or °F.** Half precision keeps about three digits, and stops at 65,504, so pascals don't fit. Near room temperature it rounds kelvins by up to 0.125, and °C by less than 0.01.
- **The range is that of the rounded points,** so an end point's own value can fall just outside it. In the example above, 248.4 is held as 248.375, so a reading of 248.4 is `:above_range`. Supply a point beyond each end of the range that you need. `point(0)` and `point(size() - 1)` are the exact ends.
- **Between points, superheat reads high and subcooling reads low,** because a real curve bends away from the straight line. For the demo's R-134a, a point every 10 °C is off by up to 0.6 °C. Halving the spacing cuts that to about a quarter.
- **Curves that nearly touch can cross once they're rounded,** and the blend is then refused. Giving both lists the same pressures avoids that.

## What's proved
These hold for every table and every F32 input, with rounding taken into account. A table's points are the rounded ones that `point()` gives, and not the ones that you supplied.
- A table rises strictly in both pressure and temperature, and holds your points as std's `half` rounds them. A value between -65,504 and 65,504 moves by at most 1/2,000 of itself, plus 3e-8.
- Data is accepted exactly when it has two or more points, which fit and rise strictly after rounding.
- A refusal gives the true count of too few points, or else names every value that doesn't fit, and every pair of neighbors that fit but don't rise after rounding, with the values as you supplied them. Each flaw is true and is given once, in the order of the points, with those in the pressures first.
- Building a table always finishes, and never panics.
- A lookup has a value exactly when its input is between the table's ends, and otherwise says rightly whether it was below, above or a NaN. The value is exact at a point, and stays between the neighboring points elsewhere.
- A value is near the straight line between those points: it's as far along its step as the input is along its own, to within 1/8,000 of the step.
- A higher pressure never gives a lower temperature, nor a higher temperature a lower pressure.
- A round trip, starting from either a pressure or a temperature, stays in range and ends in the step where it began, within 1/4,000 of that step from its start.
- For a finite line temperature, superheat and subcooling are the differences given above, and pass on the pressure's flag. They never overflow, and are never -0. Any other line temperature gives `:not_a_number`.
- Take any point of the table. A line at that pressure or above, and no warmer than the point, never shows positive superheat. A line at that pressure or below, and no colder, never shows positive subcooling.
- `is_in_range()` is true, and `value()` gives the answer's number, exactly when the answer is `:in_range`.
- The four lookups, `is_in_range()`, `value()`, `size()` and `point()` always finish, and never allocate, free or panic, as long as `point()` is given an index that's in the table.

These hold for every blend and every F32 input.
- Two lists are accepted exactly when each makes a table, their ranges share more than one pressure, and no point is on the wrong side of the other curve. The blend then holds those two tables' points. Building one always finishes, and never panics.
- A refusal is for the first of those that fails. It gives what `Table` says of each list, or both true ranges, or else every point on the wrong side and no other, once each, as you supplied them, in order and bubble first.
- Each curve keeps the rules above for lookups and round trips, with the same limits. So do superheat, on the dew curve, and subcooling, on the bubble curve.
- At no pressure is the dew temperature below the bubble temperature, and no line shows both positive superheat and positive subcooling.
- Glide, mean and state have a value exactly when the pressure is in the shared range, and for a state the line temperature is finite. Otherwise they say rightly why not.
- Glide is the dew temperature less the bubble temperature, and is never negative or -0. The mean lies between the two, and is halfway but for the rounding of an F32.
- The state is vapor exactly when superheat is positive, and liquid exactly when subcooling is.
- `pressure_at_mean` has a value exactly when the mean is between those at the shared range's ends, and otherwise says rightly why not. The value is in the right step of each curve.
- A higher pressure never gives a lower mean, nor a higher mean a lower pressure, and a round trip from either side stays in range. How near it ends is only tested, and so is how closely `pressure_at_mean` hits the wanted mean.
- A blend's lookups, `size()` and `point()`, and a `StateAnswer`'s `is_in_range()` and `value()`, always finish, and never allocate, free or panic, as long as `point()` is given an index that's in the curve. `shifted` does allocate.

These hold for every shift of a table or a blend, by any F32.
- The result has as many points as the original, with exactly the same temperatures.
- Each new pressure is the held one plus the offset, summed as an F32 and then rounded like a value that you supply. A blend's curves get the same offset.
- The result is an ordinary table or blend, so it rises strictly, its curves never cross, and its lookups keep the rules above.
- An offset is refused as not finite exactly when it isn't finite. Any other offset gets just what `Table` or `Blend` makes of the shifted points, whether that's a chart or a refusal.
- A shift always finishes, and never panics. It only reads the original, which the compiler checks.

**Your own proofs can cite every law** in laws.stet, blend_laws.stet and shift_laws.stet, with the same limits, as in `proof saturation.pressure_comes_back_near(chart, 0, start)`. test/error_limits.sh has a whole program. Your prover goes over the law's proof again, which can take a minute the first time. A few laws use a private term, such as `fraction_of`, and slow/every_law.sh shows how to spell those out.

## Where the proofs stop
- They assume std's claims, including those about `half`, and that memory doesn't run out while a table or a blend is built or shifted.
- The limits on error are measured from the rounded points and the straight lines between them, and in F32 arithmetic. So a line that's really saturated can show a little superheat or subcooling, even at a point that you supplied: the demo's last one shows 0.01 °C of superheat.
- The limit of 1/2,000 is for one rounding. Each shift rounds again, and nothing limits how far that takes a chart from the points that you supplied. Twenty-six shifts by 0.1 leave a pressure of 300 at 300, while one shift by 2.6 takes it to 302.5.
- Swapped lists are caught because their curves cross. Two lists whose curves are the same line wherever they overlap are accepted either way round.
- Nothing checks that your points are a real refrigerant's, or that a line temperature is believable. A broken probe that reads -1,000 °C still gives `:in_range`.
- That a call never allocates or frees is checked by the compiler in this package's own native build. To have it checked in your program, put `claim never allocates` and `claim never frees` on your loop. A JavaScript build doesn't check them.
- A blend's arithmetic keeps run-time guards, which are proved never to fail. Your loop can `claim never panics`, as the one in test/firmware.sh does. But Stet rejects a blend's calls under `must not panic`, which a table's calls pass.
- The index given to `point()` is checked at run time, unless the compiler proves it in your code.

## What's only tested
- That rounding picks the nearest half, which is tried on both sides of every halfway point.
- How a refusal is worded, and that its whole message names every offending point, by itself or within a run, and no other.
- That `point()` panics on an index that isn't in the table or the curve.
- That a table takes four bytes a point, plus at most 256 whatever its size. Building one needs eight more a point, until it returns. A blend is the same, with at most 512. A shifted one is the same size, and shifting needs sixteen more a point, until it returns.
- How near a round trip through a blend's mean ends.
- That a value from a table or a blend's curve is within a millionth of the exact straight line, measured against the larger of its step's ends. On a wide step that's much closer than what's proved, and so is a round trip. On the demo's R-134a, one comes back within 0.001 kPa or 0.0001 °C.
- How close a coarse table comes to the demo's figures for R-134a, which way it errs, and how that improves with closer points.
- That a wrapper can pass on every answer and refusal. One is built for C, JavaScript, Wasm, Python, Rust, Swift and Kotlin, and one is released and called from Python.
- That an importer can cite the laws. test/error_limits.sh tries the six that limit a lookup's error, and slow/every_law.sh tries them all.
- The four examples and the table's first refusal above, which test/readme.sh builds and runs as a user would.
