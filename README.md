# saturation
This package turns a refrigerant's gauge pressure into its saturation temperature and back, and works out superheat and subcooling. It's for HVAC service tools and handheld meters. You supply the refrigerant's data points, and it rounds them to half precision, so that each takes four bytes. It answers by following a straight line between neighboring points, and flags any input that's outside them.

A `Table` holds one curve, for a pure refrigerant. A [`Blend`](#blends) holds a bubble curve and a dew curve, for a refrigerant with glide, such as R-407C. Either kind of chart can be shifted to [correct for altitude](#correcting-for-altitude).

## Reading superheat
Add the package to your program with `stet add PATH_TO_THIS_FOLDER hvac/saturation`. Then put this in src/main.stet, and run it with `stet run src/main.stet`. It prints `superheat 7.3 K`.

```stet
import hvac/saturation { Point, Table }

fn main() {
  // R-134a, as gauge pressure in kPa and °C. This fails if the points can't make a table.
  r134a = Table([
    Point { pressure: 142.0, temperature: -5.0 },
    Point { pressure: 191.5, temperature: 0.0 },
    Point { pressure: 248.4, temperature: 5.0 },
  ])

  // The gauge reads 200 kPa, and the suction line is at 8 °C.
  match r134a.superheat(200.0, 8.0) {
    :in_range(degrees) => Console.print("superheat {degrees.to_fixed(1)} K")  // superheat 7.3 K
    :below_range | :above_range => Console.print("the pressure is outside the table")
    :not_a_number => Console.print("check the sensors")
  }
}
```

Before you build a real tool, read [Choosing the points](#choosing-the-points) and [Where the proofs stop](#where-the-proofs-stop).

## What's proved
These hold for every chart and every F32 input, with rounding taken into account. A *curve* is a table or either curve of a blend, its points are the rounded ones, and a *step* runs from one point to the next. A *reading* is any call that returns an answer with a range flag.

- **Every curve rises strictly** in both pressure and temperature. It holds your points as std's `half` rounds them, which moves a value between -65,504 and 65,504 by at most 1/2,000 of itself, plus 3e-8.
- **Data is refused only for the reasons given below,** and always for the first that applies. The refusal is true, and names every offending point and no other. It gives each flaw or crossing once, in order, with the values that you supplied.
- **Nothing is extrapolated.** A reading has a value exactly when its input is in range and any line temperature is finite. Otherwise it says rightly why not, and `is_in_range()` and `value()` agree with it.
- **A lookup follows the curve.** It's exact at a point. Elsewhere it stays inside its step, and is as far along it as the input is, to within 1/8,000 of the step. A higher input never gives a lower answer.
- **A round trip on a curve comes back** from either side. It ends in the step where it began, within 1/4,000 of that step from its start.
- **Superheat and subcooling are the differences given below,** and never overflow or give -0. A line that's no warmer than a point, at that point's pressure or above, never shows positive superheat. A line that's no colder, at that pressure or below, never shows positive subcooling.
- **A blend's dew temperature is never below its bubble temperature,** so no line shows both positive superheat and positive subcooling. Glide and state are as given below, and glide is never negative or -0. The mean lies between the two temperatures, and is halfway but for the rounding of an F32.
- **A blend's mean keeps its order.** A higher pressure never gives a lower mean, nor a higher mean a lower pressure. The pressure for a mean is in the right step of each curve, and a round trip from either side stays in range.
- **A shift moves only the pressures,** each by the offset as described below. It keeps every point, with exactly the same temperature. For a finite offset, it gives just the chart or the refusal that building from the shifted points would, so all of these rules hold afterward. The compiler checks that it only reads the original.
- **Reading is safe in a meter's loop.** Every reading, along with `size`, `point`, `is_in_range` and `value`, always finishes, and never allocates, frees or panics, as long as `point` is given an index that's in the curve. Building and shifting do allocate, but they too always finish, and never panic.

## What's only tested
- Rounding picks the nearest half. That's tried on both sides of every halfway point.
- A refusal's message is worded as shown, and names every offending point, by itself or within a run, and no other.
- `point` panics on an index that isn't in the curve.
- A chart takes four bytes a point, plus at most 256 for a table or 512 for a blend, whether or not it was shifted. Until it returns, building needs eight more a point, and shifting needs sixteen.
- A lookup is within a millionth of the exact straight line, measured against the larger of its step's ends. On a wide step that's much closer than what's proved, and so is a round trip. On the demo's R-134a, one comes back within 0.001 kPa or 0.0001 °C.
- A round trip through a blend's mean ends near its start. From a pressure, it's within 1/1,000 of the widest step of pressure that either curve has at the trip's start or end. From a mean, it's within 1/1,000 of the tallest step of temperature that either curve has at the pressure that was found. On the chart under [Blends](#blends), both come back within 0.0001.
- A coarse table of R-134a errs as [Choosing the points](#choosing-the-points) says.
- A wrapper can pass on every answer and refusal. One is built for C, JavaScript, Wasm, Python, Rust, Swift and Kotlin, and one is released and called from Python.
- An importer can cite the laws. test/error_limits.sh tries the six that limit a lookup's error, and slow/every_law.sh tries them all.
- The examples on this page, and its first refusal, print just what it shows. test/readme.sh builds and runs them as a user would.

## Tables
| Call | What it gives |
|-|-|
| `Table(points)` | A table of two or more points, which go from coldest to hottest |
| `temperature_at(pressure)` | The saturation temperature |
| `pressure_at(temperature)` | The saturation pressure |
| `superheat(pressure, line_temperature)` | The line temperature less the saturation temperature, which may be negative |
| `subcooling(pressure, line_temperature)` | The saturation temperature less the line temperature, which may be negative |
| `size()`, `point(index)` | The points after rounding, counting from 0 |
| `shifted(offset)` | A new table, with the offset added to each pressure |

Numbers are F32. The four lookups return an `Answer`, which has a value only if it's `:in_range`. Match it as the first example does, or call `is_in_range()` or `value()`. For superheat and subcooling, the range is that of the pressure, and the line may be at any finite temperature. A NaN, or a line temperature that isn't finite, gives `:not_a_number`.

`Table` fails with `:too_few_points(count)`, or else with `:flawed(flaws)`. A flaw is a value that doesn't fit in half precision, or a pair of neighbors that fit but don't rise once they're rounded. The flaws in the pressures come first, and a refusal prints like this:

    the pressures of points 0 and 1 (2015.5 and 2016.4) both round to 2016

Where two or more pairs in a row don't rise in the same quantity, as in a chart that's given hottest first, any refusal's message gives that run as one phrase. A sound pair, or a flaw of another kind, ends the run, and the refusal itself still holds each pair.

    the pressures of points 0 to 22 (2000 to 240) never rise

Other flaws can still make a long message. A log line stops at about 1,000 bytes, and so does the error from a `main` that fails. To see every flaw, catch the refusal and pass `"{refusal}"` to `Console.print`.

demo/main.stet does that, and makes its table a constant, as firmware would. Build it with `stet build demo/main.stet -o tmp/demo`.

## Blends
A blend starts to boil at its bubble point, and finishes at its dew point, which is warmer. A `Blend` always takes superheat from the dew curve, and subcooling from the bubble curve.

```stet
import hvac/saturation { Blend, Point }

fn main() {
  // A made-up chart, in psig and °F. This fails if the two lists are swapped.
  blend = Blend(
    bubble_points: [
      Point { pressure: 50.0, temperature: 20.0 },
      Point { pressure: 80.0, temperature: 40.0 },
      Point { pressure: 120.0, temperature: 60.0 },
      Point { pressure: 225.0, temperature: 100.0 },
    ],
    dew_points: [
      Point { pressure: 38.0, temperature: 20.0 },
      Point { pressure: 63.0, temperature: 40.0 },
      Point { pressure: 97.0, temperature: 60.0 },
      Point { pressure: 196.0, temperature: 100.0 },
    ],
  )

  // The gauge reads 63 psig, and the suction line is at 50 °F.
  match blend.superheat(63.0, 50.0) {
    :in_range(degrees) => Console.print("superheat {degrees.to_fixed(1)} °F")  // superheat 10.0 °F
    :below_range | :above_range => Console.print("the pressure is outside the dew curve")
    :not_a_number => Console.print("check the sensors")
  }

  match blend.state(63.0, 50.0) {
    :in_range(state) => Console.print("the line holds {state}")  // the line holds vapor
    :below_range | :above_range => Console.print("the pressure is outside the shared range")
    :not_a_number => Console.print("check the sensors")
  }

  // The coil should average 40 °F.
  match blend.pressure_at_mean(40.0) {
    :in_range(psig) => Console.print("set {psig.to_fixed(1)} psig")  // set 72.0 psig
    :below_range | :above_range | :not_a_number => Console.print("the chart has no such mean")
  }
}
```

In these calls, `curve` is `:bubble` or `:dew`. The *shared range* is the pressures that both curves cover, ends included.

| Call | What it gives | Its range |
|-|-|-|
| `Blend(bubble_points, dew_points)` | A blend. The lists needn't have the same length, pressures or temperatures, and a pure refrigerant can use one list for both | |
| `temperature_at(curve, pressure)` | The bubble or dew temperature | That curve's |
| `pressure_at(curve, temperature)` | The bubble or dew pressure | That curve's |
| `superheat(pressure, line_temperature)` | The line temperature less the dew temperature | The dew curve's |
| `subcooling(pressure, line_temperature)` | The bubble temperature less the line temperature | The bubble curve's |
| `glide_at(pressure)` | The dew temperature less the bubble temperature | Shared |
| `mean_temperature_at(pressure)` | The temperature halfway between the two | Shared |
| `pressure_at_mean(mean)` | The pressure that gives that mean temperature | Between the means at the shared range's ends |
| `state(pressure, line_temperature)` | `:vapor` if superheat is positive, `:liquid` if subcooling is, and otherwise `:saturated` | Shared |
| `size(curve)`, `point(curve, index)` | That curve's points after rounding | |
| `shifted(offset)` | A new blend, with the offset added to each pressure of both curves | |

`state` returns a `StateAnswer`, which is an `Answer` with a state in place of the number. A blend works out each line in whole numbers and rounds at the end, so that curves which touch never change places. So its answer can differ in the last digits from that of a table with the same points.

`Blend` fails with the first of these that applies, and its refusal prints in plain words too.
1. It fails with `:bad_lists(bubble, dew)` if either list can't make a table. Each is the refusal that `Table` would give, or none for a sound list.
2. It fails with `:no_shared_range(bubble, dew)` if the rounded ranges of pressure share one pressure or none, and gives both ranges.
3. It fails with `:curves_cross(crossings)` if the dew curve is anywhere colder than the bubble curve. That's judged exactly, on the rounded points and the straight lines between them, and the curves may touch. Each crossing gives the `curve`, the `index` and the `point` of one that's on the wrong side, with the bubble points first.

## Correcting for altitude
Charts are printed for sea level. Higher up the air presses less, so a gauge reads higher at the same saturation temperature. `shifted(offset)` gives a new chart for the site.

**Above sea level the offset is positive.** It's the air's pressure at sea level less that at the site, in the chart's own unit, and your tool works it out. A mile up, it's about 2.6 psi. A negative offset is for a site below sea level, or turns absolute pressures into gauge pressures.

```stet
import hvac/saturation { Point, Table }

fn main() {
  // A chart for sea level, in psig and °F.
  sea_level = Table([
    Point { pressure: 6.5, temperature: 0.0 },
    Point { pressure: 18.4, temperature: 20.0 },
    Point { pressure: 35.0, temperature: 40.0 },
    Point { pressure: 57.4, temperature: 60.0 },
  ])

  // The job is a mile up. A shift can be refused, and the next example shows what to do then.
  site = sea_level.shifted(2.6) catch refusal {
    Console.print("can't correct for altitude: {refusal}")
    return
  }

  // The gauge reads 35 psig, and the suction line is at 50 °F. At sea level that would be 10 °F.
  match site.superheat(35.0, 50.0) {
    :in_range(degrees) => Console.print("superheat {degrees.to_fixed(1)} °F")  // superheat 13.1 °F
    :below_range | :above_range => Console.print("the pressure is outside the table")
    :not_a_number => Console.print("check the sensors")
  }
}
```

Each new pressure is the held one plus the offset, summed as an F32 and then rounded like a value that you supply. The chart's ranges move with its points. A shift allocates, so keep it out of a meter's loop.

**Start from the built-in chart at each new site.** Each shift rounds again, and nothing limits how far that takes a chart from the points that you supplied. Twenty-six shifts by 0.1 leave a pressure of 300 at 300, while one shift by 2.6 takes it to 302.5.

A table fails with a `ShiftRefusal`, and a blend with a `BlendShiftRefusal`. Both print in plain words. The case is `:offset_not_finite` for an infinity or a NaN. Otherwise it's `:bad_points(refusal)`, with what `Table` or `Blend` says of the shifted points, whose pressures are given as the sums before rounding.

**Even a small offset can be refused,** since rounding moves each sum a little differently. Very close neighbors can merge, as 1023 and 1023.5 do when shifted by 2.6. A blend's curves can cross where they touched or nearly did, and a very narrow shared range can shrink to one pressure.

**If a shift is refused, keep the original chart.** Subtract the offset from each gauge reading before you pass it in, and add the offset to each pressure that you look up, with `pressure_at` or `pressure_at_mean`. Temperatures need no correction. This works for a table or a blend, and for any finite offset, since no point is rounded again.

```stet
import hvac/saturation { Blend, Point }

fn main() {
  // A chart for sea level, in psig and °F. Its curves touch, and a shift by 2.6 would cross them.
  sea_level = Blend(
    bubble_points: [
      Point { pressure: 50.0, temperature: 20.0 },
      Point { pressure: 80.0, temperature: 40.0 },
      Point { pressure: 120.0, temperature: 60.0 },
    ],
    dew_points: [
      Point { pressure: 50.0, temperature: 20.0 },
      Point { pressure: 65.0, temperature: 30.0 },
      Point { pressure: 80.0, temperature: 40.0 },
      Point { pressure: 120.0, temperature: 60.0 },
    ],
  )

  offset: F32 = 2.6

  // The gauge reads 82.6 psig, and the suction line is at 50 °F.
  match sea_level.superheat(82.6 - offset, 50.0) {
    :in_range(degrees) => Console.print("superheat {degrees.to_fixed(1)} °F")  // superheat 10.0 °F
    :below_range | :above_range => Console.print("the pressure is outside the dew curve")
    :not_a_number => Console.print("check the sensors")
  }

  // The coil should average 40 °F.
  match sea_level.pressure_at_mean(40.0) {
    :in_range(psig) => Console.print("set {(psig + offset).to_fixed(1)} psig")  // set 82.6 psig
    :below_range | :above_range | :not_a_number => Console.print("the chart has no such mean")
  }
}
```

## Choosing the points
- **Use the gauge's own units.** Nothing is converted, so subtract the air's pressure from absolute data first, or shift the built chart, which rounds it twice. A vacuum is negative.
- **Prefer kPa, bar or psi, and °C or °F.** Half precision keeps about three digits, and stops at 65,504, so pascals don't fit. Near room temperature it rounds kelvins by up to 0.125, and °C by less than 0.01.
- **The range is that of the rounded points,** so an end point's own value can fall just outside it. In the R-134a table under [Reading superheat](#reading-superheat), 248.4 is held as 248.375, so a reading of 248.4 is `:above_range`. Supply a point beyond each end of the range that you need. `point(0)` and `point(size() - 1)` are the exact ends.
- **Between points, superheat reads high and subcooling reads low,** because a real curve bends away from the straight line. For the demo's R-134a, a point every 10 °C is off by up to 0.6 °C. Halving the spacing cuts that to about a quarter.
- **Give a blend's two lists the same pressures if you can.** Otherwise curves that nearly touch can cross once they're rounded, and the blend is then refused. It also keeps a shift from crossing them, or from shrinking their shared range to one pressure.

## Where the proofs stop
- They assume std's claims, including those about `half`, and that memory doesn't run out while a chart is built or shifted.
- The limits on error are measured from the rounded points and the straight lines between them, and in F32 arithmetic. So a line that's really saturated can show a little superheat or subcooling, even at a point that you supplied. The demo's last point shows 0.01 °C of superheat.
- Swapped lists are caught because their curves cross. Two lists whose curves are the same line wherever they overlap are accepted either way round.
- Nothing checks that your points are a real refrigerant's, or that a line temperature is believable. A broken probe that reads -1,000 °C still gives `:in_range`.
- The compiler checks that a reading never allocates or frees in this package's own native build. To have it checked in your program, put `claim never allocates` and `claim never frees` on your loop. A JavaScript build doesn't check them.
- A blend's arithmetic keeps run-time guards, which are proved never to fail. Your loop can `claim never panics`, as the one in test/firmware.sh does. But Stet rejects a blend's calls under `must not panic`, which a table's calls pass.
- The index given to `point` is checked at run time, unless the compiler proves it in your code.

## Citing the laws
Your own proofs can cite every law in laws.stet, blend_laws.stet and shift_laws.stet, with the same limits, as in `proof saturation.pressure_comes_back_near(chart, 0, start)`. test/error_limits.sh has a whole program. Your prover goes over the law's proof again, which can take a minute the first time. A few laws use a private formula, such as `fraction_of`, and slow/every_law.sh shows how to spell those out.

## Calling it from another language
Write a small wrapper in Stet, with an `export fn` for each call that your tool needs, and release it with `stet release --lib`. An export can return any answer and fail with any refusal, and the host gets all that it holds. Keep a `Table` or a `Blend` in a private field of a type of your own, which the host gets as a handle. test/wrapper.sh has a whole wrapper, and reads it from Python.

## Speed
bench/main.stet times the calls. These times are from one x86-64 machine, and 63,487 points is the most that half precision allows.

| Call | 24 points | 63,487 points |
|-|-|-|
| A table's lookup | 17 ns | 54 ns |
| A blend's lookup | 45 ns | 130 ns |
| `pressure_at_mean` | 0.8 µs | 6 µs |
