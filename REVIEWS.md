# Reviews

## 2027-01-07: tables, blends and shifts
**No bug found.** Everything below was run from programs that import the package.

### What was tried
- 16,000 random tables and 16,000 random blends, against a separate model in exact fractions. Each that was built was then given two shifts. They had ties, NaNs, -0, the smallest and largest halves, and curves that touch or just cross. Every refusal and held point matched, and about two million readings kept within the README's limits. A JavaScript build gave the same output as the native one on 150,000 of those inputs.
- Every F32 as the start of a round trip, on the demo's R-134a and through the mean of the README's blend. The worst were 0.00025 kPa and 0.000004 °C, and 0.000016 psi and 0.000008 °F.
- Curves shaped like those of four real refrigerants, in kPa, psi and bar, with steps from 5 °C to 0.1 °C, and shifted by up to 40 kPa. None that could be built was refused a shift. The same went for blends with a glide of 0.2 °C or less, shifted by up to 5 psi.
- The largest blend, built, shifted and swapped, in under 0.2 s each. A million equal points were refused in 1.5 s.
- A blend and its shift as constants, and a release of a meter's loop that claims never to allocate, free or panic.

### Known gaps, for the owner to decide
README.md names each of these, so none counts as a bug.
1. **A sound blend can have no chart for a site.** Bubble (50, 20), (80, 40), (120, 60), with dew points that are the same plus (65, 30), is built. Shifted by 2.6 it's refused, because dew point 1 then crosses. So were 10 of the 50 offsets from 0.1 to 5. This is the open question in NOTES.md. None of the realistic charts above ran into it.
2. **Small shifts in a row drift, with no warning.** (100, 0), (300, 50), shifted by 0.1 twenty-six times, holds 103.25 and 300. One shift by 2.6 holds 102.625 and 302.5. That's the rounding that the ticket asks for, but a meter with an "altitude up" key could easily be written the first way.
3. **A refusal that's logged doesn't name every point.** A 23-point chart given hottest first has 44 flaws, and a `main` that fails with it shows 17 and then "...". The refusal itself holds them all.
4. **Firmware under `must not panic` can't use a blend.** A release rejects `Blend.superheat` there. A table's calls pass, including `shifted`.

An end point that rounds out of range (248.4) and a probe that reads -1,000 behave as README.md says. The owner settled both in the ticket on blends.

## 2027-01-07, second review: other hosts, importers' proofs, and the tested limits
**No bug found.** This looked where the review above didn't.

### What was tried
- A meter released as a C, a Python and a Wasm library. All three built the same 13,243 of 20,000 extreme blends, some of them shifted, and agreed bit for bit on 317,832 readings. So did a C host set to flush denormals and round toward zero.
- From C, four threads read one blend at once, after the caller's lists were wiped, and got one thread's answers. No lookup called malloc or free, and no build or refusal leaked.
- A search that kept changing a blend to push it toward each limit on error that's only tested, over 38 million tries. A round trip through the mean reached 24% of its limit from a pressure, and 12% from a mean. A lookup reached 39% of "a millionth" in a table, and 53% in a blend. A flat mean never gave less than its highest point's pressure.
- A chart shaped like R-410A's, in psig, shifted by 500 offsets up to 5 psi. From 10 to 500 psig, a shift's rounding moved a reading by at most 0.04 °F. Saving a shifted blend's points and building it again always gave the same points.
- In an importer: `stet prove deps`, a release under `must only panic explicitly`, and claims that cite 30 of the 31 public laws. A bad index for `point()` was caught by the prover, and a `Table` can't be forged from JSON or bytes.
- The wording of refusals for empty lists, NaNs, huge offsets, and shifts that both merge points and overflow.

### Gaps, for the owner to decide
None gives a wrong answer, and README.md promises none of these. It doesn't mention the first two.
1. **An importer can't cite the six laws that limit error.** A claim with the step `proof saturation.pressure_comes_back_near(chart, 0, p)` fails `stet prove` and `stet release`, at the package's halves.stet:77, even after `stet prove deps` passes. `stet prove` fails there too for `temperature_comes_back_near`, `temperature_is_near_the_line`, `pressure_is_near_the_line`, `curve_pressure_comes_back` and `curve_temperature_comes_back`. The other 24 that were tried can be cited.
2. **A wrapper for Python can't pass on an `Answer` or a refusal.** An `export fn` that returns or fails with one is rejected, as being in a private module, so the wrapper needs types of its own. A wrapper for C can pass on both.
3. **A realistic chart can be refused a shift,** which the review above saw only for a made-up one. Take ln(psia) = 12.985 - 4100 / (°F + 459.67), in psig, with a bubble point every 10 °F from -50 to 150. Add a dew point every 5 psig from 0 to 600, each 0.1 °F warmer than that curve. It's built, but 24 of the 500 offsets from 0.01 to 5 are refused. None was with a glide of 0.2 °F or more, or with the same temperatures in both lists. This bears on the open question in NOTES.md.

## What became of those gaps
The owner ruled on all seven, in the ticket "Four things that stop a tool's author". An importer can now cite every law, a wrapper can pass on every answer and refusal, and a message gives a run of pairs that don't rise as one phrase. A shift that rounding spoils stays refused, and README.md says what to do then. Shifts in a row still round again, and a blend's arithmetic keeps its guards.
