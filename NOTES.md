# Notes

## Open questions
None.

## Rules that must always hold
A chart is a table or a blend, whether it was built or shifted. A rule about a table holds for each of a blend's curves too.

1. Every table rises strictly in both pressure and temperature after rounding, so a lookup has one answer.
2. A chart is refused for the first of these that applies, and for nothing else: a shift's offset that isn't finite, a list of points that can't make such a table, a blend's ranges of pressure that share one pressure or none, and curves that cross. Crossing is judged exactly, on the rounded points and the straight lines between them. No point is dropped or nudged to save a chart, even one that only rounding spoils.
3. A refusal names every offending point and no other. So does its whole message, where a point may be named within a run.
4. An input outside a table is reported as out of range, and is never extrapolated. An input inside it always gets a value. Glide, mean temperature and state have a value only in the range of pressure that both curves share.
5. A higher pressure never gives a lower temperature or mean temperature, and a higher one of those never gives a lower pressure.
6. A round trip from either side stays in range. Through a table, it lands in the step where it started, within 1/4,000 of that step from the start.
7. Superheat is the line temperature less the saturation temperature, and subcooling is the reverse. Neither is ever infinite or -0. A blend always takes superheat from the dew curve, and subcooling from the bubble curve.
8. At no pressure does a blend give a dew temperature below its bubble temperature. So glide is never negative or -0, the mean lies between the two, and no reading shows both positive superheat and positive subcooling.
9. The state is vapor exactly when superheat is positive, liquid exactly when subcooling is positive, and otherwise saturated.
10. Reading a chart or an answer never allocates, frees, panics or hangs, so it's safe in a meter's loop. That covers every lookup, a chart's size and its points. Building or shifting a chart does allocate.
11. A chart takes four bytes a point, plus a fixed amount.
12. A shifted chart has as many points as the original, with exactly the same temperatures. Each pressure, on both of a blend's curves, is the held one plus the offset, summed as an F32 and then rounded to half precision. A shift never changes the original, even if it's refused.
13. A wrapper for any host language can pass on every answer and refusal, with all that it holds. The package's inner workings aren't offered to importers.
14. An importer's proofs can cite every public law, with the limits that it states.

## Other rules
- -0 and 0 are the same number, so two neighbors that round to them are refused.
- A point that rounds to -0 is kept so, and a table's lookup may then give -0. A blend's curves and its mean temperature give 0 there.
- A shift by 0 turns a held pressure of -0 into 0.
- A value fits if it rounds to a finite half. So 65,519 is held as 65,504, and 65,520 is refused, whether it's supplied or is a shift's sum.
- A point that doesn't fit in half precision is named for that alone. It isn't compared with its neighbors, nor they with each other.
- Neighbors are named as merged only if they rise before rounding, as supplied or as a shift's F32 sums. Otherwise they're named as not rising, even if they round to the same half.
- Merged pairs never make a run in a message, and a flaw in one quantity doesn't end a run in the other.
- A line temperature that isn't finite gives `:not_a_number` even if the pressure is out of range too.
- Where a blend's mean is too flat for an F32 to tell several points apart, `pressure_at_mean` gives the highest of their pressures.
