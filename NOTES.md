# Notes

## Open questions
None.

## Rules that must always hold
1. Every table rises strictly in both pressure and temperature after rounding, so a lookup has one answer.
2. Data that can't make such a table is refused, with every offending point named. No other data is refused as a table.
3. An input outside the table is reported as out of range, and is never extrapolated. An input inside it always gets a value.
4. A higher pressure never gives a lower temperature, and a higher temperature never gives a lower pressure.
5. Looking up a temperature and then its pressure lands in the step where it started, within 1/4,000 of that step from the start. So does the reverse trip.
6. Superheat is the line temperature less the saturation temperature, and subcooling is the reverse. Neither is ever infinite or -0.
7. A lookup never allocates, frees, panics or hangs, so it's safe in a meter's loop. Nor does reading its answer, a table's size or one of its points, or anything from a blend.
8. Each of a blend's two curves keeps the rules above. Superheat always comes from the dew curve, and subcooling from the bubble curve.
9. A blend is refused for the first of these that applies, and for nothing else: a list that would be refused as a table, ranges of pressure that share one pressure or none, and curves that cross. Crossing is judged exactly, on the rounded points and the straight lines between them, and every point on the wrong side is named.
10. At no pressure does a blend give a dew temperature below its bubble temperature. So glide is never negative or -0, the mean lies between the two, and no reading shows both positive superheat and positive subcooling.
11. Glide, mean temperature and state have a value only in the range of pressure that both curves share. There the state is vapor exactly when superheat is positive, liquid exactly when subcooling is positive, and otherwise saturated.
12. A higher mean temperature never gives a lower pressure, nor the reverse, and a round trip from either side stays in range.
13. A table or a blend takes four bytes a point, plus a fixed amount.
14. A shifted chart has as many points as the original, with exactly the same temperatures. Each pressure is the held one plus the offset, summed as an F32 and then rounded to half precision. A blend's curves move by the same offset.
15. A shifted chart is an ordinary table or blend, and keeps all the rules above. So a shift is refused if its offset isn't finite, or else if the shifted points would be refused as a new table or blend, and for nothing else. That includes a chart that only rounding spoils: no point is dropped or nudged to save it. The refusal names what rule 2 or 9 would.
16. The original gives the same answers after a shift, whether it succeeds or is refused.
17. A wrapper for any host language can pass on every answer and refusal, with all that it holds. The package's inner workings aren't offered to importers.
18. An importer's proofs can cite every public law, with the same limits.
19. A refusal's whole message names every offending point, by itself or within a run, and no other point.

## Other rules
- -0 and 0 are the same number, so two neighbors that round to them are refused. A point that rounds to -0 is kept so, and a lookup may then give -0.
- A point that doesn't fit in half precision is named for that alone. It isn't compared with its neighbors, nor they with each other.
- Only neighbors that don't rise as supplied make a run in a message. Each pair that rounding merges keeps its own phrase, and a flaw in one quantity doesn't end a run in the other.
- A line temperature that isn't finite gives `:not_a_number`, even if the pressure is out of range too.
- Where a blend's mean is too flat for an F32 to tell several points apart, `pressure_at_mean` gives the highest of their pressures.
- A shifted pressure fits if it rounds to a finite half, as a supplied one does. So a sum of 65,519 is held as 65,504, and 65,520 is refused.
- Neighbors whose sums are the same F32 are named as not rising, and those whose sums only round to the same half as merged.
- A shift by 0 turns a held pressure of -0 into 0. A temperature of -0 stays so.
