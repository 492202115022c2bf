# Notes

## Open questions
- **Should a supplied end point always be in range?** For now the range is that of the rounded table, since the spec says that an input outside the table is out of range. So when an end rounds inward, its own value is flagged, as the demo's first pressure of -50.1 kPa is. The alternative is to keep the supplied ends too, at 16 bytes a table, and answer that sliver with the end point.
- **Is a straight line between points the "monotone interpolation" that's meant?** It's what the package does, because it stays monotone under rounding and its two directions are one curve. But on a real curve it overstates superheat, which is the unsafe side for a compressor: for the demo's R-134a, by 0.5 °C with a point every 10 °C, and by 1.9 °C with one every 20 °C. A monotone cubic would be closer, and would need new proofs. For now a coarse table needs more points instead.
- **Should the line temperature have to be inside the table too?** For now only the pressure has to be, since only the pressure is looked up. A discharge line is often hotter than any saturation temperature, and its superheat needs no extrapolation. But a broken probe that reads -1,000 °C is `:in_range` too. Flagging that would need limits from the owner or the caller, since a table has no units.
- **Should a refusal compare points across one that doesn't fit?** For now it doesn't, so pressures of 5, NaN and 3 are refused for the NaN alone, and the fall shows only once that's mended. The alternative is to compare each point with the last one that fits.

## Rules that must always hold
1. Every table rises strictly in both pressure and temperature after rounding, so a lookup has one answer.
2. Data that can't make such a table is refused, with every offending point named. No other data is refused.
3. An input outside the table is reported as out of range, and is never extrapolated. An input inside it always gets a value.
4. A higher pressure never gives a lower temperature, and a higher temperature never gives a lower pressure.
5. Looking up a temperature and then its pressure lands in the step where it started, within 1/4,000 of that step from the start. So does the reverse trip.
6. Superheat is the line temperature less the saturation temperature, and subcooling is the reverse. Neither is ever infinite or -0.
7. A lookup never allocates, frees, panics or hangs, so it's safe in a meter's loop. Nor does reading its answer, a table's size or one of its points.

## Other rules
- -0 and 0 are the same number, so two neighbors that round to them are refused. A point that rounds to -0 is kept so, and `temperature_at` or `pressure_at` may then give -0.
- A point that doesn't fit in half precision is named for that alone, and isn't compared with its neighbors.
- A line temperature that isn't finite gives `:not_a_number`, even if the pressure is out of range too.
