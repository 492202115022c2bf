# Reviews

## 2027-01-07: tables, blends and shifts
**No bug found.** Everything below was run from programs that import the package.

### What was tried
- 16,000 random tables and 16,000 random blends, against a separate model in exact fractions. Each that was built was then given two shifts. They had ties, NaNs, -0, the smallest and largest halves, and curves that touch or just cross. Every refusal and held point matched, and about two million readings kept within the README's limits. A JavaScript build gave the same output as the native one on 150,000 of those inputs.
- Every F32 as the start of a round trip, on the demo's R-134a and through the mean of the README's blend. The worst were 0.00025 kPa and 0.000004 °C, and 0.000016 psi and 0.000008 °F.
- Curves shaped like those of four real refrigerants, in kPa, psi and bar, with steps from 5 °C to 0.1 °C, and shifted by up to 40 kPa. None that could be built was refused a shift. The same went for blends with a glide of 0.2 °C or less, shifted by up to 5 psi.
- The largest blend, built, shifted and swapped, in under 0.2 s each. A million equal points were refused in 1.5 s.
- A blend and its shift as constants, and a release of a meter's loop that claims never to allocate, free or panic.

### Known gaps, for the owner to decide
README.md names each of these, so none counts as a bug.
1. **A sound blend can have no chart for a site.** Bubble (50, 20), (80, 40), (120, 60), with dew points that are the same plus (65, 30), is built. Shifted by 2.6 it's refused, because dew point 1 then crosses. So were 10 of the 50 offsets from 0.1 to 5. This is the open question in NOTES.md. None of the realistic charts above ran into it.
2. **Small shifts in a row drift, with no warning.** (100, 0), (300, 50), shifted by 0.1 twenty-six times, holds 103.25 and 300. One shift by 2.6 holds 102.625 and 302.5. That's the rounding that the ticket asks for, but a meter with an "altitude up" key could easily be written the first way.
3. **A refusal that's logged doesn't name every point.** A 23-point chart given hottest first has 44 flaws, and a `main` that fails with it shows 17 and then "...". The refusal itself holds them all.
4. **Firmware under `must not panic` can't use a blend.** A release rejects `Blend.superheat` there. A table's calls pass, including `shifted`.

An end point that rounds out of range (248.4) and a probe that reads -1,000 behave as README.md says. The owner settled both in the ticket on blends.
