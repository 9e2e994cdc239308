# Notes

## Open questions about the spec
- **Does the pull theory count a push?** The spec compares both the greatest and the least stress
  with the strength, so it does: this is Rankine's theory, with one strength for both directions.
- **Where are the points?** The spec asks for maps, but gives a point no position. So positions are
  optional columns, and points without them are laid out in rows, in the file's order.
- **What about a point that's colder than the strength data?** The spec only makes hotter points
  unknown. A colder one gets the coldest row's strength, which errs on the safe side, and the report
  says how many did.
- **May the strength rise with temperature?** The spec says that it falls, so a table that rises is
  refused. One that stays level is accepted.

## Rules that must always hold
1. Turning the coordinate axes doesn't change my margins, beyond rounding.
2. The SIMD solver gives the answers that a plain solver gives, beyond rounding.
3. A point that's hotter than my strength data is unknown, never safe or failed. No other point is
   unknown.
4. Each theory's safe, failed and unknown counts add up to the number of points.
5. No point with a known strength fails below the load that's reported for first damage, and one
   does fail at it.
6. A map never hides a failed or unknown point behind a safe one.
7. A line that can't be read stops the run. It's never skipped or guessed at.
