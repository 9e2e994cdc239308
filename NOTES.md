# Notes

## Rules that must always hold
1. Turning the coordinate axes doesn't change my margins, beyond rounding. With a fixed stress, both
   stresses are turned together.
2. The SIMD solver gives the answers that a plain solver gives, beyond rounding.
3. A point that's hotter than my strength data is unknown, never safe or failed. No other point is
   unknown.
4. Each theory's safe, failed and unknown counts add up to the number of points.
5. No point with a known strength fails below the load of first damage, and one does fail at it.
6. A point is safe just when its whole stress stays below its strength all the way from no load to
   my load, beyond rounding.
7. A fixed stress of all zeros changes none of my numbers, beyond rounding.
8. Damage is never hidden. Every failed point is on the plot of stresses. There and on every map, a safe
   point never hides a failed or unknown one. In a cell of verdicts, a point that fewer theories fail
   never hides one that more fail.
9. A line that can't be read stops the run. It's never skipped or guessed at, and a quoted cell never
   shifts my columns or adds a point.
10. An input that stops partway through a line is either refused, or warned of in both the report and
    the picture.
11. If the units that I gave match, every output is the same as it is without them. If they don't, I get
    no answer.
12. The report is never mixed into my margins or my picture, unless I send standard error there too.

## Other rules
These are the ones that neither SPEC.md nor README.md gives.

### Reading the input
- A file with no points or no strengths is refused, and so is a cell that's needed and isn't a finite
  number, except on the line of units.
- Column names ignore case, and `syx`, `szy` and `sxz` are accepted too. That goes for a fixed stress's
  columns and its name as well, though the headings and the refusals spell that name as it was given.
- A `#` with more text straight after it doesn't start a comment, so `#12,…` is a point.
- Once a cell's quote is closed, the rest of the cell is plain text, even a quote, as in `"M8" by 3"`.
- On the line of units, each stress, strength and temperature needs a unit of its own kind. A unit that
  isn't UTF-8 is read as Latin-1, so `°C` from an older machine matches `°C` in UTF-8.
- Units that differ are reported before any bad line among the points.
- If an option other than `--fixed` is given twice, its last value is used.

### Strength and failure
- A table whose strength rises with temperature is refused. One that stays level is accepted.
- A point that's colder than the strength data gets the coldest row's strength, and the report says how
  many did.
- A stress within a trillionth of the strength counts as reaching it, so rounding doesn't split a tie.
  With a fixed stress, that goes for the whole stress, and for the fixed one alone.
- A strength may be 0, and a point that has it fails at any load, even with no stress. With
  `--fixed`, it counts as failed before any load.
- A stress whose result is too large for a 64-bit float counts as infinite, and fails at load 0.
  That goes for the fixed stress and the ordinary one, each by itself.

### The report and the margins
- The load of first damage is printed rounded up to six digits, so passing it to `--load` shows damage.
  A load that's lower by less than its last digit may do damage too. It may be 0, which `--load`
  refuses, and then any load shows damage.
- First damage only covers points with a known strength, and the report warns if there are others.
  It reads `never` if no load is enough, and `unknown` if every point is too hot.
- Points are numbered from 1, in the file's order. The one that's named has the lowest computed load,
  so rounding may settle a tie. If two have the same computed load, the earlier is named.
- An input is warned of as cut off whenever its last byte isn't a line feed, even if its last line is
  blank or a comment.
- The warnings come in this order: cut-off points, cut-off strength data, a missing `x`, a missing `y`,
  hot points, cold points, and points that failed before any load, if any did.
- In `--margins`, results have nine digits, and a margin has at most nine after the point. An unknown
  point's strength and margins are empty, and a point that never yields has the margin `Infinity`.
- A principal stress that's under 1e-14 of the other is printed as 0.

### The maps
- Between verdicts in which equally many theories fail, a cell shows the one that's later in the legend.
- A map of margins shows the worst failure, or else an unknown point, or else the least margin.
- A margin that's exactly at the edge of two colors gets the worse one. Rounding picks the color where
  the theories are exactly 10%, 20% or 50% apart.
- The plot of stresses draws a point whose strength is 0 as failed. On each axis it's at the upper edge
  if that stress is positive, at the lower edge if it's negative, and at 0 if it's printed as 0.
- That plot leaves out unknown points, and if there are any, its legend says how many. Below that, it
  repeats any warning of points that failed before any load.

### Files
- An output that leads to one of the input files, or to the other output, is refused, and no file
  that was there changes. The file that standard input is redirected from counts as an input.
- A report that goes to standard error and can't be written there gives the exit code 3. It goes there
  even if that's the other output, as with `--margins /dev/stdout --map /dev/stderr`.
- A saved output replaces the file under its own name, so a hard link keeps the old contents, even if
  it's standard output.
- A file of points may be read more than once, so the run stops if its size or its modification time
  changes meanwhile. Moving another file into its place does no harm.
- Nothing reaches `--margins` unless all of the input is good, even if it names a pipe. But a pipe
  keeps the rows that it got before the file of points changed.
