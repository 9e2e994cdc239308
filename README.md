# yields: where metal yields first

`yields` turns simulated stresses and temperatures into safety margins under three theories of
failure. It gives the load at which each predicts first damage, and maps where they disagree. A
million points take about 0.2 s on four cores.

    stet release -o out/yields
    out/yields check examples/textbook.csv --strength examples/steel.csv

    out/yields sample > out/plate.csv    # a million points in a heated plate with a hole
    out/yields check out/plate.csv --strength examples/steel.csv --map out/plate.svg
    out/yields check out/plate.csv --strength examples/steel.csv --load 0.6 --margins out/margins.csv

The report ends with a map in the terminal. `--map` saves six more, to open in a browser: each
theory's margins, where they disagree, how far apart they are, and a plot of the stresses that shows
why. `--margins` saves every point's margins. The exit code is 0 even if the metal fails, 2 for bad
input, and 3 if an output can't be written.

## The theories
With principal stresses σ1 ≥ σ2 ≥ σ3, a point fails once this reaches its strength:

| Theory | Stress |
|-|-|
| pull (Rankine) | the larger of \|σ1\| and \|σ3\| |
| shear (Tresca) | σ1 − σ3 |
| distortion (von Mises) | √(((σ1 − σ2)² + (σ2 − σ3)² + (σ3 − σ1)²) / 2) |

A *load* multiplies all the stresses and leaves the temperatures alone, so load 1 is the file as it
stands. The *margin* is strength / stress − 1, so at 0.25 the load would have to grow by a quarter to
do damage. A point that's hotter than the strength data is *unknown*.

## The input
Both files are CSV with a header, in any units as long as they match. Columns may come in any order,
and others are ignored. So are blank lines, and those that start with `#` and a space.

- **Points** (`-` reads standard input): `sxx`, `syy`, `szz`, `sxy`, `syz`, `szx` and `temperature`,
  and for the maps `x`, `y` and `z`. A pull is positive. The maps look through the part's thinnest
  direction, or the one that you choose with `--along x`.
- **Strength:** `temperature` and `strength`, from cold to hot. Straight lines join the rows.

## What's proved, and what's tested
Proved, for every input:
- Every point that's read gets a result, which is unknown just when the point is hotter than the
  last row of the strength data.
- Each theory's safe, failed and unknown counts add up to the number of points.
- Given the load at which each point yields, none fails below the load of first damage, and the point
  that's named fails from that load on. A point is marked as disputed just when the theories differ.
- A map's cell shows the highest shade among the points that were put in it, and safe shades are
  below unknown and failed ones.

Only tested:
- The arithmetic. The SIMD solver agrees with a plain one (Jacobi's method) to 1e-13 of a point's
  largest stress component. Turning the axes changes no theory's stress by more than 1e-11 of it. So
  a margin that's huge, as under nearly even pressure, can change a lot while it stays huge.
- The strength between two rows, reading the files, placing points in cells, and all that's printed
  or drawn. test/million.py checks the built program on a million points whose answers are known.
