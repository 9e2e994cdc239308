# yields: where metal yields first

`yields` turns simulated stresses and temperatures into safety margins under three theories of
failure. It gives the load at which each predicts first damage, and maps where they disagree.

    stet release -o out/yields
    out/yields check examples/textbook.csv --strength examples/steel.csv

    out/yields sample > out/plate.csv    # a million points in a heated plate with a hole
    out/yields check out/plate.csv --strength examples/steel.csv --map out/plate.svg
    out/yields check out/plate.csv --strength examples/steel.csv --load 0.6 --margins out/margins.csv

The report ends with a map in the terminal. `--map` saves six more, to open in a browser: each
theory's margins, where they disagree, how far apart they are, and a plot of the stresses that shows
why. `--margins` saves every point's margins. The exit code is 0 even if the metal fails, 2 for bad
input, and 3 if an output can't be written.

## The theories
With principal stresses σ1 ≥ σ2 ≥ σ3, a point fails once this reaches its strength:

| Theory | Stress |
|-|-|
| pull (Rankine) | the larger of \|σ1\| and \|σ3\| |
| shear (Tresca) | σ1 − σ3 |
| distortion (von Mises) | √(((σ1 − σ2)² + (σ2 − σ3)² + (σ3 − σ1)²) / 2) |

A *load* multiplies all the stresses and leaves the temperatures alone, so load 1 is the file as it
stands. The *margin* is strength / stress − 1, so at 0.25 the load would have to grow by a quarter to
do damage. A point that's hotter than the strength data is *unknown*.

## The input
Both files are CSV with a header, in any units as long as they match. Columns may come in any order,
and others are ignored. So are blank lines, and those that start with `#` and a space.

- **Points** (`-` reads standard input): `sxx`, `syy`, `szz`, `sxy`, `syz`, `szx` and `temperature`,
  and for the maps `x`, `y` and `z`. A pull is positive. The maps look through the part's thinnest
  direction, or the one that you choose with `--along x`.
- **Strength:** `temperature` and `strength`, from cold to hot. Straight lines join the rows.

## Speed
Ten million points in a cached file, on four cores with AVX-512, as slow/ten_million.py measures them:

| | Report | `--map` | `--map` and `--margins` |
|-|-|-|-|
| The sample plate, 600 MB | 0.05 s, 9 MB | 0.06 s, 15 MB | 0.4 s, 20 MB |
| A solid part, 1.4 GB | 0.07 s, 10 MB | 0.08 s, 14 MB | 0.4 s, 18 MB |

The margins mostly wait for the disk. With only AVX2, a report takes about 0.2 s. Longer numbers than
these parts have are read more slowly, and so are quoted or padded ones. Points from a pipe take about
30 bytes of memory each, and if their margins go to a pipe or a link too, all of the input is held.

## What's proved, and what's tested
Points are assessed in batches, and each batch is added to a tally. Proved, for every batch and tally:
- A point is unknown just when it's hotter than the last row of the strength data.
- Every point of the batch is counted, under its own verdict. Each theory's safe, failed and unknown
  counts add up to the number of points, and joining two tallies adds their counts.
- Given the load at which each point yields, no known point of the batch yields below the load of
  first damage. That load never rises, and only changes to that of a known point, whose number is
  kept with it. Joining two tallies keeps the lower load.
- A point is marked as disputed just when the theories differ.
- A cell shows the highest verdict among the points that were painted in it. Safe verdicts and
  margins rank below unknown and failed ones.

Only tested:
- The arithmetic. The SIMD solver agrees with a plain one (Jacobi's method) to 1e-13 of a point's
  largest stress component. Turning the axes changes no theory's stress by more than 1e-11 of it. So
  a margin that's huge, as under nearly even pressure, can change a lot while it stays huge.
- The strength between two rows, reading the files, and that each batch reaches the tally once.
- The way from a point to a map: finding its cell, leaving out one that can't show, painting its
  margins, and merging cells.
- All that's printed or drawn.

The tests compare the vector code for reading, printing and painting with plain versions.
test/million.py checks the built program on a million points whose answers are known.
