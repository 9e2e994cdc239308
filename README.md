# yields: where metal yields first

`yields` is a command for students of materials. You give it the stresses and temperatures that a
simulation found at many points of a loaded part, and a table of how the metal weakens as it heats. It
tells you the load at which each of three theories of failure predicts the first damage, and it maps
where the theories disagree.

## A first run
You need two CSV files. The first has a line for each point, with six stress numbers and a temperature.
This is examples/textbook.csv:

    # Six states of stress, in MPa and degrees Celsius.
    sxx,syy,szz,sxy,syz,szx,temperature
    # 1: a simple pull
    200,0,0,0,0,0,20
    # 2: the same pull, in hot metal
    200,0,0,0,0,0,300
    # 3: pure shear, as in a twisted shaft
    0,0,0,135,0,0,20
    # 4: more shear
    0,0,0,0,160,0,20
    # 5: an even pull on all sides, as ahead of a crack
    300,300,300,0,0,0,20
    # 6: hotter than the strength data
    10,0,0,0,0,0,650

The second gives the metal's strength at each temperature. This is examples/steel.csv:

    # Made-up figures that resemble a mild steel, in degrees Celsius and MPa. Not for real designs.
    temperature,strength
    20,250
    100,240
    200,215
    300,185
    400,160
    500,130

Build the program, and run it from the project's top folder:

    stet release -o out/yields
    out/yields check examples/textbook.csv --strength examples/steel.csv

It prints this report:

    6 points at load 1, where 1 is the stresses as given

    Theory                  First damage at load  Least margin  Safe  Failed  Unknown
    pull (Rankine)                      0.833334       -16.67%     3       2        1
    shear (Tresca)                       0.78125       -21.88%     2       3        1
    distortion (von Mises)               0.90211       -9.789%     3       2        1

    Yields first  Point  Greatest  Least  Temperature  Strength
    pull              5       300    300           20       250
    shear             4       160   -160           20       250
    distortion        4       160   -160           20       250

    Hotter than the strength data, which ends at 500: 1 point.
    These are unknown, and could yield before the loads above.

    The theories disagree about 3 points.
    ..  all say safe               1
    ??  unknown: too hot           1
    ##  all say failed             1
    SD  shear and distortion fail  1
    SS  only shear fails           1
    PP  only pull fails            1

    Map of the points in the file's order, 3 to a row:
    ..##SS
    SDPP??

A *load* multiplies all the stresses and leaves the temperatures alone, so load 1 is the file as it
stands. Read the report from the top:

- The first table is the answer. The shear theory says that damage starts at 0.78125 times these
  stresses, and that three of the points have failed at load 1.
- A *margin* is strength / stress − 1. At +25%, the load would have to grow by a quarter to do damage.
  Here the least margin by shear is −21.88%, so the load would have to shrink by that much.
- The second table names the point that yields first under each theory, with its greatest and least
  principal stresses. The pull theory picks point 5, and the other two pick point 4.
- Any warnings come next. Point 6 is hotter than the strength data, so it's *unknown*, and not safe.
- The last part counts the points by which theories fail them, and maps them with two characters to a
  cell. These points have no positions, so they're laid out in rows, in the file's order. Point 3 is `SS`,
  since only the shear theory fails it.

## A larger part, and more outputs
`yields sample` prints a million points in a heated plate with a hole. They have positions, so their
maps show the plate's shape.

    out/yields sample > out/plate.csv
    out/yields check out/plate.csv --strength examples/steel.csv --map out/plate.svg
    out/yields check out/plate.csv --strength examples/steel.csv --load 0.6 --margins out/margins.csv

`--load` chooses the load at which the points are judged, and `--margins` saves every point's margins as
CSV. `--map` saves a picture to open in a browser. Its six maps show each theory's margins, where the
theories disagree, how far apart they are, and a plot of the stresses that shows why.

Where points share a cell of the terminal's map, the picture's map of verdicts or the plot, it shows the
verdict in which the most theories fail. Any failure hides an unknown point, which hides a safe one.

The exit code is 0 even if the metal fails, 2 for bad input, and 3 if an output can't be written. If an
output leads to the same file or pipe as standard output, as in `--map /dev/stdout > plate.svg`, the
report goes to standard error. A terminal, /dev/null or another such device doesn't count.

## The theories
Each theory makes one number from a point's principal stresses σ1 ≥ σ2 ≥ σ3, and says that the point
fails once that number reaches its strength. The pull theory counts a push too, against the same strength.

| Theory | Stress |
|-|-|
| pull (Rankine) | the larger of \|σ1\| and \|σ3\| |
| shear (Tresca) | σ1 − σ3 |
| distortion (von Mises) | √(((σ1 − σ2)² + (σ2 − σ3)² + (σ3 − σ1)²) / 2) |

## A fixed stress
Heating, welding, peening or a tight bolt leaves stress in a part, and that doesn't grow with the load.
`--fixed NAME` reads it from six more columns of the points, `NAME_sxx` to `NAME_szx`. A point's
*whole stress* is then its fixed stress plus the load times its ordinary stress.

A second `--fixed` is refused, even with the same name. If a part has several such stresses, as from a weld
and a bolt, add them up, component by component, into one set of columns.

In examples/peened.csv, point 1 has a strength of 250 and a push of 150 left in it, and its load adds
a pull of 200. So it yields at load 2, and this report begins as shown:

    out/yields check examples/peened.csv --strength examples/steel.csv --fixed peen

    2 points at load 1, where 1 is the stresses as given, on top of the fixed stress peen

    Theory                  First damage at load  Least margin  Safe  Failed  Unknown
    pull (Rankine)                             2         +100%     2       0        0
    shear (Tresca)                             2         +100%     2       0        0
    distortion (von Mises)                     2         +100%     2       0        0

- A point yields at the lowest load at which its whole stress reaches its strength, and is failed from
  there on. If its fixed stress alone does, it yields at load 0 even if the load would relieve it, and
  the report counts such points.
- Its margin is that load / the chosen load − 1. That's still how much the load could grow, but it's no
  longer strength / stress − 1.
- The greatest and least stresses are those of the whole stress at load 1. The plot of stresses shows
  it at the chosen load, so a point that failed before any load may be inside the limits.

## The input
Both files are CSV with a header, in any units as long as they match. Columns may come in any order,
and others are ignored. So are blank lines, and comments, which start with `#` and a space.

- **The points** need `sxx`, `syy`, `szz`, `sxy`, `syz`, `szx` and `temperature`, and a pull is positive.
  `--fixed weld` also needs `weld_sxx`, `weld_syy`, `weld_szz`, `weld_sxy`, `weld_syz` and `weld_szx`. To
  read the points from standard input, give `-` as their file.
- **Positions** are optional, and go in `x`, `y` and `z`. The maps look through the part's thinnest
  direction, or the one that you choose with `--along x`. A missing coordinate is taken as 0. If the
  header has any of the three, the report warns of a missing `x` or `y`.
- **The strength data** needs `temperature` and `strength`, from cold to hot. Straight lines join the rows.

A cell may be in double quotes, but can't hold a comma or a line break. In any column, used or not, a cell
that starts with a quote, after any padding, has to close it before the next comma or the line's end.
Otherwise the run is refused, and that line is named. A doubled quote inside doesn't close it, and a
quote that doesn't start a cell is plain text, as in `3" bolt`.

If either input doesn't end with a line break, it's accepted, but the report warns that it may be cut
off. The picture repeats the warnings of cut-off inputs and of missing coordinates, under its heading.

## Units
Either input may give its units, on the first line after its header that isn't blank or a comment:

    node,x,sxx,syy,szz,sxy,syz,szx,temperature
    ,mm,MPa,MPa,MPa,MPa,MPa,MPa,°C
    101,2.5,200,0,0,0,0,0,20

That's a line of units if it has a cell for each column, and a known unit for each stress, strength and
temperature that's read. The cells of positions and unused columns are ignored, and may be empty. A unit
may be in round or square brackets, and quoted or padded. Any other line has to hold numbers, so a first
point of `NaN` or `n/a` is refused, and so is a line where one of those units is missing or unknown.

| Known units, in any case | |
|-|-|
| Stress | `Pa`, `hPa`, `kPa`, `MPa`, `GPa`, `TPa`, `megapascal`, `bar`, `kbar`, `atm`, `psi`, `ksi`, `Msi`, `psf`, `ksf` |
| A force over an area | `N/mm^2`, `N/mm2`, `N/mm²`, `N mm^-2`, `kN/m^2`, `kgf/cm^2`, `lbf/in^2` |
| Temperature | `°C`, `degC`, `deg C`, `C`, `Celsius`, `K`, `Kelvin`, `°F`, `degF`, `°R` |

Others like these are known too, and src/units.stet lists them all.

Nothing is converted. The stresses and the strength need one unit, and with `--fixed`, so does the fixed
stress. The two temperatures need one too. If two differ, the run is refused with exit code 2, and both
are named. They're compared as written, without their brackets, quotes or padding. So `MPa` matches
`[MPa]`, but not `N/mm^2` or `mpa`, and `°C` doesn't match `degC`.

The line isn't a point or a row of strengths, though line numbers in messages count it. The report, the
margins and the picture are the same as without it.

## Limits
The program doesn't notice these mistakes in your input, so look out for them yourself.

- A line that starts with `#` and a space is a comment, even if it looks like a point or like units. So
  `# 12,400,…` isn't counted, and with `# MPa,MPa,…`, no units are compared.
- A file without units matches any.
- A file that's cut just after a line break passes for whole.
- A position is only recognized as `x`, `y` or `z`, and not as `#x` or `x (mm)`. A missing `z` means a flat
  part and isn't warned of, so one that's misnamed goes unnoticed.
- If none of `x`, `y` and `z` is recognized, there's no warning, and the maps are in the file's order.
- An inner quote that isn't doubled closes its cell's quote, so `"3" bolt, left"` is two cells. In a row
  that's also a cell short, that can shift the numbers into the wrong columns.

## Speed
slow/ten_million.py measures the time and memory for ten million points in a cached file. These figures
are from four cores with AVX-512.

| | Report | `--map` | `--map` and `--margins` |
|-|-|-|-|
| The sample plate, 600 MB | 0.05 s, 9 MB | 0.06 s, 15 MB | 0.4 s, 20 MB |
| A solid part, 1.4 GB | 0.07 s, 10 MB | 0.08 s, 14 MB | 0.4 s, 18 MB |

The margins mostly wait for the disk. With only AVX2, a report takes about 0.2 s. Longer numbers than
these parts have are read more slowly, and so are quoted or padded ones. Points from a pipe take about
30 bytes of memory each, and if their margins go to a pipe or a link too, all of the input is held.

With `--fixed`, each load takes a search, so a report takes about seven times as long, in about the same
memory. On a machine that's three or four times slower than the table's, a million points took 0.2 s.
They took 0.7 s when every fixed stress was chosen to make the search hard, or 1 s with only AVX2.

## What's proved, and what's tested
A proof covers every input, in any run that finishes, and a test covers only the inputs that it tries.
The proofs speak of the stresses and loads as they're computed. **That the arithmetic is right, and that
the report prints its results faithfully, are only tested.**

These are proved:
- Each line of points gives one point or stops the run, unless it's blank or a comment. It only gives a
  point if it has a cell for each column, a number in each that's needed, and no open quote. Telling
  whether a quote is open is only tested.
- If the points come from a file that doesn't change, each is counted once, in order. No other point
  affects its result.
- A point is unknown just when it's hotter than the strength data. Each theory's safe, failed and unknown
  counts are the numbers of such points, and add up to the number of points.
- No known point fails below the load of first damage, before that's rounded up for printing. The point
  that's named fails from that load on.
- A known point whose stress reaches its strength fails at load 1. With `--fixed`, the proof is instead
  that it yields at load 0 if its fixed stress reaches its strength, and that a fixed stress of zeros
  doesn't change its loads. Zeros that are written as -0 are only tested.
- If the units that were found in the two inputs differ, you get no report, margins or picture. A line
  with a number for a stress, strength or temperature that's read is never taken for units.
- Where points share a cell, a safe one never hides a failed or unknown one. On a map of verdicts, a point
  that fewer theories fail never hides one that more fail. This is proved of each step of the drawing by
  itself, and that the steps fit together is only tested.

Every run checks that the cores' results are added up in the file's order with none left out, and stops
if they aren't. The proofs also assume that Stet's library shares the work among the cores correctly.

These are only tested:
- The SIMD solver agrees with a plain one (Jacobi's method) to 1e-13 of a point's largest stress
  component. Turning the axes changes no theory's stress by more than 1e-11 of it. So a margin that's
  huge, as under nearly even pressure, can change a lot while it stays huge.
- With `--fixed`, a point's whole stress first reaches its strength at the load that's found, to 1e-13 of
  the strength or of the largest stress component. If a fixed stress is almost at the strength and the
  load hardly adds to it, the margin has fewer good digits.
- The options, the header, the units, the strength data and points from a pipe are read correctly. Good
  lines are accepted, and each number becomes the nearest float.
- Every point reaches the maps in the right place, and the margins, the warnings and the picture are
  written correctly.
- A file that changes during a run is refused, and no output replaces another of the run's files.

`stet prove --list-claims` lists all that's proved, including smaller steps that aren't named here.
`stet test --scripts` runs the tests, some of which check a million points whose answers are known.
