# Reviews

## 2027-01-07, at f90ae5e

### Bug: a quoted comma in a short row shifts its columns, and a failed point is called safe
With this as q.csv, run `yields check q.csv --strength examples/steel.csv`. A pipe gives the same.

    part,node,sxx,syy,szz,sxy,syz,szx,temperature,note
    flange,1,10,0,0,0,0,0,20,ok
    "web, left",2,200,0,0,0,0,0,450

- **The right answer** is to refuse line 3, with exit code 2. NOTES.md says that a quoted cell can't
  hold a comma, and that a line that can't be read stops the run (rule 7). The row also leaves off its
  empty last cell. Either fault alone is refused. As it's meant, the point is a pull of 200 at 450
  degrees, which fails under every theory, at load 0.725.
- **The program** exits with 0, and says that both points are safe under every theory, with first damage
  at load 1.25 or more. It reads the node number as `sxx`, and each later number one column late, so the
  temperature is 0. The only hint is the warning that one point is colder than the strength data.

It's narrow: it needs an unused column on each side of the numbers, besides the label, and a row that
leaves off as many cells as it has quoted commas. I found no other bug.

### For the owner to decide
README.md or NOTES.md names each of these, so they aren't bugs. I saw each give an answer that could
mislead.

1. **A line that starts with `# ` vanishes without a word, even if it has a cell for each column.** Under
   `node,sxx,…`, the failed point `# 1,400,0,0,0,0,0,20` is skipped, and the rest are "all safe". That now
   reaches units too. `#,ksi,ksi,…` is refused against strengths in MPa, but padded, as `#   ,ksi,ksi,…`,
   it's a comment. Then 58 ksi (400 MPa) is safe by +331% against 250 MPa. Should such a line be warned of?
2. **A file without units matches any.** A pull of 200 at 400 °C, with a line of units, is safe by +11.63%
   against a table in kelvin that has none (`293,250` and `773,130`). Should the report say when only one
   input has units? The ticket asks that it not mention them.
3. **On the map of verdicts, a disagreement hides a point that all three theories fail.** A pull of 900
   (margin −72%) in the same cell as a shear of 135 shows as "only shear fails", and that map has no `##`.
   The counts are right, but it's the only map in the terminal.
4. **A file that's cut just after a line break passes for whole.** The first 8 lines of
   examples/textbook.csv give first damage at 0.925, where the whole file gives 0.78125, with no warning.

Smaller things that I saw:
- A map's caption has four digits, so a part that's far from the origin gets "x from 1000000 to 1000000".
- Interrupting `--margins` keeps the old file, but leaves a hidden one beside it until the next save. It
  was 460 MB in my run.
- If `--map` can't be written, the exit code is 3 and there's no report, but `--margins` has been replaced.

### What I tried
- About 2,200 random parts against a separate model (Jacobi's method), with and without `--fixed` and
  units. They mixed 14 ways to write numbers, shuffled and unused columns, comments, CR LF, very long
  lines, and tables of 1 to 400 strengths. Every margin, verdict, count and first load agreed, and a file
  and a pipe gave the same outputs.
- 13 shapes of 300,000 points with a few failures, including a late outlier, a line, one spot and extreme
  coordinates. The maps showed failure, and were the same shuffled, piped, with `--margins` and on one core.
- Byte-order marks, lone carriage returns, odd numbers, units twice or with nothing below, a file given
  twice over, standard input that's partly read, and extreme loads.
- Pipes that stall for two minutes, as each input and as `--margins`. Outputs that are appended to or full.
  A file of ten million points that grows, is cut, is replaced or is removed during the run.
- 3,000 columns, a million strengths, a million points of 19 digits, and 13 million blank lines and
  comments. None took over 1.5 s.

I compared the pictures' text, but had no viewer to look at them in.

## 2027-01-07, second review, at 65694cf

The code is as it was, so the bug above is still open. I found no bug of a new kind, but that one has two
more forms, which a fix for the first input alone could miss.

### Bug: a quoted comma in a short row shifts the strength data's columns too
With this as the strength data, check the one point `180,0,0,0,0,0,200` under
`sxx,syy,szz,sxy,syz,szx,temperature`.

    grade,batch,temperature,strength,note
    S235,650,20,250,ok
    "S235, rolled",700,200,130

- **The right answer** is to refuse line 3, with exit code 2, since a quoted cell can't hold a comma
  (NOTES.md, and rule 7). As it's meant, the strength at 200 degrees is 130, and the point fails at load 0.722223.
- **The program** exits with 0, and calls the point safe by +31.54%, with no warning at all. It reads the
  row as a strength of 200 at 700 degrees.

It's narrower than the first, since the shifted numbers must still make a table that falls.

### Bug: a quoted line break isn't refused, and a note's second line can become a point
    sxx,syy,szz,sxy,syz,szx,temperature,note
    10,0,0,0,0,0,20,"was
    900,0,0,0,0,0,20,before"

- **The right answer** is to refuse line 2, since a quoted cell can't hold a line break (NOTES.md, and
  rule 7). As CSV, this is one safe point with a note of two lines.
- **The program,** with examples/steel.csv, exits with 0 and reports two points. The second fails, at load
  0.277778. A last cell whose quote is never closed is accepted too.

It's unlikely, since the note's second line has to look like a row.

### For the owner to decide
1. **A second `--fixed` replaces the first without a word.** Take a pull of 100 at 20 degrees, with
   `weld_sxx` 180 and `bolt_sxx` 20. `--fixed weld --fixed bolt` calls it safe by +130%, and the other order
   fails it by −30%. With both stresses it fails at load 0.5. The heading does name the one that was used.
   README.md lists several causes of fixed stress, so a user may well give two. Should that be refused?
2. **A position whose name isn't recognized is 0.** With a header that starts `#x,y,z`, a point at x = 5 is
   reported at "0, 1, 0", `--margins` has 0 for every x, and the map collapses. `x (mm),y (mm),z` does the
   same to both. The margins are right. Should the report say which coordinates it didn't find?
3. **The picture doesn't repeat the warning of a cut-off input.** If `200,0,0,0,0,0,450` loses its last
   two bytes, the report warns, but the picture just gives first damage at 1.23438, where it should be 0.725.

Smaller things that I saw:
- A regular mesh of 21 by 21 points gets blank stripes, so that the map shows a solid plate as 16 pieces.
- From 5,000 points on, a cell of the plot of stresses is 2 pixels wide, and the lines on top of it are 1.5.
  So a beam's failed points, which lie on the axes, are hard to see.
- Three million points in a file took 60 to 120 MB if they lay on a sphere or thinned out toward the
  part's edge. The parts in README.md's table take 20 MB at most.
- `cat p.csv | yields check - … --margins p.csv` replaces the points. The program can't see that file.

### What I tried
- The pictures. There's no browser here, so I drew their shapes, without text, by a script of my own, and
  looked at the sample plate, a graded mesh and a beam. I also checked the cells of all six panels against
  `--margins` and the legends' words, for 200 parts of 1 to 129,600 points, with and without positions,
  `--along` and `--fixed`.
- 60,000 points whose verdicts are known exactly, on turned axes and at scales from 1e-300 to 1e300.
  13,500 were exact ties with the strength. Every verdict was right, and the release, the plain build and
  the build without AVX-512 gave the same bytes.
- About 27,000 loads on fixed stresses that were tiny, nearly at the strength, opposed to the load or nearly
  even, against 120-digit arithmetic. All agreed to eight digits, but for 16 whose ordinary stress was below
  2.3e-308. Passing the printed load to `--load` showed damage all 313 times, and 0.002% less showed none.
- 4,000 files with a byte or two changed, against a separate reader. It agreed on which were refused and at
  what line, and on every position and temperature of the rest. Also 36 ways to write or mismatch units.
- Input from a terminal, a socket that's reset, a pipe that doesn't block, and a byte at a time. Closed
  standard streams, a stopped and resumed run, and four runs that save to one file at once. A limit on file
  size, a private output, and paths such as `p.csv/` and `nodir/../p.csv`.
- A million points as UTF-16, gzipped, with tabs, with only carriage returns, or with 300 MB of zero bytes
  at the end. Each was refused in under half a second.
