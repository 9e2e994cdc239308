# Reviews

## 2027-01-07, at f90ae5e

### Bug: a quoted comma in a short row shifts its columns, and a failed point is called safe
With this as q.csv, run `yields check q.csv --strength examples/steel.csv`. A pipe gives the same.

    part,node,sxx,syy,szz,sxy,syz,szx,temperature,note
    flange,1,10,0,0,0,0,0,20,ok
    "web, left",2,200,0,0,0,0,0,450

- **The right answer** is to refuse line 3, with exit code 2. NOTES.md says that a quoted cell can't
  hold a comma, and that a line that can't be read stops the run (rule 7). The row also leaves off its
  empty last cell. Either fault alone is refused. As it's meant, the point is a pull of 200 at 450
  degrees, which fails under every theory, at load 0.725.
- **The program** exits with 0, and says that both points are safe under every theory, with first damage
  at load 1.25 or more. It reads the node number as `sxx`, and each later number one column late, so the
  temperature is 0. The only hint is the warning that one point is colder than the strength data.

It's narrow: it needs an unused column on each side of the numbers, besides the label, and a row that
leaves off as many cells as it has quoted commas. I found no other bug.

### For the owner to decide
README.md or NOTES.md names each of these, so they aren't bugs. I saw each give an answer that could
mislead.

1. **A line that starts with `# ` vanishes without a word, even if it has a cell for each column.** Under
   `node,sxx,…`, the failed point `# 1,400,0,0,0,0,0,20` is skipped, and the rest are "all safe". That now
   reaches units too. `#,ksi,ksi,…` is refused against strengths in MPa, but padded, as `#   ,ksi,ksi,…`,
   it's a comment. Then 58 ksi (400 MPa) is safe by +331% against 250 MPa. Should such a line be warned of?
2. **A file without units matches any.** A pull of 200 at 400 °C, with a line of units, is safe by +11.63%
   against a table in kelvin that has none (`293,250` and `773,130`). Should the report say when only one
   input has units? The ticket asks that it not mention them.
3. **On the map of verdicts, a disagreement hides a point that all three theories fail.** A pull of 900
   (margin −72%) in the same cell as a shear of 135 shows as "only shear fails", and that map has no `##`.
   The counts are right, but it's the only map in the terminal.
4. **A file that's cut just after a line break passes for whole.** The first 8 lines of
   examples/textbook.csv give first damage at 0.925, where the whole file gives 0.78125, with no warning.

Smaller things that I saw:
- A map's caption has four digits, so a part that's far from the origin gets "x from 1000000 to 1000000".
- Interrupting `--margins` keeps the old file, but leaves a hidden one beside it until the next save. It
  was 460 MB in my run.
- If `--map` can't be written, the exit code is 3 and there's no report, but `--margins` has been replaced.

### What I tried
- About 2,200 random parts against a separate model (Jacobi's method), with and without `--fixed` and
  units. They mixed 14 ways to write numbers, shuffled and unused columns, comments, CR LF, very long
  lines, and tables of 1 to 400 strengths. Every margin, verdict, count and first load agreed, and a file
  and a pipe gave the same outputs.
- 13 shapes of 300,000 points with a few failures, including a late outlier, a line, one spot and extreme
  coordinates. The maps showed failure, and were the same shuffled, piped, with `--margins` and on one core.
- Byte-order marks, lone carriage returns, odd numbers, units twice or with nothing below, a file given
  twice over, standard input that's partly read, and extreme loads.
- Pipes that stall for two minutes, as each input and as `--margins`. Outputs that are appended to or full.
  A file of ten million points that grows, is cut, is replaced or is removed during the run.
- 3,000 columns, a million strengths, a million points of 19 digits, and 13 million blank lines and
  comments. None took over 1.5 s.

I compared the pictures' text, but had no viewer to look at them in.
