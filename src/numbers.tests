import random
import ./written

// Reads the cells as a column, and returns each one's number and size, or none if it's missed.
fn read_cells(cells: [Text], style: Style) -> List<(F64, Int)?> {
  var text = List<u8>(), starts: Cursors = [0; batch_size], nexts: Cursors = [0; batch_size]
  var row = stress.zeros
  for lane, cell in cells {
    starts[lane] = u16(text.size)
    text.extend("{cell},")
  }

  text.grow_to(window_bytes, 0)
  read_column(text, style, ',', starts, edit nexts, edit row)
  List.filled_by(cells.size, lane => {
    if row[lane].is_nan() { none } else { (row[lane], Int(nexts[lane]) - Int(starts[lane]) - 1) }
  })
}

test "the usual ways to write a number aren't missed" {
  cell: Text = each(
    "0",
    "-0",
    "7.",
    ".5",
    "9999999",
    "-38.2365",
    "-141.4992",
    "0.000001",
    "-1.234567E+02",
    "1.234567E-06",
    "9.999999e+09",
    "1.23456E-10",
    "0.000000E+00",
    "2.5e+08",
    "-9.87654321E+23",
  )
  expect read_cells([cell], Style.of(cell)) == [cell.to_float().map(x => (x, cell.size))]
}

test "a cell that isn't missed is read exactly" (seed: u32) {
  var rng = random.new(seed)
  places = if rng.chance(0.4) { 0 } else if rng.chance(0.4) { 6 } else { rng.below(9) }
  style = Style.of(written.number(places, edit rng))
  cells = List.filled_by(batch_size, _ => {
    cell = written.number(places, edit rng)
    if rng.chance(0.5) { written.spoiled(cell, edit rng) } else { cell }
  })

  for lane, found in read_cells(cells, style) {
    (number, size) = found else continue
    (cell, _) = cells[lane].cut(',')
    expect size == cell.size and cell.to_float()?.bits() == number.bits()
  }
}
