// Every point's margins, as CSV.
import ./lanes
import ./printing { PrintedColumn, Precision, max_cell_bytes }
import ./stress { Row, batch_size }
import ./summary { Shades, Verdict }
import ./yielding { Findings, Load, Theory }

pub fn header(has_positions: Bool) -> Text {
  var text = if has_positions { "point,x,y,z" } else { "point" }
  text.add(",temperature,greatest,least,strength")
  for theory in Theory.all { text.add(",{theory.name}_margin") }
  for theory in Theory.all { text.add(",{theory.name}") }
  text + "\n"
}

// The end of a row, padded so that it's copied in one step.
data Ending { text: [u8; 32], size: Int where 0 <= it <= 32 }

fn ending(verdict: Verdict) -> Ending {
  text = Theory.all.map(theory => ",{verdict.status(theory).name}").join("") + "\n"
  var padded = [u8(0); 32]
  padded[..text.size].copy_from(text)
  Ending { text: padded, size: text.size }
}

const endings: List<Ending> = Verdict.all.map(verdict => ending(verdict))

const max_columns = 11
const max_row_bytes = max_columns * max_cell_bytes + 32

// Turns batches into rows. It has a column for each of a row's numbers, in the header's order.
pub type Printer { has_positions: Bool, load: Load, columns: List<PrintedColumn> }

pub fn Printer.new(has_positions: Bool, load: Load) -> Printer {
  Printer {
    has_positions,
    load,
    columns: List.filled(
      if has_positions { max_columns } else { max_columns - 3 },
      PrintedColumn(),
    ),
  }
}

// The last six columns are results, and the others are as they were read.
inline fn Printer.precision(self, index: Size) -> Precision {
  if index < @columns.size - 6 { :exact } else { :rounded }
}

// Rows of text, at the start of a buffer that may have been used before.
pub data Rows { buffer: List<u8> = [], size: Size = 0 }

pub fn Rows.text(self) -> [u8] { @buffer[..@size] }

simd fn number_points(points_before: Size, edit numbers: Row) {
  for k in 0..batch_size { numbers[k] = F64(points_before + 1 + k) }
}

simd fn remove_noise(stresses: Row, others: Row, edit shown: Row) {
  for k in 0..batch_size { shown[k] = yielding.without_noise(stresses[k], others[k]) }
}

// Adding a whole half would round this very number up.
const nearly_half = 0.499_999_999_999_999_94

// Each margin is rounded to nine places, so that one near 0 doesn't show the solver's errors.
simd fn find_margins(yield_loads: Row, load: Load, edit shown: Row) {
  for k in 0..batch_size {
    billionths = yielding.margin(yield_loads[k], load) * 1e9
    shown[k] =
      (billionths + if billionths < 0.0 { -nearly_half } else { nearly_half }).trunc() / 1e9
  }

  // That's what `round_to` does, but for numbers so large that they have no such digits.
  if lanes.least(k => if shown[k] >= 1e6 { 0.0 } else { 1.0 }) == 0.0 {
    for k in 0..batch_size { shown[k] = yielding.margin(yield_loads[k], load).round_to(9) }
  }
}

fn Printer.fill_columns(edit self, batch: Findings, points_before: Size) {
  number_points(points_before, edit @columns[0].numbers)
  if @has_positions {
    for axis in 0..3 { @columns[1 + axis].numbers = batch.points.position[axis] }
  }

  edit last = @columns[@columns.size - 7..]
  last[0].numbers = batch.points.temperature
  remove_noise(batch.solved.greatest, batch.solved.least, edit last[1].numbers)
  remove_noise(batch.solved.least, batch.solved.greatest, edit last[2].numbers)
  last[3].numbers = batch.strength
  for i in 0..3 {
    find_margins(batch.yield_loads[i], @load, edit last[4 + i].numbers)
  }
}

// Adds a row for each point of a batch.
pub fn Printer.add_rows(
  edit self,
  batch: Findings,
  verdicts: Shades,
  points_before: Size,
  edit rows: Rows,
) {
  @fill_columns(batch, points_before)
  for i in 0..@columns.size { @columns[i].print(@precision(i), i == 0) }

  // An unknown point has no strength or margins.
  for lane in 0..batch.points.count {
    if not batch.is_known(lane) {
      for edit column in @columns[@columns.size - 4..] { column.leave_empty(lane) }
    }
  }

  rows.buffer.grow_to(rows.size + batch.points.count * max_row_bytes, 0)
  rows.size = @write_rows(verdicts[..batch.points.count], edit rows.buffer, rows.size)
}

fn Printer.write_rows(self, verdicts: [u8], edit text: [u8], start: Size) -> Size {
  require verdicts.size <= batch_size

  var at = start
  for lane, shade in verdicts {
    edit row = text[at..at + max_row_bytes]

    // A row of quick cells is under 256 bytes long, and one with a missed cell is written again.
    var quick_size: u8 = 0, flags: u8 = 0
    for column in @columns {
      cell_size = column.write(lane, edit row[quick_size..])
      quick_size = quick_size +% cell_size
      flags |= cell_size
    }

    size = if flags & printing.missed == 0 {
      Int(quick_size)
    } else {
      @write_slowly(lane, edit row)
    }

    statuses = endings[Int(Verdict.with_shade(shade))]
    row[size..size + 32].copy_from(statuses.text)
    at += size + statuses.size
  }

  at
}

// Writes a lane's numbers, and returns their size.
fn Printer.write_slowly(self, lane: Size, edit row: [u8]) -> Size {
  var size = 0
  for i, column in @columns {
    cell_size = column.write(lane, edit row[size..])
    if cell_size != printing.missed {
      size += cell_size
      continue
    }

    if i > 0 {
      row[size] = ','
      size += 1
    }

    plain = printing.plain_text(column.numbers[lane], @precision(i))
    row[size..size + plain.size].copy_from(plain)
    size += plain.size
  }

  size
}
