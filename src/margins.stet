// Every point's margins, as CSV.
import arrays
import ./printing { Column, max_cell_bytes, shown_digits }
import ./stress { Row, batch_size }
import ./summary { Shades, Verdict }
import ./yielding { Findings, Load, Theory }

pub fn header(has_positions: Bool) -> Text {
  var text = if has_positions { "point,x,y,z" } else { "point" }
  text.add(",temperature,greatest,least,strength")
  for theory in Theory.all { text.add(",{theory.name}_margin") }
  for theory in Theory.all { text.add(",{theory.name}") }
  text + "\n"
}

// The end of a row, padded so that it's copied in one step.
data Ending { text: [u8; 32], size: Int where 0 <= it <= 32 }

fn ending(verdict: Verdict) -> Ending {
  text = Theory.all.map(theory => verdict.status(theory).name).join(",") + "\n"
  Ending { text: arrays.filled_by(i => text.get(i) else 0), size: text.size }
}

const endings: List<Ending> = Verdict.all.map(verdict => ending(verdict))

// Turns batches into rows. It has a column for each of a row's numbers, in the header's order.
pub type Printer { has_positions: Bool, load: Load, columns: List<Column> }

pub fn Printer.new(has_positions: Bool, load: Load) -> Printer {
  given = List.filled(if has_positions { 5 } else { 2 }, Column(:exact))
  Printer { has_positions, load, columns: given + List.filled(6, Column(:rounded)) }
}

simd fn number_points(points_before: Size, edit numbers: Row) {
  for k in 0..batch_size { numbers[k] = F64(points_before + 1 + k) }
}

simd fn remove_noise(stresses: Row, others: Row, edit shown: Row) {
  for k in 0..batch_size { shown[k] = yielding.without_noise(stresses[k], others[k]) }
}

simd fn find_margins(yield_loads: Row, load: Load, edit shown: Row) {
  for k in 0..batch_size {
    shown[k] = yielding.margin(yield_loads[k], load).round_to(shown_digits)
  }
}

fn Printer.fill_columns(edit self, batch: Findings, points_before: Size) {
  number_points(points_before, edit @columns[0].numbers)
  if @has_positions {
    for axis in 0..3 { @columns[1 + axis].numbers = batch.points.position[axis] }
  }

  edit last = @columns[@columns.size - 7..]
  last[0].numbers = batch.points.temperature
  remove_noise(batch.solved.greatest, batch.solved.least, edit last[1].numbers)
  remove_noise(batch.solved.least, batch.solved.greatest, edit last[2].numbers)
  last[3].numbers = batch.strength
  for i in 0..3 {
    find_margins(batch.yield_loads[i], @load, edit last[4 + i].numbers)
  }
}

// Adds a row for each point of a batch.
pub fn Printer.add_rows(
  edit self,
  batch: Findings,
  verdicts: Shades,
  points_before: Size,
  edit text: List<u8>,
) {
  @fill_columns(batch, points_before)
  for edit column in @columns { column.print() }

  // An unknown point has no strength or margins.
  for lane in 0..batch.points.count {
    if not batch.is_known(lane) {
      for edit column in @columns[@columns.size - 4..] { column.leave_empty(lane) }
    }
  }

  var at = text.size
  text.grow_by(batch.points.count * (@columns.size * max_cell_bytes + 32), 0)
  for lane in 0..batch.points.count {
    for column in @columns { at = column.write(lane, edit text, at) }
    statuses = endings[verdicts[lane] - 1]
    text[at..at + 32].copy_from(statuses.text)
    at += statuses.size
  }

  text.truncate(at)
}
