// Every point's margins, as CSV.
import io
import parallel
import ./digits
import ./scan { Part }
import ./yielding { Finding, Load, Theory }

// The solver is good for about 13 digits, so this leaves out its rounding errors.
const shown_digits = 9

const rows_per_piece = 2048
const pieces_at_once = 32

fn header(has_positions: Bool) -> Text {
  var text = if has_positions { "point,x,y,z" } else { "point" }
  text.add(",temperature,greatest,least,strength")
  for theory in Theory.all { text.add(",{theory.name}_margin") }
  for theory in Theory.all { text.add(",{theory.name}") }
  text + "\n"
}

fn add_number(edit text: Text, x: F64) { text.add(",{digits.nearest(x, shown_digits)}") }

fn add_row(edit text: Text, finding: Finding, has_positions: Bool, load: Load) {
  if has_positions {
    for coordinate in finding.position { text.add(",{coordinate}") }
  }

  text.add(",{finding.temperature}")
  (greatest, least) = finding.stresses_without_noise()
  add_number(edit text, greatest)
  add_number(edit text, least)
  if finding.capacity is some(capacity) {
    add_number(edit text, capacity.strength)
    for theory in Theory.all {
      // Adding 0 turns -0 into 0.
      margin = yielding.margin(capacity.yield_load(theory), load).round_to(shown_digits) + 0.0
      add_number(edit text, margin)
    }
  } else {
    text.add(",,,,")
  }

  for theory in Theory.all { text.add(",{finding.status(theory, load).name}") }
}

fn piece(part: Part, start: Size, load: Load) -> Text {
  var text = ""
  for i, finding in part.findings[start..].first_items(rows_per_piece) {
    text.add("{start + i + 1}")
    add_row(edit text, finding, part.has_positions, load)
    text.push('\n')
  }

  text
}

pub fn write(part: Part, load: Load, add: fn([u8]) fails io.Error) {
  add(header(part.has_positions))
  starts = List.filled_by(part.findings.size.ceil_div(rows_per_piece), i => i * rows_per_piece)
  for group in starts.chunks(pieces_at_once) {
    for text in parallel.map(group, start => piece(part, start, load)) { add(text) }
  }
}
