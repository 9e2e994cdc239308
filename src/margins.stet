// Every point's margins, as CSV.
import ./digits
import ./yielding { Finding, Findings, Load, Theory }

// The solver is good for about 13 digits, so this leaves out its rounding errors.
const shown_digits = 9

pub fn header(has_positions: Bool) -> Text {
  var text = if has_positions { "point,x,y,z" } else { "point" }
  text.add(",temperature,greatest,least,strength")
  for theory in Theory.all { text.add(",{theory.name}_margin") }
  for theory in Theory.all { text.add(",{theory.name}") }
  text + "\n"
}

fn add_number(edit text: Text, x: F64) { text.add(",{digits.nearest(x, shown_digits)}") }

fn add_row(edit text: Text, finding: Finding, has_positions: Bool, load: Load) {
  if has_positions {
    for coordinate in finding.position { text.add(",{coordinate}") }
  }

  text.add(",{finding.temperature}")
  (greatest, least) = finding.stresses_without_noise()
  add_number(edit text, greatest)
  add_number(edit text, least)
  if finding.capacity is some(capacity) {
    add_number(edit text, capacity.strength)
    for theory in Theory.all {
      // Adding 0 turns -0 into 0.
      margin = yielding.margin(capacity.yield_load(theory), load).round_to(shown_digits) + 0.0
      add_number(edit text, margin)
    }
  } else {
    text.add(",,,,")
  }

  for theory in Theory.all { text.add(",{finding.status(theory, load).name}") }
}

// Adds a row for each point of a batch.
pub fn add_rows(
  edit text: List<u8>,
  batch: Findings,
  points_before: Size,
  has_positions: Bool,
  load: Load,
) {
  for lane in 0..batch.points.count {
    var row = "{points_before + lane + 1}"
    add_row(edit row, batch.get(lane), has_positions, load)
    text.extend("{row}\n")
  }
}
