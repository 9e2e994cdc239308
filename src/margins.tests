import random
import ./batches { batch_of }
import ./digits
import ./yielding { Capacity, Finding }

// Writes one point's row, a number at a time.
fn plain_row(number: Int, finding: Finding, has_positions: Bool, load: Load) -> Text {
  var cells: List<Text> = ["{number}"]
  if has_positions { cells.append(finding.position.map(x => "{x}")) }
  cells.push("{finding.temperature}")
  (greatest, least) = finding.stresses_without_noise()
  for x in [greatest, least] { cells.push("{digits.nearest(x, 9)}") }
  if finding.capacity is some(capacity) {
    cells.push("{digits.nearest(capacity.strength, 9)}")
    for yield_load in capacity.yield_loads {
      cells.push("{digits.nearest((yield_load / load - 1.0).round_to(9), 9)}")
    }
  } else {
    cells.grow_by(4, "")
  }

  for theory in Theory.all { cells.push(finding.status(theory, load).name) }
  cells.join(",") + "\n"
}

fn any_size(is_wild: Bool, edit rng: random.Rng) -> F64 {
  if is_wild and rng.chance(0.2) {
    return [0.0, 1.0, 1.0 - 1e-12, 1e300, 10.0.powi(rng.below(40) - 20) * rng.float()][rng.below(5)]
  }

  (300.0 * rng.float().powi(4)).round_to(rng.below(12))
}

test "a batch's rows are the plain ones" (
  seed: u32,
  has_positions: Bool,
  is_wild: Bool,
  before: u32,
) {
  var rng = random.new(seed)
  load = if rng.chance(0.5) { 1.0 } else { 0.1 + rng.float() }
  findings = List.filled_by(1 + rng.below(batch_size), _ => {
    x = List.filled_by(9, _ => any_size(is_wild, edit rng))
    is_known = rng.chance(0.9)
    last_load = if is_wild and rng.chance(0.02) { F64.infinity() } else { x[8] }
    Finding {
      position: [x[0], -x[1], x[2]],
      temperature: if is_known { 500.0 - x[0] } else { 501.0 + x[0] },
      greatest: x[3],
      least: -x[4],
      capacity: if is_known {
        Capacity { strength: x[5], yield_loads: [x[6], x[7], last_load] }
      } else {
        none
      },
    }
  })

  batch = batch_of(findings)
  var printer = Printer(has_positions, load), shades: Shades = [0; batch_size]
  var rows = Rows { buffer: List.filled(1000, '?') }
  summary.shade_verdicts(batch, load, edit shades)
  printer.add_rows(batch, shades, before, edit rows)
  expected = List.filled_by(
    findings.size,
    i => plain_row(Int(before) + i + 1, findings[i], has_positions, load),
  )
  expect rows.text().utf8() == expected.join("")
}
