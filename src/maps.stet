// Lays the part out flat, and maps the theories' verdicts on it.
import ./digits
import ./grid { Frame, Layout }
import ./scan { Part }
import ./summary { Verdict }
import ./yielding { Finding }

pub type Axis = x | y | z

pub data View { layout: Layout, caption: Text }

// Looks along `axis`, or else along the one in which the part is thinnest.
pub fn view(part: Part, axis: Axis?) -> View {
  if not part.has_positions { return in_file_order(part.findings.size) }

  (low, high) = bounds(part.findings)
  thinnest = [Axis.z, :y, :x].min_by(each => grid.half_distance(low[Int(each)], high[Int(each)]))
  (across, up) = axes_seen(axis else thinnest else panic("there are three axes"))
  (a, u) = (Int(across), Int(up))
  frame = Frame { left: low[a], right: high[a], bottom: low[u], top: high[u] }
  findings = part.findings
  View {
    layout: Layout(
      frame,
      findings.size,
      none,
      i => (findings[i].position[a], findings[i].position[u]),
    ),
    caption: "{extent(across, low[a], high[a])} across, and {extent(up, low[u], high[u])} up",
  }
}

table axes_seen(along: Axis) -> (Axis, Axis) {
  :x => (:y, :z)
  :y => (:x, :z)
  :z => (:x, :y)
}

fn extent(axis: Axis, low: F64, high: F64) -> Text {
  "{axis.name} from {digits.nearest(low, 4)} to {digits.nearest(high, 4)}"
}

fn bounds(findings: [Finding]) -> ([F64; 3], [F64; 3]) {
  var low = [F64.infinity(); 3], high = [-F64.infinity(); 3]
  for finding in findings {
    for k in 0..3 {
      if finding.position[k] < low[k] { low[k] = finding.position[k] }
      if finding.position[k] > high[k] { high[k] = finding.position[k] }
    }
  }

  (low, high)
}

fn in_file_order(count: Size) -> View {
  require count > 0

  per_row = (count - 1).isqrt() + 1
  frame = Frame { left: 0.0, right: F64(per_row), bottom: -F64(count.ceil_div(per_row)), top: 0.0 }
  side = min(per_row, grid.max_side)
  View {
    layout: Layout(frame, count, side, i => (F64(i % per_row) + 0.5, -F64(i / per_row) - 0.5)),
    caption: "the points in the file's order, {per_row.with_commas()} to a row",
  }
}

// Each cell is two characters wide, which is about square in a terminal.
const max_text_side = 36

pub fn text(view: View, verdict_shades: [u8]) -> Text {
  cells = view.layout.paint(min(view.layout.side, max_text_side), verdict_shades)
  var drawn = "Map of {view.caption}:\n"
  for index in 0..cells.height {
    symbols =
      cells.row(index).map(shade => if shade == 0 { "  " } else { Verdict.all[shade - 1].symbol })
    drawn.add("{symbols.join("").trim_end()}\n")
  }

  drawn
}
