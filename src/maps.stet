// Lays the part out flat, and maps the theories' verdicts on it.
import ./digits
import ./grid { Canvas, Frame, Layout, fine }
import ./lanes
import ./stress { Row }
import ./summary { Verdict }

pub type Axis = x | y | z

// The box that some points lie in. It starts out empty.
pub data Bounds { low: [F64; 3] = [F64.infinity(); 3], high: [F64; 3] = [-F64.infinity(); 3] }

pub simd fn Bounds.of(position: [Row; 3]) -> Bounds {
  var bounds = Bounds {}
  for axis in 0..3 {
    bounds.low[axis] = lanes.least(k => position[axis][k])
    bounds.high[axis] = -lanes.least(k => -position[axis][k])
  }

  bounds
}

// It holds at least one point, and has an end on every side.
pub fn Bounds.is_box(self) -> Bool {
  every i in 0..3 {
    @low[i].is_finite() and @high[i].is_finite() and @low[i] <= @high[i]
  }
}

pub fn Bounds.half_size(self, axis: Axis) -> F64 {
  grid.half_distance(@low[Int(axis)], @high[Int(axis)])
}

pub fn Bounds.thinnest(self) -> Axis {
  [Axis.z, :y, :x].min_by(axis => @half_size(axis)) else panic("there are three axes")
}

pub table axes_seen(along: Axis) -> (Axis, Axis) {
  :x => (:y, :z)
  :y => (:x, :z)
  :z => (:x, :y)
}

pub fn Bounds.frame(self, along: Axis) -> Frame {
  (across, up) = axes_seen(along)
  (a, u) = (Int(across), Int(up))
  Frame { left: @low[a], right: @high[a], bottom: @low[u], top: @high[u] }
}

pub proof fn has_a_scale(bounds: Bounds, along: Axis) {
  require bounds.is_box()

  scale = bounds.frame(along).scale()
  claim scale.left.is_finite()
    and scale.top.is_finite()
    and scale.span.is_finite()
    and scale.span >= 0.0

  frame = bounds.frame(along)
  distance_is_finite(frame.left, frame.right)
  distance_is_finite(frame.bottom, frame.top)
}

proof fn distance_is_finite(low: F64, high: F64) {
  require low.is_finite(), high.is_finite(), low <= high

  claim grid.half_distance(low, high).is_finite() and grid.half_distance(low, high) >= 0.0

  half = F64.max_value() / 2.0
  prove -half <= low / 2.0 <= high / 2.0 <= half
  prove high / 2.0 - low / 2.0 <= half - low / 2.0
  prove half - low / 2.0 <= half - -half
}

pub data View { layout: Layout, caption: Text }

// `canvas` has all the points, as they're seen along that axis.
pub fn view(bounds: Bounds, along: Axis, take canvas: Canvas) -> View {
  (across, up) = axes_seen(along)
  View {
    layout: Layout(bounds.frame(along), canvas, none),
    caption: "{extent(bounds, across)} across, and {extent(bounds, up)} up",
  }
}

fn extent(bounds: Bounds, axis: Axis) -> Text {
  (low, high) = (bounds.low[Int(axis)], bounds.high[Int(axis)])
  "{axis.name} from {digits.nearest(low, 4)} to {digits.nearest(high, 4)}"
}

// Lays out points that have no positions. `bands` is empty if they aren't wanted.
pub fn in_file_order(shades: [u8], bands: [u32]) -> View {
  require shades.size > 0

  per_row = (shades.size - 1).isqrt() + 1
  row_count = shades.size.ceil_div(per_row)
  frame = Frame { left: 0.0, right: F64(per_row), bottom: -F64(row_count), top: 0.0 }
  scale = frame.scale()
  columns = List.filled_by(per_row, x => grid.cell_index(scale.column(F64(x) + 0.5)))
  var canvas = Canvas(not bands.is_empty())
  for y in 0..row_count {
    row_start = grid.cell_index(scale.row(-F64(y) - 0.5)) * fine
    row = shades.chunk_up_to(y, per_row)
    cells = columns[..row.size].map(column => row_start + column)
    canvas.paint(cells, row, if bands.is_empty() { bands } else { bands.chunk_up_to(y, per_row) })
  }

  View {
    layout: Layout(frame, canvas, min(per_row, grid.max_side)),
    caption: "the points in the file's order, {per_row.with_commas()} to a row",
  }
}

// Each cell is two characters wide, which is about square in a terminal.
const max_text_side = 36

pub fn text(view: View) -> Text {
  cells = view.layout.shades(min(view.layout.side, max_text_side))
  var drawn = "Map of {view.caption}:\n"
  for index in 0..cells.height {
    symbols =
      cells.row(index).map(shade => if shade == 0 { "  " } else { Verdict.all[shade - 1].symbol })
    drawn.add("{symbols.join("").trim_end()}\n")
  }

  drawn
}
