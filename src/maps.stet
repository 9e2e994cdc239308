// Lays the part out flat, and maps the theories' verdicts on it.
import ./digits
import ./grid { Canvas, Frame, Layout, Spot, fine }
import ./lanes
import ./stress { Row }
import ./summary { Verdict }

pub type Axis = x | y | z

// The box that some points lie in. It starts out empty.
pub data Bounds { low: [F64; 3] = [F64.infinity(); 3], high: [F64; 3] = [-F64.infinity(); 3] }

pub spec fn Bounds.has(self, position: [F64; 3]) -> Bool {
  every axis in 0..3 { @low[axis] <= position[axis] <= @high[axis] }
}

pub simd fn Bounds.of(position: [Row; 3]) -> Bounds {
  claim every axis in 0..3 {
    if every x in position[axis] { not x.is_nan() } {
      every x in position[axis] { result.low[axis] <= x <= result.high[axis] }
    }
  }

  var bounds = Bounds {}
  for axis in 0..3 {
    bounds.low[axis] = lanes.least(k => position[axis][k])
    bounds.high[axis] = -lanes.least(k => -position[axis][k])
  }

  bounds
}

// It holds at least one point, and has an end on every side.
pub fn Bounds.is_box(self) -> Bool {
  every i in 0..3 {
    @low[i].is_finite() and @high[i].is_finite() and @low[i] <= @high[i]
  }
}

pub fn Bounds.half_size(self, axis: Axis) -> F64 {
  grid.half_distance(@low[Int(axis)], @high[Int(axis)])
}

pub fn Bounds.thinnest(self) -> Axis {
  [Axis.z, :y, :x].min_by(axis => @half_size(axis)) else panic("there are three axes")
}

pub table axes_seen(along: Axis) -> (Axis, Axis) {
  :x => (:y, :z)
  :y => (:x, :z)
  :z => (:x, :y)
}

pub fn Bounds.frame(self, along: Axis) -> Frame {
  (across, up) = axes_seen(along)
  (a, u) = (Int(across), Int(up))
  Frame { left: @low[a], right: @high[a], bottom: @low[u], top: @high[u] }
}

pub proof fn has_a_scale(bounds: Bounds, along: Axis) {
  require bounds.is_box()

  scale = bounds.frame(along).scale()
  claim scale.left.is_finite()
    and scale.top.is_finite()
    and scale.span.is_finite()
    and scale.span >= 0.0

  frame = bounds.frame(along)
  distance_is_finite(frame.left, frame.right)
  distance_is_finite(frame.bottom, frame.top)
}

proof fn distance_is_finite(low: F64, high: F64) {
  require low.is_finite(), high.is_finite(), low <= high

  claim grid.half_distance(low, high).is_finite() and grid.half_distance(low, high) >= 0.0

  half = F64.max_value() / 2.0
  prove -half <= low / 2.0 <= high / 2.0 <= half
  prove high / 2.0 - low / 2.0 <= half - low / 2.0
  prove half - low / 2.0 <= half - -half
}

pub data View { layout: Layout, caption: Text }

// `canvas` has all the points, as they're seen along that axis.
pub fn view(bounds: Bounds, along: Axis, take canvas: Canvas) -> View {
  claim identical(result.layout.canvas, canvas)
    and result.layout.corner == bounds.frame(along).corner()

  (across, up) = axes_seen(along)
  View {
    layout: Layout(bounds.frame(along), canvas, none),
    caption: "{extent(bounds, across)} across, and {extent(bounds, up)} up",
  }
}

fn extent(bounds: Bounds, axis: Axis) -> Text {
  (low, high) = (bounds.low[Int(axis)], bounds.high[Int(axis)])
  "{axis.name} from {digits.nearest(low, 4)} to {digits.nearest(high, 4)}"
}

type PointCount = Size where it > 0

fn row_size(total: PointCount) -> Size {
  claim result > 0

  (total - 1).isqrt() + 1
}

fn frame_for(total: PointCount) -> Frame {
  per_row = row_size(total)
  Frame { left: 0.0, right: F64(per_row), bottom: -F64(total.ceil_div(per_row)), top: 0.0 }
}

// The place of a point that has no position.
pub spec fn spot_in_order(index: Size, total: PointCount) -> Spot {
  opaque

  per_row = row_size(total)
  frame_for(total).scale().spot(F64(index % per_row) + 0.5, -F64(index / per_row) - 0.5)
}

proof fn order_is_on_the_map(index: Size, total: PointCount) {
  require index < total <= 1 << 48

  claim spot_in_order(index, total).is_up_to(frame_for(total).corner())

  per_row = row_size(total)
  prove per_row <= (1 << 24) + 1
  prove index / per_row + 1 <= total.ceil_div(per_row) <= total
  prove F64(index % per_row) + 0.5 <= F64(per_row)
  prove -F64(total.ceil_div(per_row)) <= -F64(index / per_row) - 0.5
  grid.is_on_the_map(frame_for(total), F64(index % per_row) + 0.5, -F64(index / per_row) - 0.5)
}

// Lays out points that have no positions. `bands` is empty if they aren't wanted.
pub fn in_file_order(shades: [u8], bands: [u32]) -> View {
  require shades.size > 0, bands.is_empty() or bands.size == shades.size

  // Every point shows in its place.
  claim every i, shade in shades {
    result.layout.shows(spot_in_order(i, shades.size), shade, bands.get(i) else 0)
  }

  per_row = row_size(shades.size)
  frame = frame_for(shades.size)
  scale = frame.scale()
  columns = List.filled_by(per_row, x => scale.spot(F64(x) + 0.5, 0.0).column)
  var canvas = Canvas(not bands.is_empty())
  for y in 0..shades.size.ceil_div(per_row) {
    invariant every i in 0..min(y * per_row, shades.size) {
      canvas.shows(spot_in_order(i, shades.size).index(), shades[i], bands.get(i) else 0)
    }

    row_start = scale.spot(0.0, -F64(y) - 0.5).row * fine
    row = shades.chunk_up_to(y, per_row)
    cells = columns[..row.size].map(column => u32(row_start + column))
    prove every i in y * per_row..y * per_row + row.size {
      cells[i - y * per_row] == spot_in_order(i, shades.size).index()
    } by {
      prove i / per_row == y and i % per_row == i - y * per_row
    }

    canvas.paint(cells, row, if bands.is_empty() { bands } else { bands.chunk_up_to(y, per_row) })
  }

  prove every i in 0..shades.size { spot_in_order(i, shades.size).is_up_to(frame.corner()) } by {
    order_is_on_the_map(i, shades.size)
  }

  View {
    layout: Layout(frame, canvas, min(per_row, grid.max_side)),
    caption: "the points in the file's order, {per_row.with_commas()} to a row",
  }
}

// Each cell is two characters wide, which is about square in a terminal.
const max_text_side = 36

fn symbol_of(shade: u8) -> Text {
  if shade == grid.blank { "  " } else { Verdict.with_shade(shade).symbol }
}

pub fn text(view: View) -> Text {
  cells = view.layout.shades(min(view.layout.side, max_text_side))
  var drawn = "Map of {view.caption}:\n"
  for index in 0..cells.height {
    symbols = cells.row(index).map(shade => symbol_of(shade))
    drawn.add("{symbols.join("").trim_end()}\n")
  }

  drawn
}
