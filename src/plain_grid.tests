// A plain way to make a map, which keeps every point's place until it paints.
import ./grid { Frame, Grid, Side }

const fine = 720

type Spot { column: u16, row: u16 } where column < fine, row < fine

// Where each point is, and the finest grid that suits them.
pub type Layout { spots: List<Spot>, corner: Spot, pub readonly side: Side }

// Halving first keeps a distance finite.
fn half_distance(low: F64, high: F64) -> F64 { high / 2.0 - low / 2.0 }

// Both axes have the same scale. A point outside the frame lands on its edge.
fn spot_in(frame: Frame, x: F64, y: F64) -> Spot {
  span = max(half_distance(frame.left, frame.right), half_distance(frame.bottom, frame.top))
  if span == 0.0 { return Spot { column: 0, row: 0 } }

  across = half_distance(frame.left, x.clamp(frame.left, frame.right)) / span
  down = half_distance(y.clamp(frame.bottom, frame.top), frame.top) / span
  Spot { column: fine_place(across), row: fine_place(down) }
}

fn fine_place(share: F64) -> u16 { u16((share * F64(fine)).to_int_clamped(0, fine - 1)) }

// With no `side`, it chooses one from how densely the points lie.
pub fn Layout.new(
  frame: Frame,
  count: Size,
  side: Side?,
  position: pure fn(Int) -> (F64, F64),
) -> Layout {
  spots = List.filled_by(count, i => {
    (x, y) = position(i)
    spot_in(frame, x, y)
  })

  chosen = side else fitting_side(spots)
  Layout { spots, corner: spot_in(frame, frame.right, frame.bottom), side: chosen }
}

// Keeps the first of the spots in each cell of a grid that's `side` wide.
fn one_per_cell(spots: [Spot], side: Int) -> List<Spot> {
  var is_taken = List.filled(side * side, false), kept = List<Spot>()
  for spot in spots {
    cell = scaled(spot.row, side) * side + scaled(spot.column, side)
    if not is_taken[cell] { kept.push(spot) }
    is_taken[cell] = true
  }

  kept
}

fn scaled(place: u16, side: Int) -> Int { Int(place) * side / fine }

const usual_sides: List<Side> = [360, 240, 180, 120, 90, 60, 45, 36]

// Cells that are smaller than the gaps between points would make a solid part look full of holes.
// So this returns the finest grid whose filled cells hold three different spots on average.
fn fitting_side(spots: [Spot]) -> Side {
  distinct = one_per_cell(spots, fine)
  for side in usual_sides {
    if 3 * one_per_cell(distinct, side).size <= distinct.size { return side }
  }

  distinct.size.clamp(1, 24)
}

// This rounds to the nearest, so that a sliver at the edge joins the cells beside it, and doesn't
// make a ragged row of its own.
fn cells_to(edge: u16, side: Side) -> Size { max(1, (Int(edge) * side + fine / 2) / fine) }

// `shades` has one for each point.
pub fn Layout.paint(self, side: Side, shades: [u8]) -> Grid {
  width = cells_to(@corner.column, side)
  height = cells_to(@corner.row, side)
  cells = @spots.map(spot => {
    u32(min(scaled(spot.row, side), height - 1) * width + min(scaled(spot.column, side), width - 1))
  })

  Grid { width, height, shades: highest_shades(width * height, cells, shades) }
}

fn highest_shades(size: Size, cells: [u32], shades: [u8]) -> List<u8> {
  var highest = List.filled(size, u8(0))
  for at, cell in cells { highest[cell] = max(highest[cell], shades[at]) }

  highest
}
