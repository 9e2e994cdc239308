import random
import ./plain_grid

fn canvas_of(frame: Frame, points: [(F64, F64, u8)]) -> Canvas {
  var canvas = Canvas(true)
  cells = points.map(((x, y, _)) => cell_index(frame.scale().cell(x, y)))
  canvas.paint(cells, points.map(point => point.2), points.map(point => u32(0x80) << point.2))
  canvas
}

fn painted(frame: Frame, side: Side, points: [(F64, F64, u8)]) -> Grid {
  Layout(frame, canvas_of(frame, points), side).shades(side)
}

test "up is up, and a cell shows its highest shade" {
  frame = Frame { left: 0.0, right: 3.0, bottom: 0.0, top: 1.5 }
  points: List<(F64, F64, u8)> = [(0.0, 1.5, 1), (3.0, 0.0, 2), (1.2, 0.1, 5), (1.3, 0.2, 3)]
  expect painted(frame, 3, points) == Grid { width: 3, height: 2, shades: [1, 0, 0, 0, 5, 2] }
}

test "a frame may be one point, or as wide as a float" {
  dot = Frame { left: 7.0, right: 7.0, bottom: 7.0, top: 7.0 }
  expect painted(dot, 24, [(7.0, 7.0, 1), (7.0, 7.0, 2)]).shades == [2]

  far = F64.max_value()
  wide = Frame { left: -far, right: far, bottom: 0.0, top: 0.0 }
  expect painted(wide, 3, [(-far, 0.0, 1), (far, 0.0, 2)]).shades == [1, 0, 2]
}

test "a solid mesh has no holes, however many layers it has" {
  across = each(30, 50, 101)
  last = F64(across - 1)
  frame = Frame { left: 0.0, right: last, bottom: 0.0, top: last }
  points =
    List.filled_by(3 * across * across, i => (F64(i % across), F64(i / across % across), u8(1)))
  layout = Layout(frame, canvas_of(frame, points), none)
  expect layout.side >= across / 3
  expect not layout.shades(layout.side).shades.has(0)
}

test "a sliver at the edge joins the row beside it" {
  frame = Frame { left: 0.0, right: 2.0, bottom: 0.0, top: 1.1 }
  expect painted(frame, 2, [(0.0, 1.1, 1), (2.0, 0.0, 2)])
    == Grid { width: 2, height: 1, shades: [1, 2] }
}

test "two merged canvases give the plain map" (seed: u32) {
  var rng = random.new(seed)
  (width, height) = (rng.float(), rng.float())
  frame = Frame { left: 0.0, right: width, bottom: 0.0, top: height }
  points = List.filled_by(1 + rng.below(2000), _ => {
    (width * rng.float().powi(3), height * rng.float(), u8(1 + rng.below(8)))
  })

  var canvas = canvas_of(frame, points[..points.size / 2])
  canvas.merge(canvas_of(frame, points[points.size / 2..]), frame)
  layout = Layout(frame, canvas, none)
  plain = plain_grid.Layout(frame, points.size, none, i => (points[i].0, points[i].1))
  expected = plain.paint(plain.side, points.map(point => point.2))
  expect layout.side == plain.side
  expect layout.shades(layout.side) == expected and layout.bands()[1] == expected
}

test "a point is only hidden if every cell that it may be in already shows as much" {
  var canvas = Canvas(true)
  block: List<u32> = [0, 1, fine, fine + 1]
  missing = each(0..=4)
  for i, cell in block {
    canvas.paint([cell], [if i == missing { 1 } else { 2 }], [0b101])
  }

  expect canvas.hides(0, fine + 1, 2, 0b100) == (missing == 4)
  expect canvas.hides(0, 1, 2, 0b100) == (missing > 1)
  expect canvas.hides(0, fine, 2, 0b100) == (missing != 0 and missing != 2)
  expect not canvas.hides(0, 1, 1, 0b010) and not canvas.hides(0, 2, 0, 0)
}
