fn painted(frame: Frame, side: Side, points: [(F64, F64, u8)]) -> Grid {
  layout = Layout(frame, points.size, side, i => (points[i].0, points[i].1))
  layout.paint(side, points.map(point => point.2))
}

test "up is up, and a cell shows its highest shade" {
  frame = Frame { left: 0.0, right: 3.0, bottom: 0.0, top: 1.5 }
  points: List<(F64, F64, u8)> = [(0.0, 1.5, 1), (3.0, 0.0, 2), (1.2, 0.1, 5), (1.3, 0.2, 3)]
  expect painted(frame, 3, points) == Grid { width: 3, height: 2, shades: [1, 0, 0, 0, 5, 2] }
}

test "a frame may be one point, or as wide as a float" {
  dot = Frame { left: 7.0, right: 7.0, bottom: 7.0, top: 7.0 }
  expect painted(dot, 24, [(7.0, 7.0, 1), (7.0, 7.0, 2)]).shades == [2]

  far = F64.max_value()
  wide = Frame { left: -far, right: far, bottom: 0.0, top: 0.0 }
  expect painted(wide, 3, [(-far, 0.0, 1), (far, 0.0, 2)]).shades == [1, 0, 2]
}

test "a solid mesh has no holes, however many layers it has" {
  across = each(30, 50, 101)
  last = F64(across - 1)
  frame = Frame { left: 0.0, right: last, bottom: 0.0, top: last }
  count = 3 * across * across
  layout = Layout(frame, count, none, i => (F64(i % across), F64(i / across % across)))
  expect layout.side >= across / 3
  expect not layout.paint(layout.side, List.filled(count, u8(1))).shades.has(0)
}

test "a sliver at the edge joins the row beside it" {
  frame = Frame { left: 0.0, right: 2.0, bottom: 0.0, top: 1.1 }
  expect painted(frame, 2, [(0.0, 1.1, 1), (2.0, 0.0, 2)])
    == Grid { width: 2, height: 1, shades: [1, 2] }
}
