import ./maps { Bounds }
import ./outline { Outline }

fn seen(points: [[F64; 3]], times: Int) -> Outline {
  var all = Outline()
  for point in points {
    for _ in 0..times { all.add(Bounds { low: point, high: point }) }
  }

  all
}

// Gives a painter one point from each of three pieces, and the guess that `known` makes.
fn painter_after(known: Outline) -> Painter {
  var painter = Painter(false), marks = Marks {}
  marks.shades[0] = summary.Verdict.all_safe.shade()
  painter.follow(known.guess(none) else panic("it has seen points"))
  for piece in 0..3 { painter.add(piece, [[0.5; batch_size]; 3], marks, 1) }
  painter
}

const corners = [[0.0, 0.0, 0.0], [4.0, 2.0, 1.0]]

fn finished(take painter: Painter, high: [F64; 3]) -> Painter {
  painter.finish(outline.certainty(Bounds { low: [0.0; 3], high }, none))
  painter
}

test "between flat faces, no point is held and none is read again" {
  painter = painter_after(seen(corners, 30))
  expect painter.held.is_empty()
  expect finished(painter, [4.0, 2.0, each(1.0, 1.5)]).pieces_lost == 0
}

test "a wrong guess at a side, or at the thinnest axis, loses what was painted" {
  high = each([4.1, 2.0, 1.0], [4.0, 2.1, 1.0], [4.0, 2.0, 3.0])
  expect finished(painter_after(seen(corners, 30)), high).pieces_lost == 3
}

test "with little to go on, every point is held and none is lost" {
  painter = painter_after(seen(corners, 1))
  expect painter.held[0].count == 3
  expect finished(painter, [9.0, 9.0, 9.0]).pieces_lost == 0
}

test "ties that only turn up after the survey still leave some room" {
  var known = seen(corners, 1)
  for i in 0..30 {
    known.add(Bounds { low: [F64(i) / 100.0, 0.0, 0.0], high: corners[1] })
  }

  known.end_survey()
  for _ in 0..30 { known.add(Bounds { low: corners[0], high: corners[1] }) }

  var painter = painter_after(known)
  painter.finish(outline.certainty(Bounds { low: [-0.00001, 0.0, 0.0], high: corners[1] }, none))
  expect painter.pieces_painted == 3 and painter.pieces_lost == 0
}
