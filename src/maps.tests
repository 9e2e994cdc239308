import ./batches { batch_of }
import ./outline
import ./painter
import ./yielding { Finding }

fn finding(position: [F64; 3], yield_loads: [F64; 3]?) -> Finding {
  capacity = yield_loads.map(loads => yielding.Capacity { strength: 1.0, yield_loads: loads })
  temperature = if capacity is none { 600.0 } else { 20.0 }
  Finding { position, temperature, greatest: 0.0, least: 0.0, capacity }
}

fn drawn(findings: [Finding], axis: Axis?) -> Text {
  batch = batch_of(findings)
  var marks = painter.Marks {}, brush = painter.Painter(false)
  summary.shade_verdicts(batch, 1.0, edit marks.shades)
  bounds = Bounds.of(batch.points.position)
  brush.add(0, batch.points.position, marks, findings.size)
  certain = outline.certainty(bounds, axis)
  brush.finish(certain)
  canvas = brush.take_canvas(certain) else panic("it has painted the points")
  text(view(bounds, certain.likeliest, canvas))
}

const safe = [2.0, 2.0, 2.0]
const failed = [0.5, 0.5, 0.5]
const disputed = [2.0, 0.5, 2.0]

test "the part is seen through its thinnest direction, unless another is chosen" {
  findings = [finding([0.0, 0.0, 0.0], safe), finding([4.0, 1.0, 4.0], disputed)]
  expect drawn(findings, none) == "Map of x from 0 to 4 across, and z from 0 to 4 up:\n  SS\n..\n"
  expect drawn(findings, :z) == "Map of x from 0 to 4 across, and y from 0 to 1 up:\n..SS\n"
  expect drawn(findings, :x) == "Map of y from 0 to 1 across, and z from 0 to 4 up:\nSS\n..\n"
}

test "a safe point never hides another, whichever comes first" {
  (loads, symbol) = each((some(failed), "##"), (some(disputed), "SS"), (none, "??"))
  var findings = List.filled(3, finding([0.0; 3], safe))
  findings[each(0..3)] = finding([0.0; 3], loads)
  expect drawn(findings, none).lines()[1] == symbol
}

test "points without positions each get a cell, in reading order" {
  count = each(1, 2, 5, 9, 10, 1297, 360 * 360)
  shades = List.filled_by(count, i => u8(1 + i % 251))
  layout = in_file_order(shades, []).layout
  cells = layout.shades(layout.side)
  expect cells.shades[..count] == shades
  expect cells.shades.size - count < cells.width
}
