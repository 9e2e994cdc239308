// Holds on to points until the part's bounds are known, and then paints them.
import ./grid { Canvas, Cells }
import ./maps { Axis, Bounds }
import ./stress { Row, batch_size }
import ./summary { Shades }

// What each lane leaves on a Canvas.
pub data Marks { shades: Shades = [0; batch_size], bands: [u32; batch_size] = [0; batch_size] }

// Points that are waiting to be painted. The spare lanes leave no mark.
data Held { count: Size = 0, position: [Row; 3] = [stress.zeros; 3], marks: Marks = Marks {} }

pub type Painter { has_bands: Bool, held: List<Box<Held>> = [] }

pub fn Painter.new(has_bands: Bool) -> Painter { Painter { has_bands } }

fn Painter.hold(edit self, position: [Row; 3], marks: Marks, lane: Size) {
  if (@held.last()?.count else batch_size) == batch_size { @held.push(Box.of(Held {})) }

  edit held = @held[@held.size - 1]
  for axis in 0..3 { held.position[axis][held.count] = position[axis][lane] }
  held.marks.shades[held.count] = marks.shades[lane]
  held.marks.bands[held.count] = marks.bands[lane]
  held.count += 1
}

pub fn Painter.add(edit self, position: [Row; 3], marks: Marks, count: Size) {
  for lane in 0..count { @hold(position, marks, lane) }
}

pub fn Painter.finish(self, bounds: Bounds, along: Axis) -> Canvas {
  (across, up) = maps.axes_seen(along)
  scale = bounds.frame(along).scale()
  var canvas = Canvas(@has_bands), cells: Cells = [0; batch_size]
  for held in @held {
    scale.locate(held.position[Int(across)], held.position[Int(up)], edit cells)
    canvas.paint(cells, held.marks.shades, held.marks.bands)
  }

  canvas
}
