// Paints each point as soon as a guess at the part's bounds settles its cell, and holds on to it
// until then.
import masks
import ./grid { Canvas, Cells, fine }
import ./outline { Guess, Range }
import ./stress { Row, batch_size }
import ./summary { Shades }
import ./maps

// What each lane leaves on a Canvas.
pub data Marks { shades: Shades = [0; batch_size], bands: [u32; batch_size] = [0; batch_size] }

// Points that are waiting to be painted. The spare lanes leave no mark.
data Held { count: Size = 0, position: [Row; 3] = [stress.zeros; 3], marks: Marks = Marks {} }

// The held points are tried again once they fill this many batches, or twice as many as were left.
const min_retry_size = 64

pub type Painter {
  has_bands: Bool,

  // Every point on the canvases is in the right cell if this guess is right.
  guess: Guess? = none,
  canvases: [Canvas?; 3] = [none; 3],
  held: List<Box<Held>> = [],
  retry_size: Size = min_retry_size,

  // These each count the file's first pieces: enough to cover the points that it has been given,
  // those on its canvases, and those that it lost to a wrong guess.
  pieces_given: Size = 0,
  pieces_painted: Size = 0,
  pub readonly pieces_lost: Size = 0,
}

pub fn Painter.new(has_bands: Bool) -> Painter { Painter { has_bands } }

// Each guess has to come from at least the points that the last one did.
pub fn Painter.follow(edit self, later: Guess) {
  narrowed = @guess?.narrowed(later)
  if narrowed is none {
    @pieces_lost = @pieces_painted
    @canvases = [none; 3]
  }

  guess = narrowed else later
  for axis, range in guess.ranges {
    if range is none { @canvases[axis] = none }
  }

  @guess = guess
  if @held.size >= @retry_size { @retry() }
}

fn Painter.retry(edit self) {
  var waiting = replace(edit @held, [])
  while waiting.pop() is some(held) { @place(held.position, held.marks, held.count) }
  @retry_size = max(min_retry_size, 2 * @held.size)
}

// Adds the first `count` lanes of a batch from the file's piece number `piece`, counting from 0.
pub fn Painter.add(edit self, piece: Size, position: [Row; 3], marks: Marks, count: Size) {
  @pieces_given = max(@pieces_given, piece + 1)
  @place(position, marks, count)
}

// A bit for each lane.
type Lanes = [u64; batch_size / 64]

inline fn each_lane(lanes: Lanes, count: Size, visit: fn(Size)) {
  for i in 0..lanes.size {
    var rest = lanes[i]
    while rest != 0 and 64 * i + masks.first_set_bit(rest) < count {
      visit(64 * i + masks.first_set_bit(rest))
      rest = masks.clear_first_set_bit(rest)
    }
  }
}

// Each lane is in a cell from `first` to `last`. If that leaves any doubt, its `settled` cell is
// the one that isn't shown.
data Places {
  first: Cells = [0; batch_size],
  last: Cells = [0; batch_size],
  settled: Cells = [0; batch_size],
}

// Returns the lanes that are in doubt.
simd fn locate(range: Range, xs: Row, ys: Row, edit places: Places) -> Lanes {
  (first, last) = range.extremes()
  for k in 0..batch_size { places.first[k] = grid.cell_index(first.cell(xs[k], ys[k])) }
  for k in 0..batch_size { places.last[k] = grid.cell_index(last.cell(xs[k], ys[k])) }
  for k in 0..batch_size {
    places.settled[k] = if places.first[k] == places.last[k] {
      places.first[k]
    } else {
      fine * fine
    }
  }

  var in_doubt: Lanes = [0; batch_size / 64]
  for i in 0..in_doubt.size {
    in_doubt[i] = masks.bitmask_x64(k => places.first[64 * i + k] != places.last[64 * i + k])
  }

  in_doubt
}

fn Painter.place(edit self, position: [Row; 3], marks: Marks, count: Size) {
  guess = @guess else {
    for lane in 0..count { @hold(position, marks, lane) }
    return
  }

  var places = Places {}, to_hold: Lanes = [0; batch_size / 64]
  for along in maps.Axis.all {
    range = guess.ranges[Int(along)] else continue
    if @canvases[Int(along)] is none { @canvases[Int(along)] = Canvas(@has_bands) }

    edit canvas = @canvases[Int(along)] else panic("it was just made")
    (across, up) = maps.axes_seen(along)
    in_doubt = locate(range, position[Int(across)], position[Int(up)], edit places)
    canvas.paint(places.settled, marks.shades, marks.bands)
    each_lane(in_doubt, count, lane => {
      if not canvas.hides(
        places.first[lane],
        places.last[lane],
        marks.shades[lane],
        marks.bands[lane],
      ) {
        to_hold[lane / 64] |= u64(1) << (lane % 64)
      }
    })
  }

  // A point that's held isn't lost with the canvases.
  if to_hold.sum(lanes => lanes.count_ones()) < count { @pieces_painted = @pieces_given }
  each_lane(to_hold, count, lane => @hold(position, marks, lane))
}

fn Painter.hold(edit self, position: [Row; 3], marks: Marks, lane: Size) {
  if (@held.last()?.count else batch_size) == batch_size { @held.push(Box.of(Held {})) }

  edit held = @held[@held.size - 1]
  for axis in 0..3 { held.position[axis][held.count] = position[axis][lane] }
  held.marks.shades[held.count] = marks.shades[lane]
  held.marks.bands[held.count] = marks.bands[lane]
  held.count += 1
}

// Paints the held points, now that the bounds are known.
pub fn Painter.finish(edit self, certain: Guess) {
  @retry_size = 0
  @follow(certain)
}

// Returns none if it has painted nothing.
pub fn Painter.take_canvas(edit self, along: maps.Axis) -> Canvas? { @canvases[Int(along)].take() }
