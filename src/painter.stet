// Paints each point as soon as a guess at the part's bounds settles its cell, and holds on to it
// until then.
part proofs/painter

import masks
import ./grid { Canvas, Cells, Scale, Spot, fine }
import ./lanes { Lane }
import ./outline { Guess, Range }
import ./stress { Row, batch_size }
import ./summary { Shades }
import ./yielding { Count }
import ./maps { Axis }

// What each lane leaves on a Canvas.
pub data Marks { shades: Shades = [0; batch_size], bands: [u32; batch_size] = [0; batch_size] }

// All that the maps show of one point.
pub data Mark { position: [F64; 3], shade: u8, bands: u32 }

pub spec fn mark_in(position: [Row; 3], marks: Marks, lane: Int) -> Mark {
  require 0 <= lane < batch_size

  Mark {
    position: [position[0][lane], position[1][lane], position[2][lane]],
    shade: marks.shades[lane],
    bands: marks.bands[lane],
  }
}

pub spec fn Mark.spot(self, along: Axis, scale: Scale) -> Spot {
  (across, up) = maps.axes_seen(along)
  scale.spot(@position[Int(across)], @position[Int(up)])
}

// The canvas shows at least this mark, in the cell that this scale gives it.
pub spec fn Mark.is_on(self, canvas: Canvas, along: Axis, scale: Scale) -> Bool {
  canvas.shows(@spot(along, scale).index(), @shade, @bands)
}

// So it does for any scale that's still allowed.
spec fn Mark.is_settled(self, canvas: Canvas, along: Axis, range: Range) -> Bool {
  opaque

  every scale: Scale {
    if range.allows(scale) { @is_on(canvas, along, scale) }
  }
}

// So it does along any axis that's still allowed.
spec fn Mark.is_painted(self, canvases: [Canvas?; 3], guess: Guess?) -> Bool {
  opaque

  guess is some(known) and every along: Axis {
    if known.ranges[Int(along)] is some(range) {
      canvases[Int(along)] is some(canvas) and @is_settled(canvas, along, range)
    }
  }
}

// Points that are waiting to be painted. The spare lanes leave no mark.
data Held { count: Count = 0, position: [Row; 3] = [stress.zeros; 3], marks: Marks = Marks {} }

spec fn Mark.is_in(self, held: Held) -> Bool {
  any lane in 0..held.count { identical(self, mark_in(held.position, held.marks, lane)) }
}

spec fn Mark.is_held(self, batches: [Box<Held>]) -> Bool {
  opaque

  any i in 0..batches.size { @is_in(batches[i].value) }
}

// The held points are tried again once they fill this many batches, or twice as many as were left.
const min_retry_size = 64

pub type Painter {
  has_bands: Bool,

  // Every point on the canvases is in the right cell if this guess is right.
  guess: Guess? = none,
  canvases: [Canvas?; 3] = [none; 3],
  held: List<Box<Held>> = [],
  retry_size: Size = min_retry_size,

  // These each count the file's first pieces: enough to cover the points that it has been given,
  // those on its canvases, and those that it lost to a wrong guess.
  pieces_given: Size = 0,
  pieces_painted: Size = 0,
  pub readonly pieces_lost: Size = 0,
}
  claim @pieces_lost <= @pieces_painted <= @pieces_given
  claim every canvas in @canvases {
    if canvas is some(made) { made.bands.is_empty() == not @has_bands }
  }

// A point from this piece is painted or held, or else the piece is one of those to read again.
pub spec fn Painter.keeps(self, piece: Size, mark: Mark) -> Bool {
  piece < @pieces_given
    and (piece < @pieces_lost
      or mark.is_held(@held)
      or (piece < @pieces_painted and @has_painted(mark)))
}

pub spec fn Painter.has_painted(self, mark: Mark) -> Bool { mark.is_painted(@canvases, @guess) }

// It knows the part's bounds, so it paints every point at once.
pub spec fn Painter.is_sure_of(self, certain: Guess) -> Bool {
  certain.is_exact() and @guess == certain
}

pub fn Painter.new(has_bands: Bool) -> Painter { Painter { has_bands } }

pub fn Painter.follow(edit self, later: Guess) {
  claim every piece: Size {
    every mark: Mark {
      if (old self).keeps(piece, mark) { @keeps(piece, mark) }
    }
  }

  claim if later.is_exact() { @is_sure_of(later) }
  claim if later.is_exact() and old @retry_size == 0 { @held.is_empty() }
  claim every mark: Mark {
    if (old self).is_sure_of(later) and (old self).has_painted(mark) { @has_painted(mark) }
  }

  @narrow(later)
  if @held.size >= @retry_size { @retry() }
}

fn Painter.narrow(edit self, later: Guess) {
  claim every piece: Size {
    every mark: Mark {
      if (old self).keeps(piece, mark) { @keeps(piece, mark) }
    }
  }

  claim if later.is_exact() { @is_sure_of(later) }
  claim every mark: Mark {
    if (old self).is_sure_of(later) and (old self).has_painted(mark) { @has_painted(mark) }
  }

  narrowed = @guess?.narrowed(later)
  if narrowed is none {
    @pieces_lost = @pieces_painted
    @canvases = [none; 3]
  }

  guess = narrowed else later
  for axis, range in guess.ranges {
    if range is none { @canvases[axis] = none }
  }

  @guess = guess
  prove every mark: Mark {
    if narrowed is not none and (old self).has_painted(mark) { @has_painted(mark) }
  } by {
    unfold mark.is_painted(@canvases, @guess)
    unfold mark.is_painted(old @canvases, old @guess)
  }
}

fn Painter.retry(edit self) {
  claim every piece: Size {
    every mark: Mark {
      if (old self).keeps(piece, mark) { @keeps(piece, mark) }
    }
  }

  claim every mark: Mark {
    if (old self).has_painted(mark) { @has_painted(mark) }
  }

  claim if @guess is some(guess) and guess.is_exact() { @held.is_empty() }

  var waiting = replace(edit @held, [])
  while waiting.pop() is some(held) {
    invariant every piece: Size {
      every mark: Mark {
        if (old self).keeps(piece, mark) { @keeps(piece, mark) or mark.is_held(waiting) }
      }
    }

    @place(held.position, held.marks, held.count)
  }

  @retry_size = max(min_retry_size, 2 * @held.size)
}

// Adds the first `count` lanes of a batch from the file's piece number `piece`, counting from 0.
pub fn Painter.add(edit self, piece: Size, position: [Row; 3], marks: Marks, count: Count) {
  claim every lane in 0..count { @keeps(piece, mark_in(position, marks, lane)) }
  claim every earlier: Size {
    every mark: Mark {
      if (old self).keeps(earlier, mark) { @keeps(earlier, mark) }
    }
  }

  // So a second reading puts back the points that were lost.
  claim every certain: Guess {
    if (old self).is_sure_of(certain) {
      @is_sure_of(certain)
        and every lane in 0..count { @has_painted(mark_in(position, marks, lane)) }
    }
  }

  claim every mark: Mark {
    if (old self).has_painted(mark) { @has_painted(mark) }
  }

  @pieces_given = max(@pieces_given, piece + 1)
  @place(position, marks, count)
}

// A bit for each lane.
type Lanes = [u64; batch_size / 64]

spec fn has_lane(lanes: Lanes, lane: Int) -> Bool {
  0 <= lane < batch_size
    and if lane < 64 { has_bit(lanes[0], lane) } else { has_bit(lanes[1], lane - 64) }
}

// Takes out the first lane, unless none is below `count`.
inline fn next_lane(edit lanes: Lanes, count: Count) -> Lane? {
  claim match result {
    some(next) => next < count and has_lane(old lanes, next) and every lane in 0..batch_size {
      has_lane(lanes, lane) == (has_lane(old lanes, lane) and lane != next)
    }
    none => every lane in 0..count { not has_lane(old lanes, lane) }
  }

  i = if lanes[0] == 0 { 1 } else { 0 }
  next = 64 * i + masks.first_set_bit(lanes[i])
  lanes[i] = masks.clear_first_set_bit(lanes[i])
  if next < count { next } else { none }
}

inline fn add_lane(edit lanes: Lanes, added: Lane) {
  claim every lane in 0..batch_size {
    has_lane(lanes, lane) == (has_lane(old lanes, lane) or lane == added)
  }

  lanes[added / 64] |= u64(1) << (added % 64)
}

inline fn has_every_lane(lanes: Lanes, count: Count) -> Bool {
  claim if result {
    every lane in 0..count { has_lane(lanes, lane) }
  }

  var others: Lanes = [~lanes[0], ~lanes[1]]
  next_lane(edit others, count) is none
}

// Each lane is in a cell from `first` to `last`. If that leaves any doubt, its `settled` cell is
// the one that isn't shown.
data CellBounds {
  first: Cells = [0; batch_size],
  last: Cells = [0; batch_size],
  settled: Cells = [0; batch_size],
}

// Returns the lanes that are in doubt.
simd fn locate(range: Range, xs: Row, ys: Row, edit places: CellBounds) -> Lanes {
  claim every k in 0..batch_size {
    places.first[k] == range.extremes().0.spot(xs[k], ys[k]).index()
      and places.last[k] == range.extremes().1.spot(xs[k], ys[k]).index()
  }

  claim every k in 0..batch_size {
    if places.first[k] == places.last[k] {
      places.settled[k] == places.first[k] and not has_lane(result, k)
    } else {
      has_lane(result, k)
    }
  }

  (first, last) = range.extremes()
  for k in 0..batch_size { places.first[k] = grid.cell_index(first.cell(xs[k], ys[k])) }
  for k in 0..batch_size { places.last[k] = grid.cell_index(last.cell(xs[k], ys[k])) }
  for k in 0..batch_size {
    places.settled[k] = if places.first[k] == places.last[k] {
      places.first[k]
    } else {
      fine * fine
    }
  }

  [
    masks.bitmask_x64(k => places.first[k] != places.last[k]),
    masks.bitmask_x64(k => places.first[64 + k] != places.last[64 + k]),
  ]
}

// Paints the lanes whose cells are settled, and adds to `to_hold` the others that could still show.
inline fn paint_along(
  edit canvas: Canvas,
  along: Axis,
  range: Range,
  position: [Row; 3],
  marks: Marks,
  count: Count,
  edit places: CellBounds,
  edit to_hold: Lanes,
) {
  claim canvas.covers(old canvas, canvas.shades.size)
  claim every lane in 0..count {
    has_lane(to_hold, lane)
      or (not has_lane(old to_hold, lane)
        and mark_in(position, marks, lane).is_settled(canvas, along, range))
  }

  claim if range.is_exact() { to_hold == old to_hold }

  (across, up) = maps.axes_seen(along)
  (xs, ys) = (position[Int(across)], position[Int(up)])
  var in_doubt = locate(range, xs, ys, edit places)
  prove every lane in 0..count {
    if range.is_exact() { not has_lane(in_doubt, lane) }
  } by {
    if range.is_exact() { outline.extremes_meet(range, xs[lane], ys[lane]) }
  }

  canvas.paint(places.settled, marks.shades, marks.bands)
  prove every lane in 0..count {
    has_lane(in_doubt, lane) or mark_in(position, marks, lane).is_settled(canvas, along, range)
  } by {
    settles(
      mark_in(position, marks, lane),
      canvas,
      along,
      range,
      places.first[lane],
      places.last[lane],
    )
  }

  while next_lane(edit in_doubt, count) is some(lane) {
    invariant every k in 0..count {
      has_lane(to_hold, k)
        or (not has_lane(old to_hold, k)
          and (has_lane(in_doubt, k)
            or mark_in(position, marks, k).is_settled(canvas, along, range)))
    }

    invariant if range.is_exact() {
      to_hold == old to_hold and every k in 0..count { not has_lane(in_doubt, k) }
    }

    if not canvas.hides(
      places.first[lane],
      places.last[lane],
      marks.shades[lane],
      marks.bands[lane],
    ) {
      add_lane(edit to_hold, lane)
    }

    proof settles(
      mark_in(position, marks, lane),
      canvas,
      along,
      range,
      places.first[lane],
      places.last[lane],
    )
  }
}

// Returns the lanes that are to be held.
fn Painter.paint(edit self, position: [Row; 3], marks: Marks, count: Count) -> Lanes {
  claim every lane in 0..count {
    has_lane(result, lane) or @has_painted(mark_in(position, marks, lane))
  }

  claim every mark: Mark {
    if (old self).has_painted(mark) { @has_painted(mark) }
  }

  claim if @guess is some(guess) and guess.is_exact() { result == [0, 0] }

  guess = @guess else return [u64.max_value(); 2]
  var places = CellBounds {}, to_hold: Lanes = [0; batch_size / 64]
  for done, along in Axis.all {
    invariant every axis: Axis {
      if Int(axis) < done and guess.ranges[Int(axis)] is some(range) {
        @canvases[Int(axis)] is some(canvas) and every lane in 0..count {
          has_lane(to_hold, lane) or mark_in(position, marks, lane).is_settled(canvas, axis, range)
        }
      }
    }

    range = guess.ranges[Int(along)] else continue
    if @canvases[Int(along)] is none { @canvases[Int(along)] = Canvas(@has_bands) }

    edit canvas = @canvases[Int(along)] else panic("it was just made")
    spec unpainted = canvas
    paint_along(edit canvas, along, range, position, marks, count, edit places, edit to_hold)
    prove every mark: Mark {
      if mark.is_settled(unpainted, along, range) { mark.is_settled(canvas, along, range) }
    }
  }

  to_hold
}

fn Painter.place(edit self, position: [Row; 3], marks: Marks, count: Count) {
  claim every lane in 0..count {
    mark = mark_in(position, marks, lane)
    mark.is_held(@held) or (@pieces_painted == @pieces_given and @has_painted(mark))
  }

  claim every mark: Mark {
    if (old self).has_painted(mark) { @has_painted(mark) }
  }

  claim every mark: Mark {
    if mark.is_held(old @held) { mark.is_held(@held) }
  }

  claim @pieces_painted >= old @pieces_painted
  claim if @guess is some(guess) and guess.is_exact() {
    @held.size == old @held.size
      and every lane in 0..count { @has_painted(mark_in(position, marks, lane)) }
  }

  var to_hold = @paint(position, marks, count)
  spec all_to_hold = to_hold

  // A point that's held isn't lost with the canvases.
  if not has_every_lane(to_hold, count) { @pieces_painted = @pieces_given }
  while next_lane(edit to_hold, count) is some(lane) {
    invariant every k in 0..count {
      if has_lane(all_to_hold, k) {
        has_lane(to_hold, k) or mark_in(position, marks, k).is_held(@held)
      }
    }

    invariant if all_to_hold == [0, 0] { @held.size == old @held.size and to_hold == [0, 0] }

    hold(edit @held, position, marks, lane)
  }
}

fn hold(edit batches: List<Box<Held>>, position: [Row; 3], marks: Marks, lane: Lane) {
  claim mark_in(position, marks, lane).is_held(batches)
  claim every mark: Mark {
    if mark.is_held(old batches) { mark.is_held(batches) }
  }

  if (batches.last()?.count else batch_size) == batch_size { batches.push(Box.of(Held {})) }

  edit held = batches[batches.size - 1]
  spec before = held.value
  for axis in 0..3 { held.position[axis][held.count] = position[axis][lane] }
  held.marks.shades[held.count] = marks.shades[lane]
  held.marks.bands[held.count] = marks.bands[lane]
  held.count += 1
  prove identical(mark_in(position, marks, lane), mark_in(held.position, held.marks, before.count))
  prove every k in 0..before.count {
    identical(mark_in(before.position, before.marks, k), mark_in(held.position, held.marks, k))
  }

  prove every mark: Mark {
    if mark.is_in(before) { mark.is_in(held.value) }
  }
}

// Paints the held points, now that the bounds are known.
pub fn Painter.finish(edit self, certain: Guess) {
  proved require certain.is_exact()
  claim @is_sure_of(certain)
  claim every piece: Size {
    every mark: Mark {
      if (old self).keeps(piece, mark) { piece < @pieces_lost or @has_painted(mark) }
    }
  }

  @retry_size = 0
  @follow(certain)
}

// Returns none if it has painted nothing.
pub fn Painter.take_canvas(edit self, certain: Guess) -> Canvas? {
  require @guess == certain

  claim every mark: Mark {
    if (old self).is_sure_of(certain) and (old self).has_painted(mark) {
      result is some(canvas)
        and certain.ranges[Int(certain.likeliest)] is some(range)
        and mark.is_on(canvas, certain.likeliest, range.known)
    }
  }

  @canvases[Int(certain.likeliest)].take()
}
