// Turns scattered points into a grid of shaded cells.
part proofs/grid

import ./stress { batch_size }

// Points are first placed on a grid this wide, and every map is made by merging its cells.
pub const fine = 720

pub const max_side = fine / 2

// The number of cells along a map's longer side.
pub type Side = Int where 1 <= it <= max_side

pub data Frame { left: F64, right: F64, bottom: F64, top: F64 }

// Halving first keeps a distance finite.
pub inline fn half_distance(low: F64, high: F64) -> F64 { high / 2.0 - low / 2.0 }

// All that placing a point needs from a frame. Both axes have the same scale.
pub data Scale { left: F64, top: F64, span: F64 }

pub fn Frame.scale(self) -> Scale {
  span = max(half_distance(@left, @right), half_distance(@bottom, @top))
  Scale { left: @left, top: @top, span }
}

// These give whole numbers. A point outside the grid lands on its edge. A span of -0 counts as 0.
pub inline fn Scale.column(self, x: F64) -> F64 {
  fine_place(half_distance(@left, x) / @span.abs())
}

pub inline fn Scale.row(self, y: F64) -> F64 { fine_place(half_distance(y, @top) / @span.abs()) }

// A frame that's one point gives a NaN, and that goes to 0.
inline fn fine_place(share: F64) -> F64 {
  place = (share * F64(fine)).floor()
  above_zero = if place > 0.0 { place } else { 0.0 }
  if above_zero < F64(fine - 1) { above_zero } else { F64(fine - 1) }
}

// The half is cut off again by `cell_index`. It shows the prover that rounding can't matter.
pub inline fn Scale.cell(self, x: F64, y: F64) -> F64 { @row(y) * F64(fine) + @column(x) + 0.5 }

// Each lane's place in a Canvas.
pub type Cells = [u32; batch_size]

pub inline fn cell_index(cell: F64) -> u32 { u32(cell.to_int_clamped(0, fine * fine)) }

pub type Place = Int where 0 <= it < fine

// A place on the fine grid.
pub data Spot { column: Place, row: Place }

pub spec fn Spot.index(self) -> Int { @row * fine + @column }

// It's neither to the right of `other` nor below it.
pub spec fn Spot.is_up_to(self, other: Spot) -> Bool {
  @column <= other.column and @row <= other.row
}

pub fn Scale.spot(self, x: F64, y: F64) -> Spot {
  // The vector code finds the same place, which is never the cell that isn't shown.
  claim result.index() == cell_index(@cell(x, y))

  spot = Spot {
    column: @column(x).to_int_clamped(0, fine - 1),
    row: @row(y).to_int_clamped(0, fine - 1),
  }

  prove @column(x) == F64(spot.column) and @row(y) == F64(spot.row)
  proof index_is_exact(spot)
  spot
}

// A point's place only moves on as the corner moves out, and only moves back as the span grows.
pub proof fn spots_are_in_order(before: Scale, after: Scale, x: F64, y: F64) {
  require after.left <= before.left, before.top <= after.top, 0.0 <= after.span <= before.span
  require after.span.is_finite()

  claim before.spot(x, y).is_up_to(after.spot(x, y))

  places_are_in_order(
    half_distance(before.left, x),
    before.span.abs(),
    half_distance(after.left, x),
    after.span.abs(),
  )
  places_are_in_order(
    half_distance(y, before.top),
    before.span.abs(),
    half_distance(y, after.top),
    after.span.abs(),
  )
}

pub spec fn Frame.has(self, x: F64, y: F64) -> Bool {
  @left <= x <= @right and @bottom <= y <= @top
}

// The maps stop at this place.
pub fn Frame.corner(self) -> Spot { @scale().spot(@right, @bottom) }

// No point of a frame is past the maps' edge.
pub proof fn is_on_the_map(frame: Frame, x: F64, y: F64) {
  require frame.has(x, y), frame.scale().span.is_finite()

  claim frame.scale().spot(x, y).is_up_to(frame.corner())

  scale = frame.scale()
  places_are_in_order(
    half_distance(scale.left, x),
    scale.span.abs(),
    half_distance(scale.left, frame.right),
    scale.span.abs(),
  )
  places_are_in_order(
    half_distance(y, scale.top),
    scale.span.abs(),
    half_distance(frame.bottom, scale.top),
    scale.span.abs(),
  )
}

// The shade of a cell that holds no point. Any other stands for a verdict or a band, and hides the
// lower ones.
pub const blank: u8 = 0

// The fine grid, by rows from the top, and one more cell that isn't shown. A cell has the highest
// shade among its points, and all the bits of their bands.
pub type Canvas { pub readonly shades: List<u8>, pub readonly bands: List<u32> }
  claim @shades.size == fine * fine + 1
  claim @bands.is_empty() or @bands.size == @shades.size

pub spec fn has_bits(word: u32, bits: u32) -> Bool { bits & ~word == 0 }

// A point with this shade and these bands would add nothing to the cell.
pub spec fn Canvas.shows(self, cell: Int, shade: u8, bands: u32) -> Bool {
  0 <= cell < @shades.size
    and @shades[cell] >= shade
    and (@bands.is_empty() or has_bits(@bands[cell], bands))
}

// It shows all that `other` does in the first `size` cells.
pub spec fn Canvas.covers(self, other: Canvas, size: Int) -> Bool {
  @bands.size == other.bands.size and every cell in 0..min(size, @shades.size) {
    @shades[cell] >= other.shades[cell]
      and (@bands.is_empty() or has_bits(@bands[cell], other.bands[cell]))
  }
}

// Without `has_bands`, it leaves them out.
pub fn Canvas.new(has_bands: Bool) -> Canvas {
  claim result.bands.is_empty() == not has_bands
  claim result.shades.all(shade => shade == blank) and result.bands.all(bands => bands == 0)

  size = fine * fine + 1
  Canvas {
    shades: List.filled(size, blank),
    bands: List.filled(if has_bands { size } else { 0 }, 0),
  }
}

pub fn raise_shades(edit highest: [u8], cells: [u32], shades: [u8]) {
  require cells.size == shades.size

  // A cell shows the highest shade among its points.
  claim every i in 0..cells.size { cells[i] < highest.size and highest[cells[i]] >= shades[i] }

  claim every cell in 0..highest.size {
    highest[cell] == (old highest)[cell]
      or (highest[cell] > (old highest)[cell]
        and any i in 0..cells.size { cells[i] == cell and shades[i] == highest[cell] })
  }

  for at, cell in cells { highest[cell] = max(highest[cell], shades[at]) }
}

fn add_bands(edit all: [u32], cells: [u32], bands: [u32]) {
  require cells.size == bands.size

  // A cell has the bits of all its points, and gains no others.
  claim every i in 0..cells.size { cells[i] < all.size and has_bits(all[cells[i]], bands[i]) }
  claim every cell in 0..all.size { has_bits(all[cell], (old all)[cell]) }
  claim every cell in 0..all.size {
    every most: u32 {
      if has_bits(most, (old all)[cell])
          and every i in 0..cells.size { cells[i] != cell or has_bits(most, bands[i]) } {
        has_bits(most, all[cell])
      }
    }
  }

  for at, cell in cells { all[cell] |= bands[at] }
}

pub fn Canvas.paint(edit self, cells: [u32], shades: [u8], bands: [u32]) {
  require cells.size == shades.size, @bands.is_empty() or cells.size == bands.size

  claim @covers(old self, @shades.size)
  claim every i in 0..cells.size {
    @shows(cells[i], shades[i], if @bands.is_empty() { 0 } else { bands[i] })
  }

  // A cell only gains what its own points have.
  claim every cell, shade in @shades {
    shade == (old @shades)[cell]
      or any i in 0..cells.size { cells[i] == cell and shades[i] == shade }
  }

  claim every cell, all in @bands {
    every most: u32 {
      if has_bits(most, (old @bands)[cell])
          and every i in 0..cells.size { cells[i] != cell or has_bits(most, bands[i]) } {
        has_bits(most, all)
      }
    }
  }

  raise_shades(edit @shades, cells, shades)
  if not @bands.is_empty() { add_bands(edit @bands, cells, bands) }
}

// Whether a point would change nothing in any cell from `first` at the top left to `last` at the
// bottom right. It only looks if they're neighbors.
pub fn Canvas.hides(self, first: u32, last: u32, shade: u8, bands: u32) -> Bool {
  claim every spot: Spot {
    if result
        and first % fine <= spot.column <= last % fine
        and first / fine <= spot.row <= last / fine {
      @shows(spot.index(), shade, bands)
    }
  }

  step = Int(last) - Int(first)
  if step != 1 and step != fine and step != fine + 1 { return false }

  across = u32(step % fine)
  corners = [first, first + across, last - across, last]
  corners.all(cell => @shades[cell] >= shade and (@bands.is_empty() or bands & ~@bands[cell] == 0))
}

pub simd fn merge_shades(edit highest: [u8], shades: [u8]) {
  require highest.size == shades.size

  claim every i in 0..shades.size { highest[i] == max((old highest)[i], shades[i]) }

  for i, shade in shades { highest[i] = max(highest[i], shade) }
}

simd fn merge_bands(edit all: [u32], bands: [u32]) {
  require all.size == bands.size

  claim every i in 0..bands.size { all[i] == (old all)[i] | bands[i] }

  for i, band in bands { all[i] |= band }
}

// Adds another canvas's points, which are all inside `frame`.
pub fn Canvas.merge(edit self, other: Canvas, frame: Frame) {
  require @bands.size == other.bands.size

  claim @covers(old self, @shades.size) and @covers(other, (frame.corner().row + 1) * fine)

  // It shows nothing that neither did.
  claim every cell in 0..@shades.size {
    @shades[cell] <= max((old @shades)[cell], other.shades[cell])
      and (@bands.is_empty() or has_bits((old @bands)[cell] | other.bands[cell], @bands[cell]))
  }

  size = (frame.corner().row + 1) * fine
  merge_shades(edit @shades[..size], other.shades[..size])
  if not @bands.is_empty() { merge_bands(edit @bands[..size], other.bands[..size]) }
}

// Says which of a grid's cells go together. Its longer side goes from `from` cells to `to`, and
// the cells that would then be past `width` or `height` join the last ones.
pub data Merging { from: Size, to: Size, width: Size, height: Size }
  where from > 0, width > 0, height > 0

spec fn Merging.row(self, y: Int) -> Int {
  opaque

  require y >= 0
  claim 0 <= result < @height

  min(y * @to / @from, @height - 1)
}

spec fn Merging.column(self, x: Int) -> Int {
  opaque

  require x >= 0
  claim 0 <= result < @width

  min(x * @to / @from, @width - 1)
}

// Where the cell in column x of row y ends up.
pub spec fn Merging.place(self, x: Int, y: Int) -> Int {
  require x >= 0, y >= 0
  claim 0 <= result < @width * @height

  @row(y) * @width + @column(x)
}

// `join` gives the worse of two cells.
pub spec fn is_as_bad<T: Plain>(cell: T, other: T, join: fn(T, T) -> T) -> Bool {
  opaque

  identical(join(cell, other), cell)
}

// No cell that ends up at `place` is worse than `most`.
pub spec fn Merging.is_limit<T: Plain>(
  self,
  cells: [T],
  place: Int,
  most: T,
  join: fn(T, T) -> T,
) -> Bool {
  every y in 0..cells.size / @from {
    every x in 0..@from {
      @place(x, y) != place or is_as_bad(most, cells[y * @from + x], join)
    }
  }
}

// Each merged cell is as bad as every cell that ends up in it, and no worse.
pub spec fn Merging.keeps_worst<T: Plain>(
  self,
  cells: [T],
  merged: [T],
  join: fn(T, T) -> T,
) -> Bool {
  merged.size == @width * @height and every place, worst in merged {
    @is_limit(cells, place, worst, join) and every most: T {
      if @is_limit(cells, place, most, join) { is_as_bad(most, worst, join) }
    }
  }
}

// `cells` has whole rows, and `merge` joins one run of cells into another, item by item.
inline fn Merging.apply<T: Plain>(
  self,
  cells: [T],
  empty: T,
  merge: fn(edit [T], [T]),
  join: fn(T, T) -> T,
) -> List<T> {
  proved require every cell: T { identical(join(cell, empty), cell) }
  claim @keeps_worst(cells, result, join)

  var merged = List.filled(@width * @height, empty), band = List.filled(@from, empty)
  columns = List.filled_by(@from, x => min(x * @to / @from, @width - 1))
  prove every x in 0..@from { columns[x] == @column(x) }
  row_count = cells.size / @from
  for y in 0..row_count {
    // Each cell so far is in its place, or in the band that's on its way there.
    invariant every v in 0..y {
      every x in 0..@from {
        is_as_bad(merged[@place(x, v)], cells[v * @from + x], join)
          or (y < row_count
            and @row(v) == @row(y)
            and is_as_bad(band[x], cells[v * @from + x], join))
      }
    }

    invariant every place in 0..merged.size {
      every most: T {
        if @is_limit(cells, place, most, join) { is_as_bad(most, merged[place], join) }
      }
    }

    invariant every x in 0..@from {
      every most: T {
        if @is_limit(cells, @place(x, y), most, join) { is_as_bad(most, band[x], join) }
      }
    }

    spec band_before = band
    merge(edit band, cells.chunk(y, @from))
    prove every x in 0..@from {
      identical(band[x], join(band_before[x], cells[y * @from + x]))
    }

    prove every v in 0..y + 1 {
      every x in 0..@from {
        is_as_bad(merged[@place(x, v)], cells[v * @from + x], join)
          or (@row(v) == @row(y) and is_as_bad(band[x], cells[v * @from + x], join))
      }
    } by {
      is_as_bad_in_turn(band[x], band_before[x], cells[v * @from + x], join)
    }

    prove every x in 0..@from {
      every most: T {
        if @is_limit(cells, @place(x, y), most, join) { is_as_bad(most, band[x], join) }
      }
    }

    row = min(y * @to / @from, @height - 1)
    prove row == @row(y) by { unfold @row(y) }
    prove min((y + 1) * @to / @from, @height - 1) == @row(y + 1)
    if y + 1 < row_count and row == min((y + 1) * @to / @from, @height - 1) { continue }

    join_columns(edit merged, row * @width, columns, band, join)
    prove every v in 0..y + 1 {
      every x in 0..@from { is_as_bad(merged[@place(x, v)], cells[v * @from + x], join) }
    }

    band.fill(empty)
  }

  merged
}

// Joins each item of `band` into its column of the row that begins at `start`.
inline fn join_columns<T: Plain>(
  edit merged: [T],
  start: Size,
  columns: [Int],
  band: [T],
  join: fn(T, T) -> T,
) {
  proved require columns.size == band.size,
    every column in columns { 0 <= start + column < merged.size }
  claim every x in 0..band.size { is_as_bad(merged[start + columns[x]], band[x], join) }
  claim every place in 0..merged.size { is_as_bad(merged[place], (old merged)[place], join) }
  claim every place in 0..merged.size {
    every most: T {
      if is_as_bad(most, (old merged)[place], join) and every x in 0..band.size {
        start + columns[x] != place or is_as_bad(most, band[x], join)
      } {
        is_as_bad(most, merged[place], join)
      }
    }
  }

  for x, column in columns {
    merged[start + column] = join(merged[start + column], band[x])
  }
}

// Rows of cells, from the top.
pub data Grid { width: Size, height: Size, shades: List<u8> }

pub fn Grid.row(self, index: Size) -> [u8] { @shades[index * @width..(index + 1) * @width] }

pub fn Merging.shades(self, cells: [u8]) -> Grid {
  claim result.width == @width and result.height == @height
  claim result.shades.size == @width * @height

  // A cell shows the highest shade among those that end up in it.
  claim every y in 0..cells.size / @from {
    every x in 0..@from { result.shades[@place(x, y)] >= cells[y * @from + x] }
  }

  claim every place, shade in result.shades {
    shade == blank or any y in 0..cells.size / @from {
      any x in 0..@from { @place(x, y) == place and cells[y * @from + x] == shade }
    }
  }

  shades = @apply(cells, blank, merge_shades, higher)
  prove every place, shade in shades {
    shade == blank or not @is_limit(cells, place, shade - 1, higher)
  }

  Grid { width: @width, height: @height, shades }
}

inline fn higher(shade: u8, other: u8) -> u8 { max(shade, other) }

inline fn both(bands: u32, other: u32) -> u32 { bands | other }

// A point's bands have one bit set in each of their four bytes. A byte's shade is its highest bit,
// counting from 1.
pub inline fn band_shade(bands: u32, byte: Int) -> u8 {
  require 0 <= byte < 4

  u8(u8.wrap(bands >> (8 * byte)).bit_width())
}

// All the bits but those that would give this byte at least this shade.
spec fn bits_below(shade: u8, byte: Int) -> u32 {
  require 1 <= shade <= 8, 0 <= byte < 4

  ~(u32(u8.max_value() <<% Int(shade - 1)) <<% (8 * byte))
}

pub proof fn more_bits_are_worse(bands: u32, fewer: u32, byte: Int) {
  require 0 <= byte < 4

  claim if has_bits(bands, fewer) { band_shade(bands, byte) >= band_shade(fewer, byte) }
}

// Makes a grid for each byte of the bands.
fn Merging.bands(self, cells: [u32]) -> List<Grid> {
  claim result.size == 4
  claim every grid in result {
    grid.width == @width and grid.height == @height and grid.shades.size == @width * @height
  }

  // A cell shows the highest shade among those that end up in it.
  claim every byte, grid in result {
    every y in 0..cells.size / @from {
      every x in 0..@from {
        grid.shades[@place(x, y)] >= band_shade(cells[y * @from + x], byte)
      }
    }
  }

  claim every byte, grid in result {
    every place, shade in grid.shades {
      shade == blank or any y in 0..cells.size / @from {
        any x in 0..@from {
          @place(x, y) == place and band_shade(cells[y * @from + x], byte) == shade
        }
      }
    }
  }

  merged = @apply(cells, 0, merge_bands, both)
  prove every byte in 0..4 {
    every y in 0..cells.size / @from {
      every x in 0..@from {
        band_shade(merged[@place(x, y)], byte) >= band_shade(cells[y * @from + x], byte)
      }
    }
  } by {
    prove is_as_bad(merged[@place(x, y)], cells[y * @from + x], both)
    more_bits_are_worse(merged[@place(x, y)], cells[y * @from + x], byte)
  }

  prove every byte in 0..4 {
    every place in 0..merged.size {
      band_shade(merged[place], byte) == 0 or any y in 0..cells.size / @from {
        any x in 0..@from {
          @place(x, y) == place
            and band_shade(cells[y * @from + x], byte) >= band_shade(merged[place], byte)
        }
      }
    }
  } by {
    highest_has_a_source(self, cells, merged, place, byte)
  }

  List.filled_by(4, byte => Grid {
    width: @width,
    height: @height,
    shades: merged.map(bands => band_shade(bands, byte)),
  })
}

// A canvas that has all its points, and the finest grid that suits them.
pub type Layout { pub readonly canvas: Canvas, pub readonly corner: Spot, pub readonly side: Side }

// Every map that's made from it shows at least this shade and these bands, in this spot's cell.
pub spec fn Layout.shows(self, spot: Spot, shade: u8, bands: u32) -> Bool {
  spot.is_up_to(@corner) and @canvas.shows(spot.index(), shade, bands)
}

// With no `side`, it chooses one from how densely the points lie.
pub fn Layout.new(frame: Frame, take canvas: Canvas, side: Side?) -> Layout {
  claim identical(result.canvas, canvas) and result.corner == frame.corner()

  corner = frame.corner()
  chosen = side else fitting_side(canvas.shades[..(corner.row + 1) * fine])
  Layout { canvas, corner, side: chosen }
}

simd fn count_filled(shades: [u8]) -> Size {
  var count = 0
  for shade in shades { count += Int(shade != blank) }
  count
}

const usual_sides: List<Side> = [360, 240, 180, 120, 90, 60, 45, 36]

// Cells that are smaller than the gaps between points would make a solid part look full of holes.
// So this returns the finest grid whose filled cells hold three different spots on average.
fn fitting_side(shades: [u8]) -> Side {
  distinct = count_filled(shades)
  for side in usual_sides {
    merged = Merging { from: fine, to: side, width: side, height: side }.shades(shades)
    if 3 * count_filled(merged.shades) <= distinct { return side }
  }

  distinct.clamp(1, 24)
}

// This rounds to the nearest, so that a sliver at the edge joins the cells beside it, and doesn't
// make a ragged row of its own.
fn cells_to(edge: Size, side: Side) -> Size { max(1, (edge * side + fine / 2) / fine) }

fn Layout.merging(self, side: Side) -> Merging {
  Merging {
    from: fine,
    to: side,
    width: cells_to(@corner.column, side),
    height: cells_to(@corner.row, side),
  }
}

// The cell that has this spot, in a map with this many cells along its longer side.
pub spec fn Layout.place(self, side: Side, spot: Spot) -> Int {
  @merging(side).place(spot.column, spot.row)
}

pub fn Layout.shades(self, side: Side) -> Grid {
  claim result.shades.size == result.width * result.height

  // Every spot up to the corner has a cell, which shows at least its shade.
  claim every spot: Spot {
    if spot.row <= @corner.row {
      0 <= @place(side, spot) < result.shades.size
        and result.shades[@place(side, spot)] >= @canvas.shades[spot.index()]
    }
  }

  // That's the shade of one of them, unless the cell is empty.
  claim every place, shade in result.shades {
    shade == blank or any row in 0..@corner.row + 1 {
      any column in 0..fine {
        @place(side, Spot { column, row }) == place and @canvas.shades[row * fine + column] == shade
      }
    }
  }

  @merging(side).shades(@canvas.shades[..(@corner.row + 1) * fine])
}

// Returns a grid for each byte of the bands.
pub fn Layout.bands(self) -> List<Grid> {
  claim result.size == 4

  // Every spot up to the corner has a cell in each, which shows at least its shade.
  claim every byte, grid in result {
    every spot: Spot {
      if spot.row <= @corner.row {
        0 <= @place(@side, spot) < grid.shades.size
          and spot.index() < @canvas.bands.size
          and grid.shades[@place(@side, spot)] >= band_shade(@canvas.bands[spot.index()], byte)
      }
    }
  }

  // That's the shade of one of them, unless the cell is empty.
  claim every byte, grid in result {
    every place, shade in grid.shades {
      shade == blank or any row in 0..@corner.row + 1 {
        any column in 0..fine {
          @place(@side, Spot { column, row }) == place
            and row * fine + column < @canvas.bands.size
            and band_shade(@canvas.bands[row * fine + column], byte) == shade
        }
      }
    }
  }

  @merging(@side).bands(@canvas.bands[..(@corner.row + 1) * fine])
}
