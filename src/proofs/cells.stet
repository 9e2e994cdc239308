// Why reading a column at a time gives each line's own point.
part of rows

spec fn is_listed(missed: [u8; batch_size], from: Int, to: Int, lane: Int) -> Bool {
  require 0 <= from, to <= batch_size

  any i in from..to { missed[i] == lane }
}

// The cell at `cursor` ends where its column should, and has the number x if that's needed.
spec fn is_cell_read(
  text: [u8],
  end: Int,
  cursor: Int,
  next: Int,
  is_first: Bool,
  is_last: Bool,
  is_needed: Bool,
  x: F64,
) -> Bool {
  require 0 <= cursor <= end <= text.size

  (cell, rest) = text[cursor..end].cut(',')
  (rest is none) == is_last
    and (is_last or next == cursor + cell.size + 1)
    and not (is_first and cell.has('#'))
    and is_closed_cell(cell)
    and (not is_needed or is_number(cell, x))
}

// So it is if the cursor is in the line that runs from `start` up to `stop`.
spec fn is_read_in(
  text: [u8],
  start: u16,
  stop: u16,
  cursor: u16,
  next: u16,
  is_first: Bool,
  is_last: Bool,
  is_needed: Bool,
  x: F64,
) -> Bool {
  not (start <= cursor < stop <= text.size)
    or is_cell_read(text, stop - 1, cursor, next, is_first, is_last, is_needed, x)
}

spec fn Progress.has_read(
  self,
  text: [u8],
  index: Size,
  is_last: Bool,
  is_needed: Bool,
  lane: Int,
  x: F64,
) -> Bool {
  require 0 <= lane < batch_size

  is_read_in(
    text,
    @breaks[lane],
    @breaks[lane + 1],
    @cursors[index % 2][lane],
    @cursors[1 - index % 2][lane],
    index == 0,
    is_last,
    is_needed,
    x,
  )
}

// A line that was odd still is, and one that has turned out to be is noticed.
spec fn Progress.keeps_odd(self, before: Progress) -> Bool {
  (@has_odd or not before.has_odd) and every lane in 0..batch_size {
    @is_odd[lane] == before.is_odd[lane] or (@is_odd[lane] and @has_odd)
  }
}

spec fn Progress.has_point(self, text: [u8], header: Header, lane: Int, point: Point) -> Bool {
  require 0 <= lane < batch_size

  @breaks[lane] < @breaks[lane + 1] <= text.size
    and not is_skipped(text[@breaks[lane]..@breaks[lane + 1] - 1])
    and header.reads(text[@breaks[lane]..@breaks[lane + 1] - 1], point)
}

// Each line that isn't odd has its point in its lane.
spec fn Progress.has_points(self, text: [u8], header: Header, points: Points) -> Bool {
  every lane in 0..@count {
    @is_odd[lane] or @has_point(text, header, lane, points.get(lane))
  }
}

proof fn reads_quickly(
  text: [u8],
  start: u16,
  stop: u16,
  cursor: u16,
  next: u16,
  ending: u8,
  is_first: Bool,
  x: F64,
) {
  require is_line(text, start, stop), numbers.has_cell(text, cursor, next, ending, x)
  require ending is ',' | '\n' or (ending == '\r' and next +% 1 == stop)

  claim is_read_in(text, start, stop, cursor, next, is_first, ending != ',', true, x)

  if not (start <= cursor < stop) { return }

  unquoted_is_closed(text[cursor..stop - 1].cut(',').0)
}

// The point has the numbers in the line's first `index` cells, and the cursor is at the next one.
spec fn is_partly_read(
  header: Header,
  text: [u8],
  start: u16,
  stop: u16,
  index: Int,
  cursor: u16,
  point: Point,
) -> Bool {
  opaque

  if not (start < stop <= text.size) { return false }

  line = text[start..stop - 1]
  cells = line.parts(',')
  0 <= index <= min(cells.size, header.columns.size)
    and (if index == 0 { cursor == start } else { not is_skipped(line) })
    and (if index == header.columns.size {
      cells.size == index
    } else {
      start <= cursor < stop and text[cursor..stop - 1].parts(',') == cells[index..]
    })
    and (every i in 0..index { is_closed_cell(cells[i]) })
    and every i in 0..index {
      if header.columns[i] is some(column) and value_of(point, column) is some(x) {
        is_number(cells[i], x)
      }
    }
}

// The point has x in this column, and is otherwise as it was.
spec fn has_changed(before: Point, after: Point, changed: Column?, x: F64) -> Bool {
  every column: Column {
    identical(
      value_of(after, column),
      if changed == column { some(x) } else { value_of(before, column) },
    )
  }
}

proof fn reads_a_cell(
  header: Header,
  text: [u8],
  start: u16,
  stop: u16,
  index: Int,
  cursor: u16,
  next: u16,
  before: Point,
  after: Point,
  x: F64,
) {
  require 0 <= index < header.columns.size,
    is_partly_read(header, text, start, stop, index, cursor, before)
  require is_read_in(
    text,
    start,
    stop,
    cursor,
    next,
    index == 0,
    index == header.columns.size - 1,
    header.columns[index] is not none,
    x,
  )
  require has_changed(before, after, header.columns[index], x)

  claim is_partly_read(header, text, start, stop, index + 1, next, after)
}

pub proof fn finds_nothing(header: Header) { claim header.finds([], []) }

pub proof fn finds_both(header: Header, first: [u8], early: [Point], second: [u8], late: [Point]) {
  require header.finds(first, early), header.finds(second, late)

  claim header.finds(first + second, early + late)

  joins_lines(first, second)
}

proof fn finds_another(
  header: Header,
  text: [u8],
  start: Int,
  stop: Int,
  before: [Point],
  found: Point?,
) {
  require is_line(text, start, stop), header.finds(text[..start], before)
  require (found is none) == is_skipped(text[start..stop - 1])
  require if found is some(point) { header.reads(text[start..stop - 1], point) }

  after = if found is some(point) { before + [point] } else { before }
  claim header.finds(text[..stop], after)

  adds_a_line(text, 0, start, stop)
}

proof fn finds_all(header: Header, text: [u8], batch: Progress, points: Points, count: Int) {
  require is_cut(text, batch.breaks, batch.count), batch.has_points(text, header, points)
  require 0 <= count <= batch.count, every lane in 0..count { not batch.is_odd[lane] }
  decreases count

  claim header.finds(text[..batch.breaks[count]], points.first(count))

  if count == 0 {} else {
    finds_all(header, text, batch, points, count - 1)
    finds_another(
      header,
      text,
      batch.breaks[count - 1],
      batch.breaks[count],
      points.first(count - 1),
      points.get(count - 1),
    )
  }
}
