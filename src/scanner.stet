// Reads points a batch at a time, and a column at a time within the batch.
part of rows

// A text needs this many bytes after its last line, which may hold anything.
pub const padding = window_bytes + 64

// The lines of a text that are still to be read, each of which ends with a line feed.
pub data Lines { at: Size = 0, end: Size, number: Int = 1 }

pub fn Lines.is_in(self, text: [u8]) -> Bool {
  @at <= @end <= text.size and (@at == @end or text[@end - 1] == '\n')
}

// It remembers how each column was written in the last batch.
pub type Scanner { pub readonly header: Header, styles: List<Style> }
  claim @styles.size == @header.columns.size

pub fn Scanner.new(header: Header) -> Scanner {
  claim identical(result.header, header)

  Scanner { header, styles: header.columns.map(_ => Style.decimal) }
}

// Line k of a batch runs from item k to item k + 1. There's room for a last block of empty lines.
type Breaks = [u16; batch_size + 1 + 64]

// A cursor can reach the end of each block of 64 that starts in this many bytes.
const max_batch_bytes = (1 << 16) - 64

// The first `count` lines of the text start at these breaks, and the next one at the last.
spec fn is_cut(text: [u8], breaks: Breaks, count: Int) -> Bool {
  0 <= count < breaks.size
    and breaks[0] == 0
    and every k in 0..count { is_line(text, breaks[k], breaks[k + 1]) }
}

spec fn is_line(text: [u8], start: Int, next: Int) -> Bool {
  0 <= start < next <= text.size
    and text[next - 1] == '\n'
    and every i in start..next - 1 { text[i] != '\n' }
}

// Stores the place after the first of a block's line feeds, and takes that one out.
inline fn take_break(at: Size, edit feeds: u64, edit place: u16) {
  place = u16.wrap(at + masks.first_set_bit(feeds) + 1)
  feeds = masks.clear_first_set_bit(feeds)
}

// Finds up to a batch of lines in the first `size` bytes, and returns how many there are.
simd fn find_lines(text: [u8], size: Size, edit breaks: Breaks) -> Count {
  require text.size >= padding, size <= max_batch_bytes

  proved require breaks[0] == 0
  claim is_cut(text, breaks, result) and breaks[result] <= size

  var found = 0, at = 0
  while at < size and found < batch_size {
    invariant at % 64 == 0 and is_cut(text, breaks, found) and breaks[found] <= at
    invariant every i in Int(breaks[found])..at { text[i] != '\n' }

    var block = [u8(0); 64]
    for k in 0..64 { block[k] = text[at + k] }
    var feeds = masks.bitmask_x64(k => block[k] == '\n')

    // Two breaks are stored even if they aren't there, since a branch would often be mispredicted.
    total = found + feeds.count_ones()
    prove is_scanning(text, breaks, at, feeds, total)
    for k in 1..3 {
      proof takes_a_break(text, breaks, at, feeds, total, found + k)
      take_break(at, edit feeds, edit breaks[found + k])
    }

    if feeds != 0 {
      for k in found + 3..total + 1 {
        proof takes_a_break(text, breaks, at, feeds, total, k)
        take_break(at, edit feeds, edit breaks[k])
      }
    }

    proof ends_a_block(text, breaks, at, feeds, total)
    found = total
    at += 64
  }

  // The last block may have run past the end.
  found = min(found, batch_size)
  while found > 0 and breaks[found] > size { found -= 1 }
  found
}

// Counts the lines that aren't blank or comments, without reading their cells.
pub fn count_points(text: [u8], lines: Lines) -> Size {
  require lines.is_in(text)

  claim result == point_lines(text[lines.at..lines.end]).size

  var count = 0, at = lines.at, breaks: Breaks = [0; batch_size + 1 + 64]
  while at < lines.end {
    invariant count == point_lines(text[lines.at..at]).size

    window = text[at..]
    found = find_lines(window, min(lines.end - at, max_batch_bytes), edit breaks)
    if found == 0 {
      (line, _) = window.cut('\n')
      proof adds_a_line(text, lines.at, at, at + line.size + 1)
      count += Int(not is_blank_or_comment(line))
      at += line.size + 1
      continue
    }

    // Whitespace comes before # in ASCII.
    for k in 0..found {
      invariant count == point_lines(text[lines.at..at + breaks[k]]).size
        and ends_between_lines(text[lines.at..at + breaks[k]])

      proof {
        adds_a_line(text, lines.at, at + breaks[k], at + breaks[k + 1])
      }

      count += Int(
        window[breaks[k]] > '#' or not is_blank_or_comment(window[breaks[k]..breaks[k + 1] - 1])
      )
    }

    at += breaks[found]
  }

  count
}

// Lists the lanes that hold a NaN, and returns how many there are.
simd fn find_misses(row: Row, count: Count, edit missed: [u8; batch_size]) -> Count {
  claim every lane in 0..count {
    if row[lane].is_nan() { is_listed(missed, 0, result, lane) }
  }

  claim every i in 0..result { missed[i] < count }

  if not lanes.has_nan(row) { return 0 }

  var total: Count = 0
  for first in 0..batch_size by 64 {
    invariant every lane in 0..min(first, count) {
      if row[lane].is_nan() { is_listed(missed, 0, total, lane) }
    }

    var rest = masks.bitmask_x64(k => row[first + k].is_nan())
    while rest != 0 and first + masks.first_set_bit(rest) < count {
      invariant every lane in 0..min(first + 64, count) {
        if row[lane].is_nan() {
          is_listed(missed, 0, total, lane) or has_bit(rest, lane - first)
        }
      }

      missed[total] = u8(first + masks.first_set_bit(rest))
      total += 1
      rest = masks.clear_first_set_bit(rest)
    }
  }

  total
}

// A batch of lines while it's being read.
type Progress {
  count: Count = 0,
  breaks: Breaks = [0; batch_size + 1 + 64],

  // Where each line's cell starts. The even and odd columns take turns with the two.
  cursors: [Cursors; 2] = [[0; batch_size]; 2],
  missed: [u8; batch_size] = [0; batch_size],

  // The lines that don't look like points, which are left to `Header.point`.
  is_odd: [Bool; batch_size] = [false; batch_size],
  has_odd: Bool = false,
}

// Returns a lane's cell, or none if its line ends too soon or too late for that column.
inline fn cell_at(text: [u8], start: u16, next_line: u16, is_last: Bool) -> [u8]? {
  (cell, rest) = text[start..next_line - 1].cut(',')
  if (rest is none) == is_last { cell } else { none }
}

// Reads the cells that are written in `style`, and returns the number of others, which it lists.
fn Progress.read_quickly(
  edit self,
  text: [u8],
  index: Size,
  is_last: Bool,
  style: Style,
  edit row: Row,
) -> Count {
  proved require is_cut(text, @breaks, @count)
  claim @cursors[index % 2] == (old @cursors)[index % 2]
  claim every i in 0..result { @missed[i] < @count }
  claim every lane in 0..@count {
    is_listed(@missed, 0, result, lane) or @has_read(text, index, is_last, true, lane, row[lane])
  }

  has_return = is_last and @breaks[1] >= 2 and text[@breaks[1] - 2] == '\r'
  ending: u8 = if has_return { '\r' } else if is_last { '\n' } else { ',' }
  @cursors.edit_two(index % 2, 1 - index % 2, (starts, nexts) => {
    numbers.read_column(text, style, ending, starts, edit nexts, edit row)
  })

  // A carriage return only ends a line if the line feed comes next.
  if has_return {
    for lane in 0..batch_size {
      is_at_end = @cursors[1 - index % 2][lane] +% 1 == @breaks[lane + 1]
      row[lane] = if is_at_end { row[lane] } else { F64.nan() }
    }
  }

  prove every lane in 0..@count {
    row[lane].is_nan() or @has_read(text, index, is_last, true, lane, row[lane])
  } by {
    if not row[lane].is_nan() {
      reads_quickly(
        text,
        @breaks[lane],
        @breaks[lane + 1],
        @cursors[index % 2][lane],
        @cursors[1 - index % 2][lane],
        ending,
        index == 0,
        row[lane],
      )
    }
  }

  find_misses(row, @count, edit @missed)
}

fn Scanner.read_column(edit self, text: [u8], index: Size, edit batch: Progress, edit row: Row) {
  proved require is_cut(text, batch.breaks, batch.count), index < @styles.size
  claim batch.cursors[index % 2] == (old batch).cursors[index % 2]
  claim batch.keeps_odd(old batch)
  claim every lane in 0..batch.count {
    batch.is_odd[lane]
      or batch.has_read(
        text,
        index,
        index == @styles.size - 1,
        @header.columns[index] is not none,
        lane,
        row[lane],
      )
  }

  is_last = index == @styles.size - 1
  var miss_count = batch.read_quickly(text, index, is_last, @styles[index], edit row)
  first = Int(batch.missed[0])
  if 2 * miss_count > batch.count
      and cell_at(text, batch.cursors[index % 2][first], batch.breaks[first + 1], is_last)
        is some(cell) {
    style = Style.of(cell.trim_end())
    if style != @styles[index] {
      @styles[index] = style
      miss_count = batch.read_quickly(text, index, is_last, style, edit row)
    }
  }

  is_needed = @header.columns[index] is not none
  for i in 0..miss_count {
    invariant batch.cursors[index % 2] == (old batch).cursors[index % 2]
      and batch.keeps_odd(old batch)
    invariant every lane in 0..batch.count {
      is_listed(batch.missed, i, miss_count, lane)
        or batch.is_odd[lane]
        or batch.has_read(text, index, is_last, is_needed, lane, row[lane])
    }

    lane = Int(batch.missed[i])
    batch.read_slowly(text, index, is_last, is_needed, lane, edit row[lane])
  }
}

// Reads a cell that was missed, or else marks its line as odd.
inline fn Progress.read_slowly(
  edit self,
  text: [u8],
  index: Size,
  is_last: Bool,
  is_needed: Bool,
  lane: Size,
  edit x: F64,
) {
  proved require is_cut(text, @breaks, @count), lane < @count
  claim @cursors[index % 2] == (old @cursors)[index % 2] and @keeps_odd(old self)
  claim every k in 0..batch_size {
    k == lane or @cursors[1 - index % 2][k] == (old @cursors)[1 - index % 2][k]
  }

  claim @is_odd[lane] or @has_read(text, index, is_last, is_needed, lane, x)

  start = @cursors[index % 2][lane]
  if cell_at(text, start, @breaks[lane + 1], is_last) is some(cell)
      and (index > 0 or not cell.has('#'))
      and (is_needed or not has_open_quote(cell)) {
    @cursors[1 - index % 2][lane] = start + u16(cell.size) + 1
    if not is_needed { return }
    if unquoted(cell).to_float() is some(number) {
      proof number_is_closed(cell)
      x = number
      return
    }
  }

  // The line may be blank, a comment or bad. A cursor never leaves its line.
  @cursors[1 - index % 2][lane] = start
  @is_odd[lane] = true
  @has_odd = true
}

fn row_for(points: Points, column: Column) -> edit Row {
  match column {
    :x => points.position[0]
    :y => points.position[1]
    :z => points.position[2]
    :sxx => points.stresses.xx
    :syy => points.stresses.yy
    :szz => points.stresses.zz
    :sxy => points.stresses.xy
    :syz => points.stresses.yz
    :szx => points.stresses.zx
    :fixed_sxx => points.fixed.xx
    :fixed_syy => points.fixed.yy
    :fixed_szz => points.fixed.zz
    :fixed_sxy => points.fixed.xy
    :fixed_syz => points.fixed.yz
    :fixed_szx => points.fixed.zx
    :temperature => points.temperature
    :strength => panic("a file of points has no column of strengths")
  }
}

// Reads the odd lines one by one, closes the gaps that comments leave, and returns the number of
// points.
fn Scanner.read_odd_lines(
  self,
  text: [u8],
  batch: Progress,
  number: Int,
  edit points: Points,
) -> Count {
  proved require is_cut(text, batch.breaks, batch.count), batch.has_points(text, @header, points)
  claim if succeeds {
    @header.finds(text[..batch.breaks[batch.count]], points.first(result))
  }

  var count: Count = 0
  for lane in 0..batch.count {
    invariant count <= lane and @header.finds(text[..batch.breaks[lane]], points.first(count))
    invariant every k in lane..batch_size { identical(points.get(k), (old points).get(k)) }

    line = text[batch.breaks[lane]..batch.breaks[lane + 1] - 1]
    found = if batch.is_odd[lane] { @header.point(line, number + lane) } else { points.get(lane) }
    spec before = points.first(count)
    proof finds_another(@header, text, batch.breaks[lane], batch.breaks[lane + 1], before, found)
    if found is some(point) {
      points.set(count, point)
      count += 1
    }
  }

  count
}

// Reads the next few lines, and returns the number of points in them. That may be 0.
fn Scanner.read_lines(edit self, text: [u8], edit lines: Lines, edit points: Points) -> Count {
  proved require lines.is_in(text), lines.at < lines.end
  claim if succeeds {
    old lines.at < lines.at <= lines.end
      and @header.finds(text[old lines.at..lines.at], points.first(result))
  }

  window = text[lines.at..]
  var batch = Progress {}
  batch.count = find_lines(window, min(lines.end - lines.at, max_batch_bytes), edit batch.breaks)
  number = lines.number
  if batch.count == 0 {
    // This line is too long for a cursor.
    (line, _) = window.cut('\n')
    lines.at += line.size + 1
    lines.number += 1
    found = @header.point(line, number)
    proof { finds_another(@header, window, 0, line.size + 1, [], found) }

    point = found else return 0
    points.set(0, point)
    return 1
  }

  lines.at += batch.breaks[batch.count]
  lines.number += batch.count
  @read_columns(window, edit batch, edit points)
  if batch.has_odd { return @read_odd_lines(window, batch, number, edit points) }

  proof finds_all(@header, window, batch, points, batch.count)
  batch.count
}

inline fn Scanner.read_columns(edit self, text: [u8], edit batch: Progress, edit points: Points) {
  proved require is_cut(text, batch.breaks, batch.count)
  claim batch.keeps_odd(old batch) and batch.has_points(text, @header, points)

  batch.cursors[0].copy_from(batch.breaks[..batch_size])
  var ignored = stress.zeros
  for index in 0..@styles.size {
    invariant every lane in 0..batch.count {
      batch.is_odd[lane]
        or is_partly_read(
          @header,
          text,
          batch.breaks[lane],
          batch.breaks[lane + 1],
          index,
          batch.cursors[index % 2][lane],
          points.get(lane),
        )
    }

    spec before = points
    edit row = if @header.columns[index] is some(column) {
      row_for(edit points, column)
    } else {
      ignored
    }

    @read_column(text, index, edit batch, edit row)
    spec read = row
    prove every lane in 0..batch.count {
      has_changed(before.get(lane), points.get(lane), @header.columns[index], read[lane])
    }

    prove every lane in 0..batch.count {
      batch.is_odd[lane]
        or is_partly_read(
          @header,
          text,
          batch.breaks[lane],
          batch.breaks[lane + 1],
          index + 1,
          batch.cursors[(index + 1) % 2][lane],
          points.get(lane),
        )
    } by {
      reads_a_cell(
        @header,
        text,
        batch.breaks[lane],
        batch.breaks[lane + 1],
        index,
        batch.cursors[index % 2][lane],
        batch.cursors[1 - index % 2][lane],
        before.get(lane),
        points.get(lane),
        read[lane],
      )
    }
  }

  prove every lane in 0..batch.count {
    batch.is_odd[lane] or batch.has_point(text, @header, lane, points.get(lane))
  }
}

// Reads at least one point, or returns false if no more are left. It leaves alone the coordinates
// and the fixed stress that the header doesn't have.
pub fn Scanner.read_batch(edit self, text: [u8], edit lines: Lines, edit points: Points) -> Bool {
  require text.size >= lines.end + padding, lines.is_in(text)

  // It only moves past lines that are blank, are comments or have given their points.
  claim if succeeds {
    old lines.at <= lines.at <= lines.end
      and @header.finds(
        text[old lines.at..lines.at],
        points.first(if result { points.count } else { 0 }),
      )
  }

  claim if succeeds {
    if result { points.count > 0 } else { lines.at == lines.end }
  }

  while lines.at < lines.end {
    // The lines so far were all blank or comments.
    invariant old lines.at <= lines.at <= lines.end
      and @header.finds(text[old lines.at..lines.at], [])

    spec from = lines.at
    count = @read_lines(text, edit lines, edit points)
    spec read = points.first(count)
    proof {
      finds_both(@header, text[old lines.at..from], [], text[from..lines.at], read)
    }

    if count > 0 {
      points.finish(count)
      prove identical(points.first(count), read)
      return true
    }
  }

  false
}
