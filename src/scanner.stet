// Reads points a batch at a time, and a column at a time within the batch.
part of rows

// A text needs this many bytes after its last line, which may hold anything.
pub const padding = window_bytes + 64

// The lines of a text that are still to be read, each of which ends with a line feed.
pub data Lines { at: Size = 0, end: Size, number: Int = 1 }

pub fn Lines.is_in(self, text: [u8]) -> Bool {
  @at <= @end <= text.size and (@at == @end or text[@end - 1] == '\n')
}

// It remembers how each column was written in the last batch.
pub type Scanner { header: Header, styles: List<Style> }

pub fn Scanner.new(header: Header) -> Scanner {
  Scanner { header, styles: header.columns.map(_ => Style.decimal) }
}

// Line k of a batch runs from item k to item k + 1. There's room for a last block of empty lines.
type Breaks = [u16; batch_size + 1 + 64]

// A cursor can reach the end of each block of 64 that starts in this many bytes.
const max_batch_bytes = (1 << 16) - 64

// The first `count` lines of the text start at these breaks, and the next one at the last.
spec fn is_cut(text: [u8], breaks: Breaks, count: Int) -> Bool {
  0 <= count < breaks.size
    and breaks[0] == 0
    and every k in 0..count { is_line(text, breaks[k], breaks[k + 1]) }
}

spec fn is_line(text: [u8], start: Int, next: Int) -> Bool {
  0 <= start < next <= text.size
    and text[next - 1] == '\n'
    and every i in start..next - 1 { text[i] != '\n' }
}

// Stores the place after the first of a block's line feeds, and takes that one out.
inline fn take_break(at: Size, edit feeds: u64, edit place: u16) {
  place = u16.wrap(at + masks.first_set_bit(feeds) + 1)
  feeds = masks.clear_first_set_bit(feeds)
}

// Finds up to a batch of lines in the first `size` bytes, and returns how many there are.
simd fn find_lines(text: [u8], size: Size, edit breaks: Breaks) -> Count {
  require text.size >= padding, size <= max_batch_bytes

  proved require breaks[0] == 0
  claim is_cut(text, breaks, result) and breaks[result] <= size

  var found = 0, at = 0
  while at < size and found < batch_size {
    invariant at % 64 == 0 and is_cut(text, breaks, found) and breaks[found] <= at
    invariant every i in Int(breaks[found])..at { text[i] != '\n' }

    var block = [u8(0); 64]
    for k in 0..64 { block[k] = text[at + k] }
    var feeds = masks.bitmask_x64(k => block[k] == '\n')

    // Two breaks are stored even if they aren't there, since a branch would often be mispredicted.
    total = found + feeds.count_ones()
    prove is_scanning(text, breaks, at, feeds, total)
    for k in 1..3 {
      invariant is_scanning(text, breaks, at, feeds, total)
        and total - feeds.count_ones() == min(found + k - 1, total)

      proof takes_a_break(text, breaks, at, feeds, total, found + k)
      take_break(at, edit feeds, edit breaks[found + k])
    }

    if feeds != 0 {
      for k in found + 3..total + 1 {
        invariant is_scanning(text, breaks, at, feeds, total)
          and total - feeds.count_ones() == k - 1

        proof takes_a_break(text, breaks, at, feeds, total, k)
        take_break(at, edit feeds, edit breaks[k])
      }
    }

    proof ends_a_block(text, breaks, at, feeds, total)
    found = total
    at += 64
  }

  // The last block may have run past the end.
  found = min(found, batch_size)
  while found > 0 and breaks[found] > size { found -= 1 }
  found
}

// Counts the lines that aren't blank or comments, without reading their cells.
pub fn count_points(text: [u8], lines: Lines) -> Size {
  require lines.is_in(text)

  claim result == point_lines(text[lines.at..lines.end]).size

  var count = 0, at = lines.at, breaks: Breaks = [0; batch_size + 1 + 64]
  proof has_no_lines()
  while at < lines.end {
    invariant lines.at <= at <= lines.end and breaks[0] == 0 and is_whole(text[lines.at..at])
    invariant count == point_lines(text[lines.at..at]).size

    window = text[at..]
    found = find_lines(window, min(lines.end - at, max_batch_bytes), edit breaks)
    if found == 0 {
      (line, _) = window.cut('\n')
      prove window[lines.end - at - 1] == '\n'
      proof adds_a_line(text, lines.at, at, at + line.size + 1)
      count += Int(not is_blank_or_comment(line))
      at += line.size + 1
      continue
    }

    // Whitespace comes before # in ASCII.
    for k in 0..found {
      invariant count == point_lines(text[lines.at..at + breaks[k]]).size
        and is_whole(text[lines.at..at + breaks[k]])

      proof {
        shifts_a_line(text, at, breaks[k], breaks[k + 1])
        adds_a_line(text, lines.at, at + breaks[k], at + breaks[k + 1])
        is_not_skipped(window[breaks[k]..breaks[k + 1] - 1], 0)
      }

      count += Int(
        window[breaks[k]] > '#' or not is_blank_or_comment(window[breaks[k]..breaks[k + 1] - 1])
      )
    }

    at += breaks[found]
  }

  count
}

// Lists the lanes that hold a NaN, and returns how many there are.
simd fn find_misses(row: Row, count: Count, edit missed: [u8; batch_size]) -> Count {
  if not lanes.has_nan(row) { return 0 }

  var total: Count = 0
  for first in 0..batch_size by 64 {
    var rest = masks.bitmask_x64(k => row[first + k].is_nan())
    while rest != 0 and first + masks.first_set_bit(rest) < count {
      missed[total] = u8(first + masks.first_set_bit(rest))
      total += 1
      rest = masks.clear_first_set_bit(rest)
    }
  }

  total
}

// A batch of lines while it's being read.
type Progress {
  count: Count = 0,
  breaks: Breaks = [0; batch_size + 1 + 64],

  // Where each line's cell starts. The even and odd columns take turns with the two.
  cursors: [Cursors; 2] = [[0; batch_size]; 2],
  missed: [u8; batch_size] = [0; batch_size],

  // The lines that don't look like points, which are left to `Header.point`.
  is_odd: [Bool; batch_size] = [false; batch_size],
  has_odd: Bool = false,
}

// Returns a lane's cell, or none if its line ends too soon or too late for that column.
inline fn cell_at(text: [u8], start: u16, next_line: u16, is_last: Bool) -> [u8]? {
  (cell, rest) = text[start..next_line - 1].cut(',')
  if (rest is none) == is_last { cell } else { none }
}

// Reads the cells that are written in `style`, and returns the number of others, which it lists.
fn Progress.read_quickly(
  edit self,
  text: [u8],
  index: Size,
  is_last: Bool,
  style: Style,
  edit row: Row,
) -> Count {
  has_return = is_last and @breaks[1] >= 2 and text[@breaks[1] - 2] == '\r'
  ending: u8 = if has_return { '\r' } else if is_last { '\n' } else { ',' }
  @cursors.edit_two(index % 2, 1 - index % 2, (starts, nexts) => {
    numbers.read_column(text, style, ending, starts, edit nexts, edit row)
  })

  // A carriage return only ends a line if the line feed comes next.
  if has_return {
    for lane in 0..batch_size {
      is_at_end = @cursors[1 - index % 2][lane] +% 1 == @breaks[lane + 1]
      row[lane] = if is_at_end { row[lane] } else { F64.nan() }
    }
  }

  find_misses(row, @count, edit @missed)
}

fn Scanner.read_column(edit self, text: [u8], index: Size, edit batch: Progress, edit row: Row) {
  is_last = index == @styles.size - 1
  var miss_count = batch.read_quickly(text, index, is_last, @styles[index], edit row)
  first = Int(batch.missed[0])
  if 2 * miss_count > batch.count
      and cell_at(text, batch.cursors[index % 2][first], batch.breaks[first + 1], is_last)
        is some(cell) {
    style = Style.of(cell.trim_end())
    if style != @styles[index] {
      @styles[index] = style
      miss_count = batch.read_quickly(text, index, is_last, style, edit row)
    }
  }

  is_needed = @header.columns[index] is not none
  for i in 0..miss_count {
    lane = batch.missed[i]
    start = batch.cursors[index % 2][lane]
    if cell_at(text, start, batch.breaks[Int(lane) + 1], is_last) is some(cell) {
      batch.cursors[1 - index % 2][lane] = start + u16(cell.size) + 1
      if is_needed {
        if unquoted(cell).to_float() is some(number) {
          row[lane] = number
          continue
        }
      } else if index > 0 or not cell.has('#') {
        continue
      }
    }

    // The line may be blank, a comment or bad. A cursor never leaves its line.
    batch.cursors[1 - index % 2][lane] = start
    batch.is_odd[lane] = true
    batch.has_odd = true
  }
}

fn row_for(points: Points, column: Column) -> edit Row {
  match column {
    :x => points.position[0]
    :y => points.position[1]
    :z => points.position[2]
    :sxx => points.stresses.xx
    :syy => points.stresses.yy
    :szz => points.stresses.zz
    :sxy => points.stresses.xy
    :syz => points.stresses.yz
    :szx => points.stresses.zx
    :temperature => points.temperature
    :strength => panic("a file of points has no column of strengths")
  }
}

// Reads the odd lines one by one, closes the gaps that comments leave, and returns the number of
// points.
fn Scanner.read_odd_lines(
  self,
  text: [u8],
  batch: Progress,
  number: Int,
  edit points: Points,
) -> Count {
  var count: Count = 0
  for lane in 0..batch.count {
    line = text[batch.breaks[lane]..batch.breaks[lane + 1] - 1]
    found = if batch.is_odd[lane] { @header.point(line, number + lane) } else { points.get(lane) }
    if found is some(point) {
      points.set(count, point)
      count += 1
    }
  }

  count
}

// Reads the next few lines, and returns the number of points in them. That may be 0.
fn Scanner.read_lines(edit self, text: [u8], edit lines: Lines, edit points: Points) -> Count {
  window = text[lines.at..]
  var batch = Progress {}
  batch.count = find_lines(window, min(lines.end - lines.at, max_batch_bytes), edit batch.breaks)
  number = lines.number
  if batch.count == 0 {
    // This line is too long for a cursor.
    (line, _) = window.cut('\n')
    lines.at += line.size + 1
    lines.number += 1
    points.set(0, @header.point(line, number) else return 0)
    return 1
  }

  lines.at += batch.breaks[batch.count]
  lines.number += batch.count
  batch.cursors[0].copy_from(batch.breaks[..batch_size])
  var ignored = stress.zeros
  for index in 0..@styles.size {
    edit row = if @header.columns[index] is some(column) {
      row_for(edit points, column)
    } else {
      ignored
    }

    @read_column(window, index, edit batch, edit row)
  }

  if batch.has_odd { @read_odd_lines(window, batch, number, edit points) } else { batch.count }
}

// Reads at least one point, or returns false if no more are left. It leaves alone the coordinates
// that the file doesn't have.
pub fn Scanner.read_batch(edit self, text: [u8], edit lines: Lines, edit points: Points) -> Bool {
  require text.size >= lines.end + padding

  while lines.at < lines.end {
    count = @read_lines(text, edit lines, edit points)
    if count > 0 {
      points.finish(count)
      return true
    }
  }

  false
}
