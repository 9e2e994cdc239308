// Reads lines of comma-separated numbers, whose columns a header names.
part scanner, proofs/lines, proofs/cells

import masks
import ./lanes
import ./numbers { Cursors, Style, window_bytes }
import ./strength { Curve, Reading }
import ./stress { Row, Stress, batch_size }
import ./yielding { Count, Point, Points }

pub data BadLine { number: Int, reason: Text }

type Column = x | y | z | sxx | syy | szz | sxy | syz | szx | temperature | strength

// A line's numbers, indexed by Column. A column that the file doesn't have stays at 0.
type Values = [F64; 11]

const position_columns: List<Column> = [:x, :y, :z]
const point_columns: List<Column> = [:sxx, :syy, :szz, :sxy, :syz, :szx, :temperature]
const curve_columns: List<Column> = [:temperature, :strength]

// What each cell of a line holds. A none is a cell that isn't needed.
pub type Header { columns: List<Column?> } where columns.size >= 2
  claim every j in 0..@columns.size {
    every i in 0..j { @columns[i] is none or @columns[i] != @columns[j] }
  }

Header is Equal

// Either the plain reader or the vector one gives x for this cell.
spec fn is_number(cell: [u8], x: F64) -> Bool {
  opaque

  (cell.size <= Size.max_items() and identical(unquoted(cell).to_float(), some(x)))
    or numbers.spells(cell, x)
    or (cell.last() == '\r' and numbers.spells(cell[..cell.size - 1], x))
}

spec fn value_of(point: Point, column: Column) -> F64? {
  match column {
    :x => point.position[0]
    :y => point.position[1]
    :z => point.position[2]
    :sxx => point.stress.xx
    :syy => point.stress.yy
    :szz => point.stress.zz
    :sxy => point.stress.xy
    :syz => point.stress.yz
    :szx => point.stress.zx
    :temperature => point.temperature
    :strength => none
  }
}

// The line has a cell for each column, and the point has the number in each one that's needed.
pub spec fn Header.reads(self, line: [u8], point: Point) -> Bool {
  opaque

  cells = line.parts(',')
  cells.size == @columns.size and every i in 0..cells.size {
    if @columns[i] is some(column) and value_of(point, column) is some(x) { is_number(cells[i], x) }
  }
}

// These are the points of the text: one for each line that isn't blank or a comment, in order.
pub spec fn Header.finds(self, text: [u8], points: [Point]) -> Bool {
  opaque

  lines = point_lines(text)
  is_whole(text)
    and points.size == lines.size
    and every i in 0..lines.size { @reads(lines[i], points[i]) }
}

pub spec fn is_skipped(line: [u8]) -> Bool {
  opaque

  text = line.trim()
  text.is_empty() or (text[0] == '#' and (text.size == 1 or text[1] == ' '))
}

// The lines that each have to hold a point.
pub spec fn point_lines(text: [u8]) -> List<List<u8>> {
  opaque

  text.parts('\n').filter(line => not is_skipped(line))
}

// It doesn't stop in the middle of a line.
pub spec fn is_whole(text: [u8]) -> Bool { text.is_empty() or text[text.size - 1] == '\n' }

// A comment's # needs a space after it, or a row that starts with a spreadsheet's #N/A would
// vanish.
pub fn is_blank_or_comment(line: [u8]) -> Bool {
  claim result == is_skipped(line)

  text = line.trim()
  text.is_empty() or text == "#".bytes or text.starts_with("# ")
}

inline fn unquoted(cell: [u8]) -> [u8] {
  text = cell.trim()
  text.strip_prefix("\"")?.strip_suffix("\"") else text
}

fn has_open_quote(cell: [u8]) -> Bool {
  cell.trim().starts_with("\"") and cell.count(byte => byte == '"') % 2 == 1
}

fn column_named(cell: [u8]) -> Column? {
  name = unquoted(cell).utf8_lossy().lower_ascii()
  match name {
    "syx" => :sxy
    "szy" => :syz
    "sxz" => :szx
    else => Column.from_name(name)
  }
}

fn read_header(line: [u8], number: Int, required: [Column], optional: [Column]) -> Header {
  claim if succeeds {
    every column in required { result.columns.has(column) }
  }

  var columns = List<Column?>()
  for cell in line.split(',') {
    // A row with a quoted comma has too many cells, but only if the header has none.
    if has_open_quote(cell) {
      fail BadLine { number, reason: "a quoted cell can't hold a comma or a line break" }
    }

    if column_named(cell) is some(column) and (required.has(column) or optional.has(column)) {
      if columns.has(column) {
        fail BadLine { number, reason: "two columns hold {column.name}" }
      }

      columns.push(column)
    } else {
      columns.push(none)
    }
  }

  missing = required.filter(column => not columns.has(column)).map(column => column.name)
  if not missing.is_empty() {
    fail BadLine { number, reason: "the header has no column for {missing.join(", ")}" }
  }

  Header { columns }
}

pub fn Header.for_points(line: [u8], number: Int) -> Header {
  claim if succeeds {
    every column in point_columns { result.columns.has(column) }
  }

  read_header(line, number, point_columns, position_columns)
}

pub fn Header.has_positions(self) -> Bool { position_columns.any(column => @columns.has(column)) }

fn Header.values(self, line: [u8], number: Int) -> Values {
  claim if succeeds {
    line.parts(',').size == @columns.size and every i, cell in line.parts(',') {
      if @columns[i] is some(column) {
        identical(unquoted(cell).to_float(), some(result[Int(column)]))
      }
    }
  }

  cells = line.split(',').list()
  if cells.size != @columns.size {
    found = cells.size.with_noun("cell", "cells")
    fail BadLine { number, reason: "it has {found}, and the header has {@columns.size}" }
  }

  var values: Values = [0.0; 11]
  for i, cell in cells {
    column = @columns[i] else continue
    values[Int(column)] = unquoted(cell).to_float()
      else fail BadLine { number, reason: "{column.name} isn't a finite number" }
  }

  values
}

fn point_from(values: Values) -> Point {
  [x, y, z, xx, yy, zz, xy, yz, zx, temperature, _] = values
  Point { position: [x, y, z], stress: Stress { xx, yy, zz, xy, yz, zx }, temperature }
}

// Reads a line below the header. Returns none if it's blank or a comment.
fn Header.point(self, line: [u8], number: Int) -> Point? {
  claim if succeeds { (result is none) == is_skipped(line) }
  claim if succeeds and result is some(point) { @reads(line, point) }

  if is_blank_or_comment(line) { return none }

  point_from(@values(line, number))
}

const byte_order_mark = "\u{feff}"

// Reads a whole table of strengths. Returns none if it has no readings.
pub fn read_curve(text: [u8]) -> Curve? {
  var header: Header? = none, curve: Curve? = none
  for i, line in (text.strip_prefix(byte_order_mark) else text).lines() {
    if is_blank_or_comment(line) { continue }

    number = i + 1
    known_header = header else {
      header = read_header(line, number, curve_columns, [])
      continue
    }

    [.., temperature, strength] = known_header.values(line, number)
    reading = Reading { temperature, strength }
    {
      if edit curve is some(started) { started.add(reading) } else { curve = Curve(reading) }
    } catch problem {
      fail BadLine { number, reason: problem.message }
    }
  }

  curve
}
