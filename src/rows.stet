// Reads lines of comma-separated numbers, whose columns a header names.
part scanner, proofs/lines, proofs/cells

import masks
import ./columns { Column, Values, column_named, fixed_columns, point_columns, position_columns }
import ./csv_lines {
  BadLine, cells_of, has_open_quote, has_closed_cells, is_blank_or_comment, is_skipped,
  is_closed_cell, number_is_closed, unquoted, unquoted_is_closed,
}
import ./lanes
import ./numbers { Cursors, Style, window_bytes }
import ./stress { Row, Stress, batch_size }
import ./yielding { Count, Point, Points }

// What each cell of a line holds. A none is a cell that isn't needed. `fixed_name` names the fixed
// stress, as the user wrote it, if one was asked for.
pub type Header { pub readonly columns: List<Column?>, pub readonly fixed_name: Text? }
  where columns.size >= 2
  claim every j in 0..@columns.size {
    every i in 0..j { @columns[i] is none or @columns[i] != @columns[j] }
  }

Header is Equal

// Either the plain reader or the vector one gives x for this cell.
spec fn is_number(cell: [u8], x: F64) -> Bool {
  opaque

  (cell.size <= Size.max_items() and identical(unquoted(cell).to_float(), some(x)))
    or numbers.spells(cell, x)
    or (cell.last() == '\r' and numbers.spells(cell[..cell.size - 1], x))
}

spec fn value_of(point: Point, column: Column) -> F64? {
  match column {
    :x => point.position[0]
    :y => point.position[1]
    :z => point.position[2]
    :sxx => point.stress.xx
    :syy => point.stress.yy
    :szz => point.stress.zz
    :sxy => point.stress.xy
    :syz => point.stress.yz
    :szx => point.stress.zx
    :fixed_sxx => point.fixed.xx
    :fixed_syy => point.fixed.yy
    :fixed_szz => point.fixed.zz
    :fixed_sxy => point.fixed.xy
    :fixed_syz => point.fixed.yz
    :fixed_szx => point.fixed.zx
    :temperature => point.temperature
    :strength => none
  }
}

// The line has a closed cell for each column, and the point has the number in each that's needed.
pub spec fn Header.reads(self, line: [u8], point: Point) -> Bool {
  opaque

  cells = line.parts(',')
  has_closed_cells(line) and cells.size == @columns.size and every i in 0..cells.size {
    if @columns[i] is some(column) and value_of(point, column) is some(x) { is_number(cells[i], x) }
  }
}

// These are the points of the text: one for each line that isn't blank or a comment, in order.
pub spec fn Header.finds(self, text: [u8], points: [Point]) -> Bool {
  opaque

  lines = point_lines(text)
  ends_between_lines(text)
    and points.size == lines.size
    and every i in 0..lines.size { @reads(lines[i], points[i]) }
}

// The lines that each have to hold a point.
pub spec fn point_lines(text: [u8]) -> List<List<u8>> {
  opaque

  text.parts('\n').filter(line => not is_skipped(line))
}

// It doesn't stop in the middle of a line.
pub spec fn ends_between_lines(text: [u8]) -> Bool {
  text.is_empty() or text[text.size - 1] == '\n'
}

fn read_header(
  line: [u8],
  number: Int,
  required: [Column],
  optional: [Column],
  fixed_name: Str?,
) -> Header {
  claim if succeeds { has_closed_cells(line) }
  claim if succeeds {
    every column in required { result.columns.has(column) }
  }

  var columns = List<Column?>()
  for cell in cells_of(line, number) {
    if column_named(cell, fixed_name) is some(column)
        and (required.has(column) or optional.has(column)) {
      if columns.has(column) {
        fail BadLine { number, reason: "two columns hold {column.title(fixed_name)}" }
      }

      columns.push(column)
    } else {
      columns.push(none)
    }
  }

  missing =
    required.filter(column => not columns.has(column)).map(column => column.title(fixed_name))
  if not missing.is_empty() {
    fail BadLine { number, reason: "the header has no column for {missing.join(", ")}" }
  }

  Header { columns, fixed_name }
}

pub fn Header.for_points(line: [u8], number: Int, fixed_name: Str? = none) -> Header {
  claim if succeeds {
    every column in point_columns { result.columns.has(column) }
  }

  claim if succeeds and fixed_name is not none {
    result.has_fixed() and every column in fixed_columns { result.columns.has(column) }
  }

  required = if fixed_name is none { point_columns } else { point_columns + fixed_columns }
  read_header(line, number, required, position_columns, fixed_name)
}

pub fn Header.for_strengths(line: [u8], number: Int) -> Header {
  read_header(line, number, [:temperature, :strength], [], none)
}

pub fn Header.has_positions(self) -> Bool { position_columns.any(column => @columns.has(column)) }

// Names the coordinates that a file with positions should have, and doesn't. A flat part has no z.
pub fn Header.missing_coordinates(self) -> List<Text> {
  if not @has_positions() { return [] }

  [Column.x, :y].filter(column => not @columns.has(column)).map(column => Text(column.label))
}

pub fn Header.has_fixed(self) -> Bool { @fixed_name is not none }

pub fn Header.values(self, line: [u8], number: Int) -> Values {
  claim if succeeds { has_closed_cells(line) }
  claim if succeeds {
    line.parts(',').size == @columns.size and every i, cell in line.parts(',') {
      if @columns[i] is some(column) {
        identical(unquoted(cell).to_float(), some(result.get(column)))
      }
    }
  }

  cells = cells_of(line, number)
  if cells.size != @columns.size {
    found = cells.size.with_noun("cell", "cells")
    fail BadLine { number, reason: "it has {found}, and the header has {@columns.size}" }
  }

  var values = Values()
  for i, cell in cells {
    column = @columns[i] else continue
    x = unquoted(cell).to_float()
      else fail BadLine { number, reason: "{column.title(@fixed_name)} isn't a finite number" }
    values.set(column, x)
  }

  values
}

fn point_from(values: Values) -> Point {
  Point {
    position: [values.get(:x), values.get(:y), values.get(:z)],
    stress: Stress {
      xx: values.get(:sxx),
      yy: values.get(:syy),
      zz: values.get(:szz),
      xy: values.get(:sxy),
      yz: values.get(:syz),
      zx: values.get(:szx),
    },
    fixed: Stress {
      xx: values.get(:fixed_sxx),
      yy: values.get(:fixed_syy),
      zz: values.get(:fixed_szz),
      xy: values.get(:fixed_sxy),
      yz: values.get(:fixed_syz),
      zx: values.get(:fixed_szx),
    },
    temperature: values.get(:temperature),
  }
}

// Reads a line below the header. Returns none if it's blank or a comment.
fn Header.point(self, line: [u8], number: Int) -> Point? {
  claim if succeeds { (result is none) == is_skipped(line) }
  claim if succeeds and result is some(point) { @reads(line, point) }

  if is_blank_or_comment(line) { return none }

  point_from(@values(line, number))
}
