// Reads the line of units that either input may have below its header.
import ./columns { Column }
import ./csv_lines { BadLine, has_closed_cells, refuse_open_quotes, unquoted }
import ./rows { Header }
import ./units { Quantity, Units }

fn unit_in(cell: [u8]) -> Text { units.bare(unquoted(cell)) }

// Whether these cells are meant as units, though they may not be good ones.
fn has_units(header: Header, cells: [[u8]]) -> Bool {
  if cells.size != header.columns.size { return false }

  var has_known = false
  for i, cell in cells {
    if header.columns[i]?.quantity is none { continue }
    if unquoted(cell).to_float() is not none { return false }
    if units.quantity_of(unit_in(cell)) is not none { has_known = true }
  }

  has_known
}

// The one unit that every column of this quantity has to have.
fn shared_unit(header: Header, cells: [[u8]], quantity: Quantity, number: Int) -> Text {
  require cells.size == header.columns.size

  claim if succeeds {
    every i, cell in cells {
      if header.columns[i]?.quantity == quantity { unit_in(cell) == result }
    }
  }

  var first: Column? = none, expected = ""
  for i, cell in cells {
    invariant every j in 0..i {
      if header.columns[j]?.quantity == quantity {
        first is not none and unit_in(cells[j]) == expected
      }
    }

    column = header.columns[i] else continue
    if column.quantity != quantity { continue }

    (title, unit) = (column.title(header.fixed_name), unit_in(cell))
    if unit.is_empty() { fail BadLine { number, reason: "{title} has no unit" } }
    if first is some(earlier) and unit != expected {
      reason = units.mismatch(earlier.title(header.fixed_name), expected, title, unit)
      fail BadLine { number, reason }
    }

    if units.quantity_of(unit) != quantity {
      fail BadLine {
        number,
        reason: "{title} is in {unit}, which isn't a known unit of {quantity.name}",
      }
    }

    if first is none { (first, expected) = (column, unit) }
  }

  expected
}

// Reads the first line below the header that isn't blank or a comment. Returns none if it isn't a
// line of units, and then it has to be read as numbers.
pub fn read(header: Header, line: [u8], number: Int) -> Units? {
  // No point or row of strengths is lost: one number where a unit is needed rules the line out.
  claim every i, cell in line.parts(',') {
    if i < header.columns.size
        and header.columns[i] is some(column)
        and column is not :x | :y | :z
        and unquoted(cell).to_float() is not none {
      succeeds and result is none
    }
  }

  claim if succeeds and result is not none { has_closed_cells(line) }

  // Every stress and strength that's read has the one unit, and the temperature has the other.
  claim if succeeds and result is some(given) {
    line.parts(',').size == header.columns.size and every i, cell in line.parts(',') {
      if header.columns[i] is some(column) and column is not :x | :y | :z {
        unit_in(cell) == if column is :temperature { given.temperature } else { given.stress }
      }
    }
  }

  // Any other line is left to the reader of numbers, which refuses an open quote in its own turn.
  cells = line.split(',').list()
  if not has_units(header, cells) { return none }

  refuse_open_quotes(cells, number)
  Units {
    stress: shared_unit(header, cells, :stress, number),
    temperature: shared_unit(header, cells, :temperature, number),
  }
}
