// What holds for a line of either input: whether it's skipped, and how its cells are quoted.

pub data BadLine { number: Int, reason: Text }

pub spec fn is_skipped(line: [u8]) -> Bool {
  opaque

  text = line.trim()
  text.is_empty() or (text[0] == '#' and (text.size == 1 or text[1] == ' '))
}

// A comment's # needs a space after it, or a row that starts with a spreadsheet's #N/A would
// vanish.
pub fn is_blank_or_comment(line: [u8]) -> Bool {
  claim result == is_skipped(line)

  text = line.trim()
  text.is_empty() or text == "#".bytes or text.starts_with("# ")
}

pub inline fn unquoted(cell: [u8]) -> [u8] {
  text = cell.trim()
  text.strip_prefix("\"")?.strip_suffix("\"") else text
}

// Whether a cell starts with a quote and doesn't close it. Closing takes an odd number of quotes in
// a row, since a doubled one is text. They're usually at the end, so it looks there first.
pub inline fn has_open_quote(cell: [u8]) -> Bool {
  // These show that a number, in quotes or not, leaves none open.
  spec text = cell.trim()
  claim if result { text.first() == '"' }
  claim if result and text.size > 2 and text.last() == '"' { text[text.size - 2] == '"' }

  inside = cell.trim().strip_prefix("\"") else return false
  var is_odd = false
  for byte in reverse inside {
    if byte == '"' { is_odd = not is_odd } else if is_odd { break }
  }

  not is_odd
}

// The comma or line break after this cell isn't inside quotes, so the cell really ends there.
pub spec fn is_closed_cell(cell: [u8]) -> Bool {
  opaque

  cell.size <= Size.max_items() and not has_open_quote(cell)
}

pub spec fn has_closed_cells(line: [u8]) -> Bool {
  every cell in line.parts(',') { is_closed_cell(cell) }
}

// So the scanner needn't look at the quotes of a cell that gave it a number.
pub proof fn number_is_closed(cell: [u8]) {
  require cell.size <= Size.max_items(), unquoted(cell).to_float() is not none

  claim is_closed_cell(cell)

  digits = unquoted(cell)
  prove digits.size > 0 and digits[0] != '"' and digits[digits.size - 1] != '"'
}

pub proof fn unquoted_is_closed(cell: [u8]) {
  require cell.size <= Size.max_items(), not cell.has('"')

  claim is_closed_cell(cell)
}

// A comma inside quotes would shift the columns, and a line break there would start a row.
pub inline fn refuse_open_quotes(cells: [[u8]], number: Int) {
  claim succeeds == every cell in cells { is_closed_cell(cell) }

  if cells.any(cell => has_open_quote(cell)) {
    fail BadLine { number, reason: "a quoted cell can't hold a comma or a line break" }
  }
}

// Cuts a line at its commas.
pub fn cells_of(line: [u8], number: Int) -> List<[u8]> {
  claim succeeds == has_closed_cells(line)
  claim if succeeds { result == line.parts(',') }

  cells = line.split(',').list()
  refuse_open_quotes(cells, number)
  cells
}
