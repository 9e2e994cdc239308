// The columns that an input may have, and what a header calls them.
import unicode
import ./csv_lines { unquoted }
import ./units { Quantity }

// A header spells a fixed stress's column as that stress's name, an underscore and the label. A
// position has no quantity, since its unit is ignored.
pub table Column | label: Str    | is_fixed: Bool | quantity: Quantity? {
  x              | "x"           | false          | none
  y              | "y"           | false          | none
  z              | "z"           | false          | none
  sxx            | "sxx"         | false          | :stress
  syy            | "syy"         | false          | :stress
  szz            | "szz"         | false          | :stress
  sxy            | "sxy"         | false          | :stress
  syz            | "syz"         | false          | :stress
  szx            | "szx"         | false          | :stress
  fixed_sxx      | "sxx"         | true           | :stress
  fixed_syy      | "syy"         | true           | :stress
  fixed_szz      | "szz"         | true           | :stress
  fixed_sxy      | "sxy"         | true           | :stress
  fixed_syz      | "syz"         | true           | :stress
  fixed_szx      | "szx"         | true           | :stress
  temperature    | "temperature" | false          | :temperature
  strength       | "strength"    | false          | :stress
}

pub const position_columns: List<Column> = [:x, :y, :z]
pub const point_columns: List<Column> = [:sxx, :syy, :szz, :sxy, :syz, :szx, :temperature]

pub const fixed_columns: List<Column> = [
  :fixed_sxx,
  :fixed_syy,
  :fixed_szz,
  :fixed_sxy,
  :fixed_syz,
  :fixed_szx,
]

fn column_labeled(label: Str, is_fixed: Bool) -> Column? {
  usual: Str = match label {
    "syx" => "sxy"
    "szy" => "syz"
    "sxz" => "szx"
    else => label
  }

  Column.all.first_where(column => column.label == usual and column.is_fixed == is_fixed)
}

// The column that a cell of a header names. Only the fixed stress that was asked for has any.
pub fn column_named(cell: [u8], fixed_name: Str?) -> Column? {
  name = unquoted(cell).utf8_lossy().lower_ascii()
  (owner, some(label)) = name.cut_last('_') else return column_labeled(name, is_fixed: false)
  if unicode.equals_no_case(owner, try fixed_name) {
    column_labeled(label, is_fixed: true)
  } else {
    none
  }
}

// What the user calls this column.
pub fn Column.title(self, fixed_name: Str?) -> Text {
  if @is_fixed and fixed_name is some(owner) { "{owner}_{@label}" } else { @label }
}

const column_count = Column.all.size

// A line's numbers. A column that the file doesn't have stays at 0.
pub type Values { by_column: [F64; column_count] }

pub fn Values.new() -> Values { Values { by_column: [0.0; column_count] } }

pub inline fn Values.get(self, column: Column) -> F64 { @by_column[Int(column)] }

pub inline fn Values.set(edit self, column: Column, x: F64) { @by_column[Int(column)] = x }
