// Reads a column of decimal numbers with vector instructions, one line in each lane.
//
// A lane holds the first 16 bytes of its cell as two words, with the first byte lowest. The
// arithmetic on them works on eight bytes at once, so it's meant to wrap.
part proofs/numbers

import ./stress { Row, batch_size, group_size }
import ./words {
  byte_in, byte_of, each_byte, is_digits, loads_bytes, number_of, shifted_down, shifted_up,
  zero_digits,
}

// Where each lane's cell starts in the text.
pub type Cursors = [u16; batch_size]

// A text this long has 16 bytes at any cursor.
pub const window_bytes = (1 << 16) + 16

// The digits after the point in -1.234567E+02. With any more, the cell wouldn't fit in 16 bytes.
type DecimalPlaces = Int where 1 <= it <= 8

pub data Notation { places: DecimalPlaces, letter: u8 where it is 'e' | 'E' }

// How a column's numbers are written. A decimal is such as -38.2365, with up to seven digits.
pub type Style = decimal | scientific(Notation)

// This only has to be a good guess, since `read_column` checks every byte.
pub fn Style.of(cell: [u8]) -> Style {
  unsigned = cell.strip_prefix("-") else cell
  if DecimalPlaces.of(unsigned.size - "1.E+00".size) is some(places)
      and unsigned[places + 2] is 'e' | 'E' {
    return :scientific(Notation { places, letter: unsigned[places + 2] })
  }

  :decimal
}

// The cell is a number such as -38.2365 or 1.25E+02, and x is its value.
pub spec fn spells(cell: [u8], x: F64) -> Bool {
  opaque

  is_negative = cell.first() == '-'
  unsigned = cell[Int(is_negative)..]
  has_tail = unsigned.size > 4 and unsigned[unsigned.size - 4] is 'e' | 'E'
  end = if has_tail { unsigned.size - 4 } else { unsigned.size }
  (body, tail) = (unsigned[..end], unsigned[end..])
  if has_tail and not (tail[1] is '+' | '-' and is_digits(tail[2..])) { return false }

  exponent = if not has_tail {
    0
  } else if tail[1] == '-' {
    -number_of(tail[2..])
  } else {
    number_of(tail[2..])
  }

  point = body.find_where(byte => byte == '.') else body.size
  fraction = body[min(point + 1, body.size)..]
  digits = body[..point] + fraction
  digits.size > 0
    and is_digits(digits)
    and is_scaled(x, is_negative, number_of(digits), exponent - fraction.size)
}

// x is ±n times ten to the power. Only the last step of each way to work it out can round.
pub spec fn is_scaled(x: F64, is_negative: Bool, n: Int, power: Int) -> Bool {
  opaque

  sign = if is_negative { -1.0 } else { 1.0 }
  thousand = if is_negative { -1000.0 } else { 1000.0 }
  0 <= n < 1_000_000_000
    and ((-15 <= power <= 0 and identical(x, F64(n) / (sign * tens[-power])))
      or (-15 <= power <= 0 and identical(x, F64(n) * sign / tens[-power]))
      or (0 <= power <= 15 and identical(x, F64(n) * sign * tens[power]))
      or (-12 <= power <= 3 and identical(x, F64(n) * thousand / tens[3 - power])))
}

// So a cell that's read has no separator, line break or # in it.
pub proof fn has_only_number_bytes(cell: [u8], x: F64) {
  require spells(cell, x)

  claim every byte in cell { byte is '0'..='9' | '.' | '+' | '-' | 'e' | 'E' }
}

// From `start` up to `next`, the text has this number and then `ending`.
pub spec fn has_cell(text: [u8], start: u16, next: u16, ending: u8, x: F64) -> Bool {
  opaque

  end = Int(start) + Int(next -% start) - 1
  start <= end < min(Int(start) + 16, text.size)
    and text[end] == ending
    and spells(text[start..end], x)
}

// Reads the cell at each of `starts`, and puts the place after its `ending` in `nexts`. A number is
// exactly what `to_float` would give. A cell that isn't written in `style` is missed, and gets a
// NaN and any next place.
pub fn read_column(
  text: [u8],
  style: Style,
  ending: u8,
  starts: Cursors,
  edit nexts: Cursors,
  edit row: Row,
) {
  require text.size >= window_bytes

  proved require ending is ',' | '\r' | '\n'
  claim every k in 0..batch_size {
    row[k].is_nan() or has_cell(text, starts[k], nexts[k], ending, row[k])
  }

  match style {
    :decimal => read_decimals(text, ending, starts, edit nexts, edit row)
    :scientific(Notation { places: 6, letter }) =>
      read_six_places(text, letter, ending, starts, edit nexts, edit row)
    :scientific(notation) => read_scientific(text, notation, ending, starts, edit nexts, edit row)
  }
}

type Words = [u64; group_size]
type Group = Int where 0 <= it <= batch_size - group_size

const high_bits: u64 = 0x80 * each_byte

// XOR with this turns a plus in a word's second byte into a minus, and back.
const plus_to_minus: u64 = (0x2b ^ 0x2d) << 8

// These are exact, and so is a number of up to 15 digits. One division or multiplication then gives
// the nearest float.
const tens = [1.0, 1e1, 1e2, 1e3, 1e4, 1e5, 1e6, 1e7, 1e8, 1e9, 1e10, 1e11, 1e12, 1e13, 1e14, 1e15]

const whole_tens: [u32; 9] = [1, 10, 100, 1000, 10_000, 100_000, 1_000_000, 10_000_000, 100_000_000]

// Sets the high bit of the first byte that's above its limit in `limits`, and of none before it.
inline fn above(word: u64, limits: u64) -> u64 {
  ((word +% (0x7f * each_byte -% limits)) | word) & high_bits
}

// Returns a mask of each word's bytes before the first that passes the test.
inline fn bytes_before(cells: Words, is_stop: fn(u8) -> Bool) -> Words {
  claim every k in 0..group_size { is_mask_before(result[k], cells[k], is_stop) }

  var bytes = [u8(0); 8 * group_size], stops: Words = [0; group_size]
  for k in 0..8 * group_size { bytes[k] = u8.wrap(cells[k / 8] >> (8 * (k % 8))) }
  for k in 0..8 * group_size {
    bytes[k] = if is_stop(bytes[k]) { 255 } else { 0 }
  }

  for k in 0..group_size { stops[k] = bytes.load_le64(8 * k) }
  prove every k in 0..group_size {
    every i in 0..8 {
      byte_of(stops[k], i) == if is_stop(byte_of(cells[k], i)) { 255 } else { 0 }
    }
  } by {
    loads_bytes(bytes, 8 * k)
  }

  spec flags = stops
  for k in 0..group_size { stops[k] = (stops[k] -% 1) & ~stops[k] }
  prove every k in 0..group_size { is_mask_before(stops[k], cells[k], is_stop) } by {
    masks_run(flags[k])
  }

  stops
}

// Loading each cell's two words together, and sorting them out afterward, takes half the loads.
inline fn load_cells(text: [u8], starts: Cursors, group: Group) -> (Words, Words) {
  require text.size >= window_bytes

  claim every k in 0..group_size {
    result.0[k] == text.load_le64(starts[group + k])
      and result.1[k] == text.load_le64(Int(starts[group + k]) + 8)
  }

  var even: Words = [0; group_size], odd: Words = [0; group_size]
  for k in 0..group_size {
    even[k] = text.load_le64(Int(starts[group + k / 2 * 2]) + 8 * (k % 2))
  }

  for k in 0..group_size {
    odd[k] = text.load_le64(Int(starts[group + k / 2 * 2 + 1]) + 8 * (k % 2))
  }

  var low: Words = [0; group_size], high: Words = [0; group_size]
  for k in 0..group_size {
    low[k] = if k % 2 == 0 { even[k] } else { odd[k - 1] }
  }

  for k in 0..group_size {
    high[k] = if k % 2 == 0 { even[k + 1] } else { odd[k] }
  }

  (low, high)
}

// Turns each word of eight digits into their number, by joining neighbors three times.
inline fn join_digits(digits: [u64; batch_size], group: Group) -> [Int; group_size] {
  claim every k in 0..group_size {
    if holds_digits(digits[group + k]) { result[k] == joined_digits(digits[group + k]) }
  }

  var eights: Words = [0; group_size]
  var twos = [u16(0); 4 * group_size]
  var fours = [i32(0); 2 * group_size]
  for k in 0..group_size { eights[k] = digits[group + k] }
  for k in 0..4 * group_size { twos[k] = u16.wrap(eights[k / 4] >> (16 * (k % 4))) }
  for k in 0..4 * group_size { twos[k] = (twos[k] *% (10 * 256 + 1)) >> 8 }
  prove every k in 0..group_size {
    if holds_digits(eights[k]) {
      every i in 0..4 { twos[4 * k + i] == pair_in(eights[k], i) }
    }
  } by {
    joins_pairs(eights[k])
  }

  for k in 0..2 * group_size {
    fours[k] = i32(i16.wrap(twos[2 * k])) *% 100 +% i32(i16.wrap(twos[2 * k + 1]))
  }

  var joined = [0; group_size]
  for k in 0..group_size {
    joined[k] = Int(u32.wrap(fours[2 * k])) * 10_000 + Int(u32.wrap(fours[2 * k + 1]))
  }

  joined
}

// Each step of a cell waits for the one before, so three short loops run faster than one long one.
simd fn read_decimals(text: [u8], ending: u8, starts: Cursors, edit nexts: Cursors, edit row: Row) {
  require text.size >= window_bytes

  proved require ending is ',' | '\r' | '\n'
  claim every k in 0..batch_size {
    row[k].is_nan() or has_cell(text, starts[k], nexts[k], ending, row[k])
  }

  // Take out the sign, and the first point, even if it turns out to belong to a later cell.
  var digits = [u64(0); batch_size], point_bits = [u64(0); batch_size]
  for group in 0..batch_size by group_size {
    invariant every k in 0..group {
      is_stripped(text, starts[k], nexts[k], row[k], digits[k], point_bits[k])
    }

    strip_decimals(text, starts, group, edit nexts, edit row, edit digits, edit point_bits)
  }

  // Find where the digits end, and what they're to be divided by.
  for group in 0..batch_size by group_size {
    invariant every k in 0..group {
      is_measured(text, starts[k], nexts[k], ending, row[k], digits[k])
    }

    invariant every k in group..batch_size {
      is_stripped(text, starts[k], nexts[k], row[k], digits[k], point_bits[k])
    }

    measure_decimals(text, starts, ending, point_bits, group, edit nexts, edit row, edit digits)
  }

  for group in 0..batch_size by group_size {
    invariant every k in 0..group {
      row[k].is_nan() or has_cell(text, starts[k], nexts[k], ending, row[k])
    }

    invariant every k in group..batch_size {
      is_measured(text, starts[k], nexts[k], ending, row[k], digits[k])
    }

    joined = join_digits(digits, group)
    spec divisors = row
    for k in 0..group_size { row[group + k] = F64(joined[k]) / row[group + k] }
    prove every k in group..group + group_size {
      identical(row[k], F64(joined[k - group]) / divisors[k])
    }
  }
}

inline fn strip_decimals(
  text: [u8],
  starts: Cursors,
  group: Group,
  edit nexts: Cursors,
  edit row: Row,
  edit digits: [u64; batch_size],
  edit point_bits: [u64; batch_size],
) {
  require text.size >= window_bytes

  claim every k in group..group + group_size {
    is_stripped(text, starts[k], nexts[k], row[k], digits[k], point_bits[k])
  }

  claim every k in 0..group {
    nexts[k] == (old nexts)[k]
      and identical(row[k], (old row)[k])
      and digits[k] == (old digits)[k]
      and point_bits[k] == (old point_bits)[k]
  }

  (low, high) = load_cells(text, starts, group)
  var unsigned: Words = [0; group_size], one_later: Words = [0; group_size]
  for k in 0..group_size { unsigned[k] = (low[k] >> 8) | (high[k] <<% 56) }
  for k in 0..group_size {
    is_negative = low[k] & 255 == '-'
    row[group + k] = if is_negative { -1.0 } else { 1.0 }
    nexts[group + k] = starts[group + k] +% if is_negative { 2 } else { 1 }
    unsigned[k] = if is_negative { unsigned[k] } else { low[k] }
    one_later[k] = if is_negative { high[k] >> 8 } else { high[k] }
  }

  prove every k in 0..group_size {
    is_unsigned(text, starts[group + k], unsigned[k], one_later[k])
      and has_sign(text, starts[group + k], nexts[group + k], row[group + k])
  } by {
    drops_sign(text, starts[group + k])
  }

  wholes = bytes_before(unsigned, is_point)
  for k in 0..group_size {
    later = (unsigned[k] >> 8) | (one_later[k] <<% 56)
    digits[group + k] = ((unsigned[k] & wholes[k]) | (later & ~wholes[k])) ^ zero_digits
    point_bits[group + k] = u64(wholes[k].count_ones())
  }

  prove every k in group..group + group_size {
    is_stripped(text, starts[k], nexts[k], row[k], digits[k], point_bits[k])
  } by {
    drops_point(
      text,
      starts[k],
      nexts[k],
      row[k],
      unsigned[k - group],
      one_later[k - group],
      wholes[k - group],
    )
  }
}

inline fn is_point(byte: u8) -> Bool { byte == '.' }

inline fn is_above_nine(byte: u8) -> Bool { byte > 9 }

inline fn measure_decimals(
  text: [u8],
  starts: Cursors,
  ending: u8,
  point_bits: [u64; batch_size],
  group: Group,
  edit nexts: Cursors,
  edit row: Row,
  edit digits: [u64; batch_size],
) {
  proved require ending is ',' | '\r' | '\n'
  proved require every k in group..group + group_size {
    is_stripped(text, starts[k], nexts[k], row[k], digits[k], point_bits[k])
  }

  claim every k in group..group + group_size {
    is_measured(text, starts[k], nexts[k], ending, row[k], digits[k])
  }

  claim every k in 0..batch_size {
    group <= k < group + group_size
      or (nexts[k] == (old nexts)[k]
        and identical(row[k], (old row)[k])
        and digits[k] == (old digits)[k])
  }

  var joined: Words = [0; group_size], sizes: Words = [0; group_size]
  for k in 0..group_size { joined[k] = digits[group + k] }
  runs = bytes_before(joined, is_above_nine)
  for k in 0..group_size {
    invariant every j in 0..k {
      is_measured(
        text,
        starts[group + j],
        nexts[group + j] +% (u16.wrap(sizes[j]) >> 3),
        ending,
        row[group + j],
        digits[group + j],
      )
    }

    proof measures(
      text,
      starts[group + k],
      nexts[group + k],
      ending,
      row[group + k],
      joined[k],
      point_bits[group + k],
      runs[k],
    )
    end = u64(runs[k].count_ones())
    is_read = (end > 0) & (shifted_down(joined[k], end) & 255 == u64(ending) ^ 0x30)
    has_point = point_bits[group + k] <= end
    places = if has_point { (end -% point_bits[group + k]) >> 3 } else { 0 }
    row[group + k] = if is_read { row[group + k] * tens[Int(places & 15)] } else { F64.nan() }
    digits[group + k] = shifted_up(joined[k], 64 -% end)
    sizes[k] = if has_point { end +% 8 } else { end }
  }

  for k in 0..group_size {
    nexts[group + k] = nexts[group + k] +% (u16.wrap(sizes[k]) >> 3)
  }
}

// A cell such as -1.25E+02 is its sign times (whole + fraction) times ten to the power. It has
// flaws if it's written in another way.
data Scientific { flaws: u64, is_negative: Bool, whole: Int, fraction: u64, power: Int, size: u16 }

inline fn Scientific.sign(self) -> F64 {
  if @flaws != 0 { F64.nan() } else if @is_negative { -1.0 } else { 1.0 }
}

inline fn split_scientific(
  signed_low: u64,
  signed_high: u64,
  notation: Notation,
  ending: u8,
) -> Scientific {
  claim result.flaws != 0 or has_parts(result, signed_low, signed_high, notation.places, ending)
  claim result.is_negative == (byte_of(signed_low, 0) == '-')
  claim result.size == u16(notation.places + 7) +% u16(Int(result.is_negative))

  // XOR with this turns a tail such as "E+02," into the bytes 0, 0, 0, 2 and 0.
  usual_tail = u64(notation.letter) | (0x30_30_2b << 8) | (u64(ending) << 32)
  places = notation.places
  tail_bits = u64(8 * (places + 2))

  is_negative = signed_low & 255 == '-'
  low = if is_negative { (signed_low >> 8) | (signed_high <<% 56) } else { signed_low }
  high = if is_negative { signed_high >> 8 } else { signed_high }

  prove every i in 0..15 {
    byte_in(low, high, i) == unsigned_byte(signed_low, signed_high, i)
  }

  // The head is the first digit and the point. It joins the tail, to be checked with it.
  head = (low ^ 0x2e_30) & 0xffff
  fraction = (((low >> 16) | (high <<% 48)) ^ zero_digits) <<% (8 * (8 - places))
  after = shifted_down(low, tail_bits)
    | shifted_up(high, 64 -% tail_bits)
    | shifted_down(high, tail_bits -% 64)
  signed_tail = (after ^ usual_tail) & 0xff_ffff_ffff
  is_small = signed_tail & 0xff00 == plus_to_minus
  tail = if is_small { signed_tail ^ plus_to_minus } else { signed_tail }
  flaws = above(fraction, 9 * each_byte) | above(tail | (head << 40), 0x00_09_00_09_09_00_00)
  exponent = Int(((u64(u32.wrap(tail)) * (10 * 256 + 1)) >> 24) & 255)

  proof {
    moves_parts(low, high, places)
    if flaws == 0 {
      checks_fraction(fraction)
      checks_tail(signed_tail, head)
      checks_head(low)
      reads_tail(after, notation.letter, ending)
      prove has_form(signed_low, signed_high, places, ending)
      prove every i in 8 - places..8 {
        digit = byte_in(low, high, i - 6 + places)
        '0' <= digit <= '9' and byte_of(fraction, i) == digit - '0'
      } by {
        has_a_value(byte_in(low, high, i - 6 + places))
      }
    }
  }

  Scientific {
    flaws,
    is_negative,
    whole: Int(head) * Int(whole_tens[places]),
    fraction,
    power: if is_small { -exponent - places } else { exponent - places },
    size: u16(places + 7) +% u16(Int(is_negative)),
  }
}

inline fn scaled(sign: F64, number: Int, power: Int) -> F64 {
  distance = if power < 0 { 0 -% power } else { power }
  scale = if distance < tens.size { tens[distance & 15] } else { F64.nan() }
  digits = F64(number) * sign
  if power < 0 { digits / scale } else { digits * scale }
}

simd fn read_scientific(
  text: [u8],
  notation: Notation,
  ending: u8,
  starts: Cursors,
  edit nexts: Cursors,
  edit row: Row,
) {
  require text.size >= window_bytes

  claim every k in 0..batch_size {
    row[k].is_nan() or has_cell(text, starts[k], nexts[k], ending, row[k])
  }

  var fractions = [u64(0); batch_size], wholes = [0; batch_size], powers = [0; batch_size]
  for group in 0..batch_size by group_size {
    invariant every j in 0..group {
      is_split(text, starts[j], nexts[j], ending, row[j], wholes[j], fractions[j], powers[j])
    }

    (low, high) = load_cells(text, starts, group)
    for k in 0..group_size {
      invariant every j in 0..group + k {
        is_split(text, starts[j], nexts[j], ending, row[j], wholes[j], fractions[j], powers[j])
      }

      proof splits_scientific(text, starts[group + k], notation, ending)
      cell = split_scientific(low[k], high[k], notation, ending)
      fractions[group + k] = cell.fraction
      wholes[group + k] = cell.whole
      powers[group + k] = cell.power
      row[group + k] = cell.sign()
      nexts[group + k] = starts[group + k] +% cell.size
    }
  }

  for group in 0..batch_size by group_size {
    invariant every j in 0..group {
      row[j].is_nan() or has_cell(text, starts[j], nexts[j], ending, row[j])
    }

    invariant every j in group..batch_size {
      is_split(text, starts[j], nexts[j], ending, row[j], wholes[j], fractions[j], powers[j])
    }

    joined = join_digits(fractions, group)
    spec signs = row
    for k in 0..group_size {
      row[group + k] = scaled(row[group + k], wholes[group + k] +% joined[k], powers[group + k])
    }

    prove every j in group..group + group_size {
      row[j].is_nan() or has_cell(text, starts[j], nexts[j], ending, row[j])
    } by {
      scales(
        text,
        starts[j],
        nexts[j],
        ending,
        signs[j],
        wholes[j],
        fractions[j],
        powers[j],
        joined[j - group],
      )
    }
  }
}

type Quads = [u32; group_size]

// Loads each cell's 16 bytes as four numbers of four bytes.
inline fn load_quads(text: [u8], starts: Cursors, group: Group) -> [Quads; 4] {
  require text.size >= window_bytes

  claim every i in 0..4 {
    every k in 0..group_size {
      result[i][k] == text.load_le32(Int(starts[group + k]) + 4 * i)
    }
  }

  // Each run of four lanes is a 4 by 4 matrix, which is transposed in two steps.
  var cells: [Quads; 4] = [[0; group_size]; 4], pairs: [Quads; 4] = [[0; group_size]; 4]
  for i in 0..4 {
    for k in 0..group_size {
      cells[i][k] = text.load_le32(Int(starts[group + k / 4 * 4 + i]) + 4 * (k % 4))
    }
  }

  for i in 0..4 {
    for k in 0..group_size {
      pairs[i][k] = cells[i / 2 * 2 + k % 2][k / 4 * 4 + i % 2 * 2 + k % 4 / 2]
    }
  }

  for i in 0..4 {
    for k in 0..group_size {
      cells[i][k] = pairs[k % 4 / 2 * 2 + i / 2][k / 4 * 4 + i % 2 * 2 + k % 2]
    }
  }

  cells
}

// Turns each four digits into their number.
inline fn join_quads(digits: Quads) -> Quads {
  claim every k in 0..group_size {
    if holds_digits(digits[k]) { result[k] == joined_quad(digits[k]) }
  }

  var twos = [u16(0); 2 * group_size], fours: Quads = [0; group_size]
  for k in 0..2 * group_size { twos[k] = u16.wrap(digits[k / 2] >> (16 * (k % 2))) }
  for k in 0..2 * group_size { twos[k] = (twos[k] *% (10 * 256 + 1)) >> 8 }
  prove every k in 0..group_size {
    if holds_digits(digits[k]) {
      twos[2 * k] == pair_in(digits[k], 0) and twos[2 * k + 1] == pair_in(digits[k], 1)
    }
  } by {
    joins_quad_pairs(digits[k])
  }

  for k in 0..group_size {
    fours[k] = u32.wrap(i32(i16.wrap(twos[2 * k])) *% 100 +% i32(i16.wrap(twos[2 * k + 1])))
  }

  fours
}

// The digits are in two fours. They're to be multiplied by `sign`, which is ±1,000 or else a NaN,
// and divided by 10 to the power.
data SixPlaces { head: u32, middle: u32, power: u32, sign: F32, size: u16 }

inline fn split_six_places(
  first: u32,
  second: u32,
  third: u32,
  fourth: u32,
  letter: u8,
  ending: u8,
) -> SixPlaces {
  claim result.sign.is_nan()
    or has_six_places(result, [first, second, third, fourth], letter, ending)

  usual_tail = u32(letter) | (0x30_30_2b << 8)
  is_negative = first & 255 == '-'
  head = (if is_negative { (first >> 8) | (second <<% 24) } else { first }) ^ 0x3030_2e30
  middle = (if is_negative { (second >> 8) | (third <<% 24) } else { second }) ^ 0x3030_3030
  signed_tail = (if is_negative { (third >> 8) | (fourth <<% 24) } else { third }) ^ usual_tail
  after = if is_negative { fourth >> 8 } else { fourth }
  is_small = signed_tail & 0xff00 == u32(plus_to_minus)
  tail = if is_small { signed_tail ^ u32(plus_to_minus) } else { signed_tail }
  flaws = ((head +% 0x7676_7f76)
      | head
      | (middle +% 0x7676_7676)
      | middle
      | (tail +% 0x767f_7f7f)
      | tail)
    & 0x8080_8080

  power = if is_small { 9 +% (tail >> 24) } else { 9 -% (tail >> 24) }
  is_read = (flaws == 0) & (after & 255 == u32(ending)) & (power < 16)
  proof if is_read {
    each_is_flawless(
      head +% 0x7676_7f76,
      head,
      middle +% 0x7676_7676,
      middle,
      tail +% 0x767f_7f7f,
      tail,
    )
    checks_six_head(without_sign(is_negative, first, second))
    checks_six_middle(without_sign(is_negative, second, third))
    checks_six_tail(without_sign(is_negative, third, fourth), letter)
  }

  SixPlaces {
    head: ((head & 255) << 8) | (head & 0xffff_0000),
    middle,
    power,
    sign: if is_read {
      if is_negative { -1000.0 } else { 1000.0 }
    } else {
      F32.nan()
    },
    size: if is_negative { 14 } else { 13 },
  }
}

// Six places is what C's %E writes unless it's told otherwise. Such a cell falls into the fours
// "1.23", "4567" and "E+02", so its lanes can be half as wide. Exponents from -06 to +09 are read.
simd fn read_six_places(
  text: [u8],
  letter: u8,
  ending: u8,
  starts: Cursors,
  edit nexts: Cursors,
  edit row: Row,
) {
  require text.size >= window_bytes

  proved require letter is 'e' | 'E'
  claim every k in 0..batch_size {
    row[k].is_nan() or has_cell(text, starts[k], nexts[k], ending, row[k])
  }

  var heads = [u32(0); batch_size], middles = [u32(0); batch_size], powers = [u32(0); batch_size]
  var signs = [F32(0); batch_size]
  for group in 0..batch_size by group_size {
    quads = load_quads(text, starts, group)
    for k in 0..group_size {
      invariant every j in 0..group + k {
        is_in_fours(text, starts[j], nexts[j], ending, signs[j], heads[j], middles[j], powers[j])
      }

      cell = split_six_places(quads[0][k], quads[1][k], quads[2][k], quads[3][k], letter, ending)
      proof reads_fours(
        text,
        starts[group + k],
        cell,
        [quads[0][k], quads[1][k], quads[2][k], quads[3][k]],
        letter,
        ending,
      )
      heads[group + k] = cell.head
      middles[group + k] = cell.middle
      powers[group + k] = cell.power
      signs[group + k] = cell.sign
      nexts[group + k] = starts[group + k] +% cell.size
    }
  }

  for group in 0..batch_size by group_size {
    invariant every j in 0..group {
      row[j].is_nan() or has_cell(text, starts[j], nexts[j], ending, row[j])
    }

    var high: Quads = [0; group_size], low: Quads = [0; group_size]
    for k in 0..group_size { high[k] = heads[group + k] }
    for k in 0..group_size { low[k] = middles[group + k] }
    (high, low) = (join_quads(high), join_quads(low))
    for k in 0..group_size {
      invariant every j in 0..group + k {
        row[j].is_nan() or has_cell(text, starts[j], nexts[j], ending, row[j])
      }

      prove is_in_fours(
        text,
        starts[group + k],
        nexts[group + k],
        ending,
        signs[group + k],
        heads[group + k],
        middles[group + k],
        powers[group + k],
      )
      row[group + k] = six_places_value(high[k], low[k], signs[group + k], powers[group + k])
    }
  }
}

inline fn six_places_value(high: u32, low: u32, sign: F32, power: u32) -> F64 {
  F64(i32.wrap(high *% 10_000 +% low)) * F64(sign) / tens[Int(power & 15)]
}
