// Reads a column of decimal numbers with vector instructions, one line in each lane.
//
// A lane holds the first 16 bytes of its cell as two words, with the first byte lowest. The
// arithmetic on them works on eight bytes at once, so it's meant to wrap.
import ./stress { Row, batch_size }
import ./words { each_byte, shifted_down, shifted_up, zero_digits }

// Where each lane's cell starts in the text.
pub type Cursors = [u16; batch_size]

// A text this long has 16 bytes at any cursor.
pub const window_bytes = (1 << 16) + 16

// The digits after the point in -1.234567E+02. With any more, the cell wouldn't fit in 16 bytes.
type Places = Int where 1 <= it <= 8

pub data Notation { places: Places, letter: u8 }

// How a column's numbers are written. A decimal is such as -38.2365, with up to seven digits.
pub type Style = decimal | scientific(Notation)

// This only has to be a good guess, since `read_column` checks every byte.
pub fn Style.of(cell: [u8]) -> Style {
  unsigned = cell.strip_prefix("-") else cell
  if Places.of(unsigned.size - "1.E+00".size) is some(places)
      and unsigned[places + 2] is 'e' | 'E' {
    return :scientific(Notation { places, letter: unsigned[places + 2] })
  }

  :decimal
}

// Reads the cell at each of `starts`, and puts the place after its `ending` in `nexts`. A number is
// exactly what `to_float` would give. A cell that isn't written in `style` is missed, and gets a
// NaN and any next place.
pub fn read_column(
  text: [u8],
  style: Style,
  ending: u8,
  starts: Cursors,
  edit nexts: Cursors,
  edit row: Row,
) {
  require text.size >= window_bytes

  match style {
    :decimal => read_decimals(text, u64(ending), starts, edit nexts, edit row)
    :scientific(notation) => read_scientific(text, notation, ending, starts, edit nexts, edit row)
  }
}

const lanes = 16

type Words = [u64; lanes]
type Group = Int where 0 <= it <= batch_size - lanes

const high_bits: u64 = 0x80 * each_byte

// XOR with this turns a plus in a word's second byte into a minus, and back.
const plus_to_minus: u64 = (0x2b ^ 0x2d) << 8

// These are exact, and so is a number of up to 15 digits. One division or multiplication then gives
// the nearest float.
const tens = [1.0, 1e1, 1e2, 1e3, 1e4, 1e5, 1e6, 1e7, 1e8, 1e9, 1e10, 1e11, 1e12, 1e13, 1e14, 1e15]

// Sets the high bit of the first byte that's above its limit in `limits`, and of none before it.
inline fn above(word: u64, limits: u64) -> u64 {
  ((word +% (0x7f * each_byte -% limits)) | word) & high_bits
}

// Returns a mask of the bytes before the first one whose high bit is set.
inline fn before_first(flags: u64) -> u64 { ((flags >> 7) -% 1) & ~(flags >> 7) }

// Loading each cell's two words together, and sorting them out afterward, takes half the loads.
inline fn load_cells(text: [u8], starts: Cursors, group: Group) -> (Words, Words) {
  require text.size >= window_bytes

  var even: Words = [0; lanes], odd: Words = [0; lanes]
  for k in 0..lanes {
    even[k] = text.load_le64(Int(starts[group + k / 2 * 2]) + 8 * (k % 2))
  }

  for k in 0..lanes {
    odd[k] = text.load_le64(Int(starts[group + k / 2 * 2 + 1]) + 8 * (k % 2))
  }

  var low: Words = [0; lanes], high: Words = [0; lanes]
  for k in 0..lanes {
    low[k] = if k % 2 == 0 { even[k] } else { odd[k - 1] }
  }

  for k in 0..lanes {
    high[k] = if k % 2 == 0 { even[k + 1] } else { odd[k] }
  }

  (low, high)
}

// Turns each word of eight digits into their number, by joining neighbors three times.
inline fn join_digits(digits: [u64; batch_size], group: Group) -> [Int; lanes] {
  var eights: Words = [0; lanes], twos = [u16(0); 4 * lanes], fours = [i32(0); 2 * lanes]
  for k in 0..lanes { eights[k] = digits[group + k] }
  for k in 0..4 * lanes { twos[k] = u16.wrap(eights[k / 4] >> (16 * (k % 4))) }
  for k in 0..4 * lanes { twos[k] = (twos[k] *% (10 * 256 + 1)) >> 8 }
  for k in 0..2 * lanes {
    fours[k] = i32(i16.wrap(twos[2 * k])) *% 100 +% i32(i16.wrap(twos[2 * k + 1]))
  }

  var joined = [0; lanes]
  for k in 0..lanes {
    joined[k] = Int(u32.wrap(fours[2 * k])) * 10_000 + Int(u32.wrap(fours[2 * k + 1]))
  }

  joined
}

// Each step of a cell waits for the one before, so three short loops run faster than one long one.
simd fn read_decimals(
  text: [u8],
  ending: u64,
  starts: Cursors,
  edit nexts: Cursors,
  edit row: Row,
) {
  require text.size >= window_bytes

  // Take out the sign, and the first point, even if it turns out to belong to a later cell.
  var digits = [u64(0); batch_size], point_bits = [u64(0); batch_size]
  var sign_bits = [u64(0); batch_size]
  for group in 0..batch_size by lanes {
    (low, high) = load_cells(text, starts, group)
    for k in 0..lanes {
      sign: u64 = if low[k] & 255 == '-' { 8 } else { 0 }
      second = (low[k] >> 8) | (high[k] <<% 56)
      unsigned = if sign == 0 { low[k] } else { second }
      one_later = if sign == 0 { second } else { (low[k] >> 16) | (high[k] <<% 48) }
      points = unsigned ^ (0x2e * each_byte)
      whole = before_first((points -% each_byte) & ~points & high_bits)
      digits[group + k] = ((unsigned & whole) | (one_later & ~whole)) ^ zero_digits
      point_bits[group + k] = u64(whole.count_ones())
      sign_bits[group + k] = sign
    }
  }

  // Find where the digits end, and what they're to be divided by.
  for k in 0..batch_size {
    end = u64(before_first(above(digits[k], 9 * each_byte)).count_ones())
    is_read = (end > 0) & (shifted_down(digits[k], end) & 255 == ending ^ 0x30)
    has_point = point_bits[k] <= end
    places = if has_point { (end -% point_bits[k]) >> 3 } else { 0 }
    divisor = if sign_bits[k] == 0 { tens[Int(places & 15)] } else { -tens[Int(places & 15)] }
    row[k] = if is_read { divisor } else { F64.nan() }
    digits[k] = shifted_up(digits[k], 64 -% end)
    nexts[k] = starts[k] +% u16.wrap((end +% sign_bits[k] +% if has_point { 16 } else { 8 }) >> 3)
  }

  for group in 0..batch_size by lanes {
    joined = join_digits(digits, group)
    for k in 0..lanes { row[group + k] = F64(joined[k]) / row[group + k] }
  }
}

simd fn read_scientific(
  text: [u8],
  notation: Notation,
  ending: u8,
  starts: Cursors,
  edit nexts: Cursors,
  edit row: Row,
) {
  require text.size >= window_bytes

  // XOR with this turns a tail such as "E+02," into the bytes 0, 0, 0, 2 and 0.
  tail = u64(notation.letter) | (0x30_30_2b << 8) | (u64(ending) << 32)

  // C's %E writes six places unless it's told otherwise, so that gets a copy with constant shifts.
  if notation.places == 6 {
    read_with_places(text, 6, tail, starts, edit nexts, edit row)
  } else {
    read_with_places(text, notation.places, tail, starts, edit nexts, edit row)
  }
}

inline fn read_with_places(
  text: [u8],
  places: Places,
  usual_tail: u64,
  starts: Cursors,
  edit nexts: Cursors,
  edit row: Row,
) {
  require text.size >= window_bytes

  tail_bits = u64(8 * (places + 2))
  var fractions = [u64(0); batch_size], wholes = [0; batch_size], powers = [0; batch_size]
  for group in 0..batch_size by lanes {
    (signed_low, signed_high) = load_cells(text, starts, group)
    for k in 0..lanes {
      is_negative = signed_low[k] & 255 == '-'
      low = if is_negative { (signed_low[k] >> 8) | (signed_high[k] <<% 56) } else { signed_low[k] }
      high = if is_negative { signed_high[k] >> 8 } else { signed_high[k] }

      // The head is the first digit and the point. It joins the tail, to be checked with it.
      head = (low ^ 0x2e_30) & 0xffff
      fraction = (((low >> 16) | (high <<% 48)) ^ zero_digits) <<% (8 * (8 - places))
      after = shifted_down(low, tail_bits)
        | shifted_up(high, 64 -% tail_bits)
        | shifted_down(high, tail_bits -% 64)
      signed_tail = (after ^ usual_tail) & 0xff_ffff_ffff
      is_small = signed_tail & 0xff00 == plus_to_minus
      tail = if is_small { signed_tail ^ plus_to_minus } else { signed_tail }
      flaws = above(fraction, 9 * each_byte) | above(tail | (head << 40), 0x00_09_00_09_09_00_00)
      exponent = Int(((u64(u32.wrap(tail)) * (10 * 256 + 1)) >> 24) & 255)

      fractions[group + k] = fraction
      wholes[group + k] = Int(head) * 10.pow(places)
      powers[group + k] = if is_small { -exponent - places } else { exponent - places }
      row[group + k] = if flaws != 0 { F64.nan() } else if is_negative { -1.0 } else { 1.0 }
      nexts[group + k] = starts[group + k] +% u16(places + 7) +% u16(Int(is_negative))
    }
  }

  for group in 0..batch_size by lanes {
    joined = join_digits(fractions, group)
    for k in 0..lanes {
      power = powers[group + k]
      distance = if power < 0 { 0 -% power } else { power }
      scale = if distance < tens.size { tens[distance & 15] } else { F64.nan() }
      digits = F64(wholes[group + k] +% joined[k]) * row[group + k]
      row[group + k] = if power < 0 { digits / scale } else { digits * scale }
    }
  }
}
