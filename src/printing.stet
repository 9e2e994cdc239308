// Prints a column of numbers with vector instructions, one in each lane.
//
// A lane's text is built in two words, with the first byte lowest.
import ./digits
import ./stress { Row, batch_size }
import ./words { shifted_down, shifted_up, zero_digits }

// The solver is good for about 13 digits, so this leaves out its rounding errors.
pub const shown_digits = 9

// A number is either printed as it was read, or rounded to `shown_digits`.
pub type Precision = exact | rounded

type Words = [u64; batch_size]

// Two words for each lane, with up to 15 bytes of text, and their number in the last byte.
type Cells = [u64; 2 * batch_size]

// This size leaves a number to `plain_text`.
pub const missed: u8 = 0x80

// A column of numbers, and the text of each. It holds only rows, so that in a list they stay lined
// up with the cache.
pub type Column { pub numbers: Row = stress.zeros, cells: Cells = [0; 2 * batch_size] }

// No number is longer than this, with its comma.
pub const max_cell_bytes = ",-0.0000012345678901234567".size

pub fn Column.new() -> Column { Column {} }

pub fn plain_text(x: F64, precision: Precision) -> Text {
  match precision {
    :exact => "{x}"
    :rounded => "{digits.nearest(x, shown_digits)}"
  }
}

// Makes the text of each number, which starts with a comma unless the column is a row's first.
pub fn Column.print(edit self, precision: Precision, is_first: Bool) {
  spell(@numbers, precision, if is_first { 0 } else { ',' }, edit @cells)
}

pub fn Column.leave_empty(edit self, lane: Size) {
  @cells[2 * lane] = ','
  @cells[2 * lane + 1] = 1 << 56
}

// Writes 16 bytes that start with a lane's text, and returns its size, or `missed`.
pub inline fn Column.write(self, lane: Size, edit text: [u8]) -> u8 {
  require lane < batch_size, text.size >= 16

  text.store_le64(0, @cells[2 * lane])
  text.store_le64(8, @cells[2 * lane + 1])
  u8(@cells[2 * lane + 1] >> 56)
}

// Item i of these tables is for the numbers whose nine digits have i places after the point. So
// it's 0 for 123456789, 8 for 1.23456789 and 12 for 0.000123456789.
const max_places = 12
const tens = [1.0, 1e1, 1e2, 1e3, 1e4, 1e5, 1e6, 1e7, 1e8, 1e9, 1e10, 1e11, 1e12, 0.0, 0.0, 0.0]
const lowest = [1e8, 1e7, 1e6, 1e5, 1e4, 1e3, 1e2, 1e1, 1.0, 1e-1, 1e-2, 1e-3, 1e-4, 0.0, 0.0, 0.0]

// Gives each number's first nine digits as a whole number, or -1 if it's missed.
inline fn find_digits(
  numbers: Row,
  precision: Precision,
  edit places: [Int; batch_size],
  edit all_digits: Row,
) {
  for k in 0..batch_size {
    size = numbers[k].abs()
    var i = if size < lowest[7] { 8 } else { 0 }
    i += if size < lowest[i + 3] { 4 } else { 0 }
    i += if size < lowest[i + 1] { 2 } else { 0 }
    i += if size < lowest[i] { 1 } else { 0 }
    places[k] = if size == 0.0 { 8 } else { i }
  }

  if precision is :exact {
    // No two numbers of nine digits read as the same float, so these are its shortest digits.
    for k in 0..batch_size {
      (size, scale) = (numbers[k].abs(), tens[places[k] & 15])
      nearest = (size * scale).round_half_even()
      all_digits[k] = if (nearest / scale == size) & (nearest < 1e9) { nearest } else { -1.0 }
    }
  } else {
    // Comparing with the float that's nearest to halfway rounds the digits that a number prints as,
    // which is what `digits.nearest` does.
    for k in 0..batch_size {
      (size, scale) = (numbers[k].abs(), tens[places[k] & 15])
      below = (size * scale).floor()
      nearest = if size < (below + 0.5) / scale { below } else { below + 1.0 }
      all_digits[k] = if (scale > 0.0) & (nearest < 1e9) { nearest } else { -1.0 }
    }
  }
}

const lanes = 16

// These are exact for a number of nine digits, and take one multiplication each.
inline fn split_last_four(n: u64) -> (u64, u64) {
  high = (u64(u32.wrap(n)) * 3_518_437_209) >> 45
  (high, n -% u64(u32.wrap(high)) * 10_000)
}

// Splits each word's two numbers of four digits into a byte for each digit.
inline fn split_digits(take bytes: [u64; lanes]) -> [u64; lanes] {
  var fours = [u32(0); 2 * lanes], twos = [u16(0); 4 * lanes]
  for k in 0..2 * lanes { fours[k] = u32.wrap(bytes[k / 2] >> (32 * (k % 2))) }
  for k in 0..2 * lanes {
    hundreds = (fours[k] *% 5243) >> 19
    fours[k] = hundreds | ((fours[k] -% 100 *% hundreds) <<% 16)
  }

  for k in 0..4 * lanes { twos[k] = u16.wrap(fours[k / 2] >> (16 * (k % 2))) }
  for k in 0..4 * lanes {
    ten = (twos[k] *% 103) >> 10
    twos[k] = ten | ((twos[k] -% 10 *% ten) <<% 8)
  }

  var split = [u8(0); 8 * lanes]
  for k in 0..8 * lanes { split[k] = u8.wrap(twos[k / 2] >> (8 * (k % 2))) }
  for k in 0..lanes { bytes[k] = split.load_le64(8 * k) }
  bytes
}

fn tabulate(item: fn(Int) -> u64) -> [u64; 16] {
  var items = [u64(0); 16]
  for i in 0..16 { items[i] = item(i) }
  items
}

// The text up to and including the first digit, which is shown as a 0, and the bits before it.
const leads = tabulate(i => lead(i).bytes.load_le64_padded())
const lead_bits = tabulate(i => u64(8 * (lead(i).size - 1)))

fn lead(places: Int) -> Text {
  if 8 < places <= max_places { "0.{"0".repeat(places - 8)}" } else { "0" }
}

// How many bits of the other eight digits come before the point. They're shown even if they're 0.
const whole_bits = tabulate(i => u64(8 * max(8 - i, 0)))

// Where the point goes among those digits. A number below 1 already has it in its lead.
const point_bits = tabulate(i => if i > 8 { 64 } else { whole_bits[i] })

simd fn spell(numbers: Row, precision: Precision, separator: u64, edit cells: Cells) {
  var places = [0; batch_size], all_digits = [0.0; batch_size]
  find_digits(numbers, precision, edit places, edit all_digits)

  // The head runs up to the first digit, and the rest is the other eight.
  var heads: Words = [0; batch_size]
  var head_bits: Words = [0; batch_size]
  var rests: Words = [0; batch_size]
  separator_bits: u64 = if separator == 0 { 0 } else { 8 }
  for group in 0..batch_size by lanes {
    var fours = [u64(0); lanes]
    for k in 0..lanes {
      (five, last) = split_last_four(u64(all_digits[group + k].to_int_clamped(0, 999_999_999)))
      (first, middle) = split_last_four(five)
      fours[k] = middle | (last <<% 32)

      i = places[group + k] & 15
      unsigned = leads[i] | shifted_up(first, lead_bits[i])
      is_negative = numbers[group + k] < 0.0
      signed = if is_negative { (unsigned <<% 8) | '-' } else { unsigned }
      heads[group + k] = shifted_up(signed, separator_bits) | separator
      head_bits[group + k] = lead_bits[i] +% separator_bits +% if is_negative { 16 } else { 8 }
    }

    split = split_digits(fours)
    for k in 0..lanes { rests[group + k] = split[k] }
  }

  for group in 0..batch_size by 8 {
    var low = [u64(0); 8], high = [u64(0); 8], both = [u64(0); 16]
    for k in 0..8 {
      (i, before) = (places[group + k] & 15, head_bits[group + k])

      // The point pushes the last digit out of the word.
      rest = rests[group + k] | zero_digits
      after_point = shifted_up(u64.max_value(), point_bits[i])
      body = (rest & ~after_point) | ((rest & after_point) <<% 8) | shifted_up(0x2e, point_bits[i])
      low[k] = heads[group + k] | shifted_up(body, before)

      // Zeros at the end of the fraction are left out, and so is a point with nothing after it.
      used_bits = (71 -% u64(rests[group + k].leading_zeros())) & ~7
      bits = before
        +% if used_bits > point_bits[i] { used_bits +% 8 } else { max(used_bits, whole_bits[i]) }
      size = if (all_digits[group + k] < 0.0) | (bits > 8 * 15) {
        u64(missed) << 56
      } else {
        bits <<% 53
      }

      overflow = shifted_down(body, 64 -% before) | shifted_up(rest >> 56, before)
      high[k] = (overflow & 0xff_ffff_ffff_ffff) | size
    }

    for k in 0..16 {
      both[k] = if k % 2 == 0 { low[k / 2] } else { high[k / 2] }
    }

    for k in 0..16 { cells[2 * group + k] = both[k] }
  }
}
