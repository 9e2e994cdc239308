// Prints a column of numbers with vector instructions, one in each lane.
//
// A lane's text is built in two words, with the first byte lowest.
import arrays
import hint
import ./digits
import ./stress { Row, batch_size }
import ./words { shifted_down, shifted_up, zero_digits }

// The solver is good for about 13 digits, so this leaves out its rounding errors.
pub const shown_digits = 9

// A number is either printed as it was read, or rounded to `shown_digits`.
pub type Precision = exact | rounded

type Words = [u64; batch_size]

// A column of numbers, and the text of each. A size of `missed` leaves a lane to `plain_text`.
pub type Column {
  pub numbers: Row = stress.zeros,
  precision: Precision,
  low: Words = [0; batch_size],
  high: Words = [0; batch_size],
  sizes: Words = [0; batch_size],
}

const missed: u64 = 99

// No cell is longer than this, with its comma.
pub const max_cell_bytes = "-0.0000012345678901234567,".size

pub fn Column.new(precision: Precision) -> Column { Column { precision } }

fn plain_text(x: F64, precision: Precision) -> Text {
  hint.no_inline()
  match precision {
    :exact => "{x}"
    :rounded => "{digits.nearest(x, shown_digits)}"
  }
}

// Makes the text of each number.
pub fn Column.print(edit self) {
  var places = [0; batch_size], all_digits = stress.zeros
  find_digits(@numbers, @precision, edit places, edit all_digits)
  spell(@numbers, places, all_digits, edit @low, edit @high, edit @sizes)
}

pub fn Column.leave_empty(edit self, lane: Size) { @sizes[lane] = 0 }

// Writes a lane's text and a comma at `at`, and returns where they end. It may overwrite more.
pub inline fn Column.write(self, lane: Size, edit text: [u8], at: Size) -> Size {
  require lane < batch_size, at + max_cell_bytes <= text.size

  var size = Int(@sizes[lane])
  if size <= 16 {
    text.store_le64(at, @low[lane])
    text.store_le64(at + 8, @high[lane])
  } else {
    hint.cold_path()
    plain = plain_text(@numbers[lane], @precision)
    size = plain.size
    text[at..at + size].copy_from(plain)
  }

  text[at + size] = ','
  at + size + 1
}

// Item i of these tables is for the numbers whose nine digits have i places after the point. So
// it's 0 for 123456789, 8 for 1.23456789 and 13 for 0.0000123456789.
const max_places = 13
const tens = [1.0, 1e1, 1e2, 1e3, 1e4, 1e5, 1e6, 1e7, 1e8, 1e9, 1e10, 1e11, 1e12, 1e13, 0.0, 0.0]
const lowest = [1e8, 1e7, 1e6, 1e5, 1e4, 1e3, 1e2, 1e1, 1.0, 1e-1, 1e-2, 1e-3, 1e-4, 1e-5, 0.0, 0.0]

// Gives each number's first nine digits as a whole number, or -1 if it's missed.
simd fn find_digits(
  numbers: Row,
  precision: Precision,
  edit places: [Int; batch_size],
  edit all_digits: Row,
) {
  for k in 0..batch_size {
    size = numbers[k].abs()
    var i = if size < lowest[7] { 8 } else { 0 }
    i += if size < lowest[i + 3] { 4 } else { 0 }
    i += if size < lowest[i + 1] { 2 } else { 0 }
    i += if size < lowest[i] { 1 } else { 0 }
    places[k] = if size == 0.0 { 8 } else { i }
  }

  if precision is :exact {
    // No two numbers of nine digits read as the same float, so these are its shortest digits.
    for k in 0..batch_size {
      (size, scale) = (numbers[k].abs(), tens[places[k] & 15])
      nearest = (size * scale).round_half_even()
      all_digits[k] = if (nearest / scale == size) & (nearest < 1e9) { nearest } else { -1.0 }
    }
  } else {
    // Comparing with the float that's nearest to halfway rounds the digits that a number prints as,
    // which is what `digits.nearest` does.
    for k in 0..batch_size {
      (size, scale) = (numbers[k].abs(), tens[places[k] & 15])
      below = (size * scale).floor()
      nearest = if size < (below + 0.5) / scale { below } else { below + 1.0 }
      all_digits[k] = if (scale > 0.0) & (nearest < 1e9) { nearest } else { -1.0 }
    }
  }
}

const lanes = 16

// Splits numbers of eight digits into a byte for each, by halving them three times.
inline fn split_digits(eights: [u32; lanes]) -> [u64; lanes] {
  var bytes = [u64(0); lanes], fours = [u32(0); 2 * lanes], twos = [u16(0); 4 * lanes]
  for k in 0..lanes {
    bytes[k] = u64(eights[k] / 10_000) | (u64(eights[k] % 10_000) << 32)
  }

  for k in 0..2 * lanes { fours[k] = u32.wrap(bytes[k / 2] >> (32 * (k % 2))) }
  for k in 0..2 * lanes {
    hundreds = (fours[k] *% 5243) >> 19
    fours[k] = hundreds | ((fours[k] -% 100 *% hundreds) <<% 16)
  }

  for k in 0..4 * lanes { twos[k] = u16.wrap(fours[k / 2] >> (16 * (k % 2))) }
  for k in 0..4 * lanes {
    ten = (twos[k] *% 103) >> 10
    twos[k] = ten | ((twos[k] -% 10 *% ten) <<% 8)
  }

  for k in 0..2 * lanes { fours[k] = u32(twos[2 * k]) | (u32(twos[2 * k + 1]) << 16) }
  for k in 0..lanes { bytes[k] = u64(fours[2 * k]) | (u64(fours[2 * k + 1]) << 32) }
  bytes
}

// The text up to and including the first digit, which is shown as a 0, and the bits before it.
const leads: [u64; 16] = arrays.filled_by(i => lead(i).bytes.load_le64_padded())
const lead_bits: [u64; 16] = arrays.filled_by(i => u64(8 * (lead(i).size - 1)))

fn lead(places: Int) -> Text {
  if 8 < places <= max_places { "0.{"0".repeat(places - 8)}" } else { "0" }
}

// How many bits of the other eight digits come before the point. They're shown even if they're 0.
const whole_bits: [u64; 16] = arrays.filled_by(i => u64(8 * max(8 - i, 0)))

// Where the point goes among those digits. A number below 1 already has it in its lead.
const point_bits: [u64; 16] = arrays.filled_by(i => if i > 8 { 64 } else { whole_bits[i] })

simd fn spell(
  numbers: Row,
  places: [Int; batch_size],
  all_digits: Row,
  edit low: Words,
  edit high: Words,
  edit sizes: Words,
) {
  // First put the first digit in `low`, and the other eight in `high`.
  for group in 0..batch_size by lanes {
    var nines = [u32(0); lanes], eights = [u32(0); lanes]
    for k in 0..lanes {
      nines[k] = u32(all_digits[group + k].to_int_clamped(0, 999_999_999))
    }

    for k in 0..lanes { eights[k] = nines[k] % 100_000_000 }
    for k in 0..lanes { low[group + k] = u64(nines[k] / 100_000_000) }
    split = split_digits(eights)
    for k in 0..lanes { high[group + k] = split[k] }
  }

  for k in 0..batch_size {
    i = places[k] & 15
    unsigned = leads[i] | shifted_up(low[k], lead_bits[i])
    head = if numbers[k] < 0.0 { (unsigned <<% 8) | '-' } else { unsigned }
    head_bits = lead_bits[i] +% if numbers[k] < 0.0 { 16 } else { 8 }

    // The point pushes the last digit out of the word.
    rest = high[k] | zero_digits
    after_point = shifted_up(u64.max_value(), point_bits[i])
    body = (rest & ~after_point) | ((rest & after_point) <<% 8) | shifted_up(0x2e, point_bits[i])
    low[k] = head | shifted_up(body, head_bits)

    // Zeros at the end of the fraction are left out, and so is a point with nothing after it.
    used_bits = (71 -% u64(high[k].leading_zeros())) & ~7
    body_bits = if used_bits > point_bits[i] {
      used_bits +% 8
    } else {
      max(used_bits, whole_bits[i])
    }

    high[k] = shifted_down(body, 64 -% head_bits) | shifted_up(rest >> 56, head_bits)
    sizes[k] = if all_digits[k] < 0.0 { missed } else { (head_bits +% body_bits) >> 3 }
  }
}
