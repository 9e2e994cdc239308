// Prints a column of numbers with vector instructions, one in each lane.
//
// A lane's text is built in two words, with the first byte lowest.
part proofs/printing

import ./digits
import ./stress { Row, batch_size, group_size }
import ./words { byte_in, byte_of, loads_bytes, shifted_down, shifted_up, zero_digits }

// The solver is good for about 13 digits, so this leaves out its rounding errors.
pub const shown_digits = 9

// A number is either printed as it was read, or rounded to `shown_digits`.
pub type Precision = exact | rounded

type WordRow = [u64; batch_size]

// Two words for each lane, with up to 15 bytes of text, and their number in the last byte.
type PackedTexts = [u64; 2 * batch_size]

// This size leaves a number to `plain_text`.
pub const missed: u8 = 0x80

// A column of numbers, and the text of each. It holds only rows, so that in a list they stay lined
// up with the cache.
pub type PrintedColumn { pub numbers: Row = stress.zeros, cells: PackedTexts = [0; 2 * batch_size] }

// No number is longer than this, with its comma.
pub const max_cell_bytes = ",-0.0000012345678901234567".size

pub fn PrintedColumn.new() -> PrintedColumn { PrintedColumn {} }

pub fn plain_text(x: F64, precision: Precision) -> Text {
  match precision {
    :exact => "{x}"
    :rounded => "{digits.nearest(x, shown_digits)}"
  }
}

// The lane has this text, or else it's missed.
pub spec fn PrintedColumn.has(self, lane: Int, text: [u8]?) -> Bool {
  0 <= lane < batch_size and has_text(@cells[2 * lane], @cells[2 * lane + 1], text)
}

// Makes the text of each number, which starts with a comma unless the column is a row's first.
pub fn PrintedColumn.print(edit self, precision: Precision, is_first: Bool) {
  claim identical(@numbers, old @numbers)
  claim every k in 0..batch_size { @has(k, text_of(@numbers[k], precision, is_first)) }

  spell(@numbers, precision, if is_first { 0 } else { ',' }, edit @cells)
}

pub fn PrintedColumn.leave_empty(edit self, lane: Size) {
  @cells[2 * lane] = ','
  @cells[2 * lane + 1] = 1 << 56
}

// Writes 16 bytes that start with a lane's text, and returns its size, or `missed`.
pub inline fn PrintedColumn.write(self, lane: Size, edit text: [u8]) -> u8 {
  require lane < batch_size, text.size >= 16

  claim every expected: List<u8> {
    if @has(lane, expected) and result != missed { result < 16 and text[..result] == expected }
  }

  text.store_le64(0, @cells[2 * lane])
  text.store_le64(8, @cells[2 * lane + 1])

  u8(@cells[2 * lane + 1] >> 56)
}

// Item i of these tables is for the numbers whose nine digits have i places after the point. So
// it's 0 for 123456789, 8 for 1.23456789 and 12 for 0.000123456789.
const max_places = 12
const tens = [1.0, 1e1, 1e2, 1e3, 1e4, 1e5, 1e6, 1e7, 1e8, 1e9, 1e10, 1e11, 1e12, 0.0, 0.0, 0.0]
const lowest = [1e8, 1e7, 1e6, 1e5, 1e4, 1e3, 1e2, 1e1, 1.0, 1e-1, 1e-2, 1e-3, 1e-4, 0.0, 0.0, 0.0]

inline fn places_of(size: F64) -> Int {
  claim 0 <= result < 16

  // There are just enough for nine digits.
  claim if size > 0.0 and result <= max_places {
    lowest[result] <= size and (result == 0 or size < lowest[result - 1])
  }

  var i = if size < lowest[7] { 8 } else { 0 }
  i += if size < lowest[i + 3] { 4 } else { 0 }
  i += if size < lowest[i + 1] { 2 } else { 0 }
  i += if size < lowest[i] { 1 } else { 0 }
  if size == 0.0 { 8 } else { i }
}

// No two numbers of nine digits read as the same float, so these are its shortest digits.
inline fn exact_digits(size: F64, places: Int) -> F64 {
  claim if size >= 0.0 and 0 <= places < 16 and not (result < 0.0) {
    is_nine_digits(result, places) and result / tens[places] == size
  }

  scale = tens[places & 15]
  nearest = (size * scale + 0.5).floor()
  if (nearest / scale == size) & (nearest < 1e9) { nearest } else { -1.0 }
}

// Comparing with the float that's nearest to halfway rounds the digits that a number prints as,
// which is what `digits.nearest` does.
inline fn rounded_digits(size: F64, places: Int) -> F64 {
  claim if size >= 0.0 and 0 <= places < 16 and not (result < 0.0) {
    is_nine_digits(result, places) and (result - size * tens[places]).abs() <= 0.500_01
  }

  scale = tens[places & 15]
  below = (size * scale).floor()
  nearest = if size < (below + 0.5) / scale { below } else { below + 1.0 }
  proof if size >= 0.0 and 0 <= places <= max_places and nearest < 1e9 {
    rounds_to_nearest(size, scale)
  }

  if (scale > 0.0) & (nearest < 1e9) { nearest } else { -1.0 }
}

spec fn is_nine_digits(digits: F64, places: Int) -> Bool {
  0 <= places <= max_places and digits == F64(digits.to_int_clamped(0, 999_999_999))
}

// A number's first nine digits as a whole number, or -1 if it's missed.
pub spec fn digits_of(x: F64, precision: Precision) -> F64 {
  match precision {
    :exact => exact_digits(x.abs(), places_of(x.abs()))
    :rounded => rounded_digits(x.abs(), places_of(x.abs()))
  }
}

// The i-th of nine digits, counting from 0.
spec fn digit_of(n: Int, i: Int) -> u8 {
  opaque

  require n >= 0, 0 <= i < 9
  claim result <= 9

  u8(n / [100_000_000, 10_000_000, 1_000_000, 100_000, 10_000, 1000, 100, 10, 1][i] % 10)
}

// Writes nine digits with this many of them after the point, and leaves off a fraction's last
// zeros.
pub spec fn written(n: Int, places: Int) -> [u8] {
  opaque

  require n >= 0, 0 <= places <= max_places

  digits = range_list(0, 9).map(i => digit_of(n, i) + '0')
  used = 1 + (digits.find_last_where(digit => digit != '0') else 0)
  if places > 8 {
    return ['0', '.'] + repeated_byte('0', places - 9) + digits[..used]
  }

  whole = 9 - places
  if used <= whole { digits[..whole] } else { digits[..whole] + ['.'] + digits[whole..used] }
}

// What a number that isn't missed is printed as.
pub spec fn text_of(x: F64, precision: Precision, is_first: Bool) -> [u8]? {
  (digits, places) = (digits_of(x, precision), places_of(x.abs()))
  if digits < 0.0 or places > max_places { return none }

  signs(is_first, x < 0.0) + written(digits.to_int_clamped(0, 999_999_999), places)
}

spec fn signs(is_first: Bool, is_negative: Bool) -> [u8] {
  (if is_first { [] } else { [','] }) + if is_negative { ['-'] } else { [] }
}

// The two words have this text, or else they're marked as missed.
pub spec fn has_text(low: u64, high: u64, text: [u8]?) -> Bool {
  opaque

  size = byte_of(high, 7)
  size == missed
    or (text is some(bytes)
      and size == bytes.size < 16
      and every i in 0..bytes.size { byte_in(low, high, i) == bytes[i] })
}

inline fn find_digits(
  numbers: Row,
  precision: Precision,
  edit places: [Int; batch_size],
  edit all_digits: Row,
) {
  claim every k in 0..batch_size {
    places[k] == places_of(numbers[k].abs())
      and identical(all_digits[k], digits_of(numbers[k], precision))
  }

  for k in 0..batch_size { places[k] = places_of(numbers[k].abs()) }
  if precision is :exact {
    for k in 0..batch_size { all_digits[k] = exact_digits(numbers[k].abs(), places[k]) }
  } else {
    for k in 0..batch_size { all_digits[k] = rounded_digits(numbers[k].abs(), places[k]) }
  }
}

// These are exact for a number of nine digits, and take one multiplication each.
inline fn split_last_four(n: u64) -> (u64, u64) {
  claim if n < 1_000_000_000 { result.0 == n / 10_000 and result.1 == n % 10_000 }

  high = (u64(u32.wrap(n)) * 3_518_437_209) >> 45
  (high, n -% u64(u32.wrap(high)) * 10_000)
}

// Splits each word's two numbers of four digits into a byte for each digit.
inline fn split_digits(take bytes: [u64; group_size]) -> [u64; group_size] {
  claim every k in 0..group_size { is_split(bytes[k], result[k]) }

  spec words = bytes
  var fours = [u32(0); 2 * group_size], twos = [u16(0); 4 * group_size]
  for k in 0..2 * group_size { fours[k] = u32.wrap(bytes[k / 2] >> (32 * (k % 2))) }
  for k in 0..2 * group_size { fours[k] = split_four(fours[k]) }
  prove every k in 0..group_size {
    every i in 0..2 { fours[2 * k + i] == split_half(words[k], i) }
  }

  for k in 0..4 * group_size { twos[k] = u16.wrap(fours[k / 2] >> (16 * (k % 2))) }
  for k in 0..4 * group_size { twos[k] = split_two(twos[k]) }

  prove every k in 0..group_size {
    every i in 0..4 { twos[4 * k + i] == split_pair(words[k], i) }
  }

  var split = [u8(0); 8 * group_size]
  for k in 0..8 * group_size { split[k] = u8.wrap(twos[k / 2] >> (8 * (k % 2))) }
  prove every k in 0..group_size {
    every i in 0..8 { split[8 * k + i] == split_byte(words[k], i) }
  }

  for k in 0..group_size { bytes[k] = split.load_le64(8 * k) }
  prove every k in 0..group_size {
    every i in 0..8 { byte_of(bytes[k], i) == split_byte(words[k], i) }
  } by {
    loads_bytes(split, 8 * k)
  }

  prove every k in 0..group_size { is_split(words[k], bytes[k]) } by {
    splits_bytes(words[k], bytes[k])
  }

  bytes
}

inline fn split_four(four: u32) -> u32 {
  claim if four < 10_000 {
    u16.wrap(result) == four / 100 and u16.wrap(result >> 16) == four % 100
  }

  hundreds = (four *% 5243) >> 19
  hundreds | ((four -% 100 *% hundreds) <<% 16)
}

inline fn split_two(two: u16) -> u16 {
  claim if two < 100 {
    u8.wrap(result) == two / 10 and u8.wrap(result >> 8) == two % 10
  }

  ten = (two *% 103) >> 10
  ten | ((two -% 10 *% ten) <<% 8)
}

fn tabulate(item: fn(Int) -> u64) -> [u64; 16] {
  var items = [u64(0); 16]
  for i in 0..16 { items[i] = item(i) }
  items
}

// The text up to and including the first digit, which is shown as a 0, and the bits before it.
const leads = tabulate(i => lead(i).bytes.load_le64_padded())
const lead_bits = tabulate(i => u64(8 * (lead(i).size - 1)))

fn lead(places: Int) -> Text {
  if 8 < places <= max_places { "0.{"0".repeat(places - 8)}" } else { "0" }
}

// How many bits of the other eight digits come before the point. They're shown even if they're 0.
const whole_bits = tabulate(i => u64(8 * max(8 - i, 0)))

// Where the point goes among those digits. A number below 1 already has it in its lead.
const point_bits = tabulate(i => if i > 8 { 64 } else { whole_bits[i] })

// The text up to and including the first digit, and its size in bits.
inline fn head_of(first: u64, places: Int, is_negative: Bool, separator: u64) -> (u64, u64) {
  i = places & 15
  separator_bits: u64 = if separator == 0 { 0 } else { 8 }
  unsigned = leads[i] | shifted_up(first, lead_bits[i])
  signed = if is_negative { (unsigned <<% 8) | '-' } else { unsigned }
  (
    shifted_up(signed, separator_bits) | separator,
    lead_bits[i] +% separator_bits +% if is_negative { 16 } else { 8 },
  )
}

// Puts the other eight digits after a head of `before` bits, and returns the cell's two words.
inline fn join_text(
  head: u64,
  before: u64,
  digits: u64,
  places: Int,
  is_missed: Bool,
) -> (u64, u64) {
  i = places & 15

  // The point pushes the last digit out of the word.
  rest = digits | zero_digits
  after_point = shifted_up(u64.max_value(), point_bits[i])
  body = (rest & ~after_point) | ((rest & after_point) <<% 8) | shifted_up(0x2e, point_bits[i])

  // Zeros at the end of the fraction are left out, and so is a point with nothing after it.
  used_bits = (71 -% u64(digits.leading_zeros())) & ~7
  bits = before
    +% if used_bits > point_bits[i] { used_bits +% 8 } else { max(used_bits, whole_bits[i]) }
  size = if is_missed | (bits > 8 * 15) { u64(missed) << 56 } else { bits <<% 53 }
  overflow = shifted_down(body, 64 -% before) | shifted_up(rest >> 56, before)
  (head | shifted_up(body, before), (overflow & 0xff_ffff_ffff_ffff) | size)
}

simd fn spell(numbers: Row, precision: Precision, separator: u64, edit cells: PackedTexts) {
  proved require separator == 0 or separator == ','
  claim every k in 0..batch_size {
    has_text(cells[2 * k], cells[2 * k + 1], text_of(numbers[k], precision, separator == 0))
  }

  var places = [0; batch_size], all_digits = [0.0; batch_size]
  find_digits(numbers, precision, edit places, edit all_digits)

  // The head runs up to the first digit, and the rest is the other eight.
  var heads: WordRow = [0; batch_size]
  var head_bits: WordRow = [0; batch_size]
  var rests: WordRow = [0; batch_size]
  for group in 0..batch_size by group_size {
    invariant every j in 0..group {
      has_head(heads[j], head_bits[j], all_digits[j], places[j], numbers[j] < 0.0, separator)
        and has_rest(rests[j], all_digits[j])
    }

    var fours = [u64(0); group_size]
    for k in 0..group_size {
      invariant every j in 0..group + k {
        has_head(heads[j], head_bits[j], all_digits[j], places[j], numbers[j] < 0.0, separator)
      }

      invariant every j in 0..k { has_fours(fours[j], all_digits[group + j]) }

      (five, last) = split_last_four(u64(all_digits[group + k].to_int_clamped(0, 999_999_999)))
      (first, middle) = split_last_four(five)
      fours[k] = middle | (last <<% 32)
      (heads[group + k], head_bits[group + k]) =
        head_of(first, places[group + k], numbers[group + k] < 0.0, separator)
      proof packs_fours(all_digits[group + k], first, middle, last)
    }

    split = split_digits(fours)
    for k in 0..group_size { rests[group + k] = split[k] }
    prove every j in group..group + group_size { has_rest(rests[j], all_digits[j]) } by {
      splits_fours(fours[j - group], rests[j], all_digits[j])
    }
  }

  for group in 0..batch_size by 8 {
    invariant every j in 0..group {
      has_text(cells[2 * j], cells[2 * j + 1], text_of(numbers[j], precision, separator == 0))
    }

    var low = [u64(0); 8], high = [u64(0); 8], both = [u64(0); 16]
    for k in 0..8 {
      invariant every j in 0..k {
        has_text(low[j], high[j], text_of(numbers[group + j], precision, separator == 0))
      }

      lane = group + k
      proof spells_a_number(
        numbers[lane],
        precision,
        separator,
        heads[lane],
        head_bits[lane],
        rests[lane],
      )
      (low[k], high[k]) =
        join_text(heads[lane], head_bits[lane], rests[lane], places[lane], all_digits[lane] < 0.0)
    }

    for k in 0..16 {
      both[k] = if k % 2 == 0 { low[k / 2] } else { high[k / 2] }
    }

    for k in 0..16 { cells[2 * group + k] = both[k] }
  }
}
