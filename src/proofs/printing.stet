// Why each lane of the printer holds the text of its number.
part of printing

proof fn rounds_to_nearest(size: F64, scale: F64) {
  below = (size * scale).floor()

  require size >= 0.0, 1.0 <= scale <= 1e12, below < 1e9

  claim if size < (below + 0.5) / scale {
    (below - size * scale).abs() <= 0.500_01
  } else {
    (below + 1.0 - size * scale).abs() <= 0.500_01
  }

  claim below + 1.0 == F64(below.to_int_clamped(0, 999_999_999) + 1)

  prove below == F64(below.to_int_clamped(0, 999_999_999))
  prove below + 1.0 == F64(below.to_int_clamped(0, 999_999_999)) + 1.0
  half = (below + 0.5) / scale
  if size < half { prove size * scale <= half * scale } else { prove half * scale <= size * scale }
}

spec fn whole_of(digits: F64) -> Int { digits.to_int_clamped(0, 999_999_999) }

spec fn has_head(
  head: u64,
  bits: u64,
  digits: F64,
  places: Int,
  is_negative: Bool,
  separator: u64,
) -> Bool {
  0 <= places < 16
    and head_of(digit_of(whole_of(digits), 0), places, is_negative, separator) == (head, bits)
}

spec fn has_fours(word: u64, digits: F64) -> Bool {
  u32.wrap(word) == whole_of(digits) / 10_000 % 10_000
    and u32.wrap(word >> 32) == whole_of(digits) % 10_000
}

spec fn has_rest(word: u64, digits: F64) -> Bool {
  opaque

  every i in 0..8 { byte_of(word, i) == digit_of(whole_of(digits), i + 1) }
}

proof fn packs_fours(digits: F64, first: u64, middle: u64, last: u64) {
  n = whole_of(digits)

  require first == n / 10_000 / 10_000, middle == n / 10_000 % 10_000, last == n % 10_000

  claim first == digit_of(n, 0) and has_fours(middle | (last <<% 32), digits)
}

// What `split_digits` does to a word.
spec fn split_byte(word: u64, i: Int) -> u8 {
  require 0 <= i < 8

  u8.wrap(split_pair(word, i / 2) >> (8 * (i % 2)))
}

spec fn split_pair(word: u64, i: Int) -> u16 {
  require 0 <= i < 4

  split_two(u16.wrap(split_half(word, i / 2) >> (16 * (i % 2))))
}

spec fn split_half(word: u64, i: Int) -> u32 {
  require 0 <= i < 2

  split_four(u32.wrap(word >> (32 * i)))
}

spec fn is_four_at(four: Int, split: u64, at: Int) -> Bool {
  require 0 <= at <= 4

  byte_of(split, at) == four / 100 / 10
    and byte_of(split, at + 1) == four / 100 % 10
    and byte_of(split, at + 2) == four % 100 / 10
    and byte_of(split, at + 3) == four % 100 % 10
}

spec fn is_split(word: u64, split: u64) -> Bool {
  opaque

  (low, high) = (u32.wrap(word), u32.wrap(word >> 32))
  (low >= 10_000 or is_four_at(low, split, 0)) and (high >= 10_000 or is_four_at(high, split, 4))
}

proof fn splits_bytes(word: u64, split: u64) {
  require every i in 0..8 { byte_of(split, i) == split_byte(word, i) }

  claim is_split(word, split)
}

proof fn splits_fours(word: u64, split: u64, digits: F64) {
  require has_fours(word, digits), is_split(word, split)

  claim has_rest(split, digits)
}

// The word has this text, and zeros after it.
spec fn is_word_of(word: u64, text: [u8]) -> Bool {
  text.size <= 8 and every i in 0..8 {
    byte_of(word, i) == if i < text.size { text[i] } else { 0 }
  }
}

spec fn lead_of(first: u8, places: Int) -> [u8] {
  require first <= 9

  if places > 8 {
    ['0', '.'] + repeated_byte('0', places - 9) + [first + '0']
  } else {
    [first + '0']
  }
}

proof fn makes_a_lead(first: u8, places: Int) {
  require first <= 9, 0 <= places <= max_places

  claim is_word_of(
    leads[places] | shifted_up(first, lead_bits[places]),
    lead_of(first, places),
  ) by {
    cases places
  }

  claim lead_bits[places] == 8 * lead_of(first, places).size - 8
      and lead_of(first, places).size <= 6 by {
    cases places
  }
}

proof fn makes_a_head(first: u8, places: Int, is_negative: Bool, separator: u64) {
  require first <= 9, 0 <= places <= max_places, separator == 0 or separator == ','

  text = signs(separator == 0, is_negative) + lead_of(first, places)
  head = head_of(first, places, is_negative, separator)
  claim is_word_of(head.0, text) and head.1 == 8 * text.size

  makes_a_lead(first, places)
}

// How many of a word's bytes there are up to its last that isn't 0.
spec fn used_in(digits: u64) -> Int {
  claim 0 <= result <= 8
  claim (71 -% u64(digits.leading_zeros())) & ~7 == 8 * result
  claim every i in 0..8 {
    if i >= result - 1 { (byte_of(digits, i) != 0) == (i == result - 1) }
  }

  (71 - digits.leading_zeros()) / 8
}

// Byte i of the eight digits, once a point has been put before the one at `point`.
spec fn with_point(digits: u64, point: Int, i: Int) -> Int {
  require 0 <= point <= 8, 0 <= i <= 8

  if i < point {
    Int(byte_of(digits, i)) + '0'
  } else if i == point {
    Int('.')
  } else {
    Int(byte_of(digits, i - 1)) + '0'
  }
}

proof fn puts_a_point(digits: u64, point: Int) {
  require 0 <= point <= 8, every i in 0..8 { byte_of(digits, i) <= 9 }

  rest = digits | zero_digits
  after_point = shifted_up(u64.max_value(), u64(8 * point))
  body = (rest & ~after_point) | ((rest & after_point) <<% 8) | shifted_up(0x2e, u64(8 * point))
  claim every i in 0..8 { byte_of(body, i) == with_point(digits, point, i) }
  claim rest >> 56 == Int(byte_of(digits, 7)) + '0'
}

proof fn follows_a_head(head: u64, count: Int, body: u64, last: u64, size: u64) {
  require 1 <= count <= 8,
    last < 256,
    size & 0xff_ffff_ffff_ffff == 0,
    every i in count..8 { byte_of(head, i) == 0 }

  before = u64(8 * count)
  low = head | shifted_up(body, before)
  high =
    ((shifted_down(body, 64 -% before) | shifted_up(last, before)) & 0xff_ffff_ffff_ffff) | size
  claim byte_of(high, 7) == byte_of(size, 7)
  claim every i in 0..15 {
    if i < count {
      byte_in(low, high, i) == byte_of(head, i)
    } else if i < count + 8 {
      byte_in(low, high, i) == byte_of(body, i - count)
    } else {
      i > count + 8 or byte_in(low, high, i) == last
    }
  } by {
    cases count, i
  }

  prove shifted_down(head, before) == 0 by { cases count }
}

// Where the point goes among the last eight digits. It's 8 if they have none.
spec fn point_at(places: Int) -> Int {
  if places > 8 { 8 } else { 8 - places }
}

// How many bytes follow the head.
spec fn rest_size(digits: u64, places: Int) -> Int {
  if used_in(digits) > point_at(places) {
    used_in(digits) + 1
  } else {
    max(used_in(digits), 8 - places)
  }
}

proof fn joins_text(head: u64, lead: [u8], digits: u64, places: Int) {
  require is_word_of(head, lead),
    lead.size > 0,
    0 <= places <= max_places,
    every i in 0..8 { byte_of(digits, i) <= 9 }

  cell = join_text(head, u64(8 * lead.size), digits, places, false)
  size = lead.size + rest_size(digits, places)
  claim byte_of(cell.1, 7) == if size > 15 { missed } else { size }
  claim every i in 0..min(size, 15) {
    byte_in(cell.0, cell.1, i)
      == if i < lead.size {
        Int(lead[i])
      } else {
        with_point(digits, point_at(places), i - lead.size)
      }
  }

  point = point_at(places)
  prove places & 15 == places
    and point_bits[places] == 8 * point
    and whole_bits[places] == 8 * max(8 - places, 0)

  rest = digits | zero_digits
  after_point = shifted_up(u64.max_value(), u64(8 * point))
  body = (rest & ~after_point) | ((rest & after_point) <<% 8) | shifted_up(0x2e, u64(8 * point))
  puts_a_point(digits, point)
  follows_a_head(
    head,
    lead.size,
    body,
    rest >> 56,
    if size > 15 { u64(missed) << 56 } else { u64(8 * size) <<% 53 },
  )
}

proof fn is_written(n: Int, places: Int, rest: u64) {
  require n >= 0,
    0 <= places <= max_places,
    every i in 0..8 { byte_of(rest, i) == digit_of(n, i + 1) }

  lead = lead_of(digit_of(n, 0), places)
  claim written(n, places).size == lead.size + rest_size(rest, places)
  claim every i, byte in written(n, places) {
    byte
      == if i < lead.size {
        Int(lead[i])
      } else {
        with_point(rest, point_at(places), i - lead.size)
      }
  }

  digits = range_list(0, 9).map(i => digit_of(n, i) + '0')
  prove used_in(rest) == 0 or digits[used_in(rest)] != '0'
  unfold written(n, places)
}

proof fn spells_a_number(
  x: F64,
  precision: Precision,
  separator: u64,
  head: u64,
  bits: u64,
  rest: u64,
) {
  (digits, places) = (digits_of(x, precision), places_of(x.abs()))

  require separator == 0 or separator == ',',
    has_head(head, bits, digits, places, x < 0.0, separator),
    has_rest(rest, digits)

  cell = join_text(head, bits, rest, places, digits < 0.0)
  claim has_text(cell.0, cell.1, text_of(x, precision, separator == 0))

  if digits < 0.0 {
    prove byte_of(cell.1, 7) == missed
    return
  }

  n = whole_of(digits)
  makes_a_head(digit_of(n, 0), places, x < 0.0, separator)
  joins_text(head, signs(separator == 0, x < 0.0) + lead_of(digit_of(n, 0), places), rest, places)
  is_written(n, places, rest)
}
