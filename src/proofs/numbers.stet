// Why each lane of the readers holds the number that its cell spells.
part of numbers

// A mask of a word's first few bytes.
spec fn first_bytes(count: Int) -> u64 {
  require 0 <= count <= 8

  if count == 8 { u64.max_value() } else { (u64(1) <<% (8 * count)) -% 1 }
}

spec fn run_of(mask: u64) -> Int {
  claim 0 <= result <= 8

  mask.count_ones() / 8
}

spec fn is_mask_before(mask: u64, word: u64, is_stop: fn(u8) -> Bool) -> Bool {
  run = run_of(mask)
  mask == first_bytes(run)
    and mask.count_ones() == 8 * run
    and (every i in 0..run { not is_stop(byte_of(word, i)) })
    and (run == 8 or is_stop(byte_of(word, run)))
}

proof fn masks_run(flags: u64) {
  require every i in 0..8 { byte_of(flags, i) is 0 | 255 }

  mask = (flags -% 1) & ~flags
  claim mask == first_bytes(run_of(mask)) and mask.count_ones() == 8 * run_of(mask)
  claim every i in 0..8 {
    if i <= run_of(mask) { (byte_of(flags, i) == 255) == (i == run_of(mask)) }
  }
}

// Each byte is a digit's value.
spec fn holds_digits(word: u64) -> Bool {
  every i in 0..8 { byte_of(word, i) <= 9 }
}

spec fn pair_in(word: u64, i: Int) -> Int {
  require 0 <= i < 4

  10 * Int(byte_of(word, 2 * i)) + byte_of(word, 2 * i + 1)
}

spec fn joined_digits(word: u64) -> Int {
  claim 0 <= result < 3_000_000_000

  1_000_000 * pair_in(word, 0)
    + 10_000 * pair_in(word, 1)
    + 100 * pair_in(word, 2)
    + pair_in(word, 3)
}

proof fn joins_pairs(word: u64) {
  claim if holds_digits(word) {
    every i in 0..4 {
      (u16.wrap(word >> (16 * i)) *% (10 * 256 + 1)) >> 8 == pair_in(word, i)
    }
  }
}

// The word has these digits at its end, and zeros before them.
proof fn ends_with_digits(word: u64, digits: [u8]) {
  require digits.size <= 8, is_digits(digits)
  require every i in 0..8 {
    byte_of(word, i) == if i < 8 - digits.size { 0 } else { digits[i - 8 + digits.size] - '0' }
  }

  claim holds_digits(word) and joined_digits(word) == number_of(digits)
  claim 0 <= number_of(digits) < 100_000_000
}

// Where a cell starts after its sign.
spec fn after_sign(text: [u8], start: u16) -> Int {
  require text.size >= window_bytes

  if text[start] == '-' { Int(start) + 1 } else { Int(start) }
}

spec fn is_unsigned(text: [u8], start: u16, low: u64, high: u64) -> Bool {
  text.size >= window_bytes
    and (every i in 0..8 { byte_of(low, i) == text[after_sign(text, start) + i] })
    and (every i in 0..7 { byte_of(high, i) == text[after_sign(text, start) + 8 + i] })
}

spec fn has_sign(text: [u8], start: u16, next: u16, sign: F64) -> Bool {
  text.size >= window_bytes
    and identical(sign, if text[start] == '-' { -1.0 } else { 1.0 })
    and next == start +% if text[start] == '-' { 2 } else { 1 }
}

proof fn drops_sign(text: [u8], start: u16) {
  require text.size >= window_bytes

  (low, high) = (text.load_le64(start), text.load_le64(Int(start) + 8))
  claim (low & 255 == '-') == (text[start] == '-')
  claim if text[start] == '-' {
    is_unsigned(text, start, (low >> 8) | (high <<% 56), high >> 8)
  } else {
    is_unsigned(text, start, low, high)
  }

  loads_bytes(text, start)
  loads_bytes(text, Int(start) + 8)
  shifts_a_byte(low, high)
}

proof fn shifts_a_byte(low: u64, high: u64) {
  claim every i in 0..7 {
    byte_of((low >> 8) | (high <<% 56), i) == byte_of(low, i + 1)
  }

  claim byte_of((low >> 8) | (high <<% 56), 7) == byte_of(high, 0)
  claim every i in 0..7 { byte_of(high >> 8, i) == byte_of(high, i + 1) }
}

// `digits` has the cell's next eight bytes, without its sign and its first point.
spec fn is_stripped(
  text: [u8],
  start: u16,
  next: u16,
  sign: F64,
  digits: u64,
  point_bits: u64,
) -> Bool {
  opaque

  if not has_sign(text, start, next, sign) or point_bits > 64 { return false }

  (from, point) = (after_sign(text, start), Int(point_bits) / 8)
  point_bits == 8 * point
    and (every i in 0..point { text[from + i] != '.' })
    and (point == 8 or text[from + point] == '.')
    and every i in 0..8 {
      byte_of(digits, i) == text[from + i + Int(i >= point)] ^ 0x30
    }
}

proof fn drops_point(
  text: [u8],
  start: u16,
  next: u16,
  sign: F64,
  low: u64,
  high: u64,
  whole: u64,
) {
  require has_sign(text, start, next, sign), is_unsigned(text, start, low, high)
  require is_mask_before(whole, low, is_point)

  later = (low >> 8) | (high <<% 56)
  digits = ((low & whole) | (later & ~whole)) ^ zero_digits
  claim is_stripped(text, start, next, sign, digits, u64(whole.count_ones()))

  shifts_a_byte(low, high)
  blends(low, later, run_of(whole))
}

proof fn blends(first: u64, second: u64, count: Int) {
  require 0 <= count <= 8

  blend = ((first & first_bytes(count)) | (second & ~first_bytes(count))) ^ zero_digits
  claim every i in 0..8 {
    byte_of(blend, i) == (if i < count { byte_of(first, i) } else { byte_of(second, i) }) ^ 0x30
  }
}

// Only joining the digits and dividing them is left to do.
spec fn is_measured(
  text: [u8],
  start: u16,
  next: u16,
  ending: u8,
  divisor: F64,
  digits: u64,
) -> Bool {
  opaque

  divisor.is_nan()
    or (holds_digits(digits)
      and has_cell(text, start, next, ending, F64(joined_digits(digits)) / divisor))
}

proof fn moves_bytes(word: u64, count: Int) {
  require 0 <= count <= 8

  claim every i in 0..8 {
    byte_of(shifted_up(word, 64 -% u64(8 * count)), i)
      == if i < 8 - count { 0 } else { byte_of(word, i - 8 + count) }
  }

  claim shifted_down(word, u64(8 * count)) & 255 == if count < 8 { byte_of(word, count) } else { 0 }
}

proof fn has_a_value(byte: u8) {
  claim if byte ^ 0x30 <= 9 { '0' <= byte <= '9' and byte ^ 0x30 == byte - '0' }
}

proof fn starts_with_digits(word: u64, digits: [u8]) {
  require digits.size <= 8
  require every i in 0..digits.size {
    digits[i] ^ 0x30 == byte_of(word, i) and byte_of(word, i) <= 9
  }

  moved = shifted_up(word, 64 -% u64(8 * digits.size))
  claim is_digits(digits) and 0 <= number_of(digits) < 100_000_000
  claim holds_digits(moved) and joined_digits(moved) == number_of(digits)

  prove every i in 0..digits.size {
    '0' <= digits[i] <= '9' and byte_of(word, i) == digits[i] - '0'
  }

  moves_bytes(word, digits.size)
  ends_with_digits(moved, digits)
}

proof fn measures(
  text: [u8],
  start: u16,
  next: u16,
  ending: u8,
  sign: F64,
  digits: u64,
  point_bits: u64,
  run: u64,
) {
  require ending is ',' | '\r' | '\n'
  require is_stripped(text, start, next, sign, digits, point_bits),
    is_mask_before(run, digits, is_above_nine)

  end = u64(run.count_ones())
  is_read = end > 0 and shifted_down(digits, end) & 255 == u64(ending) ^ 0x30
  places = if point_bits <= end { (end -% point_bits) >> 3 } else { 0 }
  size = if point_bits <= end { end +% 8 } else { end }
  divisor = if is_read { sign * tens[Int(places & 15)] } else { F64.nan() }
  claim is_measured(
    text,
    start,
    next +% (u16.wrap(size) >> 3),
    ending,
    divisor,
    shifted_up(digits, 64 -% end),
  )

  if not is_read { return }

  (from, count, point) = (after_sign(text, start), run_of(run), Int(point_bits) / 8)
  moves_bytes(digits, count)
  prove 0 < count < 8 and byte_of(digits, count) == ending ^ 0x30
  whole = min(point, count)
  last = from + count + Int(point <= count)
  prove text[last] == ending
  prove Int(start) + Int((next +% (u16.wrap(size) >> 3)) -% start) - 1 == last

  written = text[from..from + whole] + text[min(from + whole + 1, last)..last]
  prove written.size == count and every i in 0..count { written[i] ^ 0x30 == byte_of(digits, i) }
  starts_with_digits(digits, written)
  x = F64(number_of(written)) / divisor

  spells_decimal(text, start, from + whole, last, x)
}

proof fn spells_decimal(text: [u8], start: u16, point: Int, end: Int, x: F64) {
  require text.size >= window_bytes, after_sign(text, start) <= point <= end <= text.size
  require point == end or text[point] == '.'

  fraction = text[min(point + 1, end)..end]
  digits = text[after_sign(text, start)..point] + fraction

  require digits.size > 0,
    is_digits(digits),
    is_scaled(x, text[start] == '-', number_of(digits), -fraction.size)

  claim spells(text[start..end], x)
}

// The cell is written as -1.25E+02 is, with this many places.
spec fn is_scientific(text: [u8], start: u16, places: DecimalPlaces, ending: u8) -> Bool {
  if text.size < window_bytes { return false }

  from = after_sign(text, start)
  tail = from + 2 + places
  '0' <= text[from] <= '9'
    and text[from + 1] == '.'
    and (every i in from + 2..tail { '0' <= text[i] <= '9' })
    and text[tail] is 'e' | 'E'
    and text[tail + 1] is '+' | '-'
    and '0' <= text[tail + 2] <= '9'
    and '0' <= text[tail + 3] <= '9'
    and text[tail + 4] == ending
}

spec fn digits_at(text: [u8], start: u16, places: DecimalPlaces) -> [u8] {
  require text.size >= window_bytes

  from = after_sign(text, start)
  [text[from]] + text[from + 2..from + 2 + places]
}

spec fn power_at(text: [u8], start: u16, places: DecimalPlaces) -> Int {
  require text.size >= window_bytes

  tail = after_sign(text, start) + 2 + places
  exponent = 10 * (Int(text[tail + 2]) - Int('0')) + (Int(text[tail + 3]) - Int('0'))
  if text[tail + 1] == '-' { -exponent - places } else { exponent - places }
}

proof fn spells_scientific(text: [u8], start: u16, places: DecimalPlaces, ending: u8, x: F64) {
  require is_scientific(text, start, places, ending)
  require is_scaled(
    x,
    text[start] == '-',
    number_of(digits_at(text, start, places)),
    power_at(text, start, places),
  )

  next = start +% (u16(places + 7) +% u16(Int(text[start] == '-')))
  claim has_cell(text, start, next, ending, x)
}

// The byte that's this far after the sign, if there is one.
spec fn unsigned_byte(low: u64, high: u64, i: Int) -> u8 {
  require 0 <= i < 15

  if byte_of(low, 0) == '-' { byte_in(low, high, i + 1) } else { byte_in(low, high, i) }
}

proof fn loads_unsigned(text: [u8], start: u16) {
  require text.size >= window_bytes

  (low, high) = (text.load_le64(start), text.load_le64(Int(start) + 8))
  claim byte_of(low, 0) == text[start]
  claim every i in 0..15 {
    unsigned_byte(low, high, i) == text[after_sign(text, start) + i]
  }
}

// What `split_scientific` does to the bytes of its words.
spec fn has_parts(
  cell: Scientific,
  low: u64,
  high: u64,
  places: DecimalPlaces,
  ending: u8,
) -> Bool {
  has_form(low, high, places, ending)
    and has_head(cell, low, high, places)
    and has_power(cell, low, high, places)
    and every i in 0..8 { has_digit(cell, low, high, places, i) }
}

spec fn has_form(low: u64, high: u64, places: DecimalPlaces, ending: u8) -> Bool {
  '0' <= unsigned_byte(low, high, 0) <= '9'
    and unsigned_byte(low, high, 1) == '.'
    and unsigned_byte(low, high, places + 2) is 'e' | 'E'
    and unsigned_byte(low, high, places + 3) is '+' | '-'
    and '0' <= unsigned_byte(low, high, places + 4) <= '9'
    and '0' <= unsigned_byte(low, high, places + 5) <= '9'
    and unsigned_byte(low, high, places + 6) == ending
}

spec fn has_head(cell: Scientific, low: u64, high: u64, places: DecimalPlaces) -> Bool {
  cell.whole == (Int(unsigned_byte(low, high, 0)) - Int('0')) * whole_tens[places]
}

spec fn has_power(cell: Scientific, low: u64, high: u64, places: DecimalPlaces) -> Bool {
  exponent = 10 * (Int(unsigned_byte(low, high, places + 4)) - Int('0'))
    + (Int(unsigned_byte(low, high, places + 5)) - Int('0'))
  cell.power + places
    == if unsigned_byte(low, high, places + 3) == '-' { -exponent } else { exponent }
}

spec fn has_digit(cell: Scientific, low: u64, high: u64, places: DecimalPlaces, i: Int) -> Bool {
  require 0 <= i < 8

  if i < 8 - places { return byte_of(cell.fraction, i) == 0 }

  digit = unsigned_byte(low, high, i - 6 + places)
  '0' <= digit <= '9' and byte_of(cell.fraction, i) == digit - '0'
}

proof fn moves_parts(low: u64, high: u64, places: DecimalPlaces) {
  fraction = (((low >> 16) | (high <<% 48)) ^ zero_digits) <<% (8 * (8 - places))
  bits = u64(8 * (places + 2))
  after = shifted_down(low, bits) | shifted_up(high, 64 -% bits) | shifted_down(high, bits -% 64)
  claim every i in 0..8 {
    byte_of(fraction, i)
      == if i < 8 - places { 0 } else { byte_in(low, high, i - 6 + places) ^ 0x30 }
  }

  claim every i in 0..5 { byte_of(after, i) == byte_in(low, high, places + 2 + i) }
}

proof fn checks_fraction(fraction: u64) {
  claim above(fraction, 9 * each_byte) != 0 or holds_digits(fraction)
}

proof fn checks_head(low: u64) {
  head = (low ^ 0x2e_30) & 0xffff
  claim head > 9 or (byte_of(low, 0) == head + '0' and byte_of(low, 1) == '.')
}

spec fn is_clean(tail: u64) -> Bool {
  byte_of(tail, 0) == 0
    and byte_of(tail, 1) is 0 | 6
    and byte_of(tail, 2) <= 9
    and byte_of(tail, 3) <= 9
    and byte_of(tail, 4) == 0
}

proof fn checks_tail(signed_tail: u64, head: u64) {
  is_small = signed_tail & 0xff00 == plus_to_minus
  tail = if is_small { signed_tail ^ plus_to_minus } else { signed_tail }

  require signed_tail <= 0xff_ffff_ffff, head <= 0xffff
  require above(tail | (head << 40), 0x00_09_00_09_09_00_00) == 0

  claim head <= 9 and is_clean(signed_tail) and is_small == (byte_of(signed_tail, 1) == 6)
  claim ((u64(u32.wrap(tail)) * (10 * 256 + 1)) >> 24) & 255 == pair_in(signed_tail, 1)
}

proof fn reads_tail(after: u64, letter: u8, ending: u8) {
  tail = (after ^ (u64(letter) | (0x30_30_2b << 8) | (u64(ending) << 32))) & 0xff_ffff_ffff

  require is_clean(tail)

  claim byte_of(after, 0) == letter and byte_of(after, 4) == ending
  claim byte_of(after, 1) == if byte_of(tail, 1) == 6 { '-' } else { '+' }
  claim byte_of(after, 2) == byte_of(tail, 2) + '0' and byte_of(after, 3) == byte_of(tail, 3) + '0'
}

// Only joining the digits and scaling them is left to do.
spec fn is_split(
  text: [u8],
  start: u16,
  next: u16,
  ending: u8,
  sign: F64,
  whole: Int,
  fraction: u64,
  power: Int,
) -> Bool {
  opaque

  sign.is_nan()
    or (start < text.size
      and identical(sign, if text[start] == '-' { -1.0 } else { 1.0 })
      and holds_digits(fraction)
      and whole >= 0
      and whole + joined_digits(fraction) < 1_000_000_000
      and -200 < power < 200
      and every x: F64 {
        if is_scaled(x, text[start] == '-', whole + joined_digits(fraction), power) {
          has_cell(text, start, next, ending, x)
        }
      })
}

proof fn has_a_first_digit(first: u8, rest: [u8]) {
  require rest.size <= 8

  claim number_of([first] + rest)
    == (Int(first) - Int('0')) * whole_tens[rest.size] + number_of(rest)

  if rest.size > 0 { has_a_first_digit(first, rest[..rest.size - 1]) }
}

proof fn splits_scientific(text: [u8], start: u16, notation: Notation, ending: u8) {
  require text.size >= window_bytes

  cell = split_scientific(text.load_le64(start), text.load_le64(Int(start) + 8), notation, ending)
  claim is_split(
    text,
    start,
    start +% cell.size,
    ending,
    cell.sign(),
    cell.whole,
    cell.fraction,
    cell.power,
  )

  if not cell.sign().is_nan() { reads_parts(text, start, cell, notation.places, ending) }
}

proof fn reads_parts(text: [u8], start: u16, cell: Scientific, places: DecimalPlaces, ending: u8) {
  require text.size >= window_bytes
  require has_parts(cell, text.load_le64(start), text.load_le64(Int(start) + 8), places, ending)
  require identical(cell.sign(), if text[start] == '-' { -1.0 } else { 1.0 })
  require cell.size == u16(places + 7) +% u16(Int(text[start] == '-'))

  claim is_split(
    text,
    start,
    start +% cell.size,
    ending,
    cell.sign(),
    cell.whole,
    cell.fraction,
    cell.power,
  )

  loads_unsigned(text, start)
  from = after_sign(text, start)
  fraction = text[from + 2..from + 2 + places]
  prove every i in 0..places {
    '0' <= fraction[i] <= '9' and byte_of(cell.fraction, i + 8 - places) == fraction[i] - '0'
  }

  ends_with_digits(cell.fraction, fraction)
  has_a_first_digit(text[from], fraction)
  prove 0 <= cell.whole <= 900_000_000
  prove cell.power == power_at(text, start, places)
  prove every x: F64 {
    if is_scaled(x, text[start] == '-', cell.whole + joined_digits(cell.fraction), cell.power) {
      has_cell(text, start, start +% cell.size, ending, x)
    }
  } by {
    spells_scientific(text, start, places, ending, x)
  }
}

proof fn scales(
  text: [u8],
  start: u16,
  next: u16,
  ending: u8,
  sign: F64,
  whole: Int,
  fraction: u64,
  power: Int,
  joined: Int,
) {
  require is_split(text, start, next, ending, sign, whole, fraction, power)
  require not holds_digits(fraction) or joined == joined_digits(fraction)

  x = scaled(sign, whole +% joined, power)
  claim x.is_nan() or has_cell(text, start, next, ending, x)
}

spec fn joined_quad(quad: u32) -> u32 { u32.wrap(100 * pair_in(quad, 0) + pair_in(quad, 1)) }

proof fn joins_quad_pairs(quad: u32) {
  claim if holds_digits(quad) {
    (u16.wrap(quad) *% (10 * 256 + 1)) >> 8 == pair_in(quad, 0)
      and (u16.wrap(quad >> 16) *% (10 * 256 + 1)) >> 8 == pair_in(quad, 1)
  }
}

spec fn without_sign(is_negative: Bool, quad: u32, next: u32) -> u32 {
  if is_negative { (quad >> 8) | (next <<% 24) } else { quad }
}

spec fn is_digit_of(value: u8, byte: u8) -> Bool { value <= 9 and byte == value + '0' }

// The quad is such as "1.23", and `head` has its digits after a 0.
spec fn is_six_head(quad: u32, head: u32) -> Bool {
  byte_of(head, 0) == 0
    and is_digit_of(byte_of(head, 1), byte_of(quad, 0))
    and byte_of(quad, 1) == '.'
    and is_digit_of(byte_of(head, 2), byte_of(quad, 2))
    and is_digit_of(byte_of(head, 3), byte_of(quad, 3))
    and holds_digits(head)
}

spec fn is_six_middle(quad: u32, middle: u32) -> Bool {
  holds_digits(middle) and every i in 0..4 { is_digit_of(byte_of(middle, i), byte_of(quad, i)) }
}

// The quad is such as "E+02", and `power` is 9 less its exponent.
spec fn is_six_tail(quad: u32, letter: u8, power: u32) -> Bool {
  byte_of(quad, 0) == letter
    and byte_of(quad, 1) is '+' | '-'
    and byte_of(quad, 2) == '0'
    and '0' <= byte_of(quad, 3) <= '9'
    and power
      == if byte_of(quad, 1) == '-' {
        9 + (Int(byte_of(quad, 3)) - Int('0'))
      } else {
        9 - (Int(byte_of(quad, 3)) - Int('0'))
      }
}

spec fn has_six_places(cell: SixPlaces, quads: [u32; 4], letter: u8, ending: u8) -> Bool {
  is_negative = quads[0] & 255 == '-'
  is_six_head(without_sign(is_negative, quads[0], quads[1]), cell.head)
    and is_six_middle(without_sign(is_negative, quads[1], quads[2]), cell.middle)
    and is_six_tail(without_sign(is_negative, quads[2], quads[3]), letter, cell.power)
    and (if is_negative { quads[3] >> 8 } else { quads[3] }) & 255 == ending
    and cell.power < 16
    and cell.size == (if is_negative { 14 } else { 13 })
    and identical(cell.sign, if is_negative { F32(-1000.0) } else { F32(1000.0) })
}

proof fn each_is_flawless(a: u32, b: u32, c: u32, d: u32, e: u32, f: u32) {
  require (a | b | c | d | e | f) & 0x8080_8080 == 0

  claim (a | b) & 0x8080_8080 == 0 and (c | d) & 0x8080_8080 == 0 and (e | f) & 0x8080_8080 == 0
}

proof fn checks_six_head(quad: u32) {
  head = quad ^ 0x3030_2e30
  claim ((head +% 0x7676_7f76) | head) & 0x8080_8080 != 0
    or is_six_head(quad, ((head & 255) <<% 8) | (head & 0xffff_0000))
}

proof fn checks_six_middle(quad: u32) {
  middle = quad ^ 0x3030_3030
  claim ((middle +% 0x7676_7676) | middle) & 0x8080_8080 != 0 or is_six_middle(quad, middle)
}

proof fn checks_six_tail(quad: u32, letter: u8) {
  signed_tail = quad ^ (u32(letter) | (0x30_30_2b << 8))
  is_small = signed_tail & 0xff00 == u32(plus_to_minus)
  tail = if is_small { signed_tail ^ u32(plus_to_minus) } else { signed_tail }
  power = if is_small { 9 +% (tail >> 24) } else { 9 -% (tail >> 24) }
  claim ((tail +% 0x767f_7f7f) | tail) & 0x8080_8080 != 0 or is_six_tail(quad, letter, power)
}

// Only joining the digits and scaling them is left to do.
spec fn is_in_fours(
  text: [u8],
  start: u16,
  next: u16,
  ending: u8,
  sign: F32,
  head: u32,
  middle: u32,
  power: u32,
) -> Bool {
  opaque

  sign.is_nan()
    or (holds_digits(head)
      and holds_digits(middle)
      and has_cell(
        text,
        start,
        next,
        ending,
        six_places_value(joined_quad(head), joined_quad(middle), sign, power),
      ))
}

spec fn is_quad_at(text: [u8], at: Int, quad: u32) -> Bool {
  0 <= at and at + 4 <= text.size and every i in 0..4 { byte_of(quad, i) == text[at + i] }
}

proof fn loads_quad(text: [u8], at: Int, is_negative: Bool) {
  require 0 <= at, at + 8 <= text.size

  (quad, next) = (text.load_le32(at), text.load_le32(at + 4))
  claim is_quad_at(text, at + Int(is_negative), without_sign(is_negative, quad, next))
  claim quad & 255 == text[at] and next & 255 == text[at + 4] and (next >> 8) & 255 == text[at + 5]

  prove is_quad_at(text, at, quad) and is_quad_at(text, at + 4, next)
}

proof fn reads_fours(
  text: [u8],
  start: u16,
  cell: SixPlaces,
  quads: [u32; 4],
  letter: u8,
  ending: u8,
) {
  require text.size >= window_bytes, letter is 'e' | 'E'
  require every i in 0..4 { quads[i] == text.load_le32(Int(start) + 4 * i) }
  require cell.sign.is_nan() or has_six_places(cell, quads, letter, ending)

  claim is_in_fours(
    text,
    start,
    start +% cell.size,
    ending,
    cell.sign,
    cell.head,
    cell.middle,
    cell.power,
  )

  if cell.sign.is_nan() { return }

  is_negative = text[start] == '-'
  loads_quad(text, start, is_negative)
  loads_quad(text, Int(start) + 4, is_negative)
  loads_quad(text, Int(start) + 8, is_negative)
  has_seven_digits(
    text,
    start,
    without_sign(is_negative, quads[0], quads[1]),
    without_sign(is_negative, quads[1], quads[2]),
    without_sign(is_negative, quads[2], quads[3]),
    cell,
    letter,
    ending,
  )
  spells_scientific(
    text,
    start,
    6,
    ending,
    six_places_value(joined_quad(cell.head), joined_quad(cell.middle), cell.sign, cell.power),
  )
}

proof fn has_seven_digits(
  text: [u8],
  start: u16,
  head: u32,
  middle: u32,
  tail: u32,
  cell: SixPlaces,
  letter: u8,
  ending: u8,
) {
  require text.size >= window_bytes, letter is 'e' | 'E'

  from = after_sign(text, start)

  require is_quad_at(text, from, head),
    is_quad_at(text, from + 4, middle),
    is_quad_at(text, from + 8, tail),
    text[from + 12] == ending
  require is_six_head(head, cell.head),
    is_six_middle(middle, cell.middle),
    is_six_tail(tail, letter, cell.power)

  claim is_scientific(text, start, 6, ending) and power_at(text, start, 6) == 3 - Int(cell.power)
  claim number_of(digits_at(text, start, 6))
    == 10_000 * Int(joined_quad(cell.head)) + joined_quad(cell.middle)
}
