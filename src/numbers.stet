// A quick reader for decimal numbers as simulators write them.

// This many digits always fit in an Int.
const max_digits = 18

// Adds the run of digits at `at` to `value`. The caller discards a value that had room to wrap.
inline fn read_digits(text: [u8], edit at: Size, edit value: Int) -> Int {
  start = at
  while at < text.size and text[at].is_digit() {
    value = value *% 10 +% Int(text[at] - '0')
    at += 1
  }

  at - start
}

// Steps over a sign if there is one, and returns true if it's a minus.
inline fn read_sign(text: [u8], edit at: Size) -> Bool {
  first = text.get(at) else return false
  at += Int((first == '-') | (first == '+'))
  first == '-'
}

// Reads a number such as -1.25e+02 at `at`, and moves past it. It returns none, with `at` anywhere,
// for anything but a number of up to 18 digits and a short exponent. The caller then asks
// `to_float`.
pub inline fn read_quickly(text: [u8], edit at: Size) -> F64? {
  is_negative = read_sign(text, edit at)
  var digits = 0, places = 0, power = 0
  whole = read_digits(text, edit at, edit digits)
  if text.get(at) == '.' {
    at += 1
    places = read_digits(text, edit at, edit digits)
  }

  if not (1 <= whole + places <= max_digits) { return none }

  if text.get(at) is some('e' | 'E') {
    at += 1
    is_power_negative = read_sign(text, edit at)
    if not (1 <= read_digits(text, edit at, edit power) <= 2) { return none }
    if is_power_negative { power = -power }
  }

  F64.from_decimal(digits, power - places) * if is_negative { -1.0 } else { 1.0 }
}
