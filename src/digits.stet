// Rounds numbers for people to read.

pub type DigitCount = Int where 1 <= it <= 17

// Keeps `count` significant digits. `carry` is given the weight of the last one, and says what to
// add to the number's magnitude before the rest are cut off.
fn shorten(x: F64, count: DigitCount, carry: fn(Int) -> Int) -> F64 {
  (all_digits, exponent) = x.abs().decimal_digits() else return x
  var dropped = 0, weight = 1
  limit = 10.pow(count)
  while all_digits / weight >= limit { (dropped, weight) = (dropped + 1, weight * 10) }
  F64.from_decimal((all_digits + carry(weight)) / weight, exponent + dropped).copysign(x)
}

pub fn nearest(x: F64, count: DigitCount) -> F64 { shorten(x, count, weight => weight / 2) }

pub fn away_from_zero(x: F64, count: DigitCount) -> F64 { shorten(x, count, weight => weight - 1) }

test "rounding to significant digits" {
  expect nearest(249.99999999999997, 6) == 250.0
  expect nearest(-0.000123456789, 3) == -0.000123
  expect nearest(1.5e300, 6) == 1.5e300
  expect nearest(0.0, 6) == 0.0
  expect nearest(F64.infinity(), 6) == F64.infinity()
  expect away_from_zero(5.0 / 6.0, 6) == 0.833334
  expect away_from_zero(0.999999999999, 6) == 1.0
  expect away_from_zero(2.5, 6) == 2.5
}

test "rounding away from zero never makes a number smaller" (x: F64, count: DigitCount) {
  if not x.is_nan() { expect away_from_zero(x, count).abs() >= x.abs() }
}
