import random

fn printed(numbers: [F64], precision: Precision, is_first: Bool = false) -> PrintedColumn {
  var column = PrintedColumn()
  column.numbers[..numbers.size].copy_from(numbers)
  column.print(precision, is_first)
  column
}

fn expect_plain_text(numbers: [F64]) {
  for precision in Precision.all {
    for is_first in [false, true] {
      column = printed(numbers, precision, is_first)
      for lane, x in numbers {
        expected = (if is_first { "" } else { "," }) + plain_text(x, precision)
        var text = [u8(0); 16]
        size = column.write(lane, edit text)
        expect expected.size <= max_cell_bytes
        expect size == missed or text[..size].utf8() == expected
      }
    }
  }
}

test "ordinary numbers aren't missed" {
  numbers = [0.0, -0.0, 1.0, -250.0, 0.25, 141.556279, -0.00123456789, 999_999_999.0, 1e-4]
  expect_plain_text(numbers)
  column = printed(numbers, each(Precision.all))
  var text = [u8(0); 16]
  for lane in 0..numbers.size { expect column.write(lane, edit text) != missed }
}

test "numbers on the edge of a rule" {
  for power in -8..=22 {
    for digits in [1, 9_999_999_994, 9_999_999_995, 1_000_000_005, 1_234_567_885] {
      x = F64.from_decimal(digits, power - 9)
      expect_plain_text([x, -x, x.nextafter(0.0), x.nextafter(1e99), F64.from_decimal(1, power)])
    }
  }

  expect_plain_text([
    F64.infinity(),
    -F64.infinity(),
    F64.max_value(),
    5e-324,
    -1.2345678901234567e-6,
  ])
}

test "a number is printed as the plain code would print it" (seed: u32) {
  var rng = random.new(seed)
  expect_plain_text(List.filled_by(batch_size, _ => {
    count = 1 + rng.below(12)
    x = F64.from_decimal(rng.below(10.pow(count)), rng.below(18) - 7 - count)
    [x, -x, x.nextafter(0.0), x.nextafter(1e99), x * rng.float()][rng.below(5)]
  }))
}
