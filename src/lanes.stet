// Questions about all of a batch's lanes, for vector functions to ask.
import masks
import ./stress { Row, batch_size, smaller }

pub type Lane = Int where 0 <= it < batch_size

// No item may be a NaN.
pub inline fn least(item: fn(Lane) -> F64) -> F64 {
  claim if every k in 0..batch_size { not item(k).is_nan() } {
    every k in 0..batch_size { result <= item(k) }
  }

  var sixteen = [0.0; 16], eight = [0.0; 8], four = [0.0; 4]
  for k in 0..16 { sixteen[k] = item(k) }
  for row in 1..batch_size / 16 {
    invariant if every k in 0..batch_size { not item(k).is_nan() } {
      every k in 0..16 * row { sixteen[k % 16] <= item(k) }
    }

    for k in 0..16 { sixteen[k] = smaller(item(16 * row + k), sixteen[k]) }
  }

  for k in 0..8 { eight[k] = smaller(sixteen[k], sixteen[k + 8]) }
  for k in 0..4 { four[k] = smaller(eight[k], eight[k + 4]) }
  smaller(smaller(four[0], four[1]), smaller(four[2], four[3]))
}

// It may also be true of a row whose numbers are so large that their sum overflows.
pub inline fn has_nan(row: Row) -> Bool {
  claim result or every k in 0..batch_size { not row[k].is_nan() }

  var sums = [0.0; 16]
  for k in 0..16 { sums[k] = row[k] }
  for i in 1..batch_size / 16 {
    invariant every k in 0..16 * i {
      if row[k].is_nan() { sums[k % 16].is_nan() }
    }

    for k in 0..16 { sums[k] += row[16 * i + k] }
  }

  masks.bitmask_x16(k => sums[k].is_nan()) != 0
}
