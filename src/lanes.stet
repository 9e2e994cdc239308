// Questions about all of a batch's lanes, for vector functions to ask.
import masks
import ./stress { Row, batch_size, smaller }

pub type Lane = Int where 0 <= it < batch_size

// No item may be a NaN.
pub inline fn least(item: fn(Lane) -> F64) -> F64 {
  var sixteen = [0.0; 16], eight = [0.0; 8], four = [0.0; 4]
  for k in 0..16 { sixteen[k] = item(k) }
  for first in 16..batch_size by 16 {
    for k in 0..16 { sixteen[k] = smaller(item(first + k), sixteen[k]) }
  }

  for k in 0..8 { eight[k] = smaller(sixteen[k], sixteen[k + 8]) }
  for k in 0..4 { four[k] = smaller(eight[k], eight[k + 4]) }
  smaller(smaller(four[0], four[1]), smaller(four[2], four[3]))
}

// It may also be true of a row whose numbers are so large that their sum overflows.
pub inline fn has_nan(row: Row) -> Bool {
  var sums = [0.0; 16]
  for k in 0..16 { sums[k] = row[k] }
  for first in 16..batch_size by 16 {
    for k in 0..16 { sums[k] += row[first + k] }
  }

  masks.bitmask_x16(k => sums[k].is_nan()) != 0
}
