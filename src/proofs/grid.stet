// Why places stay in order, and merging keeps the worst cell.
part of grid

proof fn index_is_exact(spot: Spot) {
  cell = F64(spot.row) * F64(fine) + F64(spot.column) + 0.5
  claim cell_index(cell) == spot.index()
}

proof fn places_are_in_order(near: F64, wide: F64, far: F64, narrow: F64) {
  require not (near > 0.0) or near <= far
  require narrow <= wide, narrow.is_finite()
  require identical(wide, wide.abs()), identical(narrow, narrow.abs())

  claim fine_place(near / wide) <= fine_place(far / narrow)

  if not (near > 0.0) or not wide.is_finite() {
    prove not (near / wide > 0.0)
  } else if narrow == 0.0 {
    prove far / narrow == F64.infinity()
  } else {
    prove near / wide <= near / narrow
    prove near / narrow <= far / narrow
    shares_are_in_order(near / wide, far / narrow)
  }
}

proof fn shares_are_in_order(less: F64, more: F64) {
  require less <= more

  claim fine_place(less) <= fine_place(more)
}

proof fn is_as_bad_in_turn<T: Plain>(first: T, second: T, third: T, join: fn(T, T) -> T) {
  claim if is_as_bad(first, second, join) and is_as_bad(second, third, join) {
    is_as_bad(first, third, join)
  }
}

proof fn highest_has_a_source(
  merging: Merging,
  cells: [u32],
  merged: [u32],
  place: Int,
  byte: Int,
) {
  require merging.keeps_worst(cells, merged, both), 0 <= place < merged.size, 0 <= byte < 4

  shade = band_shade(merged[place], byte)
  claim shade == 0 or any y in 0..cells.size / merging.from {
    any x in 0..merging.from {
      merging.place(x, y) == place and band_shade(cells[y * merging.from + x], byte) >= shade
    }
  }

  if shade > 0 {
    prove every bands: u32 {
      is_as_bad(bits_below(shade, byte), bands, both) == (band_shade(bands, byte) < shade)
    }
  }
}
