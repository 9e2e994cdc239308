import ./batches { batch_of, yielding_at }

fn bands_of(finding: Finding, load: Load) -> (MarginBand, GapBand) {
  var bands = [u32(0); batch_size]
  find_bands(batch_of([finding]), load, edit bands)
  (shear, gap) = (bands[0] >> (8 * Int(Theory.shear)), bands[0] >> (8 * gap_byte))
  (MarginBand.all[shear.trailing_zeros()], GapBand.all[gap.trailing_zeros()])
}

fn gap_of(finding: Finding) -> GapBand { bands_of(finding, 1.0).1 }

test "a margin's band goes by the load" {
  finding = yielding_at(9.0, 1.0, 9.0)
  bands = [0.4, 0.6, 0.8, 0.99, 1.0, 1.2, 1.4].map(load => bands_of(finding, load).0)
  expect bands == [:ample, :wide, :fair, :thin, :over, :well_over, :far_over]
}

test "the gap is between the highest load and the lowest" {
  forever = F64.infinity()
  expect gap_of(yielding_at(1.0, 1.0, 1.05)) == :small
  expect gap_of(yielding_at(1.0, 1.0, 1.155)) == :medium
  expect gap_of(yielding_at(1.3, 1.0, 1.1)) == :large
  expect gap_of(yielding_at(1.0, forever, forever)) == :huge
  expect gap_of(yielding_at(forever, forever, forever)) == :tiny
  expect gap_of(yielding_at(0.0, 0.0, 0.0)) == :tiny
}
