fn yielding_at(pull: F64, shear: F64, distortion: F64) -> Finding {
  capacity = yielding.Capacity { strength: 200.0, yield_loads: [pull, shear, distortion] }
  Finding { position: [0.0; 3], temperature: 20.0, greatest: 110.0, least: -60.0, capacity }
}

test "a margin's band goes by the load" {
  finding = yielding_at(9.0, 1.0, 9.0)
  bands = [0.4, 0.6, 0.8, 0.99, 1.0, 1.2, 1.4].map(load => margin_band(finding, :shear, load))
  expect bands == [:ample, :wide, :fair, :thin, :over, :well_over, :far_over]
}

test "the gap is between the highest load and the lowest" {
  forever = F64.infinity()
  expect gap_band(yielding_at(1.0, 1.0, 1.05)) == :small
  expect gap_band(yielding_at(1.0, 1.0, 1.155)) == :medium
  expect gap_band(yielding_at(1.3, 1.0, 1.1)) == :large
  expect gap_band(yielding_at(1.0, forever, forever)) == :huge
  expect gap_band(yielding_at(forever, forever, forever)) == :tiny
  expect gap_band(yielding_at(0.0, 0.0, 0.0)) == :tiny
}

test "the plane of stresses shows loaded points, and leaves out those with no known strength" {
  findings = [yielding_at(1.0, 1.0, 1.0), Finding { ..yielding_at(1.0, 1.0, 1.0), capacity: none }]
  cells = stress_plane(findings, [3, 2], 1.5).cells
  expect cells.shades.count(shade => shade != 0) == 1

  // The point is at (0.825, -0.45), and there are 15 cells to a unit.
  expect cells.row(30 + 6)[30 + 12] == 3
}
