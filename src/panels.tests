import ./batches { batch_of }
import ./plain
import ./summary { Shades }
import ./yielding { Finding }

fn yielding_at(pull: F64, shear: F64, distortion: F64) -> Finding {
  capacity = yielding.Capacity { strength: 200.0, yield_loads: [pull, shear, distortion] }
  Finding { position: [0.0; 3], temperature: 20.0, greatest: 110.0, least: -60.0, capacity }
}

fn bands_of(finding: Finding, load: Load) -> (MarginBand, GapBand) {
  var bands = [u32(0); batch_size]
  find_bands(batch_of([finding]), load, edit bands)
  (MarginBand.all[(bands[0] >> 8).trailing_zeros()], GapBand.all[(bands[0] >> 24).trailing_zeros()])
}

fn gap_of(finding: Finding) -> GapBand { bands_of(finding, 1.0).1 }

test "a margin's band goes by the load" {
  finding = yielding_at(9.0, 1.0, 9.0)
  bands = [0.4, 0.6, 0.8, 0.99, 1.0, 1.2, 1.4].map(load => bands_of(finding, load).0)
  expect bands == [:ample, :wide, :fair, :thin, :over, :well_over, :far_over]
}

test "the gap is between the highest load and the lowest" {
  forever = F64.infinity()
  expect gap_of(yielding_at(1.0, 1.0, 1.05)) == :small
  expect gap_of(yielding_at(1.0, 1.0, 1.155)) == :medium
  expect gap_of(yielding_at(1.3, 1.0, 1.1)) == :large
  expect gap_of(yielding_at(1.0, forever, forever)) == :huge
  expect gap_of(yielding_at(forever, forever, forever)) == :tiny
  expect gap_of(yielding_at(0.0, 0.0, 0.0)) == :tiny
}

test "the plane of stresses shows loaded points, and leaves out those with no known strength" {
  findings = [
    yielding_at(1.0, 1.0, 1.0),
    Finding { ..yielding_at(1.0, 1.0, 1.0), temperature: 600.0, capacity: none },
  ]
  var plane = Plane(), shades: Shades = [0; batch_size]
  shades[..2].copy_from([3, 2])
  plane.add(batch_of(findings), shades, 1.5, false)
  cells = stress_plane(plane, 2, []).cells
  expect cells.shades.count(shade => shade != 0) == 1

  // The point is at (0.825, -0.45), and there are 15 cells to a unit.
  expect cells.row(30 + 6)[30 + 12] == 3
}

test "each theory's line on the plane of stresses is where that theory reaches the strength" {
  theory = each(Theory.all)
  limit = limits().first_where(drawn => drawn.key.label.starts_with(theory.name))
    else panic("each theory has a line")
  for (across, down) in limit.corners {
    (greatest, least) = (4.0 * across - 2.0, 2.0 - 4.0 * down)

    // Distortion is least when the third stress is halfway between these.
    used = match theory {
      :pull => max(greatest.abs(), least.abs())
      :shear => greatest - least
      :distortion => plain.von_mises([least, (least + greatest) / 2.0, greatest])
    }

    expect greatest >= least and used.is_near(1.0, 1e-12)
  }
}
