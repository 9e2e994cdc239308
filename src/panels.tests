import ./batches { batch_of, yielding_at }
import ./plain
import ./stress { batch_size }
import ./summary { Shades }
import ./yielding { Finding, Theory }

test "the plane of stresses shows loaded points, and leaves out those with no known strength" {
  findings = [
    yielding_at(1.0, 1.0, 1.0),
    Finding { ..yielding_at(1.0, 1.0, 1.0), temperature: 600.0, capacity: none },
  ]
  var plane = Plane(), shades: Shades = [0; batch_size]
  shades[..2].copy_from([Verdict.all_fail.shade(), Verdict.unknown.shade()])
  plane.add(batch_of(findings), shades, 1.5, false)
  cells = stress_plane(plane, 2, []).cells
  expect cells.shades.count(shade => shade != grid.blank) == 1

  // The point is at (0.825, -0.45), and there are 15 cells to a unit.
  expect cells.row(30 + 6)[30 + 12] == Verdict.all_fail.shade()
}

test "each theory's line on the plane of stresses is where that theory reaches the strength" {
  theory = each(Theory.all)
  limit = limits().first_where(drawn => drawn.key.label.starts_with(theory.name))
    else panic("each theory has a line")
  for (across, down) in limit.corners {
    (greatest, least) = (4.0 * across - 2.0, 2.0 - 4.0 * down)

    // Distortion is least when the third stress is halfway between these.
    used = match theory {
      :pull => max(greatest.abs(), least.abs())
      :shear => greatest - least
      :distortion => plain.von_mises([least, (least + greatest) / 2.0, greatest])
    }

    expect greatest >= least and used.is_near(1.0, 1e-12)
  }
}
