import random
import ./plain { along_axes }

// This is a share of the stress's largest component.
const tolerance = 1e-13

fn solve_all(stresses: [Stress]) -> List<Invariants> {
  var batch = Batch(), solved = Solved {}, scratch = Scratch()
  for lane, stress in stresses { batch.set(lane, stress) }
  batch.solve(edit solved, edit scratch)
  List.filled_by(stresses.size, lane => solved.get(lane))
}

fn solve_one(stress: Stress) -> Invariants { solve_all([stress])[0] }

fn expect_solution(found: Invariants, stress: Stress, principal: [F64]) {
  error = tolerance * plain.magnitude(stress)
  expect (found.greatest - principal[2]).abs() <= error
  expect (found.least - principal[0]).abs() <= error
  expect (found.spread - (principal[2] - principal[0])).abs() <= error
  expect (found.von_mises - plain.von_mises(principal)).abs() <= error
}

test "stresses that are solved by hand" {
  cases = [
    (along_axes(0.0, 0.0, 0.0), [0.0, 0.0, 0.0]),
    (along_axes(0.0, 250.0, 0.0), [0.0, 0.0, 250.0]),
    (along_axes(0.0, 0.0, -250.0), [-250.0, 0.0, 0.0]),
    (Stress { ..along_axes(0.0, 0.0, 0.0), yz: 100.0 }, [-100.0, 0.0, 100.0]),
    (Stress { ..along_axes(80.0, 20.0, 5.0), xy: 40.0 }, [0.0, 5.0, 100.0]),
    (Stress { xx: 1.0, yy: 1.0, zz: 1.0, xy: 1.0, yz: 1.0, zx: 1.0 }, [0.0, 0.0, 3.0]),
    (Stress { xx: 3.0, yy: 0.0, zz: 0.0, xy: 1.0, yz: 2.0, zx: 1.0 }, [-2.0, 1.0, 4.0]),
  ]

  for (stress, principal) in cases {
    expect_solution(solve_one(stress), stress, principal)
    expect (plain.principal_stresses(stress)[2] - principal[2]).abs() <= 1e-12
  }
}

test "an even pressure has no shear at all, and doesn't hide a small one" {
  pressure = along_axes(-1e20, -1e20, -1e20)
  expect solve_one(pressure).spread == 0.0
  expect solve_one(pressure).von_mises == 0.0
  expect (solve_one(Stress { ..pressure, zx: 3.0 }).spread - 6.0).abs() <= 1e-14
}

test "every lane agrees with the plain solver, in any units" (seed: u32, exponent: i8) {
  var rng = random.new(seed)
  unit = 10.0.powi(2 * Int(exponent))
  stresses = List.filled_by(batch_size, _ => plain.any_stress(edit rng).times(unit))
  for lane, found in solve_all(stresses) {
    expect_solution(found, stresses[lane], plain.principal_stresses(stresses[lane]))
  }
}

test "the largest and smallest floats never give a NaN" {
  extremes = [0.0, 5e-324, F64.max_value(), -F64.max_value()]
  stresses = List.filled_by(4096, code => {
    c = List.filled_by(6, i => extremes[(code >> (2 * i)) & 3])
    Stress { xx: c[0], yy: c[1], zz: c[2], xy: c[3], yz: c[4], zx: c[5] }
  })

  for found in stresses.chunks(batch_size).list().flat_map(chunk => solve_all(chunk)) {
    expect found.greatest >= found.least and found.spread >= 0.0 and found.von_mises >= 0.0
  }
}

test "no finite stress gives a NaN, however far apart its components are" (seed: u32) {
  var rng = random.new(seed)
  stresses = List.filled_by(batch_size, _ => {
    (lowest, range) = (rng.below(632) - 323, [1, 20, 632][rng.below(3)])
    c = List.filled_by(6, _ => {
      size = F64.from_decimal(rng.below(10), min(lowest + rng.below(range), 308))
      min(size, F64.max_value()).copysign(rng.normal())
    })

    Stress { xx: c[0], yy: c[1], zz: c[2], xy: c[3], yz: c[4], zx: c[5] }
  })

  for found in solve_all(stresses) {
    expect found.greatest >= found.least and found.spread >= 0.0 and found.von_mises >= 0.0
  }
}
