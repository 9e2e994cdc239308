fn yielding_at(pull: F64, shear: F64, distortion: F64) -> Finding {
  capacity = yielding.Capacity { strength: 250.0, yield_loads: [pull, shear, distortion] }
  Finding { ..too_hot(), capacity }
}

fn too_hot() -> Finding {
  Finding { position: [0.0; 3], temperature: 20.0, greatest: 0.0, least: 0.0, capacity: none }
}

fn part() -> List<Finding> {
  [too_hot(), yielding_at(3.0, 1.5, 1.7), yielding_at(2.0, 4.0, 4.5), yielding_at(2.0, 2.0, 2.0)]
}

test "a point fails from the very load at which it yields" {
  expect count(part(), :pull, 1.999) == Counts { safe: 3, unknown: 1 }
  expect count(part(), :pull, 2.0) == Counts { safe: 1, failed: 2, unknown: 1 }
  expect count([], :pull, 2.0) == Counts {}
}

test "each theory has its own first damage, and the earliest point wins a tie" {
  expect first_damage(part(), :pull) == Damage { index: 2, load: 2.0 }
  expect first_damage(part(), :shear) == Damage { index: 1, load: 1.5 }
  expect first_damage(part(), :distortion) == Damage { index: 1, load: 1.7 }
  expect first_damage([too_hot()], :pull) is none
  expect first_damage([], :pull) is none
}

test "a verdict names the theories that say a point fails" {
  expect verdict(yielding_at(3.0, 1.5, 1.7), 1.0) == :all_safe
  expect verdict(yielding_at(3.0, 1.5, 1.7), 1.6) == :shear_only
  expect verdict(yielding_at(3.0, 1.5, 1.7), 2.0) == :shear_and_distortion
  expect verdict(yielding_at(3.0, 1.5, 1.7), 3.0) == :all_fail
  expect verdict(yielding_at(2.0, 4.0, 4.5), 3.0) == :pull_only
  expect verdict(yielding_at(2.0, 4.0, 4.5), 4.2) == :pull_and_shear
  expect count_verdicts(part(), 2.0) == [0, 1, 1, 0, 0, 1, 0, 0, 1]
}
