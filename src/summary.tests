import random
import ./batches { batch_of }

fn yielding_at(pull: F64, shear: F64, distortion: F64) -> Finding {
  capacity = yielding.Capacity { strength: 250.0, yield_loads: [pull, shear, distortion] }
  Finding { ..too_hot(), temperature: 20.0, capacity }
}

fn too_hot() -> Finding {
  Finding { position: [0.0; 3], temperature: 600.0, greatest: 0.0, least: 0.0, capacity: none }
}

fn part() -> List<Finding> {
  [too_hot(), yielding_at(3.0, 1.5, 1.7), yielding_at(2.0, 4.0, 4.5), yielding_at(2.0, 2.0, 2.0)]
}

// Each piece of `piece_size` points gets its own tally, as it does on a core.
fn tally_of(findings: [Finding], load: Load, piece_size: Size = 3) -> Tally {
  var total = Tally(load), shades: Shades = [0; batch_size]
  for piece in findings.chunks(piece_size) {
    var tally = Tally(load)
    for chunk in piece.chunks(batch_size) { tally.add(batch_of(chunk), 20.0, edit shades) }

    total.append(tally)
  }

  total
}

fn count(findings: [Finding], theory: Theory, load: Load) -> Counts {
  tally_of(findings, load).counts(theory)
}

fn first_damage(findings: [Finding], theory: Theory) -> (Size, F64)? {
  tally_of(findings, 1.0).first_damage(theory).map(damage => (damage.index, damage.load))
}

fn verdict_on(finding: Finding, load: Load) -> Verdict {
  Verdict.all.first_where(each => tally_of([finding], load).count(each) == 1)
    else panic("it has one")
}

test "a point fails from the very load at which it yields" {
  expect count(part(), :pull, 1.999) == Counts { safe: 3, unknown: 1 }
  expect count(part(), :pull, 2.0) == Counts { safe: 1, failed: 2, unknown: 1 }
  expect count([], :pull, 2.0) == Counts {}
}

test "each theory has its own first damage, and the earliest point wins a tie" {
  expect first_damage(part(), :pull) == (2, 2.0)
  expect first_damage(part(), :shear) == (1, 1.5)
  expect first_damage(part(), :distortion) == (1, 1.7)
  expect first_damage([too_hot()], :pull) is none
  expect first_damage([], :pull) is none
}

test "a verdict names the theories that say a point fails" {
  expect verdict_on(yielding_at(3.0, 1.5, 1.7), 1.0) == :all_safe
  expect verdict_on(yielding_at(3.0, 1.5, 1.7), 1.6) == :shear_only
  expect verdict_on(yielding_at(3.0, 1.5, 1.7), 2.0) == :shear_and_distortion
  expect verdict_on(yielding_at(3.0, 1.5, 1.7), 3.0) == :all_fail
  expect verdict_on(yielding_at(2.0, 4.0, 4.5), 3.0) == :pull_only
  expect verdict_on(yielding_at(2.0, 4.0, 4.5), 4.2) == :pull_and_shear
  expect legend_order.map(each => tally_of(part(), 2.0).count(each)) == [0, 1, 1, 0, 0, 1, 0, 0, 1]
}

test "a tally agrees with plain loops over the points" (seed: u32) {
  var rng = random.new(seed)
  loads = [0.0, 0.5, 1.0, 2.0, F64.infinity()]
  findings = List.filled_by(rng.below(400), _ => {
    [a, b, c] = List.filled_by(3, _ => if rng.chance(0.01) {
      loads[rng.below(5)]
    } else {
      0.2 + rng.float()
    }) else panic("there are three")

    if rng.chance(0.3) { return too_hot() }
    Finding { ..yielding_at(a, b, c), temperature: F64(rng.below(40)) }
  })

  tally = tally_of(findings, 1.0, 1 + rng.below(300))
  expect tally.points == findings.size
  expect tally.cold == findings.count(finding => finding.temperature < 20.0)
  for theory in Theory.all {
    expect tally.counts(theory) == Counts {
      safe: findings.count(finding => finding.status(theory, 1.0) is :safe),
      failed: findings.count(finding => finding.status(theory, 1.0) is :failed),
      unknown: findings.count(finding => finding.capacity is none),
    }

    expect tally.failed_before_load(theory)
      == findings.count(finding => finding.capacity?.yield_load(theory) == 0.0)

    var first: Damage? = none
    for index, finding in findings {
      load = finding.capacity?.yield_load(theory) else continue
      if first is some(damage) and damage.load <= load { continue }
      first = Damage { index, load, finding }
    }

    expect tally.first_damage(theory) == first
  }
}
