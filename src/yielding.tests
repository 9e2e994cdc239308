import random
import ./plain { along_axes }
import ./strength { Curve }

fn assess(points: [Point], curve: Curve, has_fixed: Bool = false) -> List<Finding> {
  var batch = Findings {}, findings = List<Finding>()
  for chunk in points.chunks(batch_size) {
    for lane, point in chunk { batch.points.set(lane, point) }
    batch.points.finish(chunk.size)
    batch.assess(Lookup(curve), has_fixed)
    for lane in 0..chunk.size { findings.push(batch.get(lane)) }
  }

  findings
}

// The strength is 300 up to 100 degrees, and falls to nothing at 700.
fn metal() -> Curve {
  var curve = Curve(strength.Reading { temperature: 100.0, strength: 300.0 })
  curve.add(strength.Reading { temperature: 700.0, strength: 0.0 })
  curve
}

fn point_at(state: Stress, temperature: F64) -> Point {
  Point { position: [0.0; 3], stress: state, temperature }
}

fn finding_at(state: Stress, temperature: F64) -> Finding {
  assess([point_at(state, temperature)], metal())[0]
}

fn loads_at(state: Stress, temperature: F64) -> List<F64> {
  capacity = finding_at(state, temperature).capacity else panic("the point is too hot")
  Theory.all.map(theory => capacity.yield_load(theory).round_to(6))
}

test "the textbook's cases" {
  forever = F64.infinity()
  expect loads_at(along_axes(100.0, 0.0, 0.0), 100.0) == [3.0, 3.0, 3.0]
  expect loads_at(along_axes(0.0, -100.0, 0.0), 100.0) == [3.0, 3.0, 3.0]
  expect loads_at(along_axes(100.0, 100.0, 0.0), 100.0) == [3.0, 3.0, 3.0]
  expect loads_at(along_axes(100.0, 0.0, -100.0), 100.0) == [3.0, 1.5, 1.732051]
  expect loads_at(along_axes(100.0, 50.0, 0.0), 100.0) == [3.0, 3.0, 3.464102]
  expect loads_at(along_axes(100.0, 100.0, 100.0), 100.0) == [3.0, forever, forever]
  expect loads_at(along_axes(0.0, 0.0, 0.0), 100.0) == [forever, forever, forever]
}

test "a hotter point yields sooner, and one with no strength left has already failed" {
  expect loads_at(along_axes(100.0, 0.0, 0.0), 400.0) == [1.5, 1.5, 1.5]
  expect loads_at(along_axes(0.0, 0.0, 0.0), 700.0) == [0.0, 0.0, 0.0]
}

test "a point that's hotter than the data is unknown, whatever its stress" {
  finding = finding_at(along_axes(each(0.0, 1e9), 0.0, 0.0), 700.001)
  expect Theory.all.all(theory => finding.status(theory, 1.0) == :unknown)
}

test "a pull that equals the strength fails under every theory, from any axes" (seed: u32) {
  var rng = random.new(seed)
  finding = finding_at(plain.rotated(along_axes(300.0, 0.0, 0.0), edit rng), 20.0)
  for theory in Theory.all {
    expect finding.status(theory, 1.0) == :failed
    expect finding.status(theory, 0.999_999_999) == :safe
  }
}

// Compares what share of the strength two loads use up, since a load itself may be infinite.
fn is_close(first_load: F64, second_load: F64, state: Stress, strength: F64) -> Bool {
  (strength / first_load - strength / second_load).abs() <= 1e-11 * plain.magnitude(state)
}

test "each point gets the loads that the plain solver gives" (seed: u32, count: u8) {
  var rng = random.new(seed)
  points = List.filled_by(count, _ => point_at(plain.any_stress(edit rng), 800.0 * rng.float()))
  findings = assess(points, metal())
  expect findings.size == points.size
  for i, point in points {
    expect (findings[i].capacity is none) == (point.temperature > 700.0)
    capacity = findings[i].capacity else continue
    left = min(300.0, (700.0 - point.temperature) / 2.0)
    p = plain.principal_stresses(point.stress)
    expect is_close(
      capacity.yield_load(:pull),
      left / max(p[2].abs(), p[0].abs()),
      point.stress,
      left,
    )
    expect is_close(capacity.yield_load(:shear), left / (p[2] - p[0]), point.stress, left)
    expect is_close(capacity.yield_load(:distortion), left / plain.von_mises(p), point.stress, left)
  }
}

test "turning the axes leaves the margins unchanged" (seed: u32) {
  var rng = random.new(seed)
  state = plain.any_stress(edit rng)
  before = finding_at(state, 300.0).capacity else panic("the point is too hot")
  turned = List.filled_by(20, _ => point_at(plain.rotated(state, edit rng), 300.0))
  for finding in assess(turned, metal()) {
    after = finding.capacity else panic("the point is too hot")
    for theory in Theory.all {
      expect is_close(before.yield_load(theory), after.yield_load(theory), state, 200.0)
    }
  }
}

// The strength there is 300.
fn point_on(fixed: Stress, state: Stress) -> Point { Point { ..point_at(state, 20.0), fixed } }

fn loads_of(finding: Finding) -> [F64; 3] {
  finding.capacity?.yield_loads else panic("the point is too hot")
}

fn loads_on(fixed: Stress, state: Stress) -> List<F64> {
  loads_of(assess([point_on(fixed, state)], metal(), true)[0]).map(load => load.round_to(6))
}

fn pull_of(size: F64) -> Stress { along_axes(size, 0.0, 0.0) }

test "loads on top of a fixed stress that are solved by hand" {
  forever = F64.infinity()
  expect loads_on(pull_of(-100.0), pull_of(200.0)) == [2.0, 2.0, 2.0]
  expect loads_on(pull_of(100.0), pull_of(200.0)) == [1.0, 1.0, 1.0]
  expect loads_on(pull_of(180.0), Stress { ..pull_of(0.0), xy: 100.0 }) == [1.897367, 1.2, 1.385641]
  expect loads_on(pull_of(100.0), along_axes(50.0, 50.0, 50.0)) == [4.0, forever, forever]
  expect loads_on(pull_of(299.0), pull_of(0.0)) == [forever, forever, forever]

  // By pull and shear, this load changes nothing until its stress passes the fixed one.
  expect loads_on(pull_of(299.999_999), along_axes(0.0, 100.0, 0.0)) == [3.0, 3.0, 3.0]
}

test "a fixed stress that reaches the strength fails, even if the load would relieve it" (
  seed: u32,
) {
  var rng = random.new(seed)
  turned = plain.rotated(pull_of(1.0), edit rng)
  expect loads_on(turned.times(each(300.0, 400.0)), turned.times(each(-200.0, 0.0))) == [0.0; 3]
  expect loads_on(turned.times(299.999_999_99), turned.times(-200.0)) == [3.0; 3]
}

test "a whole stress that equals the strength fails under every theory, from any axes" (seed: u32) {
  var rng = random.new(seed)
  turned = plain.rotated(pull_of(1.0), edit rng)
  points = [-299.0, -150.0, 0.0, 150.0, 299.0].map(size => {
    point_on(turned.times(size), turned.times(300.0 - size))
  })

  for finding in assess(points, metal(), true) {
    expect loads_of(finding).all(load => 0.999_999_999 < load < 1.0)
  }
}

test "a high pressure in either stress doesn't hide the other's shear" {
  pressure = along_axes(-1e20, -1e20, -1e20)
  expect loads_on(pressure, pull_of(100.0)) == [0.0, 3.0, 3.0]
  expect loads_on(pull_of(180.0), Stress { ..pressure, xy: 100.0 }) == [0.0, 1.2, 1.385641]
}

// It favors what's hard for a search: a fixed stress that's very near one theory's limit, and a
// load that at first hardly changes that theory's stress.
fn any_point_on_fixed(edit rng: random.Rng) -> Point {
  var fixed = plain.any_stress(edit rng), state = plain.any_stress(edit rng)
  if rng.chance(0.4) {
    tiny = 10.0.powi(-rng.below(17)) * rng.normal()
    fixed = along_axes(200.0, 100.0 * F64(rng.below(3)), 0.0)
    state = Stress {
      ..along_axes(tiny, 100.0 * F64(rng.below(2)), 0.0),
      zx: 50.0 * F64(rng.below(2)),
    }
  }

  used = plain.theory_stresses(fixed)[rng.below(3)]
  if used > 10.0 and rng.chance(0.7) {
    fixed = fixed.times(300.0 / used * (1.0 - 10.0.powi(-rng.below(14)) * rng.float()))
  }

  turn(point_on(fixed, state), edit rng)
}

// Turns the axes of both stresses together.
fn turn(point: Point, edit rng: random.Rng) -> Point {
  var same = copy rng
  point_on(plain.rotated(point.fixed, edit same), plain.rotated(point.stress, edit rng))
}

// Checks with the plain solver that a point's whole stress stays below its strength up to each
// theory's load, and reaches it there.
fn expect_first_yield(point: Point, loads: [F64; 3]) {
  limit = 300.0 * (1.0 - 1e-12)
  for i, load in loads {
    // One that never yields has to be safe at a load that's far beyond the others.
    last = if load.is_finite() { load } else { 1e6 }
    for share in [0.0, 0.001, 0.5, 0.999, 1.0] {
      whole = plain.whole_stress(point.fixed, point.stress, share * last)
      used = plain.theory_stresses(whole)[i]
      error = 1e-13 * max(300.0, max(plain.magnitude(point.fixed), plain.magnitude(whole)))
      if share == 1.0 and load.is_finite() { expect used >= limit - error }
      if load > 0.0 { expect used < limit + error }
    }
  }
}

test "by the plain solver, a point is below its strength up to its load, and reaches it there" (
  seed: u32,
) {
  var rng = random.new(seed)
  points = List.filled_by(40, _ => any_point_on_fixed(edit rng))
  for i, finding in assess(points, metal(), true) {
    expect_first_yield(points[i], loads_of(finding))

    whole = plain.principal_stresses(plain.whole_stress(points[i].fixed, points[i].stress, 1.0))
    error = 1e-13 * max(whole[0].abs(), whole[2].abs())
    expect (finding.greatest - whole[2]).abs() <= error
      and (finding.least - whole[0]).abs() <= error
  }
}

test "turning the axes of both stresses together gives loads that fit the old axes" (seed: u32) {
  var rng = random.new(seed)
  point = any_point_on_fixed(edit rng)
  for finding in assess(List.filled_by(20, _ => turn(point, edit rng)), metal(), true) {
    expect_first_yield(point, loads_of(finding))
  }
}

test "a fixed stress of all zeros changes no finding" (seed: u32, exponent: i8) {
  var rng = random.new(seed)
  unit = 10.0.powi(2 * Int(exponent))
  points = List.filled_by(batch_size, _ => {
    point_at(plain.any_stress(edit rng).times(unit), 100.0 * F64(rng.below(9)))
  })

  zeros = stress.no_stress.times(each(1.0, -1.0))
  expect assess(points.map(point => Point { ..point, fixed: zeros }), metal(), true)
    == assess(points, metal(), false)
}

test "the loads on top of a fixed stress are the same in any units" (seed: u32) {
  var rng = random.new(seed)
  unit = 2.0.powi(each(-900, 1012))
  points = List.filled_by(batch_size, _ => {
    point_on(plain.any_stress(edit rng).times(0.5), plain.any_stress(edit rng).times(0.5))
  })

  scaled = points.map(point => point_on(point.fixed.times(unit), point.stress.times(unit)))
  strong = Curve(strength.Reading { temperature: 100.0, strength: 300.0 * unit })
  expect assess(scaled, strong, true).map(finding => loads_of(finding))
    == assess(points, metal(), true).map(finding => loads_of(finding))
}

test "the largest floats give the right load, and a whole stress that's too large is infinite" {
  most = F64.max_value()
  strongest = Curve(strength.Reading { temperature: 100.0, strength: most })
  points = [-0.5, 0.75].map(share => point_on(pull_of(share * most), pull_of(0.5 * most)))
  [relieved, burdened] = assess(points, strongest, true) else panic("there are two points")
  expect loads_of(relieved).all(load => load.is_near(3.0, 1e-11))
  expect loads_of(burdened).all(load => load.is_near(0.5, 1e-11))
  expect burdened.greatest == F64.infinity() and burdened.least.is_finite()
}
