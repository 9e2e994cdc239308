import random
import ./plain { along_axes }
import ./strength { Curve }

fn assess(points: [Point], curve: Curve) -> List<Finding> {
  var batch = Findings {}, findings = List<Finding>()
  for chunk in points.chunks(batch_size) {
    for lane, point in chunk { batch.points.set(lane, point) }
    batch.points.finish(chunk.size)
    batch.assess(Lookup(curve))
    for lane in 0..chunk.size { findings.push(batch.get(lane)) }
  }

  findings
}

// The strength is 300 up to 100 degrees, and falls to nothing at 700.
fn metal() -> Curve {
  var curve = Curve(strength.Reading { temperature: 100.0, strength: 300.0 })
  curve.add(strength.Reading { temperature: 700.0, strength: 0.0 })
  curve
}

fn point_at(state: Stress, temperature: F64) -> Point {
  Point { position: [0.0; 3], stress: state, temperature }
}

fn finding_at(state: Stress, temperature: F64) -> Finding {
  assess([point_at(state, temperature)], metal())[0]
}

fn loads_at(state: Stress, temperature: F64) -> List<F64> {
  capacity = finding_at(state, temperature).capacity else panic("the point is too hot")
  Theory.all.map(theory => capacity.yield_load(theory).round_to(6))
}

test "the textbook's cases" {
  forever = F64.infinity()
  expect loads_at(along_axes(100.0, 0.0, 0.0), 100.0) == [3.0, 3.0, 3.0]
  expect loads_at(along_axes(0.0, -100.0, 0.0), 100.0) == [3.0, 3.0, 3.0]
  expect loads_at(along_axes(100.0, 100.0, 0.0), 100.0) == [3.0, 3.0, 3.0]
  expect loads_at(along_axes(100.0, 0.0, -100.0), 100.0) == [3.0, 1.5, 1.732051]
  expect loads_at(along_axes(100.0, 50.0, 0.0), 100.0) == [3.0, 3.0, 3.464102]
  expect loads_at(along_axes(100.0, 100.0, 100.0), 100.0) == [3.0, forever, forever]
  expect loads_at(along_axes(0.0, 0.0, 0.0), 100.0) == [forever, forever, forever]
}

test "a hotter point yields sooner, and one with no strength left has already failed" {
  expect loads_at(along_axes(100.0, 0.0, 0.0), 400.0) == [1.5, 1.5, 1.5]
  expect loads_at(along_axes(0.0, 0.0, 0.0), 700.0) == [0.0, 0.0, 0.0]
}

test "a point that's hotter than the data is unknown, whatever its stress" {
  finding = finding_at(along_axes(each(0.0, 1e9), 0.0, 0.0), 700.001)
  expect Theory.all.all(theory => finding.status(theory, 1.0) == :unknown)
}

test "a pull that equals the strength fails under every theory, from any axes" (seed: u32) {
  var rng = random.new(seed)
  finding = finding_at(plain.rotated(along_axes(300.0, 0.0, 0.0), edit rng), 20.0)
  for theory in Theory.all {
    expect finding.status(theory, 1.0) == :failed
    expect finding.status(theory, 0.999_999_999) == :safe
  }
}

// Compares what share of the strength two loads use up, since a load itself may be infinite.
fn is_close(first_load: F64, second_load: F64, state: Stress, strength: F64) -> Bool {
  (strength / first_load - strength / second_load).abs() <= 1e-11 * plain.magnitude(state)
}

test "each point gets the loads that the plain solver gives" (seed: u32, count: u8) {
  var rng = random.new(seed)
  points = List.filled_by(count, _ => point_at(plain.any_stress(edit rng), 800.0 * rng.float()))
  findings = assess(points, metal())
  expect findings.size == points.size
  for i, point in points {
    expect (findings[i].capacity is none) == (point.temperature > 700.0)
    capacity = findings[i].capacity else continue
    left = min(300.0, (700.0 - point.temperature) / 2.0)
    p = plain.principal_stresses(point.stress)
    expect is_close(
      capacity.yield_load(:pull),
      left / max(p[2].abs(), p[0].abs()),
      point.stress,
      left,
    )
    expect is_close(capacity.yield_load(:shear), left / (p[2] - p[0]), point.stress, left)
    expect is_close(capacity.yield_load(:distortion), left / plain.von_mises(p), point.stress, left)
  }
}

test "turning the axes leaves the margins unchanged" (seed: u32) {
  var rng = random.new(seed)
  state = plain.any_stress(edit rng)
  before = finding_at(state, 300.0).capacity else panic("the point is too hot")
  turned = List.filled_by(20, _ => point_at(plain.rotated(state, edit rng), 300.0))
  for finding in assess(turned, metal()) {
    after = finding.capacity else panic("the point is too hot")
    for theory in Theory.all {
      expect is_close(before.yield_load(theory), after.yield_load(theory), state, 200.0)
    }
  }
}
