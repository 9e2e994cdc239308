// Makes batches out of findings that a test has chosen.
import ./stress { batch_size }
import ./yielding { Finding, Findings }

// A finding has to be hotter than this if it has no capacity.
pub const hottest = 500.0

pub fn batch_of(findings: [Finding]) -> Findings {
  var batch = Findings { hottest }
  for lane in 0..batch_size {
    finding = findings.get(lane) else findings[0]
    batch.points.temperature[lane] = finding.temperature
    for axis in 0..3 { batch.points.position[axis][lane] = finding.position[axis] }
    batch.solved.greatest[lane] = finding.greatest
    batch.solved.least[lane] = finding.least
    expect (finding.capacity is none) == (finding.temperature > hottest)
    capacity = finding.capacity else continue
    batch.strength[lane] = capacity.strength
    for i in 0..3 { batch.yield_loads[i][lane] = capacity.yield_loads[i] }
  }

  batch.points.count = findings.size
  batch
}

// A point with these loads, whose stresses are 0.55 and -0.3 of its strength.
pub fn yielding_at(pull: F64, shear: F64, distortion: F64) -> Finding {
  capacity = yielding.Capacity { strength: 200.0, yield_loads: [pull, shear, distortion] }
  Finding { position: [0.0; 3], temperature: 20.0, greatest: 110.0, least: -60.0, capacity }
}
