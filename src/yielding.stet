// The three theories of failure, and the load at which each says that a point yields.
part fixed, proofs/fixed

import ./strength { Curve, Lookup }
import ./stress { Batch, Invariants, Row, Scratch, Solved, Stress, batch_size, larger, smaller }

pub table Theory | author: Str {
  pull           | "Rankine"
  shear          | "Tresca"
  distortion     | "von Mises"
}

// A multiple of the ordinary stresses in the input. Temperatures and fixed stresses don't change
// with it.
pub type Load = F64 where it > 0.0 and it.is_finite(), "has to be a number above 0"

pub type Status = safe | failed | unknown

pub data Point {
  position: [F64; 3],
  stress: Stress,

  // This is there before any load, and doesn't grow with it.
  fixed: Stress = stress.no_stress,
  temperature: F64,
}

pub type Count = Int where 0 <= it <= batch_size

// A batch of points, one in each of the first `count` lanes. The spare lanes repeat the first.
pub data Points {
  count: Count = 0,
  position: [Row; 3] = [stress.zeros; 3],
  stresses: Batch = Batch {},
  fixed: Batch = Batch {},
  temperature: Row = stress.zeros,
}

pub fn Points.get(self, lane: Size) -> Point {
  require lane < batch_size

  Point {
    position: [@position[0][lane], @position[1][lane], @position[2][lane]],
    stress: @stresses.get(lane),
    fixed: @fixed.get(lane),
    temperature: @temperature[lane],
  }
}

// The points in the first `count` lanes.
pub spec fn Points.first(self, count: Int) -> [Point] {
  require 0 <= count <= batch_size

  claim result.size == count
  claim every k in 0..count { identical(result[k], @get(k)) }

  range_list(0, count).map(k => @get(k))
}

pub fn Points.set(edit self, lane: Size, point: Point) {
  require lane < batch_size

  claim every k in 0..batch_size {
    identical(@get(k), if k == lane { point } else { (old self).get(k) })
  }

  for axis in 0..3 { @position[axis][lane] = point.position[axis] }
  @stresses.set(lane, point.stress)
  @fixed.set(lane, point.fixed)
  @temperature[lane] = point.temperature
}

// Ends the batch after `count` points.
pub fn Points.finish(edit self, count: Count) {
  claim @count == count
  claim every k in 0..batch_size {
    identical(@get(k), (old self).get(if k < count { k } else { 0 }))
  }

  @count = count
  for lane in count..batch_size {
    invariant identical(@get(0), (old self).get(0))

    @set(lane, @get(0))
  }
}

// A point's strength, and the load at which it yields under each theory. That's infinite if no load
// is enough.
pub data Capacity { strength: F64, yield_loads: [F64; 3] }
  where every i in 0..3 { yield_loads[i] >= 0.0 }

pub data Finding {
  position: [F64; 3],
  temperature: F64,

  // These are of the whole stress at load 1.
  greatest: F64,
  least: F64,
  capacity: Capacity?,  // This is none if the point is hotter than the strength data.
}

pub fn Capacity.yield_load(self, theory: Theory) -> F64 { @yield_loads[Int(theory)] }

pub fn Finding.status(self, theory: Theory, load: Load) -> Status {
  claim (result is :unknown) == (@capacity is none)
  claim (result is :failed) == (@capacity is some(known) and known.yield_load(theory) <= load)

  capacity = @capacity else return :unknown
  if load < capacity.yield_load(theory) { :safe } else { :failed }
}

// Returns the greatest and least stresses for showing to people. One that's only rounding error
// beside the other becomes 0.
pub fn Finding.stresses_without_noise(self) -> (F64, F64) {
  (without_noise(@greatest, @least), without_noise(@least, @greatest))
}

pub inline fn without_noise(x: F64, beside: F64) -> F64 {
  if beside.is_finite() & (x.abs() <= 1e-14 * beside.abs()) { 0.0 } else { x }
}

// The margin of safety: 0.25 means that the load would have to grow by a quarter to do damage.
pub fn margin(yield_load: F64, load: Load) -> F64 { yield_load / load - 1.0 }

// The simple pull that a theory takes to be as harmful as this stress.
inline fn equivalent_stress(theory: Theory, found: Invariants) -> F64 {
  match theory {
    :pull => max(found.greatest.abs(), found.least.abs())
    :shear => found.spread
    :distortion => found.von_mises
  }
}

// A stress that equals the strength has to fail whichever way its last digit was rounded, or the
// theories would seem to disagree about a simple pull. So each strength is lowered by a trillionth.
const tie_breaker = 1.0 - 1e-12

inline fn yield_load(theory: Theory, found: Invariants, strength: F64) -> F64 {
  claim result >= 0.0
  claim if strength == 0.0 { result == 0.0 }

  // A stress that reaches the strength is never called safe.
  claim if strength >= 0.0 and not (equivalent_stress(theory, found) < strength) { result <= 1.0 }

  // No stress on no strength gives a NaN, and that point has to fail at any load.
  larger(tie_breaker * strength / equivalent_stress(theory, found), 0.0)
}

spec fn load_of(theory: Theory, point: Point, strength: F64, has_fixed: Bool) -> F64 {
  if has_fixed {
    load_on_fixed(theory, point, strength)
  } else {
    yield_load(theory, point.stress.invariants(), strength)
  }
}

// What's found out about one point by itself.
pub spec fn finding_of(point: Point, curve: Curve, has_fixed: Bool) -> Finding {
  found = if has_fixed {
    invariants_of_sum(point.fixed, point.stress)
  } else {
    point.stress.invariants()
  }

  Finding {
    position: point.position,
    temperature: point.temperature,
    greatest: found.greatest,
    least: found.least,
    capacity: if curve.at(point.temperature) is some(strength) {
      Capacity {
        strength,
        yield_loads: [
          load_of(:pull, point, strength, has_fixed),
          load_of(:shear, point, strength, has_fixed),
          load_of(:distortion, point, strength, has_fixed),
        ],
      }
    } else {
      none
    },
  }
}

// A batch of points, and what `assess` has found out about them. A lane that isn't known has a
// strength and loads that mean nothing.
pub data Findings {
  points: Points = Points {},
  solved: Solved = Solved {},
  scratch: Scratch = Scratch(),

  // Where the strength data ends.
  hottest: F64 = 0.0,
  strength: Row = stress.zeros,
  yield_loads: [Row; 3] = [stress.zeros; 3],
}

pub inline fn Findings.is_known(self, lane: Size) -> Bool {
  require lane < batch_size

  not (@points.temperature[lane] > @hottest)
}

// No load is negative or a NaN.
pub spec fn Findings.has_loads(self) -> Bool {
  every i in 0..3 {
    every k in 0..batch_size { @yield_loads[i][k] >= 0.0 }
  }
}

pub fn Findings.get(self, lane: Size) -> Finding {
  require lane < batch_size
  require @yield_loads[0][lane] >= 0.0, @yield_loads[1][lane] >= 0.0, @yield_loads[2][lane] >= 0.0

  point = @points.get(lane)
  yield_loads = [@yield_loads[0][lane], @yield_loads[1][lane], @yield_loads[2][lane]]
  Finding {
    position: point.position,
    temperature: point.temperature,
    greatest: @solved.greatest[lane],
    least: @solved.least[lane],
    capacity: if @is_known(lane) {
      Capacity { strength: @strength[lane], yield_loads }
    } else {
      none
    },
  }
}

// The findings of the lanes that hold points.
pub spec fn Findings.list(self) -> [Finding] {
  require @has_loads()

  claim result.size == @points.count
  claim every k in 0..@points.count { identical(result[k], @get(k)) }

  range_list(0, @points.count).map(k => @get(k))
}

// Whether a lane fails at this load, supposing that its strength is known.
pub inline fn Findings.yields(self, lane: Size, theory: Theory, load: Load) -> Bool {
  require lane < batch_size

  not (load < @yield_loads[Int(theory)][lane])
}

// Finds the load at which each lane yields.
simd fn compare(solved: Solved, strengths: Row, edit yield_loads: [Row; 3]) {
  claim every k in 0..batch_size {
    identical(yield_loads[0][k], yield_load(:pull, solved.get(k), strengths[k]))
      and identical(yield_loads[1][k], yield_load(:shear, solved.get(k), strengths[k]))
      and identical(yield_loads[2][k], yield_load(:distortion, solved.get(k), strengths[k]))
  }

  for k in 0..batch_size {
    yield_loads[0][k] = yield_load(:pull, solved.get(k), strengths[k])
  }

  for k in 0..batch_size {
    yield_loads[1][k] = yield_load(:shear, solved.get(k), strengths[k])
  }

  for k in 0..batch_size {
    yield_loads[2][k] = yield_load(:distortion, solved.get(k), strengths[k])
  }
}

// The points' fixed stresses only count if `has_fixed`.
pub fn Findings.assess(edit self, strengths: Lookup, has_fixed: Bool) {
  // Every point gets a finding, which is unknown just when the point is hotter than the data.
  claim identical(@points, old @points)
  claim every k in 0..batch_size {
    @is_known(k)
      == not (@points.temperature[k]
        > strengths.curve.readings[strengths.curve.readings.size - 1].temperature)
  }

  // It's the finding that the point would get by itself.
  claim @has_loads() and every k in 0..batch_size {
    identical(@get(k), finding_of(@points.get(k), strengths.curve, has_fixed))
  }

  @hottest = strengths.curve.hottest().temperature
  strengths.at_each(@points.temperature, edit @strength)
  if has_fixed {
    solve_sums(@points.fixed, @points.stresses, edit @solved, edit @scratch)
    compare_on_fixed(@points, @strength, edit @scratch, edit @yield_loads)
  } else {
    @points.stresses.solve(edit @solved, edit @scratch)
    compare(@solved, @strength, edit @yield_loads)
  }
}
