// Finds principal stresses with vector instructions, one point in each lane.

pub const batch_size = 128

// Reading and printing go through a batch this many lanes at a time.
pub const group_size = 16

// A symmetric stress tensor. A pull is positive.
pub data Stress { xx: F64, yy: F64, zz: F64, xy: F64, yz: F64, zx: F64 }

pub const no_stress = Stress { xx: 0.0, yy: 0.0, zz: 0.0, xy: 0.0, yz: 0.0, zx: 0.0 }

// What the failure theories need from a Stress. None of it depends on the coordinate axes.
pub data Invariants {
  greatest: F64,
  least: F64,

  // This is `greatest - least`, without the digits that a high pressure would cancel.
  spread: F64,
  von_mises: F64,
}

pub type Row = [F64; batch_size]

pub const zeros: Row = [0.0; batch_size]

// Stresses stored by component, so that one load fills a vector.
pub data Batch {
  xx: Row = zeros,
  yy: Row = zeros,
  zz: Row = zeros,
  xy: Row = zeros,
  yz: Row = zeros,
  zx: Row = zeros,
}

pub fn Batch.new() -> Batch { Batch {} }

pub inline fn Batch.set(edit self, lane: Size, stress: Stress) {
  require lane < batch_size

  @xx[lane] = stress.xx
  @yy[lane] = stress.yy
  @zz[lane] = stress.zz
  @xy[lane] = stress.xy
  @yz[lane] = stress.yz
  @zx[lane] = stress.zx
}

pub inline fn Batch.get(self, lane: Size) -> Stress {
  require lane < batch_size

  Stress {
    xx: @xx[lane],
    yy: @yy[lane],
    zz: @zz[lane],
    xy: @xy[lane],
    yz: @yz[lane],
    zx: @zx[lane],
  }
}

// What the solver passes from one of its loops to the next. Keeping it saves clearing it.
pub type Scratch {
  shape: Batch = Batch {},
  means: Row = zeros,
  units: Row = zeros,
  radii: Row = zeros,
  determinants: Row = zeros,
  roots: Row = zeros,
  factors: Row = zeros,
}

pub fn Scratch.new() -> Scratch { Scratch {} }

pub data Solved {
  greatest: Row = zeros,
  least: Row = zeros,
  spread: Row = zeros,
  von_mises: Row = zeros,
}

pub inline fn Solved.get(self, lane: Size) -> Invariants {
  require lane < batch_size

  Invariants {
    greatest: @greatest[lane],
    least: @least[lane],
    spread: @spread[lane],
    von_mises: @von_mises[lane],
  }
}

pub inline fn Solved.set(edit self, lane: Size, found: Invariants) {
  require lane < batch_size

  @greatest[lane] = found.greatest
  @least[lane] = found.least
  @spread[lane] = found.spread
  @von_mises[lane] = found.von_mises
}

const third = 1.0 / 3.0

// The solver's steps for one stress by itself. `Batch.solve` explains them.
pub spec fn Stress.invariants(self) -> Invariants {
  opaque

  (mean, shape, size) = (@quarter_mean(), @shape(), @radius() * @unit())
  lone = shape.lone_root()
  (middle, half_gap) = (-0.5 * lone, (0.5 * shape.gap_squares()).sqrt())
  (high, low) = (larger(lone, middle + half_gap), smaller(lone, middle - half_gap))
  Invariants {
    greatest: 4.0 * (mean + high * size),
    least: 4.0 * (mean + low * size),
    spread: 4.0 * (high - low) * size,
    von_mises: 12.0 * size,
  }
}

spec fn Stress.quarter_mean(self) -> F64 { (@xx * 0.25 + @yy * 0.25 + @zz * 0.25) * third }

spec fn Stress.unit(self) -> F64 {
  larger(@times(0.25).deviator().largest_component(), F64.smallest_normal())
}

spec fn Stress.in_units(self) -> Stress { @times(0.25).deviator().times(1.0 / @unit()) }

spec fn Stress.radius(self) -> F64 { (@in_units().sum_of_squares() * (1.0 / 6.0)).sqrt() }

spec fn Stress.shape(self) -> Stress {
  @in_units().times(if @radius() > 0.0 { 1.0 / @radius() } else { 0.0 })
}

spec fn Stress.lone_root(self) -> F64 {
  q = @determinant().abs()
  root = newton_step(newton_step(rough_root(q), q), q)
  if @determinant() < 0.0 { -root } else { root }
}

spec fn Stress.gap_squares(self) -> F64 {
  lone = @lone_root()
  @without_axis(lone, -0.5 * lone / (lone * lone - 1.0)).sum_of_squares()
}

// Solves every lane. Each loop ends soon after a division or a square root, so that the processor
// gets on with other lanes while it waits for one.
pub simd fn Batch.solve(self, edit solved: Solved, edit work: Scratch) {
  // A lane's answer depends on its own stress, and on no other lane or earlier batch.
  claim every k in 0..batch_size { identical(solved.get(k), @get(k).invariants()) }

  @find_deviators(edit work)
  work.find_shapes()
  work.find_lone_roots()
  work.find_gaps()
  for k in 0..batch_size {
    (lone, middle, half_gap) = (work.roots[k], -0.5 * work.roots[k], (0.5 * work.factors[k]).sqrt())
    (high, low) = (larger(lone, middle + half_gap), smaller(lone, middle - half_gap))
    size = work.radii[k] * work.units[k]
    solved.greatest[k] = 4.0 * (work.means[k] + high * size)
    solved.least[k] = 4.0 * (work.means[k] + low * size)
    solved.spread[k] = 4.0 * (high - low) * size
    solved.von_mises[k] = 12.0 * size
    prove identical(solved.get(k), @get(k).invariants())
  }
}

inline fn Batch.find_deviators(self, edit work: Scratch) {
  claim every k in 0..batch_size {
    identical(work.means[k], @get(k).quarter_mean())
      and identical(work.units[k], @get(k).unit())
      and identical(work.shape.get(k), @get(k).in_units())
      and identical(work.radii[k], @get(k).radius())
  }

  for k in 0..batch_size {
    // Working in quarters keeps the sums and differences of any finite stresses finite.
    quarter = @get(k).times(0.25)
    deviator = quarter.deviator()
    work.means[k] = (quarter.xx + quarter.yy + quarter.zz) * third
    work.shape.set(k, deviator)

    // Dividing by the largest component first keeps the squares from overflowing or vanishing.
    work.units[k] = larger(deviator.largest_component(), F64.smallest_normal())
    work.factors[k] = 1.0 / work.units[k]
  }

  spec deviators = work.shape
  for k in 0..batch_size {
    invariant every i in 0..k {
      identical(work.shape.get(i), deviators.get(i).times(work.factors[i]))
        and identical(work.radii[i], (work.shape.get(i).sum_of_squares() * (1.0 / 6.0)).sqrt())
    }

    scaled = work.shape.get(k).times(work.factors[k])
    work.shape.set(k, scaled)
    work.radii[k] = (scaled.sum_of_squares() * (1.0 / 6.0)).sqrt()
  }
}

// Gives each shape a trace of 0 and squares that add up to 6. Its eigenvalues are then the roots of
// t³ - 3t = determinant.
inline fn Scratch.find_shapes(edit self) {
  claim every k in 0..batch_size {
    identical(
      @shape.get(k),
      (old @shape).get(k).times(if @radii[k] > 0.0 { 1.0 / @radii[k] } else { 0.0 }),
    ) and identical(@determinants[k], @shape.get(k).determinant())
  }

  for k in 0..batch_size {
    @factors[k] = if @radii[k] > 0.0 { 1.0 / @radii[k] } else { 0.0 }
  }

  for k in 0..batch_size {
    invariant every i in 0..k {
      identical(@shape.get(i), (old @shape).get(i).times(@factors[i]))
        and identical(@determinants[i], @shape.get(i).determinant())
    }

    scaled = @shape.get(k).times(@factors[k])
    @shape.set(k, scaled)
    @determinants[k] = scaled.determinant()
  }
}

// The textbook formula, with an arc cosine, loses half its digits when two roots meet, as they do
// in a simple pull. So this takes only the lone root from the cubic, which is the one furthest from
// the others. `find_gaps` measures the gap between the other two on the tensor itself.
inline fn Scratch.find_lone_roots(edit self) {
  proved require every k in 0..batch_size {
    identical(@determinants[k], @shape.get(k).determinant())
  }

  claim every k in 0..batch_size { identical(@roots[k], @shape.get(k).lone_root()) }

  for k in 0..batch_size { @roots[k] = rough_root(@determinants[k].abs()) }
  for k in 0..batch_size { @roots[k] = newton_step(@roots[k], @determinants[k].abs()) }
  for k in 0..batch_size {
    root = newton_step(@roots[k], @determinants[k].abs())
    @roots[k] = if @determinants[k] < 0.0 { -root } else { root }
  }
}

inline fn Scratch.find_gaps(edit self) {
  proved require every k in 0..batch_size { identical(@roots[k], @shape.get(k).lone_root()) }
  claim every k in 0..batch_size { identical(@factors[k], @shape.get(k).gap_squares()) }

  for k in 0..batch_size {
    @factors[k] = -0.5 * @roots[k] / (@roots[k] * @roots[k] - 1.0)
  }

  for k in 0..batch_size {
    @factors[k] = @shape.get(k).without_axis(@roots[k], @factors[k]).sum_of_squares()
  }
}

inline fn Stress.determinant(self) -> F64 {
  @xx * (@yy * @zz - @yz * @yz) + @xy * (@yz * @zx - @xy * @zz) + @zx * (@xy * @yz - @yy * @zx)
}

// The projection onto the lone root's axis is (s² + lone s + lone² - 3) / (3 lone² - 3). Taking
// that axis out of s - middle leaves a tensor whose eigenvalues are 0 and ± half the other roots'
// gap. `weight` is middle / (lone² - 1).
inline fn Stress.without_axis(self, lone: F64, weight: F64) -> Stress {
  middle = -0.5 * lone
  linear = 1.0 + weight * lone
  constant = weight * (lone * lone - 3.0) - middle
  square = @squared()
  Stress {
    xx: weight * square.xx + linear * @xx + constant,
    yy: weight * square.yy + linear * @yy + constant,
    zz: weight * square.zz + linear * @zz + constant,
    xy: weight * square.xy + linear * @xy,
    yz: weight * square.yz + linear * @yz,
    zx: weight * square.zx + linear * @zx,
  }
}

// Solves t³ - 3t = q for q from 0 to 2, where t runs from √3 to 2. The polynomial is within 1e-4,
// and each of Newton's steps squares the error.
inline fn rough_root(q: F64) -> F64 {
  1.7321327 + q * (0.1653304 + q * (-0.0203456 + q * 0.0023299))
}

inline fn newton_step(t: F64, q: F64) -> F64 { t - (t * (t * t - 3.0) - q) / (3.0 * t * t - 3.0) }

// Removes the mean stress. Subtracting first makes an even pressure leave exactly nothing.
pub inline fn Stress.deviator(self) -> Stress {
  Stress {
    ..self,
    xx: ((@xx - @yy) + (@xx - @zz)) * third,
    yy: ((@yy - @zz) + (@yy - @xx)) * third,
    zz: ((@zz - @xx) + (@zz - @yy)) * third,
  }
}

pub inline fn Stress.times(self, factor: F64) -> Stress {
  Stress {
    xx: @xx * factor,
    yy: @yy * factor,
    zz: @zz * factor,
    xy: @xy * factor,
    yz: @yz * factor,
    zx: @zx * factor,
  }
}

// A divisor may be so small that its reciprocal overflows.
pub inline fn Stress.over(self, divisor: F64) -> Stress {
  Stress {
    xx: @xx / divisor,
    yy: @yy / divisor,
    zz: @zz / divisor,
    xy: @xy / divisor,
    yz: @yz / divisor,
    zx: @zx / divisor,
  }
}

pub inline fn Stress.plus(self, other: Stress) -> Stress {
  Stress {
    xx: @xx + other.xx,
    yy: @yy + other.yy,
    zz: @zz + other.zz,
    xy: @xy + other.xy,
    yz: @yz + other.yz,
    zx: @zx + other.zx,
  }
}

inline fn Stress.squared(self) -> Stress {
  Stress {
    xx: @xx * @xx + @xy * @xy + @zx * @zx,
    yy: @xy * @xy + @yy * @yy + @yz * @yz,
    zz: @zx * @zx + @yz * @yz + @zz * @zz,
    xy: @xx * @xy + @xy * @yy + @zx * @yz,
    yz: @xy * @zx + @yy * @yz + @yz * @zz,
    zx: @xx * @zx + @xy * @yz + @zx * @zz,
  }
}

inline fn Stress.sum_of_squares(self) -> F64 {
  @xx * @xx + @yy * @yy + @zz * @zz + 2.0 * (@xy * @xy + @yz * @yz + @zx * @zx)
}

pub inline fn Stress.largest_component(self) -> F64 {
  normal = larger(larger(@xx.abs(), @yy.abs()), @zz.abs())
  shear = larger(larger(@xy.abs(), @yz.abs()), @zx.abs())
  larger(normal, shear)
}

// These are one instruction each. `max` and `min` take several, to pass on a NaN.
pub inline fn larger(a: F64, b: F64) -> F64 {
  if a > b { a } else { b }
}

pub inline fn smaller(a: F64, b: F64) -> F64 {
  if a < b { a } else { b }
}
