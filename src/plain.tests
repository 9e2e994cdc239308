// A plain solver, and ways to make stresses for tests. It shares no code with the SIMD solver.
import math { tau }
import random
import ./stress { Stress }

type Matrix = [[F64; 3]; 3]

fn matrix_of(s: Stress) -> Matrix { [[s.xx, s.xy, s.zx], [s.xy, s.yy, s.yz], [s.zx, s.yz, s.zz]] }

// Turns axes p and q about the third one.
fn turn(m: Matrix, p: Int, q: Int, angle: F64) -> Matrix {
  var r: Matrix = [[1.0, 0.0, 0.0], [0.0, 1.0, 0.0], [0.0, 0.0, 1.0]]
  r[p][p] = angle.cos()
  r[p][q] = angle.sin()
  r[q][p] = -angle.sin()
  r[q][q] = angle.cos()

  var turned: Matrix = [[0.0; 3]; 3]
  for i in 0..3 {
    for j in 0..3 {
      for k in 0..3 {
        for l in 0..3 { turned[i][j] += r[i][k] * m[k][l] * r[j][l] }
      }
    }
  }

  turned
}

// Returns the principal stresses, least first, by Jacobi's method: keep turning the axes so as to
// remove one shear stress, until none is left.
pub fn principal_stresses(stress: Stress) -> List<F64> {
  var m = matrix_of(stress)
  for _ in 0..7 {
    for (p, q) in [(0, 1), (1, 2), (0, 2)] {
      if m[p][q] != 0.0 {
        m = turn(m, p, q, 0.5 * (2.0 * m[p][q] / (m[p][p] - m[q][q])).atan())
      }
    }
  }

  [m[0][0], m[1][1], m[2][2]].sorted()
}

pub fn von_mises(principal: [F64]) -> F64 {
  [a, b, c] = principal else panic("there are three principal stresses")
  (a - b).hypot(b - c).hypot(c - a) / 2.0.sqrt()
}

pub fn magnitude(s: Stress) -> F64 {
  [s.xx, s.yy, s.zz, s.xy, s.yz, s.zx].map(x => x.abs()).max() else panic("there are six")
}

pub fn along_axes(xx: F64, yy: F64, zz: F64) -> Stress {
  Stress { xx, yy, zz, xy: 0.0, yz: 0.0, zx: 0.0 }
}

// Returns the same stress, as seen from random axes.
pub fn rotated(stress: Stress, edit rng: random.Rng) -> Stress {
  var m = matrix_of(stress)
  for (p, q) in [(0, 1), (1, 2), (0, 1)] { m = turn(m, p, q, tau * rng.float()) }
  Stress { xx: m[0][0], yy: m[1][1], zz: m[2][2], xy: m[0][1], yz: m[1][2], zx: m[2][0] }
}

// Returns a stress of a few hundred units. It favors what's hard for a solver: principal stresses
// that are equal or nearly so.
pub fn any_stress(edit rng: random.Rng) -> Stress {
  a = 200.0 * rng.normal()
  b = 200.0 * rng.normal()
  c = 200.0 * rng.normal()
  tiny = 10.0.powi(-rng.below(17))
  stress = match rng.below(7) {
    0 => along_axes(a, 0.0, 0.0)
    1 => along_axes(a, -a, c * tiny)
    2 => along_axes(a, a + c * tiny, b)
    3 => along_axes(a, a + b * tiny, a + c * tiny)
    4 => along_axes(a, a, a)
    else => along_axes(a, b, c)
  }

  if rng.chance(0.2) { stress } else { rotated(stress, edit rng) }
}

// The stress by pull, by shear and by distortion.
pub fn theory_stresses(stress: Stress) -> List<F64> {
  p = principal_stresses(stress)
  [max(p[0].abs(), p[2].abs()), p[2] - p[0], von_mises(p)]
}

pub fn whole_stress(fixed: Stress, ordinary: Stress, load: F64) -> Stress {
  Stress {
    xx: fixed.xx + load * ordinary.xx,
    yy: fixed.yy + load * ordinary.yy,
    zz: fixed.zz + load * ordinary.zz,
    xy: fixed.xy + load * ordinary.xy,
    yz: fixed.yz + load * ordinary.yz,
    zx: fixed.zx + load * ordinary.zx,
  }
}
