// A part to try the command on: a thick plate with a round hole, pulled along x, squeezed along y,
// and heated at one corner. Its stresses are Kirsch's solution in plane strain, in MPa, and lengths
// are in units of the hole's radius.
import ./stress { Stress }
import ./yielding { Point }

const half_length = 4.0
const half_width = 2.5
const pull_along_x = 125.0
const pull_along_y = -25.0
const poisson_ratio = 0.3

pub const header = "x,y,sxx,syy,szz,sxy,syz,szx,temperature\n"

fn stress_at(x: F64, y: F64) -> Stress {
  q = 1.0 / (x * x + y * y)
  cos2 = (x * x - y * y) * q
  sin2 = 2.0 * x * y * q
  even = (pull_along_x + pull_along_y) / 2.0
  uneven = (pull_along_x - pull_along_y) / 2.0
  radial = even * (1.0 - q) + uneven * (1.0 - 4.0 * q + 3.0 * q * q) * cos2
  hoop = even * (1.0 + q) - uneven * (1.0 + 3.0 * q * q) * cos2
  shear = -uneven * (1.0 + 2.0 * q - 3.0 * q * q) * sin2

  // Turn from polar axes to x and y.
  mean = (radial + hoop) / 2.0
  half_gap = (radial - hoop) / 2.0
  Stress {
    xx: mean + half_gap * cos2 - shear * sin2,
    yy: mean - half_gap * cos2 + shear * sin2,
    zz: poisson_ratio * (radial + hoop),
    xy: half_gap * sin2 + shear * cos2,
    yz: 0.0,
    zx: 0.0,
  }
}

fn temperature_at(x: F64, y: F64) -> F64 {
  from_corner = (x - half_length).hypot(y - half_width)
  20.0 + 540.0 * (-(from_corner / 4.5).powi(2)).exp()
}

// Visits the plate evenly, however many points are taken, by Roberts's R2 sequence.
pub type Plate { across: F64 = 0.5, up: F64 = 0.5 }

pub fn Plate.new() -> Plate { Plate {} }

pub fn Plate.next_point(edit self) -> Point {
  loop {
    @across = (@across + 0.7548776662466927).floor_mod(1.0)
    @up = (@up + 0.5698402909980532).floor_mod(1.0)
    x = half_length * (2.0 * @across - 1.0)
    y = half_width * (2.0 * @up - 1.0)
    if x * x + y * y >= 1.0 {
      return Point {
        position: [x, y, 0.0],
        stress: stress_at(x, y),
        temperature: temperature_at(x, y),
      }
    }
  }
}

pub fn line(point: Point) -> Text {
  [x, y, _] = point.position
  s = point.stress
  place = "{x.round_to(5)},{y.round_to(5)}"
  normal = "{s.xx.round_to(4)},{s.yy.round_to(4)},{s.zz.round_to(4)}"
  shear = "{s.xy.round_to(4)},{s.yz.round_to(4)},{s.zx.round_to(4)}"
  "{place},{normal},{shear},{point.temperature.round_to(2)}\n"
}

test "the stress is the load's far from the hole, and three times the pull at its top" {
  far = stress_at(3e6, 4e6)
  expect far.xx.is_near(125.0, 1e-6) and far.yy.is_near(-25.0, 1e-6) and far.xy.abs() < 1e-6
  expect stress_at(0.0, 1.0).xx == 3.0 * 125.0 + 25.0
}

test "nothing pushes on the edge of the hole" (step: u8) {
  (x, y) = (F64(step).cos(), F64(step).sin())
  s = stress_at(x, y)
  expect (s.xx * x + s.xy * y).hypot(s.xy * x + s.yy * y) < 1e-10
}
