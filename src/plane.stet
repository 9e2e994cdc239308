// Places each point on the plane of stresses, by its greatest and least stress over its strength.
import ./grid { Cells, Frame }
import ./stress { Invariants, Solved, batch_size }
import ./summary { Shades }
import ./yielding { Findings, Load }

// The plane of stresses runs this many strengths from its center, each way.
pub const reach = 2.0

pub const plane_side = 180
const plane_scale = Frame { left: -reach, right: reach, bottom: -reach, top: reach }.scale()

// The shades of the plane of stresses, by rows from the top, and one more cell that isn't shown.
pub type Plane { pub readonly shades: List<u8> }
  claim @shades.size == plane_side * plane_side + 1

pub fn Plane.new() -> Plane {
  Plane { shades: List.filled(plane_side * plane_side + 1, grid.blank) }
}

// Where `factor` times a principal stress goes on its axis. With no strength, it's at the edge
// unless it's printed as 0, which depends on the `other` one.
inline fn on_axis(principal: F64, other: F64, strength: F64, factor: F64) -> F64 {
  printed = yielding.without_noise(principal, other)
  if_no_strength = if printed == 0.0 { 0.0 } else { reach.copysign(principal) }
  if strength == 0.0 { if_no_strength } else { principal / strength * factor }
}

// The lane's whole stress is `factor` times the one that was `found`.
inline fn plane_cell(findings: Findings, lane: Size, found: Invariants, factor: F64) -> u32 {
  require lane < batch_size

  // Just the points with a known strength are in a cell that's shown.
  claim (result < plane_side * plane_side) == findings.is_known(lane)

  shrinking = F64(plane_side) / F64(grid.fine)
  (greatest, least) = (found.greatest, found.least)
  strength = findings.strength[lane]
  column = (plane_scale.column(on_axis(greatest, least, strength, factor)) * shrinking).floor()
  row = (plane_scale.row(on_axis(least, greatest, strength, factor)) * shrinking).floor()
  is_shown = findings.is_known(lane)
  grid.cell_index(
    if is_shown { row * F64(plane_side) + column } else { F64(plane_side * plane_side) }
  )
}

// The cell of a lane's whole stress at this load.
spec fn cell_at(findings: Findings, lane: Size, load: Load, has_fixed: Bool) -> u32 {
  require lane < batch_size

  (found, factor) = if has_fixed {
    findings.points.get(lane).whole_stress_at(load)
  } else {
    (findings.solved.get(lane), load)
  }

  plane_cell(findings, lane, found, factor)
}

simd fn locate_stresses(findings: Findings, load: Load, edit cells: Cells) {
  claim every k in 0..batch_size { cells[k] == cell_at(findings, k, load, false) }

  for k in 0..batch_size {
    cells[k] = plane_cell(findings, k, findings.solved.get(k), load)
  }
}

simd fn locate_on_fixed(findings: Findings, load: Load, edit cells: Cells) {
  claim every k in 0..batch_size { cells[k] == cell_at(findings, k, load, true) }

  var solved = Solved {}, factors = stress.zeros
  findings.points.solve_whole_stress_at(load, edit solved, edit factors)
  for k in 0..batch_size {
    cells[k] = plane_cell(findings, k, solved.get(k), factors[k])
  }
}

// Plots each point by its stresses in place of its position.
pub fn Plane.add(edit self, findings: Findings, verdicts: Shades, load: Load, has_fixed: Bool) {
  claim every i, shade in @shades { shade >= (old @shades)[i] }

  // Only an unknown point is left out, so every failed one is in a cell that's shown.
  claim every k in 0..batch_size {
    cell = cell_at(findings, k, load, has_fixed)
    cell < @shades.size
      and @shades[cell] >= verdicts[k]
      and (cell < plane_side * plane_side) == findings.is_known(k)
  }

  var cells: Cells = [0; batch_size]
  if has_fixed {
    locate_on_fixed(findings, load, edit cells)
  } else {
    locate_stresses(findings, load, edit cells)
  }

  grid.raise_shades(edit @shades, cells, verdicts)
}

pub fn Plane.merge(edit self, other: Plane) {
  claim every i, shade in @shades { shade == max((old @shades)[i], other.shades[i]) }

  grid.merge_shades(edit @shades, other.shades)
}
