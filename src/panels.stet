// What each map in the picture shows: its cells, and what their shades mean.
import ./grid { Cells, Frame, Grid, Merging }
import ./maps { View }
import ./report
import ./stress { batch_size, larger, smaller }
import ./summary { Shades, Verdict }
import ./yielding { Findings, Load, Theory }

pub data Entry { color: Text, label: Text }

// A line over a map. Its corners are in shares of the map's width, from the top left.
pub data Line { corners: List<(F64, F64)>, dashes: Text, key: Entry }

// The legend's first entry explains shade 1.
pub data Panel {
  title: Text,
  caption: Text,
  cells: Grid,
  legend: List<Entry>,
  lines: List<Line> = [],
}

const unknown_color = "#8c8c8c"

table verdict_color(verdict: Verdict) -> Str {
  :all_safe             => "#dde6e3"
  :unknown              => unknown_color
  :all_fail             => "#67001f"
  :distortion_only      => "#009e73"
  :pull_and_distortion  => "#f0e442"
  :shear_and_distortion => "#0072b2"
  :pull_and_shear       => "#cc79a7"
  :shear_only           => "#56b4e9"
  :pull_only            => "#e69f00"
}

fn verdict_legend() -> List<Entry> {
  Verdict.all.map(verdict => Entry { color: verdict_color(verdict), label: verdict.label })
}

fn verdicts(view: View) -> Panel {
  Panel {
    title: "Where the theories disagree",
    caption: "Which of them say that the metal fails at this load",
    cells: view.layout.shades(view.layout.side),
    legend: verdict_legend(),
  }
}

// A cell shows the last of these that any of its points has.
table MarginBand | color: Str    | label: Str {
  ample          | "#e3eef5"     | "safe, by more than 100%"
  wide           | "#b5d5e8"     | "safe, by 50% to 100%"
  fair           | "#74b0d4"     | "safe, by 15% to 50%"
  thin           | "#2f79b5"     | "safe, by up to 15%"
  unknown        | unknown_color | "unknown: too hot"
  over           | "#f4a582"     | "failed, with a margin down to -10%"
  well_over      | "#d6604d"     | "failed, with a margin from -10% to -25%"
  far_over       | "#67001f"     | "failed, with a margin below -25%"
}

// Returns a word with one bit set, whose place is that of the band, counting from `first`.
inline fn margin_bit(is_known: Bool, yield_load: F64, load: Load, first: u64) -> u64 {
  require first == 1 or first == 1 << 8 or first == 1 << 16

  claim (result < first << Int(MarginBand.unknown)) == (is_known and load < yield_load)
  claim (result > first << Int(MarginBand.unknown)) == (is_known and not (load < yield_load))

  margin = yielding.margin(yield_load, load)
  var if_safe = first <<% Int(MarginBand.thin), if_failed = first <<% Int(MarginBand.far_over)
  if_safe = if margin > 0.15 { first <<% Int(MarginBand.fair) } else { if_safe }
  if_safe = if margin > 0.5 { first <<% Int(MarginBand.wide) } else { if_safe }
  if_safe = if margin > 1.0 { first <<% Int(MarginBand.ample) } else { if_safe }
  if_failed = if margin >= -0.25 { first <<% Int(MarginBand.well_over) } else { if_failed }
  if_failed = if margin >= -0.1 { first <<% Int(MarginBand.over) } else { if_failed }
  if_known = if load < yield_load { if_safe } else { if_failed }
  if is_known { if_known } else { first <<% Int(MarginBand.unknown) }
}

fn margins(result: report.Result, take cells: Grid) -> Panel {
  Panel {
    title: "Margin by {report.title(result.theory)}",
    caption: "First damage at load: {report.first_load(result.damage)}",
    cells,
    legend: MarginBand.all.map(band => Entry { color: band.color, label: band.label }),
  }
}

table GapBand | color: Str    | label: Str {
  tiny        | "#f3eff8"     | "within 2% of each other"
  small       | "#d4cce8"     | "2% to 10% apart"
  medium      | "#a99bd0"     | "10% to 20% apart"
  large       | "#7a5bb0"     | "20% to 50% apart"
  huge        | "#3f007d"     | "more than 50% apart"
  unknown     | unknown_color | "unknown: too hot"
}

inline fn gap_bit(is_known: Bool, a: F64, b: F64, c: F64, first: u64) -> u64 {
  (low, high) = (smaller(a, smaller(b, c)), larger(a, larger(b, c)))
  var bit = first <<% Int(GapBand.huge)
  bit = if high <= 1.5 * low { first <<% Int(GapBand.large) } else { bit }
  bit = if high <= 1.2 * low { first <<% Int(GapBand.medium) } else { bit }
  bit = if high <= 1.1 * low { first <<% Int(GapBand.small) } else { bit }
  bit = if high <= 1.02 * low { first <<% Int(GapBand.tiny) } else { bit }
  if is_known { bit } else { first <<% Int(GapBand.unknown) }
}

// Gives each lane a byte for each theory's margin and one for the gap, with a bit for its band.
pub simd fn find_bands(findings: Findings, load: Load, edit bands: [u32; batch_size]) {
  var bits = [u64(0); batch_size]
  for k in 0..batch_size {
    loads = findings.yield_loads
    bits[k] = gap_bit(findings.is_known(k), loads[0][k], loads[1][k], loads[2][k], 1 << 24)
  }

  for theory in Theory.all {
    (loads, first) = (findings.yield_loads[Int(theory)], u64(1) << (8 * Int(theory)))
    for k in 0..batch_size {
      bits[k] |= margin_bit(findings.is_known(k), loads[k], load, first)
    }
  }

  for k in 0..batch_size { bands[k] = u32.wrap(bits[k]) }
  bands[findings.points.count..].fill(0)
}

fn gaps(take cells: Grid) -> Panel {
  Panel {
    title: "How far apart they are",
    caption: "Their highest and lowest loads for each point",
    cells,
    legend: GapBand.all.map(band => Entry { color: band.color, label: band.label }),
  }
}

// The plane of stresses runs this many strengths from its center, each way.
const reach = 2.0

fn line(corners: [(F64, F64)], color: Str, dashes: Str, label: Str) -> Line {
  Line {
    corners: corners.map(((x, y)) => (0.5 + 0.5 * x / reach, 0.5 - 0.5 * y / reach)),
    dashes,
    key: Entry { color, label },
  }
}

// The greatest stress is never below the least, so each line stops at the diagonal.
fn limits() -> List<Line> {
  axes = [(-reach, 0.0), (reach, 0.0), (0.0, 0.0), (0.0, reach), (0.0, -reach)]
  widest = 2.0 / 3.0.sqrt()
  [
    line(axes, "#b0b0b0", "none", "axes, from -2 to 2 (points beyond are at the edge)"),
    line(
      [(1.0, 1.0), (1.0, -1.0), (-1.0, -1.0)],
      "#b35900",
      "none",
      "pull fails outside this corner",
    ),
    line(
      [(1.0 - reach, -reach), (reach, reach - 1.0)],
      "#111111",
      "none",
      "shear fails below this line",
    ),
    line(
      [(widest - reach, -reach), (reach, reach - widest)],
      "#111111",
      "5 4",
      "distortion fails by this line at the latest",
    ),
  ]
}

const plane_side = 180

// The shades of the plane of stresses, by rows from the top, and one more cell that isn't shown.
pub type Plane { shades: List<u8> }

pub fn Plane.new() -> Plane {
  Plane { shades: List.filled(plane_side * plane_side + 1, 0) }
}

simd fn locate_stresses(findings: Findings, load: Load, edit cells: Cells) {
  scale = Frame { left: -reach, right: reach, bottom: -reach, top: reach }.scale()
  shrinking = F64(plane_side) / F64(grid.fine)
  for k in 0..batch_size {
    strength = findings.strength[k]
    column = (scale.column(findings.solved.greatest[k] / strength * load) * shrinking).floor()
    row = (scale.row(findings.solved.least[k] / strength * load) * shrinking).floor()

    // A point whose strength is unknown or 0 has no place here.
    is_shown = findings.is_known(k) & (strength != 0.0)
    cells[k] = grid.cell_index(
      if is_shown { row * F64(plane_side) + column } else { F64(plane_side * plane_side) }
    )
  }
}

// Plots each point by its stresses in place of its position.
pub fn Plane.add(edit self, findings: Findings, verdicts: Shades, load: Load) {
  var cells: Cells = [0; batch_size]
  locate_stresses(findings, load, edit cells)
  grid.raise_shades(edit @shades, cells, verdicts)
}

pub fn Plane.merge(edit self, other: Plane) { grid.merge_shades(edit @shades, other.shades) }

// Shows the points among the theories' limits.
fn stress_plane(plane: Plane, point_count: Size) -> Panel {
  side = if point_count < 5000 { 60 } else { plane_side }
  Panel {
    title: "Why they disagree",
    caption: "Stress over strength: greatest across, least up",
    cells: Merging { from: plane_side, to: side, width: side, height: side }.shades(plane.shades),
    legend: verdict_legend(),
    lines: limits(),
  }
}

// Returns a row of panels with each theory's margins, and a row that compares the theories.
pub fn all(
  view: View,
  plane: Plane,
  results: [report.Result],
  point_count: Size,
) -> List<List<Panel>> {
  grids = view.layout.bands()
  [
    results.map(result => margins(result, grids[Int(result.theory)])),
    [verdicts(view), gaps(grids[3]), stress_plane(plane, point_count)],
  ]
}
