// What each map in the picture shows: its cells, and what their shades mean.
import ./grid { Grid, Merging, band_shade }
import ./maps { View }
import ./plane { Plane, plane_side, reach }
import ./report
import ./scan { Part }
import ./stress { batch_size, larger, smaller }
import ./summary { Verdict }
import ./yielding { Finding, Findings, Load, Theory }

pub data Entry { color: Text, label: Text }

// A line over a map. Its corners are in shares of the map's width, from the top left.
pub data Line { corners: List<(F64, F64)>, dashes: Text, key: Entry }

// The legend explains each shade from 1 up, in the order that they're to be listed.
pub data Panel {
  title: Text,
  caption: Text,
  cells: Grid,
  legend: Map<Int, Entry>,
  lines: List<Line> = [],
  footnotes: List<Text> = [],
}

const unknown_color = "#8c8c8c"

table verdict_color(verdict: Verdict) -> Str {
  :all_safe             => "#dde6e3"
  :unknown              => unknown_color
  :all_fail             => "#67001f"
  :distortion_only      => "#009e73"
  :pull_and_distortion  => "#f0e442"
  :shear_and_distortion => "#0072b2"
  :pull_and_shear       => "#cc79a7"
  :shear_only           => "#56b4e9"
  :pull_only            => "#e69f00"
}

fn verdict_legend() -> Map<Int, Entry> {
  Map.of(summary.legend_order, verdict => {
    (Int(verdict.shade()), Entry { color: verdict_color(verdict), label: verdict.label })
  })
}

fn verdicts(view: View) -> Panel {
  Panel {
    title: "Where the theories disagree",
    caption: "Which of them say that the metal fails at this load",
    cells: view.layout.shades(view.layout.side),
    legend: verdict_legend(),
  }
}

// A cell shows the last of these that any of its points has.
table MarginBand | color: Str    | label: Str {
  ample          | "#e3eef5"     | "safe, by more than 100%"
  wide           | "#b5d5e8"     | "safe, by 50% to 100%"
  fair           | "#74b0d4"     | "safe, by 15% to 50%"
  thin           | "#2f79b5"     | "safe, by up to 15%"
  unknown        | unknown_color | "unknown: too hot"
  over           | "#f4a582"     | "failed, with a margin down to -10%"
  well_over      | "#d6604d"     | "failed, with a margin from -10% to -25%"
  far_over       | "#67001f"     | "failed, with a margin of -25% or less"
}

// The band of a point that's known, as the legend words it.
spec fn band_of(yield_load: F64, load: Load) -> MarginBand {
  margin = yield_load / load - 1.0
  if load < yield_load {
    if margin > 1.0 {
      :ample
    } else if margin > 0.5 {
      :wide
    } else if margin > 0.15 {
      :fair
    } else {
      :thin
    }
  } else {
    if margin >= -0.1 { :over } else if margin >= -0.25 { :well_over } else { :far_over }
  }
}

// A point's shade on the map of one theory's margins.
pub spec fn margin_shade(finding: Finding, theory: Theory, load: Load) -> Int {
  claim 1 <= result <= MarginBand.all.size
  claim (result <= Int(MarginBand.unknown)) == (finding.status(theory, load) is :safe)
  claim (result > Int(MarginBand.unknown) + 1) == (finding.status(theory, load) is :failed)

  1 + Int(
    if finding.capacity is some(known) {
      band_of(known.yield_load(theory), load)
    } else {
      MarginBand.unknown
    }
  )
}

// So a cell's highest shade is that of its least margin.
pub proof fn less_margin_is_worse(sooner: F64, later: F64, load: Load) {
  require sooner <= later

  claim Int(band_of(sooner, load)) >= Int(band_of(later, load))

  prove sooner / load <= later / load
}

// Returns a word with one bit set, whose place is that of the band, counting from `first`.
inline fn margin_bit(is_known: Bool, yield_load: F64, load: Load, first: u64) -> u64 {
  require first == 1 or first == 1 << 8 or first == 1 << 16

  claim (result < first << Int(MarginBand.unknown)) == (is_known and load < yield_load)
  claim (result > first << Int(MarginBand.unknown)) == (is_known and not (load < yield_load))
  claim result
    == first << Int(if is_known { band_of(yield_load, load) } else { MarginBand.unknown })

  margin = yielding.margin(yield_load, load)
  var if_safe = first <<% Int(MarginBand.thin), if_failed = first <<% Int(MarginBand.far_over)
  if_safe = if margin > 0.15 { first <<% Int(MarginBand.fair) } else { if_safe }
  if_safe = if margin > 0.5 { first <<% Int(MarginBand.wide) } else { if_safe }
  if_safe = if margin > 1.0 { first <<% Int(MarginBand.ample) } else { if_safe }
  if_failed = if margin >= -0.25 { first <<% Int(MarginBand.well_over) } else { if_failed }
  if_failed = if margin >= -0.1 { first <<% Int(MarginBand.over) } else { if_failed }
  if_known = if load < yield_load { if_safe } else { if_failed }
  if is_known { if_known } else { first <<% Int(MarginBand.unknown) }
}

fn margins(result: report.Result, take cells: Grid) -> Panel {
  Panel {
    title: "Margin by {report.title(result.theory)}",
    caption: "First damage at load: {report.first_load(result.damage)}",
    cells,
    legend: Map.of(
      MarginBand.all,
      band => (Int(band) + 1, Entry { color: band.color, label: band.label }),
    ),
  }
}

table GapBand | color: Str    | label: Str {
  tiny        | "#f3eff8"     | "within 2% of each other"
  small       | "#d4cce8"     | "2% to 10% apart"
  medium      | "#a99bd0"     | "10% to 20% apart"
  large       | "#7a5bb0"     | "20% to 50% apart"
  huge        | "#3f007d"     | "more than 50% apart"
  unknown     | unknown_color | "unknown: too hot"
}

inline fn gap_bit(is_known: Bool, a: F64, b: F64, c: F64, first: u64) -> u64 {
  require first == 1 << 24

  claim result & 0xff_ffff == 0
  claim band_shade(u32.wrap(result), 3) > 0
  claim (band_shade(u32.wrap(result), 3) > Int(GapBand.unknown)) == not is_known

  (low, high) = (smaller(a, smaller(b, c)), larger(a, larger(b, c)))
  var bit = first <<% Int(GapBand.huge)
  bit = if high <= 1.5 * low { first <<% Int(GapBand.large) } else { bit }
  bit = if high <= 1.2 * low { first <<% Int(GapBand.medium) } else { bit }
  bit = if high <= 1.1 * low { first <<% Int(GapBand.small) } else { bit }
  bit = if high <= 1.02 * low { first <<% Int(GapBand.tiny) } else { bit }
  if is_known { bit } else { first <<% Int(GapBand.unknown) }
}

// Gives each lane a byte for each theory's margin and one for the gap, with a bit for its band.
pub simd fn find_bands(findings: Findings, load: Load, edit bands: [u32; batch_size]) {
  proved require findings.has_loads()
  claim every k, finding in findings.list() {
    every theory: Theory {
      band_shade(bands[k], Int(theory)) == margin_shade(finding, theory, load)
    }
  }

  // On the map of gaps, an unknown point is above all others.
  claim every k, finding in findings.list() {
    band_shade(bands[k], 3) > 0
      and (band_shade(bands[k], 3) > Int(GapBand.unknown)) == (finding.capacity is none)
  }

  claim every k in findings.points.count..batch_size { bands[k] == 0 }

  var bits = [u64(0); batch_size]
  for k in 0..batch_size {
    loads = findings.yield_loads
    bits[k] = gap_bit(findings.is_known(k), loads[0][k], loads[1][k], loads[2][k], 1 << 24)
  }

  spec gap_bits = bits
  add_margin_bits(findings, :pull, load, edit bits)
  add_margin_bits(findings, :shear, load, edit bits)
  add_margin_bits(findings, :distortion, load, edit bits)
  for k in 0..batch_size { bands[k] = u32.wrap(bits[k]) }
  prove every k in 0..batch_size {
    band_shade(bands[k], 3) == band_shade(u32.wrap(gap_bits[k]), 3) and every theory: Theory {
      band_shade(bands[k], Int(theory)) == 1 + Int(band_in(findings, k, theory, load))
    }
  } by {
    bytes_stay_apart(
      gap_bits[k],
      band_in(findings, k, :pull, load),
      band_in(findings, k, :shear, load),
      band_in(findings, k, :distortion, load),
    )
  }

  bands[findings.points.count..].fill(0)
}

spec fn band_in(findings: Findings, lane: Size, theory: Theory, load: Load) -> MarginBand {
  opaque

  require lane < batch_size

  if findings.is_known(lane) {
    band_of(findings.yield_loads[Int(theory)][lane], load)
  } else {
    :unknown
  }
}

spec fn bit_of(band: MarginBand, theory: Theory) -> u64 {
  (u64(1) <<% (8 * Int(theory))) <<% Int(band)
}

inline fn add_margin_bits(
  findings: Findings,
  theory: Theory,
  load: Load,
  edit bits: [u64; batch_size],
) {
  claim every k in 0..batch_size {
    bits[k] == (old bits)[k] | bit_of(band_in(findings, k, theory, load), theory)
  }

  (loads, first) = (findings.yield_loads[Int(theory)], u64(1) << (8 * Int(theory)))
  for k in 0..batch_size {
    bits[k] |= margin_bit(findings.is_known(k), loads[k], load, first)
  }
}

proof fn bytes_stay_apart(gap: u64, pull: MarginBand, shear: MarginBand, distortion: MarginBand) {
  require gap & 0xff_ffff == 0

  bands =
    u32.wrap(gap | bit_of(pull, :pull) | bit_of(shear, :shear) | bit_of(distortion, :distortion))
  claim band_shade(bands, 0) == 1 + Int(pull)
  claim band_shade(bands, 1) == 1 + Int(shear)
  claim band_shade(bands, 2) == 1 + Int(distortion)
  claim band_shade(bands, 3) == band_shade(u32.wrap(gap), 3)
}

fn gaps(take cells: Grid) -> Panel {
  Panel {
    title: "How far apart they are",
    caption: "Their highest and lowest loads for each point",
    cells,
    legend: Map.of(
      GapBand.all,
      band => (Int(band) + 1, Entry { color: band.color, label: band.label }),
    ),
  }
}

fn line(corners: [(F64, F64)], color: Str, dashes: Str, label: Str) -> Line {
  Line {
    corners: corners.map(((x, y)) => (0.5 + 0.5 * x / reach, 0.5 - 0.5 * y / reach)),
    dashes,
    key: Entry { color, label },
  }
}

// The greatest stress is never below the least, so each line stops at the diagonal.
fn limits() -> List<Line> {
  axes = [(-reach, 0.0), (reach, 0.0), (0.0, 0.0), (0.0, reach), (0.0, -reach)]
  widest = 2.0 / 3.0.sqrt()
  [
    line(axes, "#b0b0b0", "none", "axes, from -2 to 2 (points beyond are at the edge)"),
    line(
      [(1.0, 1.0), (1.0, -1.0), (-1.0, -1.0)],
      "#b35900",
      "none",
      "pull fails outside this corner",
    ),
    line(
      [(1.0 - reach, -reach), (reach, reach - 1.0)],
      "#111111",
      "none",
      "shear fails below this line",
    ),
    line(
      [(widest - reach, -reach), (reach, reach - widest)],
      "#111111",
      "5 4",
      "distortion fails by this line at the latest",
    ),
  ]
}

// Shows the points among the theories' limits.
fn stress_plane(plane: Plane, point_count: Size, take footnotes: List<Text>) -> Panel {
  // Each of the plane's cells is drawn, and never behind a lower shade.
  spec size = result.cells.width
  claim every y in 0..plane_side {
    every x in 0..plane_side {
      place = Merging { from: plane_side, to: size, width: size, height: size }.place(x, y)
      place < result.cells.shades.size
        and result.cells.shades[place] >= plane.shades[y * plane_side + x]
    }
  }

  side = if point_count < 5000 { 60 } else { plane_side }
  Panel {
    title: "Why they disagree",
    caption: "Stress over strength: greatest across, least up",
    cells: Merging { from: plane_side, to: side, width: side, height: side }.shades(plane.shades),
    legend: verdict_legend(),
    lines: limits(),
    footnotes,
  }
}

// What the plane doesn't show: the points that are left out, and why failed ones may be inside the
// limits.
fn plane_footnotes(part: Part) -> List<Text> {
  var footnotes = List<Text>()
  unknown = part.tally.count(:unknown)
  if unknown > 0 {
    footnotes.push("left out as too hot: {report.points(unknown)}")
  }

  if report.failed_before_load(part) is some(warning) { footnotes.push(warning) }
  footnotes
}

// Returns a row of panels with each theory's margins, and a row that compares the theories.
pub fn all(part: Part, plane: Plane, results: [report.Result]) -> List<List<Panel>> {
  grids = part.view.layout.bands()
  [
    results.map(result => margins(result, grids[Int(result.theory)])),
    [
      verdicts(part.view),
      gaps(grids[3]),
      stress_plane(plane, part.tally.points, plane_footnotes(part)),
    ],
  ]
}
