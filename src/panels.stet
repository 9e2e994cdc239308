// What each map in the picture shows: its cells, and what their shades mean.
import parallel
import ./grid { Frame, Grid, Layout }
import ./maps { View }
import ./report
import ./summary { Verdict }
import ./yielding { Finding, Load, Theory }

pub data Entry { color: Text, label: Text }

// A line over a map. Its corners are in shares of the map's width, from the top left.
pub data Line { corners: List<(F64, F64)>, dashes: Text, key: Entry }

// The legend's first entry explains shade 1.
pub data Panel {
  title: Text,
  caption: Text,
  cells: Grid,
  legend: List<Entry>,
  lines: List<Line> = [],
}

const unknown_color = "#8c8c8c"

table verdict_color(verdict: Verdict) -> Str {
  :all_safe             => "#dde6e3"
  :unknown              => unknown_color
  :all_fail             => "#67001f"
  :distortion_only      => "#009e73"
  :pull_and_distortion  => "#f0e442"
  :shear_and_distortion => "#0072b2"
  :pull_and_shear       => "#cc79a7"
  :shear_only           => "#56b4e9"
  :pull_only            => "#e69f00"
}

fn verdict_legend() -> List<Entry> {
  Verdict.all.map(verdict => Entry { color: verdict_color(verdict), label: verdict.label })
}

pub fn verdicts(view: View, verdict_shades: [u8]) -> Panel {
  Panel {
    title: "Where the theories disagree",
    caption: "Which of them say that the metal fails at this load",
    cells: view.layout.paint(view.layout.side, verdict_shades),
    legend: verdict_legend(),
  }
}

// A cell shows the last of these that any of its points has.
table MarginBand | color: Str    | label: Str {
  ample          | "#e3eef5"     | "safe, by more than 100%"
  wide           | "#b5d5e8"     | "safe, by 50% to 100%"
  fair           | "#74b0d4"     | "safe, by 15% to 50%"
  thin           | "#2f79b5"     | "safe, by up to 15%"
  unknown        | unknown_color | "unknown: too hot"
  over           | "#f4a582"     | "failed, with a margin down to -10%"
  well_over      | "#d6604d"     | "failed, with a margin from -10% to -25%"
  far_over       | "#67001f"     | "failed, with a margin below -25%"
}

fn margin_band(finding: Finding, theory: Theory, load: Load) -> MarginBand {
  claim (Int(result) < Int(MarginBand.unknown)) == (finding.status(theory, load) is :safe)
  claim (Int(result) > Int(MarginBand.unknown)) == (finding.status(theory, load) is :failed)

  capacity = finding.capacity else return :unknown
  margin = yielding.margin(capacity.yield_load(theory), load)
  if finding.status(theory, load) is :safe {
    if margin > 1.0 {
      :ample
    } else if margin > 0.5 {
      :wide
    } else if margin > 0.15 {
      :fair
    } else {
      :thin
    }
  } else {
    if margin >= -0.1 { :over } else if margin >= -0.25 { :well_over } else { :far_over }
  }
}

pub fn margins(view: View, findings: [Finding], result: report.Result, load: Load) -> Panel {
  shades = parallel.map(findings, finding => u8(Int(margin_band(finding, result.theory, load)) + 1))
  Panel {
    title: "Margin by {report.title(result.theory)}",
    caption: "First damage at load: {report.first_load(result.damage)}",
    cells: view.layout.paint(view.layout.side, shades),
    legend: MarginBand.all.map(band => Entry { color: band.color, label: band.label }),
  }
}

table GapBand | color: Str    | label: Str {
  tiny        | "#f3eff8"     | "within 2% of each other"
  small       | "#d4cce8"     | "2% to 10% apart"
  medium      | "#a99bd0"     | "10% to 20% apart"
  large       | "#7a5bb0"     | "20% to 50% apart"
  huge        | "#3f007d"     | "more than 50% apart"
  unknown     | unknown_color | "unknown: too hot"
}

fn gap_band(finding: Finding) -> GapBand {
  capacity = finding.capacity else return :unknown
  [a, b, c] = capacity.yield_loads
  (low, high) = (min(a, min(b, c)), max(a, max(b, c)))
  if high <= 1.02 * low { return :tiny }
  if high <= 1.1 * low { return :small }
  if high <= 1.2 * low { return :medium }
  if high <= 1.5 * low { :large } else { :huge }
}

pub fn gaps(view: View, findings: [Finding]) -> Panel {
  shades = parallel.map(findings, finding => u8(Int(gap_band(finding)) + 1))
  Panel {
    title: "How far apart they are",
    caption: "Their highest and lowest loads for each point",
    cells: view.layout.paint(view.layout.side, shades),
    legend: GapBand.all.map(band => Entry { color: band.color, label: band.label }),
  }
}

// The plane of stresses runs this many strengths from its center, each way.
const reach = 2.0

fn line(corners: [(F64, F64)], color: Str, dashes: Str, label: Str) -> Line {
  Line {
    corners: corners.map(((x, y)) => (0.5 + 0.5 * x / reach, 0.5 - 0.5 * y / reach)),
    dashes,
    key: Entry { color, label },
  }
}

// The greatest stress is never below the least, so each line stops at the diagonal.
fn limits() -> List<Line> {
  axes = [(-reach, 0.0), (reach, 0.0), (0.0, 0.0), (0.0, reach), (0.0, -reach)]
  widest = 2.0 / 3.0.sqrt()
  [
    line(axes, "#b0b0b0", "none", "axes, from -2 to 2 (points beyond are at the edge)"),
    line(
      [(1.0, 1.0), (1.0, -1.0), (-1.0, -1.0)],
      "#b35900",
      "none",
      "pull fails outside this corner",
    ),
    line(
      [(1.0 - reach, -reach), (reach, reach - 1.0)],
      "#111111",
      "none",
      "shear fails below this line",
    ),
    line(
      [(widest - reach, -reach), (reach, reach - widest)],
      "#111111",
      "5 4",
      "distortion fails by this line at the latest",
    ),
  ]
}

// Plots each point by its stresses in place of its position, among the theories' limits.
pub fn stress_plane(findings: [Finding], verdict_shades: [u8], load: Load) -> Panel {
  // A point whose strength is unknown or 0 has no place here, so it gets the empty shade.
  shades = parallel.filled_by(findings.size, i => {
    if strength_shares(findings[i], load) is none { u8(0) } else { verdict_shades[i] }
  })

  side = if findings.size < 5000 { 60 } else { 180 }
  frame = Frame { left: -reach, right: reach, bottom: -reach, top: reach }
  layout =
    Layout(frame, findings.size, side, i => strength_shares(findings[i], load) else (0.0, 0.0))
  Panel {
    title: "Why they disagree",
    caption: "Stress over strength: greatest across, least up",
    cells: layout.paint(side, shades),
    legend: verdict_legend(),
    lines: limits(),
  }
}

fn strength_shares(finding: Finding, load: Load) -> (F64, F64)? {
  strength = try finding.capacity?.strength
  if strength == 0.0 { return none }
  (finding.greatest / strength * load, finding.least / strength * load)
}
