// What each map in the picture shows: its cells, and what their shades mean.
import ./bands { GapBand, MarginBand, gap_byte }
import ./grid { Grid, Merging }
import ./maps { View }
import ./plane { Plane, plane_side, reach }
import ./report
import ./scan { Part }
import ./summary { Verdict }

pub data Entry { color: Text, label: Text }

// A line over a map. Its corners are in shares of the map's width, from the top left.
pub data Line { corners: List<(F64, F64)>, dashes: Text, key: Entry }

// The legend explains each shade but `blank`, in the order that they're to be listed.
pub data Panel {
  title: Text,
  caption: Text,
  cells: Grid,
  legend: Map<u8, Entry>,
  lines: List<Line> = [],
  footnotes: List<Text> = [],
}

fn legend<T>(listed: [T], shade: fn(T) -> u8, entry: fn(T) -> Entry) -> Map<u8, Entry> {
  Map.of(listed, each => (shade(each), entry(each)))
}

const unknown_color = "#8c8c8c"

table verdict_color(verdict: Verdict) -> Str {
  :all_safe             => "#dde6e3"
  :unknown              => unknown_color
  :all_fail             => "#67001f"
  :distortion_only      => "#009e73"
  :pull_and_distortion  => "#f0e442"
  :shear_and_distortion => "#0072b2"
  :pull_and_shear       => "#cc79a7"
  :shear_only           => "#56b4e9"
  :pull_only            => "#e69f00"
}

fn verdict_legend() -> Map<u8, Entry> {
  legend(summary.legend_order, Verdict.shade, verdict => {
    Entry { color: verdict_color(verdict), label: verdict.label }
  })
}

fn verdicts(view: View) -> Panel {
  Panel {
    title: "Where the theories disagree",
    caption: "Which of them say that the metal fails at this load",
    cells: view.layout.shades(view.layout.side),
    legend: verdict_legend(),
  }
}

const too_hot = Entry { color: unknown_color, label: "unknown: too hot" }

table margin_entry(band: MarginBand) -> Entry {
  :ample     => Entry { color: "#e3eef5", label: "safe, by more than 100%" }
  :wide      => Entry { color: "#b5d5e8", label: "safe, by 50% to 100%" }
  :fair      => Entry { color: "#74b0d4", label: "safe, by 15% to 50%" }
  :thin      => Entry { color: "#2f79b5", label: "safe, by up to 15%" }
  :unknown   => too_hot
  :over      => Entry { color: "#f4a582", label: "failed, with a margin down to -10%" }
  :well_over => Entry { color: "#d6604d", label: "failed, with a margin from -10% to -25%" }
  :far_over  => Entry { color: "#67001f", label: "failed, with a margin of -25% or less" }
}

fn margins(result: report.Result, take cells: Grid) -> Panel {
  Panel {
    title: "Margin by {report.title(result.theory)}",
    caption: "First damage at load: {report.first_load(result.damage)}",
    cells,
    legend: legend(MarginBand.all, MarginBand.shade, margin_entry),
  }
}

table gap_entry(band: GapBand) -> Entry {
  :tiny    => Entry { color: "#f3eff8", label: "within 2% of each other" }
  :small   => Entry { color: "#d4cce8", label: "2% to 10% apart" }
  :medium  => Entry { color: "#a99bd0", label: "10% to 20% apart" }
  :large   => Entry { color: "#7a5bb0", label: "20% to 50% apart" }
  :huge    => Entry { color: "#3f007d", label: "more than 50% apart" }
  :unknown => too_hot
}

fn gaps(take cells: Grid) -> Panel {
  Panel {
    title: "How far apart they are",
    caption: "Their highest and lowest loads for each point",
    cells,
    legend: legend(GapBand.all, GapBand.shade, gap_entry),
  }
}

fn line(corners: [(F64, F64)], color: Str, dashes: Str, label: Str) -> Line {
  Line {
    corners: corners.map(((x, y)) => (0.5 + 0.5 * x / reach, 0.5 - 0.5 * y / reach)),
    dashes,
    key: Entry { color, label },
  }
}

// The greatest stress is never below the least, so each line stops at the diagonal.
fn limits() -> List<Line> {
  axes = [(-reach, 0.0), (reach, 0.0), (0.0, 0.0), (0.0, reach), (0.0, -reach)]
  widest = 2.0 / 3.0.sqrt()
  [
    line(axes, "#b0b0b0", "none", "axes, from -2 to 2 (points beyond are at the edge)"),
    line(
      [(1.0, 1.0), (1.0, -1.0), (-1.0, -1.0)],
      "#b35900",
      "none",
      "pull fails outside this corner",
    ),
    line(
      [(1.0 - reach, -reach), (reach, reach - 1.0)],
      "#111111",
      "none",
      "shear fails below this line",
    ),
    line(
      [(widest - reach, -reach), (reach, reach - widest)],
      "#111111",
      "5 4",
      "distortion fails by this line at the latest",
    ),
  ]
}

// Shows the points among the theories' limits.
fn stress_plane(plane: Plane, point_count: Size, take footnotes: List<Text>) -> Panel {
  // Each of the plane's cells is drawn, and never behind a lower shade.
  spec size = result.cells.width
  claim every y in 0..plane_side {
    every x in 0..plane_side {
      place = Merging { from: plane_side, to: size, width: size, height: size }.place(x, y)
      place < result.cells.shades.size
        and result.cells.shades[place] >= plane.shades[y * plane_side + x]
    }
  }

  side = if point_count < 5000 { 60 } else { plane_side }
  Panel {
    title: "Why they disagree",
    caption: "Stress over strength: greatest across, least up",
    cells: Merging { from: plane_side, to: side, width: side, height: side }.shades(plane.shades),
    legend: verdict_legend(),
    lines: limits(),
    footnotes,
  }
}

// What the plane doesn't show: the points that are left out, and why failed ones may be inside the
// limits.
fn plane_footnotes(part: Part) -> List<Text> {
  var footnotes = List<Text>()
  unknown = part.tally.count(:unknown)
  if unknown > 0 {
    footnotes.push("left out as too hot: {report.points(unknown)}")
  }

  footnotes + report.fixed_stress_warnings(part)
}

// Returns a row of panels with each theory's margins, and a row that compares the theories.
pub fn all(part: Part, plane: Plane, results: [report.Result]) -> List<List<Panel>> {
  grids = part.view.layout.bands()
  [
    results.map(result => margins(result, grids[Int(result.theory)])),
    [
      verdicts(part.view),
      gaps(grids[gap_byte]),
      stress_plane(plane, part.tally.points, plane_footnotes(part)),
    ],
  ]
}
