// Reads back the picture that a run has saved with `--map m.svg`.
import ./tool { saved_file }

pub const safe_color = "#dde6e3"
pub const shear_only_color = "#56b4e9"
pub const failed_color = "#67001f"

pub fn saved_picture() -> Text { saved_file("m.svg") }

// The lines of text above the panels, each with the height of its baseline.
pub fn saved_top_lines() -> List<(Int, Text)> {
  saved_picture().cut_text("<g ").0.lines().filter_map(line => {
    (tag, rest) = (try line.strip_prefix("<text ")).cut('>')
    y = tag.split('\'').get(3)?.to_int() else panic("it has a place")
    words = rest?.strip_suffix("</text>") else panic("it has an end")
    (y, words.replace("&#39;", "'"))
  })
}

pub fn saved_verdict_map() -> Text {
  rest =
    saved_picture().cut_text("Where the theories disagree").1 else panic("it has a map of verdicts")
  rest.cut_text("How far apart they are").0
}

// The last panel of the picture.
pub fn saved_plot() -> Text {
  saved_picture().cut_text("Why they disagree").1 else panic("it has a plot of stresses")
}

// Returns the color of each cell that's filled, by its column and its row.
pub fn plotted_cells(plot: Str) -> Map<(Int, Int), Text> {
  var cells = Map<(Int, Int), Text>()
  for line in plot.lines().filter(each_line => each_line.contains("z' fill=")) {
    [.., path, _, color, _] = line.split('\'').list() else panic("it's a path")
    for run in path.trim_suffix("z").split('z') {
      [x, y, width, ..] = run.split_in(ascii_set("M hv")).filter_map(part => part.to_int())
        else panic("it's a run of cells")
      for column in x..x + width { cells[(column, y)] = color }
    }
  }

  cells
}
