// Draws rows of panels as one SVG image.
import markup
import unicode
import ./grid { Grid, blank }
import ./panels { Entry, Line, Panel }
import ./report
import ./scan { Part }
import ./strength_data { StrengthData }
import ./yielding { Load }

// These are in pixels.
const map_size = 360
const gutter = 40
const title_height = 48
const line_height = 18
const legend_indent = 26

// Below the heading come the caption and each warning, with this gap above and below them.
const heading_baseline = 36
const heading_gap = 22

// A panel's title and caption are above its map, and its legend is below.
const caption_baseline = -10
const legend_gap = 6

const heading_font = 20
const title_font = 15
const text_font = 12

// A generous estimate, since the viewer chooses the font.
fn text_width(text: Str, font_size: Int) -> Int {
  (3 * font_size * unicode.display_width(text)).ceil_div(5)
}

// Returns a path for each shade up to `highest`, in units of cells. It's empty if no cell has that
// shade, and blank cells aren't drawn.
fn shade_paths(cells: Grid, highest: u8) -> List<Text> {
  var paths = List.filled(Int(highest) + 1, Text(""))
  for y in 0..cells.height {
    var x = 0
    for run in cells.row(y).chunks_by(shade => shade) {
      if run[0] != blank { paths[run[0]].add("M{x} {y}h{run.size}v1h-{run.size}z") }
      x += run.size
    }
  }

  paths
}

fn label(x: Int, y: Int, text: Str) -> Html { "<text x='{x}' y='{y}'>{text}</text>\n" }

fn title(x: Int, y: Int, size: Int, text: Str) -> Html {
  "<text x='{x}' y='{y}' font-size='{size}' font-weight='bold'>{text}</text>\n"
}

fn stroke(path: Str, line: Line) -> Html {
  "<path d='{path}' fill='none' stroke='{line.key.color}' stroke-width='1.5' stroke-dasharray='{line.dashes}'/>\n"
}

fn line_path(line: Line) -> Text {
  size = F64(map_size)
  "M" + line.corners.map(((x, y)) => "{(x * size).round_to(1)} {(y * size).round_to(1)}").join("L")
}

fn swatch(y: Int, entry: Entry) -> Html {
  "<rect x='0' y='{y - 11}' width='18' height='13' fill='{entry.color}'/>{label(legend_indent, y, entry.label)}"
}

// Returns the panel, with the map's top left corner at the origin, and how far it reaches down.
fn draw_panel(panel: Panel) -> (Html, Int) {
  cells = panel.cells
  scale = F64(map_size) / F64(max(cells.width, cells.height))
  map_height = (map_size * cells.height).ceil_div(max(cells.width, cells.height))

  var shapes = List<Html>(), notes = List<Html>(), y = map_height + legend_gap
  paths = shade_paths(cells, panel.legend.keys().max() else panic("every panel has a legend"))
  for shade, entry in panel.legend {
    path = paths[shade]
    if path.is_empty() { continue }

    shapes.push("<path d='{path}' fill='{entry.color}'/>\n")
    y += line_height
    notes.push(swatch(y, entry))
  }

  for line in panel.lines {
    y += line_height
    notes.push(stroke(line_path(line), line))
    notes.push(stroke("M0 {y - 4}h18", line))
    notes.push(label(legend_indent, y, line.key.label))
  }

  for footnote in panel.footnotes {
    y += line_height
    notes.push(label(legend_indent, y, footnote))
  }

  drawn: Html = """
    {title(0, caption_baseline - line_height, title_font, panel.title)}{label(0, caption_baseline, panel.caption)}
    <g transform='scale({scale})' shape-rendering='crispEdges'>{shapes}</g>
    {notes}
    """

  (drawn, y)
}

// A long footnote reaches past the map.
fn panel_width(panel: Panel) -> Int {
  longest = panel.footnotes.map(footnote => text_width(footnote, text_font)).max() else 0
  max(map_size, legend_indent + longest)
}

fn svg(heading: Str, caption: Str, warnings: [Text], rows: [List<Panel>]) -> Text {
  var baseline = heading_baseline + heading_gap
  var parts: List<Html> = [
    title(gutter, heading_baseline, heading_font, heading),
    label(gutter, baseline, caption),
  ]
  for warning in warnings {
    baseline += line_height
    parts.push(title(gutter, baseline, text_font, warning))
  }

  var width = gutter + text_width(heading, heading_font) + gutter, top = baseline + heading_gap
  for row in rows {
    var row_height = 0
    for column, panel in row {
      (drawn, height) = draw_panel(panel)
      left = gutter + column * (map_size + gutter)
      parts.push("<g transform='translate({left} {top + title_height})'>{drawn}</g>\n")
      width = max(width, left + panel_width(panel) + gutter)
      row_height = max(row_height, height)
    }

    top += title_height + row_height + gutter / 2
  }

  image: Html = """
    <svg xmlns='http://www.w3.org/2000/svg' width='{width}' height='{top}' viewBox='0 0 {width} {top}' font-family='sans-serif' font-size='{text_font}'>
    <rect x='0' y='0' width='{width}' height='{top}' fill='#ffffff'/>
    {parts}</svg>

    """

  image.xml()
}

// The part's scan has to have had `wants_picture`.
pub fn draw(part: Part, strengths: StrengthData, load: Load, results: [report.Result]) -> Text {
  plane = part.plane else panic("the scan was asked for a picture")
  rows = panels.all(part, plane, results)
  caption = "The maps show {part.view.caption}."
  svg(report.heading(part, load), caption, report.input_warnings(part, strengths), rows)
}

test "neighboring cells of one shade are drawn as one run" {
  cells = Grid { width: 3, height: 2, shades: [1, 1, 3, 0, 1, 0] }
  expect shade_paths(cells, 3) == ["", "M0 0h2v1h-2zM1 1h1v1h-1z", "", "M2 0h1v1h-1z"]
}
