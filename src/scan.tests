import random
import sim
import system { FakeDisk }
import ./bands { GapBand, MarginBand }
import ./plain_grid
import ./strength { Curve, Reading }
import ./summary { Verdict }
import ./written { usual_header }

with Fs, Disk, FileInfo, FileControl = FakeDisk.new()

// Shapes that make the bounds easy or hard to guess.
type Shape = scattered | cube | mesh | widening | one_far_point | plate_with_spike | ball | dot

fn position(shape: Shape, i: Int, count: Int, edit rng: random.Rng) -> [F64; 3] {
  (a, b, c) = (rng.float(), rng.float(), rng.float())
  match shape {
    :scattered => [8.0 * a - 4.0, b, 5.0 * c]
    :cube => [a, b, c]
    :mesh => [F64(i % 9), F64(i / 9 % 5), F64(i / 45)]
    :widening => [F64(i % 2) * F64(min(i, count - i)).sqrt().floor(), F64(i % 3), F64(i % 7) / 4.0]
    :one_far_point => [F64(i % 4), F64(i % 3), if i == count / 3 { 7.0 } else { F64(i % 2) }]

    // Most points are at the corners, so the guess is sure and wrong. The others get their own
    // cells.
    :plate_with_spike if i == 2 * count / 3 => [2.0, 0.0, 0.0]
    :plate_with_spike => if i % 5 == 0 { [a, b, 0.0] } else { [a.round(), b.round(), 0.0] }
    :ball => [rng.normal(), rng.normal(), 0.0]
    :dot => [1.0, 2.0, 3.0]
  }
}

// A point's stress and temperature, and what the maps show of it in `weak_metal`.
data Case { cells: Text, verdict: Verdict, margins: [MarginBand; 3], gap: GapBand }

// Its shade on the map of verdicts, on each map of margins, and on the map of gaps.
fn Case.shades(self) -> List<u8> {
  [@verdict.shade()] + @margins.map(band => band.shade()) + [@gap.shade()]
}

const safe = Case {
  cells: "1,0,0,0,0,0,20",
  verdict: :all_safe,
  margins: [:ample, :ample, :ample],
  gap: :tiny,
}

const too_hot = Case {
  cells: "1,0,0,0,0,0,21",
  verdict: :unknown,
  margins: [:unknown, :unknown, :unknown],
  gap: :unknown,
}

const failed = Case {
  cells: "9,0,0,0,0,0,20",
  verdict: :all_fail,
  margins: [:far_over, :far_over, :far_over],
  gap: :tiny,
}

// The first three are safe.
const cases: List<Case> = [
  safe,
  Case { cells: "3,0,0,0,0,0,20", verdict: :all_safe, margins: [:wide, :wide, :wide], gap: :tiny },
  Case {
    cells: "0,0,0,2.4,0,0,20",
    verdict: :all_safe,
    margins: [:ample, :thin, :fair],
    gap: :huge,
  },
  too_hot,
  Case {
    cells: "5.2,0,0,0,0,0,20",
    verdict: :all_fail,
    margins: [:over, :over, :over],
    gap: :tiny,
  },
  failed,
  Case {
    cells: "0,0,0,2.7,0,0,20",
    verdict: :shear_only,
    margins: [:wide, :over, :thin],
    gap: :huge,
  },
]

fn weak_metal(wants_picture: Bool, along: Axis? = none) -> Settings {
  curve = Curve(Reading { temperature: 20.0, strength: 5.0 })
  Settings { strengths: Lookup(curve), load: 1.0, along, wants_picture }
}

fn save_points(lines: [Text]) {
  Fs.files["points"] = concat(["x,y,z,{usual_header}\n", lines.join("\n")])
}

fn save_without_positions(chosen: [Case]) {
  Fs.files["points"] = concat(["{usual_header}\n", chosen.map(case => case.cells).join("\n")])
}

fn read_in_pieces(settings: Settings, piece_bytes: Size) -> Part {
  var source = input.open(some("points"), "points", piece_bytes)
  read_part(edit source, settings)
}

// A crew that guesses nothing, and paints no picture.
fn plain_crew(header: Header) -> Shared {
  Shared { header, along: none, wants_picture: false, outline: Outline(), is_guessing: false }
}

fn plain_layout(positions: [[F64; 3]], along: Axis?) -> plain_grid.Layout {
  var bounds = Bounds {}
  for each in positions {
    for k in 0..3 {
      (bounds.low[k], bounds.high[k]) = (min(bounds.low[k], each[k]), max(bounds.high[k], each[k]))
    }
  }

  axis = along else bounds.thinnest()
  (across, up) = maps.axes_seen(axis)
  plain_grid.Layout(bounds.frame(axis), positions.size, none, i => {
    (positions[i][Int(across)], positions[i][Int(up)])
  })
}

// Writes a file of points, has `read` scan it, and compares its map with the plain one.
fn expect_plain_map(shape: Shape, along: Axis?, count: Int, seed: u32, read: fn(Settings) -> Part) {
  var rng = random.new(seed), text = "x,y,z,{usual_header}\n"
  positions = List.filled_by(count, i => position(shape, i, count, edit rng))
  chosen = List.filled_by(count, _ => [safe, too_hot, failed][rng.below(3) * rng.below(2)])
  shades = chosen.map(case => case.verdict.shade())
  for i, [x, y, z] in positions { text.add("{x},{y},{z},{chosen[i].cells}\n") }
  Fs.files["points"] = text.into_bytes()

  part = read(weak_metal(false, along))
  plain = plain_layout(positions, along)
  expect part.tally.points == count
  expect part.view.layout.side == plain.side
  expect part.view.layout.shades(grid.max_side) == plain.paint(grid.max_side, shades)
}

test "the map is the plain one, however the guesses turn out" {
  set_time_limit(120s)
  along = each(none, some(Axis.x))
  expect_plain_map(each(Shape.all), along, 1500, 1, settings => read_in_pieces(settings, 1000))
}

test "the map is the plain one for any shape and any size of piece" (
  shape: Shape,
  along: Axis?,
  seed: u32,
  size: u8,
) {
  set_time_limit(120s)
  expect_plain_map(shape, along, 1 + Int(seed % 600), seed, settings => {
    read_in_pieces(settings, 100 + 4 * Int(size))
  })
}

test "the map is the plain one when one piece has many batches" {
  expect_plain_map(:mesh, none, 700, 1, settings => read_in_pieces(settings, 100_000))
}

test "the map is the plain one when the cores take their turns in any order" {
  set_time_limit(120s)
  expect_plain_map(:one_far_point, none, 100, 1, settings => {
    simulate(only: [], () => read_in_pieces(settings, 60))
  })
}

test "pieces add up in the file's order, whichever core finishes first" {
  save_without_positions([safe, too_hot, failed, safe, failed])
  tally = simulate(only: [], () => {
    var source = input.open(some("points"), "points", 30)
    with Crew = plain_crew(source.header) {
      run_jobs(edit source, weak_metal(false), none, none).tally
    }
  })

  expect tally.counts(:pull) == summary.Counts { safe: 2, failed: 2, unknown: 1 }
  expect tally.first_damage(:pull)?.index == 2
}

test "every map shows the worst of each cell's points, however the guesses turn out" {
  set_time_limit(120s)
  (shape, count) = (each(Shape.all), 1200)
  var rng = random.new(2)
  positions = List.filled_by(count, i => position(shape, i, count, edit rng))
  chosen =
    List.filled_by(count, _ => cases[rng.below(if rng.chance(0.7) { 3 } else { cases.size })])
  save_points(
    List.filled_by(count, i => "{positions[i].map(x => "{x}").join(",")},{chosen[i].cells}")
  )
  layout = read_in_pieces(weak_metal(true), 700).view.layout

  plain = plain_layout(positions, none)
  for i, found in [layout.shades(layout.side)] + layout.bands() {
    expect found == plain.paint(plain.side, chosen.map(case => case.shades()[i]))
  }
}

test "a bad line stops the scan under its own number, wherever it is" (seed: u32, size: u8) {
  var rng = random.new(seed)
  var lines = List.filled_by(1 + rng.below(40), i => {
    ["", "# 1,2", "{i},0,0,{safe.cells}", "{i},1,0,{failed.cells}\r"][rng.below(4)]
  })

  at = rng.below(lines.size)
  lines[at] = [
    "#1,0,0,{safe.cells}",
    "1,0,{safe.cells}",
    "1,0,0,{safe.cells},",
    "1,0,0,1,0,0,0,0,0,2o",
  ][rng.below(4)]
  lines.push("later")
  save_points(lines)
  expect read_in_pieces(weak_metal(false), 1 + Int(size)) fails BadInput(bad)
    and bad.message.starts_with("points: line {at + 2}: ")
}

test "margins keep their own numbers, whichever core finishes first" {
  lines =
    List.filled_by(6, i => "{i + 1},0,0,{if i >= 3 { failed.cells } else { safe.cells }}\n# -")
  save_points(lines)
  tally = simulate(only: [], () => {
    var source = input.open(some("points"), "points", 45), tally: Tally? = none
    file_changes.save_by_writer("margins", (edit out) => {
      with Crew = plain_crew(source.header) {
        var total = run_jobs(edit source, weak_metal(false), none, out.take())
        out = total.out.take() else panic("it gives the writer back")
        tally = total.tally
      }
    })

    tally
  })

  saved = io.read_text("margins").lines().map(line => "{line[..3]} {line.cut_last(',').1 else ""}")
  expect saved == ["1,1 safe", "2,2 safe", "3,3 safe", "4,4 failed", "5,5 failed", "6,6 failed"]
  expect tally?.first_damage(:pull)?.index == 3
}

test "the plot of stresses has every core's points" {
  set_time_limit(120s)
  save_points(List.filled_by(6, i => "0,0,0,{i + 1},0,0,0,0,0,20"))
  whole = read_in_pieces(weak_metal(true), 1000).plane
  expect simulate(only: [], () => read_in_pieces(weak_metal(true), 40).plane) == whole
}

test "points without positions keep their order on every map, across pieces" {
  save_without_positions(cases)
  layout = read_in_pieces(weak_metal(true), 30).view.layout
  for i, found in [layout.shades(layout.side)] + layout.bands() {
    expect found.shades == cases.map(case => case.shades()[i]) + [grid.blank, grid.blank]
  }
}
