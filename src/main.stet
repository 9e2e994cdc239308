// yields: safety margins under three theories of failure, and where they disagree.
import cli
import file_changes
import io
import system
import ./input { BadInput }
import ./scan { Part }
import ./maps
import ./outputs { Outputs, print_report, read_and_save_margins }
import ./panels
import ./picture
import ./report
import ./sample
import ./strength
import ./strength_data { StrengthData }
import ./units { Units }
import ./yielding { Load }

// Shows where metal yields first, under the pull, shear and distortion theories of failure.
type Command =
  | check(points: cli.FileOrDash, Check)  // assess a CSV file of stresses and temperatures
  | sample(Sample)                        // print the points of a heated plate with a hole, as CSV

data Check {
  strength: cli.File,  // a CSV file with the columns temperature and strength
  load: Load = 1.0,    // multiply the stresses by this
  fixed: Text?,        // add the stress in NAME_sxx to NAME_szx, which the load doesn't multiply
  margins: cli.File?,  // save every point's margins to this CSV file
  map: cli.File?,      // save six maps to this SVG file
  along: maps.Axis?,   // look along this axis in the maps, and not the part's thinnest
}

data Sample {
  points: Size = 1_000_000,  // how many to print
}

Command is cli.Cli

Check is cli.Cli {
  load as "--load FACTOR", fixed as "--fixed NAME", along as "--along"
}

// std/cli would just keep the last one. A List would get them all, but then the help would say that
// the option can be repeated. No value is counted, since cli refuses one that looks like an option.
fn refuse_second_fixed() {
  var count = 0
  for word in Env.args() {
    if word == "--" { break }
    if word == "--fixed" or word.starts_with("--fixed=") { count += 1 }
  }

  if count > 1 {
    fail BadInput {
      message: "--fixed can only be given once, so add the fixed stresses into one set of columns",
    }
  }
}

// A file without units matches any.
fn refuse_mixed_units(points: Units?, points_name: Str, strengths: Units?, strengths_name: Str) {
  claim fails == (points is not none and strengths is not none and points != strengths)

  (some(first), some(second)) = (points, strengths) else return
  if first.stress != second.stress {
    fail BadInput {
      message: units.mismatch(
        "the stress in {points_name}",
        first.stress,
        "the strength in {strengths_name}",
        second.stress,
      ),
    }
  }

  if first.temperature != second.temperature {
    fail BadInput {
      message: units.mismatch(
        "the temperature in {points_name}",
        first.temperature,
        "that in {strengths_name}",
        second.temperature,
      ),
    }
  }
}

fn draw_maps(part: Part, strengths: StrengthData, results: [report.Result], load: Load) -> Text {
  plane = part.plane else panic("the scan was asked for a picture")
  rows = panels.all(part, plane, results)
  caption = "The maps show {part.view.caption}."
  picture.svg(report.heading(part, load), caption, report.input_warnings(part, strengths), rows)
}

// Both inputs have been opened, and if both have units, they're the same.
spec fn have_matching_units() -> Bool {
  any input.open(_, _, _, _) returned source {
    any input.read_strengths(_, _) returned strengths {
      source.units is none or strengths.units is none or source.units == strengths.units
    }
  }
}

fn check(points: cli.FileOrDash, options: Check) {
  // Mixed units get no margins, no picture and no report.
  claim before file_changes.save_by_writer(_, _) { have_matching_units() }
  claim before io.save_or_print(_, _) { have_matching_units() }
  claim before print_report(_, _) { have_matching_units() }

  refuse_second_fixed()
  files = Outputs { margins: options.margins, map: options.map }
  files.refuse_overwrites([points.path(), some(options.strength.path())])

  strengths = input.read_strengths(options.strength.path(), options.strength.text())

  // To be numbered, the points of the margins are read ahead.
  piece_bytes = if options.margins is none {
    input.large_piece_bytes
  } else {
    input.small_piece_bytes
  }

  var source = input.open(points.path(), points.text(), piece_bytes, options.fixed)
  refuse_mixed_units(source.units, source.name, strengths.units, options.strength.text())

  settings = scan.Settings {
    strengths: strength.Lookup(strengths.curve),
    load: options.load,
    along: options.along,
    wants_picture: options.map is not none,
  }

  is_stdout_taken = files.is_stdout_taken()
  part = if options.margins is some(file) {
    read_and_save_margins(edit source, settings, file.path())
  } else {
    scan.read_part(edit source, settings)
  }

  results = report.results(part.tally)
  if options.map is some(file) {
    // A link that led nowhere may lead to the margins now.
    files.refuse_one_place()
    image = draw_maps(part, strengths, results, options.load)
    io.save_or_print(file.path(), add => add(image))
  }

  printed = report.text(part, strengths, options.load, results, maps.text(part.view))
  print_report(printed, is_stdout_taken)
}

fn print_sample(count: Size) {
  var plate = sample.Plate()
  io.with_stdout(add => {
    add(sample.header)
    for _ in 0..count { add(sample.line(plate.next_point())) }
  })
}

fn run(command: Command) {
  match command {
    :check(points, options) => check(points, options)
    :sample(options) => print_sample(options.points)
  }
}

fn main() -> u8 {
  command = cli.read<Command>("yields") catch e { return cli.report(e) }
  run(command) catch e {
    return match e {
      BadInput(bad) => io.report(2, "yields: {system.unquoted_line(bad.message)}")
      io.Error(failure) => io.report(3, "yields: can't write {failure}")
    }
  }

  0
}
