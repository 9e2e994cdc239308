// yields: safety margins under three theories of failure, and where they disagree.
import cli
import file_changes
import io
import system
import ./input { BadInput, Input }
import ./maps
import ./outputs { Outputs, print_report, read_and_save_margins }
import ./picture
import ./report
import ./sample
import ./scan
import ./strength
import ./strength_data { StrengthData }
import ./yielding { Load }

// Shows where metal yields first, under the pull, shear and distortion theories of failure.
type Command =
  | check(points: cli.FileOrDash, Check)  // assess a CSV file of stresses and temperatures
  | sample(Sample)                        // print the points of a heated plate with a hole, as CSV

data Check {
  strength: cli.File,  // a CSV file with the columns temperature and strength
  load: Load = 1.0,    // multiply the stresses by this
  fixed: Text?,        // add the stress in NAME_sxx to NAME_szx, which the load doesn't multiply
  margins: cli.File?,  // save every point's margins to this CSV file
  map: cli.File?,      // save six maps to this SVG file
  along: maps.Axis?,   // look along this axis in the maps, and not the part's thinnest
}

data Sample {
  points: Size = 1_000_000,  // how many to print
}

Command is cli.Cli

Check is cli.Cli {
  load as "--load FACTOR", fixed as "--fixed NAME", along as "--along"
}

fn Check.outputs(self) -> Outputs { Outputs { margins: @margins, map: @map } }

// std/cli would just keep the last one. A List would get them all, but then the help would say that
// the option can be repeated. No value is counted, since cli refuses one that looks like an option.
fn refuse_second_fixed() {
  var count = 0
  for word in Env.args() {
    if word == "--" { break }
    if word == "--fixed" or word.starts_with("--fixed=") { count += 1 }
  }

  if count > 1 {
    fail BadInput {
      message: "--fixed can only be given once, so add the fixed stresses into one set of columns",
    }
  }
}

// Reads the points, and writes the margins, the picture and the report, in that order.
fn answer(edit source: Input, strengths: StrengthData, options: Check) {
  settings = scan.Settings {
    strengths: strength.Lookup(strengths.curve),
    load: options.load,
    along: options.along,
    wants_picture: options.map is not none,
  }

  is_stdout_taken = options.outputs().is_stdout_taken()
  part = if options.margins is some(file) {
    read_and_save_margins(edit source, settings, file.path())
  } else {
    scan.read_part(edit source, settings)
  }

  results = report.results(part.tally)
  if options.map is some(file) {
    // A link that led nowhere may lead to the margins now.
    options.outputs().refuse_one_place()
    image = picture.draw(part, strengths, options.load, results)
    io.save_or_print(file.path(), add => add(image))
  }

  print_report(report.text(part, strengths, options.load, results), is_stdout_taken)
}

// Both inputs have been opened, and if both have units, they're the same.
spec fn have_matching_units() -> Bool {
  any input.open(_, _, _, _) returned source {
    any input.read_strengths(_, _) returned strengths {
      source.units is none or strengths.units is none or source.units == strengths.units
    }
  }
}

fn check(points: cli.FileOrDash, options: Check) {
  // Mixed units get no margins, no picture and no report.
  claim before file_changes.save_by_writer(_, _) { have_matching_units() }
  claim before io.save_or_print(_, _) { have_matching_units() }
  claim before print_report(_, _) { have_matching_units() }

  refuse_second_fixed()
  options.outputs().refuse_overwrites([points.path(), some(options.strength.path())])

  strengths = input.read_strengths(options.strength.path(), options.strength.text())

  piece_bytes = input.piece_bytes_for(wants_margins: options.margins is not none)
  var source = input.open(points.path(), points.text(), piece_bytes, options.fixed)
  input.refuse_mixed_units(source.units, source.name, strengths.units, options.strength.text())
  answer(edit source, strengths, options)
}

fn print_sample(count: Size) {
  var plate = sample.Plate()
  io.with_stdout(add => {
    add(sample.header)
    for _ in 0..count { add(sample.line(plate.next_point())) }
  })
}

fn run(command: Command) {
  match command {
    :check(points, options) => check(points, options)
    :sample(options) => print_sample(options.points)
  }
}

fn main() -> u8 {
  command = cli.read<Command>("yields") catch e { return cli.report(e) }
  run(command) catch e {
    return match e {
      BadInput(bad) => io.report(2, "yields: {system.unquoted_line(bad.message)}")
      io.Error(failure) => io.report(3, "yields: can't write {failure}")
    }
  }

  0
}
