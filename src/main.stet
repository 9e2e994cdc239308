// yields: safety margins under three theories of failure, and where they disagree.
import cli
import file_changes
import file_details
import io
import system
import ./input { BadInput }
import ./scan { Part }
import ./maps
import ./panels
import ./picture
import ./report
import ./sample
import ./strength
import ./strength_data { StrengthData }
import ./units { Units }
import ./yielding { Load }

// Shows where metal yields first, under the pull, shear and distortion theories of failure.
type Command =
  | check(points: cli.FileOrDash, Check)  // assess a CSV file of stresses and temperatures
  | sample(Sample)                        // print the points of a heated plate with a hole, as CSV

data Check {
  strength: cli.File,  // a CSV file with the columns temperature and strength
  load: Load = 1.0,    // multiply the stresses by this
  fixed: Text?,        // add the stress in NAME_sxx to NAME_szx, which the load doesn't multiply
  margins: cli.File?,  // save every point's margins to this CSV file
  map: cli.File?,      // save six maps to this SVG file
  along: maps.Axis?,   // look along this axis in the maps, and not the part's thinnest
}

data Sample {
  points: Size = 1_000_000,  // how many to print
}

Command is cli.Cli

Check is cli.Cli {
  load as "--load FACTOR", fixed as "--fixed NAME", along as "--along"
}

// std/cli would just keep the last one. A List would get them all, but then the help would say that
// the option can be repeated. No value is counted, since cli refuses one that looks like an option.
fn refuse_second_fixed() {
  var count = 0
  for word in Env.args() {
    if word == "--" { break }
    if word == "--fixed" or word.starts_with("--fixed=") { count += 1 }
  }

  if count > 1 {
    fail BadInput {
      message: "--fixed can only be given once, so add the fixed stresses into one set of columns",
    }
  }
}

fn would_overwrite(output: cli.File) -> BadInput {
  BadInput { message: "{output.text()}: saving to it would overwrite another of this run's files" }
}

// A none for `used` stands for standard input.
fn refuse_to_overwrite(output: cli.File?, used: Path?) {
  file = output else return
  read = input.stat_of(used) else return
  if io.stat(file.path()) is some(saved) and saved.is_same_file(read) { fail would_overwrite(file) }
}

// Only paths that lead to nothing are compared by name, since a pipe has no full name.
fn is_same_place(first: Path, second: Path) -> Bool {
  if io.exists(first) or io.exists(second) { return io.is_same_file(first, second) }
  io.is_within(first, second) and io.is_within(second, first)
}

fn refuse_shared_output(options: Check) {
  (some(margins), some(map)) = (options.margins, options.map) else return
  if is_same_place(margins.path(), map.path()) { fail would_overwrite(map) }
}

// A file without units matches any.
fn refuse_mixed_units(points: Units?, points_name: Str, strengths: Units?, strengths_name: Str) {
  claim fails == (points is not none and strengths is not none and points != strengths)

  (some(first), some(second)) = (points, strengths) else return
  if first.stress != second.stress {
    fail BadInput {
      message: units.mismatch(
        "the stress in {points_name}",
        first.stress,
        "the strength in {strengths_name}",
        second.stress,
      ),
    }
  }

  if first.temperature != second.temperature {
    fail BadInput {
      message: units.mismatch(
        "the temperature in {points_name}",
        first.temperature,
        "that in {strengths_name}",
        second.temperature,
      ),
    }
  }
}

// A device doesn't count, since a terminal or /dev/null is welcome to take the report too.
fn leads_to_stdout(output: cli.File?) -> Bool {
  file = output else return false

  // If standard output can't be looked at, as with no /proc, these two names still print to it.
  stdout = (io.stat("/dev/stdout") catch _ { none })
    else return file.text() is "/dev/stdout" | "/dev/fd/1" and not Terminal.is_terminal(:output)

  stdout.kind is not :char_device
    and io.stat(file.path()) is some(saved)
    and saved.is_same_file(stdout)
}

fn print_report(text: Str, is_stdout_taken: Bool) {
  if not is_stdout_taken {
    io.with_stdout(add => add(text))
  } else if Stderr.write(text) is :failed(reason) {
    fail io.Error { path: "standard error", reason }
  }
}

fn draw_maps(part: Part, strengths: StrengthData, results: [report.Result], load: Load) -> Text {
  plane = part.plane else panic("the scan was asked for a picture")
  rows = panels.all(part, plane, results)
  caption = "The maps show {part.view.caption}."
  picture.svg(report.heading(part, load), caption, report.input_warnings(part, strengths), rows)
}

// Writes a plain file while the points are read, and gives it its name at the end. Returns none,
// having read nothing, if `path` is anything else or can't be opened.
fn save_while_reading(edit source: input.Input, settings: scan.Settings, path: Path) -> Part? {
  var has_started = false, part: Part? = none
  {
    existing = file_details.metadata(path, follow: false)
    if existing is some(details) and details.kind is not :file { return none }

    file_changes.save_by_writer(path, (edit out) => {
      has_started = true
      part = scan.read_part_saving_margins(edit source, settings, edit out)
    })
  } catch io.Error(failure) {
    if has_started { fail failure }
  }

  part
}

// Nothing reaches `path` unless all of the input is good.
fn read_and_save_margins(edit source: input.Input, settings: scan.Settings, path: Path) -> Part {
  if take save_while_reading(edit source, settings, path) is some(part) { return part }

  // A pipe can't take anything back, and bad input is reported before an output that can't be
  // opened. So the points are read once before it's tried.
  source.keep()
  part = scan.read_part(edit source, settings)
  io.save_or_print(path, add => scan.print_margins(edit source, settings, add))
  part
}

// Both inputs have been opened, and if both have units, they're the same.
spec fn have_matching_units() -> Bool {
  any input.open(_, _, _, _) returned source {
    any input.read_strengths(_, _) returned strengths {
      source.units is none or strengths.units is none or source.units == strengths.units
    }
  }
}

fn check(points: cli.FileOrDash, options: Check) {
  // Mixed units get no margins, no picture and no report.
  claim before file_changes.save_by_writer(_, _) { have_matching_units() }
  claim before io.save_or_print(_, _) { have_matching_units() }
  claim before print_report(_, _) { have_matching_units() }

  refuse_second_fixed()
  for used in [points.path(), some(options.strength.path())] {
    refuse_to_overwrite(options.margins, used)
    refuse_to_overwrite(options.map, used)
  }

  refuse_shared_output(options)

  strengths = input.read_strengths(options.strength.path(), options.strength.text())

  // To be numbered, the points of the margins are read ahead.
  piece_bytes = if options.margins is none {
    input.large_piece_bytes
  } else {
    input.small_piece_bytes
  }

  var source = input.open(points.path(), points.text(), piece_bytes, options.fixed)
  refuse_mixed_units(source.units, source.name, strengths.units, options.strength.text())

  settings = scan.Settings {
    strengths: strength.Lookup(strengths.curve),
    load: options.load,
    along: options.along,
    wants_picture: options.map is not none,
  }

  // Saving puts a new file in the old one's place, so this has to be asked first.
  is_stdout_taken = leads_to_stdout(options.margins) or leads_to_stdout(options.map)
  part = if options.margins is some(file) {
    read_and_save_margins(edit source, settings, file.path())
  } else {
    scan.read_part(edit source, settings)
  }

  results = report.results(part.tally)
  if options.map is some(file) {
    // A link that led nowhere may lead to the margins now.
    refuse_shared_output(options)
    image = draw_maps(part, strengths, results, options.load)
    io.save_or_print(file.path(), add => add(image))
  }

  printed = report.text(part, strengths, options.load, results, maps.text(part.view))
  print_report(printed, is_stdout_taken)
}

fn print_sample(count: Size) {
  var plate = sample.Plate()
  io.with_stdout(add => {
    add(sample.header)
    for _ in 0..count { add(sample.line(plate.next_point())) }
  })
}

fn run(command: Command) {
  match command {
    :check(points, options) => check(points, options)
    :sample(options) => print_sample(options.points)
  }
}

fn main() -> u8 {
  command = cli.read<Command>("yields") catch e { return cli.report(e) }
  run(command) catch e {
    return match e {
      BadInput(bad) => io.report(2, "yields: {system.unquoted_line(bad.message)}")
      io.Error(failure) => io.report(3, "yields: can't write {failure}")
    }
  }

  0
}
