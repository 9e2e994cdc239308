// Keeps a run's outputs from harming its inputs, each other or the report.
import cli
import file_changes
import file_details
import io
import ./input { BadInput, Input }
import ./scan { Part, Settings }

pub data Outputs { margins: cli.File?, map: cli.File? }

fn would_overwrite(output: cli.File) -> BadInput {
  BadInput { message: "{output.text()}: saving to it would overwrite another of this run's files" }
}

fn refuse_to_overwrite(output: cli.File?, used: Path?) {
  file = output else return
  read = input.stat_of(used) else return
  if io.stat(file.path()) is some(saved) and saved.is_same_file(read) { fail would_overwrite(file) }
}

// Only paths that lead to nothing are compared by name, since a pipe has no full name.
fn is_same_place(first: Path, second: Path) -> Bool {
  if io.exists(first) or io.exists(second) { return io.is_same_file(first, second) }
  io.is_within(first, second) and io.is_within(second, first)
}

pub fn Outputs.refuse_one_place(self) {
  (some(margins), some(map)) = (@margins, @map) else return
  if is_same_place(margins.path(), map.path()) { fail would_overwrite(map) }
}

// Refuses an output that leads to an input, or to the other output. A none is standard input.
pub fn Outputs.refuse_overwrites(self, inputs: [Path?]) {
  for used in inputs {
    refuse_to_overwrite(@margins, used)
    refuse_to_overwrite(@map, used)
  }

  @refuse_one_place()
}

// A device doesn't count, since a terminal or /dev/null is welcome to take the report too.
fn leads_to_stdout(output: cli.File?) -> Bool {
  file = output else return false

  // If standard output can't be looked at, as with no /proc, these two names still print to it.
  stdout = (io.stat("/dev/stdout") catch _ { none })
    else return file.text() is "/dev/stdout" | "/dev/fd/1" and not Terminal.is_terminal(:output)

  stdout.kind is not :char_device
    and io.stat(file.path()) is some(saved)
    and saved.is_same_file(stdout)
}

// Saving puts a new file in the old one's place, so this has to be asked before that.
pub fn Outputs.is_stdout_taken(self) -> Bool { leads_to_stdout(@margins) or leads_to_stdout(@map) }

pub fn print_report(text: Str, is_stdout_taken: Bool) {
  if not is_stdout_taken {
    io.with_stdout(add => add(text))
  } else if Stderr.write(text) is :failed(reason) {
    fail io.Error { path: "standard error", reason }
  }
}

// Writes a plain file while the points are read, and gives it its name at the end. Returns none,
// having read nothing, if `path` is anything else or can't be opened.
fn save_while_reading(edit source: Input, settings: Settings, path: Path) -> Part? {
  var has_started = false, part: Part? = none
  {
    existing = file_details.metadata(path, follow: false)
    if existing is some(details) and details.kind is not :file { return none }

    file_changes.save_by_writer(path, (edit out) => {
      has_started = true
      part = scan.read_part_saving_margins(edit source, settings, edit out)
    })
  } catch io.Error(failure) {
    if has_started { fail failure }
  }

  part
}

// Nothing reaches `path` unless all of the input is good.
pub fn read_and_save_margins(edit source: Input, settings: Settings, path: Path) -> Part {
  if take save_while_reading(edit source, settings, path) is some(part) { return part }

  // A pipe can't take anything back, and bad input is reported before an output that can't be
  // opened. So the points are read once before it's tried.
  source.keep()
  part = scan.read_part(edit source, settings)
  io.save_or_print(path, add => scan.print_margins(edit source, settings, add))
  part
}
