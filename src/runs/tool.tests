// Runs the real main on a simulated machine, for the tests in this folder.
import server/scenarios { CommandResult, read_file, run_command, write_file }
import ../main
import ../written { fixed_names, usual_header }

pub const steel: [u8] = embed "../../examples/steel.csv"
pub const textbook: [u8] = embed "../../examples/textbook.csv"
pub const peened: [u8] = embed "../../examples/peened.csv"

// Strength data. The second has no strength left from 1200 degrees on.
pub const metal = "temperature,strength\n20,250\n120,200\n500,100\n"
pub const melting = "temperature,strength\n20,250\n1200,0\n1500,0\n"

pub const header = "{usual_header}\n"

pub fn header_with(fixed_name: Str) -> Text { "{usual_header},{fixed_names(fixed_name)}\n" }

// These go under `header_with`. The second point's load would relieve it, and the third's would by
// shear.
pub const welded_lines = """
  100,0,0,0,0,0,0,100,0,0,0,0,0
  -200,0,0,0,0,0,20,300,0,0,0,0,0
  0,0,0,-35,0,0,20,0,0,0,135,0,0
  10,0,0,0,0,0,650,900,0,0,0,0,0
  0,0,0,0,0,0,120,200,0,0,0,0,0

  """

// The machine starts with the files "steel" and "textbook".
pub fn with_tool(scene: fn()) {
  scenarios.run(
    main.main,
    autostart: false,
    files: [("steel", steel), ("textbook", textbook)],
    scene,
  )
}

pub fn check_points(lines: Str, options: Str = "") -> CommandResult {
  run_command("check - --strength steel {options}", input: header + lines)
}

pub fn check_files(points: Str, strengths: Str, options: Str = "") -> CommandResult {
  write_file("p.csv", points)
  write_file("s.csv", strengths)
  run_command("check p.csv --strength s.csv {options}")
}

pub fn refused(message: Str) -> CommandResult {
  CommandResult { exit_code: 2, stderr: "yields: {message}\n" }
}

// Returns the words of the report's first line that starts with `start`.
pub fn row(printed: Str, start: Str) -> Text {
  line = printed.lines().first_where(each_line => each_line.starts_with(start)) else return ""
  line.words().list().join(" ")
}

pub fn saved_file(name: Str) -> Text { read_file(name) else panic("the output wasn't saved") }
