// Runs the real main on a simulated machine, for the tests in this folder.
import random
import server/scenarios { CommandResult, read_file, run_command, write_file }
import ../main
import ../written { fixed_names, usual_header }

pub const steel: [u8] = embed "../../examples/steel.csv"
pub const textbook: [u8] = embed "../../examples/textbook.csv"
pub const peened: [u8] = embed "../../examples/peened.csv"

// Strength data. The second has no strength left from 1200 degrees on.
pub const metal = "temperature,strength\n20,250\n120,200\n500,100\n"
pub const melting = "temperature,strength\n20,250\n1200,0\n1500,0\n"

pub const header = "{usual_header}\n"

pub fn header_with(fixed_name: Str) -> Text { "{usual_header},{fixed_names(fixed_name)}\n" }

// These go under `header_with`. The second point's load would relieve it, and the third's would by
// shear.
pub const welded_lines = """
  100,0,0,0,0,0,0,100,0,0,0,0,0
  -200,0,0,0,0,0,20,300,0,0,0,0,0
  0,0,0,-35,0,0,20,0,0,0,135,0,0
  10,0,0,0,0,0,650,900,0,0,0,0,0
  0,0,0,0,0,0,120,200,0,0,0,0,0

  """

// The machine starts with the files "steel" and "textbook".
pub fn with_tool(scene: fn()) {
  scenarios.run(
    main.main,
    autostart: false,
    files: [("steel", steel), ("textbook", textbook)],
    scene,
  )
}

pub fn check_points(lines: Str, options: Str = "") -> CommandResult {
  run_command("check - --strength steel {options}", input: header + lines)
}

pub fn check_files(points: Str, strengths: Str, options: Str = "") -> CommandResult {
  write_file("p.csv", points)
  write_file("s.csv", strengths)
  run_command("check p.csv --strength s.csv {options}")
}

pub fn refused(message: Str) -> CommandResult {
  CommandResult { exit_code: 2, stderr: "yields: {message}\n" }
}

// Returns the words of the report's first line that starts with `start`.
pub fn row(printed: Str, start: Str) -> Text {
  line = printed.lines().first_where(each_line => each_line.starts_with(start)) else return ""
  line.words().list().join(" ")
}

pub fn saved_file(name: Str) -> Text { read_file(name) else panic("the output wasn't saved") }

// A line to go under `header`. At 20 degrees and a strength of 150, its point is in the middle of a
// cell of the plot. At 1300 it may have any stress, and a principal one that's 0 but for rounding.
pub fn any_point(edit rng: random.Rng) -> Text {
  if rng.chance(0.6) {
    spread = [1, 15, 40][rng.below(3)]
    normal = List.filled_by(3, _ => "{10 * (rng.below(2 * spread) - spread) + 5}").join(",")
    return "{normal},0,0,0,{[20, 20, 1600][rng.below(3)]}\n"
  }

  size = [0.0, 0.7, -0.7, 1e-310, -1e-310, 1e308, -1e308][rng.below(7)]
  shape = [[1, 0, 0, 0, 0, 0], [1, 1, 1, 0, 0, 0], [0, 0, 0, 1, 0, 0], [1, 1, 1, 1, 1, 1]]
  "{shape[rng.below(4)].map(x => "{F64(x) * size}").join(",")},1300\n"
}

// Puts lines below a file's header.
pub fn with_units(text: Str, units: Str) -> Text {
  (names, some(rest)) = text.cut('\n') else panic("it has a header")
  "{names}\n{units}\n{rest}"
}
