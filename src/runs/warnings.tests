// The warnings of inputs that may be cut off or lack a coordinate.
import server/scenarios { CommandResult, run_command, write_file }
import ./drawn { saved_picture, saved_top_lines }
import ./tool { check_files, header, metal, refused, row, with_tool }

const points_cut = "The points don't end with a line break, so they may be cut off."
const strengths_cut = "The strength data doesn't end with a line break, so it may be cut off."

test "points that are cut off in their last number are warned of" with scenarios {
  expected = """
    2 points at load 1, where 1 is the stresses as given

    Theory                  First damage at load  Least margin  Safe  Failed  Unknown
    pull (Rankine)                         2.275       +127.5%     2       0        0
    shear (Tresca)                         2.275       +127.5%     2       0        0
    distortion (von Mises)                 2.275       +127.5%     2       0        0

    Yields first  Point  Greatest  Least  Temperature  Strength
    pull              2       100      0           65     227.5
    shear             2       100      0           65     227.5
    distortion        2       100      0           65     227.5

    The points don't end with a line break, so they may be cut off.

    The theories disagree about 0 points.
    ..  all say safe  2

    Map of the points in the file's order, 2 to a row:
    ....

    """

  with_tool(() => {
    expect check_files("{header}100,0,0,0,0,0,20\n100,0,0,0,0,0,65", metal)
      == CommandResult { stdout: expected }
  })
}

test "points that are cut off before their last cell are refused" with scenarios {
  with_tool(() => {
    expect check_files("{header}100,0,0,0,0,0,20\n100,0,0,0", metal)
      == refused("p.csv: line 3: it has 4 cells, and the header has 7")
  })
}

test "whole points aren't warned of, with either line ending" with scenarios {
  expected = """
    2 points at load 1, where 1 is the stresses as given

    Theory                  First damage at load  Least margin  Safe  Failed  Unknown
    pull (Rankine)                           2.5         +150%     1       0        1
    shear (Tresca)                           2.5         +150%     1       0        1
    distortion (von Mises)                   2.5         +150%     1       0        1

    Yields first  Point  Greatest  Least  Temperature  Strength
    pull              1       100      0           20       250
    shear             1       100      0           20       250
    distortion        1       100      0           20       250

    Hotter than the strength data, which ends at 500: 1 point.
    These are unknown, and could yield before the loads above.

    The theories disagree about 0 points.
    ..  all say safe      1
    ??  unknown: too hot  1

    Map of the points in the file's order, 2 to a row:
    ..??

    """

  with_tool(() => {
    expect check_files("{header}100,0,0,0,0,0,20\r\n100,0,0,0,0,0,650\r\n", metal)
      == CommandResult { stdout: expected }
  })
}

test "strength data that's cut off is warned of, and a label may start with #" with scenarios {
  expected = """
    1 point at load 1, where 1 is the stresses as given

    Theory                  First damage at load  Least margin  Safe  Failed  Unknown
    pull (Rankine)                             2         +100%     1       0        0
    shear (Tresca)                             2         +100%     1       0        0
    distortion (von Mises)                     2         +100%     1       0        0

    Yields first  Point  Greatest  Least  Temperature  Strength
    pull              1         0   -125           20       250
    shear             1         0   -125           20       250
    distortion        1         0   -125           20       250

    The strength data doesn't end with a line break, so it may be cut off.

    The theories disagree about 0 points.
    ..  all say safe  1

    Map of the points in the file's order, 1 to a row:
    ..

    """

  points = "label,{header}#11,-125,0,0,0,0,0,20\n# 12,900,0,0,0,0,0,20\n"
  with_tool(() => {
    expect check_files(points, metal.trim_suffix("0\n")) == CommandResult { stdout: expected }
  })
}

test "the warnings of cuts come before those of hot and cold points" with scenarios {
  expected = """
    2 points at load 1, where 1 is the stresses as given

    Theory                  First damage at load  Least margin  Safe  Failed  Unknown
    pull (Rankine)                          1.25          +25%     1       0        1
    shear (Tresca)                          1.25          +25%     1       0        1
    distortion (von Mises)                  1.25          +25%     1       0        1

    Yields first  Point  Greatest  Least  Temperature  Strength
    pull              1       200      0            0       250
    shear             1       200      0            0       250
    distortion        1       200      0            0       250

    The points don't end with a line break, so they may be cut off.
    The strength data doesn't end with a line break, so it may be cut off.
    Hotter than the strength data, which ends at 500: 1 point.
    These are unknown, and could yield before the loads above.
    Colder than the strength data, and given its strength at 20: 1 point.

    The theories disagree about 0 points.
    ..  all say safe      1
    ??  unknown: too hot  1

    Map of the points in the file's order, 2 to a row:
    ..??

    """

  points = "{header}200,0,0,0,0,0,0\n10,0,0,0,0,0,650\n# a no"
  with_tool(() => {
    write_file("s.csv", metal.trim_end())
    expect run_command("check - --strength s.csv", input: points)
      == CommandResult { stdout: expected }
  })
}

// Cuts `text` anywhere. Unless that's just after a line feed, `check` has to give what it gives for
// a finished line: the same refusal, or the same report with this warning added.
fn expect_cut_is_noticed(text: Str, warning: Str, check: fn(Str) -> CommandResult) {
  cut = text[..each(0..=text.size)]
  found = check(cut)
  if cut.ends_with("\n") {
    expect not found.stdout.contains("cut off")
    return
  }

  whole = check("{cut}\n")
  expect found.stdout.contains("\n\n{warning}\n") == (whole.exit_code == 0)
  others = found.stdout.replace("\n{warning}\n\n", "\n").replace("{warning}\n", "")
  expect CommandResult { ..found, stdout: others } == whole
}

test "wherever the points are cut off, they're refused or warned of" with scenarios {
  set_time_limit(120s)
  points = "{header}1,0,0,0,0,0,200\r\n# a\n \n9,0,0,0,0,0,\"30\"\n"
  (from, options) = (each("p.csv", "-"), each("", "--margins out", "--margins /dev/null"))
  with_tool(() => expect_cut_is_noticed(points, points_cut, cut => {
    write_file("p.csv", cut)
    run_command("check {from} --strength steel {options}", input: cut)
  }))
}

test "wherever the strength data is cut off, it's refused or warned of" with scenarios {
  strengths = "temperature,strength\n20,250\r\n# a\n \n500,100\n"
  with_tool(() => expect_cut_is_noticed(strengths, strengths_cut, cut => {
    check_files("{header}1,0,0,0,0,0,20\n", cut)
  }))
}

test "wherever an input with units is cut off, it's refused or warned of" with scenarios {
  set_time_limit(120s)
  points = "{header}# a\nPa,Pa,Pa,Pa,Pa,Pa,degC\r\n1,0,0,0,0,0,20\n"
  strengths = "temperature,strength\ndegC,Pa\n20,250\n"
  from = each("p.csv", "-", "s.csv")
  (text, warning) = if from == "s.csv" { (strengths, strengths_cut) } else { (points, points_cut) }
  with_tool(() => expect_cut_is_noticed(text, warning, cut => {
    if from == "s.csv" { return check_files(points, cut) }

    write_file("p.csv", cut)
    run_command("check {from} --strength steel", input: cut)
  }))
}

test "a column of positions that isn't recognized is warned of" with scenarios {
  expected = """
    2 points at load 1, where 1 is the stresses as given

    Theory                  First damage at load  Least margin  Safe  Failed  Unknown
    pull (Rankine)                      0.833334       -16.67%     1       1        0
    shear (Tresca)                      0.833334       -16.67%     1       1        0
    distortion (von Mises)              0.833334       -16.67%     1       1        0

    Yields first  Point  Greatest  Least  Temperature  Strength  Position
    pull              1       300      0           20       250  0, 1, 0
    shear             1       300      0           20       250  0, 1, 0
    distortion        1       300      0           20       250  0, 1, 0

    The points have no column named x, so it's taken as 0.

    The theories disagree about 0 points.
    ..  all say safe    1
    ##  all say failed  1

    Map of x from 0 to 0 across, and y from 0 to 1 up:
    ##
    ..

    """

  points = "#x,y,z,{header}5,1,0,300,0,0,0,0,0,20\n0,0,0,10,0,0,0,0,0,20\n"
  with_tool(() => {
    expect check_files(points, metal) == CommandResult { stdout: expected }
  })
}

// Checks damage at 5, 6, 7 with each coordinate named, misnamed or left out, and with each input
// whole or cut off. Returns the report, and the warnings that those inputs call for.
fn check_flawed_inputs(options: Str = "") -> (Text, List<Text>) {
  var names = "", cells = "", unnamed = List<Text>()
  for i, axis in ["x", "y", "z"] {
    form = each("A", "A (mm)", "")
    if form != "A" { unnamed.push(axis) }
    if form.is_empty() { continue }

    names.add("{form.replace("A", axis)},")
    cells.add("{5 + i},")
  }

  var points = "{names}{header}{cells}1,0,0,0,0,0,600\n{cells}300,0,0,0,0,0,0\n"
  var strengths = Text(metal), warnings = List<Text>()
  if each(false, true) {
    points.truncate(points.size - 1)
    warnings.push(points_cut)
  }

  if each(false, true) {
    strengths.truncate(strengths.size - 1)
    warnings.push(strengths_cut)
  }

  for axis in unnamed {
    if unnamed.size < 3 and axis != "z" {
      warnings.push("The points have no column named {axis}, so it's taken as 0.")
    }
  }

  (check_files(points, strengths, options).stdout, warnings)
}

test "damage is reported at its own x and y, or else the report says which it lacks"
    with scenarios {
  with_tool(() => {
    (printed, warnings) = check_flawed_inputs()
    expect printed.contains("\n\n{warnings.map(warning => "{warning}\n").join("")}Hotter than ")
    expect printed.count("no column") == warnings.count(warning => warning.contains("no column"))

    position = row(printed, "pull  ").trim_prefix("pull 2 300 0 0 250")
    if not position.is_empty() {
      expect position.contains("5") != printed.contains("no column named x")
      expect position.contains("6") != printed.contains("no column named y")
    }
  })
}

test "the picture repeats the warnings of a cut and of missing coordinates" with scenarios {
  expected = """
    2 points at load 1, where 1 is the stresses as given

    Theory                  First damage at load  Least margin  Safe  Failed  Unknown
    pull (Rankine)                        1.1875       +18.75%     1       0        1
    shear (Tresca)                        1.1875       +18.75%     1       0        1
    distortion (von Mises)                1.1875       +18.75%     1       0        1

    Yields first  Point  Greatest  Least  Temperature  Strength  Position
    pull              2       200      0           45     237.5  0, 0, 2
    shear             2       200      0           45     237.5  0, 0, 2
    distortion        2       200      0           45     237.5  0, 0, 2

    The points don't end with a line break, so they may be cut off.
    The points have no column named x, so it's taken as 0.
    The points have no column named y, so it's taken as 0.
    Hotter than the strength data, which ends at 500: 1 point.
    These are unknown, and could yield before the loads above.

    The theories disagree about 0 points.
    ..  all say safe      1
    ??  unknown: too hot  1

    Map of x from 0 to 0 across, and z from 0 to 2 up:
    ..
    ??

    """

  points = "x (mm),y (mm),z,{header}3,4,0,10,0,0,0,0,0,600\n5,1,2,200,0,0,0,0,0,45"
  with_tool(() => {
    expect check_files(points, metal, "--map m.svg") == CommandResult { stdout: expected }
    expect saved_top_lines().map(line => line.1) == [
      "2 points at load 1, where 1 is the stresses as given",
      "The maps show x from 0 to 0 across, and z from 0 to 2 up.",
      points_cut,
      "The points have no column named x, so it's taken as 0.",
      "The points have no column named y, so it's taken as 0.",
    ]
  })
}

test "whatever the report doubts about the inputs, the picture does too, overlapping nothing"
    with scenarios {
  set_time_limit(120s)
  with_tool(() => {
    (printed, warnings) = check_flawed_inputs("--map m.svg")
    doubts = printed.cut_text("Hotter than").0.lines().filter(line => line.starts_with("The "))
    lines = saved_top_lines()
    expect lines[2..].map(line => line.1) == doubts.map(line => Text(line))
    expect doubts.size == warnings.size

    // Each has a line of its own, and the panels move down by as much.
    added = 18 * doubts.size
    expect lines.map(line => line.0) == [36] + List.filled_by(1 + doubts.size, i => 58 + 18 * i)
    image = saved_picture()
    expect image.cut_text("<g ").1?.starts_with("transform='translate(40 {128 + added})'") == true
  })
}
