// A line of units under either input's header.
import random
import server/scenarios { CommandResult, read_file, run_command, write_file }
import ./tool {
  any_point, check_files, header, header_with, metal, refused, welded_lines, with_tool, with_units,
}

const in_mpa = "MPa,MPa,MPa,MPa,MPa,MPa,°C"

test "the strength data may have units, and points without any match them" with scenarios {
  expected = """
    2 points at load 1, where 1 is the stresses as given

    Theory                  First damage at load  Least margin  Safe  Failed  Unknown
    pull (Rankine)                          1.25          +25%     2       0        0
    shear (Tresca)                        0.9375        -6.25%     1       1        0
    distortion (von Mises)               1.04007       +4.006%     2       0        0

    Yields first  Point  Greatest  Least  Temperature  Strength
    pull              1       180    -60           70       225
    shear             1       180    -60           70       225
    distortion        1       180    -60           70       225

    The theories disagree about 1 point.
    ..  all say safe      1
    SS  only shear fails  1

    Map of the points in the file's order, 2 to a row:
    SS..

    """

  points = "{header}180,-60,0,0,0,0,70\n100,0,0,0,0,0,20\n"
  with_tool(() => {
    expect check_files(points, with_units(metal, "# a tensile test\n\n(degC),(N/mm^2)"))
      == CommandResult { stdout: expected }
    expect check_files(points, "temperature,strength\nK,MPa\n")
      == refused("s.csv: it has no strengths")
  })
}

test "the points may have units, which aren't a point" with scenarios {
  expected = """
    3 points at load 1, where 1 is the stresses as given

    Theory                  First damage at load  Least margin  Safe  Failed  Unknown
    pull (Rankine)                          1.25          +25%     2       0        1
    shear (Tresca)                      0.909091       -9.091%     1       1        1
    distortion (von Mises)               1.04973       +4.973%     2       0        1

    Yields first  Point  Greatest  Least  Temperature  Strength
    pull              1       200      0           20       250
    shear             2       110   -110          120       200
    distortion        2       110   -110          120       200

    Hotter than the strength data, which ends at 500: 1 point.
    These are unknown, and could yield before the loads above.

    The theories disagree about 1 point.
    ..  all say safe      1
    ??  unknown: too hot  1
    SS  only shear fails  1

    Map of the points in the file's order, 2 to a row:
    ..SS
    ??

    """

  lines = "101,200,0,0,0,0,0,20\n102,0,0,0,110,0,0,120\n103,50,0,0,0,0,0,600\n"
  with_tool(() => {
    expect check_files("node,{header},{in_mpa}\n{lines}", metal)
      == CommandResult { stdout: expected }
  })
}

test "both inputs may have units, and the points may come from a pipe" with scenarios {
  expected = """
    point,temperature,greatest,least,strength,pull_margin,shear_margin,distortion_margin,pull,shear,distortion
    1,20,125,0,250,1,1,1,safe,safe,safe
    2,120,100,-100,200,1,0,0.154700538,safe,failed,safe
    3,310,0,-300,150,-0.5,-0.5,-0.5,failed,failed,failed
    4,501,10,0,,,,,unknown,unknown,unknown

    """

  points = header + """
    # load step 3
    [MPa],[MPa],[MPa],[MPa],[MPa],[MPa],[°C]
    125,0,0,0,0,0,20
    0,0,0,100,0,0,120
    -300,0,0,0,0,0,310
    10,0,0,0,0,0,501

    """

  with_tool(() => {
    write_file("s.csv", with_units(metal, "(°C),MPa"))
    printed = run_command("check - --strength s.csv --margins /dev/stdout", input: points)
    expect printed.exit_code == 0 and printed.stdout == expected
  })
}

test "a fixed stress may have units" with scenarios {
  expected = """
    2 points at load 1.25, where 1 is the stresses as given, on top of the fixed stress weld

    Theory                  First damage at load  Least margin  Safe  Failed  Unknown
    pull (Rankine)                             2          +60%     2       0        0
    shear (Tresca)                           1.2           -4%     1       1        0
    distortion (von Mises)               1.50941       +20.75%     2       0        0

    Yields first  Point  Greatest  Least  Temperature  Strength
    pull              1        50      0           20       250
    shear             2        90    -90          120       200
    distortion        2        90    -90          120       200

    The theories disagree about 1 point.
    ..  all say safe      1
    SS  only shear fails  1

    Map of the points in the file's order, 2 to a row:
    ..SS

    """

  points = header_with("weld") + """
    "ksi","ksi","ksi","ksi","ksi","ksi","K", ksi, ksi, ksi, ksi, ksi, ksi
    200,0,0,0,0,0,20,-150,0,0,0,0,0
    0,0,0,50,0,0,120,0,0,0,40,0,0

    """

  with_tool(() => {
    expect check_files(
      points.replace("\n", "\r\n"),
      with_units(metal, "K,ksi"),
      "--fixed weld --load 1.25",
    ) == CommandResult { stdout: expected }
  })
}

test "units that differ between the inputs are refused, and both are named" with scenarios {
  (stress, degrees, strengths, reason) = each(
    ("kPa", "°C", "°C,MPa", "the stress in p.csv is in kPa, but the strength in s.csv is in MPa"),
    ("MPa", "K", "degC,MPa", "the temperature in p.csv is in K, but that in s.csv is in degC"),
  )

  points = "{header}{"{stress},".repeat(6)}{degrees}\n200,0,0,0,0,0,20\n"
  with_tool(() => {
    expect check_files(points, with_units(metal, strengths), each("", "--margins /dev/stdout"))
      == refused("{reason}, and units aren't converted")
  })
}

test "units in a comment aren't read" with scenarios {
  points = "{header}# {in_mpa}\n200,0,0,0,0,0,20\n"
  with_tool(() => {
    expect check_files(points, with_units(metal, "K,ksi")).exit_code == 0
  })
}

test "a fixed stress's unit only has to match with --fixed" with scenarios {
  expected = """
    1 point at load 1, where 1 is the stresses as given

    Theory                  First damage at load  Least margin  Safe  Failed  Unknown
    pull (Rankine)                          1.25          +25%     1       0        0
    shear (Tresca)                          1.25          +25%     1       0        0
    distortion (von Mises)                  1.25          +25%     1       0        0

    Yields first  Point  Greatest  Least  Temperature  Strength
    pull              1       200      0           20       250
    shear             1       200      0           20       250
    distortion        1       200      0           20       250

    The theories disagree about 0 points.
    ..  all say safe  1

    Map of the points in the file's order, 1 to a row:
    ..

    """

  points = "{header_with("weld")}{in_mpa}{",ksi".repeat(6)}\n200,0,0,0,0,0,20,-20,0,0,0,0,0\n"
  strengths = each(metal, with_units(metal, "°C,MPa"))
  with_tool(() => {
    expect check_files(points, strengths) == CommandResult { stdout: expected }
    expect check_files(points, strengths, "--fixed weld")
      == refused("p.csv: line 2: sxx is in MPa, but weld_sxx is in ksi, and units aren't converted")
  })
}

test "units count as a line but not as data, and only come first" with scenarios {
  point = "1,0,0,0,0,0,20\n"
  (lines, reason) = each(
    ("{in_mpa}{each("", "\n", "\n# a\n")}", "it has no points"),
    ("\n# a\n{in_mpa}\n\n{point}1,x,0,0,0,0,20\n", "line 7: syy isn't a finite number"),
    ("\n# a\n{in_mpa.replace("°C", "")}\n{point}", "line 4: temperature has no unit"),
    ("{in_mpa}\n{in_mpa}\n{point}", "line 3: sxx isn't a finite number"),
    ("{point}{in_mpa}\n{point}", "line 3: sxx isn't a finite number"),
    ("\n{"NaN,".repeat(6)}NaN\n{point}", "line 3: sxx isn't a finite number"),
    ("MPa,°C\n{point}", "line 2: it has 2 cells, and the header has 7"),
  )

  (from, options) = (each("p.csv", "-"), each("", "--margins /dev/stdout"))
  with_tool(() => {
    write_file("p.csv", header + lines)
    expect run_command("check {from} --strength steel {options}", input: header + lines)
      == refused("{from}: {reason}")
  })
}

const stress_units: List<Text> = ["MPa", "N/mm^2", "N/mm2", "mPa", "kPa", "Pa", "ksi"]
const temperature_units: List<Text> = ["°C", "degC", "C", "K", "°F"]

// Writes a line of these units in any of the ways that are allowed, perhaps among comments.
fn any_line_of(units: [Text], edit rng: random.Rng) -> Text {
  forms = ["U", "[U]", "(U)", `"U"`, " U\t", ` "[U]" `, "( U )"]
  line = units.map(unit => forms[rng.below(forms.size)].replace("U", unit)).join(",")
  ["", "\n", "# K,Pa\r\n"][rng.below(3)] + line + ["", "\r", "\n#\n"][rng.below(3)]
}

// Returns all that a run prints or saves.
fn outputs(points: Str, strengths: Str, arguments: Str) -> (CommandResult, Text?, Text?) {
  for name in ["out", "m.svg"] { write_file(name, "old") }
  write_file("p.csv", points)
  write_file("s.csv", strengths)
  printed =
    run_command("check {arguments} --strength s.csv --fixed weld --map m.svg", input: points)
  (printed, read_file("out"), read_file("m.svg"))
}

fn any_route(edit rng: random.Rng) -> Text {
  ["p.csv", "-"][rng.below(2)] + ["", " --margins out", " --margins /dev/stdout"][rng.below(3)]
}

// The units of the points, under `header_with`, and then those of `metal`.
fn any_matching_units(edit rng: random.Rng) -> List<Text> {
  stress = stress_units[rng.below(stress_units.size)]
  degrees = temperature_units[rng.below(temperature_units.size)]
  List.filled_by(15, i => if i is 6 | 13 { degrees } else { stress })
}

test "if the units match, every output is the same as without them" (seed: u32) with scenarios {
  var rng = random.new(seed)
  lines = List.filled_by(1 + rng.below(20), i => {
    "{i},{i % 3},{any_point(edit rng).trim_end()},{rng.below(300)},0,0,0,0,0"
  })

  points = "x,y,{header_with("weld")}{lines.join("\n")}{["\n", ""][rng.below(2)]}"
  (given, route) = (any_matching_units(edit rng), any_route(edit rng))
  labeled_points = with_units(points, any_line_of(["mm", ""] + given[..13], edit rng))
  labeled_metal = with_units(metal, any_line_of(given[13..], edit rng))
  labeled = [(labeled_points, metal), (points, labeled_metal), (labeled_points, labeled_metal)]
  (first, second) = labeled[rng.below(3)]
  with_tool(() => {
    without = outputs(points, metal, route)
    expect without.0.exit_code == 0 and outputs(first, second, route) == without
  })
}

test "if any one unit differs, nothing is printed or saved" with scenarios {
  (at, seed) = (each(0..15), each(0..8))
  var rng = random.new(8 * at + seed), given = any_matching_units(edit rng)
  usual = given[at]
  others =
    (if at is 6 | 13 { temperature_units } else { stress_units }).filter(unit => unit != usual)
  given[at] = others[rng.below(others.size)]

  points = "{header_with("weld")}{any_line_of(given[..13], edit rng)}\n{welded_lines}"
  strengths = with_units(metal, any_line_of(given[13..], edit rng))
  route = any_route(edit rng)
  with_tool(() => {
    (printed, margins, image) = outputs(points, strengths, route)
    expect printed.exit_code == 2 and printed.stdout == "" and margins == "old" and image == "old"
    for unit in [usual, given[at]] { expect printed.stderr.contains(" is in {unit}, ") }
  })
}
