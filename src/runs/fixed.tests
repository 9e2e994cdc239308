// A fixed stress, which the load doesn't multiply. plot.tests has its place on the plot.
import random
import server/scenarios { CommandResult, read_file, run_command, write_file }
import ./drawn { saved_picture }
import ./tool {
  any_point, check_files, header_with, melting, metal, refused, row, welded_lines, with_tool,
}

test "the load doesn't multiply a fixed stress" with scenarios {
  expected = """
    2 points at load 1, where 1 is the stresses as given, on top of the fixed stress peen

    Theory                  First damage at load  Least margin  Safe  Failed  Unknown
    pull (Rankine)                             2         +100%     2       0        0
    shear (Tresca)                             2         +100%     2       0        0
    distortion (von Mises)                     2         +100%     2       0        0

    Yields first  Point  Greatest  Least  Temperature  Strength
    pull              1        50      0           20       250
    shear             1        50      0           20       250
    distortion        1        50      0           20       250

    The theories disagree about 0 points.
    ..  all say safe  2

    Map of the points in the file's order, 2 to a row:
    ....

    """

  lines = "200,0,0,0,0,0,20,-150,0,0,0,0,0\n40,0,0,0,0,0,20,150,0,0,0,0,0\n"
  with_tool(() => {
    expect check_files(header_with("peen") + lines, metal, "--fixed peen")
      == CommandResult { stdout: expected }
  })
}

test "without --fixed, a fixed stress's columns are ignored" with scenarios {
  expected = """
    2 points at load 1, where 1 is the stresses as given

    Theory                  First damage at load  Least margin  Safe  Failed  Unknown
    pull (Rankine)                          1.25          +25%     2       0        0
    shear (Tresca)                          1.25          +25%     2       0        0
    distortion (von Mises)                  1.25          +25%     2       0        0

    Yields first  Point  Greatest  Least  Temperature  Strength
    pull              1       200      0           20       250
    shear             1       200      0           20       250
    distortion        1       200      0           20       250

    The theories disagree about 0 points.
    ..  all say safe  2

    Map of the points in the file's order, 2 to a row:
    ....

    """

  lines = "200,0,0,0,0,0,20,-150,0,0,0,0,0\n40,0,0,0,0,0,20,n/a,0,0,0,0,0\n"
  with_tool(() => {
    expect check_files(header_with("peen") + lines, metal) == CommandResult { stdout: expected }
  })
}

test "a fixed stress may have other principal axes than the load's" with scenarios {
  expected = """
    point,temperature,greatest,least,strength,pull_margin,shear_margin,distortion_margin,pull,shear,distortion
    1,20,200,-50,250,0.58113883,0,0.154700538,safe,failed,safe
    2,20,200,-50,250,0.58113883,0,0.154700538,safe,failed,safe
    3,120,125,-125,200,0.6,-0.2,-0.076239569,safe,failed,failed

    """

  // The second point is the first, seen from other axes.
  points = header_with("bolt") + """
    0,0,0,100,0,0,20,150,0,0,0,0,0
    -96,96,0,-28,0,0,20,54,96,0,72,0,0
    0,0,0,125,0,0,120,0,0,0,0,0,0

    """

  with_tool(() => {
    printed = check_files(points, metal, "--fixed bolt --margins /dev/stdout")
    expect printed.exit_code == 0 and printed.stdout == expected
    piped = run_command("check - --strength s.csv --fixed bolt --margins out", input: points)
    expect piped == CommandResult { stdout: printed.stderr } and read_file("out") == expected
  })
}

test "margins have the whole stress at load 1, and how much the load could grow" with scenarios {
  expected = """
    point,temperature,greatest,least,strength,pull_margin,shear_margin,distortion_margin,pull,shear,distortion
    1,20,100,-100,250,1.5,0.5,0.802775638,safe,safe,safe
    2,20,130,30,250,0.25,Infinity,Infinity,safe,safe,safe
    3,20,100,0,250,Infinity,Infinity,Infinity,safe,safe,safe
    4,650,110,0,,,,,unknown,unknown,unknown

    """

  points = header_with("heat") + """
    0,0,50,0,0,0,20,100,-100,0,0,0,0
    80,80,80,0,0,0,20,0,0,0,0,50,0
    0,0,0,0,0,0,20,100,0,0,0,0,0
    10,0,0,0,0,0,650,100,0,0,0,0,0

    """

  with_tool(() => {
    write_file("p.csv", points)
    write_file("s.csv", metal)
    options = "--strength s.csv --fixed heat --load 2 --margins /dev/stdout"
    printed = run_command("check {each("p.csv", "-")} {options}", input: points)
    expect printed.exit_code == 0 and printed.stdout == expected
  })
}

test "a fixed stress comes from a pipe, in any case, and is named as it was given" with scenarios {
  expected = """
    3 points at load 1.8, where 1 is the stresses as given, on top of the fixed stress Heat

    Theory                  First damage at load  Least margin  Safe  Failed  Unknown
    pull (Rankine)                       2.01406       +11.89%     3       0        0
    shear (Tresca)                       1.02693       -42.95%     2       1        0
    distortion (von Mises)               1.18836       -33.98%     2       1        0

    Yields first  Point  Greatest     Least  Temperature  Strength
    pull              2   48.1395  -98.5061          310       150
    shear             2   48.1395  -98.5061          310       150
    distortion        2   48.1395  -98.5061          310       150

    The theories disagree about 1 point.
    ..  all say safe               2
    SD  shear and distortion fail  1

    Map of the points in the file's order, 2 to a row:
    ..SD
    ..

    """

  points = """
    temperature,HEAT_SXZ,HEAT_SZY,HEAT_SYX,HEAT_SZZ,HEAT_SYY,HEAT_SXX,sxx,syy,szz,sxy,syz,szx,weld_sxx
    70,10,-20,30,25,-40,60,-35,70,15,-45,25,40,999
    310,-26,18,12,-55,-30,-80,90,20,-40,35,-10,15,999
    20,5,10,-15,120,95,110,45,50,40,8,-6,12,999

    """

  with_tool(() => {
    write_file("s.csv", metal)
    expect run_command("check - --strength s.csv --fixed Heat --load 1.8", input: points)
      == CommandResult { stdout: expected }
  })
}

test "a fixed stress's missing column is refused, and so is a bad cell that's too hot"
    with scenarios {
  columns = header_with("weld")
  with_tool(() => {
    expect check_files(
      columns.replace(",weld_szx", "") + "100,0,0,0,0,0,20,50,0,0,0,0\n",
      metal,
      "--fixed weld",
    ) == refused("p.csv: line 1: the header has no column for weld_szx")

    lines = "100,0,0,0,0,0,20,50,0,0,0,0,0\n100,0,0,0,0,0,650,50,,0,0,0,0\n"
    expect check_files(columns + lines, metal, "--fixed weld --margins /dev/stdout")
      == refused("p.csv: line 3: weld_syy isn't a finite number")
  })
}

test "points that fail before any load are counted, after the other warnings" with scenarios {
  expected = """
    5 points at load 1, where 1 is the stresses as given, on top of the fixed stress weld

    Theory                  First damage at load  Least margin  Safe  Failed  Unknown
    pull (Rankine)                             0         -100%     2       2        1
    shear (Tresca)                             0         -100%     1       3        1
    distortion (von Mises)                     0         -100%     2       2        1

    Yields first  Point  Greatest  Least  Temperature  Strength
    pull              2       100      0           20       250
    shear             2       100      0           20       250
    distortion        2       100      0           20       250

    Hotter than the strength data, which ends at 500: 1 point.
    These are unknown, and could yield before the loads above.
    Colder than the strength data, and given its strength at 20: 1 point.
    Failed before any load: 2 by pull, 3 by shear, 2 by distortion.

    The theories disagree about 1 point.
    ..  all say safe      1
    ??  unknown: too hot  1
    ##  all say failed    2
    SS  only shear fails  1

    Map of the points in the file's order, 3 to a row:
    ..##SS
    ??##

    """

  with_tool(() => {
    expect check_files(header_with("weld") + welded_lines, metal, "--fixed weld --map m.svg")
      == CommandResult { stdout: expected }
  })
}

test "the count of failures before any load has commas, and is given if just one theory has any"
    with scenarios {
  points = header_with("weld") + "1,0,0,0,0,0,20,0,0,0,135,0,0\n".repeat(1001)
  with_tool(() => {
    expect check_files(points, metal, "--fixed weld").stdout
      .contains("\n\nFailed before any load: 0 by pull, 1,001 by shear, 0 by distortion.\n\n")
  })
}

test "a point with no strength fails before any load, which only --fixed warns of" with scenarios {
  points = header_with("weld") + "1,0,0,0,0,0,1300,0,0,0,0,0,0\n"
  with_tool(() => {
    expect row(check_files(points, melting, "--fixed weld").stdout, "Failed")
      == "Failed before any load: 1 by pull, 1 by shear, 1 by distortion."
    expect row(check_files(points, melting).stdout, "Failed") == ""
  })
}

test "a fixed stress of all zeros changes no number in any output" (seed: u32) with scenarios {
  var rng = random.new(seed)
  lines =
    List.filled_by(1 + rng.below(40), _ => any_point(edit rng).replace("\n", ",0,0,0,0,0,0\n"))
  options = "--load {[0.7, 1.0, 3.0][rng.below(3)]} --margins /dev/stdout --map m.svg"
  with_tool(() => {
    [without, on_top] = ["", "--fixed none"].map(option => {
      printed = check_files(header_with("none") + lines.join(""), melting, "{options} {option}")
      expect printed.exit_code == 0

      // Just the headings and the warning differ.
      [printed.stdout, printed.stderr, saved_picture()].flat_map(output => {
        output.replace(", on top of the fixed stress none", "").lines().filter_map(line => {
          is_frame = line.starts_with("<svg ") or line.contains("#ffffff")
          if line.is_empty() or is_frame or line.contains("Failed before") {
            none
          } else {
            Text(line)
          }
        })
      })
    }) else panic("there are two runs")

    expect on_top == without
  })
}
