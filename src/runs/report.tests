// The report's tables and its map.
import server/scenarios { CommandResult, run_command, write_file }
import ./tool { check_files, check_points, header, metal, row, with_tool }

test "the report on the textbook's cases" with scenarios {
  expected = """
    6 points at load 1, where 1 is the stresses as given

    Theory                  First damage at load  Least margin  Safe  Failed  Unknown
    pull (Rankine)                      0.833334       -16.67%     3       2        1
    shear (Tresca)                       0.78125       -21.88%     2       3        1
    distortion (von Mises)               0.90211       -9.789%     3       2        1

    Yields first  Point  Greatest  Least  Temperature  Strength
    pull              5       300    300           20       250
    shear             4       160   -160           20       250
    distortion        4       160   -160           20       250

    Hotter than the strength data, which ends at 500: 1 point.
    These are unknown, and could yield before the loads above.

    The theories disagree about 3 points.
    ..  all say safe               1
    ??  unknown: too hot           1
    ##  all say failed             1
    SD  shear and distortion fail  1
    SS  only shear fails           1
    PP  only pull fails            1

    Map of the points in the file's order, 3 to a row:
    ..##SS
    SDPP??

    """

  with_tool(() => {
    expect run_command("check textbook --strength steel") == CommandResult { stdout: expected }
  })
}

test "the load that's reported does damage, and one just below it doesn't" with scenarios {
  with_tool(() => {
    at = run_command("check textbook --strength steel --load 0.833334").stdout
    below = run_command("check textbook --strength steel --load 0.833333").stdout
    expect row(at, "pull").ends_with(" 4 1 1")
    expect row(below, "pull").ends_with(" 5 0 1")
  })
}

test "parts that never yield, or are all too hot, or are colder than the data" with scenarios {
  with_tool(() => {
    pressed = check_points("-250,-250,-250,0,0,0,-40").stdout
    expect row(pressed, "pull") == "pull (Rankine) 1 0% 0 1 0"
    expect row(pressed, "shear") == "shear (Tresca) never infinite 1 0 0"
    expect row(pressed, "Colder").ends_with("given its strength at 20: 1 point.")
    expect row(check_points("1,0,0,0,0,0,501").stdout, "pull")
      == "pull (Rankine) unknown unknown 0 0 1"
  })
}

test "a theory that never predicts damage names no point" with scenarios {
  expected = """
    2 points at load 1, where 1 is the stresses as given

    Theory                  First damage at load  Least margin  Safe  Failed  Unknown
    pull (Rankine)                             1            0%     1       1        0
    shear (Tresca)                         never      infinite     2       0        0
    distortion (von Mises)                 never      infinite     2       0        0

    Yields first  Point  Greatest  Least  Temperature  Strength
    pull              1      -250   -250           20       250

    The theories disagree about 1 point.
    ..  all say safe     1
    PP  only pull fails  1

    Map of the points in the file's order, 2 to a row:
    PP..

    """

  with_tool(() => {
    expect check_files("{header}-250,-250,-250,0,0,0,20\n0,0,0,0,0,0,20\n", metal)
      == CommandResult { stdout: expected }
  })
}

test "a stress too large for a float fails, even against the greatest strength" with scenarios {
  with_tool(() => {
    write_file("huge", "temperature,strength\n0,{F64.max_value()}\n100,2.9937604643020797e292\n")
    points = "{header}1,0,0,0,0,0,100\n1.7e308,-1.7e308,0,0,0,0,1e-300\n"
    printed = run_command("check - --strength huge", input: points).stdout
    expect row(printed, "shear") == "shear (Tresca) 0 -100% 1 1 0"
    expect row(printed, "shear  ").starts_with("shear 2 ")
  })
}

test "the report has the first point's position, and looks along the chosen axis" with scenarios {
  points = "x,y,z,{header}0,0,0,1,0,0,0,0,0,20\n3,1,2,500,0,0,0,0,0,20\n"
  (option, across, up) = each(
    ("", "x from 0 to 3", "z from 0 to 2"),
    ("--along x", "y from 0 to 1", "z from 0 to 2"),
    ("--along y", "x from 0 to 3", "z from 0 to 2"),
    ("--along z", "x from 0 to 3", "y from 0 to 1"),
  )

  with_tool(() => {
    printed = run_command("check - --strength steel {option}", input: points).stdout
    expect row(printed, "pull  ") == "pull 2 500 0 20 250 3, 1, 2"
    expect row(printed, "Map") == "Map of {across} across, and {up} up:"
  })
}

test "the report on a solid part changes only its map with --along" with scenarios {
  tables = """
    4 points at load 1, where 1 is the stresses as given

    Theory                  First damage at load  Least margin  Safe  Failed  Unknown
    pull (Rankine)                      0.952381       -4.762%     2       1        1
    shear (Tresca)                      0.925926       -7.407%     1       2        1
    distortion (von Mises)              0.952381       -4.762%     2       1        1

    Yields first  Point  Greatest  Least  Temperature  Strength  Position
    pull              4       210      0          120       200  4, 0, 4
    shear             2       135   -135           20       250  4, 1, 0
    distortion        4       210      0          120       200  4, 0, 4

    Hotter than the strength data, which ends at 500: 1 point.
    These are unknown, and could yield before the loads above.

    The theories disagree about 1 point.
    ..  all say safe      1
    ??  unknown: too hot  1
    ##  all say failed    1
    SS  only shear fails  1


    """

  points = """
    x,y,z,sxx,syy,szz,sxy,syz,szx,temperature
    0,0,0,100,0,0,0,0,0,20
    4,1,0,0,0,0,0,0,135,20
    0,1,4,10,0,0,0,0,0,600
    4,0,4,210,0,0,0,0,0,120

    """

  (option, map) = each(
    ("", "Map of x from 0 to 4 across, and z from 0 to 4 up:\n??    ##\n\n\n..    SS\n"),
    ("--along x", "Map of y from 0 to 1 across, and z from 0 to 4 up:\n##\n\n\nSS\n"),
  )

  with_tool(() => {
    expect check_files(points, metal, option) == CommandResult { stdout: tables + map }
  })
}

test "where points share a cell, the map shows the one that the most theories fail" with scenarios {
  expected = """
    8 points at load 1, where 1 is the stresses as given

    Theory                  First damage at load  Least margin  Safe  Failed  Unknown
    pull (Rankine)                      0.277778       -72.22%     5       2        1
    shear (Tresca)                      0.277778       -72.22%     1       6        1
    distortion (von Mises)              0.277778       -72.22%     5       2        1

    Yields first  Point  Greatest  Least  Temperature  Strength  Position
    pull              1       900      0           20       250  0, 0, 0
    shear             1       900      0           20       250  0, 0, 0
    distortion        1       900      0           20       250  0, 0, 0

    Hotter than the strength data, which ends at 500: 1 point.
    These are unknown, and could yield before the loads above.

    The theories disagree about 6 points.
    ??  unknown: too hot           1
    ##  all say failed             1
    SD  shear and distortion fail  1
    SS  only shear fails           4
    PP  only pull fails            1

    Map of x from 0 to 1 across, and y from 0 to 1 up:
    SS    PP


    ##    SD

    """

  points = """
    x,y,sxx,syy,szz,sxy,syz,szx,temperature
    0,0,900,0,0,0,0,0,20
    0,0,0,0,0,135,0,0,20
    1,0,0,0,0,135,0,0,20
    1,0,0,0,0,150,0,0,20
    0,1,10,0,0,0,0,0,600
    0,1,0,0,0,135,0,0,20
    1,1,260,260,260,0,0,0,20
    1,1,0,0,0,135,0,0,20

    """

  with_tool(() => {
    expect check_files(points, metal) == CommandResult { stdout: expected }
  })
}
