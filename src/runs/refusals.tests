// Input that stops the run, and the line that's named.
import server/scenarios { CommandResult, run_command, write_file }
import ./tool { check_files, check_points, header, metal, refused, row, with_tool }

test "bad input stops the run, with no report" with scenarios {
  with_tool(() => {
    expect check_points("1,2,3,4,5,6,7\n\n1,2,3,4,5,6\n")
      == refused("-: line 4: it has 6 cells, and the header has 7")
    expect check_points("") == refused("-: it has no points")
    expect run_command("check - --strength steel", input: "") == refused("-: it has no points")
    expect run_command("check gone --strength steel") == refused("gone: no such file or folder")
    expect run_command("check textbook --strength textbook")
      == refused("textbook: line 2: the header has no column for strength")
    expect check_points("1,2,3,4,5,6,7", "--along x")
      == refused("-: --along needs positions, in the columns x, y and z")
    for load in ["0", "-1", "inf", "nan"] {
      expect check_points("1,2,3,4,5,6,7", "--load {load}").exit_code == 2
    }
  })
}

test "a strength that rises with temperature is refused, and a level one isn't" with scenarios {
  with_tool(() => {
    expect check_files(
      "{header}100,0,0,0,0,0,20\n",
      "temperature,strength\n20,250\n120,250\n200,260\n",
    )
      == refused(
        "s.csv: line 4: the strength rises with temperature, and it has to fall or stay level"
      )
  })
}

test "a long input keeps its order and its line numbers" with scenarios {
  filler = "1,0,0,0,0,0,20\n# {"-".repeat(4000)}\n".repeat(100)
  with_tool(() => {
    printed = check_points("{filler}500,0,0,0,0,0,20\n{filler}").stdout
    expect row(printed, "pull") == "pull (Rankine) 0.5 -50% 200 1 0"
    expect row(printed, "pull  ") == "pull 101 500 0 20 250"
    expect check_points("{filler}1,x,0,0,0,0,20\n{filler}y\n")
      == refused("-: line 202: syy isn't a finite number")

    write_file("long", "{header}{filler}500,0,0,0,0,0,20\n{filler}")
    expect run_command("check long --strength steel").stdout == printed
    write_file("long", "{header}{filler}1,x,0,0,0,0,20\n{filler}y\n")
    expect run_command("check long --strength steel")
      == refused("long: line 202: syy isn't a finite number")
  })
}

const open_quote = "a quoted cell can't hold a comma or a line break"

test "a quoted comma is refused, even in a row that leaves off its last cell" with scenarios {
  points = """
    part,node,sxx,syy,szz,sxy,syz,szx,temperature,note
    flange,1,10,0,0,0,0,0,20,ok
    "web, left",2,200,0,0,0,0,0,450

    """

  with_tool(() => {
    expect check_files(points, metal) == refused("p.csv: line 3: {open_quote}")
  })
}

test "a quoted comma is refused in the strength data, even in a short row" with scenarios {
  strengths = """
    grade,batch,temperature,strength,note
    S235,650,20,250,ok
    "S235, rolled",700,200,130

    """

  with_tool(() => {
    expect check_files("{header}180,0,0,0,0,0,200\n", strengths)
      == refused("s.csv: line 3: {open_quote}")
  })
}

test "a quoted line break is refused where the quote opens" with scenarios {
  points = """
    sxx,syy,szz,sxy,syz,szx,temperature,note
    10,0,0,0,0,0,20,"was
    900,0,0,0,0,0,20,before"

    """

  with_tool(() => {
    expect check_files(points, metal) == refused("p.csv: line 2: {open_quote}")
  })
}

test "quotes do no harm if they're closed, in a comment, or don't start a cell" with scenarios {
  expected = """
    2 points at load 1, where 1 is the stresses as given

    Theory                  First damage at load  Least margin  Safe  Failed  Unknown
    pull (Rankine)                          1.25          +25%     2       0        0
    shear (Tresca)                      0.909091       -9.091%     1       1        0
    distortion (von Mises)               1.04973       +4.973%     2       0        0

    Yields first  Point  Greatest  Least  Temperature  Strength
    pull              1       200      0           20       250
    shear             2       110   -110          120       200
    distortion        2       110   -110          120       200

    The theories disagree about 1 point.
    ..  all say safe      1
    SS  only shear fails  1

    Map of the points in the file's order, 2 to a row:
    ..SS

    """

  points = """
    part,sxx,syy,szz,sxy,syz,szx,temperature,note
    # "a note, left open
    "web","200",0,0,0,0,0,20,3" bolt
    "3"" bolt",0,0,0,110,0,0,120,""

    """

  with_tool(() => {
    expect check_files(points, metal) == CommandResult { stdout: expected }
  })
}
