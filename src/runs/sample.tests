// The sample plate.
import server/scenarios { CommandResult, run_command }
import ./tool { row, with_tool }

test "the sample always starts with the same points" with scenarios {
  expected = """
    x,y,sxx,syy,szz,sxy,syz,szx,temperature
    -1.96098,-2.1508,141.4992,-38.2365,30.9788,-3.2035,0,0,52.09
    -3.92196,0.6984,106.6531,-24.3952,24.6774,6.6334,0,0,40.74
    2.11706,-1.4524,127.102,-43.4841,25.0853,18.8832,0,0,229.57

    """

  with_tool(() => {
    expect run_command("sample --points 3") == CommandResult { stdout: expected }
  })
}

test "the sample can be checked, and shows each way that the theories disagree" with scenarios {
  with_tool(() => {
    plate = run_command("sample --points 1000").stdout
    printed = run_command("check - --strength steel", input: plate).stdout
    expect printed.starts_with("1,000 points at load 1")
    for symbol in ["??", "##", "PP", "SS", "PS", "SD"] { expect row(printed, "{symbol}  ") != "" }
  })
}
