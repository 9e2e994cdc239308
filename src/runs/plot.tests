// The picture's plot of stresses.
import random
import server/scenarios { CommandResult }
import ./drawn {
  failed_color, plotted_cells, safe_color, saved_picture, saved_plot, shear_only_color,
}
import ./tool {
  any_point, check_files, header, header_with, melting, metal, saved_file, welded_lines, with_tool,
}

test "the plot of stresses shows points with no strength, and counts the unknown" with scenarios {
  expected = """
    4 points at load 1, where 1 is the stresses as given

    Theory                  First damage at load  Least margin  Safe  Failed  Unknown
    pull (Rankine)                             0         -100%     1       2        1
    shear (Tresca)                             0         -100%     1       2        1
    distortion (von Mises)                     0         -100%     1       2        1

    Yields first  Point  Greatest  Least  Temperature  Strength
    pull              2       100      0         1300         0
    shear             2       100      0         1300         0
    distortion        2       100      0         1300         0

    Hotter than the strength data, which ends at 1500: 1 point.
    These are unknown, and could yield before the loads above.

    The theories disagree about 0 points.
    ..  all say safe      1
    ??  unknown: too hot  1
    ##  all say failed    2

    Map of the points in the file's order, 2 to a row:
    ..##
    ##??

    """

  lines = "100,0,0,0,0,0,20\n100,0,0,0,0,0,1300\n0,0,0,50,0,0,1300\n100,0,0,0,0,0,1600\n"
  with_tool(() => {
    expect check_files(header + lines, melting, "--map m.svg") == CommandResult { stdout: expected }

    // These are (0.4, 0), (2, 0) and (2, -2), with 15 cells to a unit.
    plot = saved_plot()
    cells = plotted_cells(plot)
    expect cells.size == 3 and cells.get((36, 30)) == safe_color
    expect cells.get((59, 30)) == failed_color and cells.get((59, 59)) == failed_color
    expect plot.contains(">all say failed<") and plot.contains(">left out as too hot: 1 point<")
  })
}

// The cell, of 60 from -2 to 2, for a stress and a strength that were printed. With no strength, a
// stress goes to the edge on its own side, unless it's 0.
fn plain_place(stress: F64, strength: F64, load: F64) -> Int {
  share = if stress == 0.0 {
    0.0
  } else if strength == 0.0 {
    2.0.copysign(stress)
  } else {
    load * stress / strength
  }

  (30.0 + 15.0 * share).floor().to_int_clamped(0, 59)
}

test "every failed point is on the plot, never behind a safe one" (seed: u32) with scenarios {
  var rng = random.new(seed)
  points = header + List.filled_by(1 + rng.below(200), _ => any_point(edit rng)).join("")
  (zero, load) = (["0", "-0"][rng.below(2)], [1.0, 3.0][rng.below(2)])
  with_tool(() => {
    strengths = "temperature,strength\n20,150\n1200,{zero}\n1500,{zero}\n"
    expect check_files(points, strengths, "--load {load} --margins out --map m.svg").exit_code == 0
    saved = saved_file("out")

    var is_safe = Map<(Int, Int), Bool>()
    for line in saved.lines()[1..].filter(each_line => not each_line.ends_with("unknown")) {
      [greatest, least, strength] = line.split(',').list()[2..5].map(cell => {
        cell.replace("Infinity", "1e308").to_float() else panic("it's a number")
      }) else panic("they're three")

      cell = (plain_place(greatest, strength, load), plain_place(-least, strength, load))
      is_safe[cell] = (is_safe.get(cell) else true) and not line.contains("failed")
    }

    plot = saved_plot()
    expect Map.of_pairs(plotted_cells(plot).map((cell, color) => (cell, color == safe_color)))
      == is_safe

    unknown = points.count(",1600\n")
    expect plot.count("left out") == Int(unknown > 0)
    expect plot.contains(">left out as too hot: {unknown.with_noun("point", "points")}<")
      == (unknown > 0)
  })
}

test "a large part's finer plot has every failed point, never behind a safe one" with scenarios {
  lines = "0,0,0,0,0,0,20\n".repeat(3000) + "1,0,0,0,0,0,1600\n".repeat(2029)
  with_tool(() => {
    melted = "0,0,0,0,0,0,1300\n-1,0,0,0,0,0,1300\n1,1,1,0,0,0,1300\n"
    expect check_files(header + melted + lines, melting, "--map m.svg").exit_code == 0
    plot = saved_plot()
    expect plotted_cells(plot)
      == Map.of([(90, 90), (90, 179), (179, 0)], cell => (cell, Text(failed_color)))
    expect plot.contains(">left out as too hot: 2,029 points<")
  })
}

test "the plot has a point that failed before any load inside the limits, and says why"
    with scenarios {
  with_tool(() => {
    _ = check_files(header_with("weld") + welded_lines, metal, "--fixed weld --map m.svg")
    expect saved_picture().count(
      ">5 points at load 1, where 1 is the stresses as given, on top of the fixed stress weld<"
    ) == 1

    // These are (0.8, 0), (0.4, 0), (0.4, -0.4) and (1, 0), with 15 cells to a unit. The first is
    // on the edge of two cells, and gets the one that it gets without --fixed.
    plot = saved_plot()
    cells = plotted_cells(plot)
    expect cells.size == 4 and cells.get((41, 30)) == safe_color
    expect cells.get((36, 30)) == failed_color and cells.get((36, 36)) == shear_only_color
    expect cells.get((45, 30)) == failed_color
    expect plot.contains(">left out as too hot: 1 point<")
    expect plot.contains(">Failed before any load: 2 by pull, 3 by shear, 2 by distortion.<")
  })
}

test "the plot has each point at its whole stress, with its own verdict" (seed: u32)
    with scenarios {
  var rng = random.new(seed), points = header_with("weld"), is_safe = Map<(Int, Int), Bool>()
  var has_early_failure = false
  load = [0.25, 1.0, 3.0][rng.below(3)]
  for _ in 0..=rng.below(20) {
    // With a strength of 150, each whole stress is in the middle of a cell.
    fixed = List.filled_by(3, _ => F64(10 * rng.below(20) - 95))
    ordinary = List.filled_by(3, _ => F64(40 * (rng.below(5) - 2)))
    points.add(
      "{ordinary.map(x => "{x}").join(",")},0,0,0,20,{fixed.map(x => "{x}").join(",")},0,0,0\n"
    )

    // A stress that's safe at both ends of a straight line is safe all along it.
    [before, after] = [0.0, load].map(
      at => List.filled_by(3, i => fixed[i] + at * ordinary[i]).sorted()
    ) else panic("there are two ends")
    [holds_before, holds_after] = [before, after].map(
      p => max(p[2] - p[0], max(p[2], -p[0])) < 150.0
    ) else panic("there are two ends")
    cell = (plain_place(after[2], 150.0, 1.0), plain_place(-after[0], 150.0, 1.0))
    is_safe[cell] = (is_safe.get(cell) else true) and holds_before and holds_after
    has_early_failure = has_early_failure or not holds_before
  }

  with_tool(() => {
    options = "--fixed weld --load {load} --map m.svg"
    expect check_files(points, "temperature,strength\n20,150\n", options).exit_code == 0
    plot = saved_plot()
    expect Map.of_pairs(plotted_cells(plot).map((cell, color) => (cell, color == safe_color)))
      == is_safe
    expect plot.contains("Failed before any load") == has_early_failure
  })
}

test "with no strength, or at any load, the plot goes by the whole stress" with scenarios {
  (line, load, cell) = each(
    ("-100,0,0,0,0,0,1300,150,0,0,0,0,0", "1", (59, 30)),
    ("-100,0,0,0,0,0,1300,150,0,0,0,0,0", "1.5", (30, 30)),
    ("-100,0,0,0,0,0,1300,150,0,0,0,0,0", "2", (30, 59)),
    ("0,0,0,1e300,0,0,20,100,0,0,0,0,0", "1e300", (59, 59)),
    ("0,0,0,0,0,0,20,110,0,0,0,0,0", "1e308", (36, 30)),
    ("1,0,0,0,0,0,20,110,0,0,0,0,0", "1e-308", (36, 30)),
  )

  with_tool(() => {
    _ = check_files(
      "{header_with("weld")}{line}\n",
      melting,
      "--fixed weld --load {load} --map m.svg",
    )
    expect plotted_cells(saved_plot()).keys() == [cell]
  })
}
