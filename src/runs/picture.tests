// The maps that --map saves, and their legends.
import server/scenarios { CommandResult, run_command, write_file }
import ../summary
import ./drawn {
  failed_color, plotted_cells, safe_color, saved_picture, saved_plot, saved_verdict_map,
  shear_only_color,
}
import ./tool { check_files, header, header_with, metal, with_tool }

test "the picture has six maps, and explains just the shades that it uses" with scenarios {
  with_tool(() => {
    expect run_command("check textbook --strength steel --map m.svg").exit_code == 0
    image = saved_picture()
    expect image.starts_with("<svg ") and image.ends_with("</svg>\n")
    expect image.count("crispEdges") == 6
    expect image.contains("First damage at load: 0.78125")
    expect image.contains("only pull fails") and not image.contains("pull and shear fail")

    // Point 4 starts the second row. It's safe by 56% under pull, and fails by 22% under shear and
    // by 9.8% under distortion.
    panels = image.split_text("crispEdges").list()
    for i, color in ["#b5d5e8", "#d6604d", "#f4a582"] {
      expect panels[i + 1].lines().any(line => line.contains("M0 1h") and line.contains(color))
    }

    // Its highest load is twice its lowest.
    expect panels[5].lines().any(line => line.contains("M0 1h") and line.contains("#3f007d"))

    // Point 5 is in the middle of the second row, and only the pull theory fails it.
    expect image.contains("<path d='M1 1h1v1h-1z' fill='#e69f00'/>")
  })
}

test "the legend is true of a margin that's exactly at the edge of a band" with scenarios {
  (strength, label) = each(
    (400, "safe, by 50% to 100%"),
    (300, "safe, by 15% to 50%"),
    (230, "safe, by up to 15%"),
    (200, "failed, with a margin down to -10%"),
    (180, "failed, with a margin from -10% to -25%"),
    (150, "failed, with a margin of -25% or less"),
  )

  with_tool(() => {
    write_file("metal", "temperature,strength\n20,{strength}\n")
    _ = run_command("check - --strength metal --map m.svg", input: "{header}200,0,0,0,0,0,20")
    expect saved_picture().count(">{label}<") == 3
  })
}

test "the picture's legends list the verdicts in the report's order" with scenarios {
  with_tool(() => {
    printed = run_command("check textbook --strength steel --map m.svg").stdout
    labels = summary.Verdict.all.map(verdict => verdict.label)
    in_report = labels
      .filter(label => printed.contains(label))
      .sorted_by(label => printed.cut_text(label).0.size)
    for (panel, count) in [(saved_verdict_map(), 6), (saved_plot(), 5)] {
      places = in_report.filter_map(label => panel.find_bytes(">{label}<"))
      expect places.size == count and places.is_sorted()
    }
  })
}

test "the picture widens for a long heading or warning, and escapes the name" with scenarios {
  (name, stress, width) =
    each(("a<b", 0, 1240), ("a<b", 300, 1360), ("a<b{"c".repeat(50)}", 0, 1676))
  with_tool(() => {
    points = "{header_with(name)}1,0,0,0,0,0,20,{stress},0,0,0,0,0\n"
    expect check_files(points, metal, "--fixed {name} --map m.svg").exit_code == 0
    image = saved_picture()
    expect image.contains(" width='{width}' ") and image.contains("the fixed stress a&lt;b")
  })
}

// A stress and a temperature for each verdict that's possible, with its symbol and its color. The
// more theories fail one, the later it comes.
const verdicts_by_damage: List<([Int; 6], Int, Text, Text)> = [
  ([10, 0, 0, 0, 0, 0], 20, "..", safe_color),
  ([900, 0, 0, 0, 0, 0], 600, "??", "#8c8c8c"),
  ([0, 0, 0, 135, 0, 0], 20, "SS", shear_only_color),
  ([260, 260, 260, 0, 0, 0], 20, "PP", "#e69f00"),
  ([0, 0, 0, 150, 0, 0], 20, "SD", "#0072b2"),
  ([260, 130, 0, 0, 0, 0], 20, "PS", "#cc79a7"),
  ([900, 0, 0, 0, 0, 0], 20, "##", failed_color),
]

// Checks points with these verdicts, all in one place. Each has its stress as a fixed one, which
// the load takes away, so they share a cell of the plot too.
fn check_in_one_cell(chosen: [Int]) -> CommandResult {
  lines = chosen.map(i => {
    (stress, temperature, _, _) = verdicts_by_damage[i]
    cells = stress.map(x => -x) + [temperature] + stress.map(x => x)
    "0,0,{cells.map(x => "{x}").join(",")}\n"
  })

  check_files("x,y,{header_with("weld")}{lines.join("")}", metal, "--fixed weld --map m.svg")
}

test "of any two verdicts in a cell, both maps and the plot show the worse" with scenarios {
  chosen = [each(0..verdicts_by_damage.size), each(0..verdicts_by_damage.size)]
  (_, _, symbol, color) = verdicts_by_damage[max(chosen[0], chosen[1])]
  with_tool(() => {
    expect check_in_one_cell(chosen).stdout.ends_with(" up:\n{symbol}\n")
    expect plotted_cells(saved_verdict_map()).values() == [color]

    // The plot leaves out an unknown point.
    plotted = chosen.filter(i => verdicts_by_damage[i].2 != "??").sorted().last_items(1)
    expect plotted_cells(saved_plot()).values() == plotted.map(i => verdicts_by_damage[i].3)
  })
}
