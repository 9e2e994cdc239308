// The README's examples run as they're shown.
import server/scenarios { run_command, write_file }
import ../units
import ./tool { check_files, metal, peened, steel, textbook, with_tool, with_units }

const readme: [u8] = embed "../../README.md"

fn section(title: Str) -> Text {
  rest = readme.utf8()?.cut_text("## {title}\n").1 else panic("it has that section")
  rest.cut_text("\n## ").0
}

// The text as the README would show it, indented and between blank lines.
fn as_shown(text: Str) -> Text {
  lines = text.lines().map(line => if line.is_empty() { Text("\n") } else { "    {line}\n" })
  "\n\n{lines.join("")}\n"
}

test "the README's first example shows its inputs and its report as they are" with scenarios {
  example = section("A first run")
  command = example.cut_text("    out/yields ").1?.cut('\n').0 else panic("it has a command")
  with_tool(() => {
    for (name, contents) in [("examples/textbook.csv", textbook), ("examples/steel.csv", steel)] {
      write_file(name, contents)
      expect example.contains("{name}:{as_shown(contents.utf8_lossy())}")
    }

    printed = run_command(command)
    expect printed.exit_code == 0 and example.contains("report:{as_shown(printed.stdout)}")
  })
}

test "the README's example of a fixed stress runs as shown" with scenarios {
  example = section("A fixed stress").lines().filter_map(line => line.strip_prefix("    "))
  (command, shown) = (example[0], example[1..])
  with_tool(() => {
    write_file("examples/peened.csv", peened)
    write_file("examples/steel.csv", steel)
    printed = run_command(command.trim_prefix("out/yields ")).stdout
    expect shown.size == 5
      and printed.lines().filter(line => not line.is_empty()).first_items(5) == shown
  })
}

test "the README's example of units is accepted, and the units that it lists are known"
    with scenarios {
  lines = section("Units").lines()
  listed = lines.filter(line => line.starts_with("| ")).flat_map(line => {
    line.split('`').list().chunks(2).filter_map(pair => pair.get(1))
  })

  expect listed.size > 30 and listed.all(unit => units.quantity_of(unit) is not none)
  example = lines.filter_map(line => line.strip_prefix("    ")).join("\n")
  with_tool(() => {
    expect check_files("{example}\n", with_units(metal, "°C,MPa")).stdout.starts_with("1 point at ")
  })
}
