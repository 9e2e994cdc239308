// The README's examples run as they're shown.
import server/scenarios { run_command, write_file }
import ../units
import ./tool { check_files, metal, peened, steel, with_tool, with_units }

const readme: [u8] = embed "../../README.md"

test "the README's example of a fixed stress runs as shown" with scenarios {
  section = readme.utf8()?.cut_text("## A fixed stress\n").1 else panic("it has that section")
  example = section.cut_text("\n## ").0.lines().filter_map(line => line.strip_prefix("    "))
  (command, shown) = (example[0], example[1..])
  with_tool(() => {
    write_file("examples/peened.csv", peened)
    write_file("examples/steel.csv", steel)
    printed = run_command(command.trim_prefix("out/yields ")).stdout
    expect shown.size == 5
      and printed.lines().filter(line => not line.is_empty()).first_items(5) == shown
  })
}

test "the README's example of units is accepted, and the units that it lists are known"
    with scenarios {
  section = readme.utf8()?.cut_text("## Units\n").1 else panic("it has that section")
  lines = section.cut_text("\n## ").0.lines()
  listed = lines.filter(line => line.starts_with("| ")).flat_map(line => {
    line.split('`').list().chunks(2).filter_map(pair => pair.get(1))
  })

  expect listed.size > 30 and listed.all(unit => units.quantity_of(unit) is not none)
  example = lines.filter_map(line => line.strip_prefix("    ")).join("\n")
  with_tool(() => {
    expect check_files("{example}\n", with_units(metal, "°C,MPa")).stdout.starts_with("1 point at ")
  })
}
