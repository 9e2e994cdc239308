// The command line. The tests of what a run does are in runs/, by subject.
import random
import server/scenarios { read_file, run_command, write_file }
import ./written { fixed_names }
import ./runs/tool { check_files, header_with, metal, peened, row, with_tool }

test "a second --fixed is refused" with scenarios {
  points = """
    {header_with("weld").trim_end()},{fixed_names("bolt")}
    100,0,0,0,0,0,20,180,0,0,0,0,0,20,0,0,0,0,0

    """

  with_tool(() => {
    printed = check_files(points, metal, "--fixed weld --fixed bolt")
    expect printed.exit_code == 2 and printed.stdout == "" and printed.stderr.contains("--fixed")
  })
}

test "a run that gives any answer has used every --fixed that it was given" (seed: u32)
    with scenarios {
  var rng = random.new(seed)
  names = List.filled_by(rng.below(4), _ => ["weld", "WELD", "bolt"][rng.below(3)])
  var words: List<Text> = ["p.csv", "--strength s.csv", "--margins out", "--map m.svg"]
  words.extend(names.map(name => "--fixed{[" ", "="][rng.below(2)]}{name}"))
  rng.shuffle(edit words)

  columns = "{header_with("weld").trim_end()},{fixed_names("bolt")}\n"
  with_tool(() => {
    write_file("p.csv", "{columns}100,0,0,0,0,0,20,180,0,0,0,0,0,20,0,0,0,0,0\n")
    write_file("s.csv", metal)
    printed = run_command("check {words.join(" ")}")
    if names.size > 1 {
      expect printed.exit_code == 2 and printed.stdout == "" and printed.stderr.contains("--fixed")
      expect read_file("out") is none and read_file("m.svg") is none
    } else {
      whole = 100 + names.sum(name => if name == "bolt" { 20 } else { 180 })
      expect row(printed.stdout, "pull  ") == "pull 1 {whole} 0 20 250"
    }
  })
}

test "a file may be named --fixed, and another option may be given twice" with scenarios {
  with_tool(() => {
    write_file("--fixed", peened)
    options = "--fixed peen --strength steel --map=--fixed=a --load 3 --load 2"
    expect run_command("check {options} -- --fixed").stdout.starts_with("2 points at load 2, ")
  })
}
