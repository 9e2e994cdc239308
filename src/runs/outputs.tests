// Where the outputs go, and what happens if they can't be saved.
import server/scenarios { CommandResult, read_file, run_command, write_file }
import ./tool {
  check_files, check_points, header, metal, refused, saved_file, steel, textbook, with_tool,
}

test "an output never replaces an input, and one that can't be saved is an error" with scenarios {
  with_tool(() => {
    expect run_command("check textbook --strength steel --margins ./textbook").exit_code == 2
    expect run_command("check textbook --strength steel --margins steel").exit_code == 2
    expect run_command("check textbook --strength steel --map textbook").exit_code == 2
    expect run_command("check textbook --strength steel --map out --margins ./out").exit_code == 2
    expect read_file("textbook")?.bytes == textbook and read_file("steel")?.bytes == steel
    expect run_command("check textbook --strength steel --margins gone/out").exit_code == 3
  })
}

test "an output that's refused or can't be saved is named, and there's no report" with scenarios {
  points = "{header}100,0,0,0,0,0,20\n"
  with_tool(() => {
    expect check_files(points, metal, "--margins ./p.csv")
      == refused("./p.csv: saving to it would overwrite another of this run's files")

    printed = check_files(points, metal, "--map gone/m.svg")
    expect printed.exit_code == 3 and printed.stdout == "" and printed.stderr.contains("gone/m.svg")
  })
}

test "two outputs with one name are refused before either is saved" with scenarios {
  with_tool(() => {
    write_file("out", "old")
    expect run_command("check textbook --strength steel --margins out --map out")
      == refused("out: saving to it would overwrite another of this run's files")
    expect read_file("out") == "old"
  })
}

test "a path that can't be used gives 2 for an input, and 3 for an output" with scenarios {
  bad = each("gone/file", "steel/file", "locked/file", "n".repeat(300), ".")
  (arguments, code) = each(
    ("{bad} --strength steel --margins out", 2),
    ("textbook --strength {bad} --map out", 2),
    ("textbook --strength steel --margins {bad}", 3),
    ("- --strength steel --map {bad}", 3),
    ("textbook --strength steel --margins out --map {bad}", 3),
  )

  with_tool(() => {
    write_file("locked/file", "")
    scenarios.main_host().edit_disk((edit disk) => { disk.denied = ["locked", "locked/file"] })
    expect run_command("check {arguments}", input: textbook).exit_code == code
  })
}

test "bad input leaves no margins, and is reported before a bad output" with scenarios {
  lines = "1,0,0,0,0,0,20\n# {"-".repeat(4000)}\n".repeat(100)
  with_tool(() => {
    write_file("out", "old")
    output = "--margins {each("out", "/dev/stdout", "gone/out")}"
    expect check_points("{lines}x", output)
      == refused("-: line 202: it has 1 cell, and the header has 7")
    expect check_points("", output) == refused("-: it has no points")
    expect check_points(lines, "{output} --along x").exit_code == 2
    expect read_file("out") == "old"
  })
}

test "a disk that fills up is an error, and doesn't hide a bad line" with scenarios {
  lines = "1,0,0,0,0,0,20\n".repeat(2000) + "# {"-".repeat(300_000)}\n"
  with_tool(() => {
    scenarios.main_host().edit_disk((edit disk) => { disk.free_bytes = 1000 })
    expect check_points(lines, "--margins out").exit_code == 3
    expect check_points("{lines}x", "--margins out").exit_code == 2
    expect read_file("out") is none
  })
}

test "margins on standard output are alone there" with scenarios {
  expected = """
    point,temperature,greatest,least,strength,pull_margin,shear_margin,distortion_margin,pull,shear,distortion
    1,20,200,0,250,0.25,0.25,0.25,safe,safe,safe
    2,120,125,-125,200,0.6,-0.2,-0.076239569,safe,failed,failed
    3,650,10,0,,,,,unknown,unknown,unknown

    """

  points = "{header}200,0,0,0,0,0,20\n0,0,0,125,0,0,120\n10,0,0,0,0,0,650\n"
  with_tool(() => {
    printed = check_files(points, metal).stdout
    expect printed.contains("Rankine")
    expect check_files(points, metal, "--margins /dev/stdout")
      == CommandResult { stdout: expected, stderr: printed }
  })
}

test "with no /proc, standard output's names count, unless it's a terminal" with scenarios {
  (option, name) = (each("--margins", "--map"), each("/dev/stdout", "/dev/fd/1"))
  command = "check textbook --strength steel {option}"
  with_tool(() => {
    printed = run_command("{command} out").stdout
    saved = saved_file("out")
    expect run_command("{command} {name}") == CommandResult { stdout: saved, stderr: printed }
    expect run_command("{command} {name}", has_terminal: true)
      == CommandResult { stdout: saved + printed }
  })
}
