// The rows of --margins, and how they agree with the other outputs.
import random
import server/scenarios { CommandResult, read_file, run_command, write_file }
import ./drawn { saved_picture }
import ./tool { check_files, check_points, header, metal, row, saved_file, with_tool }

test "the margins of the textbook's cases" with scenarios {
  expected = """
    point,temperature,greatest,least,strength,pull_margin,shear_margin,distortion_margin,pull,shear,distortion
    1,20,200,0,250,0,0,0,failed,failed,failed
    2,300,200,0,185,-0.26,-0.26,-0.26,failed,failed,failed
    3,20,135,-135,250,0.481481481,-0.259259259,-0.144666268,safe,failed,failed
    4,20,160,-160,250,0.25,-0.375,-0.278312164,safe,failed,failed
    5,20,300,300,250,-0.333333333,Infinity,Infinity,failed,safe,safe
    6,650,10,0,,,,,unknown,unknown,unknown

    """

  with_tool(() => {
    expect run_command("check textbook --strength steel --load 1.25 --margins out").exit_code == 0
    expect read_file("out") == expected
  })
}

test "margins keep the points' positions and order" with scenarios {
  lines = List.filled_by(2100, i => "{i},0.5,100,0,0,0,0,0,20\n").join("")
  with_tool(() => {
    _ = run_command("check - --strength steel --margins out", input: "x,z,{header}{lines}")
    saved = saved_file("out")
    expect saved.starts_with("point,x,y,z,temperature,")
    expect saved.lines()[1..].map(line => "{line}")
      == List.filled_by(2100, i => "{i + 1},{i},0,0.5,20,100,0,250,1.5,1.5,1.5,safe,safe,safe")
  })
}

test "margins give a simulator's numbers in plain digits" with scenarios {
  expected = """
    point,x,y,z,temperature,greatest,least,strength,pull_margin,shear_margin,distortion_margin,pull,shear,distortion
    1,-12.5,3,0.25,70,180,-60,225,0,-0.25,-0.167949706,failed,failed,failed
    2,1000,-0.5,2,310,100,0,150,0.2,0.2,0.229557247,safe,safe,safe

    """

  points = """
    node,X,Y,Z,sxx,syy,szz,sxy,syz,szx,temperature
    101,-1.250000E+01,3.000000E+00,2.500000E-01,1.800000E+02,-6.000000E+01,0.000000E+00,0.000000E+00,0.000000E+00,0.000000E+00,7.000000E+01
    102,1.000000E+03,-5.000000E-01,2.000000E+00,8.000000E+01,2.000000E+01,5.000000E+00,4.000000E+01,0.000000E+00,0.000000E+00,3.100000E+02

    """

  with_tool(() => {
    printed = check_files(points, metal, "--load 1.25 --margins /dev/stdout")
    expect printed.exit_code == 0 and printed.stdout == expected
  })
}

test "margins are numbered across pieces, whether they're saved or printed" with scenarios {
  text = header + "100,0,0,0,0,0,20\n\n # {"-".repeat(4000)}\n".repeat(150)
  rows = List.filled_by(150, i => "{i + 1},20,100,0,250,1.5,1.5,1.5,safe,safe,safe\n").join("")
  with_tool(() => {
    write_file("long", text)
    from = each("long", "-")
    printed = run_command("check {from} --strength steel --margins out", input: text).stdout
    saved = saved_file("out")
    expect saved.cut('\n').1 == rows
    expect run_command("check {from} --strength steel --margins /dev/stdout", input: text)
      == CommandResult { stdout: saved, stderr: printed }
  })
}

// Returns a theory's column of statuses from the margins.
fn statuses(options: Str, theory: Int) -> List<Text> {
  expect run_command("check points --strength steel --margins out {options}").exit_code == 0
  saved = saved_file("out")
  saved.lines()[1..].map(line => line.split(',').list()[8 + theory])
}

test "the report and the margins tell one story about any part" (seed: u32) with scenarios {
  var rng = random.new(seed)
  lines = List.filled_by(1 + rng.below(150), i => {
    stress = List.filled_by(6, _ => "{60 * (rng.below(5) - 2)}").join(",")
    if i == 0 { "9,0,0,0,0,0,20\n" } else { "{stress},{[-40, 20, 300, 500, 501][rng.below(5)]}\n" }
  })

  theory = rng.below(3)
  name = ["pull", "shear", "distortion"][theory]
  with_tool(() => {
    write_file("points", header + lines.join(""))
    printed = run_command("check points --strength steel").stdout
    [.., load, _, safe, failed, unknown] =
      row(printed, "{name} (").words().list() else panic("it has a row")
    as_given = statuses("", theory)
    expect [safe, failed, unknown].join(" ")
      == ["safe", "failed", "unknown"]
        .map(status => "{as_given.count(each => each == status)}")
        .join(" ")
    for i, line in lines {
      expect (as_given[i] == "unknown") == line.ends_with(",501\n")
    }

    // The load has six digits, and is rounded up.
    named = row(printed, "{name}  ").words().list()[1].to_int() else panic("it names a point")
    below = (load.to_float() else panic("it has a load")) * (1.0 - 1e-5)
    expect statuses("--load {load}", theory)[named - 1] == "failed"
    expect not statuses("--load {below}", theory).has("failed")
  })
}

test "a load has the same effect on every output as multiplying the stresses" with scenarios {
  stresses = [[100, 0, 0], [70, -70, 0], [160, 150, 140], [-90, 20, 0], [10, 0, 5]]
  with_tool(() => {
    [(loaded, loaded_image), (doubled, doubled_image)] = [1, 2].map(factor => {
      lines = stresses.map(stress => "{stress.map(x => "{factor * x}").join(",")},0,0,0,20\n")
      printed =
        check_points(lines.join(""), "--load {2 / factor} --margins /dev/stdout --map m.svg")
      (printed.stdout + printed.stderr, saved_picture())
    }) else panic("there are two runs")

    // The heading and the loads of first damage differ, and so do the stresses that are shown.
    for point in 1..=stresses.size {
      expect row(loaded, "{point},").split(',').list()[4..]
        == row(doubled, "{point},").split(',').list()[4..]
    }

    for theory in ["pull (", "shear (", "distortion ("] {
      expect row(loaded, theory).words().list().last_items(4)
        == row(doubled, theory).words().list().last_items(4)
    }

    expect loaded_image.lines().filter(line => line.contains("<path"))
      == doubled_image.lines().filter(line => line.contains("<path"))
  })
}
