import random
import sim
import ./written { fixed_names, usual_header }

// Reads whole lines from below the header. `first_number` is the first one's place in the file.
pub fn scanned(header: Header, body: Str, first_number: Int) -> List<Point> {
  var text = copy body.bytes
  if not text.ends_with("\n") { text.push('\n') }
  end = text.size
  text.grow_by(padding, 0)

  var scanner = Scanner(header), batch = Points {}, points = List<Point>()
  var lines = Lines { end, number: first_number }
  counted = count_points(text, lines)
  while scanner.read_batch(text, edit lines, edit batch) {
    for lane in 0..batch.count { points.push(batch.get(lane)) }
  }

  expect points.size == counted
  points
}

fn read(header: Str, body: Str, fixed_name: Str? = none) -> List<Point> {
  scanned(Header.for_points(header, 1, fixed_name), body, 2)
}

fn complaint(header: Str, body: Str, fixed_name: Str? = none) -> Text {
  _ = read(header, body, fixed_name) catch bad { return "{bad.number}: {bad.reason}" }
  "accepted"
}

const one_to_six = Stress { xx: 1.0, yy: 2.0, zz: 3.0, xy: 4.0, yz: 5.0, zx: 6.0 }

test "columns are found by name, and others are ignored" {
  header = `node, Temperature,"SXZ",z,szy,syx,szz,syy,sxx,x,strength`
  expect read(header, `a7, -20.5 ,"6",9,5e0,+4,3.,2.0,.1e1,8,n/a`)
    == [Point { position: [8.0, 0.0, 9.0], stress: one_to_six, temperature: -20.5 }]
  expect Header.for_points(header, 1).has_positions()
  expect not Header.for_points(usual_header, 1).has_positions()
}

test "blank lines, comments and either line ending are accepted" {
  points = read(usual_header, "\r\n1,2,3,4,5,6,7\r\n # note\n  \n1,2,3,4,5,6,8")
  expect points.map(point => point.temperature) == [7.0, 8.0]
}

test complaint {
  "1,2,3,4,5,6,7", ""                   => "1: the header has no column for sxx, syy, szz, sxy, syz, szx, temperature"
  "sxx,syy,szz,sxy,syz,temperature", "" => "1: the header has no column for szx"
  "szx,sxz", ""                         => "1: two columns hold szx"
  usual_header, "\n1,2,3,4,5,6"         => "3: it has 6 cells, and the header has 7"
  usual_header, "1,2,3,4,5,6,7,"        => "2: it has 8 cells, and the header has 7"
  usual_header, "1,2,3,4,5,6,"          => "2: temperature isn't a finite number"
  usual_header, "#N/A,2,3,4,5,6,7"      => "2: sxx isn't a finite number"
  usual_header, "1,nan,3,4,5,6,7"       => "2: syy isn't a finite number"
  usual_header, "1,2,inf,4,5,6,7"       => "2: szz isn't a finite number"
  usual_header, "1,2,3,1e999,5,6,7"     => "2: sxy isn't a finite number"
  usual_header, "1,2,3,4,5 MPa,6,7"     => "2: syz isn't a finite number"
}

test "a quoted comma in the header doesn't shift the columns" {
  header = `"node, id",` + usual_header + ",strain,place"
  expect complaint(header, `1,900,0,0,0,0,0,20,0.002,"top, left"`)
    == "1: a quoted cell can't hold a comma or a line break"
}

// Puts three columns that aren't needed around the others, `before` of them in front.
fn among_labels(needed: Str, before: Size) -> Text {
  var cells = List.filled_by(3, _ => Text(each("8", `"a,b"`, ` "a"",8,b"`)))
  cells.insert(before, needed)
  cells.join(",")
}

test "whatever the other columns hold, a number is read under its own name or refused" {
  before = each(0..=3)
  (header, line) = (among_labels(usual_header, before), among_labels("1,2,3,4,5,6,7", before))
  points = read(header, line) catch _ {
    expect (header + line).has('"')
    return
  }

  expect points == [Point { position: [0.0; 3], stress: one_to_six, temperature: 7.0 }]
}

test "closed quotes, or one inside a cell, do no harm in a column that isn't needed" {
  label = each(`""`, `"a"`, `3" pipe`, `"3"" pipe"`)
  expect complaint("{label},{usual_header}", "{label},1,2,3,4,5,6,7") == "accepted"
}

// Reads every line the slow way.
fn plain_points(header: Header, text: [u8]) -> List<Point> {
  var points = List<Point>()
  for i, line in text.lines() {
    if not is_blank_or_comment(line) { points.push(point_from(header.values(line, i + 2))) }
  }

  points
}

fn any_digits() -> Text {
  List.filled_by(sim.one_of([1, 1, 2, 3, 6, 9, 10]), _ => "{Sim.below(10)}").join("")
}

fn any_cell() -> Text {
  if Sim.below(80) == 0 {
    return sim.one_of([
      "", "-", ".", "1e", "1e+", "--1", "1.2.3", "1 2", "1,2", "#", "1\r2", "1e400",
    ])
  }

  if Sim.below(40) == 0 {
    return sim.one_of([
      `"7"`,
      "7 ",
      "1e-300",
      "5e-324",
      "9999999999999999999",
      "18446744073709551617",
    ])
  }

  body = sim.one_of([any_digits(), "{any_digits()}.{any_digits()}", ".{any_digits()}", "0."])
  sim.one_of(["", "", "-", "+", " -"]) + body + sim.one_of(["", "", "e5", "E-07", "e+99", "e-99"])
}

fn expect_plain_reading(header: Header, text: Str) {
  expected = plain_points(header, text) catch bad {
    expect scanned(header, text, 2) fails BadLine(found) and found == bad
    return
  }

  expect scanned(header, text, 2) == expected
}

test "the quick reader gives the slow one's points and complaints" (line_count: u8) {
  var text = ""
  for _ in 0..=line_count % 4 {
    text.add(List.filled_by(8, _ => any_cell()).join(","))
    text.add(sim.one_of(["\n", "\n", "\r\n", "\n\n", "\n#\n"]))
  }

  expect_plain_reading(Header.for_points("node,{usual_header}", 1), text)
}

test "the quick reader gives the slow one's points for batches in one style, with a few flaws" (
  seed: u32,
) {
  var rng = random.new(seed), text = ""
  header =
    Header.for_points(if rng.chance(0.5) { "n,{usual_header}" } else { "{usual_header},n" }, 1)
  places = List.filled_by(8, _ => rng.below(11))
  ending = if rng.chance(0.5) { "\n" } else { "\r\n" }
  for _ in 0..rng.below(3 * batch_size) {
    line = places.map(each_places => written.number(each_places, edit rng)).join(",") + ending
    text.add(match rng.below(400) {
      0 => written.spoiled(line, edit rng)
      1..=3 => "# {line}"
      4..=6 => ending
      else => line
    })
  }

  expect_plain_reading(header, text)
}

test "lines may be as long as a cursor can reach, or longer" {
  filler = "a".repeat(each(30_000, 65_456, 65_457, 65_458, 65_519, 65_520, 65_521, 70_000))
  expect_plain_reading(
    Header.for_points("note,{usual_header}", 1),
    "{filler},1,2,3,4,5,6,7\n# {filler}\n{filler},1,2,3,4,5,6,8\n{each("", "1,2")}",
  )
}

test "a fixed stress's columns come in any order and case, and another's are ignored" {
  header = `WELD_SXZ,weld_szy,"Weld_syx", weld_szz ,weld_syy,weld_sxx,peen_sxx,fixed_sxx,weld_x`
  points = read("{header},{usual_header}", "6,5,4,3,2,1,n/a,n/a,n/a,0,0,0,0,0,0,7", "wELD")
  expect points
    == [Point { position: [0.0; 3], stress: stress.no_stress, fixed: one_to_six, temperature: 7.0 }]
}

test "a fixed stress may have any name" {
  (given, written_as) =
    each(("bolt_2", "BOLT_2"), ("fixed", "fixed"), ("Étuve", "étuve"), ("sxx", "sxx"))
  points = read("{usual_header},{fixed_names(written_as)}", "0,0,0,0,0,0,7,1,2,3,4,5,6", given)
  expect points[0].fixed == one_to_six
}

test "unless it's asked for, a fixed stress is ignored" {
  header = "{usual_header},{fixed_names(each("weld", "fixed", ""))}"
  expect read(header, "1,2,3,4,5,6,7,n/a,2,3,4,5,6")
    == [Point { position: [0.0; 3], stress: one_to_six, temperature: 7.0 }]
}

test "a fixed stress's columns are refused under the name that was given" {
  header = "{usual_header},{fixed_names("weld")}"
  expect complaint(header.replace("weld_syy", "a").replace("weld_szx", "b"), "", "Weld")
    == "1: the header has no column for Weld_syy, Weld_szx"
  expect complaint("{header},weld_syx", "", "weld") == "1: two columns hold weld_sxy"
  expect complaint(header, "1,2,3,4,5,6,7,1,2,{each("", "nan", "1e999")},4,5,6", "weld")
    == "2: weld_szz isn't a finite number"
}

test "the quick reader gives the slow one's fixed stresses" (seed: u32) {
  var rng = random.new(seed), text = ""
  places = List.filled_by(13, _ => rng.below(11))
  for _ in 0..rng.below(2 * batch_size) {
    line = places.map(each_places => written.number(each_places, edit rng)).join(",") + "\n"
    text.add(match rng.below(400) {
      0 => written.spoiled(line, edit rng)
      1..=3 => "# {line}"
      else => line
    })
  }

  expect_plain_reading(Header.for_points("{fixed_names("weld")},{usual_header}", 1, "weld"), text)
}
