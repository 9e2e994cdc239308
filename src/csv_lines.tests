import random
import ./rows { Header, scanned }
import ./strength_data
import ./stress { batch_size }
import ./unit_line
import ./written { usual_header }

// Where a reader of CSV is within a cell. After a quote inside quotes, another would double it.
type Reader = in_padding | in_text | in_quotes | after_quote

// Goes through a line as such a reader does, and finds whether a comma or the end is inside quotes.
fn breaks_inside_quotes(line: Str) -> Bool {
  var reader = Reader.in_padding
  for byte in line.bytes {
    reader = match (reader, byte) {
      (:in_quotes, ',') => return true
      (:in_quotes, '"') => :after_quote
      (:in_quotes, _) | (:in_padding | :after_quote, '"') => :in_quotes
      (_, ',') | (:in_padding, ' ' | '\t') => :in_padding
      else => :in_text
    }
  }

  reader is :in_quotes
}

fn any_labels(edit rng: random.Rng) -> Text {
  pieces = [`"`, `"`, `"`, ",", " ", "\t", "a", "8"]
  List.filled_by(rng.below(8), _ => pieces[rng.below(pieces.size)]).join("")
}

// Each of `lines` gets unused cells on both sides. They hold a number, but on the line at `at` they
// hold any labels. Every line has as many commas, so counting them refuses nothing.
fn expect_quotes_are_heeded(
  lines: [Text],
  at: Size,
  edit rng: random.Rng,
  count_rows: fn(Str) -> Int? fails BadLine,
) {
  (before, after) = (any_labels(edit rng), any_labels(edit rng))
  [left, right] = [before, after].map(labels => "8{",8".repeat(labels.count(","))}")
    else panic("there are two sides")
  var labeled = lines.map(line => "{left},{line},{right}")
  labeled[at] = "{before},{lines[at]},{after}"

  ending = if rng.chance(0.5) { "\n" } else { "\r\n" }
  text = labeled.join(ending) + ending
  if breaks_inside_quotes(labeled[at]) {
    expect count_rows(text) fails BadLine(bad)
      and bad
        == BadLine { number: at + 1, reason: "a quoted cell can't hold a comma or a line break" }
  } else {
    expect count_rows(text) == lines.size - 2
  }
}

test "any line of the points is refused just if it breaks inside quotes" (seed: u32) {
  var rng = random.new(seed)
  lines: List<Text> = [usual_header, "Pa,Pa,Pa,Pa,Pa,Pa,K"]
    + List.filled_by(1 + rng.below(2 * batch_size), i => "1,2,3,4,5,6,{i}")
  for at in [0, 1, 2 + rng.below(lines.size - 2)] {
    expect_quotes_are_heeded(lines, at, edit rng, text => {
      header = Header.for_points(text.lines()[0], 1)
      given = unit_line.read(header, text.lines()[1], 2)
      expect given is not none
      scanned(header, text.split('\n').list()[2..].join("\n"), 3).size
    })
  }
}

test "any line of the strength data is refused just if it breaks inside quotes" (seed: u32) {
  var rng = random.new(seed)
  lines: List<Text> = ["temperature,strength", "K,Pa", "20,250", "30,240"]
  for at in 0..lines.size {
    expect_quotes_are_heeded(
      lines,
      at,
      edit rng,
      text => strength_data.read(text)?.curve.readings.size,
    )
  }
}
