import system { FakeDisk }
import tasks

with Fs, Disk, FileInfo, FileControl = FakeDisk.new()

const header = "\u{feff}# A part\r\nsxx,syy,szz,sxy,syz,szx,temperature\r\n"

fn open_with(body: Str, piece_bytes: Size) -> Input {
  Fs.files["points"] = concat([header, body])
  open(some("points"), "points", piece_bytes)
}

fn joined_pieces(edit source: Input) -> List<u8> {
  var pieces = source.pieces(), block = Block {}, joined = List<u8>()
  while pieces.next() is some(piece) {
    source.load(piece, edit block)
    expect block.bytes.size >= block.lines.end + rows.padding
    joined.extend(block.bytes[block.lines.at..block.lines.end])
    expect joined.is_empty() or joined.ends_with("\n")
  }

  joined
}

test "each line is in just one piece, wherever the cuts fall" {
  lines = "1\n\n\n22\r\n333\n4444\n5"
  var source = open_with(lines + each("", "\n"), each(1..20))
  expect source.heading_lines == 2
  expect joined_pieces(edit source) == concat([lines, "\n"])
}

test "a line may be much longer than a piece" {
  lines = "1\n{"2".repeat(5000)}\n3\n{"4".repeat(3000)}"
  var source = open_with(lines, 500)
  expect joined_pieces(edit source) == concat([lines, "\n"])
}

test "a file that's cut short while it's being read is refused" {
  var source = open_with("1\n2\n3\n", 2)
  io.open_to_write("points").resize(header.size + 2)
  expect joined_pieces(edit source) fails BadInput { .. }
}

type Change = overwrite | append | shorten | replace

fn make(change: Change) {
  _ = tasks.sleep(1s)
  match change {
    :overwrite => io.open_to_write("points").write_at(header.size, "7\n8\n9\n1")
    :append => io.append_lines("points", "5\n")
    :shorten => io.open_to_write("points").resize(header.size + 5)
    :replace => io.save("points", "{header}7\n8\n9\n1")
  }
}

test "whenever a file changes, its pieces are those that it was opened with, or are refused" {
  (change, moment) = (each(Change.all), each(0..8))
  var source = open_with("1\n2\n3\n4", 2), block = Block {}, loaded = 0
  for _ in 0..2 {
    var pieces = source.pieces()
    for line in ["1\n", "2\n", "3\n", "4\n"] {
      if loaded == moment { make(change) }

      // A file that has been replaced is still there for those who have it open.
      is_spoiled = loaded >= moment and change is not :replace
      piece = pieces.next() else panic("each line is a piece")
      if is_spoiled {
        expect source.load(piece, edit block) fails BadInput { .. }
      } else {
        source.load(piece, edit block)
        expect block.bytes[block.lines.at..block.lines.end] == line.bytes
      }

      loaded += 1
    }
  }
}

test "the pieces start below any units, however long the lines up to there are" {
  padding = " ".repeat(each(0, 5000, 200_000))
  (comment, first) = ("#{padding}\n", "1,2,3,4,5,6,{padding}7\n")
  given = each("", "Pa,Pa,Pa,Pa,Pa,Pa,{padding}K\r\n")
  var source = open_with("\n{comment}{given}{first}8\n", 50_000)
  expect source.units?.temperature == if given.is_empty() { none } else { some("K") }
  expect source.heading_lines == 4 + given.count("\n")
  expect joined_pieces(edit source) == concat([first, "8\n"])
}
