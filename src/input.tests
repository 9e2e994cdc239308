import system { FakeDisk }

with Fs, Disk, FileInfo, FileControl = FakeDisk.new()

const header = "\u{feff}# A part\r\nsxx,syy,szz,sxy,syz,szx,temperature\r\n"

fn open_with(body: Str, piece_bytes: Size) -> Input {
  Fs.files["points"] = concat([header, body])
  open(some("points"), "points", piece_bytes)
}

fn joined_pieces(edit source: Input) -> List<u8> {
  var pieces = source.pieces(), block = Block {}, joined = List<u8>()
  while pieces.next() is some(piece) {
    source.load(piece, edit block)
    expect block.bytes.size >= block.lines.end + rows.padding
    joined.extend(block.bytes[block.lines.at..block.lines.end])
    expect joined.is_empty() or joined.ends_with("\n")
  }

  joined
}

test "each line is in just one piece, wherever the cuts fall" {
  lines = "1\n\n\n22\r\n333\n4444\n5"
  var source = open_with(lines + each("", "\n"), each(1..20))
  expect source.header_number == 2
  expect joined_pieces(edit source) == concat([lines, "\n"])
}

test "a line may be much longer than a piece" {
  lines = "1\n{"2".repeat(5000)}\n3\n{"4".repeat(3000)}"
  var source = open_with(lines, 500)
  expect joined_pieces(edit source) == concat([lines, "\n"])
}

test "a file that's cut short while it's being read is refused" {
  var source = open_with("1\n2\n3\n", 2)
  io.open_to_write("points").resize(header.size + 2)
  expect joined_pieces(edit source) fails BadInput { .. }
}
