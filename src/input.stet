// Opens the input files, and cuts the points' lines into pieces for the cores to share.
import io
import streams
import system
import ./rows { BadLine, Header, Lines }
import ./strength { Curve }

pub data BadInput { message: Text }

pub fn bad_line(file_name: Str, bad: BadLine) -> BadInput {
  BadInput { message: "{file_name}: line {bad.number}: {bad.reason}" }
}

pub fn no_points(file_name: Str) -> BadInput {
  BadInput { message: "{file_name}: it has no points" }
}

pub fn changed(file_name: Str) -> BadInput {
  BadInput { message: "{file_name}: it changed while it was being read" }
}

fn unreadable(failure: io.Error) -> BadInput { BadInput { message: "{failure.unquoted()}" } }

pub fn read_curve(path: Path, name: Str) -> Curve {
  text = io.read(path) catch e { fail unreadable(e) }
  curve = rows.read_curve(text) catch bad { fail bad_line(name, bad) }
  curve else fail BadInput { message: "{name}: it has no strengths" }
}

// The lines that start in this range of a file's bytes.
pub data Span { start: Size, end: Size }

// Whole lines, in a buffer that has the padding that a Scanner needs.
pub data Block { bytes: List<u8> = [], lines: Lines = Lines { end: 0 } }

// A piece of a file is left for the core that works on it to read, but a pipe can't wait.
pub type Piece = unread(Span) | read(Block)

// A pipe, or anything else that has to be read in order.
type Stream { reader: io.Reader, lines: streams.LineReader }

// What can be read at any offset, and more than once.
type Store = file(io.File) | memory(List<u8>)

fn Store.read_exactly(self, at: Size, edit into: [u8]) {
  match self {
    :file(file) => if file.read_at(at, edit into) < into.size { fail file.error(:busy) }
    :memory(bytes) => into.copy_from(bytes[at..at + into.size])
  }
}

// The lines below the header, unless they come from a stream.
type Body { store: Store, span: Span }

// A file of points whose header has been read.
pub type Input {
  pub readonly name: Text,
  pub readonly header: Header,
  pub readonly header_number: Int,
  piece_bytes: Size where it > 0,
  body: Body?,
  stream: Stream?,
}

// Handing out a piece takes some microseconds, so a large one is better. But many pieces may be in
// memory at once if they're read ahead, as a stream's are, so those are smaller.
pub const large_piece_bytes = 1 << 21
pub const small_piece_bytes = 1 << 17

// An unread piece is read in blocks of this size, which stay in one core's cache.
const block_bytes = 1 << 18

// Reads standard input if there's no path.
pub fn open(path: Path?, name: Str, piece_bytes: Size) -> Input {
  found = read_to_header(path, name, piece_bytes) catch e {
    match e {
      BadLine(bad) => fail bad_line(name, bad)
      io.Error(failure) => fail unreadable(failure)
    }
  }

  found else fail no_points(name)
}

// Returns none unless it's a file that can be read at any offset.
fn open_plain_file(path: Path?) -> io.File? {
  named = path else return io.open_stdin()
  stat = try io.stat(named)
  if stat.kind is :file and stat.size > 0 { io.open(named) } else { none }
}

fn read_to_header(path: Path?, name: Str, piece_bytes: Size) -> Input? {
  file = open_plain_file(path)
  var reader = if file is some(opened) { opened.reader() } else { io.reader_or_stdin(path) }
  var number = 0
  while reader.read_line() is some(line) {
    number += 1
    if rows.is_blank_or_comment(line) { continue }

    header = Header.for_points(line, number)
    var input = Input { name, header, header_number: number, piece_bytes, body: none, stream: none }
    if take file is some(opened) and reader.size() is some(end) {
      input.body = Body { store: :file(opened), span: Span { start: reader.position(), end } }
    } else {
      lines = streams.LineReader.new_batching(system.no_limit, min(piece_bytes, small_piece_bytes))
      input.stream = Stream { reader, lines }
    }

    return input
  }

  none
}

// Reads the rest of a stream into memory, so that its pieces can be taken again and again.
pub fn Input.keep(edit self) {
  var stream = @stream.take() else return
  var bytes: List<u8> = ['\n']
  while stream.next() is some(block) { bytes.extend(block.bytes[..block.lines.end]) }
  span = Span { start: 1, end: bytes.size }
  @body = Body { store: :memory(bytes), span }
}

// A file with fewer pieces isn't worth sampling.
const min_sampled_pieces = 32
const sample_count = 128

// Returns both ends of the file, and short spans that are spread through it unevenly, so as not to
// fall in step with a mesh. It's empty for a stream or a small file.
pub fn Input.samples(self) -> List<Span> {
  whole = @body?.span else return []
  piece_bytes = min(@piece_bytes, small_piece_bytes)
  if whole.end - whole.start < min_sampled_pieces * piece_bytes { return [] }

  (short, long) = (piece_bytes.ceil_div(32), piece_bytes.ceil_div(8))
  room = F64(whole.end - whole.start - short)
  var spans = List.filled_by(sample_count, i => {
    start = whole.start + (room * (F64(i + 1) * 0.618_033_988_75).floor_mod(1.0)).to_int_clamped()
    Span { start, end: start + short }
  })

  spans.push(Span { ..whole, end: whole.start + long })
  spans.push(Span { ..whole, start: whole.end - long })
  spans
}

// The pieces that are still to come.
pub type Pieces { stream: Stream?, rest: Span, piece_bytes: Size, counted: Size = 0 }

// A stream's pieces can only be taken once.
pub fn Input.pieces(edit self) -> Pieces {
  rest = @body?.span else Span { start: 0, end: 0 }
  Pieces { stream: @stream.take(), rest, piece_bytes: @piece_bytes }
}

pub fn Pieces.next(edit self) -> Piece? {
  if edit @stream is some(stream) { return :read(try stream.next()) }
  if @rest.start >= @rest.end { return none }

  span = Span { start: @rest.start, end: min(@rest.start + @piece_bytes, @rest.end) }
  @rest.start = span.end
  :unread(span)
}

fn Stream.next(edit self) -> Block? {
  has_more = @lines.next(() => @reader.next()) catch e {
    match e {
      io.Error(failure) => fail unreadable(failure)
      streams.LineTooLong(_) => panic("lines have no limit")
    }
  }

  if not has_more { return none }

  var bytes = @lines.take_line_with_ending()
  if not bytes.ends_with("\n") { bytes.push('\n') }
  end = bytes.size
  bytes.grow_by(rows.padding, 0)
  Block { bytes, lines: Lines { end } }
}

// Makes `block` hold a piece's lines. Its buffer is reused.
pub fn Input.load(self, take piece: Piece, edit block: Block) {
  match take piece {
    :read(lines) => block = lines
    :unread(span) => {
      body = @body else panic("only a file has pieces that are unread")
      block.lines = body.read_lines(span, edit block.bytes) catch e { fail unreadable(e) }
    }
  }
}

// Cuts a piece into the smaller ones that are to be loaded one after another.
pub fn Piece.blocks(take self) -> List<Piece> {
  :unread(span) = self else return [self]
  List.filled_by((span.end - span.start).ceil_div(block_bytes), i => {
    start = span.start + i * block_bytes
    :unread(Span { start, end: min(start + block_bytes, span.end) })
  })
}

// A piece's lines, and how many points come before them in the file.
pub data Numbered { block: Block, points_before: Size }

// Reads the next piece and counts its points, so that they can be numbered before they're parsed.
pub fn Input.next_numbered(self, edit pieces: Pieces, take buffer: List<u8> = []) -> Numbered? {
  var block = Block { bytes: buffer }
  @load(try pieces.next(), edit block)
  points_before = pieces.counted
  pieces.counted += rows.count_points(block.bytes, block.lines)
  Numbered { block, points_before }
}

// A span's last line usually ends within this many bytes past it.
const overlap = 1024

fn Body.read_lines(self, span: Span, edit bytes: List<u8>) -> Lines {
  // A line starts after a line feed, so this begins one byte early. The header ends with one.
  from = span.start - 1
  span_size = span.end - span.start
  var size = 0, wanted = span_size + overlap
  loop {
    wanted = min(wanted, @span.end - from)
    bytes.grow_to(wanted + 1 + rows.padding, 0)
    @store.read_exactly(from + size, edit bytes[size..wanted])
    size = wanted

    at = 1 + (bytes[..span_size].find('\n') else return Lines { end: 0 })
    if bytes[span_size..size].find('\n') is some(extra) {
      return Lines { at, end: span_size + extra + 1 }
    }

    if from + size == @span.end {
      bytes[size] = '\n'
      return Lines { at, end: size + 1 }
    }

    wanted *= 2
  }
}
