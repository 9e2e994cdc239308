// Opens the input files, and cuts the points' lines into pieces for the cores to share.
import io
import streams
import system
import ./csv_lines { BadLine, is_blank_or_comment }
import ./rows { Header, Lines }
import ./strength_data { StrengthData }
import ./unit_line
import ./units { Units }

pub data BadInput { message: Text }

pub fn bad_line(file_name: Str, bad: BadLine) -> BadInput {
  BadInput { message: "{file_name}: line {bad.number}: {bad.reason}" }
}

pub fn no_points(file_name: Str) -> BadInput {
  BadInput { message: "{file_name}: it has no points" }
}

pub fn changed(file_name: Str) -> BadInput {
  BadInput { message: "{file_name}: it changed while it was being read" }
}

fn unreadable(failure: io.Error) -> BadInput { BadInput { message: "{failure.unquoted()}" } }

fn changed_or_unreadable(file_name: Str, failure: io.Error) -> BadInput {
  if failure.reason is :changed { changed(file_name) } else { unreadable(failure) }
}

// Describes an input, or with no path, the file that standard input is redirected from. A terminal
// there doesn't count, since an output is welcome to share it.
pub fn stat_of(path: Path?) -> io.Stat? {
  found = try (io.stat(path else "/dev/stdin") catch e { fail unreadable(e) })
  if path is not none or found.kind is :file { found } else { none }
}

pub fn read_strengths(path: Path, name: Str) -> StrengthData {
  text = io.read(path) catch e { fail unreadable(e) }
  found = strength_data.read(text) catch bad { fail bad_line(name, bad) }
  found else fail BadInput { message: "{name}: it has no strengths" }
}

// A file without units matches any.
pub fn refuse_mixed_units(
  points: Units?,
  points_name: Str,
  strengths: Units?,
  strengths_name: Str,
) {
  claim fails == (points is not none and strengths is not none and points != strengths)

  (some(first), some(second)) = (points, strengths) else return
  if first.stress != second.stress {
    fail BadInput {
      message: units.mismatch(
        "the stress in {points_name}",
        first.stress,
        "the strength in {strengths_name}",
        second.stress,
      ),
    }
  }

  if first.temperature != second.temperature {
    fail BadInput {
      message: units.mismatch(
        "the temperature in {points_name}",
        first.temperature,
        "that in {strengths_name}",
        second.temperature,
      ),
    }
  }
}

// The lines that start in this range of a file's bytes.
pub data Span { start: Size, end: Size }

// Where the first line starts that's at or after `at`. It's the text's size if there's none.
pub spec fn line_start(text: [u8], at: Int) -> Int {
  require 0 < at <= text.size

  claim at <= result <= text.size

  min(at + text[at - 1..].find_or_end('\n'), text.size)
}

// The span's lines in a file with these contents, whose last line needn't have a line feed.
pub spec fn Span.lines_of(self, contents: [u8]) -> [u8] {
  opaque

  if not (0 < @start <= @end <= contents.size) { return [] }

  (from, to) = (line_start(contents, @start), line_start(contents, @end))
  contents[from..to] + if from < to and contents[to - 1] != '\n' { ['\n'] } else { [] }
}

// Wherever a span is cut, each of its lines is in just one of the two parts.
pub proof fn cuts_lose_nothing(span: Span, cut: Size, contents: [u8]) {
  require 0 < span.start <= cut <= span.end <= contents.size

  (before, after) = (Span { ..span, end: cut }, Span { ..span, start: cut })
  claim span.lines_of(contents) == before.lines_of(contents) + after.lines_of(contents)
}

// Whole lines, in a buffer that has the padding that a Scanner needs.
pub data Block { bytes: List<u8> = [], lines: Lines = Lines { end: 0 } }

pub spec fn Block.text(self) -> [u8] { @bytes.slice(@lines.at, @lines.end) else [] }

// A piece of a file is left for the core that works on it to read, but a pipe can't wait.
pub type Piece = unread(Span) | read(Block)

pub spec fn Piece.lines_of(self, contents: [u8]) -> [u8] {
  match self {
    :unread(span) => span.lines_of(contents)
    :read(block) => block.text()
  }
}

pub spec fn Piece.is_in(self, contents: [u8]) -> Bool {
  if self is :unread(span) { 0 < span.start <= span.end <= contents.size }
}

pub spec fn lines_in(pieces: [Piece], contents: [u8]) -> [u8] {
  pieces.flat_map(piece => piece.lines_of(contents))
}

// A pipe, or anything else that has to be read in order.
type Stream { reader: io.Reader, lines: streams.LineReader, is_unfinished: Bool = false }

// A file, and how it stood before any of it was read.
type Opened { file: io.File, first: io.Stat }

fn Opened.new(take file: io.File) -> Opened {
  first = file.stat()
  Opened { file, first }
}

fn Opened.has_changed(self) -> Bool {
  now = @file.stat()
  now.size != @first.size or now.modified != @first.modified
}

// What can be read at any offset, and more than once.
type Store = file(Opened) | memory(List<u8>)

// It has these contents, or for a file, no read has shown otherwise.
spec fn Store.holds(self, contents: [u8]) -> Bool {
  match self {
    :file(opened) => io.holds(opened.file.name, contents)
    :memory(bytes) => bytes == contents
  }
}

fn Store.read_exactly(self, at: Size, edit into: [u8]) {
  claim every contents: List<u8> {
    if succeeds and @holds(contents) and into.size > 0 {
      at + into.size <= contents.size and into == contents[at..at + into.size]
    }
  }

  match self {
    :file(opened) => if opened.file.read_at(at, edit into) < into.size or opened.has_changed() {
      fail opened.file.error(:changed)
    }
    :memory(bytes) => into.copy_from(bytes[at..at + into.size])
  }
}

// The lines below the heading, unless they come from a stream.
type Body { store: Store, span: Span, is_unfinished: Bool }

fn Body.new(take store: Store, span: Span) -> Body {
  var last = [u8(0)]
  store.read_exactly(span.end - 1, edit last)
  Body { store, span, is_unfinished: last[0] != '\n' }
}

// A file of points whose heading has been read. That's its header, any line of units, and the
// blank lines and comments around them.
pub type Input {
  pub readonly name: Text,
  pub readonly header: Header,
  pub readonly units: Units?,
  pub readonly heading_lines: Int,
  piece_bytes: Size where it > 0,
  body: Body?,
  stream: Stream?,
}

// Its file has these contents, as far as any read has shown. A stream has none to go back to.
pub spec fn Input.holds(self, contents: [u8]) -> Bool {
  if @body is some(body) {
    body.span.end == contents.size and body.store.holds(contents)
  }
}

// All the lines below the heading. It's none for a stream, and if these can't be the contents.
pub spec fn Input.lines_of(self, contents: [u8]) -> List<u8>? {
  body = try @body
  if @stream is none and 0 < body.span.start <= body.span.end and body.span.end == contents.size {
    body.span.lines_of(contents)
  } else {
    none
  }
}

// Handing out a piece takes some microseconds, so a large one is better. But many pieces may be in
// memory at once if they're read ahead, as a stream's are, so those are smaller.
const large_piece_bytes = 1 << 21
const small_piece_bytes = 1 << 17

// To be numbered, the points of the margins are read ahead.
pub fn piece_bytes_for(wants_margins: Bool) -> Size {
  if wants_margins { small_piece_bytes } else { large_piece_bytes }
}

// An unread piece is read in blocks of this size, which stay in one core's cache.
const block_bytes = 1 << 18

// Reads standard input if there's no path. With a `fixed_name`, it needs that fixed stress's
// columns.
pub fn open(path: Path?, name: Str, piece_bytes: Size, fixed_name: Str? = none) -> Input {
  found = read_heading(path, name, piece_bytes, fixed_name) catch e {
    match e {
      BadLine(bad) => fail bad_line(name, bad)
      io.Error(failure) => fail changed_or_unreadable(name, failure)
    }
  }

  found else fail no_points(name)
}

// Returns none unless it's a file that can be read at any offset.
fn open_plain_file(path: Path?) -> Opened? {
  named = path else return Opened(try io.open_stdin())
  stat = try io.stat(named)
  if stat.kind is :file and stat.size > 0 { Opened(io.open(named)) } else { none }
}

// Gets the next line into the reader's buffer, and returns its size with its ending.
fn buffer_line(edit reader: io.Reader) -> Size? {
  var size = 0
  while reader.fill(size + 1) > size {
    if reader.buffered()[size..].find('\n') is some(at) { return size + at + 1 }
    size = reader.buffered().size
  }

  if size > 0 { size } else { none }
}

// Reads on from the header, and counts the lines in `number`. It only looks at the first point,
// since a pipe can't go back.
fn read_units(edit reader: io.Reader, header: Header, edit number: Int) -> Units? {
  var found: Units? = none
  while found is none and buffer_line(edit reader) is some(size) {
    line = reader.buffered()[..size]
    if not is_blank_or_comment(line) { found = try unit_line.read(header, line, number + 1) }
    reader.skip(size)
    number += 1
  }

  found
}

fn read_heading(path: Path?, name: Str, piece_bytes: Size, fixed_name: Str?) -> Input? {
  file = open_plain_file(path)
  var reader = if file is some(opened) { opened.file.reader() } else { io.reader_or_stdin(path) }
  var number = 0
  while reader.read_line() is some(line) {
    number += 1
    if is_blank_or_comment(line) { continue }

    header = Header.for_points(line, number, fixed_name)
    given = read_units(edit reader, header, edit number)
    var input = Input {
      name,
      header,
      units: given,
      heading_lines: number,
      piece_bytes,
      body: none,
      stream: none,
    }

    if take file is some(opened) and reader.size() is some(end) {
      input.body = Body(:file(opened), Span { start: reader.position(), end })
    } else {
      lines = streams.LineReader.new_batching(system.no_limit, min(piece_bytes, small_piece_bytes))
      input.stream = Stream { reader, lines }
    }

    return input
  }

  none
}

// Reads the rest of a stream into memory, so that its pieces can be taken again and again.
pub fn Input.keep(edit self) {
  var stream = @stream.take() else return
  var bytes: List<u8> = ['\n']
  while stream.next() is some(block) { bytes.extend(block.bytes[..block.lines.end]) }
  span = Span { start: 1, end: bytes.size }
  @body = Body { store: :memory(bytes), span, is_unfinished: stream.is_unfinished }
}

// A file with fewer pieces isn't worth sampling.
const min_sampled_pieces = 32
const sample_count = 128

// Returns both ends of the file, and short spans that are spread through it unevenly, so as not to
// fall in step with a mesh. It's empty for a stream or a small file.
pub fn Input.samples(self) -> List<Span> {
  whole = @body?.span else return []
  piece_bytes = min(@piece_bytes, small_piece_bytes)
  if whole.end - whole.start < min_sampled_pieces * piece_bytes { return [] }

  (short, long) = (piece_bytes.ceil_div(32), piece_bytes.ceil_div(8))
  room = F64(whole.end - whole.start - short)
  var spans = List.filled_by(sample_count, i => {
    start = whole.start + (room * (F64(i + 1) * 0.618_033_988_75).floor_mod(1.0)).to_int_clamped()
    Span { start, end: start + short }
  })

  spans.push(Span { ..whole, end: whole.start + long })
  spans.push(Span { ..whole, start: whole.end - long })
  spans
}

// The pieces that are still to come.
pub type Pieces { stream: Stream?, rest: Span, piece_bytes: Size, counted: Size = 0 }

// The lines that are still to come from a file with these contents.
pub spec fn Pieces.lines_of(self, contents: [u8]) -> List<u8>? {
  if @stream is none and 0 < @rest.start <= @rest.end and @rest.end == contents.size {
    @rest.lines_of(contents)
  } else {
    none
  }
}

// A stream's pieces can only be taken once.
pub fn Input.pieces(edit self) -> Pieces {
  claim every contents: List<u8> {
    if (old self).lines_of(contents) is some(lines) { result.lines_of(contents) == lines }
  }

  claim identical(self, Input { ..old self, stream: none })

  rest = @body?.span else Span { start: 0, end: 0 }
  Pieces { stream: @stream.take(), rest, piece_bytes: @piece_bytes }
}

// Whether its last byte isn't a line feed, so that it may have been cut off. A stream only shows
// this at its end, so it needs the pieces after they've all been taken.
pub fn Input.is_unfinished(self, taken: Pieces) -> Bool {
  taken.stream?.is_unfinished else @body?.is_unfinished else panic("it's a stream or a file")
}

pub fn Pieces.next(edit self) -> Piece? {
  // A file's pieces follow each other with no gap, right to its end.
  claim if old @stream is none {
    succeeds and @rest.end == old @rest.end and match result {
      some(piece) => piece is :unread(span)
        and span.start == old @rest.start
        and span.end == @rest.start
        and span.end <= @rest.end
      none => old @rest.start >= old @rest.end
    }
  }

  claim every contents: List<u8> {
    if succeeds and (old self).lines_of(contents) is some(lines) {
      @lines_of(contents) is some(left) and match result {
        some(piece) => lines == piece.lines_of(contents) + left and piece.is_in(contents)
        none => lines.is_empty()
      }
    }
  }

  if edit @stream is some(stream) { return :read(try stream.next()) }
  if @rest.start >= @rest.end { return none }

  span = Span { start: @rest.start, end: min(@rest.start + @piece_bytes, @rest.end) }
  @rest.start = span.end
  :unread(span)
}

fn Stream.next(edit self) -> Block? {
  has_more = @lines.next(() => @reader.next()) catch e {
    match e {
      io.Error(failure) => fail unreadable(failure)
      streams.LineTooLong(_) => panic("lines have no limit")
    }
  }

  if not has_more { return none }

  var bytes = @lines.take_line_with_ending()
  @is_unfinished = not bytes.ends_with("\n")
  if @is_unfinished { bytes.push('\n') }
  end = bytes.size
  bytes.grow_by(rows.padding, 0)
  Block { bytes, lines: Lines { end } }
}

// Makes `block` hold a piece's lines. Its buffer is reused.
pub fn Input.load(self, take piece: Piece, edit block: Block) {
  claim every contents: List<u8> {
    if succeeds and @holds(contents) { block.text() == piece.lines_of(contents) }
  }

  match take piece {
    :read(lines) => block = lines
    :unread(span) => {
      body = @body else panic("only a file has pieces that are unread")
      block.lines = body.read_lines(span, edit block.bytes) catch e {
        fail changed_or_unreadable(@name, e)
      }
    }
  }
}

// Cuts a piece into the smaller ones that are to be loaded one after another.
pub fn Piece.blocks(take self) -> List<Piece> {
  claim every contents: List<u8> {
    if @is_in(contents) { lines_in(result, contents) == @lines_of(contents) }
  }

  :unread(span) = self else return [self]
  var blocks = List<Piece>(), start = span.start
  while start < span.end {
    invariant every contents: List<u8> {
      if Piece.unread(span).is_in(contents) {
        lines_in(blocks, contents) == Span { ..span, end: start }.lines_of(contents)
      }
    }

    end = min(start + block_bytes, span.end)
    prove every contents: List<u8> {
      if Piece.unread(span).is_in(contents) {
        Span { ..span, end }.lines_of(contents)
          == Span { ..span, end: start }.lines_of(contents) + Span { start, end }.lines_of(contents)
      }
    }

    blocks.push(:unread(Span { start, end }))
    start = end
  }

  blocks
}

// A piece's lines, and how many points come before them in the file.
pub data Numbered { block: Block, points_before: Size }

// Reads the next piece and counts its points, so that they can be numbered before they're parsed.
pub fn Input.next_numbered(self, edit pieces: Pieces, take buffer: List<u8> = []) -> Numbered? {
  claim if succeeds and result is some(piece) {
    piece.points_before == old pieces.counted
      and pieces.counted == piece.points_before + rows.point_lines(piece.block.text()).size
  }

  claim every contents: List<u8> {
    if succeeds and @holds(contents) and (old pieces).lines_of(contents) is some(lines) {
      pieces.lines_of(contents) is some(left) and match result {
        some(piece) => lines == piece.block.text() + left
        none => lines.is_empty()
      }
    }
  }

  var block = Block { bytes: buffer }
  @load(try pieces.next(), edit block)
  points_before = pieces.counted
  pieces.counted += rows.count_points(block.bytes, block.lines)
  Numbered { block, points_before }
}

// A span's last line usually ends within this many bytes past it.
const overlap = 1024

fn Body.read_lines(self, span: Span, edit bytes: List<u8>) -> Lines {
  require 0 < span.start < span.end <= @span.end

  claim every contents: List<u8> {
    if succeeds and @span.end == contents.size and @store.holds(contents) {
      result.at <= result.end <= bytes.size
        and bytes[result.at..result.end] == span.lines_of(contents)
    }
  }

  // A line starts after a line feed, so this begins one byte early. The heading ends with one.
  from = span.start - 1
  span_size = span.end - span.start
  var size = 0, wanted = span_size + overlap
  loop {
    invariant 0 <= size <= bytes.size
      and size < wanted
      and span_size < wanted
      and from + size < @span.end

    wanted = min(wanted, @span.end - from)
    bytes.grow_to(wanted + 1 + rows.padding, 0)
    @store.read_exactly(from + size, edit bytes[size..wanted])
    size = wanted
    spec read = bytes[..size]
    prove every contents: List<u8> {
      if @span.end == contents.size and @store.holds(contents) {
        read == contents[from..from + size]
      }
    }

    prove every contents: List<u8> {
      if @span.end == contents.size and @store.holds(contents) { has_lines(read, span, contents) }
    }

    at = 1 + (bytes[..span_size].find('\n') else return Lines { end: 0 })
    if bytes[span_size..size].find('\n') is some(extra) {
      return Lines { at, end: span_size + extra + 1 }
    }

    if from + size == @span.end {
      bytes[size] = '\n'
      return Lines { at, end: size + 1 }
    }

    wanted *= 2
  }
}

// Where the span's lines are in `read`, which begins a byte before it.
spec fn has_lines(read: [u8], span: Span, contents: [u8]) -> Bool {
  size = span.end - span.start
  if not (0 < size < read.size) { return false }

  first = read[..size].find('\n') else return span.lines_of(contents).is_empty()
  if read[size..].find('\n') is some(extra) {
    return span.lines_of(contents) == read[first + 1..size + extra + 1]
  }

  span.start - 1 + read.size < contents.size
    or span.lines_of(contents) == read[first + 1..] + ['\n']
}
