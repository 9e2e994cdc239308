// Works through a part's points on all cores, a piece of the file at a time.
import cores
import file_changes { Writer }
import io
import parallel
import ./input { BadInput, Block, Input, Numbered, Piece, Pieces }
import ./maps { Axis, Bounds, View }
import ./painter { Marks, Painter }
import ./panels { Plane }
import ./margins { Printer }
import ./rows { BadLine, Header, Scanner }
import ./strength { Lookup }
import ./stress { batch_size }
import ./summary { Shades, Tally }
import ./yielding { Findings, Load }

pub data Settings { strengths: Lookup, load: Load, along: Axis?, wants_picture: Bool }

// It only has a plane of stresses if a picture is wanted.
pub data Part { tally: Tally, has_positions: Bool, view: View, plane: Plane? }

// What a core keeps from one piece to the next.
type Worker {
  block: Block = Block {},
  scanner: Scanner,
  printer: Printer? = none,
  painter: Painter,
  plane: Plane?,
}

// The workers that no core is using. A core usually gets back the one that it has just returned,
// which is still in its cache.
type IdleWorkers { header: Header, wants_picture: Bool, idle: List<Worker> = [] }

locked port Workers = IdleWorkers { check_out, check_in, dismiss }

fn IdleWorkers.check_out(edit self) -> Worker {
  @idle.pop() else Worker {
    scanner: Scanner(@header),
    painter: Painter(@wants_picture),
    plane: if @wants_picture { Plane() } else { none },
  }
}

fn IdleWorkers.check_in(edit self, take worker: Worker) { @idle.push(worker) }

fn IdleWorkers.dismiss(edit self) -> List<Worker> { replace(edit @idle, []) }

// A piece is only numbered if its margins are wanted.
data Job { piece: Piece, points_before: Size? }

fn next_job(source: Input, edit pieces: Pieces, wants_margins: Bool) -> Job? {
  if not wants_margins { return Job { piece: try pieces.next(), points_before: none } }

  Numbered { block, points_before } = try source.next_numbered(edit pieces)
  Job { piece: :read(block), points_before }
}

// The marks of points that have no positions, whose places depend on how many there are in all.
data Unplaced { shades: List<u8> = [], bands: List<u32> = [] }

// What a piece holds. A bad line's number counts from the start of the piece.
data Found {
  line_count: Int = 0,
  bad_line: BadLine? = none,
  tally: Tally = Tally(),
  bounds: Bounds = Bounds {},
  margins: List<u8> = [],
  unplaced: Unplaced = Unplaced {},
}

fn Worker.scan(edit self, settings: Settings, has_positions: Bool, points_before: Size?) -> Found {
  var batch = Findings {}, found = Found {}, marks = Marks {}
  coldest = settings.strengths.curve.coldest().temperature
  while @scanner.read_batch(@block.bytes, edit @block.lines, edit batch.points) {
    batch.assess(settings.strengths)
    start = found.tally.points
    found.tally.add(batch, settings.load, coldest, edit marks.shades)
    if points_before is some(before) {
      if @printer is none { @printer = Printer(has_positions, settings.load) }
      if edit @printer is some(printer) {
        printer.add_rows(batch, marks.shades, before + start, edit found.margins)
      }
    }

    if edit @plane is some(plane) {
      plane.add(batch, marks.shades, settings.load)
      panels.find_bands(batch, settings.load, edit marks.bands)
    }

    count = batch.points.count
    if has_positions {
      found.bounds.add(batch.points.position)
      @painter.add(batch.points.position, marks, count)
    } else {
      found.unplaced.shades.extend(marks.shades[..count])
      if settings.wants_picture { found.unplaced.bands.extend(marks.bands[..count]) }
    }
  }

  found.line_count = @block.lines.number - 1
  found
}

fn run_job(source: Input, take job: Job, settings: Settings) -> Found {
  var worker = Workers.check_out()
  source.load(take job.piece, edit worker.block)
  found = worker.scan(settings, source.header.has_positions(), job.points_before) catch bad {
    Found { bad_line: bad }
  }

  Workers.check_in(worker)
  found
}

// What the pieces so far add up to.
type Total {
  line_count: Int,
  out: Writer?,
  tally: Tally = Tally(),
  bounds: Bounds = Bounds {},
  unplaced: Unplaced = Unplaced {},
}

fn Total.add(edit self, file_name: Str, take found: Found) {
  if found.bad_line is some(bad) {
    fail input.bad_line(file_name, BadLine { ..bad, number: @line_count + bad.number })
  }

  @line_count += found.line_count
  @tally.append(found.tally)
  @bounds.join(found.bounds)
  @unplaced.shades.extend(found.unplaced.shades)
  @unplaced.bands.extend(found.unplaced.bands)

  // A Writer that has failed goes on failing, so its save will report this. Until then, a later
  // line may turn out to be bad, and that's reported in its place.
  if edit @out is some(out) {
    out.add(found.margins) catch _ {}
  }
}

fn scan(edit source: Input, settings: Settings, edit out: Writer?) -> Part {
  wants_margins = out is not none
  pieces = source.pieces()
  with Workers = IdleWorkers { header: source.header, wants_picture: settings.wants_picture } {
    var (total, _) = cores.fold_stream(
      pieces,
      (edit rest) => next_job(source, edit rest, wants_margins),
      :in_order,
      Total { line_count: source.header_number, out: out.take() },
      job => run_job(source, job, settings),
      (edit sum, take found) => sum.add(source.name, found),
    )

    has_positions = source.header.has_positions()
    if total.tally.points == 0 { fail input.no_points(source.name) }
    if settings.along is not none and not has_positions {
      fail BadInput { message: "{source.name}: --along needs positions, in the columns x, y and z" }
    }

    out = total.out.take()
    workers = Workers.dismiss()
    view = if has_positions {
      paint(workers, total.bounds, settings.along else total.bounds.thinnest())
    } else {
      maps.in_file_order(total.unplaced.shades, total.unplaced.bands)
    }

    Part { tally: total.tally, has_positions, view, plane: merged_plane(workers) }
  }
}

fn paint(workers: [Worker], bounds: Bounds, along: Axis) -> View {
  var canvases = parallel.map(workers, worker => worker.painter.finish(bounds, along))
  var merged = canvases.pop() else panic("a worker read the points")
  for canvas in canvases { merged.merge(canvas, bounds.frame(along)) }
  maps.view(bounds, along, merged)
}

fn merged_plane(workers: [Worker]) -> Plane? {
  var merged = Plane()
  for worker in workers { merged.merge(try worker.plane) }
  merged
}

pub fn read_part(edit source: Input, settings: Settings) -> Part {
  var no_writer: Writer? = none
  scan(edit source, settings, edit no_writer)
}

pub fn read_part_saving_margins(edit source: Input, settings: Settings, edit out: Writer) -> Part {
  out.add(margins.header(source.header.has_positions()))
  var lent = some(out.take())
  part = scan(edit source, settings, edit lent)
  out = lent.take() else panic("a scan gives its writer back")
  part
}

fn margins_of(piece: Numbered, header: Header, settings: Settings) -> List<u8> {
  var scanner = Scanner(header), lines = copy piece.block.lines, batch = Findings {}
  var text = List<u8>(), before = piece.points_before
  var printer = Printer(header.has_positions(), settings.load), shades: Shades = [0; batch_size]
  while scanner.read_batch(piece.block.bytes, edit lines, edit batch.points) {
    batch.assess(settings.strengths)
    summary.shade_verdicts(batch, settings.load, edit shades)
    printer.add_rows(batch, shades, before, edit text)
    before += batch.points.count
  }

  text
}

const pieces_at_once = 16

// Reads the points again, after `read_part` has accepted them, and passes on their margins.
pub fn print_margins(edit source: Input, settings: Settings, add: fn([u8]) fails io.Error) {
  add(margins.header(source.header.has_positions()))
  var pieces = source.pieces()
  loop {
    var group = List<Numbered>()
    while group.size < pieces_at_once and source.next_numbered(edit pieces) is some(piece) {
      group.push(piece)
    }

    if group.is_empty() { return }

    header = source.header
    texts = parallel.map(group, piece => margins_of(piece, header, settings)) catch _ {
      fail input.changed(source.name)
    }

    for text in texts { add(text) }
  }
}
