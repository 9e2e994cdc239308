// Works through a part's points on all cores, a piece of the file at a time.
import cores
import file_changes { Writer }
import io
import parallel
import ./input { BadInput, Block, Input, Numbered, Piece, Pieces }
import ./maps { Axis, Bounds, View }
import ./margins { Printer, Rows }
import ./outline { Guess, Outline }
import ./painter { Marks, Painter }
import ./panels { Plane }
import ./rows { BadLine, Header, Scanner }
import ./strength { Lookup }
import ./stress { batch_size }
import ./summary { Shades, Tally }
import ./yielding { Findings, Load, Points }
import ./grid

pub data Settings { strengths: Lookup, load: Load, along: Axis?, wants_picture: Bool }

// It only has a plane of stresses if a picture is wanted.
pub data Part { tally: Tally, has_positions: Bool, view: View, plane: Plane? }

// What a core keeps from one piece to the next.
type Worker {
  has_positions: Bool,
  block: Block = Block {},
  scanner: Scanner,
  printer: Printer? = none,
  painter: Painter,
  plane: Plane?,
}

// What the cores share: the workers that aren't in use, and what's known of the part's bounds. A
// core usually gets back the worker that it has just returned, which is still in its cache.
type Shared {
  header: Header,
  along: Axis?,
  wants_picture: Bool,
  idle: List<Worker> = [],
  spare_buffers: List<List<u8>> = [],
  outline: Outline,

  // A stream can't be read again, so nothing is guessed about it.
  is_guessing: Bool,
  certain: Guess? = none,
}

locked port Crew = Shared {
  check_out,
  check_in,
  report,
  spare_buffer,
  recycle,
  dismiss,
  reassemble,
}

fn Shared.check_out(edit self) -> Worker {
  @idle.pop() else Worker {
    has_positions: @header.has_positions(),
    scanner: Scanner(@header),
    painter: Painter(@wants_picture),
    plane: if @wants_picture { Plane() } else { none },
  }
}

fn Shared.check_in(edit self, take worker: Worker) { @idle.push(worker) }

// Adds the bounds of some batches, and returns the latest guess at the whole part's.
fn Shared.report(edit self, seen: [Bounds]) -> Guess? {
  for bounds in seen { @outline.add(bounds) }
  @certain else if @is_guessing { @outline.guess(@along) } else { none }
}

// Reusing the margins' buffers saves clearing and growing them.
fn Shared.spare_buffer(edit self) -> List<u8> { @spare_buffers.pop() else [] }

fn Shared.recycle(edit self, take buffer: List<u8>) { @spare_buffers.push(buffer) }

fn Shared.dismiss(edit self) -> (List<Worker>, Bounds) {
  (replace(edit @idle, []), @outline.known())
}

fn Shared.reassemble(edit self, take workers: List<Worker>, certain: Guess) {
  @idle = workers
  @certain = certain
}

// The points of a piece are only counted ahead if their margins are wanted.
data Job { index: Size, blocks: List<Piece>, points_before: Size? }

// It stops after `limit` pieces.
type Jobs { pieces: Pieces, wants_margins: Bool, limit: Size?, count: Size = 0 }

fn Jobs.next(edit self, source: Input) -> Job? {
  index = @count
  if index == @limit { return none }

  @count += 1
  if not @wants_margins {
    return Job { index, blocks: (try @pieces.next()).blocks(), points_before: none }
  }

  Numbered { block, points_before } = try source.next_numbered(edit @pieces, Crew.spare_buffer())
  Job { index, blocks: [:read(block)], points_before }
}

// The marks of points that have no positions, whose places depend on how many there are in all.
data Unplaced { shades: List<u8> = [], bands: List<u32> = [] }

// What a piece holds. A bad line's number counts from the start of the piece.
data Found {
  line_count: Int = 0,
  bad_line: BadLine? = none,
  tally: Tally = Tally(),
  margins: Rows = Rows {},
  unplaced: Unplaced = Unplaced {},
}

// Works on a batch that has just been read.
fn Worker.add_batch(
  edit self,
  job: Job,
  settings: Settings,
  edit batch: Findings,
  edit found: Found,
) {
  var marks = Marks {}
  start = found.tally.points
  batch.assess(settings.strengths)
  found.tally.add(
    batch,
    settings.load,
    settings.strengths.curve.coldest().temperature,
    edit marks.shades,
  )
  if job.points_before is some(before) {
    if @printer is none { @printer = Printer(@has_positions, settings.load) }
    if edit @printer is some(printer) {
      printer.add_rows(batch, marks.shades, before + start, edit found.margins)
    }
  }

  if edit @plane is some(plane) {
    plane.add(batch, marks.shades, settings.load)
    panels.find_bands(batch, settings.load, edit marks.bands)
  }

  count = batch.points.count
  if @has_positions {
    @painter.add(job.index, batch.points.position, marks, count)
  } else {
    found.unplaced.shades.extend(marks.shades[..count])
    if settings.wants_picture { found.unplaced.bands.extend(marks.bands[..count]) }
  }
}

fn Worker.report(edit self, seen: [Bounds]) {
  if Crew.report(seen) is some(guess) { @painter.follow(guess) }
}

fn Worker.run(edit self, source: Input, take job: Job, settings: Settings) -> Found {
  var batch = Findings {}, found = Found {}
  if job.points_before is not none { found.margins.buffer = Crew.spare_buffer() }
  @report([])
  for piece in take replace(edit job.blocks, []) {
    source.load(piece, edit @block)
    var seen = List<Bounds>()
    {
      while @scanner.read_batch(@block.bytes, edit @block.lines, edit batch.points) {
        seen.push(Bounds.of(batch.points.position))
        @add_batch(job, settings, edit batch, edit found)
      }
    } catch bad {
      return Found { bad_line: BadLine { ..bad, number: found.line_count + bad.number } }
    }

    found.line_count += @block.lines.number - 1
    @report(seen)
  }

  if job.points_before is not none { Crew.recycle(replace(edit @block.bytes, [])) }

  found
}

fn run_job(source: Input, take job: Job, settings: Settings) -> Found {
  var worker = Crew.check_out()
  found = worker.run(source, job, settings)
  Crew.check_in(worker)
  found
}

// What the pieces so far add up to.
type Total {
  line_count: Int,
  out: Writer?,
  tally: Tally = Tally(),
  unplaced: Unplaced = Unplaced {},
}

fn Total.add(edit self, file_name: Str, take found: Found) {
  if found.bad_line is some(bad) {
    fail input.bad_line(file_name, BadLine { ..bad, number: @line_count + bad.number })
  }

  @line_count += found.line_count
  @tally.append(found.tally)
  @unplaced.shades.extend(found.unplaced.shades)
  @unplaced.bands.extend(found.unplaced.bands)

  // A Writer that has failed goes on failing, so its save will report this. Until then, a later
  // line may turn out to be bad, and that's reported in its place.
  if edit @out is some(out) {
    out.add(found.margins.text()) catch _ {}
    Crew.recycle(take found.margins.buffer)
  }
}

fn run_jobs(edit source: Input, settings: Settings, limit: Size?, take out: Writer?) -> Total {
  jobs = Jobs { pieces: source.pieces(), wants_margins: out is not none, limit }
  (total, _) = cores.fold_stream(
    jobs,
    (edit rest) => rest.next(source),
    :in_order,
    Total { line_count: source.header_number, out },
    job => run_job(source, job, settings),
    (edit sum, take found) => sum.add(source.name, found),
  )

  total
}

// Takes a first look at a large file. A bad line is left for the scan to report.
fn survey(source: Input, samples: [input.Span]) -> Outline {
  var seen = Outline(), scanner = Scanner(source.header), block = Block {}, points = Points {}
  for span in samples {
    source.load(:unread(span), edit block)
    while (scanner.read_batch(block.bytes, edit block.lines, edit points) catch _ { false }) {
      for lane in 0..points.count {
        position = points.get(lane).position
        seen.add(Bounds { low: position, high: position })
      }
    }
  }

  seen.end_survey()
  seen
}

fn scan(edit source: Input, settings: Settings, edit out: Writer?) -> Part {
  has_positions = source.header.has_positions()
  samples = if has_positions { source.samples() } else { [] }
  with Crew = Shared {
    header: source.header,
    along: settings.along,
    wants_picture: settings.wants_picture,
    outline: survey(source, samples),
    is_guessing: not samples.is_empty(),
  } {
    var total = run_jobs(edit source, settings, none, out.take())
    if total.tally.points == 0 { fail input.no_points(source.name) }
    if settings.along is not none and not has_positions {
      fail BadInput { message: "{source.name}: --along needs positions, in the columns x, y and z" }
    }

    out = total.out.take()
    var (workers, bounds) = Crew.dismiss()
    plane = merged_plane(workers)
    view = if has_positions {
      finish_painting(edit source, settings, workers, bounds)
    } else {
      maps.in_file_order(total.unplaced.shades, total.unplaced.bands)
    }

    Part { tally: total.tally, has_positions, view, plane }
  }
}

fn finish_painting(
  edit source: Input,
  settings: Settings,
  take workers: List<Worker>,
  bounds: Bounds,
) -> View {
  certain = outline.certainty(bounds, settings.along)
  workers.parallel_each((_, edit worker) => worker.painter.finish(certain))
  lost = workers.map(worker => worker.painter.pieces_lost).max() else 0
  if lost > 0 {
    // Painting a point twice does no harm.
    Crew.reassemble(workers, certain)
    _ = run_jobs(edit source, settings, lost, none)
    (workers, _) = Crew.dismiss()
  }

  along = certain.likeliest
  var merged: grid.Canvas? = none
  for edit worker in workers {
    canvas = worker.painter.take_canvas(along) else continue
    if edit merged is some(all) { all.merge(canvas, bounds.frame(along)) } else { merged = canvas }
  }

  maps.view(bounds, along, take merged else panic("a worker painted the points"))
}

fn merged_plane(workers: [Worker]) -> Plane? {
  var merged = Plane()
  for worker in workers { merged.merge(try worker.plane) }
  merged
}

pub fn read_part(edit source: Input, settings: Settings) -> Part {
  var no_writer: Writer? = none
  scan(edit source, settings, edit no_writer)
}

pub fn read_part_saving_margins(edit source: Input, settings: Settings, edit out: Writer) -> Part {
  out.add(margins.header(source.header.has_positions()))
  var lent = some(out.take())
  part = scan(edit source, settings, edit lent)
  out = lent.take() else panic("a scan gives its writer back")
  part
}

fn margins_of(piece: Numbered, header: Header, settings: Settings) -> Rows {
  var scanner = Scanner(header), lines = copy piece.block.lines, batch = Findings {}
  var text = Rows {}, before = piece.points_before
  var printer = Printer(header.has_positions(), settings.load), shades: Shades = [0; batch_size]
  while scanner.read_batch(piece.block.bytes, edit lines, edit batch.points) {
    batch.assess(settings.strengths)
    summary.shade_verdicts(batch, settings.load, edit shades)
    printer.add_rows(batch, shades, before, edit text)
    before += batch.points.count
  }

  text
}

const pieces_at_once = 16

// Reads the points again, after `read_part` has accepted them, and passes on their margins.
pub fn print_margins(edit source: Input, settings: Settings, add: fn([u8]) fails io.Error) {
  add(margins.header(source.header.has_positions()))
  var pieces = source.pieces()
  loop {
    var group = List<Numbered>()
    while group.size < pieces_at_once and source.next_numbered(edit pieces) is some(piece) {
      group.push(piece)
    }

    if group.is_empty() { return }

    header = source.header
    texts = parallel.map(group, piece => margins_of(piece, header, settings)) catch _ {
      fail input.changed(source.name)
    }

    for text in texts { add(text.text()) }
  }
}
