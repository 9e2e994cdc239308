// What each core does with a piece of the file, and what the cores share.
part of scan

// What a core keeps from one piece to the next.
type Worker {
  has_positions: Bool,
  block: Block = Block {},
  scanner: Scanner,
  printer: Printer? = none,
  painter: Painter,
  plane: Plane?,
}

// What the cores share: the workers that aren't in use, and what's known of the part's bounds. A
// core usually gets back the worker that it has just returned, which is still in its cache.
type Shared {
  header: Header,
  along: Axis?,
  wants_picture: Bool,
  idle: List<Worker> = [],
  spare_buffers: List<List<u8>> = [],
  outline: Outline,

  // A stream can't be read again, so nothing is guessed about it.
  is_guessing: Bool,
  certain: Guess? = none,
}

locked port Crew = Shared {
  check_out,
  check_in,
  report,
  spare_buffer,
  recycle,
  dismiss,
  reassemble,
}

fn Shared.check_out(edit self) -> Worker {
  @idle.pop() else Worker {
    has_positions: @header.has_positions(),
    scanner: Scanner(@header),
    painter: Painter(@wants_picture),
    plane: if @wants_picture { Plane() } else { none },
  }
}

fn Shared.check_in(edit self, take worker: Worker) { @idle.push(worker) }

// Adds the bounds of some batches, and returns the latest guess at the whole part's.
fn Shared.report(edit self, seen: [Bounds]) -> Guess? {
  for bounds in seen { @outline.add(bounds) }
  @certain else if @is_guessing { @outline.guess(@along) } else { none }
}

// Reusing the margins' buffers saves clearing and growing them.
fn Shared.spare_buffer(edit self) -> List<u8> { @spare_buffers.pop() else [] }

fn Shared.recycle(edit self, take buffer: List<u8>) { @spare_buffers.push(buffer) }

fn Shared.dismiss(edit self) -> (List<Worker>, Bounds) {
  (replace(edit @idle, []), @outline.known())
}

fn Shared.reassemble(edit self, take workers: List<Worker>, certain: Guess) {
  @idle = workers
  @certain = certain
}

// The points of a piece are only counted ahead if their margins are wanted.
data Job { index: Size, blocks: List<Piece>, points_before: Size? }

// The marks of points that have no positions, whose places depend on how many there are in all.
data Unplaced { shades: List<u8> = [], bands: List<u32> = [] }

// What a piece holds. A bad line's number counts from the start of the piece.
data Found {
  line_count: Int = 0,
  bad_line: BadLine? = none,
  tally: Tally,
  margins: Rows = Rows {},
  unplaced: Unplaced = Unplaced {},
}

// Works on a batch that has just been read.
fn Worker.add_batch(
  edit self,
  job: Job,
  settings: Settings,
  edit batch: Findings,
  edit found: Found,
) {
  var marks = Marks {}
  start = found.tally.points
  batch.assess(settings.strengths)
  coldest = settings.strengths.curve.coldest().temperature
  found.tally.add(batch, coldest, edit marks.shades)
  if job.points_before is some(before) {
    if @printer is none { @printer = Printer(@has_positions, settings.load) }
    if edit @printer is some(printer) {
      printer.add_rows(batch, marks.shades, before + start, edit found.margins)
    }
  }

  if edit @plane is some(plane) {
    plane.add(batch, marks.shades, settings.load)
    panels.find_bands(batch, settings.load, edit marks.bands)
  }

  count = batch.points.count
  if @has_positions {
    @painter.add(job.index, batch.points.position, marks, count)
  } else {
    found.unplaced.shades.extend(marks.shades[..count])
    if settings.wants_picture { found.unplaced.bands.extend(marks.bands[..count]) }
  }
}

fn Worker.report(edit self, seen: [Bounds]) {
  if Crew.report(seen) is some(guess) { @painter.follow(guess) }
}

fn Worker.run(edit self, source: Input, take job: Job, settings: Settings) -> Found {
  var batch = Findings {}, found = Found { tally: Tally(settings.load) }
  if job.points_before is not none { found.margins.buffer = Crew.spare_buffer() }
  @report([])
  for piece in take replace(edit job.blocks, []) {
    source.load(piece, edit @block)
    var seen = List<Bounds>()
    {
      while @scanner.read_batch(@block.bytes, edit @block.lines, edit batch.points) {
        seen.push(Bounds.of(batch.points.position))
        @add_batch(job, settings, edit batch, edit found)
      }
    } catch bad {
      found.bad_line = BadLine { ..bad, number: found.line_count + bad.number }
      return found
    }

    found.line_count += @block.lines.number - 1
    @report(seen)
  }

  if job.points_before is not none { Crew.recycle(replace(edit @block.bytes, [])) }

  found
}

fn run_job(source: Input, take job: Job, settings: Settings) -> Found {
  var worker = Crew.check_out()
  found = worker.run(source, job, settings)
  Crew.check_in(worker)
  found
}
