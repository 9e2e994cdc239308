// What each core does with a piece of the file, and what the cores share.
part of scan

// What a core keeps from one piece to the next.
type Worker {
  has_positions: Bool,
  block: Block = Block {},
  scanner: Scanner,
  printer: Printer? = none,
  painter: Painter,
  plane: Plane?,
}

// What the cores share: the workers that aren't in use, and what's known of the part's bounds. A
// core usually gets back the worker that it has just returned, which is still in its cache.
type Shared {
  header: Header,
  along: Axis?,
  wants_picture: Bool,
  idle: List<Worker> = [],
  spare_buffers: List<List<u8>> = [],
  outline: Outline,

  // A stream can't be read again, so nothing is guessed about it.
  is_guessing: Bool,
  certain: Guess? = none,
}

locked port Crew = Shared {
  check_out,
  check_in,
  share_bounds,
  spare_buffer,
  recycle,
  dismiss,
  reassemble,
}

fn Shared.check_out(edit self) -> Worker {
  @idle.pop() else Worker {
    has_positions: @header.has_positions(),
    scanner: Scanner(@header),
    painter: Painter(@wants_picture),
    plane: if @wants_picture { Plane() } else { none },
  }
}

fn Shared.check_in(edit self, take worker: Worker) { @idle.push(worker) }

// Adds the bounds of some batches, and returns the latest guess at the whole part's.
fn Shared.share_bounds(edit self, seen: [Bounds]) -> Guess? {
  for bounds in seen { @outline.add(bounds) }
  @certain else if @is_guessing { @outline.guess(@along) } else { none }
}

// Reusing the margins' buffers saves clearing and growing them.
fn Shared.spare_buffer(edit self) -> List<u8> { @spare_buffers.pop() else [] }

fn Shared.recycle(edit self, take buffer: List<u8>) { @spare_buffers.push(buffer) }

fn Shared.dismiss(edit self) -> (List<Worker>, Bounds) {
  (replace(edit @idle, []), @outline.known())
}

fn Shared.reassemble(edit self, take workers: List<Worker>, certain: Guess) {
  @idle = workers
  @certain = certain
}

// The points of a piece are only counted ahead if their margins are wanted.
data Job { index: Size, blocks: List<Piece>, points_before: Size? }

// The marks of points that have no positions, whose places depend on how many there are in all.
data Unplaced { shades: List<u8> = [], bands: List<u32> = [] }

// Some lines of the input, and the points that were read from them.
spec data Read { text: List<u8> = [], points: List<Point> = [] }

// The tally has one finding for each line that isn't blank or a comment, in order. It's the one
// that the point on that line would get by itself.
spec fn Read.gives(self, tally: Tally, header: Header, settings: Settings) -> Bool {
  header.finds(@text, @points)
    and identical(tally.load, settings.load)
    and tally.findings.size == @points.size
    and every i, point in @points {
      identical(tally.findings[i], finding_of(point, settings.strengths.curve, header.has_fixed()))
    }
}

// What a piece holds. A bad line's number counts from the start of the piece.
data Found {
  index: Size,
  points_before: Size?,
  line_count: Int = 0,
  bad_line: BadLine? = none,
  tally: Tally,
  margins: Rows = Rows {},
  unplaced: Unplaced = Unplaced {},
  read: ProofOnly<Read> = proof_only(Read {}),
}

// The mark has the finding's position and verdict, and for a picture, its margins.
spec fn stands_for(mark: Mark, finding: Finding, load: Load, has_bands: Bool) -> Bool {
  identical(mark.position, finding.position)
    and mark.shade == summary.verdict_of(finding, load).shade()
    and (not has_bands or every theory: Theory {
      grid.band_shade(mark.bands, Int(theory)) == bands.margin_shade(finding, theory, load)
    })
}

// The painter has been given each point of this tally, unless they have no positions.
spec fn Worker.keeps(self, piece: Size, tally: Tally) -> Bool {
  not @has_positions or every finding in tally.findings {
    any mark: Mark {
      stands_for(mark, finding, tally.load, @plane is not none) and @painter.keeps(piece, mark)
    }
  }
}

// It still has every point that `before` had.
spec fn Worker.keeps_all_of(self, before: Worker) -> Bool {
  @has_positions == before.has_positions
    and (@plane is none) == (before.plane is none)
    and every piece: Size {
      every mark: Mark {
        if before.painter.keeps(piece, mark) { @painter.keeps(piece, mark) }
      }
    }
}

// Works on a batch that has just been read.
fn Worker.add_batch(
  edit self,
  job: Job,
  settings: Settings,
  edit batch: Findings,
  edit found: Found,
) {
  spec points = (old batch).points.first((old batch).points.count)
  claim identical(batch.points, old batch.points)
  claim identical(found.tally.load, old found.tally.load)
  claim found.tally.points == old found.tally.points + points.size
  claim identical(found.tally.findings[..old found.tally.points], old found.tally.findings)
  claim every k, point in points {
    identical(
      found.tally.findings[old found.tally.points + k],
      finding_of(point, settings.strengths.curve, @scanner.header.has_fixed()),
    )
  }

  claim @keeps_all_of(old self)
  claim if (old self).keeps(job.index, old found.tally)
      and identical(old found.tally.load, settings.load) {
    @keeps(job.index, found.tally)
  }

  var marks = Marks {}
  start = found.tally.points
  has_fixed = @scanner.header.has_fixed()
  batch.assess(settings.strengths, has_fixed)
  coldest = settings.strengths.curve.coldest().temperature
  found.tally.add(batch, coldest, edit marks.shades)
  if job.points_before is some(before) {
    if @printer is none { @printer = Printer(@has_positions, settings.load) }
    if edit @printer is some(printer) {
      printer.add_rows(batch, marks.shades, before + start, edit found.margins)
    }
  }

  if edit @plane is some(plane) {
    plane.add(batch, marks.shades, settings.load, has_fixed)
    bands.find_bands(batch, settings.load, edit marks.bands)
  }

  count = batch.points.count
  if @has_positions {
    @painter.add(job.index, batch.points.position, marks, count)
    prove every k, finding in batch.list() {
      mark = painter.mark_in(batch.points.position, marks, k)
      @painter.keeps(job.index, mark)
        and (not identical(found.tally.load, settings.load)
          or stands_for(mark, finding, settings.load, @plane is not none))
    }
  } else {
    found.unplaced.shades.extend(marks.shades[..count])
    if settings.wants_picture { found.unplaced.bands.extend(marks.bands[..count]) }
  }
}

// Works on the block that has just been loaded, and returns the bounds of its batches.
fn Worker.add_block(
  edit self,
  job: Job,
  settings: Settings,
  edit batch: Findings,
  edit found: Found,
) -> List<Bounds> {
  require @block.lines.is_in(@block.bytes)

  proved require found.read.gives(found.tally, @scanner.header, settings)
  claim identical(@scanner.header, old @scanner.header)
  claim if succeeds { found.read.gives(found.tally, @scanner.header, settings) }
  claim if succeeds { found.read.text == old found.read.text + (old @block).text() }

  claim @keeps_all_of(old self)
  claim if succeeds and (old self).keeps(job.index, old found.tally) {
    @keeps(job.index, found.tally)
  }

  var seen = List<Bounds>()
  spec start = @block.lines.at
  loop {
    invariant start <= @block.lines.at <= @block.lines.end <= @block.bytes.size
    invariant identical(@scanner.header, old @scanner.header)
    invariant found.read.gives(found.tally, @scanner.header, settings)
    invariant found.read.text == old found.read.text + @block.bytes[start..@block.lines.at]

    invariant @keeps_all_of(old self)
    invariant if (old self).keeps(job.index, old found.tally) { @keeps(job.index, found.tally) }

    spec from = @block.lines.at
    has_points = @scanner.read_batch(@block.bytes, edit @block.lines, edit batch.points)
    spec lines = @block.bytes[from..@block.lines.at]
    spec points = batch.points.first(if has_points { batch.points.count } else { 0 })
    proof rows.finds_both(@scanner.header, found.read.text, found.read.points, lines, points)
    found.read =
      proof_only(Read { text: found.read.text + lines, points: found.read.points + points })
    if not has_points { return seen }

    seen.push(Bounds.of(batch.points.position))
    @add_batch(job, settings, edit batch, edit found)
  }
}

fn Worker.update_guess(edit self, seen: [Bounds]) {
  claim @keeps_all_of(old self)

  if Crew.share_bounds(seen) is some(guess) { @painter.follow(guess) }
}

fn Worker.run(edit self, source: Input, take job: Job, settings: Settings) -> Found {
  claim if succeeds {
    result.index == job.index and result.points_before == job.points_before
  }

  claim if succeeds and result.bad_line is none {
    result.read.gives(result.tally, @scanner.header, settings)
  }

  claim every contents: List<u8> {
    if succeeds and result.bad_line is none and source.holds(contents) {
      result.read.text == lines_in(job.blocks, contents)
    }
  }

  claim @keeps_all_of(old self)
  claim if succeeds and result.bad_line is none { @keeps(job.index, result.tally) }

  // On the heap its rows line up with the cache, which on the stack is down to luck.
  var batch = Box.of(Findings {})
  var found = Found {
    index: job.index,
    points_before: job.points_before,
    tally: Tally(settings.load),
  }

  proof rows.finds_nothing(@scanner.header)
  if job.points_before is not none { found.margins.buffer = Crew.spare_buffer() }
  @update_guess([])
  spec blocks = job.blocks
  for done, piece in take replace(edit job.blocks, []) {
    invariant found.read.gives(found.tally, @scanner.header, settings)
    invariant every contents: List<u8> {
      if source.holds(contents) { found.read.text == lines_in(blocks[..done], contents) }
    }

    source.load(piece, edit @block)
    seen = @add_block(job, settings, edit batch.value, edit found) catch bad {
      found.bad_line = BadLine { ..bad, number: found.line_count + bad.number }
      return found
    }

    found.line_count += @block.lines.number - 1
    @update_guess(seen)
  }

  if job.points_before is not none { Crew.recycle(replace(edit @block.bytes, [])) }

  found
}

fn run_job(source: Input, take job: Job, settings: Settings) -> Found {
  claim if succeeds and result.bad_line is none {
    result.read.gives(result.tally, source.header, settings)
  }

  claim every contents: List<u8> {
    if succeeds and result.bad_line is none and source.holds(contents) {
      result.read.text == lines_in(job.blocks, contents)
    }
  }

  var worker = Crew.check_out()
  if worker.scanner.header != source.header { panic("a crew works on one file") }

  found = worker.run(source, job, settings)
  Crew.check_in(worker)
  found
}
