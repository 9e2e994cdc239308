// Works through a part's points on all cores, a piece of the file at a time.
part crew

import cores
import file_changes { Writer }
import io
import parallel
import ./bands
import ./csv_lines { BadLine }
import ./grid
import ./input { BadInput, Block, Input, Numbered, Piece, Pieces, lines_in }
import ./maps { Axis, Bounds, View }
import ./margins { Printer, Rows }
import ./outline { Guess, Outline }
import ./painter { Mark, Marks, Painter }
import ./plane { Plane }
import ./rows { Header, Scanner }
import ./strength { Lookup }
import ./stress { batch_size }
import ./summary { Shades, Tally }
import ./yielding { Finding, Findings, Load, Point, Points, Theory, finding_of }

pub data Settings { strengths: Lookup, load: Load, along: Axis?, wants_picture: Bool }

// It only has a plane of stresses if a picture is wanted.
pub data Part { header: Header, is_unfinished: Bool, tally: Tally, view: View, plane: Plane? }

// It stops after `limit` pieces.
type Jobs { pieces: Pieces, wants_margins: Bool, limit: Size?, count: Size = 0 }

fn Jobs.next(edit self, source: Input) -> Job? {
  claim @limit == old @limit
  claim every contents: List<u8> {
    if succeeds and source.holds(contents) and (old @pieces).lines_of(contents) is some(lines) {
      @pieces.lines_of(contents) is some(left) and match result {
        some(job) => lines == lines_in(job.blocks, contents) + left
        none => lines == left and (@limit is not none or lines.is_empty())
      }
    }
  }

  index = @count
  if index == @limit { return none }

  job = if @wants_margins {
    Numbered { block, points_before } = try source.next_numbered(edit @pieces, Crew.spare_buffer())
    Job { index, blocks: [:read(block)], points_before }
  } else {
    Job { index, blocks: (try @pieces.next()).blocks(), points_before: none }
  }

  @count += 1
  job
}

// What the pieces so far add up to.
type Total {
  piece_count: Size = 0,
  line_count: Int,
  out: Writer?,
  tally: Tally,
  unplaced: Unplaced = Unplaced {},
  is_unfinished: Bool = false,
  read: ProofOnly<Read> = proof_only(Read {}),
}

fn Total.add(edit self, file_name: Str, take found: Found) {
  // Each piece comes once, in its turn, and its margins were numbered from the right point.
  require found.index == @piece_count
  require found.points_before is none or found.points_before == @tally.points

  claim fails == (found.bad_line is not none)
  claim if succeeds {
    @piece_count == old @piece_count + 1 and @read.text == old @read.text + found.read.text
  }

  claim every header: Header {
    every settings: Settings {
      if succeeds
          and (old @read).gives(old @tally, header, settings)
          and found.read.gives(found.tally, header, settings) {
        @read.gives(@tally, header, settings)
      }
    }
  } by {
    if succeeds
        and (old @read).gives(old @tally, header, settings)
        and found.read.gives(found.tally, header, settings) {
      rows.finds_both(header, old @read.text, old @read.points, found.read.text, found.read.points)
    }
  }

  if found.bad_line is some(bad) {
    fail input.bad_line(file_name, BadLine { ..bad, number: @line_count + bad.number })
  }

  @piece_count += 1
  @line_count += found.line_count
  @read = proof_only(
    Read { text: @read.text + found.read.text, points: @read.points + found.read.points }
  )
  @tally.append(found.tally)
  @unplaced.shades.extend(found.unplaced.shades)
  @unplaced.bands.extend(found.unplaced.bands)

  // A Writer that has failed goes on failing, so its save will report this. Until then, a later
  // line may turn out to be bad, and that's reported in its place.
  if edit @out is some(out) {
    out.add(found.margins.text()) catch _ {}
    Crew.recycle(take found.margins.buffer)
  }
}

fn run_jobs(edit source: Input, settings: Settings, limit: Size?, take out: Writer?) -> Total {
  claim if succeeds { result.read.gives(result.tally, source.header, settings) }
  claim every contents: List<u8> {
    if succeeds
        and limit is none
        and (old source).holds(contents)
        and (old source).lines_of(contents) is some(lines) {
      result.read.text == lines
    }
  }

  proof rows.finds_nothing(source.header)
  jobs = Jobs { pieces: source.pieces(), wants_margins: out is not none, limit }
  (total, dealt) = cores.fold_stream(
    jobs,
    (edit rest) => rest.next(source),
    :in_order,
    Total { line_count: source.heading_lines, out, tally: Tally(settings.load) },
    job => run_job(source, job, settings),
    (edit sum, take found) => sum.add(source.name, found),
  )

  prove every contents: List<u8> {
    if (old source).holds(contents) and (old source).lines_of(contents) is some(lines) {
      dealt.pieces.lines_of(contents) is some(left) and total.read.text + left == lines
    }
  }

  if total.piece_count != dealt.count { panic("every piece that's handed out is added") }
  Total { ..total, is_unfinished: source.is_unfinished(dealt.pieces) }
}

// Takes a first look at a large file. A bad line is left for the scan to report.
fn survey(source: Input, samples: [input.Span]) -> Outline {
  var seen = Outline(), scanner = Scanner(source.header), block = Block {}, points = Points {}
  for span in samples {
    source.load(:unread(span), edit block)
    while (scanner.read_batch(block.bytes, edit block.lines, edit points) catch _ { false }) {
      for lane in 0..points.count {
        position = points.get(lane).position
        seen.add(Bounds { low: position, high: position })
      }
    }
  }

  seen.end_survey()
  seen
}

// It's the tally that `run_jobs` made of all the pieces.
spec fn tallies_every_piece(tally: Tally, settings: Settings) -> Bool {
  any run_jobs(_, used, limit, _) returned total {
    limit is none and identical(used, settings) and identical(total.tally, tally)
  }
}

fn scan(edit source: Input, settings: Settings, edit out: Writer?) -> Part {
  claim if succeeds { tallies_every_piece(result.tally, settings) }

  has_positions = source.header.has_positions()
  samples = if has_positions { source.samples() } else { [] }
  with Crew = Shared {
    header: source.header,
    along: settings.along,
    wants_picture: settings.wants_picture,
    outline: survey(source, samples),
    is_guessing: not samples.is_empty(),
  } {
    var total = run_jobs(edit source, settings, none, out.take())
    if total.tally.points == 0 { fail input.no_points(source.name) }
    if settings.along is not none and not has_positions {
      fail BadInput { message: "{source.name}: --along needs positions, in the columns x, y and z" }
    }

    out = total.out.take()
    var (workers, bounds) = Crew.dismiss()
    plane = merged_plane(workers)
    view = if has_positions {
      finish_painting(edit source, settings, workers, bounds)
    } else {
      maps.in_file_order(total.unplaced.shades, total.unplaced.bands)
    }

    Part {
      header: source.header,
      is_unfinished: total.is_unfinished,
      tally: total.tally,
      view,
      plane,
    }
  }
}

fn finish_painting(
  edit source: Input,
  settings: Settings,
  take workers: List<Worker>,
  bounds: Bounds,
) -> View {
  certain = outline.certainty(bounds, settings.along)
  lost = finish_painters(edit workers, certain)
  if lost > 0 {
    // Painting a point twice does no harm.
    Crew.reassemble(workers, certain)
    _ = run_jobs(edit source, settings, lost, none)
    (workers, _) = Crew.dismiss()
  }

  merged_view(edit workers, bounds, certain)
}

// Returns how many of the file's first pieces have to be read again.
fn finish_painters(edit workers: [Worker], certain: Guess) -> Size {
  proved require certain.is_exact()
  claim every i, worker in workers {
    worker.painter.is_sure_of(certain) and every piece: Size {
      every mark: Mark {
        if (old workers)[i].painter.keeps(piece, mark) {
          piece < result or worker.painter.has_painted(mark)
        }
      }
    }
  }

  workers.parallel_each((_, edit worker) => worker.painter.finish(certain))
  workers.map(worker => worker.painter.pieces_lost).max() else 0
}

fn merged_view(edit workers: [Worker], bounds: Bounds, certain: Guess) -> View {
  spec along = certain.likeliest
  spec scale = bounds.frame(along).scale()
  proved require certain.is_exact()
  proved require certain.ranges[Int(along)] is some(range) and identical(range.known, scale)

  // The maps show every point that a worker has painted.
  claim every worker in old workers {
    every mark: Mark {
      if worker.painter.is_sure_of(certain)
          and worker.painter.has_painted(mark)
          and bounds.has(mark.position) {
        result.layout.shows(mark.spot(along, scale), mark.shade, mark.bands)
      }
    }
  }

  frame = bounds.frame(certain.likeliest)
  prove every mark: Mark {
    if bounds.has(mark.position) { mark.spot(along, scale).is_up_to(frame.corner()) }
  } by {
    (across, up) = maps.axes_seen(along)
    grid.is_on_the_map(frame, mark.position[Int(across)], mark.position[Int(up)])
  }

  var merged: grid.Canvas? = none
  for i in 0..workers.size {
    invariant every j in i..workers.size { identical(workers[j], (old workers)[j]) }
    invariant every j in 0..i {
      every mark: Mark {
        if (old workers)[j].painter.is_sure_of(certain)
            and (old workers)[j].painter.has_painted(mark)
            and bounds.has(mark.position) {
          merged is some(all) and mark.is_on(all, along, scale)
        }
      }
    }

    // allow(slow-guard): it compares three ranges, once for each core.
    canvas = workers[i].painter.take_canvas(certain) else continue
    if edit merged is some(all) { all.merge(canvas, frame) } else { merged = canvas }
  }

  maps.view(bounds, certain.likeliest, take merged else panic("a worker painted the points"))
}

fn merged_plane(workers: [Worker]) -> Plane? {
  claim (result is none) == workers.any(worker => worker.plane is none)
  claim every worker in workers {
    if result is some(all) and worker.plane is some(plane) {
      every i, shade in plane.shades { all.shades[i] >= shade }
    }
  }

  var merged = Plane()
  for worker in workers { merged.merge(try worker.plane) }
  merged
}

pub fn read_part(edit source: Input, settings: Settings) -> Part {
  claim if succeeds { tallies_every_piece(result.tally, settings) }

  var no_writer: Writer? = none
  scan(edit source, settings, edit no_writer)
}

pub fn read_part_saving_margins(edit source: Input, settings: Settings, edit out: Writer) -> Part {
  claim if succeeds { tallies_every_piece(result.tally, settings) }

  out.add(margins.header(source.header.has_positions()))
  var lent = some(out.take())
  part = scan(edit source, settings, edit lent)
  out = lent.take() else panic("a scan gives its writer back")
  part
}

fn margins_of(piece: Numbered, header: Header, settings: Settings) -> Rows {
  var scanner = Scanner(header), lines = copy piece.block.lines, batch = Findings {}
  var text = Rows {}, before = piece.points_before
  var printer = Printer(header.has_positions(), settings.load), shades: Shades = [0; batch_size]
  while scanner.read_batch(piece.block.bytes, edit lines, edit batch.points) {
    batch.assess(settings.strengths, header.has_fixed())
    summary.shade_verdicts(batch, settings.load, edit shades)
    printer.add_rows(batch, shades, before, edit text)
    before += batch.points.count
  }

  text
}

const pieces_at_once = 16

// Reads the points again, after `read_part` has accepted them, and passes on their margins.
pub fn print_margins(edit source: Input, settings: Settings, add: fn([u8]) fails io.Error) {
  add(margins.header(source.header.has_positions()))
  var pieces = source.pieces()
  loop {
    var group = List<Numbered>()
    while group.size < pieces_at_once and source.next_numbered(edit pieces) is some(piece) {
      group.push(piece)
    }

    if group.is_empty() { return }

    header = source.header
    texts = parallel.map(group, piece => margins_of(piece, header, settings)) catch _ {
      fail input.changed(source.name)
    }

    for text in texts { add(text.text()) }
  }
}
