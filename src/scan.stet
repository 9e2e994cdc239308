// Works through a part's points on all cores, a piece of the file at a time.
import cores
import ./input { Block, Input, Piece, Pieces }
import ./rows { BadLine, Header, Scanner }
import ./strength { Curve, Lookup }
import ./yielding { Finding, Findings, Load }
import ./summary { Shades, Tally }
import ./stress { batch_size }

pub data Part { tally: Tally, findings: List<Finding>, verdicts: List<u8>, has_positions: Bool }

// What a core keeps from one piece to the next.
type Worker { block: Block = Block {}, scanner: Scanner }

// The workers that no core is using. A core usually gets back the one that it has just returned,
// which is still in its cache.
type IdleWorkers { header: Header, idle: List<Worker> = [] }

locked port Workers = IdleWorkers { check_out, check_in }

fn IdleWorkers.check_out(edit self) -> Worker {
  @idle.pop() else Worker { scanner: Scanner(@header) }
}

fn IdleWorkers.check_in(edit self, take worker: Worker) { @idle.push(worker) }

// What a piece holds. A bad line's number counts from the start of the piece.
data Found {
  line_count: Int = 0,
  bad_line: BadLine? = none,
  tally: Tally = Tally(),
  findings: List<Finding> = [],
  verdicts: List<u8> = [],
}

fn Worker.scan(edit self, strengths: Lookup, load: Load) -> Found {
  var batch = Findings {}, found = Found {}, shades: Shades = [0; batch_size]
  {
    while @scanner.read_batch(@block.bytes, edit @block.lines, edit batch.points) {
      batch.assess(strengths)
      found.tally.add(batch, load, strengths.curve.coldest().temperature, edit shades)
      found.verdicts.extend(shades[..batch.points.count])
      for lane in 0..batch.points.count { found.findings.push(batch.get(lane)) }
    }
  } catch bad {
    return Found { bad_line: bad }
  }

  found.line_count = @block.lines.number - 1
  found
}

fn scan_piece(source: Input, take piece: Piece, strengths: Lookup, load: Load) -> Found {
  var worker = Workers.check_out()
  source.load(piece, edit worker.block)
  found = worker.scan(strengths, load)
  Workers.check_in(worker)
  found
}

// What the pieces so far add up to.
data Total {
  line_count: Int,
  tally: Tally = Tally(),
  findings: List<Finding> = [],
  verdicts: List<u8> = [],
}

fn Total.add(edit self, file_name: Str, take found: Found) {
  if found.bad_line is some(bad) {
    fail input.bad_line(file_name, BadLine { ..bad, number: @line_count + bad.number })
  }

  @line_count += found.line_count
  @tally.append(found.tally)
  @verdicts.extend(found.verdicts)
  @findings.append(take found.findings)
}

pub fn read_part(edit source: Input, curve: Curve, load: Load) -> Part {
  strengths = Lookup(curve)
  pieces = source.pieces()
  with Workers = IdleWorkers { header: source.header } {
    (total, _) = cores.fold_stream(
      pieces,
      Pieces.next,
      :in_order,
      Total { line_count: source.header_number },
      piece => scan_piece(source, piece, strengths, load),
      (edit sum, take found) => sum.add(source.name, found),
    )

    if total.findings.is_empty() { fail input.no_points(source.name) }
    Part {
      tally: total.tally,
      verdicts: take total.verdicts,
      findings: take total.findings,
      has_positions: source.header.has_positions(),
    }
  }
}
