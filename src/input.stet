// Reads the input files. Points are parsed and solved on all cores as they arrive.
import cores
import io
import streams
import system
import ./rows { BadLine, Header }
import ./strength { Curve }
import ./yielding { Finding }

pub data BadInput { message: Text }

pub data Part { findings: List<Finding>, has_positions: Bool }

// A piece this large, and the points that are read from it, stay in one core's cache.
const piece_bytes = 1 << 18

fn bad_line(file_name: Str, bad: BadLine) -> BadInput {
  BadInput { message: "{file_name}: line {bad.number}: {bad.reason}" }
}

pub fn read_curve(path: Path, name: Str) -> Curve {
  text = io.read(path) catch e { fail BadInput { message: "{e.unquoted()}" } }
  curve = rows.read_curve(text) catch bad { fail bad_line(name, bad) }
  curve else fail BadInput { message: "{name}: it has no strengths" }
}

// Reads standard input if there's no path.
pub fn read_part(path: Path?, name: Str, curve: Curve) -> Part {
  part = assess_all(io.reader_or_stdin(path), curve) catch e {
    match e {
      BadLine(bad) => fail bad_line(name, bad)
      io.Error(failure) => fail BadInput { message: "{failure.unquoted()}" }
      streams.LineTooLong(_) => panic("lines have no limit")
    }
  }

  if part.findings.is_empty() { fail BadInput { message: "{name}: it has no points" } }
  part
}

data Piece { text: List<u8>, first_number: Int }
type Body { file: io.Reader, lines: streams.LineReader, header_number: Int }

fn Body.next(edit self) -> Piece? {
  first_number = @header_number + @lines.number + 1
  if not @lines.next(() => @file.next()) { return none }
  Piece { text: @lines.take_line_with_ending(), first_number }
}

fn assess_all(take file: io.Reader, curve: Curve) -> Part {
  var number = 0
  while file.read_line() is some(line) {
    number += 1
    if rows.is_blank_or_comment(line) { continue }

    header = Header.for_points(line, number)
    lines = streams.LineReader.new_batching(system.no_limit, piece_bytes)
    (findings, _) = cores.fold_stream(
      Body { file, lines, header_number: number },
      Body.next,
      :in_order,
      List<Finding>(),
      piece => yielding.assess(header.points(piece.text, piece.first_number), curve),
      (edit all, take more) => all.append(more),
    )

    return Part { findings, has_positions: header.has_positions() }
  }

  Part { findings: [], has_positions: false }
}
