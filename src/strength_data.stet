// Reads a table of temperatures and strengths.
import ./csv_lines { BadLine, is_blank_or_comment }
import ./rows { Header }
import ./strength { Curve, Reading }
import ./unit_line
import ./units { Units }

const byte_order_mark = "\u{feff}"

// It's unfinished if its last byte isn't a line feed, so that it may have been cut off.
pub data StrengthData { curve: Curve, units: Units?, is_unfinished: Bool }

// Returns none if it has no readings.
pub fn read(text: [u8]) -> StrengthData? {
  var header: Header? = none, given: Units? = none, curve: Curve? = none
  for i, line in (text.strip_prefix(byte_order_mark) else text).lines() {
    if is_blank_or_comment(line) { continue }

    number = i + 1
    known_header = header else {
      header = Header.for_strengths(line, number)
      continue
    }

    if given is none and curve is none {
      given = unit_line.read(known_header, line, number)
      if given is not none { continue }
    }

    values = known_header.values(line, number)
    reading = Reading { temperature: values.get(:temperature), strength: values.get(:strength) }
    {
      if edit curve is some(started) { started.add(reading) } else { curve = Curve(reading) }
    } catch problem {
      fail BadLine { number, reason: problem.message }
    }
  }

  StrengthData { curve: try curve, units: given, is_unfinished: not text.ends_with("\n") }
}
