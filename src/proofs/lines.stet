// Why the scanner finds every line of a text.
part of rows

// `feeds` has the block's line feeds that aren't among the breaks yet, and `total` counts them all.
spec fn is_scanning(text: [u8], breaks: Breaks, at: Int, feeds: u64, total: Int) -> Bool {
  opaque

  found = total - feeds.count_ones()
  0 <= at < max_batch_bytes
    and at + 64 <= text.size
    and total < breaks.size
    and is_cut(text, breaks, found)
    and breaks[found] <= at + 64
    and (every i in Int(breaks[found])..at { text[i] != '\n' })
    and every k in 0..64 {
      has_bit(feeds, k) == (at + k >= breaks[found] and text[at + k] == '\n')
    }
}

proof fn clears_one_bit(mask: u64) {
  claim (mask.count_ones() == 0) == (mask == 0)
  claim mask == 0 or masks.clear_first_set_bit(mask).count_ones() == mask.count_ones() - 1
}

proof fn takes_a_break(text: [u8], breaks: Breaks, at: Size, feeds: u64, total: Int, slot: Int) {
  require is_scanning(text, breaks, at, feeds, total), slot < breaks.size
  require total - feeds.count_ones() == min(slot - 1, total)

  rest = masks.clear_first_set_bit(feeds)
  claim total - rest.count_ones() == min(slot, total)
  claim every later: Breaks {
    if later == breaks.with_item_at(slot, u16.wrap(at + masks.first_set_bit(feeds) + 1)) {
      is_scanning(text, later, at, rest, total)
    }
  }

  unfold is_scanning(text, breaks, at, feeds, total)
  clears_one_bit(feeds)
  found = total - feeds.count_ones()
  if feeds != 0 {
    next = at + masks.first_set_bit(feeds) + 1
    prove every i in max(at, Int(breaks[found]))..next - 1 { text[i] != '\n' } by {
      prove not has_bit(feeds, i - at)
    }
  }
}

proof fn ends_a_block(text: [u8], breaks: Breaks, at: Int, feeds: u64, total: Int) {
  require is_scanning(text, breaks, at, feeds, total), feeds == 0 or feeds.count_ones() == 0

  claim is_cut(text, breaks, total) and breaks[total] <= at + 64 <= text.size
  claim every i in Int(breaks[total])..at + 64 { text[i] != '\n' }

  clears_one_bit(feeds)
}

pub proof fn has_no_lines() { claim point_lines([]).is_empty() }

pub proof fn joins_lines(before: [u8], after: [u8]) {
  require ends_between_lines(before)

  claim point_lines(before + after) == point_lines(before) + point_lines(after)

  has_no_lines()
  if not before.is_empty() {
    most = before[..before.size - 1]
    prove before == most + ['\n'] + []
  }
}

proof fn adds_a_line(text: [u8], from: Int, start: Int, next: Int) {
  require 0 <= from <= start, is_line(text, start, next), ends_between_lines(text[from..start])

  line = text[start..next - 1]
  claim point_lines(text[from..next])
    == point_lines(text[from..start]) + if is_skipped(line) { [] } else { [line] }

  joins_lines(text[from..start], line + ['\n'] + [])
  parts_one(line, '\n')
}
