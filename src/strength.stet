// A metal's yield strength, which falls as it heats.
part proofs/strength

import ./stress { Row, batch_size, smaller }

pub data Reading { temperature: F64, strength: F64 }

pub table Problem | message: Str {
  negative        | "the strength is negative"
  not_hotter      | "the temperature isn't above the last row's"
  too_far_apart   | "the temperature is too far from the last row's to subtract them"
  rises           | "the strength rises with temperature, and it has to fall or stay level"
}

// Readings from the coldest to the hottest, joined by straight lines.
pub type Curve { pub readonly readings: List<Reading> } where readings.size > 0
  claim every reading in @readings { reading.strength >= 0.0 }
  claim every j in 0..@readings.size {
    every i in 0..j {
      @readings[i].temperature < @readings[j].temperature
        and @readings[i].strength >= @readings[j].strength
    }
  }

fn check_strength(reading: Reading) {
  if not (reading.strength >= 0.0) { fail Problem.negative }
}

pub fn Curve.new(coldest: Reading) -> Curve {
  check_strength(coldest)
  Curve { readings: [coldest] }
}

pub fn Curve.add(edit self, next: Reading) {
  last = @hottest()
  check_strength(next)
  if not (next.temperature > last.temperature) { fail Problem.not_hotter }
  if not (next.temperature - last.temperature).is_finite() { fail Problem.too_far_apart }
  if next.strength > last.strength { fail Problem.rises }
  @readings.push(next)
}

pub fn Curve.coldest(self) -> Reading { @readings[0] }
pub fn Curve.hottest(self) -> Reading { @readings[@readings.size - 1] }

// The strength on the straight line between two readings.
inline fn between(colder: Reading, hotter: Reading, temperature: F64) -> F64 {
  // Measuring from the hotter end makes a temperature in the table give exactly its own strength.
  share = (hotter.temperature - temperature) / (hotter.temperature - colder.temperature)

  // Rounding could take it past the colder end, and even to infinity.
  smaller(hotter.strength + share * (colder.strength - hotter.strength), colder.strength)
}

// The strength is on the line that has this temperature. It may be anything if that's too hot.
spec fn is_strength_at(readings: [Reading], temperature: F64, strength: F64) -> Bool {
  readings.size > 0
    and (readings[0].temperature < temperature or identical(strength, readings[0].strength))
    and every i in 1..readings.size {
      if readings[i - 1].temperature < temperature <= readings[i].temperature {
        identical(strength, between(readings[i - 1], readings[i], temperature))
      }
    }
}

// Returns none above the hottest reading. Below the coldest it returns that one's strength, which
// errs on the safe side.
pub fn Curve.at(self, temperature: F64) -> F64? {
  claim (result is none) == (temperature > @readings[@readings.size - 1].temperature)
  claim if temperature <= @readings[0].temperature { result == @readings[0].strength }

  // Between two readings, the strength is between theirs.
  claim every i in 1..@readings.size {
    if @readings[i - 1].temperature < temperature <= @readings[i].temperature {
      result is some(found) and @readings[i].strength <= found <= @readings[i - 1].strength
    }
  }

  claim if result is some(found) { is_strength_at(@readings, temperature, found) }

  if temperature > @hottest().temperature { return none }

  colder_count = @readings.partition_point(reading => reading.temperature < temperature)
  if colder_count == 0 { return @coldest().strength }

  between(@readings[colder_count - 1], @readings[colder_count], temperature)
}

// Two vector registers hold this many floats, and one instruction picks from them.
const section_lines = 16

type PerLine = [F64; section_lines]

// Some of a curve's straight lines in a row. Each has its hotter end, how much hotter that is than
// its colder one, and the strength there.
data Section {
  coldest: F64,
  temperature: PerLine = [F64.infinity(); section_lines],
  strength: PerLine = [0.0; section_lines],
  warming: PerLine = [1.0; section_lines],
  colder_strength: PerLine = [0.0; section_lines],
}

// The section has the lines from `readings[first]` on, and no temperature is above its spare ones.
spec fn Section.starts_at(self, readings: [Reading], first: Int) -> Bool {
  0 <= first < readings.size
    and identical(@coldest, readings[first].temperature)
    and every i in 0..section_lines {
      if first + i + 1 < readings.size {
        (colder, hotter) = (readings[first + i], readings[first + i + 1])
        identical(@temperature[i], hotter.temperature)
          and identical(@strength[i], hotter.strength)
          and identical(@warming[i], hotter.temperature - colder.temperature)
          and identical(@colder_strength[i], colder.strength)
      } else {
        @temperature[i] == F64.infinity()
      }
    }
}

fn section_of(readings: [Reading]) -> Section {
  claim result.starts_at(readings, 0)

  var section = Section { coldest: readings[0].temperature }
  for i, hotter in readings[1..].first_items(section_lines) {
    section.temperature[i] = hotter.temperature
    section.strength[i] = hotter.strength
    section.warming[i] = hotter.temperature - readings[i].temperature
    section.colder_strength[i] = readings[i].strength
  }

  section
}

// A curve that's laid out for finding many strengths at once.
pub type Lookup { pub readonly curve: Curve, sections: List<Section> }
  claim @sections.size == (@curve.readings.size - 1).ceil_div(section_lines)
  claim every i, section in @sections { section.starts_at(@curve.readings, i * section_lines) }

pub fn Lookup.new(curve: Curve) -> Lookup {
  claim identical(result.curve, curve)

  count = (curve.readings.size - 1).ceil_div(section_lines)
  sections = List.filled_by(count, i => section_of(curve.readings[i * section_lines..]))
  Lookup { curve, sections }
}

// With more sections than this, it's quicker to search for each temperature by itself.
const max_sections = 16

// Gives each lane what `Curve.at` would. A strength that isn't known may be anything.
pub fn Lookup.at_each(self, temperatures: Row, edit strengths: Row) {
  claim every k in 0..batch_size {
    if @curve.at(temperatures[k]) is some(strength) { identical(strengths[k], strength) }
  }

  if @sections.size <= max_sections { return @interpolate(temperatures, edit strengths) }

  for k, temperature in temperatures {
    if @curve.at(temperature) is some(strength) { strengths[k] = strength }
  }
}

// The strength on the section's first line that reaches this temperature, or else on its last.
inline fn Section.at(self, temperature: F64) -> F64 {
  var i = if @temperature[7] < temperature { 8 } else { 0 }
  i += if @temperature[i + 3] < temperature { 4 } else { 0 }
  i += if @temperature[i + 1] < temperature { 2 } else { 0 }
  i += if @temperature[i] < temperature { 1 } else { 0 }
  share = (@temperature[i] - temperature) / @warming[i]
  (weaker, stronger) = (@strength[i], @colder_strength[i])
  smaller(weaker + share * (stronger - weaker), stronger)
}

simd fn Lookup.interpolate(self, temperatures: Row, edit strengths: Row) {
  claim every k in 0..batch_size {
    is_strength_at(@curve.readings, temperatures[k], strengths[k])
  }

  when_cold = @curve.coldest().strength
  for k in 0..batch_size { strengths[k] = when_cold }
  for done, section in @sections {
    invariant every k in 0..batch_size {
      is_strength_at(
        @curve.readings.first_items(done * section_lines + 1),
        temperatures[k],
        strengths[k],
      )
    }

    spec before = strengths
    for k in 0..batch_size {
      strength = section.at(temperatures[k])
      strengths[k] = if section.coldest < temperatures[k] { strength } else { strengths[k] }
    }

    prove every k in 0..batch_size {
      is_strength_at(
        @curve.readings.first_items((done + 1) * section_lines + 1),
        temperatures[k],
        strengths[k],
      )
    } by {
      adds_a_section(section, @curve, done * section_lines, temperatures[k], before[k])
    }
  }
}
