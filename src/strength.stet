// A metal's yield strength, which falls as it heats.

pub data Reading { temperature: F64, strength: F64 }

pub table Problem | message: Str {
  negative        | "the strength is negative"
  not_hotter      | "the temperature isn't above the last row's"
  too_far_apart   | "the temperature is too far from the last row's to subtract them"
  rises           | "the strength rises with temperature, and it has to fall or stay level"
}

// Readings from the coldest to the hottest, joined by straight lines.
pub type Curve { pub readonly readings: List<Reading> } where readings.size > 0

fn check_strength(reading: Reading) {
  if not (reading.strength >= 0.0) { fail Problem.negative }
}

pub fn Curve.new(coldest: Reading) -> Curve {
  check_strength(coldest)
  Curve { readings: [coldest] }
}

pub fn Curve.add(edit self, next: Reading) {
  last = @hottest()
  check_strength(next)
  if not (next.temperature > last.temperature) { fail Problem.not_hotter }
  if not (next.temperature - last.temperature).is_finite() { fail Problem.too_far_apart }
  if next.strength > last.strength { fail Problem.rises }
  @readings.push(next)
}

pub fn Curve.coldest(self) -> Reading { @readings[0] }
pub fn Curve.hottest(self) -> Reading { @readings[@readings.size - 1] }

// Returns none above the hottest reading. Below the coldest it returns that one's strength, which
// errs on the safe side.
pub fn Curve.at(self, temperature: F64) -> F64? {
  claim (result is none) == (temperature > @readings[@readings.size - 1].temperature)

  if temperature > @hottest().temperature { return none }

  colder_count = @readings.partition_point(reading => reading.temperature < temperature)
  if colder_count == 0 { return @coldest().strength }

  colder = @readings[colder_count - 1]
  hotter = @readings[colder_count]

  // Measuring from the hotter end makes a temperature in the table give exactly its own strength.
  share = (hotter.temperature - temperature) / (hotter.temperature - colder.temperature)
  hotter.strength + share * (colder.strength - hotter.strength)
}
