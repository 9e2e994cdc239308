// The units that a file may give under its header. They're recognized and compared, but never
// converted.

// A strength is a stress.
pub type Quantity = stress | temperature

// A file's units, as they're written, but without brackets, quotes or padding.
pub data Units { stress: Text, temperature: Text }

// These lists are in the form that `simplified` gives, so "mpa" is both MPa and mPa.
const stress_names = """
  pa hpa kpa mpa gpa tpa pascal kilopascal megapascal gigapascal pascals kilopascals megapascals
  gigapascals bar mbar kbar atm psi kpsi mpsi ksi msi tsi psf ksf tsf ksc
  """

const forces =
  "n un µn μn mn dan kn gn gf kg kgf kp t tf dyn dyne dynes lb lbs lbf kip kips ton tonf"

const lengths = "um µm μm mm cm m in inch ft"
const degrees = "° º ˚ deg degree degrees"
const scales = "c f k r celsius centigrade fahrenheit kelvin rankine ℃ ℉ \u{212a}"

// Evens out the ways to write one unit, so that N/mm^2, N/mm**2 and N / mm² all give "n/mm2".
fn simplified(unit: Str) -> Text {
  var text = unit.lower_ascii().replace("²", "2").replace("⁻", "-")
  for mark in [" ", "^", "*", "·", ".", "_"] { text = text.replace(mark, "") }
  text
}

fn is_stress(name: Str) -> Bool {
  stress_names.words().has(name) or forces.words().any(force => {
    lengths.words().any(length => name == "{force}/{length}2" or name == "{force}{length}-2")
  })
}

fn is_temperature(name: Str) -> Bool {
  scales.words().any(scale => {
    name == scale or degrees.words().any(degree => name == "{degree}{scale}")
  })
}

// Returns none unless it's a known unit. If any word would do, a line of NaN or n/a would vanish.
pub fn quantity_of(unit: Str) -> Quantity? {
  name = simplified(unit)
  if is_stress(name) { :stress } else if is_temperature(name) { :temperature } else { none }
}

// Takes off a unit's padding and brackets. Older machines write ° and ² in Latin-1.
pub fn bare(written: [u8]) -> Text {
  text = written.trim()
  inner = text.strip_prefix("(")?.strip_suffix(")")
    else text.strip_prefix("[")?.strip_suffix("]")
    else text
  inner.trim().utf8() else inner.trim().map(byte => "{Char(byte)}").join("")
}

// Says that two things have different units.
pub fn mismatch(first: Str, first_unit: Str, second: Str, second_unit: Str) -> Text {
  "{first} is in {first_unit}, but {second} is in {second_unit}, and units aren't converted"
}
