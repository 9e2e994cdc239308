// Ways to write headers and numbers for tests.
import random

// Neither of these has a line break.
pub const usual_header = "sxx,syy,szz,sxy,syz,szx,temperature"

pub fn fixed_names(name: Str) -> Text {
  ["sxx", "syy", "szz", "sxy", "syz", "szx"].map(component => "{name}_{component}").join(",")
}

fn digits(count: Int, edit rng: random.Rng) -> Text {
  List.filled_by(count, _ => "{rng.below(10)}").join("")
}

// Returns a number such as -1.25E+02 with that many places, or a plain decimal if `places` is 0.
pub fn number(places: Int, edit rng: random.Rng) -> Text {
  sign = if rng.chance(0.5) { "-" } else { "" }
  if places == 0 {
    whole = digits(1 + rng.below(5), edit rng)
    return sign + if rng.chance(0.2) { whole } else { "{whole}.{digits(rng.below(6), edit rng)}" }
  }

  exponent = rng.below(if rng.chance(0.1) { 100 } else { 12 }).zero_pad(2)
  tail = "{if places % 2 == 0 { "E" } else { "e" }}{if rng.chance(0.5) { "-" } else { "+" }}"
  "{sign}{digits(1, edit rng)}.{digits(places, edit rng)}{tail}{exponent}"
}

// Replaces, adds or drops a character.
pub fn spoiled(text: Str, edit rng: random.Rng) -> Text {
  others = ["", ".", ",", "-", "+", "/", ":", "e", "E", "0", " ", "#", "\r", "\n", "é", "\u{0}"]
  at = rng.below(text.size)
  "{text[..at]}{others[rng.below(others.size)]}{text[at + rng.below(2)..]}"
}
