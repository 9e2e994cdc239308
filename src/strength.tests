import random

fn steel() -> Curve {
  var curve = Curve(Reading { temperature: 20.0, strength: 250.0 })
  curve.add(Reading { temperature: 200.0, strength: 250.0 })
  curve.add(Reading { temperature: 400.0, strength: 150.0 })
  curve.add(Reading { temperature: 600.0, strength: 0.0 })
  curve
}

test "the strength follows straight lines, and is unknown above the last reading" {
  expect steel().at(-273.0) == 250.0
  expect steel().at(20.0) == 250.0
  expect steel().at(100.0) == 250.0
  expect steel().at(250.0) == 225.0
  expect steel().at(400.0) == 150.0
  expect steel().at(550.0) == 37.5
  expect steel().at(600.0) == 0.0
  expect steel().at(600.0000000001) is none
  expect steel().at(1e300) is none
}

test "one reading covers its own temperature and all that are colder" {
  curve = Curve(Reading { temperature: 20.0, strength: 250.0 })
  expect curve.at(-40.0) == 250.0
  expect curve.at(20.0) == 250.0
  expect curve.at(20.5) is none
}

test "a reading that doesn't continue the curve is refused" {
  var curve = Curve(Reading { temperature: -1e308, strength: 250.0 })
  expect Curve(Reading { temperature: 0.0, strength: -1.0 }) fails :negative
  expect curve.add(Reading { temperature: 30.0, strength: -1.0 }) fails :negative
  expect curve.add(Reading { temperature: -1e308, strength: 200.0 }) fails :not_hotter
  expect curve.add(Reading { temperature: 1e308, strength: 200.0 }) fails :too_far_apart
  expect curve.add(Reading { temperature: 30.0, strength: 251.0 }) fails :rises
  expect curve.readings.size == 1
}

test "rounding doesn't take a strength past the colder reading's" {
  var curve = Curve(Reading { temperature: 0.0, strength: F64.max_value() })
  curve.add(Reading { temperature: 100.0, strength: 2.9937604643020797e292 })
  expect curve.at(1e-300) == F64.max_value()

  var strengths = stress.zeros
  Lookup(curve).at_each([1e-300; batch_size], edit strengths)
  expect strengths[0] == F64.max_value()
}

test "heating never makes the metal stronger" (steps: List<(u8, u8)>, colder: u16, heating: u8) {
  var curve = Curve(Reading { temperature: 10.0, strength: 1000.0 })
  for (rise, fall) in steps {
    last = curve.hottest()
    curve.add(Reading {
      temperature: last.temperature + 1.0 + F64(rise),
      strength: last.strength * (1.0 - F64(fall) / 256.0),
    })
  }

  temperature = curve.hottest().temperature * F64(colder) / 65_535.0
  before = curve.at(temperature) else panic("this temperature is within the data")
  if curve.at(temperature + F64(heating)) is some(after) {
    expect curve.hottest().strength <= after <= before
  }
}

test "a batch gets just the strengths that its points get one by one" (seed: u32) {
  var rng = random.new(seed)
  var curve = Curve(Reading { temperature: -40.0, strength: 1000.0 })
  for _ in 0..rng.below(if rng.chance(0.8) { 36 } else { 400 }) {
    last = curve.hottest()
    curve.add(Reading {
      temperature: last.temperature + 0.1 + 50.0 * rng.float(),
      strength: last.strength * (1.0 - 0.1 * rng.float()),
    })
  }

  var temperatures = stress.zeros, strengths = stress.zeros
  for edit temperature in temperatures {
    offsets = [0.0, 0.0, 30.0 * rng.normal(), 30.0 * rng.normal(), 1e308, -1e308]
    temperature = curve.readings[rng.below(curve.readings.size)].temperature + offsets[rng.below(6)]
  }

  Lookup(curve).at_each(temperatures, edit strengths)
  for k, temperature in temperatures {
    if curve.at(temperature) is some(strength) { expect strengths[k] == strength }
  }
}
