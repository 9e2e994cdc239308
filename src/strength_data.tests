test "a table of strengths is read, even from a spreadsheet" {
  found = read("\u{feff}strength,temperature\r\n250,20\r\n\r\n100,500\r\n")
  expect found?.curve.readings == [
    Reading { temperature: 20.0, strength: 250.0 },
    Reading { temperature: 500.0, strength: 100.0 },
  ]
  expect read("") is none
  expect read("temperature,strength\n") is none
}

test "a mistake in a table of strengths is reported with its line" {
  expect read("# steel\n20,250\n") fails BadLine { number: 2, .. }
  expect read("temperature,strength\n20,-1\n") fails BadLine {
    number: 2,
    reason: "the strength is negative",
  }

  expect read("temperature,strength\n20,250\n20,240\n") fails BadLine {
    number: 3,
    reason: "the temperature isn't above the last row's",
  }
}

test "a table of strengths may have units, which aren't a row" {
  found = read("strength,note,temperature\r\n\r\n# a\r\n[ksi],,°F\r\n36,,70\r\n")
  expect found?.curve.readings == [Reading { temperature: 70.0, strength: 36.0 }]
  expect found?.units == Units { stress: "ksi", temperature: "°F" }
  expect read("temperature,strength\n20,250\n")?.units is none
  expect read("temperature,strength\nK,MPa{each("", "\n", "\n# a\n")}") is none
}

test "the strength data's units only come first, and count as a line" {
  expect read("temperature,strength\n{each("K,MPa", "20,250")}\nK,MPa\n30,240\n") fails BadLine {
    number: 3,
    reason: "temperature isn't a finite number",
  }

  expect read("temperature,strength\nMPa,K\n20,250\n") fails BadLine {
    number: 2,
    reason: "strength is in K, which isn't a known unit of stress",
  }
}
