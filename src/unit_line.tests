import ./written { fixed_names, usual_header }

// What's made of a line that comes first below the header.
fn units_read(header: Str, line: Str, fixed_name: Str? = none) -> Text {
  found = read(Header.for_points(header, 1, fixed_name), line, 2) catch bad {
    return "{bad.number}: {bad.reason}"
  }

  if found is some(given) { "{given.stress} and {given.temperature}" } else { "not units" }
}

test "units may be in brackets, and quoted or padded" {
  expect units_read(usual_header, `MPa,[MPa],(MPa), MPa ,"MPa", "[ MPa ]" ,(°C)` + each("", "\r"))
    == "MPa and °C"
}

test "the units of positions and of unused columns are ignored" {
  other = each("", "mm", "kPa", "K", "7", "[-]")
  header = "node,x,z,{usual_header},strength,weld_sxx"
  expect units_read(header, "{other},{other},m,{"ksi,".repeat(6)}°F,{other},{other}")
    == "ksi and °F"
}

test "a point isn't taken for units, however bad it is" {
  cell = each("1", "", "NaN", "inf", "1e999", "n/a", "#N/A", "***", "5 MPa", "[]")
  expect units_read("x,note,{usual_header}", "mm,MPa{",{cell}".repeat(7)}") == "not units"
  expect units_read(usual_header, usual_header) == "not units"
}

test "a line isn't units if it has a number where a unit is needed, or the wrong number of cells" {
  line =
    each("Pa,Pa,Pa,Pa,Pa,Pa,20", `Pa,"0",Pa,Pa,Pa,Pa,K`, "Pa,Pa,Pa,Pa,Pa,K", "Pa,Pa,Pa,Pa,Pa,Pa,K,")
  expect units_read(usual_header, line) == "not units"
}

test "each stress and the temperature need a known unit of their own kind" {
  expect units_read(usual_header, "Pa,Pa,{each("", "[]")},Pa,Pa,Pa,K") == "2: szz has no unit"
  expect units_read(usual_header, "Pa,Pa,Pa,Pa,Pa,Pa,") == "2: temperature has no unit"
  expect units_read(usual_header, "N,N,N,N,N,N,K")
    == "2: sxx is in N, which isn't a known unit of stress"
  expect units_read(usual_header, "Pa,Pa,Pa,Pa,Pa,Pa,Pa")
    == "2: temperature is in Pa, which isn't a known unit of temperature"
}

test "any stress whose unit differs is refused, and both are named" {
  header = "{usual_header},{fixed_names("weld")}"
  (at, other) = (each(1, 2, 3, 4, 5, 7, 8, 9, 10, 11, 12), each("kPa", "N/mm^2", "mPa", "K"))
  line = List.filled_by(13, i => if i == at { "[{other}]" } else if i == 6 { "K" } else { "MPa" })
  title = header.split(',').list()[at]
  expect units_read(header, line.join(","), "weld")
    == "2: sxx is in MPa, but {title} is in {other}, and units aren't converted"
  if at > 6 { expect units_read(header, line.join(",")) == "MPa and K" }
}
