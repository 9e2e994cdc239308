test "the usual units of stress are known, however they're written" {
  named = "Pa|kPa|MPa|GPa|MPA|mpa|megapascals|bar|psi|ksi|KSI"
  ratios = "N/mm^2|N/mm2|N/mm²|N/mm**2|N / m^2|kN/cm^2|MN/m2|kgf/mm^2|lbf/in^2|N mm^-2|N·mm⁻²"
  for unit in "{named}|{ratios}".split('|') { expect quantity_of(unit) == Quantity.stress }
}

test "the usual units of temperature are known, however they're written" {
  for unit in "°C|ºC|℃|degC|deg C|deg. F|deg_C|C|°F|K|°R|Kelvin|degrees Celsius".split('|') {
    expect quantity_of(unit) == Quantity.temperature
  }
}

test "what stands for a missing number isn't a unit, and nor is a unit of something else" {
  missing = "|-|?|***|NaN|inf|n/a|N/A|#N/A|NA|null|None|error|1e999|5 MPa|20C|sxx|temperature"
  others = "mm|N|N/mm|N/mm^3|mm^2|°|deg|%"
  for text in "{missing}|{others}".split('|') { expect quantity_of(text) is none }
}

test "a unit loses its padding and one pair of brackets, and nothing else" {
  expect bare(each("MPa", " MPa\t", "(MPa)", "[MPa]", " [ MPa ] ")) == "MPa"
  for kept in ["deg C", "N/mm^2", "°C", "(MPa]", "[MPa", "MPa)"] { expect bare(kept) == kept }
}

test "a unit may be in Latin-1" {
  expect bare(['[', 0xb0, 'C', ']']) == "°C"
  expect bare(concat(["N/mm", [0xb2]])) == "N/mm²"
}
