// Why a section's search finds the right line.
part of strength

proof fn finds_the_line(section: Section, curve: Curve, first: Int, hotter: Int, temperature: F64) {
  require section.starts_at(curve.readings, first)
  require first < hotter <= first + section_lines, hotter < curve.readings.size
  require curve.readings[hotter - 1].temperature < temperature <= curve.readings[hotter].temperature

  claim identical(
    section.at(temperature),
    between(curve.readings[hotter - 1], curve.readings[hotter], temperature),
  )
}

proof fn adds_a_section(section: Section, curve: Curve, first: Int, temperature: F64, before: F64) {
  require section.starts_at(curve.readings, first)
  require is_strength_at(curve.readings.first_items(first + 1), temperature, before)

  claim is_strength_at(
    curve.readings.first_items(first + section_lines + 1),
    temperature,
    if section.coldest < temperature { section.at(temperature) } else { before },
  )

  prove every i in first + 1..min(first + section_lines + 1, curve.readings.size) {
    if curve.readings[i - 1].temperature < temperature <= curve.readings[i].temperature {
      identical(
        section.at(temperature),
        between(curve.readings[i - 1], curve.readings[i], temperature),
      )
    }
  } by {
    finds_the_line(section, curve, first, i, temperature)
  }
}
