// Why counting shades counts the findings.
part of summary

proof fn statuses_follow_verdicts(findings: [Finding], load: Load, theory: Theory) {
  claim findings.count(finding => finding.capacity is none) == count_with(findings, load, 1)
  claim findings.count(finding => finding.status(theory, load) is :failed)
    == count_with(findings, load, 8) + match theory {
      :pull => count_with(findings, load, 4)
        + count_with(findings, load, 5)
        + count_with(findings, load, 7)
      :shear => count_with(findings, load, 3)
        + count_with(findings, load, 6)
        + count_with(findings, load, 7)
      :distortion => count_with(findings, load, 2)
        + count_with(findings, load, 5)
        + count_with(findings, load, 6)
    }

  claim findings.count(finding => finding.status(theory, load) is :safe)
      + findings.count(finding => finding.status(theory, load) is :failed)
      + findings.count(finding => finding.capacity is none)
    == findings.size

  if findings.size > 0 {
    statuses_follow_verdicts(findings[..findings.size - 1], load, theory)
  }
}

proof fn each_shade_is_counted_once(shades: [u8]) {
  require every shade in shades { 1 <= shade <= verdict_count }

  claim count_of(shades, 1)
      + count_of(shades, 2)
      + count_of(shades, 3)
      + count_of(shades, 4)
      + count_of(shades, 5)
      + count_of(shades, 6)
      + count_of(shades, 7)
      + count_of(shades, 8)
      + count_of(shades, 9)
    == shades.size

  if shades.size > 0 { each_shade_is_counted_once(shades[..shades.size - 1]) }
}

proof fn shades_count_verdicts(shades: [u8], findings: [Finding], load: Load, place: Int) {
  require shades.size == findings.size
  require every k in 0..shades.size { shades[k] == Int(verdict_of(findings[k], load)) + 1 }

  claim count_of(shades, place + 1) == count_with(findings, load, place)

  if shades.size > 0 {
    shades_count_verdicts(shades[..shades.size - 1], findings[..shades.size - 1], load, place)
  }
}
