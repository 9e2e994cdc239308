// Why counting shades counts the findings.
part of summary

proof fn statuses_follow_verdicts(findings: [Finding], load: Load, theory: Theory) {
  claim findings.count(finding => finding.capacity is none) == count_with(findings, load, :unknown)
  claim findings.count(finding => finding.status(theory, load) is :failed)
    == count_with(findings, load, :all_fail) + match theory {
      :pull => count_with(findings, load, :pull_only)
        + count_with(findings, load, :pull_and_distortion)
        + count_with(findings, load, :pull_and_shear)
      :shear => count_with(findings, load, :shear_only)
        + count_with(findings, load, :shear_and_distortion)
        + count_with(findings, load, :pull_and_shear)
      :distortion => count_with(findings, load, :distortion_only)
        + count_with(findings, load, :pull_and_distortion)
        + count_with(findings, load, :shear_and_distortion)
    }

  claim findings.count(finding => finding.status(theory, load) is :safe)
      + findings.count(finding => finding.status(theory, load) is :failed)
      + findings.count(finding => finding.capacity is none)
    == findings.size

  if findings.size > 0 {
    statuses_follow_verdicts(findings[..findings.size - 1], load, theory)
  }
}

proof fn each_shade_is_counted_once(shades: [u8]) {
  require every shade in shades { 1 <= shade <= verdict_count }

  claim count_of(shades, :all_safe)
      + count_of(shades, :unknown)
      + count_of(shades, :distortion_only)
      + count_of(shades, :shear_only)
      + count_of(shades, :pull_only)
      + count_of(shades, :pull_and_distortion)
      + count_of(shades, :shear_and_distortion)
      + count_of(shades, :pull_and_shear)
      + count_of(shades, :all_fail)
    == shades.size

  if shades.size > 0 { each_shade_is_counted_once(shades[..shades.size - 1]) }
}

proof fn shades_count_verdicts(shades: [u8], findings: [Finding], load: Load, wanted: Verdict) {
  require shades.size == findings.size
  require every k in 0..shades.size { shades[k] == verdict_of(findings[k], load).shade() }

  claim count_of(shades, wanted) == count_with(findings, load, wanted)

  if shades.size > 0 {
    shades_count_verdicts(shades[..shades.size - 1], findings[..shades.size - 1], load, wanted)
  }
}
