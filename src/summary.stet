// What the points' findings add up to.
import ./yielding { Finding, Load, Theory }

pub data Counts { safe: Size = 0, failed: Size = 0, unknown: Size = 0 }

pub fn count(findings: [Finding], theory: Theory, load: Load) -> Counts {
  claim result.safe + result.failed + result.unknown == findings.size
  claim result.failed == findings.count(finding => finding.status(theory, load) is :failed)
  claim result.unknown == findings.count(finding => finding.capacity is none)

  var counts = Counts {}
  for finding in findings {
    match finding.status(theory, load) {
      :safe => counts.safe += 1
      :failed => counts.failed += 1
      :unknown => counts.unknown += 1
    }
  }

  counts
}

// The point that yields first as the load grows. `load` is infinite if none ever does.
pub data Damage { index: Size, load: F64 }

// Returns none if no point has a known strength. Of points that tie, it returns the earliest.
pub fn first_damage(findings: [Finding], theory: Theory) -> Damage? {
  claim (result is none) == every finding in findings { finding.capacity is none }

  // Below this load nothing fails, and from it on the point that's named does.
  claim if result is some(damage) {
    damage.index < findings.size and every load: Load {
      if load < damage.load {
        every finding in findings { finding.status(theory, load) is not :failed }
      } else {
        findings[damage.index].status(theory, load) is :failed
      }
    }
  }

  var first: Damage? = none
  for index, finding in findings {
    capacity = finding.capacity else continue
    load = capacity.yield_load(theory)
    if first is some(damage) and damage.load <= load { continue }
    first = Damage { index, load }
  }

  first
}

// Which theories say that a point fails. Shear is never less cautious than distortion, so the two
// cases that have distortion without it could only come from rounding.
pub table Verdict      | symbol: Str | label: Str {
  all_safe             | ".."        | "all say safe"
  unknown              | "??"        | "unknown: too hot"
  all_fail             | "##"        | "all say failed"
  distortion_only      | "DD"        | "only distortion fails"
  pull_and_distortion  | "PD"        | "pull and distortion fail"
  shear_and_distortion | "SD"        | "shear and distortion fail"
  pull_and_shear       | "PS"        | "pull and shear fail"
  shear_only           | "SS"        | "only shear fails"
  pull_only            | "PP"        | "only pull fails"
}

pub fn Verdict.is_disputed(self) -> Bool { self is not (:all_safe | :unknown | :all_fail) }

table verdict_of_failures(pull: Bool, shear: Bool, distortion: Bool) -> Verdict {
  false | false | false => :all_safe
  true  | false | false => :pull_only
  false | true  | false => :shear_only
  false | false | true  => :distortion_only
  true  | true  | false => :pull_and_shear
  true  | false | true  => :pull_and_distortion
  false | true  | true  => :shear_and_distortion
  true  | true  | true  => :all_fail
}

pub fn verdict(finding: Finding, load: Load) -> Verdict {
  claim result.is_disputed()
    == (finding.status(:pull, load) != finding.status(:shear, load)
      or finding.status(:shear, load) != finding.status(:distortion, load))
  claim (result is :unknown) == (finding.capacity is none)
  claim (result is :all_safe) == every theory: Theory { finding.status(theory, load) is :safe }

  if finding.capacity is none { return :unknown }

  verdict_of_failures(
    finding.status(:pull, load) is :failed,
    finding.status(:shear, load) is :failed,
    finding.status(:distortion, load) is :failed,
  )
}

// Returns the number of points that get each verdict, in the order of `Verdict.all`.
pub fn count_verdicts(findings: [Finding], load: Load) -> List<Int> {
  var counts = List.filled(Verdict.all.size, 0)
  for finding in findings { counts[Int(verdict(finding, load))] += 1 }
  counts
}
