// What the points' findings add up to.
import masks
import ./lanes
import ./stress { Row, batch_size }
import ./yielding { Count, Finding, Findings, Load, Status, Theory }

// Which theories say that a point fails. Shear is never less cautious than distortion, so the two
// cases that have distortion without it could only come from rounding.
pub table Verdict      | symbol: Str | label: Str {
  all_safe             | ".."        | "all say safe"
  unknown              | "??"        | "unknown: too hot"
  all_fail             | "##"        | "all say failed"
  distortion_only      | "DD"        | "only distortion fails"
  pull_and_distortion  | "PD"        | "pull and distortion fail"
  shear_and_distortion | "SD"        | "shear and distortion fail"
  pull_and_shear       | "PS"        | "pull and shear fail"
  shear_only           | "SS"        | "only shear fails"
  pull_only            | "PP"        | "only pull fails"
}

pub fn Verdict.is_disputed(self) -> Bool { self is not (:all_safe | :unknown | :all_fail) }

table verdict_of_failures(pull: Bool, shear: Bool, distortion: Bool) -> Verdict {
  false | false | false => :all_safe
  true  | false | false => :pull_only
  false | true  | false => :shear_only
  false | false | true  => :distortion_only
  true  | true  | false => :pull_and_shear
  true  | false | true  => :pull_and_distortion
  false | true  | true  => :shear_and_distortion
  true  | true  | true  => :all_fail
}

pub table Verdict.status(self, theory: Theory) -> Status {
  :unknown  | _ => :unknown
  :all_fail | _ => :failed
  :pull_only or :pull_and_shear or :pull_and_distortion | :pull => :failed
  :shear_only or :pull_and_shear or :shear_and_distortion | :shear => :failed
  :distortion_only or :pull_and_distortion or :shear_and_distortion | :distortion => :failed
  _         | _ => :safe
}

// The last three say whether each theory fails the point, supposing that its strength is known.
pub inline fn verdict(is_known: Bool, pull: Bool, shear: Bool, distortion: Bool) -> Verdict {
  claim (result is :unknown) == not is_known
  claim (result is :all_safe) == (is_known and not (pull or shear or distortion))
  claim result.is_disputed() == (is_known and (pull != shear or shear != distortion))
  claim (result.status(:pull) is :failed) == (is_known and pull)
  claim (result.status(:shear) is :failed) == (is_known and shear)
  claim (result.status(:distortion) is :failed) == (is_known and distortion)

  if is_known { verdict_of_failures(pull, shear, distortion) } else { :unknown }
}

// A map's cell shows its highest shade, so a disagreement hides a failure, a failure hides an
// unknown point, and that hides a safe one.
pub inline fn Verdict.shade(self) -> u8 {
  claim result > 0 and Verdict.all[result - 1] == self
  claim (result == 1) == (self is :all_safe)
  claim (result > 3) == @is_disputed()

  u8(Int(self) + 1)
}

// The shade of each verdict, so that one shuffle finds it. The bits of an index are, from the
// highest, whether the point is known, and whether distortion, shear and pull fail it.
const shades_by_code = tabulate_shades()

fn tabulate_shades() -> [u8; 16] {
  var shades = [u8(0); 16]
  for code in 0..16 {
    shades[code] = verdict(code & 8 > 0, code & 1 > 0, code & 2 > 0, code & 4 > 0).shade()
  }

  shades
}

// The shade of each lane's verdict, or 0 in a spare lane.
pub type Shades = [u8; batch_size]

pub simd fn shade_verdicts(findings: Findings, load: Load, edit shades: Shades) {
  // Floats keep the compiler from packing each comparison into bytes by itself, which is slower.
  for k in 0..batch_size {
    var code = if findings.is_known(k) { 8.0 } else { 0.0 }
    code = if findings.yields(k, :pull, load) { code + 1.0 } else { code }
    code = if findings.yields(k, :shear, load) { code + 2.0 } else { code }
    code = if findings.yields(k, :distortion, load) { code + 4.0 } else { code }
    shades[k] = u8(code.to_int_clamped(0, 15))
  }

  for k in 0..batch_size { shades[k] = shades_by_code[shades[k] & 15] }
  shades[findings.points.count..].fill(0)
}

pub data Counts { safe: Size = 0, failed: Size = 0, unknown: Size = 0 }

// The point that yields first as the load grows. `load` is infinite if none ever does.
pub data Damage { index: Size, load: F64, finding: Finding }

const verdict_count = 9

// What a run of points adds up to.
pub type Tally {
  pub readonly points: Size = 0,

  // How many are colder than the strength data.
  pub readonly cold: Size = 0,
  by_verdict: [Size; verdict_count] = [0; verdict_count],
  by_theory: [Damage?; 3] = [none; 3],
}
  tested claim @by_verdict.sum() == @points

pub fn Tally.new() -> Tally { Tally {} }

pub fn Tally.count(self, verdict: Verdict) -> Size { @by_verdict[Int(verdict)] }

pub fn Tally.counts(self, theory: Theory) -> Counts {
  tested claim result.safe + result.failed + result.unknown == @points

  var counts = Counts {}
  for each in Verdict.all {
    match each.status(theory) {
      :safe => counts.safe += @count(each)
      :failed => counts.failed += @count(each)
      :unknown => counts.unknown += @count(each)
    }
  }

  counts
}

// Returns none if no point has a known strength. Of points that tie, it returns the earliest.
pub fn Tally.first_damage(self, theory: Theory) -> Damage? { @by_theory[Int(theory)] }

simd fn count_shades(shades: Shades) -> [Size; verdict_count] {
  var counts: [Size; verdict_count] = [0; verdict_count]
  for i in 0..verdict_count {
    for first in 0..batch_size by 64 {
      counts[i] += masks.bitmask_x64(k => shades[first + k] == u8(i + 1)).count_ones()
    }
  }

  counts
}

// Returns the least of the loads in the lanes that are known, which is infinite if there are none.
simd fn least_load(findings: Findings, theory: Theory) -> F64 {
  loads = findings.yield_loads[Int(theory)]
  lanes.least(k => if findings.is_known(k) { loads[k] } else { F64.infinity() })
}

// Replaces `first` if a point of this batch yields sooner. `start` is the batch's first index.
fn find_damage(findings: Findings, theory: Theory, start: Size, edit first: Damage?) {
  load = least_load(findings, theory)
  if first is some(damage) and damage.load <= load { return }

  for lane in 0..findings.points.count {
    if findings.yield_loads[Int(theory)][lane] == load and findings.is_known(lane) {
      first = Damage { index: start + lane, load, finding: findings.get(lane) }
      return
    }
  }
}

simd fn count_below(row: Row, count: Count, limit: F64) -> Size {
  if not (lanes.least(k => row[k]) < limit) { return 0 }
  row[..count].count(x => x < limit)
}

// Adds the next batch, and gives its verdicts. `coldest` is where the strength data starts.
pub fn Tally.add(edit self, findings: Findings, load: Load, coldest: F64, edit shades: Shades) {
  shade_verdicts(findings, load, edit shades)
  for theory in Theory.all {
    find_damage(findings, theory, @points, edit @by_theory[Int(theory)])
  }

  for i, count in count_shades(shades) { @by_verdict[i] += count }
  @cold += count_below(findings.points.temperature, findings.points.count, coldest)
  @points += findings.points.count
}

// Adds the points that come next.
pub fn Tally.append(edit self, later: Tally) {
  for i in 0..3 {
    next = later.by_theory[i] else continue
    if @by_theory[i] is some(damage) and damage.load <= next.load { continue }
    @by_theory[i] = Damage { ..next, index: @points + next.index }
  }

  for i, count in later.by_verdict { @by_verdict[i] += count }
  @cold += later.cold
  @points += later.points
}
