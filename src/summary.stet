// What the points' findings add up to.
part proofs/summary

import ./grid { blank }
import ./lanes
import ./stress { Row, batch_size }
import ./yielding { Count, Finding, Findings, Load, Status, Theory }

// Which theories say that a point fails, from the least damage to the most. Shear is never less
// cautious than distortion, so the two cases that have distortion without it could only come from
// rounding.
pub table Verdict      | symbol: Str | label: Str {
  all_safe             | ".."        | "all say safe"
  unknown              | "??"        | "unknown: too hot"
  distortion_only      | "DD"        | "only distortion fails"
  shear_only           | "SS"        | "only shear fails"
  pull_only            | "PP"        | "only pull fails"
  pull_and_distortion  | "PD"        | "pull and distortion fail"
  shear_and_distortion | "SD"        | "shear and distortion fail"
  pull_and_shear       | "PS"        | "pull and shear fail"
  all_fail             | "##"        | "all say failed"
}

// The legends list the disagreements last.
pub const legend_order: List<Verdict> = [
  :all_safe,
  :unknown,
  :all_fail,
  :distortion_only,
  :pull_and_distortion,
  :shear_and_distortion,
  :pull_and_shear,
  :shear_only,
  :pull_only,
]

expect legend_order.sorted_by(each => Int(each)) == Verdict.all

pub fn Verdict.is_disputed(self) -> Bool { self is not (:all_safe | :unknown | :all_fail) }

table verdict_of_failures(pull: Bool, shear: Bool, distortion: Bool) -> Verdict {
  false | false | false => :all_safe
  true  | false | false => :pull_only
  false | true  | false => :shear_only
  false | false | true  => :distortion_only
  true  | true  | false => :pull_and_shear
  true  | false | true  => :pull_and_distortion
  false | true  | true  => :shear_and_distortion
  true  | true  | true  => :all_fail
}

pub table Verdict.status(self, theory: Theory) -> Status {
  :unknown  | _ => :unknown
  :all_fail | _ => :failed
  :pull_only or :pull_and_shear or :pull_and_distortion | :pull => :failed
  :shear_only or :pull_and_shear or :shear_and_distortion | :shear => :failed
  :distortion_only or :pull_and_distortion or :shear_and_distortion | :distortion => :failed
  _         | _ => :safe
}

// The last three say whether each theory fails the point, supposing that its strength is known.
pub inline fn verdict(is_known: Bool, pull: Bool, shear: Bool, distortion: Bool) -> Verdict {
  claim (result is :unknown) == not is_known
  claim every theory: Theory { (result.status(theory) is :unknown) == not is_known }
  claim (result is :all_safe) == (is_known and not (pull or shear or distortion))
  claim result.is_disputed() == (is_known and (pull != shear or shear != distortion))
  claim (result.status(:pull) is :failed) == (is_known and pull)
  claim (result.status(:shear) is :failed) == (is_known and shear)
  claim (result.status(:distortion) is :failed) == (is_known and distortion)

  if is_known { verdict_of_failures(pull, shear, distortion) } else { :unknown }
}

// A map's cell shows its highest shade, so a verdict hides those that come before it.
pub inline fn Verdict.shade(self) -> u8 {
  claim result > 0 and Verdict.all[result - 1] == self

  u8(Int(self) + 1)
}

pub inline fn Verdict.with_shade(shade: u8) -> Verdict {
  claim result.shade() == shade

  Verdict.all[shade - 1]
}

// The shade of each verdict, so that one shuffle finds it. The bits of an index are, from the
// highest, whether the point is known, and whether distortion, shear and pull fail it.
const shades_by_code = tabulate_shades()

fn tabulate_shades() -> [u8; 16] {
  var shades = [u8(0); 16]
  for code in 0..16 {
    shades[code] = verdict(code & 8 > 0, code & 1 > 0, code & 2 > 0, code & 4 > 0).shade()
  }

  shades
}

spec fn verdict_in(findings: Findings, lane: Size, load: Load) -> Verdict {
  require lane < batch_size

  verdict(
    findings.is_known(lane),
    findings.yields(lane, :pull, load),
    findings.yields(lane, :shear, load),
    findings.yields(lane, :distortion, load),
  )
}

// The shade of each lane's verdict, or `blank` in a spare lane.
pub type Shades = [u8; batch_size]

pub simd fn shade_verdicts(findings: Findings, load: Load, edit shades: Shades) {
  claim every k in 0..batch_size {
    shades[k]
      == if k < findings.points.count { verdict_in(findings, k, load).shade() } else { blank }
  }

  // Floats keep the compiler from packing each comparison into bytes by itself, which is slower.
  for k in 0..batch_size {
    var code = if findings.is_known(k) { 8.0 } else { 0.0 }
    code = if findings.yields(k, :pull, load) { code + 1.0 } else { code }
    code = if findings.yields(k, :shear, load) { code + 2.0 } else { code }
    code = if findings.yields(k, :distortion, load) { code + 4.0 } else { code }
    shades[k] = u8(code.to_int_clamped(0, 15))
  }

  for k in 0..batch_size { shades[k] = shades_by_code[shades[k] & 15] }
  shades[findings.points.count..].fill(blank)
}

pub spec fn verdict_of(finding: Finding, load: Load) -> Verdict {
  verdict(
    finding.capacity is not none,
    finding.status(:pull, load) is :failed,
    finding.status(:shear, load) is :failed,
    finding.status(:distortion, load) is :failed,
  )
}

spec fn failure_count(finding: Finding, load: Load) -> Int {
  Theory.all.count(theory => finding.status(theory, load) is :failed)
}

// More failures hide fewer, any failure hides an unknown point, and that hides a safe one.
pub proof fn worse_points_show(worse: Finding, other: Finding, load: Load) {
  is_shown = verdict_of(worse, load).shade() > verdict_of(other, load).shade()
  claim if failure_count(worse, load) > failure_count(other, load) { is_shown }
  claim if worse.capacity is none and other.capacity is not none {
    is_shown == (failure_count(other, load) == 0)
  }
}

pub data Counts { safe: Size = 0, failed: Size = 0, unknown: Size = 0 }

// The point that yields first as the load grows. `load` is infinite if none ever does.
pub data Damage { index: Size, load: F64, finding: Finding }

// The damage names a known point, and has its finding and load. No point yields sooner, and no
// earlier one yields as soon. There's none just if no point is known.
pub spec fn is_first_damage(findings: [Finding], theory: Theory, first: Damage?) -> Bool {
  damage = first else return every finding in findings { finding.capacity is none }
  damage.index < findings.size
    and identical(damage.finding, findings[damage.index])
    and damage.finding.capacity is some(named)
    and identical(damage.load, named.yield_load(theory))
    and every i, finding in findings {
      if finding.capacity is some(known) {
        damage.load <= known.yield_load(theory)
          and (i >= damage.index or damage.load < known.yield_load(theory))
      }
    }
}

const verdict_count = Verdict.all.size

// What a run of points adds up to at one load.
pub type Tally {
  pub readonly load: Load,
  pub readonly points: Size = 0,

  // How many are colder than the strength data.
  pub readonly cold: Size = 0,
  by_verdict: [Size; verdict_count] = [0; verdict_count],
  by_theory: [Damage?; 3] = [none; 3],
  failed_unloaded: [Size; 3] = [0; 3],

  // The finding of every point that has been added, in order. The program doesn't keep them.
  pub readonly findings: ProofOnly<List<Finding>> = proof_only([]),
}
  claim @by_verdict.sum() == @points
  claim @points == @findings.size
  claim every each: Verdict { @by_verdict[Int(each)] == count_with(@findings, @load, each) }
  claim every theory: Theory { is_first_damage(@findings, theory, @by_theory[Int(theory)]) }
  claim every theory: Theory {
    @failed_unloaded[Int(theory)] == count_at_zero(@findings, theory)
  }

// How many of the points are known to yield at load 0.
spec fn count_at_zero(findings: [Finding], theory: Theory) -> Int {
  findings.count(finding => finding.capacity is some(known) and known.yield_load(theory) == 0.0)
}

spec fn count_with(findings: [Finding], load: Load, wanted: Verdict) -> Int {
  findings.count(finding => verdict_of(finding, load) == wanted)
}

pub fn Tally.new(load: Load) -> Tally {
  claim result.findings.is_empty() and identical(result.load, load)

  Tally { load }
}

pub fn Tally.count(self, verdict: Verdict) -> Size {
  claim result == @findings.count(finding => verdict_of(finding, @load) == verdict)

  @by_verdict[Int(verdict)]
}

pub fn Tally.counts(self, theory: Theory) -> Counts {
  claim result.safe + result.failed + result.unknown == @points
  claim result.safe == @findings.count(finding => finding.status(theory, @load) is :safe)
  claim result.failed == @findings.count(finding => finding.status(theory, @load) is :failed)
  claim result.unknown == @findings.count(finding => finding.capacity is none)

  proof statuses_follow_verdicts(@findings, @load, theory)

  var counts = Counts {}
  for each in Verdict.all {
    match each.status(theory) {
      :safe => counts.safe += @count(each)
      :failed => counts.failed += @count(each)
      :unknown => counts.unknown += @count(each)
    }
  }

  counts
}

// Returns none if no point has a known strength. Of points that tie, it returns the earliest.
pub fn Tally.first_damage(self, theory: Theory) -> Damage? {
  claim is_first_damage(@findings, theory, result)

  // Below this load nothing fails, and from it on the point that's named does.
  claim if result is some(damage) {
    damage.index < @findings.size and every load: Load {
      if load < damage.load {
        every finding in @findings { finding.status(theory, load) is not :failed }
      } else {
        @findings[damage.index].status(theory, load) is :failed
      }
    }
  }

  @by_theory[Int(theory)]
}

// Counts the points that yield at load 0.
pub fn Tally.failed_before_load(self, theory: Theory) -> Size {
  claim result == count_at_zero(@findings, theory)

  @failed_unloaded[Int(theory)]
}

spec fn count_of(shades: [u8], wanted: Verdict) -> Int {
  shades.count(shade => shade == wanted.shade())
}

simd fn count_shades(shades: [u8]) -> [Size; verdict_count] {
  claim every each: Verdict { result[Int(each)] == count_of(shades, each) }

  var counts: [Size; verdict_count] = [0; verdict_count]
  for i, each in Verdict.all {
    wanted = each.shade()
    counts[i] = shades.count(shade => shade == wanted)
  }

  counts
}

simd fn has_load_below(findings: Findings, loads: Row, limit: F64) -> Bool {
  claim result or every k in 0..batch_size { not (findings.is_known(k) and loads[k] < limit) }

  for k in 0..batch_size {
    if findings.is_known(k) & (loads[k] < limit) { return true }
  }

  false
}

// Replaces `first` if a point of this batch yields sooner. `start` is the batch's first index.
fn find_damage(
  findings: Findings,
  theory: Theory,
  start: Size,
  earlier: ProofOnly<List<Finding>>,
  edit first: Damage?,
) {
  proved require findings.has_loads(),
    start == earlier.size,
    is_first_damage(earlier, theory, first)
  claim is_first_damage(earlier + findings.list(), theory, first)

  loads = findings.yield_loads[Int(theory)]
  if first is some(damage) and not has_load_below(findings, loads, damage.load) { return }

  var earliest: Size? = none, least = first?.load else F64.infinity()
  for lane in 0..findings.points.count {
    // No known point so far yields below `least`, the load of `earliest` or else of `first`.
    invariant every k in 0..lane { not (findings.is_known(k) and loads[k] < least) }
    invariant match earliest {
      some(k) => k < lane
        and findings.is_known(k)
        and identical(loads[k], least)
        and (if first is some(damage) { least < damage.load })
        and every i in 0..k { not findings.is_known(i) or least < loads[i] }
      none => identical(least, first?.load else F64.infinity())
        and (first is not none or every k in 0..lane { not findings.is_known(k) })
    }

    if (loads[lane] < least or (first is none and earliest is none)) and findings.is_known(lane) {
      (earliest, least) = (lane, loads[lane])
    }
  }

  if earliest is some(lane) {
    first = Damage { index: start + lane, load: least, finding: findings.get(lane) }
  }
}

simd fn count_below(row: Row, count: Count, limit: F64) -> Size {
  if not (lanes.least(k => row[k]) < limit) { return 0 }
  row[..count].count(x => x < limit)
}

simd fn count_zero_loads(findings: Findings, theory: Theory) -> Size {
  proved require findings.has_loads()
  claim result == count_at_zero(findings.list(), theory)

  var count = 0
  for k in 0..findings.points.count {
    count += Int(findings.is_known(k) & (findings.yield_loads[Int(theory)][k] == 0.0))
  }

  count
}

fn add_counts<n>(edit totals: [Size; n], counts: [Size; n]) {
  claim every i in 0..n { totals[i] == (old totals)[i] + counts[i] }

  for i in 0..n { totals[i] += counts[i] }
}

// Adds the next batch, and gives its verdicts. `coldest` is where the strength data starts.
pub fn Tally.add(edit self, findings: Findings, coldest: F64, edit shades: Shades) {
  proved require findings.has_loads()
  claim identical(@findings, old @findings + findings.list())
  claim identical(@load, old @load)
  claim @points == old @points + findings.points.count
  claim every k, finding in findings.list() { shades[k] == verdict_of(finding, @load).shade() }

  shade_verdicts(findings, @load, edit shades)
  find_damage(findings, :pull, @points, @findings, edit @by_theory[0])
  find_damage(findings, :shear, @points, @findings, edit @by_theory[1])
  find_damage(findings, :distortion, @points, @findings, edit @by_theory[2])

  // In most parts no point yields at load 0, and the first damage shows that.
  for i, theory in Theory.all {
    if @by_theory[i] is some(first) and first.load == 0.0 {
      @failed_unloaded[i] += count_zero_loads(findings, theory)
    }
  }

  proof each_shade_is_counted_once(shades[..findings.points.count])

  prove every each: Verdict {
    count_of(shades[..findings.points.count], each) == count_with(findings.list(), @load, each)
  } by {
    shades_count_verdicts(shades[..findings.points.count], findings.list(), @load, each)
  }

  add_counts(edit @by_verdict, count_shades(shades[..findings.points.count]))
  @cold += count_below(findings.points.temperature, findings.points.count, coldest)
  @points += findings.points.count
  @findings = proof_only(@findings + findings.list())
}

// Adds the points that come next.
pub fn Tally.append(edit self, later: Tally) {
  require @load == later.load

  claim identical(@findings, old @findings + later.findings)
  claim identical(@load, old @load)
  claim @points == old @points + later.points

  for i in 0..3 {
    invariant every theory: Theory {
      if Int(theory) < i {
        is_first_damage(@findings + later.findings, theory, @by_theory[Int(theory)])
      } else {
        is_first_damage(@findings, theory, @by_theory[Int(theory)])
      }
    }

    next = later.by_theory[i] else continue
    if @by_theory[i] is some(damage) and damage.load <= next.load { continue }
    @by_theory[i] = Damage { ..next, index: @points + next.index }
  }

  add_counts(edit @by_verdict, later.by_verdict)
  add_counts(edit @failed_unloaded, later.failed_unloaded)
  @cold += later.cold
  @points += later.points
  @findings = proof_only(@findings + later.findings)
}
