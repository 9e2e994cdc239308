// The report that's printed in the terminal.
import parallel
import unicode
import ./digits
import ./scan { Part }
import ./strength { Curve }
import ./summary { Counts, Damage, Verdict }
import ./yielding { Load, Theory }

pub data Result { theory: Theory, counts: Counts, damage: Damage? }

pub fn results(part: Part, load: Load) -> List<Result> {
  parallel.map(Theory.all, theory => Result {
    theory,
    counts: summary.count(part.findings, theory, load),
    damage: summary.first_damage(part.findings, theory),
  })
}

pub fn title(theory: Theory) -> Text { "{theory.name} ({theory.author})" }

// The load is rounded up, so that giving it back as --load shows the damage.
pub fn first_load(damage: Damage?) -> Text {
  found = damage else return "unknown"
  if found.load.is_finite() { "{digits.away_from_zero(found.load, 6)}" } else { "never" }
}

fn least_margin(damage: Damage?, load: Load) -> Text {
  found = damage else return "unknown"
  percent = 100.0 * yielding.margin(found.load, load)
  if not percent.is_finite() { return "infinite" }

  shown = digits.nearest(percent.round_to(6), 4)
  if shown == 0.0 { "0%" } else if shown > 0.0 { "+{shown}%" } else { "{shown}%" }
}

fn theory_table(results: [Result], load: Load) -> Text {
  var rows: List<List<Text>> = [
    ["Theory", "First damage at load", "Least margin", "Safe", "Failed", "Unknown"],
  ]
  for result in results {
    rows.push([
      title(result.theory),
      first_load(result.damage),
      least_margin(result.damage, load),
      result.counts.safe.with_commas(),
      result.counts.failed.with_commas(),
      result.counts.unknown.with_commas(),
    ])
  }

  unicode.format_table(rows, [:left, :right, :right, :right, :right, :right])
}

// Describes the point that each theory says yields first. It's empty if no point ever does.
fn damage_table(part: Part, results: [Result]) -> Text {
  var rows: List<List<Text>> = [
    ["Yields first", "Point", "Greatest", "Least", "Temperature", "Strength"],
  ]
  if part.has_positions { rows[0].push("Position") }
  for result in results {
    damage = result.damage else continue
    if not damage.load.is_finite() { continue }

    finding = part.findings[damage.index]
    capacity = finding.capacity else panic("a point that yields has a known strength")
    (greatest, least) = finding.stresses_without_noise()
    var row: List<Text> = [result.theory.name, "{damage.index + 1}"]
    for x in [greatest, least, finding.temperature, capacity.strength] {
      row.push("{digits.nearest(x, 6)}")
    }

    if part.has_positions {
      row.push(finding.position.map(x => "{digits.nearest(x, 6)}").join(", "))
    }

    rows.push(row)
  }

  if rows.size == 1 { return "" }
  unicode.format_table(rows, [:left, :right, :right, :right, :right, :right, :left])
}

fn points(count: Int) -> Text {
  "{count.with_commas()} {if count == 1 { "point" } else { "points" }}"
}

fn warnings(part: Part, curve: Curve, unknown: Int) -> Text {
  var text = ""
  if unknown > 0 {
    text.add(
      "Hotter than the strength data, which ends at {curve.hottest().temperature}: {points(unknown)}.\n"
    )
    text.add("These are unknown, and could yield before the loads above.\n")
  }

  coldest = curve.coldest().temperature
  cold = part.findings.count(finding => finding.temperature < coldest)
  if cold > 0 {
    text.add(
      "Colder than the strength data, and given its strength at {coldest}: {points(cold)}.\n"
    )
  }

  text
}

fn disagreement(part: Part, load: Load) -> Text {
  counts = summary.count_verdicts(part.findings, load)
  disputed =
    Verdict.all.filter(verdict => verdict.is_disputed()).sum(verdict => counts[Int(verdict)])
  var rows = List<List<Text>>()
  for verdict in Verdict.all {
    count = counts[Int(verdict)]
    if count > 0 {
      rows.push([verdict.symbol, verdict.label, count.with_commas()])
    }
  }

  "The theories disagree about {points(disputed)}.\n{unicode.format_table(rows, [:left, :left, :right])}"
}

pub fn heading(part: Part, load: Load) -> Text {
  "{points(part.findings.size)} at load {load}, where 1 is the stresses as given"
}

pub fn text(part: Part, curve: Curve, load: Load, results: [Result], map: Str) -> Text {
  sections: List<Text> = [
    "{heading(part, load)}\n",
    theory_table(results, load),
    damage_table(part, results),
    warnings(part, curve, results[0].counts.unknown),
    disagreement(part, load),
    map,
  ]

  sections.filter(section => not section.is_empty()).join("\n")
}
