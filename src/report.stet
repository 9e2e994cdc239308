// The report that's printed in the terminal.
import unicode
import ./digits
import ./maps
import ./scan { Part }
import ./strength { Curve }
import ./strength_data { StrengthData }
import ./summary { Counts, Damage, Tally, Verdict }
import ./yielding { Load, Theory }

pub data Result { theory: Theory, counts: Counts, damage: Damage? }

pub fn results(tally: Tally) -> List<Result> {
  // Each theory's row has that theory's counts and first damage.
  claim result.size == Theory.all.size
  claim every i, row in result {
    row.theory == Theory.all[i]
      and row.counts == tally.counts(row.theory)
      and summary.is_first_damage(tally.findings, row.theory, row.damage)
  }

  Theory.all.map(theory => Result {
    theory,
    counts: tally.counts(theory),
    damage: tally.first_damage(theory),
  })
}

pub fn title(theory: Theory) -> Text { "{theory.name} ({theory.author})" }

// The load is rounded up, so that giving it back as --load shows the damage.
pub fn first_load(damage: Damage?) -> Text {
  found = damage else return "unknown"
  if found.load.is_finite() { "{digits.away_from_zero(found.load, 6)}" } else { "never" }
}

fn least_margin(damage: Damage?, load: Load) -> Text {
  found = damage else return "unknown"
  percent = 100.0 * yielding.margin(found.load, load)
  if not percent.is_finite() { return "infinite" }

  shown = digits.nearest(percent.round_to(6), 4)
  if shown == 0.0 { "0%" } else if shown > 0.0 { "+{shown}%" } else { "{shown}%" }
}

fn theory_table(results: [Result], load: Load) -> Text {
  var rows: List<List<Text>> = [
    ["Theory", "First damage at load", "Least margin", "Safe", "Failed", "Unknown"],
  ]
  for result in results {
    rows.push([
      title(result.theory),
      first_load(result.damage),
      least_margin(result.damage, load),
      result.counts.safe.with_commas(),
      result.counts.failed.with_commas(),
      result.counts.unknown.with_commas(),
    ])
  }

  unicode.format_table(rows, [:left, :right, :right, :right, :right, :right])
}

// Describes the point that each theory says yields first. It's empty if no point ever does.
fn damage_table(part: Part, results: [Result]) -> Text {
  var rows: List<List<Text>> = [
    ["Yields first", "Point", "Greatest", "Least", "Temperature", "Strength"],
  ]
  if part.header.has_positions() { rows[0].push("Position") }
  for result in results {
    damage = result.damage else continue
    if not damage.load.is_finite() { continue }

    finding = damage.finding
    capacity = finding.capacity else panic("a point that yields has a known strength")
    (greatest, least) = finding.stresses_without_noise()
    var row: List<Text> = [result.theory.name, "{damage.index + 1}"]
    for x in [greatest, least, finding.temperature, capacity.strength] {
      row.push("{digits.nearest(x, 6)}")
    }

    if part.header.has_positions() {
      row.push(finding.position.map(x => "{digits.nearest(x, 6)}").join(", "))
    }

    rows.push(row)
  }

  if rows.size == 1 { return "" }
  unicode.format_table(rows, [:left, :right, :right, :right, :right, :right, :left])
}

pub fn points(count: Int) -> Text {
  "{count.with_commas()} {if count == 1 { "point" } else { "points" }}"
}

// Says why the inputs may not be what the user meant. The picture repeats these.
pub fn input_warnings(part: Part, strengths: StrengthData) -> List<Text> {
  var lines = List<Text>()
  if part.is_unfinished {
    lines.push("The points don't end with a line break, so they may be cut off.")
  }

  if strengths.is_unfinished {
    lines.push("The strength data doesn't end with a line break, so it may be cut off.")
  }

  for name in part.header.missing_coordinates() {
    lines.push("The points have no column named {name}, so it's taken as 0.")
  }

  lines
}

fn temperature_warnings(tally: Tally, curve: Curve) -> List<Text> {
  var lines = List<Text>()
  (hot, hottest) = (tally.count(:unknown), curve.hottest().temperature)
  if hot > 0 {
    lines.push("Hotter than the strength data, which ends at {hottest}: {points(hot)}.")
    lines.push("These are unknown, and could yield before the loads above.")
  }

  (cold, coldest) = (tally.cold, curve.coldest().temperature)
  if cold > 0 {
    lines.push(
      "Colder than the strength data, and given its strength at {coldest}: {points(cold)}."
    )
  }

  lines
}

// Counts the points that a fixed stress fails at load 0, if any. The plot of stresses repeats this.
pub fn fixed_stress_warnings(part: Part) -> List<Text> {
  tally = part.tally
  has_failures = Theory.all.any(theory => tally.failed_before_load(theory) > 0)
  if not (part.header.has_fixed() and has_failures) { return [] }

  counts =
    Theory.all.map(theory => "{tally.failed_before_load(theory).with_commas()} by {theory.name}")
  ["Failed before any load: {counts.join(", ")}."]
}

fn warnings(part: Part, strengths: StrengthData) -> List<Text> {
  input_warnings(part, strengths)
    + temperature_warnings(part.tally, strengths.curve)
    + fixed_stress_warnings(part)
}

fn disagreement(tally: Tally) -> Text {
  disputed =
    Verdict.all.filter(verdict => verdict.is_disputed()).sum(verdict => tally.count(verdict))
  var rows = List<List<Text>>()
  for verdict in summary.legend_order {
    count = tally.count(verdict)
    if count > 0 {
      rows.push([verdict.symbol, verdict.label, count.with_commas()])
    }
  }

  "The theories disagree about {points(disputed)}.\n{unicode.format_table(rows, [:left, :left, :right])}"
}

pub fn heading(part: Part, load: Load) -> Text {
  on_top = if part.header.fixed_name is some(name) {
    ", on top of the fixed stress {name}"
  } else {
    ""
  }

  "{points(part.tally.points)} at load {load}, where 1 is the stresses as given{on_top}"
}

pub fn text(part: Part, strengths: StrengthData, load: Load, results: [Result]) -> Text {
  sections: List<Text> = [
    "{heading(part, load)}\n",
    theory_table(results, load),
    damage_table(part, results),
    warnings(part, strengths).map(warning => "{warning}\n").join(""),
    disagreement(part.tally),
    maps.text(part.view),
  ]

  sections.filter(section => not section.is_empty()).join("\n")
}
