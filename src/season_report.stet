// The report on a season.
import ./layout
import ./report_parts
import ./review { Review }
import ./season { Record }
import ./units { Unit }

fn matches_text(count: Int) -> Text { count.with_noun("match", "matches") }

fn shortfalls(record: Record, unit: Unit) -> Text {
  var text = layout.line(
    "  {record.name} ({record.team}): "
      + "short in {record.count(:short)} of {matches_text(record.appearances.size)}"
  )
  for appearance in record.appearances {
    standing = appearance.standing
    if standing.verdict != :short { continue }
    caution = if appearance.has_contradictions { " (has contradictions)" } else { "" }
    text += layout.line(
      "    {appearance.match_label}: at most {unit.phrase(:greatest, standing.time.greatest)} "
        + "of the {unit.phrase(:promised, standing.promised)} promised{caution}"
    )
  }

  text
}

fn watch_list(listed: [Record], times: Int, unit: Unit) -> Text {
  entries = if listed.is_empty() {
    "  Nobody\n"
  } else {
    listed.map(record => shortfalls(record, unit)).join("")
  }

  "Short in at least {matches_text(times)}\n{entries}"
}

fn totals(records: [Record], unit: Unit) -> Text {
  var rows: List<List<Text>> = [
    ["Team", "Child", "Met", "Unclear", "Doubtful", "Short", "Least", "Greatest", "Promised"],
  ]
  for record in records {
    standings = record.appearances.map(appearance => appearance.standing)
    rows.push([
      record.team,
      record.name,
      "{record.count(:met)}",
      "{record.count(:unclear)}",
      "{record.count(:doubtful)}",
      "{record.count(:short)}",
      unit.figure(:least, standings.sum(standing => standing.time.least)),
      unit.figure(:greatest, standings.sum(standing => standing.time.greatest)),
      unit.figure(:promised, standings.sum(standing => standing.promised)),
    ])
  }

  "Season totals\n"
    + layout.columns(rows, [:left, :left, :right, :right, :right, :right, :right, :right, :right])
}

pub fn render(reviews: [Review], times: Int, unit: Unit) -> Text {
  proved require times >= 1 and season.are_different(reviews)

  gathered = season.of(reviews, times)
  var parts: List<Text> = [
    watch_list(gathered.falling_short, times, unit),
    totals(gathered.records, unit),
  ]
  contradictions = reviews.map(report_parts.contradiction_list).join("")
  if not contradictions.is_empty() { parts.push("Contradictions\n{contradictions}") }
  parts.push("These minutes assume the fewest mistakes that reconcile each match's notes.\n")
  parts.join("\n")
}
