// The report on one match.
import ./layout
import ./lineups { Stretch }
import ./matches { Child }
import ./promise { Standing }
import ./report_parts { contradiction_list, quotation, title }
import ./review { Review }
import ./stopwatch
import ./units { Unit }

fn heading(reviewed: Review) -> Text {
  game = reviewed.game
  play = game.periods.sum(period => Int(period.end) - period.start)
  title(game) + layout.line(
    "{stopwatch.format(play)} of play, {game.allowed_size} a side. "
      + "Each child is promised {game.promise}% of the play they were there for."
  )
}

fn shirts(roster: [Child], children: [Size]) -> Text {
  children.map(child => roster[child].shirt).join(" ")
}

fn lineup_text(roster: [Child], stretch: Stretch) -> Text {
  certain = shirts(roster, stretch.certain)
  rest = "{stretch.team_size - stretch.certain.size} of ({shirts(roster, stretch.possible)})"
  if stretch.team_size == 0 {
    "nobody"
  } else if stretch.possible.is_empty() {
    certain
  } else if stretch.certain.is_empty() {
    rest
  } else {
    "{certain} and {rest}"
  }
}

fn lineup_table(reviewed: Review) -> Text {
  var rows = List<List<Text>>(), period = 0
  for stretch in reviewed.stretches {
    label = if stretch.period == period { "" } else { "Period {stretch.period}" }
    period = stretch.period
    rows.push([
      label,
      stopwatch.format(stretch.start),
      "to",
      stopwatch.format(stretch.end),
      lineup_text(reviewed.game.roster, stretch),
    ])
  }

  "Lineups\n" + layout.columns(rows, [:left, :right, :left, :right])
}

spec fn shows_verdict(text: Str, standing: Standing, unit: Unit) -> Bool {
  match standing.verdict {
    :met => text == "met"
    :unclear => text == "unclear"
    :doubtful(up_to) => text.strip_prefix("doubtful: up to ") is some(rest)
      and rest.strip_suffix(" if more was missed") is some(time)
      and units.shows_phrase(time, up_to, unit, :up)
    :short => {
      exact = standing.promised - standing.time.greatest
      text.strip_prefix("SHORT by at least ") is some(gap)
        and units.shows_some_of(gap, exact)
        and units.shows_phrase(gap, exact, if exact < 60 { :seconds } else { unit }, :down)
    }
    :absent => text == "absent"
  }
}

spec fn is_row_for(row: [Text], child: Child, standing: Standing, unit: Unit) -> Bool {
  row is [shirt, name, least, greatest, promised, verdict]
    and shirt == child.shirt
    and name == child.name
    and shows_verdict(verdict, standing, unit)
    and if standing.verdict != :absent {
      units.shows(least, standing.time.least, unit, :down)
        and units.shows(greatest, standing.time.greatest, unit, :up)
        and units.shows(promised, standing.promised, unit, :up)
    }
}

fn verdict_text(standing: Standing, unit: Unit) -> Text {
  match standing.verdict {
    :met => "met"
    :unclear => "unclear"
    :doubtful(up_to) => "doubtful: up to {unit.phrase(:greatest, up_to)} if more was missed"
    :short => "SHORT by at least {unit.shortfall(standing.promised - standing.time.greatest)}"
    :absent => "absent"
  }
}

fn minutes_row(child: Child, standing: Standing, unit: Unit) -> List<Text> {
  proved require 0 <= standing.time.least <= standing.time.greatest and 0 <= standing.promised
  proved require standing.verdict != :short or standing.time.greatest < standing.promised
  proved require if standing.verdict is :doubtful(up_to) { 0 <= up_to }
  claim is_row_for(result, child, standing, unit)

  verdict = verdict_text(standing, unit)
  if standing.verdict == :absent { return [child.shirt, child.name, "-", "-", "-", verdict] }
  [
    child.shirt,
    child.name,
    unit.figure(:least, standing.time.least),
    unit.figure(:greatest, standing.time.greatest),
    unit.figure(:promised, standing.promised),
    verdict,
  ]
}

fn minutes_rows(reviewed: Review, unit: Unit) -> List<List<Text>> {
  // Below the headings, each child has a row with their own times, which a Review proves right.
  claim result.size == 1 + reviewed.game.roster.size
  claim result[0] == ["#", "Child", "Least", "Greatest", "Promised", "Verdict"]
  claim every at, child in reviewed.game.roster {
    is_row_for(result[1 + at], child, reviewed.standings[at], unit)
  }

  var rows: List<List<Text>> = [["#", "Child", "Least", "Greatest", "Promised", "Verdict"]]
  for at, child in reviewed.game.roster {
    rows.push(minutes_row(child, reviewed.standings[at], unit))
  }

  rows
}

fn minutes(reviewed: Review, unit: Unit) -> Text {
  rows = minutes_rows(reviewed, unit)
  "Minutes\n" + layout.columns(rows, [:right, :left, :right, :right, :right])
}

fn assumption(mistakes: Int) -> Text {
  if mistakes == 0 {
    return "These minutes assume that no substitution was missed without a trace.\n"
  }

  count = mistakes.with_noun(
    "missed substitution or wrong number",
    "missed substitutions or wrong numbers",
  )
  "It takes {count} to reconcile the notes.\n"
    + "These minutes allow for every way of doing that, and assume that there were no more.\n"
}

pub fn render(reviewed: Review, unit: Unit) -> Text {
  var parts: List<Text> = [heading(reviewed), lineup_table(reviewed), minutes(reviewed, unit)]
  confirmed = reviewed.game.confirmations.map(given => quotation(reviewed, given.line))
  if not confirmed.is_empty() { parts.push("Confirmed\n" + confirmed.join("")) }
  if not reviewed.contradictions.is_empty() {
    parts.push("Contradictions\n" + contradiction_list(reviewed))
  }

  parts.push(assumption(reviewed.mistakes))
  parts.join("\n")
}
