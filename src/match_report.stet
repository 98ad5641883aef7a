// The report on one match.
import ./layout
import ./lineups { Stretch }
import ./matches { Child }
import ./promise { Standing }
import ./review { Review }
import ./stopwatch

fn heading(reviewed: Review) -> Text {
  game = reviewed.game
  play = game.periods.sum(period => Int(period.end) - period.start)
  layout.line("{game.team}, {game.label()}") + layout.line(
    "{stopwatch.format(play)} of play, {game.allowed_size} a side. "
      + "Each child is promised {game.promise}% of the play they were there for."
  )
}

fn shirts(roster: [Child], children: [Size]) -> Text {
  children.map(child => roster[child].shirt).join(" ")
}

fn lineup_text(roster: [Child], stretch: Stretch) -> Text {
  certain = shirts(roster, stretch.certain)
  rest = "{stretch.team_size - stretch.certain.size} of ({shirts(roster, stretch.possible)})"
  if stretch.team_size == 0 {
    "nobody"
  } else if stretch.possible.is_empty() {
    certain
  } else if stretch.certain.is_empty() {
    rest
  } else {
    "{certain} and {rest}"
  }
}

fn lineup_table(reviewed: Review) -> Text {
  var rows = List<List<Text>>(), period = 0
  for stretch in reviewed.stretches {
    label = if stretch.period == period { "" } else { "Period {stretch.period}" }
    period = stretch.period
    rows.push([
      label,
      stopwatch.format(stretch.start),
      "to",
      stopwatch.format(stretch.end),
      lineup_text(reviewed.game.roster, stretch),
    ])
  }

  "Lineups\n" + layout.columns(rows, [:left, :right, :left, :right])
}

fn verdict_text(standing: Standing) -> Text {
  match standing.verdict {
    :met => "met"
    :unclear => "unclear"
    :short => "SHORT by at least {stopwatch.format(standing.promised - standing.time.greatest)}"
    :absent => "absent"
  }
}

fn minutes(reviewed: Review) -> Text {
  var rows: List<List<Text>> = [["#", "Child", "Least", "Greatest", "Promised", "Verdict"]]
  for at, child in reviewed.game.roster {
    standing = reviewed.standings[at]
    times = [standing.time.least, standing.time.greatest, standing.promised].map(seconds => {
      if standing.verdict == :absent { "-" } else { stopwatch.format(seconds) }
    })

    rows.push([child.shirt, child.name, times[0], times[1], times[2], verdict_text(standing)])
  }

  "Minutes\n" + layout.columns(rows, [:right, :left, :right, :right, :right])
}

pub fn render(reviewed: Review) -> Text {
  [heading(reviewed), lineup_table(reviewed), minutes(reviewed)].join("\n")
}
