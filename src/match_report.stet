// The report on one match.
import ./layout
import ./promise { Standing }
import ./review { Review }
import ./stopwatch

fn heading(reviewed: Review) -> Text {
  game = reviewed.game
  play = game.periods.sum(period => Int(period.end) - period.start)
  layout.line("{game.team}, {game.label()}") + layout.line(
    "{stopwatch.format(play)} of play, {game.allowed_size} a side. "
      + "Each child is promised {game.promise}% of the play they were there for."
  )
}

fn verdict_text(standing: Standing) -> Text {
  match standing.verdict {
    :met => "met"
    :unclear => "unclear"
    :short => "SHORT by at least {stopwatch.format(standing.promised - standing.time.greatest)}"
    :absent => "absent"
  }
}

fn minutes(reviewed: Review) -> Text {
  var rows: List<List<Text>> = [["#", "Child", "Least", "Greatest", "Promised", "Verdict"]]
  for at, child in reviewed.game.roster {
    standing = reviewed.standings[at]
    times = [standing.time.least, standing.time.greatest, standing.promised].map(seconds => {
      if standing.verdict == :absent { "-" } else { stopwatch.format(seconds) }
    })

    rows.push([child.shirt, child.name, times[0], times[1], times[2], verdict_text(standing)])
  }

  "Minutes\n" + layout.columns(rows, [:right, :left, :right, :right, :right])
}

pub fn render(reviewed: Review) -> Text { [heading(reviewed), minutes(reviewed)].join("\n") }
