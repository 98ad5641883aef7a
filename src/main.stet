// The command line. Only this module reads files or prints.
import cli
import cores
import io
import system
import time
import ./match_report
import ./matches { Match }
import ./notes
import ./question_report
import ./review { Review }
import ./season_report
import ./team_file
import ./units { Unit }

// Works out from a volunteer's notes whether every child got their promised share of play.
// With --whole-minutes, matches and season give playing time in whole minutes.
type Command =
  | matches(files: Files, MatchOptions)  // report on each match
  | season(files: Files, SeasonOptions)  // list the children who keep falling short
  | ask(files: Files, AskOptions)        // say what to ask the coach

type Files = List<cli.File> where it.size > 0

data MatchOptions {
  date: time.Date?,     // report only on this day's matches
  whole_minutes: Bool,  // round playing time to whole minutes: least down, greatest up
}

data AskOptions {
  date: time.Date?,  // report only on this day's matches
}

type Times = Int where it >= 1

data SeasonOptions {
  times: Times = 2,     // list a child who fell short in at least N matches
  whole_minutes: Bool,  // round playing time to whole minutes: least down, greatest up
}

Command is cli.Cli
SeasonOptions is cli.Cli { times as "--times N" }
MatchOptions is cli.Cli { date as "--date YYYY-MM-DD" }
AskOptions is cli.Cli { date as "--date YYYY-MM-DD" }

// Why no report can be made.
data Refusal { message: Text }

data Source { file_name: Text, game: Match }

fn refusal_at(file_name: Str, invalid: notes.Invalid) -> Refusal {
  Refusal { message: "{file_name}:{invalid.line_number}: {invalid.message}" }
}

spec fn are_different(sources: [Source]) -> Bool {
  every one, source in sources {
    every other, rival in sources { one == other or source.game.key() != rival.game.key() }
  }
}

// A match that was given twice would turn one shortfall into two.
fn refuse_repeats(sources: [Source]) {
  claim succeeds == are_different(sources)

  var places = Map<(Text, Text), Text>()
  for at, source in sources {
    // No repeat has got past the loop so far.
    invariant are_different(sources[..at])
    invariant every earlier in 0..at { places.has(sources[earlier].game.key()) }
    invariant every key, _ in places {
      any earlier in 0..at { sources[earlier].game.key() == key }
    }

    game = source.game
    if places.get(game.key()) is some(place) {
      fail refusal_at(source.file_name, game.heading.invalid("this match is already at {place}"))
    }

    places[game.key()] = "{source.file_name}:{game.heading.number}"
  }
}

// Returns the matches in order of date.
fn read_matches(files: [cli.File]) -> List<Source> {
  claim if succeeds { are_different(result) }

  var sources = List<Source>()
  for file in files {
    text = io.read_text(file.path()) catch e { fail Refusal { message: e.unquoted() } }
    games = team_file.parse(text) catch invalid { fail refusal_at(file.text(), invalid) }
    if games.is_empty() {
      fail Refusal { message: "{file.text()}: there's no match in this file" }
    }

    for game in take games { sources.push(Source { file_name: file.text(), game }) }
  }

  refuse_repeats(sources)
  sources.sorted_by(source => source.game.date)
}

fn review_all(sources: [Source]) -> List<Review> {
  claim if succeeds {
    result.size == sources.size
      and every at, source in sources { identical(result[at].game, source.game) }
  }

  cores.map(sources, source => {
    review.of(source.file_name, source.game) catch invalid {
      fail refusal_at(source.file_name, invalid)
    }
  })
}

fn review_chosen(files: [cli.File], chosen: time.Date?) -> List<Review> {
  var sources = read_matches(files)
  if chosen is some(date) {
    sources.retain(source => source.game.date == date)
    if sources.is_empty() { fail Refusal { message: "there's no match on {date}" } }
  }

  review_all(sources)
}

fn unit_for(whole_minutes: Bool) -> Unit {
  if whole_minutes { :whole_minutes } else { :seconds }
}

fn run(command: Command) -> Text {
  match command {
    :matches(files, options) => {
      reviews = review_chosen(files, options.date)
      unit = unit_for(options.whole_minutes)
      reviews.map(reviewed => match_report.render(reviewed, unit)).join("\n\n")
    }
    :season(files, options) => {
      reviews = review_all(read_matches(files))
      season_report.render(reviews, options.times, unit_for(options.whole_minutes))
    }
    :ask(files, options) => question_report.render(review_chosen(files, options.date))
  }
}

fn main() -> u8 {
  command = cli.read<Command>("playtime") catch e { return cli.report(e) }
  report = run(command) catch refusal {
    return io.report(2, "playtime: {system.unquoted_line(refusal.message)}")
  }

  io.with_stdout(print => print(report)) catch e {
    return io.report(3, "playtime: the report is incomplete: {e}")
  }

  0
}
