import ./matches { Period }

const header = "team Otters\nsize 2\npromise 50%\nplayer 1 Ava\nplayer 2 Bo Li\n"

// The match's heading is line 6, and a semicolon in `body` starts a new line.
fn with_match(body: Str) -> Text {
  "{header}match 2026-09-12 v Herons\n{body.replace("; ", "\n")}"
}

fn refusal(text: Str) -> Text {
  _ = parse(text) catch e { return "{e.line_number}: {e.message}" }
  "accepted"
}

test "a match can change the rules and the roster, for itself alone" {
  [first, second] = parse(
    with_match(
      "size 3; promise 40 %; absent ava; player 1 bo li; player 9 Cy // a guest; 0 start; 20 end; "
        + "; match 2026-09-19; 0 start; 20 end"
    )
  ) else panic("there are two matches")
  expect first.label() == "2026-09-12 v Herons" and second.label() == "2026-09-19"
  expect (first.team, first.allowed_size, first.promise) == ("Otters", 3, 40)
  expect first.roster.map(child => "{child.shirt} {child.name} {child.is_absent}")
    == ["1 Ava true", "1 bo li false", "9 Cy false"]
  expect (second.allowed_size, second.promise) == (2, 50)
  expect second.roster.map(child => "{child.shirt} {child.name} {child.is_absent}")
    == ["1 Ava false", "2 Bo Li false"]
}

test "an absent child stays absent when they're given another shirt" {
  expect parse(with_match("absent Ava; player 9 Ava; 0 start; 20 end"))[0].roster[0].is_absent
}

test "notes are put in order of time, with arrivals first and departures last in a tie" {
  game = parse(
    with_match(
      "30 start; 50 end; 5 leaves Ava; 5 goal 2; 5 goal 1; 5 arrives Bo Li; 0 start; 20 end"
    )
  )[0]
  expect game.notes.map(note => note.line.number) == [13, 12, 10, 11, 9, 14, 7, 8]
  expect game.periods == [Period { start: 0, end: 1200 }, Period { start: 1800, end: 3000 }]
}

test "a file can come from Windows" {
  text = "\u{feff}" + with_match("0 start; 20 end").replace("\n", "\r\n")
  expect parse(text)[0].team == "Otters"
}

test "whistles have to pair up" {
  expect refusal(with_match("")) == "6: this match needs 'start' and 'end' whistles"
  expect refusal(with_match("0 start")) == "7: this period has no 'end'"
  expect refusal(with_match("0 start; 9 end; 10 end")) == "9: no period is under way at this time"
  expect refusal(with_match("0 start; 26 end; 25 start; 50 end"))
    == "9: the period from line 7 hasn't ended by this time"
      + " (the stopwatch can't go back between periods)"
}

test "the roster has to tell the children apart" {
  expect refusal(with_match("player 01 Cy")) == "7: Ava also wears #1"
  expect refusal(with_match("player 2 Ava")) == "7: Bo Li also wears #2"
  expect refusal("{header}player 3 AVA") == "6: 'AVA' is already listed on line 4"
  expect refusal(with_match("player 3 Cy; player 4 Cy")) == "8: 'Cy' is already listed on line 7"
  expect refusal(with_match("absent Eve")) == "7: nobody on the roster is called 'Eve'"
}

test "a rule can't be given twice for the same matches" {
  expect refusal("{header}promise 25%") == "6: 'promise' is already given on line 3"
  expect refusal(with_match("size 3; absent Ava; SIZE 1")) == "9: 'size' is already given on line 7"
}

test "a new player who's written between two matches isn't added to the earlier one" {
  expect refusal(with_match("0 start; 9 end; player 3 Cy; match 2026-09-19; 0 start; 9 end"))
    == "9: put this just below its 'match' line, or above the first match for all"
}

test "a confirmation is a timed note, so an absence can't follow it" {
  expect refusal(with_match("1 to 2 sat Ava; absent Bo Li; 0 start; 9 end"))
    .starts_with("8: put this")
}

test refusal {
  "player Ava Chen"                              => "1: a player looks like 'player 7 Ava Chen'"
  "promise 101%"                                 => "1: expected a share of the match from 0% to 100%, such as 'promise 50%'"
  "promise 50"                                   => "1: expected a share of the match from 0% to 100%, such as 'promise 50%'"
  "team A\nteam B"                               => "2: a file is for one team"
  "0 start"                                      => "1: expected team, match, size, promise or player, but found '0'"
  "match 2026-02-30"                             => "1: a match looks like 'match 2026-09-12 v Herons'"
  "match 2026-02-01"                             => "1: this match needs a line such as 'team Otters'"
  "team A\nmatch 2026-02-01"                     => "2: this match needs a line such as 'size 7'"
  "team A\nsize 7\nmatch 2026-02-01"             => "3: this match needs a line such as 'promise 50%'"
  "team A\nsize 7\npromise 5%\nmatch 2026-02-01" => "4: this match needs a line for each player"
}

table SetupLine | text: Str {
  small_size    | "size 1"
  large_size    | "size 3"
  low_promise   | "promise 25%"
  high_promise  | "promise 75%"
  other_team    | "team Voles"
  guest         | "player 8 Cy"
  other_shirt   | "player 9 Cy"
  absence       | "absent Ava"
  loud_absence  | "ABSENT bo li"
}

type SetupLines = List<SetupLine> where it.size <= 3

// The rules and the roster of a file's only match, unless it's refused.
fn setup_of(text: Str) -> Text? {
  game = parse(text)[0] catch _ { return none }
  roster = game.roster.map(child => "{child.shirt} {child.name}").sorted()
  "{game.team} {game.allowed_size} {game.promise} {roster}"
}

test "the order of a setup's lines never settles anything" (lines: SetupLines, is_for_all: Bool) {
  setups = [lines, lines.reversed()].map(ordered => {
    text = ordered.map(line => "{line.text}\n").join("")
    played = with_match("0 start; 9 end")
    setup_of(
      if is_for_all {
        played.replace("match", "{text}match")
      } else {
        with_match("{text}0 start; 9 end")
      }
    )
  })

  expect setups[0] == setups[1]
}

test "no line that's written between two matches changes the first" (lines: SetupLines) {
  played = with_match("0 start; 9 end; ")
  between = lines.map(line => "{line.text}\n").join("")
  games = parse("{played}{between}match 2026-09-19\n0 start\n9 end") catch e {
    expect 9 <= e.line_number < 9 + lines.size  // Only one of those lines can be refused.
    return
  }

  (first, alone) = (games[0], parse(played)[0])
  expect (first.team, first.allowed_size, first.promise, first.roster)
    == (alone.team, alone.allowed_size, alone.promise, alone.roster)
}
