// Reads a team's file, which has its rules and roster and then any number of matches.
import time
import unicode
import ./matches { Child, Match, Percent }
import ./notes { Line, Note }

// The lines before the first match set this up for every match, and each can then alter its own
// copy.
type Setup {
  team: Text? = none,
  allowed_size: Size? = none,
  promise: Percent? = none,
  roster: List<Child> = [],
}
  claim matches.have_different_names(@roster)

fn keyword(line: Line) -> Text { notes.words_of(line)[0].lower_ascii() }

fn parse_promise(line: Line, words: [Text]) -> Percent {
  if words.join("").strip_suffix("%")?.parse_digits(10) is some(number) {
    if Percent.of(number) is some(percent) { return percent }
  }

  fail line.invalid("expected a share of the match from 0% to 100%, such as 'promise 50%'")
}

fn parse_player(line: Line, words: [Text]) -> Child {
  usage = "a player looks like 'player 7 Ava Chen'"
  if words.size < 2 { fail line.invalid(usage) }
  shirt = notes.shirt_number(words[0]) else fail line.invalid(usage)
  Child { shirt, name: notes.parse_name(line, words[1..]), line }
}

// A match can give another shirt to one of the team's regular players.
fn Setup.add_player(edit self, take child: Child, match_line: Line?) {
  at = matches.find_child(@roster, child.name) else {
    @roster.push(child)
    return
  }

  listed_at = @roster[at].line.number
  if match_line is none or listed_at > (match_line?.number else 0) {
    fail child.line.invalid("'{child.name}' is already listed on line {listed_at}")
  }

  @roster[at] = Child { ..child, is_absent: @roster[at].is_absent }
}

// `match_line` is the heading of the match that the line belongs to, if any.
fn Setup.apply(edit self, line: Line, match_line: Line?) {
  words = notes.words_of(line)
  rest = words[1..]
  match keyword(line) {
    "team" if @team is none => @team = notes.parse_name(line, rest)
    "team" => fail line.invalid("a file is for one team")
    "size" => @allowed_size = notes.parse_team_size(line, rest)
    "promise" => @promise = parse_promise(line, rest)
    "player" => @add_player(parse_player(line, rest), match_line)
    "absent" if match_line is not none => {
      at = matches.child_named(@roster, notes.parse_name(line, rest), line)
      @roster[at].is_absent = true
    }
    else => {
      expected = if match_line is none { "team, match" } else { "a time, match, absent" }
      fail line.invalid("expected {expected}, size, promise or player, but found '{words[0]}'")
    }
  }
}

// A match can replace one of the file's rules, but two for the same matches can't both be meant.
fn refuse_repeated_rules(lines: [Line]) {
  for rule in ["size", "promise"] {
    if lines.filter(line => keyword(line) == rule) is [first, again, ..] {
      fail again.invalid("'{rule}' is already given on line {first.number}")
    }
  }
}

// An absent child's shirt can be lent to another.
fn check_shirts(roster: [Child]) {
  var wearers = Map<Text, Text>()
  for child in roster.filter(child => not child.is_absent).sorted_by(child => child.line.number) {
    if wearers.get(child.shirt) is some(other) {
      fail child.line.invalid("{other} also wears #{child.shirt}")
    }

    wearers[child.shirt] = child.name
  }
}

// Where a line that sets up a match belongs.
table proper_place(word: Str) -> Str? {
  "player" or "size" or "promise" => "just below its 'match' line, or above the first match for all"
  "absent"                        => "just below the 'match' line of the match that the child missed"
  else                            => none
}

fn parse_match(take setup: Setup, heading: Line, lines: [Line]) -> Match {
  words = notes.words_of(heading)
  date = time.Date.read(words.get(1) else "")
    else fail heading.invalid("a match looks like 'match 2026-09-12 v Herons'")
  var own = setup, written = List<Note>()
  for line in lines {
    if line.text[0].is_digit() {
      written.push(notes.parse(line))
      continue
    }

    // Such a line is likely to be meant for the next match, and would change this one's verdicts.
    if not written.is_empty() and proper_place(keyword(line)) is some(place) {
      fail line.invalid("put this {place}")
    }

    own.apply(line, heading)
  }

  refuse_repeated_rules(lines)
  team = own.team else fail heading.invalid("this match needs a line such as 'team Otters'")
  allowed_size =
    own.allowed_size else fail heading.invalid("this match needs a line such as 'size 7'")
  promise = own.promise else fail heading.invalid("this match needs a line such as 'promise 50%'")
  if own.roster.is_empty() {
    fail heading.invalid("this match needs a line for each player")
  }

  check_shirts(own.roster)
  title = words[2..].join(" ")
  Match(heading, team, date, title, allowed_size, promise, own.roster, written)
}

fn meaningful_lines(text: Str) -> List<Line> {
  var lines = List<Line>()
  for index, raw in text.lines() {
    content = unicode.trim(raw.cut_text("//").0)
    if not content.is_empty() { lines.push(Line { number: index + 1, text: content }) }
  }

  lines
}

// The position of the first match's heading, or else the number of lines.
fn next_heading(lines: [Line]) -> Size {
  lines.find_where(line => keyword(line) == "match") else lines.size
}

pub fn parse(text: Str) -> List<Match> {
  lines = meaningful_lines(text)
  var setup = Setup {}, found = List<Match>(), at = next_heading(lines)
  for line in lines[..at] { setup.apply(line, none) }
  refuse_repeated_rules(lines[..at])

  while at < lines.size {
    rest = lines[at + 1..]
    count = next_heading(rest)
    found.push(parse_match(setup, lines[at], rest[..count]))
    at += 1 + count
  }

  found
}
