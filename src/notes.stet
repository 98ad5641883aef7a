// The notes that a volunteer takes during a match, such as "12:30 sub off 7 on 9".
import unicode
import ./accounts { Seconds }
import ./stopwatch

// A line of a file, without its comment.
pub data Line { number: Int, text: Text }

// Why a line can't be used at all. A note that merely disagrees with others isn't invalid.
pub data Invalid { line_number: Int, message: Text }

pub fn Line.invalid(self, message: Str) -> Invalid { Invalid { line_number: @number, message } }

// A shirt number as it was noted, which needn't be on the roster.
pub type Shirt = unknown | written(Text)

pub type Event =
  | start
  | end
  | same  // the lineup carries over a break
  | gap   // the volunteer stops watching
  | resume
  | players(Size)  // the team plays with this many from now on
  | arrives(name: Text)
  | leaves(name: Text)
  | lineup(List<Shirt>)
  | incident(List<Shirt>)
  | bench(List<Shirt>)
  | sub(off: List<Shirt>, on: List<Shirt>)
  | confirmation(name: Text, is_on: Bool, until: Seconds)
  | confirmation_ends  // nobody writes this, but a match adds it

pub data Note { line: Line, time: Seconds, event: Event }

// Each of these shows that the children it names were on the field.
const incidents: List<Text> = ["goal", "assist", "shot", "save", "foul", "card", "injury", "seen"]

pub fn words_of(line: Line) -> List<Text> { unicode.words(line.text).map(word => "{word}") }

// Reads 7, 07 or #7 as "7".
pub fn shirt_number(word: Str) -> Text? { "{try word.trim_prefix("#").parse_digits(10)}" }

fn parse_shirts(line: Line, words: [Text]) -> List<Shirt> {
  var shirts = List<Shirt>()
  for word in words.join(" ").replace(",", " ").words() {
    if word == "?" {
      shirts.push(:unknown)
    } else if word.bytes.any(byte => byte.is_digit()) {
      // Something like "1O" is a mistyped number, which is reported with the other contradictions.
      shirts.push(:written(shirt_number(word) else word))
    } else {
      fail line.invalid("expected a shirt number or ?, but found '{word}'")
    }
  }

  if shirts.is_empty() { fail line.invalid("expected a shirt number or ?") }
  shirts
}

fn is_side(word: Str) -> Bool { word.lower_ascii() is "off" | "on" }

// Reads "off 7 8 on 9 10". The sides can come in either order, and one can be left out.
fn parse_sub(line: Line, words: [Text]) -> Event {
  usage = "a substitution looks like 'sub off 7 on 9'"
  if words.is_empty() or not is_side(words[0]) { fail line.invalid(usage) }

  var off = List<Shirt>(), on = List<Shirt>(), at = 0
  while at < words.size {
    rest = words[at + 1..]
    count = rest.find_where(word => is_side(word)) else rest.size
    edit side = if words[at].lower_ascii() == "off" { off } else { on }
    side.append(parse_shirts(line, rest[..count]))
    at += 1 + count
  }

  :sub(off, on)
}

pub fn parse_name(line: Line, words: [Text]) -> Text {
  if words.is_empty() { fail line.invalid("expected a name") }
  words.join(" ")
}

pub fn parse_team_size(line: Line, words: [Text]) -> Size {
  if words is [word] and word.parse_digits(10) is some(number) and Size.of(number) is some(size) {
    if size > 0 { return size }
  }

  fail line.invalid("expected a number of players, such as 7")
}

fn parse_time(line: Line, word: Str) -> Seconds {
  stopwatch.parse(word) else fail line.invalid("'{word}' isn't a time from 0:00 to 1440:00")
}

const confirmation_usage = "a confirmation looks like '12 to 20 played Ava Chen', or has 'sat'"

// Reads "20 played Ava Chen" or "20 sat Ava Chen".
fn parse_confirmation(line: Line, words: [Text]) -> Event {
  place = words.get(1)?.lower_ascii() else ""
  if place is not "played" | "sat" { fail line.invalid(confirmation_usage) }
  :confirmation(parse_name(line, words[2..]), place == "played", parse_time(line, words[0]))
}

fn parse_event(line: Line, keyword: Str, rest: [Text]) -> Event {
  if keyword is "start" | "end" | "same" | "gap" | "resume" and not rest.is_empty() {
    fail line.invalid("expected nothing after '{keyword}'")
  }

  match keyword {
    "start" => :start
    "end" => :end
    "same" => :same
    "gap" => :gap
    "resume" => :resume
    "players" => :players(parse_team_size(line, rest))
    "arrives" => :arrives(parse_name(line, rest))
    "leaves" => :leaves(parse_name(line, rest))
    "lineup" => :lineup(parse_shirts(line, rest))
    "bench" => :bench(parse_shirts(line, rest))
    "sub" => parse_sub(line, rest)
    "to" => parse_confirmation(line, rest)
    "played" | "sat" => fail line.invalid(confirmation_usage)
    _ if incidents.has(keyword) => :incident(parse_shirts(line, rest))
    else => fail line.invalid("'{keyword}' isn't a kind of note")
  }
}

pub fn parse(line: Line) -> Note {
  words = words_of(line)
  if words.size < 2 { fail line.invalid("a note looks like '12:30 goal 7'") }
  time = parse_time(line, words[0])
  Note { line, time, event: parse_event(line, words[1].lower_ascii(), words[2..]) }
}
