// Short ways for tests to write spans, lineups and matches, and to review a match.
import ./accounts { Confirmed, Lineup, Mark, Seconds, Span }
import ./matches { Match }
import ./review { Review }
import ./team_file

table mark_of(symbol: u8) -> Mark {
  'F'  => :on_field
  'B'  => :on_bench
  'x'  => :absent
  else => :unseen
}

// In `marks`, F is seen on the field, B is seen on the bench, x is absent and a dot is unseen.
pub fn span(seconds: Seconds, team_size: Size, free_entries: Size, marks: Str) -> Span {
  Span { seconds, team_size, free_entries, marks: marks.bytes.map(mark_of) }
}

// The place is a child, and whether they're on the field.
pub fn confirming(plain: Span, place: (Size, Bool)) -> Span {
  Span { ..plain, confirmed: [Confirmed { line_number: 1, child: place.0, is_on: place.1 }] }
}

// Reads lineups such as "110 101", where 1 is on the field.
pub fn lineups(text: Str) -> List<Lineup> {
  text.words().map(word => word.bytes.map(digit => digit == '1'))
}

// A file for a team of four that plays two at a time. `heading` follows the word `match` on line 8.
// The `body` begins at line 9, and a semicolon in it starts a new one.
pub fn small_file(body: Str, heading: Str = "2026-09-12", promise: Int = 50) -> Text {
  (
    "team Otters; size 2; promise {promise}%; player 1 Ava; player 2 Bo; player 3 Cy; player 4 Di; "
      + "match {heading}; {body}\n"
  ).replace("; ", "\n")
}

pub fn first_match(text: Str) -> Match { team_file.parse(text)[0] }

pub fn review_of(text: Str) -> Review { review.of("a.txt", first_match(text)) }

// Each name in `absent` gets a line above the body.
pub fn small_match(body: Str, absent: Str = "") -> Match {
  absences = absent.words().map(name => "absent {name}; ").join("")
  first_match(small_file(absences + body))
}
