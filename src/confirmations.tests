import random
import ./drawn
import ./referee
import ./sheets
import ./sketch { first_match, review_of, small_match }
import ./timeline

// The match has two halves, from 0 to 10 and from 15 to 25. The first line of `body` is line 13.
fn refusal(body: Str) -> Text {
  _ = timeline.build(small_match("0 start; 10 end; 15 start; 25 end; {body}")) catch e {
    return "{e.line_number}: {e.message}"
  }

  "accepted"
}

test "a confirmation has to name a child, and cover some play" {
  expect refusal("1 to 2 played Eve") == "13: nobody on the roster is called 'Eve'"
  times = each("10 to 15", "11 to 12", "25 to 30", "5 to 5", "6 to 5", "20 to 5")
  expect refusal("{times} sat Ava") == "13: this covers no play"
  expect refusal("{each("9:59 to 15", "10 to 15:01", "0 to 1440")} sat Ava") == "accepted"
}

test "the child has to be there for all of the play that it covers" {
  place = each("played", "sat")
  expect refusal("7:59 to 20 {place} Cy; 8 arrives Cy") == "13: at 7:59, Cy isn't there"
  expect refusal("0 to 8:01 {place} Cy; 8 leaves Cy") == "13: at 8:00, Cy isn't there"
  expect refusal("0 to 9 {place} Cy; 3 leaves Cy; 4 arrives Cy") == "13: at 3:00, Cy isn't there"
  expect refusal("2 to 8 {place} Cy; 2 arrives Cy; 8 leaves Cy") == "accepted"
  expect refusal("0 to 25 {place} Cy; 10 leaves Cy; 15 arrives Cy") == "accepted"
  expect refusal("11 to 30 {place} Cy; 14 arrives Cy; 25 leaves Cy") == "accepted"
  expect timeline.build(
    small_match("0 start; 9 end; 1 to 2 {place} Di", absent: "Di")
  ) fails Invalid { line_number: 12, .. }
}

test refusal {
  "5 to 9 sat Ava; 0 to 6 played Ava"                     => "14: at 5:00, Ava can't have both played and sat (see line 13)"
  "0 to 5 played Ava; 5 to 9 sat Ava"                     => "accepted"
  "0 to 15 played Ava; 10 to 25 sat Ava"                  => "accepted"
  "0 to 9 played Ava; 0 to 9 played Bo; 8 to 9 played Cy" => "15: at 8:00, 3 children can't have played in a team of 2 (see line 13, line 14)"
  "0 to 9 played Ava; 0 to 9 played Bo; 1 to 5 played Bo" => "accepted"
  "0 to 9 played Ava; 0 to 9 played Bo; 5 players 1"      => "14: at 5:00, 2 children can't have played in a team of 1 (see line 13)"
  "0 to 5 played Ava; 0 to 9 played Bo; 5 players 1"      => "accepted"
  "0 to 9 sat Ava; 0 to 9 sat Bo; 8 to 9 sat Cy"          => "15: at 8:00, this leaves 1 child to fill a team of 2 (see line 13, line 14)"
  "0 to 9 sat Ava; 0 to 9 sat Bo; 1 to 5 sat Bo"          => "accepted"
  "0 to 9 sat Ava; 2 leaves Bo; 3 leaves Cy"              => "13: at 3:00, this leaves 1 child to fill a team of 2"
}

test "a confirmation holds at the notes in the middle of it, but not in a break" {
  both = "0 to 25 played Ava; 0 to 25 played Bo"
  expect refusal("{both}; 5 players 1; 5 players 2").starts_with("14: at 5:00, 2 children")
  expect refusal("{both}; 10 players 1; 15 players 2") == "accepted"
}

test "they're refused just when a plain model can't obey them, by the lines at fault" (seed: u64) {
  var rng = random.new(seed)
  sheet = drawn.with_any_answer(drawn.sheet(seed, each(drawn.Kind.all)), edit rng)
  _ = timeline.build(first_match(sheet.text())) catch e {
    others = e.message.split_text("line ")
      .list()[1..]
      .filter_map(rest => rest.trim_chars(ascii_set(", )")).to_int())
    expect not referee.can_obey_lines(sheet, others + [e.line_number])
    expect others.all(line => line < e.line_number)
    return
  }

  expect referee.can_obey(sheet)
}

// All that's worked out for a match, apart from the contradictions' lines, unless it's refused.
fn outcome(text: Str) -> Text? {
  reviewed = review_of(text) catch _ { return none }
  reasons = reviewed.contradictions.map(shown => shown.reason).sorted()
  "{reviewed.stretches} {reviewed.standings} {reviewed.mistakes} {reasons}"
}

test "one that crosses a break is read as one for each period" (seed: u64) {
  var rng = random.new(seed)
  sheet = drawn.sheet(seed, each(drawn.Kind.all))
  [first, second] = sheet.halves()
  (halftime, restart, end) = (first.end.time, second.start.time, second.end.time)
  (from, to) = (rng.below(halftime), restart + 1 + rng.below(end - restart + 100))
  place = "{each("played", "sat")} {sheets.names[rng.below(sheets.names.size)]}"
  lines = [(from, to), (max(from, first.start.time), halftime), (restart, min(to, end))].map(
    ((start, until)) => "{sheets.clock(start)} to {sheets.clock(until)} {place}\n"
  )
  expect outcome(sheet.text() + lines[0]) == outcome(sheet.text() + lines[1] + lines[2])
}
