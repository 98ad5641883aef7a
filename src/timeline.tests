import ./bounds
import ./sketch { small_match }

// Each child's least and greatest minutes, and then the fewest mistakes if there are any.
pub fn minutes(body: Str, absent: Str = "") -> Text {
  spans = build(small_match(body, absent)).spans
  ranges = List.filled_by(4, child => {
    time = bounds.playing_time(spans, child)
    if time.least == time.greatest {
      "{time.least / 60}"
    } else {
      "{time.least / 60}-{time.greatest / 60}"
    }
  })

  mistakes = bounds.fewest_mistakes(spans)
  ranges.join(" ") + if mistakes > 0 { ", {mistakes} wrong" } else { "" }
}

// The same, for one period of 20 minutes that children 1 and 2 start.
pub fn one_period(body: Str, absent: Str = "") -> Text {
  expect not body.contains("start")
  minutes("0 start; 0 lineup 1 2; {body}; 20 end", absent)
}

// The same, with a second period from 30 to 50. A note at 30 is written after its `start`.
pub fn two_periods(body: Str, absent: Str = "") -> Text {
  expect not body.contains("start")
  minutes("0 start; 0 lineup 1 2; 30 start; {body}; 50 end; 20 end", absent)
}

pub fn refusal(body: Str, absent: Str = "") -> Text {
  _ = one_period(body, absent) catch e { return e.message }
  "accepted"
}

pub fn flaws(body: Str) -> List<Flaw> { build(small_match(body)).flawed.map(flawed => flawed.flaw) }

test "complete notes give exact minutes" {
  expect one_period("5 sub off 1 on 3; 8 goal 3; 15 sub off 2 3 on 1 4") == "10 15 10 5"
  expect one_period("5 goal 1; 5 sub off 1 on 3; 5 goal 3") == "5 20 15 0"
}

test "sightings fill in what a note left out" {
  expect one_period("5 sub off 1") == "5 20 0-15 0-15"
  expect one_period("5 sub off 1 on ?; 9 goal 4") == "5 20 0 15"
  expect one_period("5 sub on 3; 9 save 1") == "20 5 15 0"
  expect minutes("0 start; 4 goal 1; 9 bench 2 3; 20 end") == "20 0 0 20"
}

test "one surprising sighting may be a missed substitution or a wrong number" {
  expect one_period("5 goal 3") == "0-20 0-20 0-20 0, 1 wrong"
  expect one_period("2 seen 1 2; 5 goal 3") == "2-20 2-20 0-18 0, 1 wrong"
  expect one_period("2 seen 1 2; 5 goal 3; 6 goal 3; 8 save 1; 9 save 1")
    == "20 2-5 15-18 0, 1 wrong"
}

test "one sighting earns no time if that would take more mistakes than a wrong number" {
  expect one_period("5 goal 3; 19 lineup 1 2") == "20 20 0 0, 1 wrong"

  // Two wrong numbers are no fewer mistakes than two missed substitutions.
  expect one_period("5 goal 3; 6 goal 3; 19 lineup 1 2") == "0-20 0-20 0-20 0, 2 wrong"
}

test "a number that can't be right could have been anyone's" {
  expect one_period("5 sub off 1 on 33") == "5 20 0-15 0-15"
  expect one_period("5 sub off 1 on 4; 6 goal 4", absent: "Di") == "5 20 15 0"
  expect one_period("5 sub off 1 on 1; 6 goal 3") == "5-20 5-20 15 0"
  expect flaws("absent Di; 0 start; 1 goal 33; 2 goal 4; 3 sub off 1 on 1; 4 lineup 2 2 ?; 9 end")
    == [:not_on_roster("33"), :not_there(3), :named_twice(0), :too_many(3, 2), :named_twice(1)]
}

test "a substitution that's written backwards counts as two mistakes" {
  (before, after) = ("5 seen 1 2; 5 seen 1 2", "5 seen 2 3; 5 seen 2 3; 20 seen 2 3")
  expect one_period("{before}; 5 sub off 3 on 1; {after}") == "5 20 15 0, 2 wrong"
  expect one_period("{before}; 5 sub on 1; {after}") == "5 20 15 0, 2 wrong"
}

test "a borrowed shirt names the child who's wearing it" {
  expect minutes("absent Ava; player 1 Di; 0 start; 0 lineup 1 2; 20 end") == "0 20 0 20"
}

test "a break isn't play, whether or not the stopwatch runs" {
  expect two_periods("30 lineup 1 3") == "40 20 20 0"
  expect minutes("0 start; 0 lineup 1 2; 20 end; 20 lineup 1 3; 20 start; 40 end") == "40 20 20 0"
  expect minutes("1 lineup 1 2; 5 start; 25 end") == "20 20 0 0"
}

test "an incident outside play, or a change after the match, is flagged and left out" {
  body = "0 start; 0 lineup 1 2; 20 end; 25 goal 3; 25 same; 30 start; 50 end; 51 sub off 1 on 4"
  expect minutes(body) == "40 40 0 0"
  expect flaws(body) == [:outside_play, :outside_play]
}

test "a confirmation settles play that nobody watched, and can change others' minutes" {
  expect one_period("5 gap; 5 to 20 played Ava; 5 to 20 played Cy") == "20 5 15 0"
  expect one_period("5 gap; 5 to 20 sat Ava; 5 to 20 sat Cy") == "5 20 0 15"
  expect one_period("5 gap; 8 to 12 played Cy") == "5-20 5-20 4-15 0-15"
  expect one_period("5 sub off 1; 18 to 19 played Di") == "5 20 0 15"
}

test "a confirmation is never taken for a mistake" {
  expect one_period("5 to 6 played Cy; 19 lineup 1 2") == "0-20 0-20 1-20 0, 2 wrong"
  expect one_period("0 to 20 sat Cy; 5 goal 3; 6 goal 3; 7 goal 3") == "20 20 0 0, 3 wrong"
}

test "a confirmation covers none of the notes at its first time or its second" {
  body = "5 to 15 played Cy; 5 bench 3; 5 sub off 1 on 3; 15 sub off 3 on 1; 15 bench 3"
  expect one_period(body) == "10 20 10 0"
  expect one_period("5 to 15 sat Ava; 5 sub off 1 on 3; 15 sub off 3 on 1; 15 goal 1")
    == "10 20 10 0"
  expect one_period("5 to 15:01 sat Ava; 5 sub off 1 on 3; 15 sub off 3 on 1").ends_with("wrong")
}

test "a confirmation that crosses a break covers none of it" {
  swaps = "20 sub off 1 on 3; 20 sub off 3 on 1"
  expect two_periods("0 to 50 played Ava; {swaps}; 25 same") == "40 40 0 0"
  expect two_periods("0 to 50 played Ava; {swaps.replace("20", "25")}") == "40 40 0 0"
  expect minutes("0 start; 0 lineup 1 2; 20 end; {swaps}; 20 start; 40 end; 0 to 40 played Ava")
    == "40 40 0 0"
  expect two_periods("{each("15", "25")} to 31 sat Cy") == "20-40 20-40 0 0-20"
}
