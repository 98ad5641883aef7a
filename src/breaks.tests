import ./sketch { small_match }
import ./timeline { flaws, minutes, two_periods }

// What's done, and for which line, between the whistles at 20 and 30. `body` begins at line 13.
fn steps_in_break(body: Str) -> List<Text> {
  game = small_match("0 start; 20 end; 30 start; 50 end; {body}")
  reading_order(game)
    .flat_map(steps => steps.filter(step => 20 * 60 <= step.time <= 30 * 60))
    .map(step => "{step.action.name} {game.notes[step.note].line.number}")
}

test "a break's sightings and then its leavings are put off until its last change" {
  expect steps_in_break("21 leaves Bo; 22 bench 4; 23 sub on 3; 24 gap") == [
    "read_note 10",
    "keep_lineup 10",
    "read_note 15",
    "read_for_kickoff 14",
    "read_for_kickoff 13",
    "read_note 16",
    "read_note 11",
  ]
  expect steps_in_break("21 sub on 3; 22 lineup 3 4; 30 sub on 1") == [
    "read_note 10",
    "keep_lineup 10",
    "read_note 13",
    "lose_lineup 13",
    "read_note 11",
    "read_note 15",
    "read_for_kickoff 14",
  ]
}

test "a child who leaves in a break is there for its substitutions, but not for the play" {
  expect two_periods("21 leaves Bo; 30 sub off 2 on 3") == "40 20 20 0"
  expect two_periods("21 leaves Ava; 22 arrives Ava; 24 sub off 2 on 3") == "40 20 20 0"
  expect two_periods("21 leaves Bo; 24 sub off 1 on 3").ends_with("1 wrong")
  later = each("30 goal 2; 30 sub on 3", "30:01 sub off 2 on 3")
  expect flaws("0 start; 20 end; 21 leaves Bo; 30 start; {later}; 50 end") == [:not_there(1)]
}

test "a break's lineup or bench note is about the kickoff, whatever changes before then" {
  expect two_periods("21 lineup 1 3; 30 sub off 2 on 3") == "40 20 20 0"
  expect two_periods("21 lineup 1 2; 22 sub off 2 on 3; 23 sub off 3 on 4") == "40 20 0 20"
  expect two_periods("21 lineup 3; 22 players 1") == "20 20 20 0"
  expect two_periods("21 bench 2; 22 players 1; 23 same", absent: "Cy Di") == "40 20 0 0"
  expect two_periods("21 bench 2; 22 leaves Bo; 23 same", absent: "Cy Di") == "40 20 0 0"
  expect two_periods("21 leaves Bo; 22 players 1; 23 same") == "40 20 0 0"
}

test "a substitution has no last word on a child whom it doesn't name" {
  expect two_periods("21 lineup 1 2; 24 sub on 3").ends_with("1 wrong")
  expect two_periods("21 bench 1; 24 sub off 2 on 3").ends_with("1 wrong")
  expect two_periods("24 sub off 2 on 3; 25 bench 3").ends_with("1 wrong")
}

test "only the substitutions before a break's first lineup are checked against the whistle" {
  expect two_periods("30 sub off 3 on 2; 30 lineup 1 2") == "40 20-40 0-20 0, 1 wrong"
  expect two_periods("21 lineup 1 3; 22 sub off 3 on 2") == "40 40 0 0"
  expect two_periods("21 sub off 1 on 3; 22 lineup 3 4; 23 sub off 4 on 1") == "40 20 20 0"
  expect two_periods("21 leaves Bo; 22 sub off 1 on 3; 23 lineup 3 4") == "20 20 20 20"
  expect two_periods("21 same; 22 sub off 1 on 3; 23 lineup 3 4").ends_with("1 wrong")
}

test "a note about who finished a period belongs before its end" {
  expect minutes("0 start; 20 lineup 1 2; 20 end; 24 sub on 3; 30 start; 50 end")
    == "20-40 20-40 20 0"
}

test "a break's lineup can't have a child who has left, unless they're then replaced" {
  kickoff = "0 start; 20 end; 21 leaves Bo; 22 lineup 1 2; 30 start; 50 end"
  expect flaws("{kickoff}; 24 sub off 1 on 3") == [:not_there(1)]
  expect flaws("{kickoff}; 24 sub off 2 on 3").is_empty()
  expect flaws("{kickoff}; 21:30 arrives Bo; 23 leaves Bo; 24 sub on 3").is_empty()
}
