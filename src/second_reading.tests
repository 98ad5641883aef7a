import ./sketch { review_of, small_file }

// Each child's verdict, with a doubtful child's second greatest time in minutes.
fn verdicts(body: Str) -> Text {
  words = review_of(small_file(body)).standings.map(standing => {
    match standing.verdict {
      :met => "met"
      :unclear => "unclear"
      :doubtful(up_to) => "doubtful({up_to / 60})"
      :short => "short"
      :absent => "absent"
    }
  })

  words.join(" ")
}

// The same, for one period of 20 minutes that children 1 and 2 start.
fn one_period(body: Str) -> Text { verdicts("0 start; 0 lineup 1 2; {body}; 20 end") }

test "a contradiction that isn't a clash raises no doubt" {
  expect one_period("12 goal 77") == "met met short short"
  expect one_period("12 lineup 1 1; 21 goal 3") == "met met short short"
}

test "the gap begins just after the last full lineup" {
  expect one_period("10 seen 1 2; 12 goal 3") == "met met unclear doubtful(10)"
  expect one_period("10:01 seen 1 2; 12 goal 3") == "met met short short"
  expect one_period("10 seen 1 2; 10 goal 3") == "met met unclear doubtful(10)"
  expect one_period("11 bench 3 4; 12 goal 3").ends_with("doubtful(20)")
}

test "the gap begins where the lineup was last unknown, if that's later" {
  first_half = "0 start; 0 lineup 1 2; 10 end"
  expect verdicts("{first_half}; 15 start; 15 seen 1; 15 bench 3 4; 18 goal 3; 25 end")
    == "met met unclear doubtful(10)"
  expect verdicts("{first_half}; 12 same; 15 start; 18 goal 3; 25 end")
    == "unclear unclear unclear doubtful(20)"
  expect one_period("8 gap; 9 resume; 9 seen 1; 9 seen 2; 12 goal 3").ends_with("doubtful(12)")
}

test "the gap ends just before the clashing note" {
  expect one_period("10 sub off 3 on 1; 10 bench 4; 10 bench 4").ends_with("doubtful(10)")
  expect one_period("9 sub off 3 on 1; 9 bench 4; 9 bench 4").ends_with("short")
}

test "a full lineup after a clash clears the doubt, and a partial one doesn't" {
  expect one_period("12 goal 3; 19 lineup 1 3") == "met unclear unclear short"
  expect one_period("12 goal 3; 19 lineup 3 ?") == "unclear unclear unclear doubtful(20)"
  expect one_period("12 goal 3; 19 lineup {each("3 3", "3 77")}").ends_with("doubtful(20)")
  expect one_period("12 goal 3; 19 lineup 1 3 ?").ends_with("short")
}

test "a full lineup has a child for each place that the team is filling" {
  expect one_period("1 players 1; 1 bench 2; 12 goal 3; 19 goal 3").ends_with("short")
  expect one_period("12 goal 3; 18 leaves Bo; 19 lineup 2 3").ends_with("doubtful(20)")
}

test "a full lineup comes too late once the lineup has been unknown" {
  first_half = "0 start; 0 lineup 1 2; 6 goal 3; 10 end"
  expect verdicts("{first_half}; 15 start; 15 lineup 1 3; 25 end") == "met unclear met doubtful(10)"
  expect verdicts("{first_half}; 12 same; 15 start; 15 lineup 1 3; 25 end") == "met short met short"
  expect one_period("12 goal 3; 19 gap; 19 resume; 19 lineup 1 3").ends_with("doubtful(19)")
  expect one_period("12 goal 3; 21 lineup 1 3").ends_with("doubtful(20)")
}

test "a break's lineup doesn't clear the doubt about a substitution before it" {
  sub = each(
    "12 sub off 3 on 2; 15 lineup 1 2; 15 start",
    "15 start; 15 sub off 3 on 2; 15 lineup 1 2",
  )
  expect verdicts("0 start; 0 lineup 1 2; 10 end; {sub}; 25 end") == "met met unclear doubtful(10)"
}

test "a clash while the lineup is unknown stays in doubt" {
  expect verdicts("0 lineup 1 2; 0 bench 1; 0 start; 19 lineup 1 2; 20 end")
    == "met met doubtful(20) doubtful(20)"
  expect one_period("0 bench 1; 19 lineup 1 2") == "met met short short"
}

test "a clash is always in doubt for a child whom it needs on the field" {
  expect one_period("12 lineup 1 3; 13 lineup 1 2; 13 lineup 1 2") == "met met doubtful(13) short"
  expect one_period("11 seen 1; 11 seen 2; 12 sub off 3 on 2; 13 lineup 1 2")
    == "met met doubtful(12) short"
  expect one_period("12 bench 1; 13 lineup 1 2") == "met met short short"
}

test "a second reading's gaps obey the confirmations" {
  expect one_period("12 goal 3; 0 to 10 sat Di") == "unclear unclear unclear doubtful(10)"
  expect one_period("12 goal 3; 0 to 11 sat Di") == "unclear unclear unclear short"
  expect one_period("12 goal 3; 0 to 11 played Ava; 0 to 11 played Bo") == "met met short short"
}

test "a confirmation that clashes is in doubt like any other note" {
  expect one_period("5 to 20 played Cy") == "unclear unclear met doubtful(20)"
  expect one_period("5 to 20 played Cy; 19 lineup 1 3") == "met short met short"
}

test "a confirmation is never a full lineup" {
  alone = "1 players 1; 1 bench 2; 12 bench 1"
  expect one_period("{alone}; 19 goal 3").ends_with("short")
  expect one_period("{alone}; 19 to 20 played Cy").ends_with("doubtful(12)")
}
