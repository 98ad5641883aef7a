import ./timeline { flaws, minutes, one_period, refusal, two_periods }

test "a team that's short of children plays them all" {
  expect minutes("absent Ava; absent Bo; absent Cy; 0 start; 20 end") == "0 0 0 20"
}

test "a child can't play before arriving or after leaving" {
  expect one_period("5 sub off 1; 10 arrives Di") == "5 20 15 0"
  expect one_period("5 sub off 1; 10 leaves Di") == "5 20 15 0"
  expect one_period("5 leaves Ava; 5 sub off 1 on 3; 9 arrives Ava; 10 sub off 2 on 1")
    == "15 10 15 0"
  expect flaws("0 start; 5 goal 4; 10 arrives Di; 10 goal 4; 20 end") == [:not_there(3)]
}

test "a team with no bench shrinks and grows as children leave and arrive" {
  expect one_period("5 leaves Ava", absent: "Cy Di") == "5 20 0 0"
  expect one_period("5 sub off 1; 5 leaves Ava", absent: "Cy Di") == "5 20 0 0"
  expect minutes("absent Cy; absent Di; 0 start; 5 sub on 2; 5 arrives Bo; 20 end") == "20 15 0 0"
  expect one_period("20 sub off 1; 22 leaves Ava", absent: "Cy Di") == "20 20 0 0"
}

test "with a full team, a child who arrives or leaves is on the bench like any other" {
  expect one_period("5 arrives Cy; 5 sub off 1 on 3; 5 sub off 2 on 3").ends_with("1 wrong")
  expect two_periods("22 arrives Cy; 24 sub off 2 on 3; 30 sub off 1 on 3").ends_with("1 wrong")
  expect one_period("5 sub off 1 on 3; 5 sub off 1 on 4; 5 leaves Ava").ends_with("1 wrong")
}

test "either of two children who arrive together may take the empty place" {
  expect minutes("absent Bo; 0 start; 5 arrives Cy; 5 arrives Di; 20 end") == "20 0 0-15 0-15"
  expect minutes("absent Bo; 0 start; 5 arrives Cy; 5 arrives Di; 6 goal 4; 20 end") == "20 0 0 15"
  expect minutes(
    "absent Bo; 0 start; 20 end; 21 same; 22 arrives Cy; 23 arrives Di; 30 start; 50 end"
  ) == "40 0 0-20 0-20"
}

test "a child who leaves with another isn't a spare player for them" {
  expect one_period("15 leaves Ava; 15 leaves Cy", absent: "Di") == "15 20 0 0"
  expect one_period("15 leaves Cy; 15 leaves Ava", absent: "Di") == "15 20 0 0"
}

test "a child who's there by the kickoff can be picked earlier in the break" {
  expect two_periods("22 lineup 1 3; 24 arrives Cy") == "40 20 20 0"
  expect two_periods("21 same; 22 leaves Ava; 23 arrives Ava") == "40 40 0 0"
  expect flaws("0 start; 20 goal 3; 20 end; 22 arrives Cy; 30 start; 50 end") == [:not_there(2)]
}

test "a child who leaves from the field has to be replaced" {
  expect one_period("4 seen 1 2; 5 leaves Ava") == "4-5 20 0-16 0-16, 1 wrong"
}

test "a child who leaves and comes back at the same time isn't taken for absent" {
  expect refusal("5 leaves Cy; 5 arrives Cy")
    == "Cy left at this very time, so add the seconds or drop both notes"
  expect one_period("5 leaves Cy; 5:30 arrives Cy; 10 sub off 1 on 3") == "10 20 10 0"
  expect one_period("5 arrives Cy; 5 leaves Cy") == "20 20 0 0"
}

test "an absent child can't arrive" {
  expect refusal("5 arrives Di", absent: "Di") == "Di is absent from this match"
}

test refusal {
  "5 arrives Eve"              => "nobody on the roster is called 'Eve'"
  "5 arrives Di; 6 arrives Di" => "Di has already arrived"
  "5 leaves Di; 6 leaves Di"   => "Di has already left"
}
