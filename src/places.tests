import ./timeline { one_period, refusal, two_periods }

test "a team can play short, as after a red card" {
  expect one_period("5 card 1; 5 leaves Ava; 5 players 1") == "5 20 0 0"
  expect one_period("5 players 1; 5 bench 2; 15 players 2; 16 goal 3") == "20 5 5 0"
}

test "a substitution with no off fills a new place, if there's no play between them" {
  short = "5 players 1; 5 bench 2"
  back = each("21 players 2; 24 sub on 3", "21 sub on 3; 24 players 2", "21 players 2; 30 sub on 3")
  expect two_periods("{short}; {back}") == "40 5 20 0"
  expect two_periods("{short}; 21 lineup 1 3; {back}") == "40 5 20 0"
  expect one_period("{short}; 10 players 2; 10 sub on ?") == "20 5-15 0-10 0-10"
  expect one_period("{short}; 10 players 2; 11 sub on 2") == "11-20 14 0-10 0-10"
}

test "a new place is filled once, from the bench, by a substitution that it's enough for" {
  short = "5 players 1; 5 bench 2; 10 players 2"
  expect one_period("{short}; 10 sub on 2; 10 sub on 3") == "10-20 5-15 10 0"
  expect one_period("{short}; 10 sub on 2 3") == "10 15 10 0"
  expect one_period("{short}; 10 sub off 1 on 2") == "10 15 0-10 0-10"
  expect one_period("{short}; 10 sub on 1").ends_with("1 wrong")
}

test "a place isn't filled before the team has given it up, or after" {
  expect one_period("10 sub on 3; 10 players 1; 10 players 2; 10 bench 4") == "10-20 10-20 0-10 0"
  expect one_period("5 players 1; 5 bench 2; 10 players 2; 10 players 1; 10 sub on 3")
    == "10 5 10 0"
}

test "a team can't have more places than are allowed" {
  expect refusal(each("5 players 3", "5 sub on 3; 5 players 3")) == "only 2 players are allowed"
}
