import ./sketch { confirming, lineups, span }

test "a lineup has exactly the team's size, and no absent child" {
  spans = [span(60, 2, 2, "...x")]
  expect is_allowed(spans, lineups("1100"))
  expect not is_allowed(spans, lineups(each("1110", "1000", "1001", "110", "", "1100 1100")))
}

test "a lineup obeys each confirmation" {
  spans = [confirming(span(60, 1, 1, ".."), each((0, true), (1, false)))]
  expect is_allowed(spans, lineups("10")) and not is_allowed(spans, lineups("01"))
}

test "each wrong sighting and each change that nobody noted is a mistake" {
  spans = [span(0, 2, 2, "FF.."), span(60, 2, 0, "...."), span(0, 2, 1, "B.F.")]
  expect count_mistakes(spans, lineups("1100 1100 0110")) == 0
  expect count_mistakes(spans, lineups("1100 1100 0101")) == 1
  expect count_mistakes(spans, lineups("1100 1100 0011")) == 1
  expect count_mistakes(spans, lineups("1100 0011 0011")) == 2
  expect count_mistakes(spans, lineups("0011 0011 1001")) == 4
}

test "a child's time adds up the spans that they were on for" {
  spans = [span(60, 1, 1, ".."), span(5, 1, 1, ".."), span(30, 1, 1, "..")]
  expect seconds_played(spans, lineups("10 01 10"), 0) == 90
  expect seconds_played(spans, lineups("10 01 10"), 1) == 5
}
