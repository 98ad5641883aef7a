import ./notes
import ./timeline { minutes, one_period, refusal, two_periods }

test "anything can change during a gap" {
  expect one_period("5 gap; 10 resume; 10 lineup 1 2") == "15-20 15-20 0-5 0-5"
  expect one_period("5 gap; 10 resume; 12 goal 3") == "5-20 5-20 10-15 0-15"
  expect one_period("15 gap") == "15-20 15-20 0-5 0-5"
}

test "the lineup carries over a break only if the volunteer followed it" {
  expect two_periods("") == "20-40 20-40 0-20 0-20"
  expect two_periods("25 same") == "40 40 0 0"
  expect two_periods("25 sub off 1 on 3") == "20 40 20 0"
  expect two_periods("30 sub off 1 on 3") == "20 40 20 0"
  expect one_period("5 same") fails notes.Invalid { line_number: 11, .. }
}

test "each break is followed, or not, by itself" {
  three_periods = "0 start; 0 lineup 1 2; 20 end; 30 start; 40 end; 45 start; 50 end"
  expect minutes("{three_periods}; 25 same") == "30-35 30-35 0-5 0-5"
  expect minutes("{three_periods}; 42 same") == "20-35 20-35 0-15 0-15"
}

test "a substitution just after the kickoff says nothing about the break" {
  expect two_periods("30:01 sub off 3 on 1") == "39 20-40 0 0-20"
}

test "a new lineup at a break needs no substitutions to explain it, even if some are noted" {
  expect two_periods("30 lineup 3 4; 30 sub off 3 on 1") == "40 20 0 20"
  expect two_periods("25 sub off 1 on 3; 30 lineup 3 4") == "20 20 20 20"
}

test "a resume needs a gap" { expect refusal("5 resume") == "there's no 'gap' before this" }
