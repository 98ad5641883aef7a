// Reviews notes of every kind, in any order and whether or not they make sense.
import ../match_report
import ../questions
import ../review
import ../sketch

table Scribble | text: Str {
  full_lineup  | "lineup 1 2"
  long_lineup  | "lineup 2 3 4"
  goal         | "goal 3"
  bench        | "bench 1 4"
  sub          | "sub off 1 on 3"
  double_sub   | "sub off 2 3 on 1 4"
  half_sub     | "sub off 4"
  ava_leaves   | "leaves Ava"
  ava_arrives  | "arrives Ava"
  bo_leaves    | "leaves Bo"
  cy_arrives   | "arrives Cy"
  di_leaves    | "leaves Di"
  short_team   | "players 1"
  full_team    | "players 2"
  gap          | "gap"
  resume       | "resume"
  same         | "same"
}

type Minute = Int where 0 <= it <= 9
type Scribbles = List<(Minute, Scribble)> where it.size <= 12

test "any notes are either refused or reported, with the breaks left out" (scribbles: Scribbles) {
  body = scribbles.map(((minute, scribble)) => "{minute} {scribble.text}").join("; ")
  game = sketch.small_match("1 start; 4 end; 6 start; 8 end; {body}")
  reviewed = review.of("a.txt", game) catch _ { return }
  expect match_report.render(reviewed, :seconds).contains("Contradictions")
    or reviewed.mistakes == 0
  expect reviewed.stretches.sum(stretch => stretch.end - stretch.start) == 5 * 60
  expect reviewed.standings.all(standing => standing.time.greatest <= standing.available <= 5 * 60)
}

table Answer | text: Str {
  ava_played | "played Ava"
  ava_sat    | "sat Ava"
  cy_played  | "played Cy"
  di_sat     | "sat Di"
}

type Answers = List<(Minute, Minute, Answer)> where 1 <= it.size <= 3

test "any confirmations are either refused or obeyed, and never asked about" (
  scribbles: Scribbles,
  answers: Answers,
) {
  // One period takes no time, and so does the break after it.
  whistles = "1 start; 3 end; 4 start; 4 end; 4 start; 6 end; 7 start; 9 end"
  lines = scribbles.map(((minute, scribble)) => "{minute} {scribble.text}") + answers.map(
    ((one, other, answer)) => "{min(one, other)} to {max(one, other) + 1} {answer.text}"
  )
  reviewed = review.of("a.txt", sketch.small_match("{whistles}; {lines.join("; ")}")) catch _ {
    return
  }

  expect match_report.render(reviewed, :seconds).contains("Contradictions")
    or reviewed.mistakes == 0
  asked = questions.of(reviewed)
  for given in reviewed.game.confirmations {
    covered = reviewed.game.periods.sum(
      period => max(min(Int(period.end), given.to) - max(period.start, given.from), 0)
    )
    standing = reviewed.standings[given.child]
    most = if standing.verdict is :doubtful(up_to) { up_to } else { standing.time.greatest }
    expect if given.is_on {
      standing.time.least >= covered
    } else {
      most <= standing.available - covered
    }

    for question in asked.filter(question => question.child == given.child) {
      expect question.open.all(open => open.end <= given.from or given.to <= open.start)
    }
  }
}
