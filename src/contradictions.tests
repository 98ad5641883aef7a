import ./drawn
import ./referee
import ./sheets { names }
import ./sketch { review_of, small_match }

// The first note in `body` is line 10, or one line later for each child who's absent.
pub fn found(body: Str, absent: Str = "") -> List<Text> {
  game = small_match("0 start; {body}; 20 end", absent)
  as_written = timeline.build(game)
  spans = as_written.spans
  list(game, spans, clashes.find(game, spans), as_written.flawed).map(each_one => {
    "{each_one.line.number}: {each_one.reason} {each_one.earlier.map(line => line.number)}"
  })
}

test "notes that agree have no contradictions, however little they say" {
  expect found("0 lineup 1 2; 3 sub off 1; 5 goal 3; 6 gap; 7 resume; 8 goal 1").is_empty()
  expect found("5 goal ?").is_empty()
}

test "a missed substitution is shown once, beside the note that it disagrees with" {
  expect found("0 lineup 1 2; 2 save 2; 5 goal 3; 6 goal 3")
    == ["12: This needs #3 Cy on the field, but the earlier notes point to the bench. [10]"]
  expect found("0 lineup 1 2; 2 sub off 1 on 3; 5 sub off 1 on 4")
    == ["12: This needs #1 Ava on the field, but the earlier notes point to the bench. [11]"]
  expect found("0 lineup 1 2; 2 sub off 1 on 2")
    == ["11: This needs #2 Bo on the bench, but the earlier notes point to the field. [10]"]
}

test "a later mistake is shown too" {
  expect found("0 lineup 1 2; 5 goal 3; 6 goal 3; 9 goal 4").map(text => text.first_bytes(3))
    == ["11:", "13:"]
}

test "sightings can overfill the team between them" {
  expect found("1 goal 1; 2 goal 2; 3 goal 3")
    == ["12: This needs #3 Cy on the field, but the earlier notes point to the bench. [10, 11]"]
  expect found("1 goal 1; 2 seen 2 3")
    == ["11: These children can't all be where this note puts them. [10]"]
}

test "attendance can contradict the lineup" {
  expect found("0 lineup 1 2; 5 leaves Ava")
    == ["11: #1 Ava leaves from the field, but no substitution is noted. [10]"]
  expect found("5 bench 1", absent: "Cy Di")
    == ["12: #1 Ava can't be on the bench when there are no spare players. []"]
}

test "a confirmation can be a clash where it begins" {
  expect found("5 to 20 played Cy; 0 lineup 1 2")
    == ["10: This needs #3 Cy on the field, but the earlier notes point to the bench. [11]"]
  expect found("0 to 5 played Ava; 5 to 9 sat Ava; 6 to 9 sat Ava")
    == ["11: This needs #1 Ava on the bench, but the earlier notes point to the field. [10]"]
  expect found("5 arrives Cy; 5 to 9 played Cy")
    == ["11: This needs #3 Cy on the field, but the earlier notes point to the bench. [10]"]
}

test "a confirmation that crosses a break can clash in each period, and is quoted once" {
  needs_cy = "This needs #3 Cy on the field, but the earlier notes point to the bench."
  expect found("0 lineup 1 2; 10 end; 12 lineup 1 2; 15 start; 5 to 20 played Cy")
    == ["14: {needs_cy} [10]", "14: {needs_cy} [12]"]
  expect found("0 to 20 sat Cy; 10 end; 12 same; 15 start; 16 goal 3") == ["14: {needs_cy} [10]"]
}

test "a note can be wrong by itself" {
  expect found("1 goal 44; 2 goal 4; 3 lineup 1 1; 4 lineup 1 2 ?; 21 goal 1", absent: "Di") == [
    "11: Nobody wears #44, so this could have been anyone. []",
    "12: #4 Di wasn't there, so this could have been anyone. []",
    "13: #1 Ava is named twice. []",
    "14: This puts 3 on the field, in a team of 2. []",
    "15: This isn't during play, so it's left out. []",
  ]
}

// The child that a clash says is in the wrong place, if it names one.
pub fn misplaced_in(clash: Contradiction) -> Int? {
  if clash.reason.contains("leaves from the field") { return none }
  names.find_where(name => clash.reason.contains(name))
}

test "every contradiction that a plain model finds is shown, and no other" (seed: u64) {
  set_time_limit(120s)
  sheet = drawn.sheet(seed, each(drawn.Kind.all))
  shown = review_of(sheet.text()).contradictions
  for at, objection in referee.objections(sheet) {
    here = shown.filter(each_one => each_one.line.number == sheet.entries[at].line)
    for flaw in objection.flaws {
      expect here.count(each_one => each_one.reason.contains(flaw)) == 1
    }

    clashes =
      here.filter(each_one => not objection.flaws.any(flaw => each_one.reason.contains(flaw)))
    expect objection.is_clash == not clashes.is_empty()
    expect clashes.filter_map(misplaced_in).sorted() == objection.misplaced
  }
}
