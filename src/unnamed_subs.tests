import ./drawn
import ./referee
import ./sketch { review_of, small_file, small_match }

// The lines that there's no room for. The first note in `body` is line 11, or one line later for
// each child who's absent.
fn no_room(body: Str, absent: Str = "") -> List<Int> {
  game = small_match("0 start; 0 lineup 1 2; {body}; 20 end", absent)
  without_room(timeline.build(game)).map(sub => game.notes[sub.note].line.number)
}

test "a substitution has to have room for all the children that it counts" {
  expect no_room("5 sub off ? on ?; 9 lineup 1 3").is_empty()
  expect no_room("5 sub on ?; 9 lineup 1 2") == [11]
  expect no_room("5 sub off 1 ? on 3 ?; 9 goal 4").is_empty()
  expect no_room("5 sub off 1 ? on 3 ?; 9 goal 2") == [11]
  expect no_room("5 sub off ? on ?", absent: "Cy Di") == [13]
}

test "a substitution may only say that the team grew or shrank" {
  expect no_room("5 players 1; 5 sub off ?; 6 goal 1; 6 bench 2").is_empty()
  expect no_room("5 sub off ?; 5 leaves Ava", absent: "Cy Di").is_empty()
}

test "only the periods that the lineup is followed through become a gap" {
  first = "0 start; 0 lineup 1 2; 5 sub off ? on ?; 9 lineup 1 2; 10 end"
  for (in_break, greatest) in [("lineup 1 2", 10 * 60), ("same", 20 * 60)] {
    reviewed = review_of(small_file("{first}; 12 {in_break}; 15 start; 25 end"))
    expect reviewed.standings[2].time.greatest == greatest
  }
}

test "confirmations can leave a substitution no room" {
  expect no_room("5 sub off ? on ?; 0 to 9 played Ava").is_empty()
  expect no_room("5 sub off ? on ?; 0 to 9 played Ava; 0 to 9 played Bo") == [11]
  expect no_room("5 sub off ? on ?; 0 to 9 sat Cy; 0 to 9 sat Di") == [11]
}

test "a change of one unnamed child is allowed for, and shown if it doesn't fit" (seed: u64) {
  sheet = drawn.sheet(seed, each(drawn.Kind.all))
  reviewed = review_of(sheet.text())
  for sub in referee.unnamed_subs(sheet).filter(sub => sub.count == 1) {
    way = referee.best_way_with(sheet, sub)
    does_fit = way?.mistakes == referee.fewest_mistakes(sheet)
    expect does_fit != reviewed.contradictions.any(shown => {
      shown.line.number == sub.entry.line and shown.reason.contains("no room")
    })

    some(best) = way else continue
    for child, standing in reviewed.standings {
      expect standing.time.least <= best.least[child]
      expect best.greatest[child] <= standing.time.greatest
    }
  }
}
