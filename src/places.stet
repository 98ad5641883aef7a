// Works out how many places the team has at each note.
//
// A `players` note gives the number. But a place that a substitution fills is added at that
// substitution, so that nobody else takes it first, and nobody has to come off.
import ./matches { Match }
import ./notes { Note }

fn are_together(game: Match, one: Note, other: Note) -> Bool {
  one.time == other.time
    or (game.is_at_break(one.time)
      and game.is_at_break(other.time)
      and game.next_play(one.time) == game.next_play(other.time))
}

// The first `players` note with enough places left for the substitution at position `sub` to fill.
// They can't have been taken away again in between.
fn source_of(game: Match, places: [Size], sub: Size, count: Size) -> Size? {
  for at in 1..places.size {
    if game.notes[at].event is :players(_)
        and places[at] - places[at - 1] >= count
        and are_together(game, game.notes[at], game.notes[sub])
        and places[min(at, sub)..=max(at, sub)].is_sorted() {
      return at
    }
  }

  none
}

// Returns a number for each note, which holds from just after it.
pub fn after_each_note(game: Match) -> List<Size> {
  claim every count in result { count <= game.allowed_size }

  var places = List<Size>(), written = game.allowed_size
  for note in game.notes {
    // The timeline refuses a larger number when it gets there.
    if note.event is :players(count) and count <= game.allowed_size { written = count }
    places.push(written)
  }

  for sub, note in game.notes[..game.last_whistle()] {
    :sub([], on) = note.event else continue
    source = source_of(game, places, sub, on.size) else continue
    for at in source..sub { places[at] -= on.size }
    for at in sub..source { places[at] += on.size }
  }

  places
}
