// Works out how many places the team has at each note.
//
// A `players` note gives the number. But a place that a substitution fills is added at that
// substitution, so that nobody else takes it first, and nobody has to come off.
import ./matches { Match }
import ./notes { Line, Note }

// A note is given by its position in the match.
pub type Places {
  pub readonly allowed: Size,
  count: Size,               // how many the team is fielding, if it has enough children
  count_after: List<Size>,   // the same, just after each note
  filling_subs: List<Size>,  // the substitutions that fill new places
}
  claim @count <= @allowed
  claim every count in @count_after { count <= @allowed }
  claim every method { @allowed == old @allowed }

fn are_together(game: Match, one: Note, other: Note) -> Bool {
  one.time == other.time
    or (game.is_at_break(one.time)
      and game.is_at_break(other.time)
      and game.next_play(one.time) == game.next_play(other.time))
}

// The first `players` note with enough places left for the substitution at position `sub` to fill.
// They can't have been taken away again in between.
fn source_of(game: Match, places: [Size], sub: Size, count: Size) -> Size? {
  for at in 1..places.size {
    if game.notes[at].event is :players(_)
        and places[at] - places[at - 1] >= count
        and are_together(game, game.notes[at], game.notes[sub])
        and places[min(at, sub)..=max(at, sub)].is_sorted() {
      return at
    }
  }

  none
}

pub fn Places.new(game: Match) -> Places {
  claim result.allowed == game.allowed_size

  var count_after = List<Size>(), written = game.allowed_size
  for note in game.notes {
    // `set` refuses a larger number, so that a file's first fault is the one that's reported.
    if note.event is :players(count) and count <= game.allowed_size { written = count }
    count_after.push(written)
  }

  var filling_subs = List<Size>()
  for sub, note in game.notes[..game.last_whistle()] {
    :sub([], on) = note.event else continue
    source = source_of(game, count_after, sub, on.size) else continue
    for at in source..sub { count_after[at] -= on.size }
    for at in sub..source { count_after[at] += on.size }
    filling_subs.push(sub)
  }

  Places { allowed: game.allowed_size, count: game.allowed_size, count_after, filling_subs }
}

// Follows the `players` note at position `at`, which gives this `count`.
pub fn Places.set(edit self, at: Size, line: Line, count: Size) {
  if count > @allowed { fail line.invalid("only {@allowed} players are allowed") }
  @count = @count_after[at]
}

// Adds the new places that a substitution fills, and returns whether it fills any.
pub fn Places.fill(edit self, sub: Size) -> Bool {
  @count = @count_after[sub]
  @filling_subs.has(sub)
}

// The team fills all of its places, or else plays everyone who can.
pub fn Places.team_size(self, can_play: [Bool]) -> Size {
  claim result <= @allowed

  min(@count, can_play.count(can => can))
}
