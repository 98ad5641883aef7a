// Looks ahead through a break, to see how its notes are to be read.
//
// A break's substitutions and lineups include those at the time of its kickoff, even if they're
// written after the `start`.
import ./matches { Match }

// A note is given by its position in the match.
pub data Break {
  // Whether the volunteer followed the lineup from the whistle. Otherwise the coach may have
  // changed anything.
  is_followed: Bool = false,
  // The substitution that it's followed as far as, if a lineup then says what else changed.
  lost_after: Size? = none,
  last_change: Size = 0,  // the last substitution or `players` note, or else the whistle
}

// The break that begins with the `end` at this position. None follows the last whistle.
pub fn after(game: Match, whistle: Size) -> Break {
  kickoff = game.notes[whistle..].first_where(note => note.event is :start) else return Break {}
  last_whistle = game.last_whistle()
  var last_change = whistle, last_followed: Size? = none, has_lineup = false, has_started = false
  for at in whistle..game.notes.size {
    note = game.notes[at]
    if note.time > kickoff.time { break }
    match note.event {
      :start => has_started = true
      :lineup(_) => has_lineup = true
      :players(_) if not has_started => last_change = at
      :sub(_, _) if at < last_whistle => {
        last_change = at
        if not has_lineup { last_followed = at }
      }
      else => {}
    }
  }

  from = game.notes[whistle].time
  has_same = game.notes.any(note => note.event is :same and from <= note.time <= kickoff.time)
  Break {
    is_followed: has_same or last_followed is not none,
    lost_after: if has_lineup and not has_same { last_followed } else { none },
    last_change,
  }
}
