// Works out the order in which a match's notes are read.
//
// That's the order of time, except in a break. The order of a break's notes says little, since
// they're all about one change of lineup. So those that tell how the change came out are put off
// until after those that make it, and a break is read like this:
// 1. At the whistle, the lineup is either kept or lost.
// 2. The notes come in order, up to the last substitution or `players` note. If the lineup was only
//    followed as far as a substitution, it's lost just after that one.
// 3. The `lineup` and `bench` notes that were put off come next, and then the `leaves` notes.
// 4. The rest come in order.
//
// A break's substitutions and lineups include those at the time of its kickoff, even if they're
// written after the `start`.
import ./accounts { Seconds }
import ./matches { Match }

pub type Action =
  | read_note
  | read_for_kickoff  // a break's `lineup`, `bench` or `leaves` note, which may have been put off
  | keep_lineup       // the volunteer follows the lineup into the break
  | lose_lineup       // from here, the coach may have changed anything

// One thing to do for the note at position `note`. The `time` and `is_in_play` are those of when
// it's done, which may be later than the note was written.
pub data Step { action: Action, note: Size, time: Seconds, is_in_play: Bool }

// A note is given by its position in the match.
data Break {
  is_followed: Bool = false,  // whether the volunteer followed the lineup from the whistle
  // The substitution that it's followed as far as, if a lineup then says what else changed.
  lost_after: Size? = none,
  last_change: Size = 0,  // the last substitution or `players` note, or else the whistle
}

// The break that begins with the `end` at this position. None follows the last whistle.
fn break_after(game: Match, whistle: Size) -> Break {
  kickoff = game.notes[whistle..].first_where(note => note.event is :start) else return Break {}
  last_whistle = game.last_whistle()
  var last_change = whistle, last_followed: Size? = none, has_lineup = false, has_started = false
  for at in whistle..game.notes.size {
    note = game.notes[at]
    if note.time > kickoff.time { break }
    match note.event {
      :start => has_started = true
      :lineup(_) => has_lineup = true
      :players(_) if not has_started => last_change = at
      :sub(_, _) if at < last_whistle => {
        last_change = at
        if not has_lineup { last_followed = at }
      }
      else => {}
    }
  }

  from = game.notes[whistle].time
  has_same = game.notes.any(note => note.event is :same and from <= note.time <= kickoff.time)
  Break {
    is_followed: has_same or last_followed is not none,
    lost_after: if has_lineup and not has_same { last_followed } else { none },
    last_change,
  }
}

// For each note, the steps to take when the match gets to it.
pub fn reading_order(game: Match) -> List<List<Step>> {
  var order = List<List<Step>>(), latest = Break {}, is_in_play = false
  var sightings = List<Size>(), leavings = List<Size>()  // These have been put off.
  for at, note in game.notes {
    if note.event is :start | :end { is_in_play = note.event is :start }
    is_in_break = not is_in_play and game.is_at_break(note.time)
    here = Step { action: :read_note, note: at, time: note.time, is_in_play }
    var steps = List<Step>()
    match note.event {
      :lineup(_) | :bench(_) if is_in_break => sightings.push(at)
      :leaves(_) if is_in_break => leavings.push(at)
      :end => {
        steps.push(here)
        latest = break_after(game, at)
        steps.push(Step {
          ..here,
          action: if latest.is_followed { :keep_lineup } else { :lose_lineup },
        })
      }
      else => steps.push(here)
    }

    if latest.lost_after == at { steps.push(Step { ..here, action: :lose_lineup }) }
    if at >= latest.last_change {
      for put_off in replace(edit sightings, []) + replace(edit leavings, []) {
        steps.push(Step { ..here, action: :read_for_kickoff, note: put_off })
      }
    }

    order.push(steps)
  }

  order
}
