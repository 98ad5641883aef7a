// Keeps track of which children are there, and which of them the team can be picked from.
import ./breaks { Step }
import ./matches { Match }

data Leaving { note: Size, child: Size }

pub type Attendance {
  pub readonly game: read Match,
  pub readonly is_there: List<Bool>,
  lingering: List<Leaving> = [],  // the children who have left, in notes that are yet to be read
}
  claim @is_there.size == @game.roster.size
  claim every child in 0..@is_there.size {
    not (@is_there[child] and @game.roster[child].is_absent)
  }
  claim every method { identical(@game, old @game) }

pub fn Attendance.new(game: Match) -> Attendance {
  claim identical(result.game, game)
  claim every child in 0..game.roster.size {
    result.is_there[child] == game.is_there_after(child, 0)
  }

  Attendance {
    game,
    is_there: List.filled_by(game.roster.size, child => game.is_there_at_first(child)),
  }
}

// Follows the note at position `at`, if it's of a child's coming or going.
pub fn Attendance.follow(edit self, at: Size) {
  claim if succeeds {
    note = @game.notes[at]
    every child in 0..@is_there.size {
      @is_there[child]
        == if @game.moves(note, child) { note.event is :arrives(_) } else { (old @is_there)[child] }
    }
  }

  note = @game.notes[at]
  :arrives(name) | :leaves(name) = note.event else return
  is_there = note.event is :arrives(_)
  child = matches.child_named(@game.roster, name, note.line)
  if @game.roster[child].is_absent { fail note.line.invalid("{name} is absent from this match") }

  // Sorting has turned such a pair around, so it would read as being there for that instant only.
  is_straight_back = is_there and @game.comings_and_goings(child).any(other => {
    other.event is :leaves(_) and other.time == note.time and other.line.number < note.line.number
  })

  if is_straight_back {
    fail note.line.invalid("{name} left at this very time, so add the seconds or drop both notes")
  }

  if @is_there[child] == is_there {
    fail note.line.invalid("{name} has already {if is_there { "arrived" } else { "left" }}")
  }

  @is_there[child] = is_there
  if not is_there { @lingering.push(Leaving { note: at, child }) }
}

// The `leaves` note at position `at` has had its turn to be read, so it keeps nobody on hand.
pub fn Attendance.let_go(edit self, at: Size) { @lingering.retain(leaving => leaving.note != at) }

// Whether the child arrives in a later note, but before there's any more play.
fn Attendance.is_expected(self, step: Step, child: Size) -> Bool {
  until = @game.next_play(step.time)
  for note in @game.notes[step.note + 1..] {
    if note.time > until { break }
    if note.event is :arrives(name) and matches.find_child(@game.roster, name) == child {
      return not @game.roster[child].is_absent
    }
  }

  false
}

// The last of the unread notes in which the child has left.
fn Attendance.unread_leaving(self, child: Size) -> Size? {
  if @game.roster[child].is_absent { return none }
  @lingering.last_where(leaving => leaving.child == child)?.note
}

// Whether a child can be on the field at a step. Children who arrive with no play between them
// arrive together. In a break the team is picked from all who'll be there by the kickoff, and those
// who leave stay on hand until it's been picked.
pub fn Attendance.is_on_hand(self, step: Step, child: Size) -> Bool {
  claim not (result and @game.roster[child].is_absent)

  looks_ahead = not step.is_in_play or @game.notes[step.note].event is :arrives(_)
  @is_there[child]
    or (looks_ahead and @is_expected(step, child))
    or @unread_leaving(child) is not none
}

// A child who has gone and is still on hand can be replaced or benched, but not seen on the field.
pub fn Attendance.can_name(self, step: Step, child: Size) -> Bool {
  has_gone = @unread_leaving(child) is some(leaving)
    and leaving < step.note
    and not (@is_there[child] or @is_expected(step, child))
  @is_on_hand(step, child)
    and (not has_gone or @game.notes[step.note].event is :sub(_, _) | :bench(_))
}

pub fn Attendance.on_hand(self, step: Step) -> List<Bool> {
  List.filled_by(@is_there.size, child => @is_on_hand(step, child))
}

// The children who'll be there when play goes on.
pub fn Attendance.staying(self, step: Step) -> List<Bool> {
  List.filled_by(
    @is_there.size,
    child => @is_on_hand(step, child) and not @game.leaves_around(child, step.time),
  )
}
