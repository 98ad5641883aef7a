// An account of a match says who was on the field in each of its spans. This module defines which
// accounts are allowed, and how many mistakes each would mean that the notes have.

pub const seconds_per_day = 24 * 60 * 60

// A reading of the match's stopwatch, or the time between two readings.
pub type Seconds = Int where 0 <= it <= seconds_per_day

// What the notes say about one child during a span. Only `absent` can't be a mistake.
pub type Mark = unseen | on_field | on_bench | absent

// A part of a match with one lineup: either the play between two notes, or the instant of a note.
pub data Span {
  note: Size = 0,  // the position of the note that it's for, or that it follows
  start: Seconds = 0,
  seconds: Seconds,
  team_size: Size,
  // How many children can come on as the span begins without that being a missed substitution.
  free_entries: Size,
  marks: List<Mark>,  // one for each child on the roster
}

// Whether each child on the roster is on the field.
pub type Lineup = List<Bool>

pub fn is_allowed_lineup(span: Span, lineup: [Bool]) -> Bool {
  lineup.size == span.marks.size
    and lineup.count(is_on => is_on) == span.team_size
    and every child in 0..lineup.size { not (lineup[child] and span.marks[child] == :absent) }
}

pub fn is_allowed(spans: [Span], account: [Lineup]) -> Bool {
  account.size == spans.size
    and every at in 0..spans.size { is_allowed_lineup(spans[at], account[at]) }
}

pub table is_mistyped(mark: Mark, is_on: Bool) -> Bool {
  :on_field | false => true
  :on_bench | true  => true
  _         | _     => false
}

// Counts the mistyped shirt numbers and the missed substitutions.
pub fn count_mistakes(spans: [Span], account: [Lineup]) -> Int {
  var mistakes = 0
  for at, span in spans {
    var entries = 0
    for child, mark in span.marks {
      is_on = account[at][child]
      if is_mistyped(mark, is_on) { mistakes += 1 }
      if is_on and not (at > 0 and account[at - 1][child]) { entries += 1 }
    }

    mistakes += max(entries - span.free_entries, 0)
  }

  mistakes
}

pub fn seconds_played(spans: [Span], account: [Lineup], child: Size) -> Int {
  var total = 0
  for at, span in spans {
    if account[at][child] { total += span.seconds }
  }

  total
}
