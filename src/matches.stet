// A match as it was written down: the league's rules, the roster and the notes in order of time.
import time
import unicode
import ./accounts { Seconds, seconds_per_day }
import ./notes { Event, Line, Note }

pub type Percent = Int where 0 <= it <= 100

// `is_absent` means for the whole match.
pub data Child { shirt: Text, name: Text, is_absent: Bool = false, line: Line }

pub spec fn have_different_names(roster: [Child]) -> Bool {
  every one, child in roster {
    every other, teammate in roster {
      one == other or unicode.name_key(child.name) != unicode.name_key(teammate.name)
    }
  }
}

pub data Period { start: Seconds, end: Seconds }

pub spec fn Period.covers(self, second: Int) -> Bool { @start <= second < @end }

// The child was on the field, or on the bench, for all of the play between these times.
pub data Confirmation { line: Line, child: Size, is_on: Bool, from: Seconds, to: Seconds }

pub fn Confirmation.covers(self, second: Int) -> Bool { @from <= second < @to }

// How many more `start` than `end` whistles have gone by a time.
pub spec fn periods_under_way(written: [Note], second: Int) -> Int {
  written.count(note => note.event is :start and note.time <= second)
    - written.count(note => note.event is :end and note.time <= second)
}

pub spec fn is_in_time_order(written: [Note]) -> Bool {
  every later in 0..written.size {
    every earlier in 0..later { written[earlier].time <= written[later].time }
  }
}

pub spec fn has_note_at(written: [Note], time: Int) -> Bool {
  any note in written { note.time == time }
}

// The periods run from one note to another, and cover just the time that the whistles say.
pub spec fn are_periods_of(periods: [Period], written: [Note]) -> Bool {
  every period in periods {
    has_note_at(written, period.start) and has_note_at(written, period.end)
  }
    and every second: Seconds {
      periods.count(period => period.covers(second)) == periods_under_way(written, second)
    }
}

pub type Match {
  pub readonly heading: Line,
  pub readonly team: Text,
  pub readonly date: time.Date,
  pub readonly title: Text,  // whatever follows the date, such as "v Herons"
  pub readonly allowed_size: Size,
  pub readonly promise: Percent,
  pub readonly roster: List<Child>,
  pub readonly notes: List<Note>,
  pub readonly periods: List<Period>,
  pub readonly confirmations: List<Confirmation>,  // in the order written
}
  claim have_different_names(@roster)
  claim is_in_time_order(@notes)
  claim are_periods_of(@periods, @notes)
  claim every given in @confirmations {
    has_note_at(@notes, given.from) and has_note_at(@notes, given.to)
  }

// The notes can be in any order.
pub fn Match.new(
  take heading: Line,
  take team: Text,
  date: time.Date,
  take title: Text,
  allowed_size: Size,
  promise: Percent,
  take roster: List<Child>,
  written: [Note],
) -> Match {
  proved require have_different_names(roster)
  claim if succeeds {
    is_permutation(result.notes, written + turning_points(written))
  }

  ordered = in_time_order(written + turning_points(written))
  periods = periods_of(ordered)
  if periods.is_empty() {
    fail heading.invalid("this match needs 'start' and 'end' whistles")
  }

  confirmations = confirmations_in(written, roster, periods)
  Match {
    heading,
    team,
    date,
    title,
    allowed_size,
    promise,
    roster,
    notes: ordered,
    periods,
    confirmations,
  }
}

// A confirmation begins again at each kickoff that it crosses, and has a note where it ends.
fn turning_points(written: [Note]) -> List<Note> {
  claim every point in result { point.event is :confirmation(_, _, _) | :confirmation_ends }

  claim every note in written {
    if note.event is :confirmation(_, _, until) { has_note_at(result, until) }
  }

  var points = List<Note>()
  for note in written {
    :confirmation(_, _, until) = note.event else continue
    points.push(Note { ..note, time: until, event: :confirmation_ends })
    for other in written {
      if other.event is :start and note.time < other.time < until {
        points.push(Note { ..note, time: other.time })
      }
    }
  }

  points
}

fn confirmations_in(written: [Note], roster: [Child], periods: [Period]) -> List<Confirmation> {
  claim if succeeds {
    every given in result {
      any note in written {
        note.time == given.from and note.event is :confirmation(_, _, to) and to == given.to
      }
    }
  }

  var found = List<Confirmation>()
  for note in written {
    :confirmation(name, is_on, to) = note.event else continue
    child = child_named(roster, name, note.line)
    if not periods.any(period => max(note.time, period.start) < min(to, period.end)) {
      fail note.line.invalid("this covers no play")
    }

    found.push(Confirmation { line: note.line, child, is_on, from: note.time, to })
  }

  found
}

// Whether the second that begins at this time is play, going by the whistles alone.
pub spec fn Match.is_play(self, second: Int) -> Bool { periods_under_way(@notes, second) > 0 }

// Whether a confirmation puts the child there for the second that begins at this time.
pub spec fn Match.confirms(self, child: Int, is_on: Bool, second: Int) -> Bool {
  any given in @confirmations {
    given.child == child and given.is_on == is_on and given.covers(second)
  }
}

pub fn Match.label(self) -> Text {
  if @title.is_empty() { "{@date}" } else { "{@date} {@title}" }
}

// Two matches with the same key are the same match.
pub fn Match.key(self) -> (Text, Text) { (unicode.name_key(@team), unicode.name_key(@label())) }

pub fn find_child(roster: [Child], name: Str) -> Size? {
  key = unicode.name_key(name)
  roster.find_where(child => unicode.name_key(child.name) == key)
}

pub fn child_named(roster: [Child], name: Str, line: Line) -> Size {
  find_child(roster, name) else fail line.invalid("nobody on the roster is called '{name}'")
}

// Notes with the same time stay as they were written, except that a child is there for all of the
// notes at the time when they arrive or leave, and a confirmation begins after them all.
table tie_rank(event: Event) -> Int {
  :arrives(_)            => 0
  :leaves(_)             => 2
  :confirmation(_, _, _) => 3
  else                   => 1
}

fn in_time_order(written: [Note]) -> List<Note> {
  claim is_in_time_order(result) and is_permutation(result, written)

  written.sorted_by(note => (note.time, tie_rank(note.event), note.line.number))
}

// Pairs up the whistles among notes that are in order of time.
fn periods_of(ordered: [Note]) -> List<Period> {
  proved require is_in_time_order(ordered)
  claim if succeeds { are_periods_of(result, ordered) }

  var periods = List<Period>(), kickoff: Note? = none
  for at, note in ordered {
    invariant if kickoff is some(started) {
      any earlier in 0..at { ordered[earlier].time == started.time }
    }

    invariant every second: Seconds {
      periods.count(period => period.covers(second))
          + Int(kickoff is some(started) and started.time <= second)
        == periods_under_way(ordered[..at], second)
    }

    if note.event is :start {
      if kickoff is some(earlier) {
        fail note.line.invalid(
          "the period from line {earlier.line.number} hasn't ended by this time"
            + " (the stopwatch can't go back between periods)"
        )
      }

      kickoff = note
    } else if note.event is :end {
      started = kickoff.take() else fail note.line.invalid("no period is under way at this time")
      periods.push(Period { start: started.time, end: note.time })
    }
  }

  if kickoff is some(unended) { fail unended.line.invalid("this period has no 'end'") }
  periods
}

// The child who wears a shirt in this match, or else the absent child who usually does.
pub fn Match.wearer(self, shirt: Str) -> Size? {
  @roster.find_where(child => child.shirt == shirt and not child.is_absent)
    else @roster.find_where(child => child.shirt == shirt)
}

// Whether a time is in a break between two periods, or at either of its whistles.
pub fn Match.is_at_break(self, time: Seconds) -> Bool {
  any at in 1..@periods.size { @periods[at - 1].end <= time <= @periods[at].start }
}

// The position of the `end` that finishes the match.
pub fn Match.last_whistle(self) -> Size {
  @notes.find_last_where(note => note.event is :end) else panic("a match has a period")
}

// When play next goes on: at this very time, at the next kickoff, or after the match not at all.
pub fn Match.next_play(self, time: Seconds) -> Seconds {
  max(time, @periods.first_where(period => time < period.end)?.start else seconds_per_day)
}

// Whether the note says that this child arrives or leaves.
pub spec fn Match.moves(self, note: Note, child: Int) -> Bool {
  note.event is :arrives(name) | :leaves(name) and find_child(@roster, name) == child
}

// Whether a child is there once the first `count` notes have happened. One who's yet to be
// mentioned is there, unless their first mention is to arrive.
pub spec fn Match.is_there_after(self, child: Int, count: Int) -> Bool {
  if not (0 <= child < @roster.size and 0 <= count <= @notes.size) { return false }
  if @roster[child].is_absent { return false }
  if count == 0 {
    first = @notes.find_where(note => @moves(note, child)) else return true
    return @notes[first].event is :leaves(_)
  }

  note = @notes[count - 1]
  if @moves(note, child) { note.event is :arrives(_) } else { @is_there_after(child, count - 1) }
}

// Whether a child is there during the second that begins at this time.
pub spec fn Match.is_there(self, child: Int, second: Int) -> Bool {
  @is_there_after(child, @notes.count(note => note.time <= second))
}

// How many seconds of play a child is there for, before the stopwatch reads `until`.
pub spec fn Match.seconds_there(self, child: Int, until: Int) -> Int {
  if until <= 0 { return 0 }
  second = until - 1
  @seconds_there(child, second) + Int(@is_play(second) and @is_there(child, second))
}

// The child's `arrives` and `leaves` notes.
pub fn Match.comings_and_goings(self, child: Size) -> List<Note> {
  @notes.filter(note => {
    note.event is :arrives(name) | :leaves(name) and find_child(@roster, name) == child
  })
}

pub fn Match.is_there_at_first(self, child: Size) -> Bool {
  claim result == @is_there_after(child, 0)

  is_late = @comings_and_goings(child).first() is some(note) and note.event is :arrives(_)
  not (@roster[child].is_absent or is_late)
}

// Those of the child's comings and goings that have no play between them and this time.
fn Match.moves_around(self, child: Size, time: Seconds) -> List<Note> {
  @comings_and_goings(child).filter(note => @next_play(note.time) == @next_play(time))
}

pub fn Match.arrives_around(self, child: Size, time: Seconds) -> Bool {
  @moves_around(child, time).first() is some(note) and note.event is :arrives(_)
}

pub fn Match.leaves_around(self, child: Size, time: Seconds) -> Bool {
  @moves_around(child, time).last() is some(note) and note.event is :leaves(_)
}
