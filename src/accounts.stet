// An account of a match says who was on the field in each of its spans. This module defines which
// accounts are allowed, and how many mistakes each would mean that the notes have.

pub const seconds_per_day = 24 * 60 * 60

// A reading of the match's stopwatch, or the time between two readings.
pub type Seconds = Int where 0 <= it <= seconds_per_day

// What the notes say about one child during a span. Only `absent` can't be a mistake.
pub type Mark = unseen | on_field | on_bench | absent

// Where the confirmation on one line puts a child. Unlike a sighting, it can't be a mistake.
pub data Confirmed { line_number: Int, child: Size, is_on: Bool }

// A part of a match with one lineup: either the play between two notes, or the instant of a note.
pub data Span {
  note: Size = 0,  // the position of the note that it's for, or that it follows
  start: Seconds = 0,
  seconds: Seconds,
  team_size: Size,
  // How many children can come on as the span begins without that being a missed substitution.
  free_entries: Size,
  marks: List<Mark>,  // one for each child on the roster
  // It's in a gap, before the first kickoff, after the last whistle or in a break where the lineup
  // is no longer followed.
  is_lineup_unknown: Bool = false,
  spell: Int = 0,  // numbers the runs of periods that one lineup is followed through
  confirmed: List<Confirmed> = [],
}

pub fn Span.confirms(self, child: Int, is_on: Bool) -> Bool {
  @confirmed.any(place => place.child == child and place.is_on == is_on)
}

pub spec fn Span.covers(self, second: Int) -> Bool { @start <= second < @start + @seconds }

// Whether each child on the roster is on the field.
pub type Lineup = List<Bool>

pub fn is_allowed_lineup(span: Span, lineup: [Bool]) -> Bool {
  lineup.size == span.marks.size
    and lineup.count(is_on => is_on) == span.team_size
    and every child in 0..lineup.size { not (lineup[child] and span.marks[child] == :absent) }
    and every child in 0..lineup.size { not span.confirms(child, not lineup[child]) }
}

pub fn is_allowed(spans: [Span], account: [Lineup]) -> Bool {
  account.size == spans.size
    and every at in 0..spans.size { is_allowed_lineup(spans[at], account[at]) }
}

pub table is_mistyped(mark: Mark, is_on: Bool) -> Bool {
  :on_field | false => true
  :on_bench | true  => true
  _         | _     => false
}

// Nobody is on the field before the first span.
pub spec fn plays(account: [Lineup], at: Int, child: Int) -> Bool {
  0 <= at < account.size and 0 <= child < account[at].size and account[at][child]
}

// How many of the first `children` are marked in the wrong place during span `at`.
pub spec fn wrong_numbers(span: Span, account: [Lineup], at: Int, children: Int) -> Int {
  if not (0 < children <= span.marks.size) { return 0 }
  child = children - 1
  wrong_mark: Mark = if plays(account, at, child) { :on_bench } else { :on_field }
  wrong_numbers(span, account, at, child) + Int(span.marks[child] == wrong_mark)
}

// How many of the first `children` come on as span `at` begins.
pub spec fn entries(account: [Lineup], at: Int, children: Int) -> Int {
  if children <= 0 { return 0 }
  child = children - 1
  entries(account, at, child) + Int(plays(account, at, child) and not plays(account, at - 1, child))
}

// The wrong numbers and the missed substitutions in the first `count` spans.
pub spec fn mistakes_in(spans: [Span], account: [Lineup], count: Int) -> Int {
  if not (0 < count <= spans.size) { return 0 }
  at = count - 1
  span = spans[at]
  missed = max(entries(account, at, span.marks.size) - span.free_entries, 0)
  mistakes_in(spans, account, at) + wrong_numbers(span, account, at, span.marks.size) + missed
}

// The time that a child plays in the first `count` spans.
pub spec fn seconds_in(spans: [Span], account: [Lineup], child: Int, count: Int) -> Int {
  claim if 0 <= count <= spans.size { 0 <= result <= spans[..count].sum(span => Int(span.seconds)) }

  if not (0 < count <= spans.size) { return 0 }
  at = count - 1
  seconds_in(spans, account, child, at)
    + if plays(account, at, child) { Int(spans[at].seconds) } else { 0 }
}

pub spec fn is_away(span: Span, child: Int) -> Bool {
  0 <= child < span.marks.size and span.marks[child] == :absent
}

// The time in which a child could have played.
pub spec fn seconds_available(spans: [Span], child: Int) -> Int {
  spans.filter(span => not is_away(span, child)).sum(span => Int(span.seconds))
}

pub proof fn plays_only_when_there(spans: [Span], account: [Lineup], child: Int, count: Int) {
  require is_allowed(spans, account), 0 <= count <= spans.size
  claim seconds_in(spans, account, child, count) <= seconds_available(spans[..count], child)

  if count > 0 { plays_only_when_there(spans, account, child, count - 1) }
}

// A best account is an allowed one, such that no other needs fewer mistakes.
pub spec fn is_best(spans: [Span], account: [Lineup]) -> Bool {
  is_allowed(spans, account) and every other: List<Lineup> {
    if is_allowed(spans, other) {
      mistakes_in(spans, account, spans.size) <= mistakes_in(spans, other, spans.size)
    }
  }
}

// That many mistakes are enough to explain the spans, and no fewer are.
pub spec fn is_fewest(spans: [Span], mistakes: Int) -> Bool {
  any account: List<Lineup> {
    is_best(spans, account) and mistakes == mistakes_in(spans, account, spans.size)
  }
}

pub fn count_mistakes(spans: [Span], account: [Lineup]) -> Int {
  claim result == mistakes_in(spans, account, spans.size)

  var mistakes = 0
  for at, span in spans {
    var mistyped = 0, came_on = 0
    for child, mark in span.marks {
      invariant mistyped == wrong_numbers(span, account, at, child)
      invariant came_on == entries(account, at, child)

      is_on = account[at][child]
      if is_mistyped(mark, is_on) { mistyped += 1 }
      if is_on and not (at > 0 and account[at - 1][child]) { came_on += 1 }
    }

    mistakes += mistyped + max(came_on - span.free_entries, 0)
  }

  mistakes
}

pub fn seconds_played(spans: [Span], account: [Lineup], child: Size) -> Int {
  claim result == seconds_in(spans, account, child, spans.size)

  var total = 0
  for at, span in spans {
    if account[at][child] { total += span.seconds }
  }

  total
}
