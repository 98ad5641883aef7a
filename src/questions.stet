// Works out what to ask the coach about each child whose verdict is unclear or doubtful.
part proofs/questions

import ./accounts { Lineup, Seconds, Span, is_allowed, is_best, mistakes_in, plays, seconds_in }
import ./bounds
import ./lineups { Stretch }
import ./matches { Match }
import ./review { Review }
import ./second_reading

// A stretch of one period in which some accounts have a child on the field, and some don't.
pub data OpenPlay { period: Int, start: Int, end: Int }

// The promise to the child was kept if they played for `needed` seconds of the open play.
pub data Question { child: Size, needed: Int, open: List<OpenPlay> }

spec fn is_listed(open: [OpenPlay], second: Int) -> Bool {
  any play in open { play.start <= second < play.end }
}

spec fn lists_nothing_confirmed(open: [OpenPlay], game: Match, child: Int) -> Bool {
  every second: Seconds {
    if is_listed(open, second) {
      not (game.confirms(child, true, second) or game.confirms(child, false, second))
    }
  }
}

// The open play that a child is on the field for, in the first `count` spans.
spec fn listed_in(
  spans: [Span],
  open: [OpenPlay],
  account: [Lineup],
  child: Int,
  count: Int,
) -> Int {
  if not (0 < count <= spans.size) { return 0 }
  at = count - 1
  listed_in(spans, open, account, child, at)
    + if plays(account, at, child) { seconds_listed(spans[at], open) } else { 0 }
}

// A best account keeps the promise exactly when it gives the child what they need of the open play.
spec fn is_decisive(question: Question, reading: [Span], promised: Int) -> Bool {
  every account: List<Lineup> {
    if is_best(reading, account) {
      (seconds_in(reading, account, question.child, reading.size) >= promised)
        == (listed_in(reading, question.open, account, question.child, reading.size)
          >= question.needed)
    }
  }
}

spec fn is_right(question: Question, reviewed: Review) -> Bool {
  (game, spans, child) = (reviewed.game, reviewed.first_reading, question.child)
  standing = reviewed.standings.get(child) else return false
  lists_nothing_confirmed(question.open, game, child)
    and is_decisive(question, spans, standing.promised)
}

fn is_open(one: Stretch, other: Stretch, child: Size) -> Bool {
  one.possible.has(child)
    or other.possible.has(child)
    or one.certain.has(child) != other.certain.has(child)
}

spec fn is_open_at(first: [Stretch], second: [Stretch], child: Size, at: Int) -> Bool {
  any one in first {
    any other in second {
      one.covers(at) and other.covers(at) and is_open(one, other, child)
    }
  }
}

// Goes by the lineups of two readings together.
fn open_play(first: [Stretch], second: [Stretch], child: Size) -> List<OpenPlay> {
  claim every at: Seconds {
    if is_listed(result, at) { is_open_at(first, second, child, at) }
  }

  var open = List<OpenPlay>()
  for one in first {
    for other in second {
      (start, end) = (max(one.start, other.start), min(one.end, other.end))
      if start >= end or not is_open(one, other, child) { continue }
      if open.last() is some(earlier) and earlier.end == start and earlier.period == one.period {
        open[open.size - 1].end = end
      } else {
        open.push(OpenPlay { period: one.period, start, end })
      }
    }
  }

  open
}

// How many of a span's seconds are in the open play.
fn seconds_listed(span: Span, open: [OpenPlay]) -> Int {
  open.sum(play => max(min(play.end, span.start + span.seconds) - max(play.start, span.start), 0))
}

// The time that every best account gives the child outside the open play. Finding that play isn't
// proved, so this checks that they do all give the same.
fn settled_time(spans: [Span], open: [OpenPlay], child: Size) -> Int {
  claim every account: List<Lineup> {
    if is_best(spans, account) {
      seconds_in(spans, account, child, spans.size)
        == result + listed_in(spans, open, account, child, spans.size)
    }
  }

  unlisted = spans.map(span => Span { ..span, seconds: span.seconds - seconds_listed(span, open) })
  time = bounds.playing_time(unlisted, child)
  if time.least != time.greatest { panic("the best accounts differ outside the open play") }
  prove every account: List<Lineup> {
    if is_best(spans, account) {
      seconds_in(spans, account, child, spans.size)
        == time.least + listed_in(spans, open, account, child, spans.size)
    }
  } by {
    stays_best(unlisted, spans, open, account)
    only_times_differ(unlisted, spans, open, account, child, spans.size)
  }

  time.least
}

// An unclear child is considered in the first reading, and a doubtful child in both.
fn about(reviewed: Review, child: Size) -> Question {
  claim result.child == child and is_right(result, reviewed)
  claim if reviewed.standings[child].verdict is :doubtful(_) {
    second = second_reading.of(reviewed.game, reviewed.first_reading, reviewed.clashes, child)
    is_decisive(result, second, reviewed.standings[child].promised)
  }

  (game, spans, standing) = (reviewed.game, reviewed.first_reading, reviewed.standings[child])
  is_doubtful = standing.verdict is :doubtful(_)
  second = if is_doubtful { second_reading.of(game, spans, reviewed.clashes, child) } else { spans }

  second_stretches = lineups.stretches(second, game.periods)
  open = open_play(reviewed.stretches, second_stretches, child)
  proof review.lineups_obey(second_stretches, second, game)
  proof confirmed_is_not_open(open, reviewed.stretches, second_stretches, game, child)
  settled = settled_time(spans, open, child)
  if is_doubtful and settled_time(second, open, child) != settled {
    panic("the two readings differ outside the open play")
  }

  Question { child, needed: standing.promised - settled, open }
}

// The doubtful children come first, and then the unclear ones.
pub fn of(reviewed: Review) -> List<Question> {
  claim every child, standing in reviewed.standings {
    result.any(question => question.child == child) == (standing.verdict is :unclear | :doubtful(_))
  }

  claim every question in result { is_right(question, reviewed) }

  children = List.filled_by(reviewed.standings.size, child => child)
  doubtful = children.filter(child => reviewed.standings[child].verdict is :doubtful(_))
  unclear = children.filter(child => reviewed.standings[child].verdict is :unclear)
  (doubtful + unclear).map(child => about(reviewed, child))
}
