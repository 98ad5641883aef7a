// Works out what to ask the coach about each child whose verdict is unclear or doubtful.
import ./accounts { Span }
import ./bounds
import ./lineups { Stretch }
import ./review { Review }
import ./second_reading

// A stretch of one period in which some accounts have a child on the field, and some don't.
pub data OpenPlay { period: Int, start: Int, end: Int }

// The promise to the child was kept if they played for `needed` seconds of the open play.
pub data Question { child: Size, needed: Int, open: List<OpenPlay> }

fn is_open(one: Stretch, other: Stretch, child: Size) -> Bool {
  one.possible.has(child)
    or other.possible.has(child)
    or one.certain.has(child) != other.certain.has(child)
}

// Goes by the lineups of two readings together.
fn open_play(first: [Stretch], second: [Stretch], child: Size) -> List<OpenPlay> {
  var open = List<OpenPlay>()
  for one in first {
    for other in second {
      (start, end) = (max(one.start, other.start), min(one.end, other.end))
      if start >= end or not is_open(one, other, child) { continue }
      if open.last() is some(earlier) and earlier.end == start and earlier.period == one.period {
        open[open.size - 1].end = end
      } else {
        open.push(OpenPlay { period: one.period, start, end })
      }
    }
  }

  open
}

// How many of a span's seconds are in the open play.
fn seconds_listed(span: Span, open: [OpenPlay]) -> Int {
  open.sum(play => max(min(play.end, span.start + span.seconds) - max(play.start, span.start), 0))
}

// The time that every best account gives the child outside the open play. Finding that play isn't
// proved, so this checks that they do all give the same.
fn settled_time(spans: [Span], open: [OpenPlay], child: Size) -> Int {
  unlisted = spans.map(span => Span { ..span, seconds: span.seconds - seconds_listed(span, open) })
  time = bounds.playing_time(unlisted, child)
  if time.least != time.greatest { panic("the best accounts differ outside the open play") }
  time.least
}

// An unclear child is considered in the first reading, and a doubtful child in both.
fn about(reviewed: Review, child: Size) -> Question {
  (game, spans, standing) = (reviewed.game, reviewed.spans, reviewed.standings[child])
  if standing.verdict is not :doubtful(_) {
    open = open_play(reviewed.stretches, reviewed.stretches, child)
    return Question { child, needed: standing.promised - settled_time(spans, open, child), open }
  }

  second = second_reading.of(game, spans, reviewed.contradictions, child)
  open = open_play(reviewed.stretches, lineups.stretches(second, game.periods), child)
  settled = settled_time(spans, open, child)
  if settled_time(second, open, child) != settled {
    panic("the two readings differ outside the open play")
  }

  Question { child, needed: standing.promised - settled, open }
}

// The doubtful children come first, and then the unclear ones.
pub fn of(reviewed: Review) -> List<Question> {
  children = List.filled_by(reviewed.standings.size, child => child)
  doubtful = children.filter(child => reviewed.standings[child].verdict is :doubtful(_))
  unclear = children.filter(child => reviewed.standings[child].verdict is :unclear)
  (doubtful + unclear).map(child => about(reviewed, child))
}
