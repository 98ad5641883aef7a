// Works out who was certainly on the field, and who may have been, over all the best accounts.
import ./accounts { Seconds, Span }
import ./bounds
import ./matches { Match, Period }

// A time during which the same things are known about the lineup.
pub data Stretch {
  period: Int,  // counted from 1
  start: Seconds,
  end: Int,
  team_size: Size,
  certain: List<Size>,   // the children who are on in every best account
  possible: List<Size>,  // those who are on in some, and not in others
}

pub spec fn Stretch.covers(self, second: Int) -> Bool { @start <= second < @end }

// The stretch leaves no doubt that the child is on the field, or that they aren't.
pub spec fn Stretch.places(self, child: Size, is_on: Bool) -> Bool {
  @certain.has(child) == is_on and not @possible.has(child)
}

// No stretch goes against a confirmation.
pub spec fn obey_confirmations(found: [Stretch], game: Match) -> Bool {
  every stretch in found {
    every second: Seconds {
      every child in 0..game.roster.size {
        every is_on: Bool {
          if stretch.covers(second) and game.confirms(child, is_on, second) {
            stretch.places(child, is_on)
          }
        }
      }
    }
  }
}

// The stretch has the span's team and confirmed places, and names no child who's absent then.
pub spec fn fits(stretch: Stretch, span: Span) -> Bool {
  stretch.certain.size <= stretch.team_size
    and stretch.team_size == span.team_size
    and every child in stretch.certain + stretch.possible {
      child < span.marks.size and span.marks[child] != :absent
    }
    and every child in 0..span.marks.size {
      every is_on: Bool {
        if span.confirms(child, is_on) { stretch.places(child, is_on) }
      }
    }
}

// The stretch fits the span that it begins with, and a span at every second of it.
pub spec fn fits_throughout(stretch: Stretch, spans: [Span]) -> Bool {
  stretch.start < stretch.end
    and any first in spans { first.start == stretch.start and fits(stretch, first) }
    and every second in stretch.start..stretch.end {
      any span in spans { span.covers(second) and fits(stretch, span) }
    }
}

fn stretch_of(span: Span, periods: [Period], lineup: [Bool], has_alternative: [Bool]) -> Stretch {
  proved require accounts.is_allowed_lineup(span, lineup)
  claim fits(result, span)
    and result.start == span.start
    and result.end == span.start + span.seconds

  var certain = List<Size>(), possible = List<Size>()
  for child, mark in span.marks {
    invariant certain.size <= lineup[..child].count(is_on => is_on)

    if mark == :absent { continue }
    is_possible = has_alternative[child] and not span.confirms(child, lineup[child])
    if is_possible { possible.push(child) } else if lineup[child] { certain.push(child) }
  }

  Stretch {
    period: periods.count(period => period.start <= span.start),
    start: span.start,
    end: span.start + span.seconds,
    team_size: span.team_size,
    certain,
    possible,
  }
}

fn Stretch.continues(self, earlier: Stretch) -> Bool {
  Stretch { ..self, start: earlier.start, end: @start } == earlier
}

pub fn stretches(spans: [Span], periods: [Period]) -> List<Stretch> {
  claim every stretch in result { fits_throughout(stretch, spans) }
  claim every second: Seconds {
    result.count(stretch => stretch.covers(second)) == spans.count(span => span.covers(second))
  }

  best = bounds.best_accounts(spans)
  var found = List<Stretch>()
  for at, span in spans {
    invariant every stretch in found { fits_throughout(stretch, spans) }
    invariant every second: Seconds {
      found.count(stretch => stretch.covers(second))
        == spans[..at].count(done => done.covers(second))
    }

    if span.seconds == 0 { continue }
    stretch = stretch_of(span, periods, best.account[at], best.alternatives[at])
    if found.last() is some(earlier) and stretch.continues(earlier) {
      found[found.size - 1].end = stretch.end
    } else {
      found.push(stretch)
    }
  }

  found
}
