// Works out who was certainly on the field, and who may have been, over all the best accounts.
import ./accounts { Seconds, Span }
import ./bounds
import ./certificate
import ./matches { Period }
import ./search

// A time during which the same things are known about the lineup.
pub data Stretch {
  period: Int,  // counted from 1
  start: Seconds,
  end: Int,
  team_size: Size,
  certain: List<Size>,   // the children who are on in every best account
  possible: List<Size>,  // those who are on in some, and not in others
}

// The stretch has the team of the span that it begins with, and names no child who's absent then.
pub spec fn fits(stretch: Stretch, span: Span) -> Bool {
  stretch.start == span.start
    and stretch.certain.size <= stretch.team_size
    and stretch.team_size == span.team_size
    and every child in stretch.certain + stretch.possible {
      child < span.marks.size and span.marks[child] != :absent
    }
}

fn stretch_of(span: Span, periods: [Period], lineup: [Bool], has_alternative: [Bool]) -> Stretch {
  proved require accounts.is_allowed_lineup(span, lineup)
  claim fits(result, span)

  var certain = List<Size>(), possible = List<Size>()
  for child, mark in span.marks {
    invariant certain.size <= lineup[..child].count(is_on => is_on)

    if mark == :absent { continue }
    if has_alternative[child] { possible.push(child) } else if lineup[child] { certain.push(child) }
  }

  Stretch {
    period: periods.count(period => period.start <= span.start),
    start: span.start,
    end: span.start + span.seconds,
    team_size: span.team_size,
    certain,
    possible,
  }
}

fn Stretch.continues(self, earlier: Stretch) -> Bool {
  Stretch { ..self, start: earlier.start, end: earlier.end } == earlier
}

pub fn stretches(spans: [Span], periods: [Period]) -> List<Stretch> {
  claim every stretch in result {
    any span in spans { fits(stretch, span) }
  }

  solution = search.solve(spans, certificate.no_bias)
  account = bounds.checked_account(spans, certificate.no_bias, solution)
  alternatives = solution.alternatives()
  var found = List<Stretch>()
  for at, span in spans {
    invariant every stretch in found {
      any other in spans { fits(stretch, other) }
    }

    if span.seconds == 0 { continue }
    stretch = stretch_of(span, periods, account[at], alternatives[at])
    if found.last() is some(earlier) and stretch.continues(earlier) {
      found[found.size - 1].end = stretch.end
    } else {
      found.push(stretch)
    }
  }

  found
}
