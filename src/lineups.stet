// Works out who was certainly on the field, and who may have been, over all the best accounts.
import ./accounts { Seconds, Span }
import ./certificate
import ./matches { Period }
import ./search

// A time during which the same things are known about the lineup.
pub data Stretch {
  period: Int,  // counted from 1
  start: Seconds,
  end: Int,
  team_size: Size,
  certain: List<Size>,   // the children who are on in every best account
  possible: List<Size>,  // those who are on in some, and not in others
}

fn children_where(count: Size, passes: fn(Size) -> Bool) -> List<Size> {
  var children = List<Size>()
  for child in 0..count {
    if passes(child) { children.push(child) }
  }

  children
}

fn stretch_of(span: Span, periods: [Period], lineup: [Bool], has_alternative: [Bool]) -> Stretch {
  Stretch {
    period: periods.count(period => period.start <= span.start),
    start: span.start,
    end: span.start + span.seconds,
    team_size: span.team_size,
    certain: children_where(lineup.size, child => lineup[child] and not has_alternative[child]),
    possible: children_where(lineup.size, child => has_alternative[child]),
  }
}

fn Stretch.continues(self, earlier: Stretch) -> Bool {
  Stretch { ..self, start: earlier.start, end: earlier.end } == earlier
}

pub fn stretches(spans: [Span], periods: [Period]) -> List<Stretch> {
  solution = search.solve(spans, certificate.no_bias)
  account = solution.account()
  alternatives = solution.alternatives()
  var found = List<Stretch>()
  for at, span in spans {
    if span.seconds == 0 { continue }
    stretch = stretch_of(span, periods, account[at], alternatives[at])
    if found.last() is some(earlier) and stretch.continues(earlier) {
      found[found.size - 1].end = stretch.end
    } else {
      found.push(stretch)
    }
  }

  found
}
