// Refuses confirmations that no account could obey.
//
// Any lineup can follow any other, at the cost of some mistakes, so each span is checked by itself.
import ./accounts { Confirmed, Span }
import ./matches { Child }
import ./notes { Invalid }
import ./stopwatch

// Blames the last of the confirmations that conflict, which are in the order written.
fn conflict(span: Span, conflicting: [Confirmed], problem: Str) -> Invalid {
  last = conflicting.last() else panic("a span with no confirmation has an allowed lineup")
  others = conflicting[..conflicting.size - 1].map(other => "line {other.line_number}")
  see = if others.is_empty() { "" } else { " (see {others.join(", ")})" }
  message = "at {stopwatch.format(span.start)}, {problem}{see}"
  Invalid { line_number: last.line_number, message }
}

fn child_count(places: [Confirmed]) -> Size { Set.of(places.map(place => place.child)).size }

fn check_span(roster: [Child], span: Span) {
  for place in span.confirmed {
    if span.marks[place.child] == :absent {
      fail conflict(span, [place], "{roster[place.child].name} isn't there")
    }
  }

  played = span.confirmed.filter(place => place.is_on)
  sat = span.confirmed.filter(place => not place.is_on)
  if sat.first_where(place => span.confirms(place.child, true)) is some(torn) {
    about_child = span.confirmed.filter(place => place.child == torn.child)
    fail conflict(span, about_child, "{roster[torn.child].name} can't have both played and sat")
  }

  team = "a team of {span.team_size}"
  if child_count(played) > span.team_size {
    fail conflict(span, played, "{child_count(played)} children can't have played in {team}")
  }

  left = span.marks.count(mark => mark != :absent) - child_count(sat)
  if left < span.team_size {
    fail conflict(span, sat, "this leaves {left.with_noun("child", "children")} to fill {team}")
  }
}

pub fn check(roster: [Child], spans: [Span]) {
  for span in spans {
    if not span.confirmed.is_empty() { check_span(roster, span) }
  }
}
