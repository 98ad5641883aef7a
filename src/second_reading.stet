// Reads a match again for one child, as if nobody had been watching before each clash that's in
// doubt for them.
//
// A clash shows that something went wrong, and the first reading takes that to be as little as
// possible. But a missed change may have moved several children, or have been undone by another.
import ./accounts { Span, seconds_available }
import ./clashes { Clash }
import ./matches { Match }

// Only the different children who are there get a mark.
fn is_full_lineup(game: Match, span: Span) -> Bool {
  game.notes[span.note].event is :lineup(_) | :incident(_)
    and span.marks.count(mark => mark == :on_field) >= span.team_size
}

// Whether span `at` is a full lineup, or one follows it before the lineup is next unknown.
fn is_settled(game: Match, spans: [Span], at: Size) -> Bool {
  known = spans[at..].find_where(span => span.is_lineup_unknown)
    else panic("the lineup is unknown after the last whistle")
  is_full_lineup(game, spans[at]) or spans[at..at + known].any(span => is_full_lineup(game, span))
}

// The first span of the gap that ends as span `at` begins.
fn gap_start(game: Match, spans: [Span], at: Size) -> Size {
  unknown = spans[..=at].find_last_where(span => span.is_lineup_unknown) else 0
  full = spans[..at].find_last_where(span => is_full_lineup(game, span)) else return unknown
  max(unknown, full + 1)
}

// Every note still counts, and the first reading's gaps stay.
pub spec fn adds_only_gaps(second: [Span], spans: [Span]) -> Bool {
  second.size == spans.size and every at, span in spans {
    second[at] == span or second[at] == Span { ..span, free_entries: span.team_size }
  }
}

// Returns the first reading's `spans` with the child's gaps added.
pub fn of(game: Match, spans: [Span], clashing: [Clash], child: Size) -> List<Span> {
  claim adds_only_gaps(result, spans)
  claim seconds_available(result, child) == seconds_available(spans, child)
  claim if clashing.is_empty() { result == spans }

  var second = copy spans
  for clash in clashing {
    at = spans.find_where(span => span.note == clash.note) else panic("a clashing note has a span")
    if clash.kind != :needs_on_field(child) and is_settled(game, spans, at) { continue }
    for in_gap in gap_start(game, spans, at)..=at {
      second[in_gap].free_entries = spans[in_gap].team_size
    }
  }

  second
}
