// Finds the substitutions that can't have changed as many children as they say.
//
// A span only limits how many children come on. It's the numbers in a substitution that show that
// anyone did, so a best account may pass over "sub off ? on ?". That only widens the bounds, unless
// every best account has to.
import ./accounts { Seconds, Span, seconds_available }
import ./bounds { BestAccounts }
import ./timeline { FlawedNote, Timeline, UnnamedSub }

// Whether the team has one size from the play before this span until the play after it. Otherwise a
// substitution may only say who filled a new place, or gave one up.
fn is_size_steady(spans: [Span], at: Size) -> Bool {
  first = spans[..at].find_last_where(span => span.seconds > 0) else 0
  last = spans[at..].find_where(span => span.seconds > 0) else spans.size - 1 - at
  spans[first..=at + last].all(span => span.team_size == spans[at].team_size)
}

// No best account changes more children than this as span `at` begins.
fn room_for_change(spans: [Span], at: Size, best: BestAccounts) -> Int {
  BestAccounts { account, alternatives } = best
  var field = Int(spans[at].team_size), bench = -field
  for child, mark in spans[at].marks {
    if mark == :absent { continue }
    bench += 1
    is_on = account[at][child]
    may_move =
      alternatives[at - 1][child] or alternatives[at][child] or account[at - 1][child] != is_on
    if may_move { continue }
    if is_on { field -= 1 } else { bench -= 1 }
  }

  min(field, bench)
}

pub fn without_room(as_written: Timeline) -> List<UnnamedSub> {
  spans = as_written.spans
  swaps = as_written.unnamed_subs.filter(sub => is_size_steady(spans, sub.span))
  if swaps.is_empty() { return [] }
  best = bounds.best_accounts(spans)
  swaps.filter(sub => room_for_change(spans, sub.span, best) < sub.count)
}

// The notes that are wrong by themselves, and then these substitutions.
pub fn flawed_with(as_written: Timeline, no_room: [UnnamedSub]) -> List<FlawedNote> {
  as_written.flawed + no_room.map(sub => FlawedNote { note: sub.note, flaw: :no_room(sub.count) })
}

spec fn as_gap(span: Span) -> Span {
  Span { ..span, free_entries: span.team_size, is_lineup_unknown: true }
}

// A substitution with no room shows that some mistake has gone unnoticed, and there's no telling
// where. So its whole spell is read as a gap.
pub fn with_gaps(spans: [Span], no_room: [UnnamedSub]) -> List<Span> {
  claim result.size == spans.size
  claim every at, span in spans { result[at] == span or result[at] == as_gap(span) }
  claim if no_room.is_empty() { result == spans }
  claim every child: Int {
    seconds_available(result, child) == seconds_available(spans, child)
  }

  claim every second: Seconds {
    result.count(span => span.covers(second)) == spans.count(span => span.covers(second))
  }

  spells = no_room.map(sub => spans[sub.span].spell)
  var reading = copy spans
  for at, span in spans {
    if spells.has(span.spell) {
      reading[at].free_entries = span.team_size
      reading[at].is_lineup_unknown = true
    }
  }

  reading
}
