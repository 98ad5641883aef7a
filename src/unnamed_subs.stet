// Finds the substitutions that can't have changed as many children as they say.
//
// A span only limits how many children come on. It's the numbers in a substitution that show that
// anyone did, so a best account may pass over "sub off ? on ?". That only widens the bounds, unless
// every best account has to.
import ./accounts { Lineup, Span }
import ./bounds
import ./certificate
import ./search
import ./timeline { Timeline, UnnamedSub }

// Whether the team has one size from the play before this span until the play after it. Otherwise a
// substitution may only say who filled a new place, or gave one up.
fn is_size_steady(spans: [Span], at: Size) -> Bool {
  first = spans[..at].find_last_where(span => span.seconds > 0) else 0
  last = spans[at..].find_where(span => span.seconds > 0) else spans.size - 1 - at
  spans[first..=at + last].all(span => span.team_size == spans[at].team_size)
}

// No best account changes more children than this as span `at` begins.
fn room_for_change(spans: [Span], at: Size, account: [Lineup], alternatives: [List<Bool>]) -> Int {
  var field = Int(spans[at].team_size), bench = -field
  for child, mark in spans[at].marks {
    if mark == :absent { continue }
    bench += 1
    is_on = account[at][child]
    may_move =
      alternatives[at - 1][child] or alternatives[at][child] or account[at - 1][child] != is_on
    if may_move { continue }
    if is_on { field -= 1 } else { bench -= 1 }
  }

  min(field, bench)
}

pub fn without_room(laid_out: Timeline) -> List<UnnamedSub> {
  spans = laid_out.spans
  swaps = laid_out.unnamed_subs.filter(sub => is_size_steady(spans, sub.span))
  if swaps.is_empty() { return [] }
  solution = search.solve(spans, certificate.no_bias)
  account = bounds.checked_account(spans, certificate.no_bias, solution)
  alternatives = solution.alternatives()
  swaps.filter(sub => room_for_change(spans, sub.span, account, alternatives) < sub.count)
}

// Adds them to the flawed notes.
pub fn flagged(laid_out: Timeline, subs: [UnnamedSub]) -> Timeline {
  flawed = subs.map(sub => timeline.FlawedNote { note: sub.note, flaw: :no_room(sub.count) })
  Timeline { ..laid_out, flawed: laid_out.flawed + flawed }
}
