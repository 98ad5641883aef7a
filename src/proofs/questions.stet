// Why confirmed play is never open, and why taking the open play out of the spans leaves the best
// accounts as they were, and takes just that play out of their times.
part of questions

proof fn confirmed_is_not_open(
  open: [OpenPlay],
  first: [Stretch],
  second: [Stretch],
  game: Match,
  child: Size,
) {
  require child < game.roster.size
  require lineups.obey_confirmations(first, game), lineups.obey_confirmations(second, game)
  require every at: Seconds {
    if is_listed(open, at) { is_open_at(first, second, child, at) }
  }

  claim lists_nothing_confirmed(open, game, child)
}

spec fn is_unlisted_part(unlisted: [Span], spans: [Span], open: [OpenPlay]) -> Bool {
  unlisted.size == spans.size and every at, span in spans {
    unlisted[at].seconds + seconds_listed(span, open) == span.seconds
      and Span { ..unlisted[at], seconds: span.seconds } == span
  }
}

proof fn only_times_differ(
  unlisted: [Span],
  spans: [Span],
  open: [OpenPlay],
  account: [Lineup],
  child: Int,
  count: Int,
) {
  require is_unlisted_part(unlisted, spans, open), 0 <= count <= spans.size
  claim mistakes_in(unlisted, account, count) == mistakes_in(spans, account, count)
  claim seconds_in(unlisted, account, child, count) + listed_in(spans, open, account, child, count)
    == seconds_in(spans, account, child, count)

  if count > 0 {
    at = count - 1
    only_times_differ(unlisted, spans, open, account, child, at)
  }
}

proof fn stays_best(unlisted: [Span], spans: [Span], open: [OpenPlay], account: List<Lineup>) {
  require is_unlisted_part(unlisted, spans, open)
  claim if is_best(spans, account) { is_best(unlisted, account) }
}
