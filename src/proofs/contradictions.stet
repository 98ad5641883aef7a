// Why halving finds every clash: more of a match never takes fewer mistakes to explain.
part of contradictions

proof fn nothing_needs_no_mistakes(spans: [Span]) {
  require spans.is_empty()
  claim is_fewest(spans, 0)

  spec nobody: List<Lineup> = []
  prove is_best(spans, nobody)
}

proof fn span_ignores_what_follows(
  span: Span,
  account: [Lineup],
  end: Int,
  at: Int,
  children: Int,
) {
  require 0 <= at < end <= account.size
  claim wrong_numbers(span, account[..end], at, children)
    == wrong_numbers(span, account, at, children)
  claim entries(account[..end], at, children) == entries(account, at, children)
  claim wrong_numbers(span, account, at, children) >= 0

  if children > 0 {
    span_ignores_what_follows(span, account, end, at, children - 1)
  }
}

// The start of an account has no more mistakes than the first `count` spans of it.
proof fn start_has_no_more(spans: [Span], account: [Lineup], end: Int, count: Int) {
  require 0 <= end <= spans.size, 0 <= count <= spans.size, account.size == spans.size
  claim mistakes_in(spans[..end], account[..end], min(end, count))
    <= mistakes_in(spans, account, count)

  if count > 0 {
    at = count - 1
    start_has_no_more(spans, account, end, at)
    span_ignores_what_follows(spans[at], account, max(end, count), at, spans[at].marks.size)
  }
}

proof fn mistakes_only_grow(spans: [Span], from: Int, to: Int, before: Int, after: Int) {
  require 0 <= from <= to <= spans.size,
    is_fewest(spans[..from], before),
    is_fewest(spans[..to], after)
  claim before <= after

  prove every account: List<Lineup> {
    if is_allowed(spans[..to], account) { before <= mistakes_in(spans[..to], account, to) }
  } by {
    if is_allowed(spans[..to], account) {
      start_has_no_more(spans[..to], account, from, to)
      prove spans[..to][..from] == spans[..from]
      prove is_allowed(spans[..from], account[..from])
    }
  }
}

proof fn no_clash_between(spans: [Span], from: Int, to: Int, mistakes: Int, at: Int) {
  require 0 <= from <= at < to <= spans.size
  require is_fewest(spans[..from], mistakes), is_fewest(spans[..to], mistakes)
  claim not is_clash(spans, at)

  prove every before: Int {
    if is_fewest(spans[..at], before) { mistakes <= before }
  } by {
    if is_fewest(spans[..at], before) { mistakes_only_grow(spans, from, at, mistakes, before) }
  }

  prove every after: Int {
    if is_fewest(spans[..at + 1], after) { after <= mistakes }
  } by {
    if is_fewest(spans[..at + 1], after) { mistakes_only_grow(spans, at + 1, to, after, mistakes) }
  }
}
