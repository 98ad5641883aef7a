// Why halving finds every clash: more of a match never takes fewer mistakes to explain.
part of clashes

proof fn nothing_needs_no_mistakes(spans: [Span]) {
  require spans.is_empty()
  claim is_fewest(spans, 0)
}

// The start of an account has no more mistakes than the first `count` spans of it.
proof fn start_has_no_more(spans: [Span], account: [Lineup], end: Int, count: Int) {
  require 0 <= end <= spans.size, 0 <= count <= spans.size, account.size == spans.size
  claim mistakes_in(spans[..end], account[..end], min(end, count))
    <= mistakes_in(spans, account, count)

  if count > 0 {
    at = count - 1
    start_has_no_more(spans, account, end, at)
  }
}

proof fn mistakes_only_grow(spans: [Span], from: Int, to: Int, before: Int, after: Int) {
  require 0 <= from <= to <= spans.size,
    is_fewest(spans[..from], before),
    is_fewest(spans[..to], after)
  claim before <= after

  prove every account: List<Lineup> {
    if is_allowed(spans[..to], account) { before <= mistakes_in(spans[..to], account, to) }
  } by {
    if is_allowed(spans[..to], account) { start_has_no_more(spans[..to], account, from, to) }
  }
}

proof fn no_clash_between(spans: [Span], from: Int, to: Int, mistakes: Int, at: Int) {
  require 0 <= from <= at < to <= spans.size
  require is_fewest(spans[..from], mistakes), is_fewest(spans[..to], mistakes)
  claim not is_clash(spans, at)

  prove every before: Int {
    if is_fewest(spans[..at], before) { mistakes <= before }
  } by {
    if is_fewest(spans[..at], before) { mistakes_only_grow(spans, from, at, mistakes, before) }
  }

  prove every after: Int {
    if is_fewest(spans[..at + 1], after) { after <= mistakes }
  } by {
    if is_fewest(spans[..at + 1], after) { mistakes_only_grow(spans, at + 1, to, after, mistakes) }
  }
}
