// Why no allowed account costs less than the floor that valid prices give.
part of certificate

spec fn entry_price(prices: [Prices], at: Int, child: Int) -> Int {
  if 0 <= at < prices.size and 0 <= child < prices[at].entry.size {
    prices[at].entry[child]
  } else {
    0
  }
}

// The least that the first `children` can cost in span `at`, when each is considered alone.
spec fn children_floor(span: Span, bias: Bias, prices: [Prices], at: Int, children: Int) -> Int {
  if not (0 < children <= span.marks.size and 0 <= at < prices.size) { return 0 }
  child = children - 1
  mark = span.marks[child]
  off = if mark == :on_field { mistake_cost } else { 0 }
  on = (if mark == :on_bench { mistake_cost } else { 0 })
    + (if child == bias.child { bias.per_second * span.seconds } else { 0 })
    + entry_price(prices, at, child)
    - entry_price(prices, at + 1, child)
    - prices[at].place
  children_floor(span, bias, prices, at, child)
    + if mark == :absent or span.confirms(child, false) {
      off
    } else if span.confirms(child, true) {
      on
    } else {
      min(off, on)
    }
}

spec fn floor_of(spans: [Span], bias: Bias, prices: [Prices], count: Int) -> Int {
  if not (0 < count <= spans.size and count <= prices.size) { return 0 }
  at = count - 1
  span = spans[at]
  floor_of(spans, bias, prices, at)
    + children_floor(span, bias, prices, at, span.marks.size)
    + prices[at].place * span.team_size
    - prices[at].change * span.free_entries
}

// The entry prices of span `at`, for those of the first `children` who were on just before it.
spec fn refunds(prices: [Prices], account: [Lineup], at: Int, children: Int) -> Int {
  claim if at <= 0 or at >= prices.size { result == 0 }

  if children <= 0 { return 0 }
  child = children - 1
  refunds(prices, account, at, child)
    + if plays(account, at - 1, child) { entry_price(prices, at, child) } else { 0 }
}

proof fn children_floor_holds(
  span: Span,
  bias: Bias,
  prices: [Prices],
  account: [Lineup],
  at: Int,
  children: Int,
) {
  require 0 <= at < prices.size, at < account.size
  require 0 <= children <= span.marks.size, account[at].size == span.marks.size
  require every child in 0..children {
    0 <= entry_price(prices, at, child) <= prices[at].change
      and not (plays(account, at, child) and span.marks[child] == :absent)
      and not span.confirms(child, not plays(account, at, child))
  }

  claim children_floor(span, bias, prices, at, children)
      + prices[at].place * account[at][..children].count(is_on => is_on)
      + refunds(prices, account, at + 1, children)
      - refunds(prices, account, at, children)
    <= mistake_cost * wrong_numbers(span, account, at, children)
      + prices[at].change * entries(account, at, children)
      + if bias.child < children and plays(account, at, bias.child) {
        bias.per_second * span.seconds
      } else {
        0
      }

  if children > 0 {
    children_floor_holds(span, bias, prices, account, at, children - 1)
  }
}

proof fn changes_are_underpriced(price: Int, came_on: Int, free: Int) {
  require 0 <= price <= mistake_cost
  claim price * came_on - price * free <= mistake_cost * max(came_on - free, 0)
}

proof fn floor_holds(
  spans: [Span],
  bias: Bias,
  prices: [Prices],
  account: List<Lineup>,
  count: Int,
) {
  require 0 <= count <= spans.size, is_allowed(spans, account), are_valid(spans, prices)
  claim floor_of(spans, bias, prices, count)
      + refunds(prices, account, count, spans.first()?.marks.size else 0)
    <= cost_of(spans, bias, account, count)

  if count > 0 {
    at = count - 1
    span = spans[at]
    floor_holds(spans, bias, prices, account, at)
    children_floor_holds(span, bias, prices, account, at, span.marks.size)
    changes_are_underpriced(
      prices[at].change,
      entries(account, at, span.marks.size),
      span.free_entries,
    )
  }
}
