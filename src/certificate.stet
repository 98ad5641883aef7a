// Checks that an account is the cheapest one, so that the search needn't be trusted.
//
// This is duality, as in linear programming. If places and entries are paid for at some prices,
// instead of being limited, then each child in each span can be considered alone. That gives a
// floor under the cost of every account, and an account that meets the floor can't be beaten.
part proofs/certificate

import ./accounts { Lineup, Span, is_allowed, is_mistyped, seconds_per_day }
import ./accounts { entries, mistakes_in, plays, seconds_in, wrong_numbers }

// This is more than anyone can play, so no amount of playing time is worth another mistake.
pub const mistake_cost = seconds_per_day + 1

// Breaks ties between best accounts, by charging `per_second` for the time that `child` plays.
pub data Bias { child: Size, per_second: Int } where -1 <= per_second <= 1

pub const no_bias = Bias { child: 0, per_second: 0 }

// What it costs for a child to be on or off the field during a span.
pub fn placement_cost(span: Span, bias: Bias, child: Size, is_on: Bool) -> Int {
  for_mistake = if is_mistyped(span.marks[child], is_on) { mistake_cost } else { 0 }
  for_time = if is_on and child == bias.child { bias.per_second * span.seconds } else { 0 }
  for_mistake + for_time
}

// The cost of an account over its first `count` spans.
pub spec fn cost_of(spans: [Span], bias: Bias, account: [Lineup], count: Int) -> Int {
  mistake_cost * mistakes_in(spans, account, count)
    + bias.per_second * seconds_in(spans, account, bias.child, count)
}

// One span's prices, for a place on the field, for any change, and for each child's coming on.
pub data Prices { place: Int, change: Int, entry: List<Int> }

fn are_valid(spans: [Span], prices: [Prices]) -> Bool {
  prices.size == spans.size and every at in 0..spans.size {
    spans[at].marks.size == spans[0].marks.size
      and prices[at].entry.size == spans[at].marks.size
      and 0 <= prices[at].change <= mistake_cost
      and prices[at].entry.all(price => 0 <= price <= prices[at].change)
  }
}

fn cost_floor(spans: [Span], bias: Bias, prices: [Prices]) -> Int {
  proved require are_valid(spans, prices)
  claim result == floor_of(spans, bias, prices, spans.size)

  var total = 0
  for at, span in spans {
    var for_children = 0
    for child, mark in span.marks {
      // This is what ties the loop to the floor that the proof is about.
      invariant for_children == children_floor(span, bias, prices, at, child)

      refund = if at + 1 < spans.size { prices[at + 1].entry[child] } else { 0 }
      off = placement_cost(span, bias, child, false)
      on = placement_cost(span, bias, child, true)
        + prices[at].entry[child]
        - refund
        - prices[at].place
      for_children += if mark == :absent or span.confirms(child, false) {
        off
      } else if span.confirms(child, true) {
        on
      } else {
        min(off, on)
      }
    }

    total += for_children
      + prices[at].place * span.team_size
      - prices[at].change * span.free_entries
  }

  total
}

pub fn is_cheapest(spans: [Span], bias: Bias, account: [Lineup], prices: [Prices]) -> Bool {
  claim if result { is_allowed(spans, account) }
  claim if result {
    every other: List<Lineup> {
      if is_allowed(spans, other) {
        cost_of(spans, bias, account, spans.size) <= cost_of(spans, bias, other, spans.size)
      }
    }
  }

  if not (is_allowed(spans, account) and are_valid(spans, prices)) { return false }
  prove every other: List<Lineup> {
    if is_allowed(spans, other) {
      floor_of(spans, bias, prices, spans.size) <= cost_of(spans, bias, other, spans.size)
    }
  } by {
    if is_allowed(spans, other) { floor_holds(spans, bias, prices, other, spans.size) }
  }

  cost = mistake_cost * accounts.count_mistakes(spans, account)
    + bias.per_second * accounts.seconds_played(spans, account, bias.child)
  cost == cost_floor(spans, bias, prices)
}
