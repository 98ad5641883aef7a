// Bounds each child's playing time over the best accounts of a match, which are those that need the
// fewest mistakes in the notes.
import ./accounts {
  Lineup, Span, count_mistakes, is_allowed, is_best, mistakes_in, seconds_in, seconds_played,
}
import ./certificate { Bias, cost_of, no_bias }
import ./search

pub data Bounds { least: Int, greatest: Int }

// The bounds cover every best account, and each is reached by one.
pub spec fn are_exact(time: Bounds, spans: [Span], child: Int) -> Bool {
  every account: List<Lineup> {
    if is_best(spans, account) {
      time.least <= seconds_in(spans, account, child, spans.size) <= time.greatest
    }
  }
    and any account: List<Lineup> {
      is_best(spans, account) and time.least == seconds_in(spans, account, child, spans.size)
    }
    and any account: List<Lineup> {
      is_best(spans, account) and time.greatest == seconds_in(spans, account, child, spans.size)
    }
}

// The search's answer, which is only used once its certificate has been checked.
fn checked_account(spans: [Span], bias: Bias, solution: search.Solution) -> List<Lineup> {
  claim is_allowed(spans, result)
  claim every other: List<Lineup> {
    if is_allowed(spans, other) {
      cost_of(spans, bias, result, spans.size) <= cost_of(spans, bias, other, spans.size)
    }
  }

  account = solution.account()
  if not certificate.is_cheapest(spans, bias, account, solution.prices()) {
    panic("the search's account isn't the cheapest")
  }

  account
}

fn cheapest_account(spans: [Span], bias: Bias) -> List<Lineup> {
  checked_account(spans, bias, search.solve(spans, bias))
}

// One best account. For each span and child, `alternatives` says whether another best account puts
// the child in the other place.
pub data BestAccounts { account: List<Lineup>, alternatives: List<List<Bool>> }

pub fn best_accounts(spans: [Span]) -> BestAccounts {
  claim is_best(spans, result.account)

  solution = search.solve(spans, no_bias)
  BestAccounts {
    account: checked_account(spans, no_bias, solution),
    alternatives: solution.alternatives(),
  }
}

pub fn fewest_mistakes(spans: [Span]) -> Int {
  claim accounts.is_fewest(spans, result)

  count_mistakes(spans, cheapest_account(spans, no_bias))
}

pub fn playing_time(spans: [Span], child: Size) -> Bounds {
  require spans.sum(span => Int(span.seconds)) <= accounts.seconds_per_day
  claim are_exact(result, spans, child)
  claim result.greatest <= accounts.seconds_available(spans, child)

  shortest = cheapest_account(spans, Bias { child, per_second: 1 })
  longest = cheapest_account(spans, Bias { child, per_second: -1 })

  // Nobody can play for long enough to outweigh a mistake, so both of these are best accounts.
  prove is_best(spans, shortest) and is_best(spans, longest)
  proof accounts.plays_only_when_there(spans, longest, child, spans.size)
  Bounds {
    least: seconds_played(spans, shortest, child),
    greatest: seconds_played(spans, longest, child),
  }
}
