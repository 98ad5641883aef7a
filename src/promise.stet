// Judges each child's playing time against the league's promise.
import ./accounts { Lineup, Span, is_best, seconds_in }
import ./bounds { Bounds }
import ./matches { Percent }

// A child is doubtful if only their second reading lets them reach the promise. `up_to` is their
// greatest time in that reading.
pub type Verdict = met | unclear | doubtful(up_to: Int) | short | absent

// A verdict without its time.
pub type VerdictKind = met | unclear | doubtful | short | absent

pub table kind_of(verdict: Verdict) -> VerdictKind {
  :met         => :met
  :unclear     => :unclear
  :doubtful(_) => :doubtful
  :short       => :short
  :absent      => :absent
}

// `available` is the play that the child was there for. All times are in seconds.
pub data Standing { time: Bounds, available: Int, promised: Int, verdict: Verdict }

// Rounding up changes no verdict, since playing times are whole seconds.
fn promised_seconds(available: Int, promise: Percent) -> Int { (available * promise).ceil_div(100) }

// The verdict by the first reading alone.
fn judge(time: Bounds, available: Int, promise: Percent) -> Verdict {
  claim (result == :absent) == (available == 0)
  claim if available > 0 {
    (result == :short) == (100 * time.greatest < promise * available)
      and (result == :met) == (100 * min(time.least, time.greatest) >= promise * available)
  }

  promised = promised_seconds(available, promise)
  if available == 0 {
    :absent
  } else if time.greatest < promised {
    :short
  } else if time.least < promised {
    :unclear
  } else {
    :met
  }
}

// The promised time is the promised share of the available time, rounded up to a whole second, and
// the verdict compares the bounds with it.
pub spec fn follows_promise(standing: Standing, promise: Int) -> Bool {
  100 * (standing.promised - 1) < promise * standing.available <= 100 * standing.promised
    and match standing.verdict {
      :absent => standing.available == 0
      :short => standing.available > 0 and standing.time.greatest < standing.promised
      :doubtful(up_to) =>
        standing.available > 0 and standing.time.greatest < standing.promised <= up_to
      :unclear =>
        standing.available > 0 and standing.time.least < standing.promised <= standing.time.greatest
      :met => standing.available > 0 and standing.promised <= standing.time.least
    }
}

// No best account keeps the promise to a child who's declared short, or breaks one that's "met".
pub spec fn is_fair(standing: Standing, spans: [Span], child: Int, promise: Int) -> Bool {
  every account: List<Lineup> {
    if is_best(spans, account) {
      is_kept = 100 * seconds_in(spans, account, child, spans.size) >= promise * standing.available
      not (standing.verdict == :short and is_kept)
        and not (standing.verdict == :met and not is_kept)
    }
  }
}

// No best account of the second reading keeps the promise to a child who's declared short, and a
// doubtful child's time is their greatest in it.
pub spec fn follows_second_reading(standing: Standing, second: [Span], child: Int) -> Bool {
  every account: List<Lineup> {
    if is_best(second, account) {
      played = seconds_in(second, account, child, second.size)
      not (standing.verdict == :short and played >= standing.promised)
        and not (standing.verdict is :doubtful(up_to) and played > up_to)
    }
  }
    and if standing.verdict is :doubtful(up_to) {
      any account: List<Lineup> {
        is_best(second, account) and up_to == seconds_in(second, account, child, second.size)
      }
    }
}

// `second` is the child's second reading of the `spans`.
pub fn standing(spans: [Span], second: [Span], child: Size, promise: Percent) -> Standing {
  claim result.available == accounts.seconds_available(spans, child)
  claim bounds.are_exact(result.time, spans, child)
  claim result.time.greatest <= result.available
  claim follows_promise(result, promise) and is_fair(result, spans, child, promise)
  claim follows_second_reading(result, second, child)
  claim if result.verdict is :doubtful(up_to) { up_to <= accounts.seconds_available(second, child) }
  claim if second == spans { result.verdict is not :doubtful(_) }

  time = bounds.playing_time(spans, child)
  available = spans.sum(span => if span.marks[child] == :absent { 0 } else { Int(span.seconds) })
  promised = promised_seconds(available, promise)
  var verdict = judge(time, available, promise)
  if verdict == :short and second != spans {
    up_to = bounds.playing_time(second, child).greatest
    if up_to >= promised { verdict = :doubtful(up_to) }
  }

  Standing { time, available, promised, verdict }
}

test judge {
  Bounds { least: 0, greatest: 599 }, 1200, 50    => :short
  Bounds { least: 0, greatest: 600 }, 1200, 50    => :unclear
  Bounds { least: 599, greatest: 1200 }, 1200, 50 => :unclear
  Bounds { least: 600, greatest: 600 }, 1200, 50  => :met
  Bounds { least: 600, greatest: 600 }, 1201, 50  => :short
  Bounds { least: 0, greatest: 0 }, 1200, 0       => :met
  Bounds { least: 0, greatest: 0 }, 0, 50         => :absent
}
