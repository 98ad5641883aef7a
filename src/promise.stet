// Judges each child's playing time against the league's promise.
import ./accounts { Span }
import ./bounds { Bounds }
import ./matches { Percent }

pub type Verdict = met | unclear | short | absent

// `available` is the play that the child was there for. All times are in seconds.
pub data Standing { time: Bounds, available: Int, promised: Int, verdict: Verdict }

// Rounding up changes no verdict, since playing times are whole seconds.
fn promised_seconds(available: Int, promise: Percent) -> Int { (available * promise).ceil_div(100) }

fn judge(time: Bounds, available: Int, promise: Percent) -> Verdict {
  promised = promised_seconds(available, promise)
  if available == 0 {
    :absent
  } else if time.greatest < promised {
    :short
  } else if time.least < promised {
    :unclear
  } else {
    :met
  }
}

pub fn standing(spans: [Span], child: Size, promise: Percent) -> Standing {
  time = bounds.playing_time(spans, child)
  available = spans.sum(span => if span.marks[child] == :absent { 0 } else { Int(span.seconds) })
  Standing {
    time,
    available,
    promised: promised_seconds(available, promise),
    verdict: judge(time, available, promise),
  }
}

test judge {
  Bounds { least: 0, greatest: 599 }, 1200, 50    => :short
  Bounds { least: 0, greatest: 600 }, 1200, 50    => :unclear
  Bounds { least: 599, greatest: 1200 }, 1200, 50 => :unclear
  Bounds { least: 600, greatest: 600 }, 1200, 50  => :met
  Bounds { least: 600, greatest: 600 }, 1201, 50  => :short
  Bounds { least: 0, greatest: 0 }, 1200, 0       => :met
  Bounds { least: 0, greatest: 0 }, 0, 50         => :absent
}
