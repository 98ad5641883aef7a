// Bounds each child's playing time over the best accounts of a match, which are those that need the
// fewest mistakes in the notes.
import ./accounts { Span, count_mistakes, seconds_played }
import ./search { Bias, no_bias }

pub data Bounds { least: Int, greatest: Int }

pub fn fewest_mistakes(spans: [Span]) -> Int {
  count_mistakes(spans, search.solve(spans, no_bias).account())
}

pub fn playing_time(spans: [Span], child: Size) -> Bounds {
  shortest = search.solve(spans, Bias { child, per_second: 1 }).account()
  longest = search.solve(spans, Bias { child, per_second: -1 }).account()
  Bounds {
    least: seconds_played(spans, shortest, child),
    greatest: seconds_played(spans, longest, child),
  }
}
