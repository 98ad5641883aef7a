// Why adding up a child's spans is the same as counting their seconds one by one.
part of timeline

// If a time falls between two notes, then the notes that have happened are those before it.
proof fn notes_by(ordered: [Note], at: Int, second: Int) {
  require 0 <= at <= ordered.size
  require every other in 0..ordered.size { (ordered[other].time <= second) == (other < at) }
  claim ordered.count(note => note.time <= second) == at

  if ordered.size > 0 {
    notes_by(ordered[..ordered.size - 1], min(at, ordered.size - 1), second)
  }
}

// The part of a child's available time that's before the stopwatch reads `until`.
spec fn available_until(spans: [Span], child: Int, until: Int) -> Int {
  span = spans.last() else return 0
  available_until(spans[..spans.size - 1], child, until)
    + if is_away(span, child) { 0 } else { max(min(until - span.start, span.seconds), 0) }
}

proof fn one_more_second(spans: [Span], child: Int, second: Int, is_there: Bool) {
  require every span in spans {
    if span.covers(second) { is_away(span, child) != is_there }
  }

  claim available_until(spans, child, second + 1)
    == available_until(spans, child, second)
      + if is_there { spans.count(span => span.covers(second)) } else { 0 }

  if spans.size > 0 {
    one_more_second(spans[..spans.size - 1], child, second, is_there)
  }
}

proof fn seconds_add_up(game: Match, spans: [Span], child: Int, until: Int) {
  require 0 <= child < game.roster.size, 0 <= until <= seconds_per_day
  require every span in spans { is_legal(game, span) and follows_attendance(game, span) }
  require counts_play_once(game, spans, seconds_per_day)
  claim available_until(spans, child, until) == game.seconds_there(child, until)

  if until > 0 {
    seconds_add_up(game, spans, child, until - 1)
    one_more_second(spans, child, until - 1, game.is_there(child, until - 1))
  }
}

proof fn all_is_available_in_a_day(game: Match, spans: [Span], child: Int) {
  require every span in spans { is_legal(game, span) }
  claim available_until(spans, child, seconds_per_day) == seconds_available(spans, child)

  if spans.size > 0 {
    all_is_available_in_a_day(game, spans[..spans.size - 1], child)
  }
}
