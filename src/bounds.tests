import ./exhaustive
import ./sketch { confirming, span }

test "two sightings show a missed substitution, and a third shows who went off" {
  spans = [
    span(0, 2, 2, "FF."),
    span(600, 2, 0, "..."),
    span(0, 2, 0, "..F"),
    span(300, 2, 0, "..."),
    span(0, 2, 0, "F.F"),
    span(100, 2, 0, "..."),
    span(0, 2, 0, "..F"),
  ]
  expect fewest_mistakes(spans) == 1
  expect playing_time(spans, 0) == Bounds { least: 1000, greatest: 1000 }
  expect playing_time(spans, 1) == Bounds { least: 0, greatest: 600 }
  expect playing_time(spans, 2) == Bounds { least: 400, greatest: 1000 }
}

test "a whole day of play isn't worth one more mistake" {
  spans = [span(0, 1, 1, "F."), span(86_400, 1, 0, "..")]
  expect playing_time(spans, 1) == Bounds { least: 0, greatest: 0 }
}

test "a confirmation is obeyed, however many mistakes and however much time that takes" {
  confirmed = confirming(span(86_400, 1, 0, "FB"), each((0, false), (1, true)))
  sightings = List.filled(5, span(0, 1, 0, "FB"))
  spans = [span(0, 1, 1, "FB")] + sightings + [confirmed] + sightings
  expect fewest_mistakes(spans) == 4
  expect playing_time(spans, 0) == Bounds { least: 0, greatest: 0 }
  expect playing_time(spans, 1) == Bounds { least: 86_400, greatest: 86_400 }
}

test "the bounds match a search of every account" (seed: u64) {
  spans = each(exhaustive.random_spans(seed), exhaustive.confirmed_spans(seed))
  best = exhaustive.best_candidates(spans)
  expect fewest_mistakes(spans) == best[0].mistakes
  for child in 0..exhaustive.child_count {
    times = best.map(candidate => candidate.seconds(spans, child))
    bounds = playing_time(spans, child)
    expect bounds.least == times.min() and bounds.greatest == times.max()
  }
}

test "one sighting of a child who should be on the bench can only widen the bounds" (seed: u64) {
  spans = exhaustive.random_spans(seed)
  best = exhaustive.best_candidates(spans)
  for at, span in spans {
    for child, mark in span.marks {
      may_be_on = best.any(candidate => exhaustive.is_on(candidate.lineups[at], child))
      if mark != :unseen or may_be_on { continue }

      var sighted = copy spans
      sighted[at].marks[child] = :on_field
      expect fewest_mistakes(sighted) == fewest_mistakes(spans) + 1
      for anyone in 0..exhaustive.child_count {
        (before, after) = (playing_time(spans, anyone), playing_time(sighted, anyone))
        expect after.least <= before.least and before.greatest <= after.greatest
      }
    }
  }
}
