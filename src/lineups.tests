import ./exhaustive
import ./sketch { small_match }
import ./timeline

fn summary(body: Str) -> List<Text> {
  game = small_match(body)
  stretches(timeline.build(game).spans, game.periods).map(stretch => {
    "{stretch.period}: {stretch.start / 60}-{stretch.end / 60} {stretch.certain} {stretch.possible}"
  })
}

test "a stretch runs until something changes, or the period ends" {
  expect summary("0 start; 0 lineup 1 2; 3 goal 1; 5 sub off 1; 9 end; 9 same; 9 start; 20 end")
    == ["1: 0-5 [0, 1] []", "1: 5-9 [1] [2, 3]", "2: 9-20 [1] [2, 3]"]
}

test "the lineups match a search of every account" (seed: u64) {
  var spans = each(exhaustive.random_spans(seed), exhaustive.confirmed_spans(seed))
  var periods = List<Period>()
  for at in 0..spans.size {
    spans[at].start = at * 20_000
    periods.push(Period { start: at * 20_000, end: (at + 1) * 20_000 })
  }

  best = exhaustive.best_candidates(spans)
  found = stretches(spans, periods)
  expect found.size == spans.count(span => span.seconds > 0)
  for stretch in found {
    for child in 0..exhaustive.child_count {
      on = best.count(candidate => exhaustive.is_on(candidate.lineups[stretch.period - 1], child))
      expect stretch.certain.has(child) == (on == best.size)
      expect stretch.possible.has(child) == (0 < on < best.size)
    }
  }
}
