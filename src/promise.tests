import ./sketch { span }

test "a child who comes late is promised a share of the rest" {
  spans = [span(600, 1, 1, ".x"), span(400, 1, 0, ".."), span(200, 1, 1, ".F")]
  expect standing(spans, spans, 1, 50) == Standing {
    time: Bounds { least: 200, greatest: 200 },
    available: 600,
    promised: 300,
    verdict: :short,
  }
}
