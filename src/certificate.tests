import ./search
import ./sketch { lineups, span }

test "only the cheapest account passes, and only with prices that show it" {
  spans = [span(60, 1, 1, "..x"), span(30, 1, 0, "...")]
  bias = Bias { child: 0, per_second: -1 }
  prices = search.solve(spans, bias).prices()
  expect is_cheapest(spans, bias, lineups("100 100"), prices)
  expect not is_cheapest(
    spans,
    bias,
    lineups(each("010 010", "100 010", "110 100", "001 001")),
    prices,
  )

  free = Prices { place: 0, change: 0, entry: [0, 0, 0] }
  expect not is_cheapest(spans, bias, lineups("010 010"), [free, free])
  expect not is_cheapest(spans, bias, lineups("100 100"), [])
}
