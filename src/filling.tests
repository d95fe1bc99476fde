import ../share/sample_towers { millions }
import ./helpers/values { first_fill, quote }

fn signed_from(quotes: [Quote], cap: Cap? = none) -> Text {
  lines = first_fill(millions(0, 10), quotes, cap: cap).lines
  lines.map(line => "{line.quote.insurer_id} {shares.percent(line.signed)}").join(", ")
}

test "the cheapest are signed first, and the last is trimmed to fit" {
  quotes = [quote("c", 300, 50), quote("a", 100, 40), quote("d", 400, 10), quote("b", 200, 35.5)]
  expect signed_from(quotes) == "a 40%, b 35.5%, c 24.5%, d 0%"
}

test "a share that's trimmed below its minimum passes to the next quote" {
  quotes = [quote("a", 100, 80), quote("b", 200, 50, minimum: 20.01), quote("c", 300, 50)]
  expect signed_from(quotes) == "a 80%, b 0%, c 20%"
}

test "a share that's trimmed to exactly its minimum is signed" {
  expect signed_from([quote("a", 100, 80), quote("b", 200, 50, minimum: 20)]) == "a 80%, b 20%"
}

test "what no quote will take is left as a gap" {
  quotes = [quote("a", 100, 70), quote("b", 200, 100, minimum: 100), quote("c", 300, 10)]
  expect signed_from(quotes) == "a 70%, b 0%, c 10%"
  expect first_fill(millions(0, 10), quotes).gap() == 20
  expect first_fill(millions(0, 10), []).gap() == 100
}

test "a tie on price goes to the earlier quote, and then to the first that's listed" {
  late = quote("late", 100, 60, sent_after: 1ms)
  expect signed_from([late, quote("b", 100, 60), quote("a", 100, 60)]) == "b 60%, a 40%, late 0%"
}

test "each insurer earns its signed share of its own price" {
  filled = first_fill(millions(0, 10), [quote("a", 100_000, 60), quote("b", 150_000, 60)])
  expect filled.lines.map(line => line.premium()) == [60_000, 60_000]
  expect filled.premium() == 120_000
}

test "a quote at the cap is signed, and one that's a cent above it gets nothing" {
  quotes = [quote("c", 200.01, 30), quote("b", 200, 25), quote("a", 100, 45)]
  expect signed_from(quotes, cap: 200) == "a 45%, b 25%, c 0%"
  expect signed_from(quotes, cap: 0.01) == "a 0%, b 0%, c 0%"
}

test "a quote that's above the cap is marked so, even if the layer was full" {
  filled =
    first_fill(millions(0, 10), [quote("a", 1, 100), quote("b", 2, 5), quote("c", 3, 5)], cap: 2)
  expect [0, 1, 2].map(rank => filled.outcome_at(rank, 2))
    == ["Signed in full", "Layer already full", "Above your cap"]
}

test "a further round fills what's open, and a smallest share applies to the new line alone" {
  first = first_fill(millions(0, 10), [quote("a", 500, 70)])
  quotes = [quote("a", 300, 25, minimum: 20), quote("b", 100, 15), quote("c", 400, 30)]
  filled = fill(first, 2, quotes, none)
  expect filled.lines.map(line => (line.round_number, line.quote.insurer_id, line.signed))
    == [(0, "a", 70), (2, "b", 15), (2, "a", 0), (2, "c", 15)]
  expect filled.outcome_at(2, none) == "Passed over, only 15% left" and filled.premium() == 425
}
