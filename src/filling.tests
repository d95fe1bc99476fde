import ../share/layers { millions }
import ../share/money { Amount }
import ../share/quotes { OfferedShare }

pub fn quote(
  insurer_id: Str,
  price: Amount,
  share: OfferedShare,
  minimum: Share = 0,
  sent_after: Duration = 0s,
) -> Quote {
  Quote { insurer_id, terms: Terms { price, share, minimum }, sent_at: Moment.epoch() + sent_after }
}

fn signed_from(quotes: [Quote]) -> Text {
  lines = fill(millions(0, 10), quotes).lines
  lines.map(line => "{line.quote.insurer_id} {shares.percent(line.signed)}").join(", ")
}

test "the cheapest are signed first, and the last is trimmed to fit" {
  quotes = [quote("c", 300, 50), quote("a", 100, 40), quote("d", 400, 10), quote("b", 200, 35.5)]
  expect signed_from(quotes) == "a 40%, b 35.5%, c 24.5%, d 0%"
}

test "a share that's trimmed below its minimum passes to the next quote" {
  quotes = [quote("a", 100, 80), quote("b", 200, 50, minimum: 20.01), quote("c", 300, 50)]
  expect signed_from(quotes) == "a 80%, b 0%, c 20%"
}

test "a share that's trimmed to exactly its minimum is signed" {
  expect signed_from([quote("a", 100, 80), quote("b", 200, 50, minimum: 20)]) == "a 80%, b 20%"
}

test "what no quote will take is left as a gap" {
  quotes = [quote("a", 100, 70), quote("b", 200, 100, minimum: 100), quote("c", 300, 10)]
  expect signed_from(quotes) == "a 70%, b 0%, c 10%"
  expect fill(millions(0, 10), quotes).gap() == 20
  expect fill(millions(0, 10), []).gap() == 100
}

test "a tie on price goes to the earlier quote, and then to the first that's listed" {
  late = quote("late", 100, 60, sent_after: 1ms)
  expect signed_from([late, quote("b", 100, 60), quote("a", 100, 60)]) == "b 60%, a 40%, late 0%"
}

test "each insurer earns its signed share of its own price" {
  filled = fill(millions(0, 10), [quote("a", 100_000, 60), quote("b", 150_000, 60)])
  expect filled.lines.map(line => line.premium()) == [60_000, 60_000]
  expect filled.premium() == 120_000
}
