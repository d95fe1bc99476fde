import ./sample_towers { line, millions, sample_tower }
import ./tower { Line }

test "a loss that goes through the whole tower" {
  settled = settle(sample_tower(), 53_000_000)
  totals = settled.by_insurer
  expect totals.keys() == ["ace", "bolt", "cove"]
  expect totals.values() == [12_900_000, 3_600_000, 20_000_000]
  expect settled.deductible == 1_000_000 and settled.in_gaps == 2_500_000
  expect settled.between_layers == 10_000_000 and settled.above_tower == 3_000_000
}

test "a loss that stops between two layers" {
  settled = settle(sample_tower(), 24_000_000)
  expect settled.between_layers == 4_000_000 and settled.above_tower == 0
  expect settled.by_insurer.get("cove") == 0
}

test "no insurer pays until the loss is over the deductible" {
  settled = settle(sample_tower(), each(0, 0.01, 1_000_000))
  expect settled.paid() == 0 and settled.uninsured() == settled.deductible
  expect settle(sample_tower(), 1_000_000.01).by_insurer.values() == [0.01, 0, 0]
}

test "an odd cent is paid by someone, and isn't left uninsured in a full layer" {
  thirds = [line("ace", 33.33), line("bolt", 33.34), line("cove", 33.33)]
  settled = settle([FilledLayer { layer: millions(0, 1), lines: thirds }], 1)
  expect settled.by_insurer.values() == [0.33, 0.34, 0.33] and settled.uninsured() == 0
}

// Odd cents are shared afresh for each loss, so the dearest loss needn't be the largest.
test "the most that an insurer could pay allows for an odd cent" {
  lines = [line("ace", 42.86), line("bolt", 42.86), line("cove", 14.28)]
  filled: Tower = [FilledLayer { layer: Layer { from: 0, to: 100.11 }, lines }]
  expect settle(filled, 100.11).by_insurer.get("cove") == 14.29
  expect settle(filled, 100.10).by_insurer.get("cove") == 14.30
  expect most_for_insurer(filled, "cove") == 14.30
}

test "the most that an insurer could pay adds up their own lines, and no others" {
  most = ["ace", "bolt", "cove", "dune"].map(id => most_for_insurer(sample_tower(), id))
  expect most == [12_900_000, 3_600_000, 20_000_000, 0]
}

// Line by line, Bolt would pay a loss of one cent, and Ace could pay up to 40.02.
test "an insurer's lines on one layer count as one share" {
  lines = [line("ace", 30), line("bolt", 35), line("dune", 25), line("ace", 10)]
  filled: Tower = [FilledLayer { layer: Layer { from: 0, to: 100.01 }, lines }]
  expect settle(filled, 0.01).by_insurer.map((id, paid) => (id, paid))
    == [("ace", 0.01), ("bolt", 0), ("dune", 0)]
  expect settle(filled, 50).layers[0].payments.map(it => it.amount) == [20, 17.5, 12.5]
  expect most_for_insurer(filled, "ace") == 40.01
}

test "a tie for an odd cent goes to the first signed line, and not to a quote that got nothing" {
  (ace, bolt) = (line("ace", 25), line("bolt", 50))
  (lines, payer) = each<(List<Line>, Text)>(
    ([ace, bolt, ace], "ace"),
    ([Line { ..ace, signed: 0 }, bolt, ace, ace], "bolt"),
  )
  expect settle([FilledLayer { layer: millions(0, 1), lines }], 0.01).by_insurer.get(payer) == 0.01
}

test "the largest loss is shared exactly" {
  whole = Layer { from: 0, to: 1_000_000_000_000 }
  settled = settle([FilledLayer { layer: whole, lines: [line("ace", 99.99)] }], 999_999_999_999.99)
  expect settled.paid() == 999_899_999_999.99 and settled.uninsured() == 100_000_000
}

expect settle([], 5).uninsured() == 5
