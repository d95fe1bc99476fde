import ./quotes { OfferedShare }
import ./sample_towers { line, millions }
import ./tower { FilledLayer }

fn held_by_ace() -> List<Holding> {
  [
    Holding { layer: millions(1, 11), share: 45 },
    Holding { layer: millions(11, 31), share: 80 },
    Holding { layer: millions(31, 51), share: 0 },
  ]
}

test "an insurer pays their share of the part of a loss that falls in each layer" {
  own = own_loss(held_by_ace(), 21_000_000)
  expect own.parts.map(part => (part.amount, part.payment))
    == [(10_000_000, 4_500_000), (10_000_000, 8_000_000), (0, 0)]
  expect own.total == 12_500_000 and not own.parts.any(part => part.is_rounded)
  expect own_loss(held_by_ace(), 1_000_000_000_000).total == 20_500_000
  expect most_in_all(held_by_ace()) == 20_500_000
}

test "each layer is rounded by itself, and half a cent goes up" {
  halves = [Layer { from: 0, to: 0.01 }, Layer { from: 5, to: 6 }]
  own = own_loss(halves.map(layer => Holding { layer, share: 50 }), 5.01)
  expect own.parts.map(part => part.payment) == [0.01, 0.01] and own.total == 0.02
}

// This is why an insurer isn't shown the broker's figure.
test "whether the broker gives an insurer an odd cent depends on how the rest is split" {
  (others, by_broker) = each<(List<OfferedShare>, Money)>(([55], 0), ([30, 25], 0.01))
  layer = millions(0, 1)
  lines = [line("ace", 45)] + others.map(share => line("{share}", share))
  expect settle([FilledLayer { layer, lines }], 0.01).by_insurer.get("ace") == by_broker

  own = own_loss([Holding { layer, share: 45 }], 0.01)
  expect own.total == 0 and own.parts[0].is_rounded
}

test "the largest loss is worked out exactly" {
  whole = Holding { layer: Layer { from: 0, to: 1_000_000_000_000 }, share: 99.99 }
  expect own_loss([whole], 999_999_999_999.99).total == 999_899_999_999.99
}
