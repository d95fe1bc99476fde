import ./sample_towers { line, millions, sample_tower }
import ./tower { FilledLayer }

test "the gaps are the unsigned shares and the room between layers, but not the deductible" {
  cover = cover_of(sample_tower())
  expect cover.gaps == [
    Gap { position: 1, from: 10_000_000, to: 20_000_000, share: 25, amount: 2_500_000 },
    Gap { position: none, from: 20_000_000, to: 30_000_000, share: 100, amount: 10_000_000 },
  ]
  expect cover.placed == 36_500_000 and cover.share_placed() == 74.48
}

test "a tower with a tiny gap isn't called fully placed" {
  full = FilledLayer { layer: millions(0, 900), lines: [line("ace", 100)] }
  nearly = FilledLayer { layer: millions(900, 901), lines: [line("ace", 99.99)] }
  expect cover_of([full]).share_placed() == 100
  expect cover_of([full, nearly]).share_placed() == 99.99
}

test "a gap is listed even if its part of a tiny layer rounds to nothing" {
  tiny = FilledLayer { layer: layers.Layer { from: 0, to: 0.01 }, lines: [line("ace", 60)] }
  expect cover_of([tiny]).gaps == [Gap { position: 0, from: 0, to: 0.01, share: 40, amount: 0 }]
}

expect cover_of([]).gaps.is_empty() and cover_of([]).share_placed() == 0
