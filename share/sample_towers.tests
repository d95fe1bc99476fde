// Layers and towers for tests, here and on the server.
import ./layers { Layer }
import ./money { Money }
import ./quotes { OfferedShare, Quote, Terms }
import ./tower { FilledLayer, Line, Tower }

// A layer between two numbers of millions.
pub fn millions(from: Int, to: Int) -> Layer {
  Layer { from: Money(from * 1_000_000), to: Money(to * 1_000_000) }
}

pub fn line(insurer_id: Str, share: OfferedShare) -> Line {
  terms = Terms { price: 1, share, minimum: 0 }
  Line { quote: Quote { insurer_id, terms, sent_at: Moment.epoch() }, signed: share }
}

// It has a deductible of 1m, a gap of 25% in the second layer, and nothing from 20m to 30m.
pub fn sample_tower() -> Tower {
  [
    FilledLayer { layer: millions(1, 10), lines: [line("ace", 60), line("bolt", 40)] },
    FilledLayer { layer: millions(10, 20), lines: [line("ace", 75)] },
    FilledLayer { layer: millions(30, 50), lines: [line("cove", 100)] },
  ]
}
