// What a filled tower covers, and where it doesn't.
import ./layers { top_of }
import ./loss { settle }
import ./money { Amount, Money }
import ./shares { Percent, Share }
import ./tower { Tower, layers_of }

// A share of the band between two amounts that nobody insures. `position` is its layer's, or none
// if it lies between two layers.
pub data Gap { position: Int?, from: Amount, to: Amount, share: Share, amount: Money }

// `gaps` goes from the bottom up. `by_insurer` has the most that each could pay.
pub data Cover { placed: Money, by_insurer: Map<Text, Money>, gaps: List<Gap> }

// The figures are those of a loss that just reaches the top, so they agree with any that's tried.
pub fn cover_of(filled: Tower) -> Cover {
  layers = layers_of(filled)
  total_loss = settle(filled, top_of(layers))
  var gaps = List<Gap>()
  for position, one in filled {
    (below, from, to) = (top_of(layers[..position]), one.layer.from, one.layer.to)
    if position > 0 and below < from {
      gaps.push(Gap { position: none, from: below, to: from, share: 100, amount: from - below })
    }

    if one.gap() > 0 {
      amount = total_loss.layers[position].in_gap
      gaps.push(Gap { position, from, to, share: one.gap(), amount })
    }
  }

  Cover { placed: total_loss.paid(), by_insurer: total_loss.by_insurer, gaps }
}

pub fn Cover.unplaced(self) -> Money { @gaps.sum(gap => gap.amount) }

// How much of the tower above its deductible is insured. This rounds down, so that a tower with an
// uninsured cent is never called 100%.
pub fn Cover.share_placed(self) -> Percent {
  Percent.from_ratio(@placed.units * 100, (@placed + @unplaced()).units, :down) else 0
}
