// What a filled tower covers, and where it doesn't.
import ./layers { top_of }
import ./loss { is_within_a_cent, part_under, settle }
import ./money { Amount, Money }
import ./shares { Percent, Share }
import ./tower { FilledLayer, Tower, layers_of }

// A share of the band between two amounts that nobody insures. `position` is its layer's, or none
// if it lies between two layers.
pub data Gap { position: Int?, from: Amount, to: Amount, share: Share, amount: Money }

// `gaps` goes from the bottom up.
pub data Cover { placed: Money, gaps: List<Gap> }

// The figures are those of a loss that just reaches the top, so they agree with any that's tried.
pub fn cover_of(filled: Tower) -> Cover {
  // The cover placed plus the gaps is the whole tower above its deductible.
  claim result.placed + result.unplaced() == height_of(filled)
  claim result.placed >= 0
  claim result.placed == settle(filled, top_of(layers_of(filled))).by_insurer.values().sum()
  claim never panics

  // Every gap is listed with its amount, and nothing else is.
  claim result.gaps.map(place_of) == range_list(0, filled.size).flat_map(i => gaps_at(filled, i))
  claim every gap in result.gaps { is_priced(gap) }

  // The client is never told of the same band twice.
  claim every i in 1..result.gaps.size { result.gaps[i - 1].to <= result.gaps[i].from }

  layers = layers_of(filled)
  total_loss = settle(filled, top_of(layers))
  prove every i in 0..filled.size { filled[i].layer.to <= top_of(layers) }
  var gaps = List<Gap>()
  for position, one in filled {
    invariant gaps.sum(gap => gap.amount)
      == total_loss.layers[..position].sum(part => part.in_gap)
        + range_list(1, position).sum(i => part_under(filled, i, top_of(layers)))
    invariant gaps.map(place_of) == range_list(0, position).flat_map(i => gaps_at(filled, i))
    invariant every gap in gaps { is_priced(gap) }
    invariant every i in 1..gaps.size { gaps[i - 1].to <= gaps[i].from }
    invariant every gap in gaps { position > 0 and gap.to <= filled[position - 1].layer.to }

    (below, from, to) = (top_of(layers[..position]), one.layer.from, one.layer.to)
    if position > 0 and below < from {
      gaps.push(Gap { position: none, from: below, to: from, share: 100, amount: from - below })
    }

    if one.gap() > 0 {
      amount = total_loss.layers[position].in_gap
      gaps.push(Gap { position, from, to, share: one.gap(), amount })
    }
  }

  Cover { placed: total_loss.paid(), gaps }
}

pub fn Cover.unplaced(self) -> Money { @gaps.sum(gap => gap.amount) }

// How much of the tower above its deductible is insured. This rounds down, so that a tower with an
// uninsured cent is never called 100%.
pub fn Cover.share_placed(self) -> Percent {
  spec whole = (@placed + @unplaced()).units
  claim if @placed >= 0 and @unplaced() >= 0 and whole > 0 {
    result.units * whole <= @placed.units * 10_000 < (result.units + 1) * whole
  }

  claim if @placed >= 0 and @unplaced() > 0 { result < 100 }

  Percent.from_ratio(@placed.units * 100, (@placed + @unplaced()).units, :down) else 0
}

spec fn height_of(filled: [FilledLayer]) -> Money {
  if filled.size == 0 { 0 } else { filled[filled.size - 1].layer.to - filled[0].layer.from }
}

// A gap without its amount.
spec data Place { position: Int?, from: Money, to: Money, share: Percent }

spec fn place_of(gap: Gap) -> Place {
  Place { position: gap.position, from: gap.from, to: gap.to, share: gap.share }
}

// Any room under the layer at this position, and then any share of it that nobody signed for.
spec fn gaps_at(filled: [FilledLayer], position: Int) -> [Place] {
  (from, to) = (filled[position].layer.from, filled[position].layer.to)
  below = if position == 0 { from } else { filled[position - 1].layer.to }
  unsigned = 100 - filled[position].lines.sum(line => line.signed)
  room = Place { position: none, from: below, to: from, share: 100 }
  share = Place { position, from, to, share: unsigned }
  (if below < from { [room] } else { [] }) + (if unsigned > 0 { [share] } else { [] })
}

spec fn is_priced(gap: Gap) -> Bool {
  gap.amount >= 0 and is_within_a_cent(gap.amount, gap.to - gap.from, gap.share)
}
