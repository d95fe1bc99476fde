// A tower once it has been filled.
import bytes { Bytes }
import json { Json }
import ./layers { Layer, are_stacked }
import ./money { Money }
import ./quotes { Quote }
import ./rounds { Cap, is_above_cap }
import ./shares { Percent, Share, percent, share_of }

// A quote, the share that it was signed for, which is 0 if it got none, and the number of the
// round that it's from.
pub data Line { quote: Quote, signed: Share, round_number: Int = 0 }
  where signed == 0 or quote.terms.minimum <= signed <= quote.terms.share

// Saved towers have the field under this name, and so does a page that was open before a deploy.
pub Line is Json, Bytes { round_number as "round" }

// `lines` has every quote for the layer from the closed rounds, by round and then cheapest first.
// Because of the `where`, a layer that's filled beyond 100% can't be built, saved or sent.
pub data FilledLayer { layer: Layer, lines: List<Line> } where 0 <= total_signed(lines) <= 100

// The broker is sent all of it.
pub FilledLayer is Json

// The filled layers, from the bottom up.
pub type Tower = List<FilledLayer> where are_stacked(layers_of(it))

pub fn layers_of(filled: [FilledLayer]) -> List<Layer> { filled.map(it => it.layer) }

pub fn total_signed(lines: [Line]) -> Percent { lines.sum(line => line.signed) }

pub fn FilledLayer.placed(self) -> Share { total_signed(@lines) }

// The share that nobody was signed for.
pub fn FilledLayer.gap(self) -> Share { 100 - @placed() }

// What the insurer earns, which is its signed share of its own price.
pub fn Line.premium(self) -> Money { share_of(@quote.terms.price, @signed) }

pub fn FilledLayer.premium(self) -> Money { @lines.sum(line => line.premium()) }

// Returns none if the insurer didn't quote in the round that has this number.
pub fn FilledLayer.signed_for(self, number: Int, insurer_id: Str) -> Share? {
  claim if result is some(share) {
    any line in @lines {
      line.round_number == number and line.quote.insurer_id == insurer_id and line.signed == share
    }
  } else {
    every line in @lines {
      line.round_number != number or line.quote.insurer_id != insurer_id
    }
  }

  @lines.first_where(it => it.round_number == number and it.quote.insurer_id == insurer_id)?.signed
}

// All that an insurer is signed for on this layer, over every round.
pub fn FilledLayer.held_by(self, insurer_id: Str) -> Share { share_in(@lines, insurer_id) }

fn share_in(lines: [Line], insurer_id: Str) -> Percent {
  lines.sum(line => if line.quote.insurer_id == insurer_id { Percent(line.signed) } else { 0 })
}

// An insurer's lines on one layer, as one share.
pub data Stake { insurer_id: Text, share: Share }

// Each takes the place of its insurer's first signed line. A quote that got nothing has no place.
pub fn FilledLayer.stakes(self) -> List<Stake> {
  claim result.sum(stake => stake.share) == total_signed(@lines)
  claim result.all_distinct(stake => stake.insurer_id)
  claim every stake in result { stake.share == @held_by(stake.insurer_id) }
  claim every id: Text {
    @held_by(id) == 0 or any stake in result { stake.insurer_id == id }
  }

  var held = Map<Text, Percent>()
  for at, line in @lines {
    invariant held.values().sum() == total_signed(@lines[..at])
    invariant every id: Text { (held.get(id) else 0) == share_in(@lines[..at], id) }
    invariant every _, share in held { 0 <= share <= total_signed(@lines[..at]) }

    if line.signed > 0 { held.get_or_insert(line.quote.insurer_id, 0) += line.signed }
  }

  held.map((insurer_id, share) => Stake { insurer_id, share })
}

// Says why the line at this position got what it did, under its round's cap.
pub fn FilledLayer.outcome_at(self, rank: Int, cap: Cap?) -> Text {
  (line, room) = (@lines[rank], 100 - total_signed(@lines[..rank]))
  if line.signed == line.quote.terms.share { return "Signed in full" }
  if line.signed > 0 { return "Trimmed to fit" }
  if is_above_cap(line.quote.terms.price, cap) { return "Above your cap" }
  if room == 0 { "Layer already full" } else { "Passed over, only {percent(room)} left" }
}
