// A tower once it has been filled.
import json { Json }
import ./layers { Layer, are_stacked }
import ./money { Money }
import ./quotes { Quote }
import ./rounds { Cap, is_above_cap }
import ./shares { Percent, Share, percent, share_of }

// A quote, the share that it was signed for, which is 0 if it got none, and the round that it's
// from.
pub data Line { quote: Quote, signed: Share, round: Int = 0 }
  where signed == 0 or quote.terms.minimum <= signed <= quote.terms.share

// `lines` has every quote for the layer, cheapest first. Because of the `where`, a layer that's
// filled beyond 100% can't be built, saved or sent.
pub data FilledLayer { layer: Layer, lines: List<Line> } where 0 <= total_signed(lines) <= 100

// The broker is sent all of it.
pub FilledLayer is Json

// The filled layers, from the bottom up.
pub type Tower = List<FilledLayer> where are_stacked(layers_of(it))

pub fn layers_of(filled: [FilledLayer]) -> List<Layer> { filled.map(it => it.layer) }

pub fn total_signed(lines: [Line]) -> Percent { lines.sum(line => line.signed) }

pub fn FilledLayer.placed(self) -> Share { total_signed(@lines) }

// The share that nobody was signed for.
pub fn FilledLayer.gap(self) -> Share { 100 - @placed() }

// What the insurer earns, which is its signed share of its own price.
pub fn Line.premium(self) -> Money { share_of(@quote.terms.price, @signed) }

pub fn FilledLayer.premium(self) -> Money { @lines.sum(line => line.premium()) }

// Returns none if the insurer didn't quote.
pub fn FilledLayer.signed_for(self, insurer_id: Str) -> Share? {
  claim if result is some(share) {
    any line in @lines { line.quote.insurer_id == insurer_id and line.signed == share }
  } else {
    every line in @lines { line.quote.insurer_id != insurer_id }
  }

  @lines.first_where(line => line.quote.insurer_id == insurer_id)?.signed
}

// Says why the line at this position got what it did, under its round's cap.
pub fn FilledLayer.outcome_at(self, rank: Int, cap: Cap?) -> Text {
  (line, room) = (@lines[rank], 100 - total_signed(@lines[..rank]))
  if line.signed == line.quote.terms.share { return "Signed in full" }
  if line.signed > 0 { return "Trimmed to fit" }
  if is_above_cap(line.quote.terms.price, cap) { return "Above your cap" }
  if room == 0 { "Layer already full" } else { "Passed over, only {percent(room)} left" }
}
