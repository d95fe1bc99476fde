// The layers of a tower.
import ./money { Amount, Currency }
import ./shares { Percent }

// More than this couldn't be drawn legibly.
pub const max_layers = 20

// The band of a loss between two amounts.
pub data Layer { from: Amount, to: Amount } where from < to, "A layer has to end above its start."

// A tower's layers, from the bottom up. There may be room between them, which nobody insures.
pub type Layers = List<Layer> where it.size <= max_layers and are_stacked(it)

// The most that a layer's insurers pay between them.
pub fn Layer.limit(self) -> Amount { @to - @from }

// The market's way of writing a layer, as in "$15m xs $10m" for the band from $10m to $25m.
pub fn Layer.label(self, currency: Currency) -> Text {
  "{currency.short(@limit())} xs {currency.short(@from)}"
}

// A price as a percentage of the limit, by which the market compares layers of different sizes.
pub fn Layer.rate_on_line(self, price: Amount) -> Percent {
  Percent.from_ratio(price.units * 100, @limit().units, :half_up) else panic("a limit isn't 0")
}

pub fn are_stacked(layers: [Layer]) -> Bool {
  claim result == every i in 1..layers.size { layers[i - 1].to <= layers[i].from }

  find_overlap(layers) is none
}

// Returns the position of the first layer that starts before the one under it has ended.
pub fn find_overlap(layers: [Layer]) -> Int? {
  for i in 1..layers.size {
    if layers[i].from < layers[i - 1].to { return i }
  }

  none
}

// The amount at which the highest layer ends.
pub fn top_of(layers: [Layer]) -> Amount { layers.last()?.to else 0 }

// What brokers call the layer at this position from the bottom.
pub table layer_name(position: Int) -> Text {
  0    => "Primary"
  1    => "1st excess"
  2    => "2nd excess"
  3    => "3rd excess"
  else => "{position}th excess"
}

// The position of each layer, from 0 at the bottom.
pub fn positions_of(layers: [Layer]) -> List<Int> { List.filled_by(layers.size, i => i) }
