// The rounds of quoting that a placement goes through. They're counted from 0, as layers are.
import ./layers { Layer }
import ./placement { Stage }

// A layer that a round offers.
pub data Lot {}

// `lots` goes by the layers' positions, and has none for a layer that the round leaves out. `panel`
// has the ids of the invited insurers.
pub data Round { lots: List<Lot?> = [], panel: List<Text> = [], stage: Stage = :draft }

// A first round offers every layer.
pub fn lots_for(layers: [Layer]) -> List<Lot?> { layers.map(_ => some(Lot {})) }

pub fn Round.offers(self, position: Int) -> Bool { @lots.get(position) is some(some(_)) }

// Nobody is invited to a draft, whoever is on its panel.
pub fn Round.has_invited(self, insurer_id: Str) -> Bool {
  @stage is not :draft and @panel.has(insurer_id)
}
