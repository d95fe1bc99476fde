// The rounds of quoting that a placement goes through. They're counted from 0, as layers are.
import bytes { Bytes }
import json { Json }
import ./layers { Layer }
import ./money { Amount }
import ./placement { Stage }

// People count them from 1.
pub fn shown_number(number: Int) -> Int { number + 1 }

// The highest price for 100% of a layer that the broker will sign.
pub type Cap = Amount where it > 0, "Enter a cap above zero, or leave it blank."

pub fn is_above_cap(price: Amount, cap: Cap?) -> Bool { cap is some(highest) and price > highest }

// A layer that a round offers. Only the broker ever sees its cap.
pub data Lot { cap: Cap? = none }

// `lots` goes by the layers' positions, and has none for a layer that the round leaves out.
// `panel_ids` has the account ids of the insurers who are chosen for it.
pub data Round { lots: List<Lot?> = [], panel_ids: List<Text> = [], stage: Stage = :draft }

// Saved rows have the field under this name, and so does a page that was open before a deploy.
pub Round is Json, Bytes { panel_ids as "panel" }

pub fn Round.offers(self, position: Int) -> Bool { @lots.get(position) is some(some(_)) }

pub fn Round.cap_on(self, position: Int) -> Cap? { (try @lots.get(position))?.cap }

// Nobody is invited to a draft, whoever is on its panel.
pub fn Round.has_invited(self, insurer_id: Str) -> Bool {
  @stage is not :draft and @panel_ids.has(insurer_id)
}

// A draft's layer as its broker types it, so that the cap stays with it wherever it ends up.
pub data CappedLayer { from: Amount, to: Amount, cap: Cap? = none }
  where from < to, "A layer has to end above its start."

pub fn CappedLayer.layer(self) -> Layer { Layer { from: @from, to: @to } }

pub fn with_caps(layers: [Layer], round: Round) -> List<CappedLayer> {
  List.filled_by(layers.size, position => CappedLayer {
    from: layers[position].from,
    to: layers[position].to,
    cap: round.cap_on(position),
  })
}
