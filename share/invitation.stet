// What the server sends an insurer of one placement, and what their own lines in it come to.
import ./layers { Layer, Layers, positions_of }
import ./money { Money }
import ./own_loss { Holding }
import ./placement { Risk, Stage }
import ./quotes { Terms }
import ./shares { Share, share_of }

// A placement as one insurer sees it. It has just the rounds that they were invited to, in order,
// of which there's at least one.
pub data Invitation {
  key id: Text,
  broker: Text,
  risk: Risk,
  stage: Stage,
  layers: Layers,
  rounds: List<OwnRound>,
}

// It has just the layers that the round offers.
pub data OwnRound { stage: Stage, layers: List<OwnLayer> }

// One layer in one round, with the insurer's own quote for it if they've sent one. It has the share
// that's `open` until the round ends, and after closing the share that their quote was signed for.
// `own_round` is the round's place in their invitation, which needn't be its number.
pub data OwnLayer {
  placement_id: Text,
  own_round: Int,
  key position: Int,
  layer: Layer,
  open: Share?,
  terms: Terms?,
  signed: Share?,
}

pub fn Invitation.latest(self) -> read OwnRound { @rounds[@latest_own_round()] }

pub fn Invitation.latest_own_round(self) -> Int { @rounds.size - 1 }

// The layer at this position, once for each of their rounds that offered it.
pub fn Invitation.layer_by_round(self, position: Int) -> List<OwnLayer> {
  @rounds.flat_map(round => round.layers.filter(own => own.position == position))
}

// ## Their money

pub fn OwnLayer.is_signed(self) -> Bool { (@signed else 0) > 0 }

pub fn OwnLayer.premium(self) -> Money { share_of(@terms?.price else 0, @signed else 0) }

// Their lines on one layer count as one share.
pub fn share_held(by_round: [OwnLayer]) -> Share { by_round.sum(own => own.signed else 0) }

pub fn premium_for(lines: [OwnLayer]) -> Money { lines.sum(own => own.premium()) }

// All that they're signed for, on any layer and in any round.
pub fn Invitation.lines(self) -> List<OwnLayer> {
  @rounds.flat_map(round => round.layers).filter(own => own.is_signed())
}

// There's one for each of the tower's layers.
pub fn Invitation.holdings(self) -> List<Holding> {
  positions_of(@layers).map(position => Holding {
    layer: @layers[position],
    share: share_held(@layer_by_round(position)),
  })
}
