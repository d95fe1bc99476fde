// What a loss would cost one insurer, from just the layers and their own shares. `settle` gives out
// odd cents by comparing everyone's shares, so its last digit would tell them about the others.
import ./layers { Layer }
import ./loss { LayerLoss, most_for_share, owed, owed_in_all, part_in, settle }
import ./money { Amount, Money }
import ./shares { Share, share_of }
import ./tower { Tower }

// An insurer's lines on a layer, as one share, which is 0 if they have none.
pub data Holding { layer: Layer, share: Share }

// `amount` is the part of the loss that falls in the layer. The broker's figure can only differ
// from a payment that `is_rounded`.
pub data OwnPart { amount: Amount, share: Share, payment: Money, is_rounded: Bool }

// It has a part for each holding.
pub data OwnLoss { parts: List<OwnPart>, total: Money }

pub fn most_in_all(holdings: [Holding]) -> Money {
  holdings.sum(held => most_for_share(held.layer, held.share))
}

pub fn own_loss(holdings: [Holding], loss: Amount) -> OwnLoss {
  claim result.parts.size == holdings.size
  claim every i, part in result.parts { is_own_part(part, holdings[i], loss) }
  claim result.total == result.parts.sum(part => part.payment)

  // They're never shown paying more than they were told that they could.
  claim every i, part in result.parts {
    0 <= part.payment <= most_for_share(holdings[i].layer, holdings[i].share)
  }

  claim result.total <= most_in_all(holdings)

  parts = holdings.map(held => own_part(held, loss))
  OwnLoss { parts, total: parts.sum(part => part.payment) }
}

fn own_part(held: Holding, loss: Amount) -> OwnPart {
  amount = part_in(held.layer, loss)
  payment = share_of(amount, held.share)
  is_rounded = payment.units * 10_000 != amount.units * held.share.units
  OwnPart { amount, share: held.share, payment, is_rounded }
}

// The layer takes what's over its start, up to its limit, and they pay their share of that to the
// nearest cent.
spec fn is_own_part(part: OwnPart, held: Holding, loss: Amount) -> Bool {
  part.amount == max(0, min(loss - held.layer.from, held.layer.to - held.layer.from))
    and part.share == held.share
    and -5_000 < part.payment.units * 10_000 - part.amount.units * held.share.units <= 5_000
    and part.is_rounded == (part.amount.units * held.share.units % 10_000 != 0)
}

// Whoever else is in the tower, the broker's trial has the same amounts, but for a cent on a layer
// where the insurer's is rounded.
pub proof fn agrees_with_broker(filled: Tower, id: Str, holdings: [Holding], loss: Amount) {
  spec own = own_loss(holdings, loss)
  spec settled = settle(filled, loss)

  require holdings.size == filled.size
  require every i, held in holdings {
    held.layer == filled[i].layer and held.share == filled[i].held_by(id)
  }

  claim every i, part in own.parts { agrees(part, settled.layers[i], id) }
  claim (own.total - (settled.by_insurer.get(id) else 0)).units.abs()
    <= own.parts.count(part => part.is_rounded)

  totals_agree(own.parts, settled.layers, id, filled.size)
}

spec fn agrees(part: OwnPart, by_broker: LayerLoss, id: Str) -> Bool {
  part.amount == by_broker.amount
    and (part.payment - owed(by_broker.payments, id)).units.abs()
      <= if part.is_rounded { 1 } else { 0 }
}

proof fn totals_agree(parts: [OwnPart], by_broker: [LayerLoss], id: Str, count: Int) {
  require 0 <= count <= parts.size and parts.size == by_broker.size
  require every i, part in parts { agrees(part, by_broker[i], id) }

  spec apart = parts[..count].sum(part => part.payment) - owed_in_all(by_broker[..count], id)
  spec rounded = parts[..count].count(part => part.is_rounded)
  claim -rounded <= apart.units <= rounded

  if count > 0 { totals_agree(parts, by_broker, id, count - 1) }
}
