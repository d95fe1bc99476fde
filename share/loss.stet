// Who pays for a loss. The page works this out itself, so that it can follow a slider.
import ./layers { Layer }
import ./money { Amount, Money }
import ./shares { Share }
import ./tower { FilledLayer, Tower }

pub data Payment { insurer_id: Text, amount: Money }

// The part of a loss that falls in one layer. It has a payment for each of the layer's stakes, and
// `in_gap` is what falls on the share that nobody was signed for.
pub data LayerLoss { amount: Amount, payments: List<Payment>, in_gap: Money }

// Each uninsured part is worked out from the tower, and none of them is just what's left over.
pub data Settlement {
  layers: List<LayerLoss> = [],
  by_insurer: Map<Text, Money> = Map(),  // what each pays over all of its layers, by its id
  deductible: Money = 0,
  in_gaps: Money = 0,
  between_layers: Money = 0,
  above_tower: Money = 0,
}

pub fn Settlement.paid(self) -> Money { @by_insurer.values().sum() }

pub fn Settlement.uninsured(self) -> Money {
  @deductible + @in_gaps + @between_layers + @above_tower
}

pub fn settle(filled: Tower, loss: Amount) -> Settlement {
  claim result.paid() + result.uninsured() == loss
  claim never panics

  // The sum can't be made to balance by a part that's negative, or by charging the wrong insurer.
  claim result.deductible >= 0 and result.between_layers >= 0 and result.above_tower >= 0
  claim result.in_gaps >= 0 and 0 <= result.by_insurer.values().sum() <= loss
  claim every _, total in result.by_insurer { total >= 0 }
  claim result.layers.size == filled.size
  claim every i, part in result.layers { is_fair(part, filled[i], loss) }
  claim every id: Text {
    (result.by_insurer.get(id) else 0) == owed_in_all(result.layers, id)
  }

  // Each uninsured part is under the right heading. With no layers, all of a loss is above them.
  claim result.deductible == if filled.size > 0 { min(loss, filled[0].layer.from) } else { 0 }
  claim result.in_gaps == result.layers.sum(part => part.in_gap)
  claim result.between_layers == range_list(1, filled.size).sum(i => part_under(filled, i, loss))
  claim result.above_tower == max(0, loss - (filled.last()?.layer.to else 0))

  deductible = min(loss, filled.first()?.layer.from else 0)
  var layers = List<LayerLoss>(), by_insurer = Map<Text, Money>()
  var in_gaps: Money = 0, between_layers: Money = 0, reached: Money = deductible
  for at, one in filled {
    invariant reached == if at == 0 { deductible } else { min(loss, filled[at - 1].layer.to) }
    invariant reached == by_insurer.values().sum() + deductible + in_gaps + between_layers
    invariant by_insurer.values().sum() >= 0 and in_gaps >= 0 and between_layers >= 0
    invariant every _, total in by_insurer { total >= 0 }
    invariant every id: Text { (by_insurer.get(id) else 0) == owed_in_all(layers, id) }
    invariant in_gaps == layers.sum(part => part.in_gap)
    invariant between_layers == range_list(1, at).sum(i => part_under(filled, i, loss))

    part = settle_layer(one, loss)
    charge(edit by_insurer, part.payments)
    in_gaps += part.in_gap
    between_layers += min(loss, one.layer.from) - reached
    reached = min(loss, one.layer.to)
    layers.push(part)
  }

  Settlement {
    layers,
    by_insurer,
    deductible,
    in_gaps,
    between_layers,
    above_tower: loss - reached,
  }
}

fn charge(edit totals: Map<Text, Money>, payments: [Payment]) {
  proved require every payment in payments { payment.amount >= 0 }
  proved require every _, total in totals { total >= 0 }
  proved require totals.values().sum() + total_of(payments) <= 1_000_000_000_000
  claim every _, total in totals { total >= 0 }
  claim totals.values().sum() == old totals.values().sum() + total_of(payments)
  claim every id: Text {
    (totals.get(id) else 0) == (old totals.get(id) else 0) + owed(payments, id)
  }

  for at, payment in payments {
    invariant every _, total in totals { total >= 0 }
    invariant totals.values().sum() == old totals.values().sum() + total_of(payments[..at])
    invariant every id: Text {
      (totals.get(id) else 0) == (old totals.get(id) else 0) + owed(payments[..at], id)
    }

    totals.get_or_insert(payment.insurer_id, 0) += payment.amount
  }
}

// Any odd cents go to the shares that lost the most by being rounded down.
fn settle_layer(filled: FilledLayer, loss: Amount) -> LayerLoss {
  claim total_of(result.payments) + result.in_gap == result.amount
  claim is_fair(result, filled, loss)

  amount = part_in(filled.layer, loss)
  stakes = filled.stakes()
  weights = stakes.map(stake => stake.share.units) + [filled.gap().units]
  split = Money(amount).split_by_weights(weights) else panic("the shares add up to 100%")
  payments =
    List.filled_by(stakes.size, i => Payment { insurer_id: stakes[i].insurer_id, amount: split[i] })

  prove payments.all_distinct(payment => payment.insurer_id)
  prove every i in 0..stakes.size {
    is_within_a_cent(payments[i].amount, amount, stakes[i].share)
  }

  prove every id: Text {
    is_within_a_cent(owed(payments, id), amount, filled.held_by(id))
  } by {
    owed_once(payments, id, payments.size)
  }

  LayerLoss { amount, payments, in_gap: split[stakes.size] }
}

// Someone who has at most one payment owes just that.
proof fn owed_once(payments: [Payment], id: Str, count: Int) {
  require 0 <= count <= payments.size and payments.all_distinct(payment => payment.insurer_id)
  claim every i in 0..count {
    if payments[i].insurer_id == id { owed(payments[..count], id) == payments[i].amount }
  }

  claim owed(payments[..count], id) == 0 or any i in 0..count { payments[i].insurer_id == id }

  if count > 0 { owed_once(payments, id, count - 1) }
}

// The most that any loss can cost whoever is signed for this share of a layer.
pub fn most_for_share(layer: Layer, share: Share) -> Money {
  claim every part: Amount {
    every paid: Money {
      if part <= layer.to - layer.from and is_within_a_cent(paid, part, share) { paid <= result }
    }
  }

  claim is_within_a_cent(result, layer.to - layer.from, share)

  // This rounds up, since an odd cent can fall to any share.
  Money.units((layer.limit().units * share.units + 9_999) / 10_000)
}

// The most that any loss can cost an insurer, over all of their layers.
pub fn most_for_insurer(filled: Tower, id: Str) -> Money {
  claim every loss: Amount { (settle(filled, loss).by_insurer.get(id) else 0) <= result }

  prove every loss: Amount {
    owed_in_all(settle(filled, loss).layers, id) <= filled.sum(one => most_in_layer(one, id))
  } by {
    layers_stay_within(settle(filled, loss).layers, filled, loss, id, filled.size)
  }

  filled.sum(one => most_in_layer(one, id))
}

fn most_in_layer(filled: FilledLayer, id: Str) -> Money {
  most_for_share(filled.layer, filled.held_by(id))
}

proof fn layers_stay_within(
  parts: [LayerLoss],
  filled: [FilledLayer],
  loss: Amount,
  id: Str,
  count: Int,
) {
  require 0 <= count <= parts.size and parts.size == filled.size
  require every i, part in parts { is_fair(part, filled[i], loss) }
  claim owed_in_all(parts[..count], id) <= filled[..count].sum(one => most_in_layer(one, id))

  if count > 0 { layers_stay_within(parts, filled, loss, id, count - 1) }
}

pub fn part_in(layer: Layer, loss: Amount) -> Amount { min(loss, layer.to) - min(loss, layer.from) }

// The layer takes just what's over its start, up to its limit, and everyone bears their own share,
// in one payment for all of their lines.
spec fn is_fair(part: LayerLoss, filled: FilledLayer, loss: Amount) -> Bool {
  part.amount == max(0, min(loss - filled.layer.from, filled.layer.to - filled.layer.from))
    and is_within_a_cent(part.in_gap, part.amount, filled.gap())
    and part.payments.all_distinct(payment => payment.insurer_id)
    and every id: Text {
      is_within_a_cent(owed(part.payments, id), part.amount, filled.held_by(id))
    }
}

// The part of a loss that falls between the layer at this position and the one under it.
pub spec fn part_under(filled: [FilledLayer], position: Int, loss: Amount) -> Money {
  max(0, min(loss, filled[position].layer.from) - filled[position - 1].layer.to)
}

// The difference is under a cent, so a share of 0% pays exactly nothing.
pub spec fn is_within_a_cent(paid: Money, whole: Money, share: Share) -> Bool {
  -10_000 < paid.units * 10_000 - whole.units * share.units < 10_000
}

spec fn total_of(payments: [Payment]) -> Money { payments.sum(payment => payment.amount) }

pub spec fn owed(payments: [Payment], id: Str) -> Money {
  payments.sum(payment => if payment.insurer_id == id { payment.amount } else { 0 })
}

pub spec fn owed_in_all(layers: [LayerLoss], id: Str) -> Money {
  layers.sum(part => owed(part.payments, id))
}
