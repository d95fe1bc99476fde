// An insurer's side: the placements that they're invited to, and their own quotes.
import calls { Edit, Seen }
import server/backend { Tx, User }
import server/private_rows { Private }
import ../share/invitation { Invitation, OwnLayer, OwnRound }
import ../share/layers { Layer }
import ../share/placement { overall_stage }
import ../share/quotes { Quote, Terms }
import ../share/shares { percent }
import ./access { Offer, offered_positions, open_share, signed_share }
import ./account
import ./refusals { check_taking_quotes }
import ./saved_placement { invited_rounds }
import ./state { QuoteKey, State }
import ./validity { is_valid, quote_at }

export query list(user: User, db: State) -> List<Invitation> {
  access.offers(db, user).map(offer => invitation_to(db, user, offer))
}

export query get(user: User, db: State, id: Text) -> Invitation {
  // Whoever is invited is shown each of their rounds, with what's saved for them on its layers.
  claim succeeds == (db.placements.row(id) is some(row) and invited_rounds(row, user.id).size > 0)
  claim if succeeds and is_valid(db) and db.placements.row(id) is some(placement) {
    result.layers == placement.layers
      and result.rounds.size == invited_rounds(placement, user.id).size
      and every own_round, number in invited_rounds(placement, user.id) {
        shows_round(result.rounds[own_round], db, id, number, user.id)
      }
  }

  invitation_to(db, user, access.offer(db, user, id))
}

spec fn shows_round(shown: OwnRound, db: State, id: Str, number: Int, insurer_id: Str) -> Bool {
  placement = db.placements.row(id) else return false
  round = placement.round(number) else return false
  shown.stage == round.stage
    and shown.layers.map(own => own.position) == offered_positions(round, placement.layers.size)
    and every own in shown.layers {
      placement.layers.get(own.position) == own.layer
        and own.terms == quote_at(db.quotes, id, number, own.position, insurer_id)?.terms
        and own.signed == signed_share(db, id, number, own.position, insurer_id)
        and (own.open is not none) == (round.stage is :open(_))
        and if own.open is some(share) { share == open_share(db, id, own.position) }
    }
}

pub fn invitation_to(db: State, user: User, offer: Offer) -> Invitation {
  rounds = List.filled_by(offer.rounds.size, own_round => round_of(db, user, offer, own_round))
  Invitation {
    id: offer.id,
    broker: account.name_of(db, offer.broker_id),
    risk: offer.risk,
    stage: overall_stage(rounds.map(round => round.stage)),
    layers: offer.layers,
    rounds,
  }
}

pub fn round_of(db: State, user: User, offer: Offer, own_round: Int) -> OwnRound {
  round = offer.rounds[own_round]
  layers = round.positions.map(position => own_layer(db, user, offer, own_round, position))
  OwnRound { stage: round.stage, layers }
}

pub fn own_layer(db: State, user: User, offer: Offer, own_round: Int, position: Int) -> OwnLayer {
  number = offer.rounds[own_round].number
  OwnLayer {
    placement_id: offer.id,
    own_round,
    position,
    layer: offer.layers[position],
    open: access.offered_share(db, user, offer.id, number, position),
    terms: access.own_quote(db, user, offer.id, number, position)?.terms,
    signed: access.own_signed_share(db, user, offer.id, number, position),
  }
}

// Returns the key for the insurer's quote, and the layer as they see it now.
pub fn layer_to_quote(
  db: State,
  user: User,
  id: Str,
  own_round: Int,
  position: Int,
  now: Moment,
) -> (QuoteKey, OwnLayer) {
  spec number = number_of(db, user.id, id, own_round)
  claim succeeds == (open_layer(db, user.id, id, number, position, now) is not none)
  claim if succeeds {
    result.0 == (id, number, position, user.id)
      and open_layer(db, user.id, id, number, position, now) == result.1.layer
      and result.1.open is some(share)
      and share == open_share(db, id, position)
      and if is_valid(db) {
        result.1.terms == quote_at(db.quotes, id, number, position, user.id)?.terms
      }
  }

  offer = access.offer(db, user, id)
  round = offer.rounds.get(own_round) else fail no_such_layer()
  check_taking_quotes(round.stage, :to_insurer(own_round), now)
  if not round.positions.has(position) { fail no_such_layer() }
  ((id, round.number, position, user.id), own_layer(db, user, offer, own_round, position))
}

fn no_such_layer() -> calls.CallError { calls.not_found("You haven't been offered that layer.") }

// Sends a quote for one layer, or changes the one that was sent. It names its round, so that one
// that comes late isn't taken for the next.
export mutation send(
  user: User,
  edit db: State,
  edit tx: Tx,
  id: Text,
  own_round: Int,
  position: Int,
  change: Edit<Terms?>,
) -> Terms? {
  spec number = number_of(old db, user.id, id, own_round)
  spec earlier = quote_at(old db.quotes, id, number, position, user.id)

  // A quote that's in order is never turned away, whatever the cap, and is saved as it was typed.
  claim if is_valid(old db) {
    succeeds
      == (open_layer(old db, user.id, id, number, position, tx.now) is some(layer)
        and change.over(earlier?.terms) returns some(terms)
        and 0 < terms.price <= layer.to - layer.from
        and terms.share <= open_share(old db, id, position))
  }

  claim if succeeds and is_valid(old db) {
    quote_at(db.quotes, id, number, position, user.id) is some(saved)
      and change.over(earlier?.terms) == saved.terms
      and result == saved.terms
      and saved.sent_at
        == if earlier is some(was) and was.terms == saved.terms { was.sent_at } else { tx.now }
  }

  claim db.quotes.differs_only_at(old db.quotes, (id, number, position, user.id))

  (key, current) = layer_to_quote(db, user, id, own_round, position, tx.now)
  terms = change.over(current.terms) else fail calls.invalid("Enter a price and a share.")
  check_price(terms, current.layer)
  open = current.open else panic("it's on offer")
  if terms.share > open {
    fail calls.invalid("Only {percent(open)} of this layer is open.")
  }

  // Saving the form as it was mustn't cost the insurer their place in a tie.
  if current.terms != terms {
    db.quotes.put(key, Private(user.id, Quote { insurer_id: user.id, terms, sent_at: tx.now }))
  }

  terms
}

// This stops a price that can only be a slip. It mustn't look at the cap, which is a secret.
fn check_price(terms: Terms, layer: Layer) {
  if terms.price == 0 { fail calls.invalid("Enter a price above zero.") }
  if terms.price > layer.limit() {
    fail calls.invalid("That price is more than the whole layer could ever pay out.")
  }
}

export mutation withdraw(user: User, edit db: State, edit tx: Tx, seen: Seen<OwnLayer>) {
  spec own = seen.value
  spec number = number_of(old db, user.id, own.placement_id, own.own_round)
  claim if succeeds {
    db.quotes.row((own.placement_id, number, own.position, user.id)) is none
  }

  // Nobody is held to a quote that they try to withdraw in time, from a screen that's up to date.
  claim if open_layer(old db, user.id, own.placement_id, number, own.position, tx.now) is not none
      and get(user, old db, own.placement_id) returns shown
      and shown.rounds.get(own.own_round) is some(round)
      and round.layers.has(own) {
    succeeds
  }

  claim db.quotes.differs_only_at(old db.quotes, (own.placement_id, number, own.position, user.id))

  OwnLayer { placement_id, own_round, position, .. } = seen.value
  (key, current) = layer_to_quote(db, user, placement_id, own_round, position, tx.now)
  seen.check_unchanged(current)
  db.quotes.remove(key)
}

// The number of one of an insurer's own rounds. No round is numbered -1.
pub spec fn number_of(db: State, insurer_id: Str, id: Str, own_round: Int) -> Int {
  placement = db.placements.row(id) else return -1
  invited_rounds(placement, insurer_id).get(own_round) else -1
}

// The layer at this position, if the round offers it to the insurer and its deadline hasn't come.
spec fn open_layer(
  db: State,
  insurer_id: Str,
  id: Str,
  number: Int,
  position: Int,
  now: Moment,
) -> Layer? {
  placement = try db.placements.row(id)
  round = try placement.round(number)
  is_open = round.stage is :open(deadline) and now < deadline
  if is_open and round.panel_ids.has(insurer_id) and round.offers(position) {
    placement.layers.get(position)
  } else {
    none
  }
}
