// An insurer's side: the placements that they're invited to, and their own quotes.
import calls { Edit, Seen }
import server/backend { Tx, User }
import server/private_rows { Private }
import ../share/layers { Layer, positions_of }
import ../share/placement { Risk, Stage }
import ../share/quotes { Quote, Terms }
import ../share/shares { Share }
import ./access { Offer, signed_share }
import ./account
import ./state { State, check_taking_quotes }
import ./validity { is_valid, quote_at }

// A placement as one insurer sees it.
pub data Invitation { key id: Text, broker: Text, risk: Risk, stage: Stage, layers: List<OwnLayer> }

// One layer, with the insurer's own quote for it if they've sent one, and after closing the share
// that it was signed for.
pub data OwnLayer {
  placement_id: Text,
  key position: Int,
  layer: Layer,
  terms: Terms?,
  signed: Share?,
}

export query list(user: User, db: State) -> List<Invitation> {
  access.offers(db, user).map(offer => invitation_to(db, user, offer))
}

export query get(user: User, db: State, id: Text) -> Invitation {
  // Whoever is invited is shown each layer, with the quote and the share that are saved for them.
  claim succeeds == (db.placements.row(id) is some(row) and row.latest.has_invited(user.id))
  claim if succeeds and is_valid(db) {
    db.placements.row(id)?.layers == result.layers.map(own => own.layer)
      and every position, own in result.layers {
        own.position == position
          and own.terms == quote_at(db.quotes, id, 0, position, user.id)?.terms
          and own.signed == signed_share(db, id, position, user.id)
      }
  }

  invitation_to(db, user, access.offer(db, user, id))
}

fn invitation_to(db: State, user: User, offer: Offer) -> Invitation {
  Invitation {
    id: offer.id,
    broker: account.name_of(db, offer.broker_id),
    risk: offer.risk,
    stage: offer.stage,
    layers: positions_of(offer.layers).map(position => own_layer(db, user, offer, position)),
  }
}

fn own_layer(db: State, user: User, offer: Offer, position: Int) -> OwnLayer {
  layer = offer.layers[position]
  terms = access.own_quote(db, user, offer.id, 0, position)?.terms
  signed = access.own_signed_share(db, user, offer.id, position)
  OwnLayer { placement_id: offer.id, position, layer, terms, signed }
}

fn layer_to_quote(db: State, user: User, id: Str, position: Int, now: Moment) -> OwnLayer {
  offer = access.offer(db, user, id)
  check_taking_quotes(offer.stage, now)
  if not (0 <= position < offer.layers.size) {
    fail calls.not_found("This tower has no such layer.")
  }

  own_layer(db, user, offer, position)
}

// Sends a quote for one layer, or changes the one that was sent.
export mutation send(
  user: User,
  edit db: State,
  edit tx: Tx,
  id: Text,
  position: Int,
  change: Edit<Terms?>,
) -> Terms? {
  spec key = (id, 0, position, user.id)
  spec earlier = quote_at(old db.quotes, id, 0, position, user.id)

  // A quote that's in order is never turned away, and is saved as it was typed.
  claim if is_valid(old db) {
    succeeds
      == (open_layer(old db, user.id, id, position, tx.now) is some(layer)
        and change.over(earlier?.terms) returns some(terms)
        and 0 < terms.price <= layer.to - layer.from)
  }

  claim if succeeds and is_valid(old db) {
    quote_at(db.quotes, id, 0, position, user.id) is some(saved)
      and change.over(earlier?.terms) == saved.terms
      and result == saved.terms
      and saved.sent_at
        == if earlier is some(was) and was.terms == saved.terms { was.sent_at } else { tx.now }
  }

  claim db.quotes.differs_only_at(old db.quotes, key)

  current = layer_to_quote(db, user, id, position, tx.now)
  terms = change.over(current.terms) else fail calls.invalid("Enter a price and a share.")
  check_price(terms, current.layer)

  // Saving the form as it was mustn't cost the insurer their place in a tie.
  if current.terms != terms {
    quote = Quote { insurer_id: user.id, terms, sent_at: tx.now }
    db.quotes.put((id, 0, position, user.id), Private(user.id, quote))
  }

  terms
}

// This stops a price that can only be a slip. It mustn't look at the cap, which is a secret.
fn check_price(terms: Terms, layer: Layer) {
  if terms.price == 0 { fail calls.invalid("Enter a price above zero.") }
  if terms.price > layer.limit() {
    fail calls.invalid("That price is more than the whole layer could ever pay out.")
  }
}

export mutation withdraw(user: User, edit db: State, edit tx: Tx, seen: Seen<OwnLayer>) {
  spec key = (seen.value.placement_id, 0, seen.value.position, user.id)
  claim if succeeds { db.quotes.row(key) is none }

  // Nobody is held to a quote that they try to withdraw in time, from a screen that's up to date.
  claim if open_layer(old db, user.id, key.0, key.2, tx.now) is not none
      and get(user, old db, key.0) returns shown
      and shown.layers.get(key.2) == seen.value {
    succeeds
  }

  claim db.quotes.differs_only_at(old db.quotes, key)

  (id, position) = (seen.value.placement_id, seen.value.position)
  seen.check_unchanged(layer_to_quote(db, user, id, position, tx.now))
  db.quotes.remove((id, 0, position, user.id))
}

// The layer at this position, if the insurer is invited to it and its deadline hasn't come.
spec fn open_layer(db: State, insurer_id: Str, id: Str, position: Int, now: Moment) -> Layer? {
  placement = try db.placements.row(id)
  is_open = placement.latest.stage is :open(deadline) and now < deadline
  if is_open and placement.latest.panel.has(insurer_id) {
    placement.layers.get(position)
  } else {
    none
  }
}
