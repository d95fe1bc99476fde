// Proofs that what someone is sent depends only on what they may know. Nothing calls these
// functions. Each asks a query of two states, which may differ in anything else.
import calls { Edit, Seen }
import server/backend { Tx, User }
import server/members { Members }
import ../share/invitation { OwnLayer }
import ../share/quotes { Terms }
import ../share/rounds { Round }
import ./access {
  Offer, find_offer, is_offer_of, offered_positions, open_share, own_placements, signed_share,
}
import ./placements { overview_of, summary_of }
import ./quoting { invitation_to, number_of, own_layer, round_of }
import ./roles { Role }
import ./saved_placement { Placement, invited_rounds, lists }
import ./state { State }
import ./validity { is_valid }

type Outcome<T, E> = replied(T) | refused(E)

fn outcome<T, E>(ask: fn() -> T fails E) -> Outcome<T, E> {
  :replied(ask() catch refusal { return :refused(refusal) })
}

// ## Insurers

// All that an insurer may know of a placement. That's nothing until a round is opened to them. Then
// it's the details, the layers and their own rounds, which may have any numbers, and any others
// around them.
spec fn same_for_insurer(a: State, b: State, insurer_id: Str, id: Str) -> Bool {
  (in_a, in_b) = (own_numbers(a, insurer_id, id), own_numbers(b, insurer_id, id))
  in_a.size == in_b.size
    and if in_a.size > 0 and a.placements.row(id) is some(x) and b.placements.row(id) is some(y) {
      identical((x.broker_id, x.risk, x.layers), (y.broker_id, y.risk, y.layers))
        and a.names.row(x.broker_id) == b.names.row(y.broker_id)
        and every at in 0..in_a.size { same_round(a, in_a[at], b, in_b[at], insurer_id, id) }
    }
}

spec fn own_numbers(db: State, insurer_id: Str, id: Str) -> [Int] {
  if db.placements.row(id) is some(placement) { invited_rounds(placement, insurer_id) } else { [] }
}

// Of one of their rounds, they may know its stage, which layers it offers, their own quotes and
// signed shares, and what's open of a layer while it's on offer. That leaves out the caps, the
// panel, everyone else's quotes and the rest of the tower.
spec fn same_round(a: State, in_a: Int, b: State, in_b: Int, insurer_id: Str, id: Str) -> Bool {
  x = round_in(a, id, in_a) else return false
  y = round_in(b, id, in_b) else return false
  identical(x.stage, y.stage) and every position: Int {
    x.offers(position) == y.offers(position)
      and identical(
        a.quotes.row((id, in_a, position, insurer_id)),
        b.quotes.row((id, in_b, position, insurer_id)),
      )
      and signed_share(a, id, in_a, position, insurer_id)
        == signed_share(b, id, in_b, position, insurer_id)
      and if x.stage is :open(_) and x.offers(position) {
        open_share(a, id, position) == open_share(b, id, position)
      }
  }
}

spec fn round_in(db: State, id: Str, number: Int) -> Round? {
  (try db.placements.row(id)).round(number)
}

pub fn invitation_keeps_secrets(a: State, b: State, user: User, id: Text) -> ProofOnly<Bool>
    fails nothing {
  claim result

  (in_a, in_b) = (outcome(() => quoting.get(user, a, id)), outcome(() => quoting.get(user, b, id)))
  if find_offer(a, user, id) is some(x) and find_offer(b, user, id) is some(y) {
    proof invitations_agree(a, x, b, y, user)
  }

  proof_only(if same_for_insurer(a, b, user.id, id) { identical(in_a, in_b) })
}

pub fn list_keeps_secrets(a: State, b: State, user: User) -> ProofOnly<Bool> fails nothing {
  claim result

  spec is_same = every id: Text { same_for_insurer(a, b, user.id, id) }
  (in_a, in_b) = (outcome(() => quoting.list(user, a)), outcome(() => quoting.list(user, b)))
  (offers_a, offers_b) = (access.offers(a, user), access.offers(b, user))
  spec ids_a = offers_a.map(it => it.id)
  spec ids_b = offers_b.map(it => it.id)
  prove if is_same { identical(ids_a, ids_b) } by {
    same_members_sorted(ids_a, ids_b, (x, y) => x > y)
  }

  prove if is_same {
    every at in 0..offers_a.size { are_offers(a, offers_a[at], b, offers_b[at], user) }
  }

  prove every at in 0..offers_a.size {
    if is_same
        and invitation_to(a, user, offers_a[at]) returns x
        and invitation_to(b, user, offers_b[at]) returns y {
      identical(x, y)
    }
  } by {
    invitations_agree(a, offers_a[at], b, offers_b[at], user)
  }

  proof_only(if is_same { identical(in_a, in_b) })
}

// Nor can they learn more by sending or withdrawing a quote, from the reply or from a refusal.
pub fn sending_keeps_secrets(
  edit a: State,
  edit b: State,
  user: User,
  edit tx: Tx,
  id: Text,
  own_round: Int,
  position: Int,
  change: Edit<Terms?>,
) -> ProofOnly<Bool> fails nothing {
  claim result

  spec was_same = same_for_insurer(a, b, user.id, id)
  spec old_a = a
  spec old_b = b
  if find_offer(a, user, id) is some(x) and find_offer(b, user, id) is some(y) {
    proof checks_agree(a, x, b, y, user, own_round, position)
  }

  in_a = outcome(() => quoting.send(user, edit a, edit tx, id, own_round, position, change))
  in_b = outcome(() => quoting.send(user, edit b, edit tx, id, own_round, position, change))
  prove if was_same { identical(in_a, in_b) }
  prove if was_same { same_for_insurer(a, b, user.id, id) } by {
    stays_same(old_a, old_b, a, b, user.id, id, own_round, position)
  }

  proof_only(
    if was_same {
      identical(in_a, in_b) and same_for_insurer(a, b, user.id, id)
    }
  )
}

pub fn withdrawing_keeps_secrets(
  edit a: State,
  edit b: State,
  user: User,
  edit tx: Tx,
  seen: Seen<OwnLayer>,
) -> ProofOnly<Bool> fails nothing {
  claim result

  id = seen.value.placement_id
  spec was_same = same_for_insurer(a, b, user.id, id)
  spec old_a = a
  spec old_b = b
  if find_offer(a, user, id) is some(x) and find_offer(b, user, id) is some(y) {
    proof checks_agree(a, x, b, y, user, seen.value.own_round, seen.value.position)
  }

  in_a = outcome(() => quoting.withdraw(user, edit a, edit tx, seen))
  in_b = outcome(() => quoting.withdraw(user, edit b, edit tx, seen))
  prove if was_same { identical(in_a, in_b) }
  prove if was_same { same_for_insurer(a, b, user.id, id) } by {
    stays_same(old_a, old_b, a, b, user.id, id, seen.value.own_round, seen.value.position)
  }

  proof_only(
    if was_same {
      identical(in_a, in_b) and same_for_insurer(a, b, user.id, id)
    }
  )
}

// ## Lemmas about insurers

// Two offers that differ only in their rounds' numbers, and whose rows agree.
spec fn same_offer(a: State, x: Offer, b: State, y: Offer, user: User) -> Bool {
  identical(Offer { ..x, rounds: [] }, Offer { ..y, rounds: [] })
    and a.names.row(x.broker_id) == b.names.row(y.broker_id)
    and x.rounds.size == y.rounds.size
    and every at in 0..x.rounds.size {
      identical(x.rounds[at].stage, y.rounds[at].stage)
        and identical(x.rounds[at].positions, y.rounds[at].positions)
        and round_in(a, x.id, x.rounds[at].number)?.panel_ids.has(user.id) == true
        and round_in(b, x.id, y.rounds[at].number)?.panel_ids.has(user.id) == true
        and same_round(a, x.rounds[at].number, b, y.rounds[at].number, user.id, x.id)
    }
}

// Whether these are the user's offers of one placement, in two states that are the same for them.
spec fn are_offers(a: State, x: Offer, b: State, y: Offer, user: User) -> Bool {
  same_for_insurer(a, b, user.id, x.id)
    and x.rounds.size > 0
    and a.placements.row(x.id) is some(in_a)
    and b.placements.row(x.id) is some(in_b)
    and is_offer_of(x, in_a, x.id, user.id)
    and is_offer_of(y, in_b, x.id, user.id)
}

proof fn offers_agree(a: State, x: Offer, b: State, y: Offer, user: User) {
  require are_offers(a, x, b, y, user)
  claim same_offer(a, x, b, y, user)

  prove every at in 0..x.rounds.size {
    own_numbers(a, user.id, x.id).has(x.rounds[at].number)
      and own_numbers(b, user.id, x.id).has(y.rounds[at].number)
  }

  prove every at in 0..x.rounds.size {
    identical(x.rounds[at].positions, y.rounds[at].positions)
  } by {
    if round_in(a, x.id, x.rounds[at].number) is some(one)
        and round_in(b, x.id, y.rounds[at].number) is some(other) {
      positions_agree(one, other, x.layers.size)
    }
  }
}

proof fn positions_agree(x: Round, y: Round, layer_count: Int) {
  require every position: Int { x.offers(position) == y.offers(position) }
  claim identical(offered_positions(x, layer_count), offered_positions(y, layer_count))

  filter_same(range_list(0, layer_count), it => x.offers(it), it => y.offers(it))
}

proof fn layers_agree(a: State, x: Offer, b: State, y: Offer, user: User, at: Int, position: Int) {
  require same_offer(a, x, b, y, user) and 0 <= at < x.rounds.size
  claim if own_layer(a, user, x, at, position) returns in_a
      and own_layer(b, user, y, at, position) returns in_b {
    identical(in_a, in_b)
  }
}

proof fn rounds_agree(a: State, x: Offer, b: State, y: Offer, user: User, at: Int) {
  require same_offer(a, x, b, y, user) and 0 <= at < x.rounds.size
  claim if round_of(a, user, x, at) returns in_a and round_of(b, user, y, at) returns in_b {
    identical(in_a, in_b)
  }

  prove every position in x.rounds[at].positions {
    if own_layer(a, user, x, at, position) returns in_a
        and own_layer(b, user, y, at, position) returns in_b {
      identical(in_a, in_b)
    }
  } by {
    layers_agree(a, x, b, y, user, at, position)
  }
}

proof fn invitations_agree(a: State, x: Offer, b: State, y: Offer, user: User) {
  claim if are_offers(a, x, b, y, user)
      and invitation_to(a, user, x) returns in_a
      and invitation_to(b, user, y) returns in_b {
    identical(in_a, in_b)
  }

  if are_offers(a, x, b, y, user) {
    offers_agree(a, x, b, y, user)
    prove every at in 0..x.rounds.size {
      if round_of(a, user, x, at) returns in_a and round_of(b, user, y, at) returns in_b {
        identical(in_a, in_b)
      }
    } by {
      rounds_agree(a, x, b, y, user, at)
    }
  }
}

// What sending or withdrawing a quote checks it against.
proof fn checks_agree(a: State, x: Offer, b: State, y: Offer, user: User, at: Int, position: Int) {
  claim if are_offers(a, x, b, y, user) { same_offer(a, x, b, y, user) }
  claim if are_offers(a, x, b, y, user)
      and 0 <= at < x.rounds.size
      and own_layer(a, user, x, at, position) returns in_a
      and own_layer(b, user, y, at, position) returns in_b {
    identical(in_a, in_b)
  }

  if are_offers(a, x, b, y, user) {
    offers_agree(a, x, b, y, user)
    if 0 <= at < x.rounds.size { layers_agree(a, x, b, y, user, at, position) }
  }
}

// Both states change the insurer's quote on one layer in the same way, and nothing else.
proof fn stays_same(
  was_a: State,
  was_b: State,
  a: State,
  b: State,
  insurer_id: Str,
  id: Str,
  at: Int,
  position: Int,
) {
  spec key_a = (Text(id), number_of(was_a, insurer_id, id, at), position, Text(insurer_id))
  spec key_b = (Text(id), number_of(was_b, insurer_id, id, at), position, Text(insurer_id))

  require same_for_insurer(was_a, was_b, insurer_id, id)
  require identical(a, State { ..was_a, quotes: a.quotes })
    and a.quotes.differs_only_at(was_a.quotes, key_a)
  require identical(b, State { ..was_b, quotes: b.quotes })
    and b.quotes.differs_only_at(was_b.quotes, key_b)
  require key_a.1 == -1 or identical(a.quotes.row(key_a), b.quotes.row(key_b))

  claim same_for_insurer(a, b, insurer_id, id)
}

// ## Brokers

// All that a broker may know of a placement. That's nothing unless it's theirs, and then it has who
// has quoted on which layer, but no terms. Only once it has closed do they get its tower, which
// `is_valid` says has just the quotes of its own closed rounds.
spec fn same_for_broker(a: State, b: State, broker_id: Str, id: Str) -> Bool {
  identical(owned(a, broker_id, id), owned(b, broker_id, id))
    and if owned(a, broker_id, id) is some(placement) {
      (every insurer_id: Text {
        if lists(placement, insurer_id) { same_invitee(a, b, id, insurer_id) }
      }) and if placement.has_closed() { identical(a.towers.row(id), b.towers.row(id)) }
    }
}

spec fn owned(db: State, broker_id: Str, id: Str) -> Placement? {
  placement = try db.placements.row(id)
  if placement.broker_id == broker_id { placement } else { none }
}

spec fn same_invitee(a: State, b: State, id: Str, insurer_id: Str) -> Bool {
  a.names.row(insurer_id) == b.names.row(insurer_id) and every number: Int {
    every position: Int {
      (a.quotes.row((id, number, position, insurer_id)) is none)
        == (b.quotes.row((id, number, position, insurer_id)) is none)
    }
  }
}

pub fn overview_keeps_secrets(a: State, b: State, user: User, id: Text) -> ProofOnly<Bool>
    fails nothing {
  claim result

  in_a = outcome(() => placements.get(user, a, id))
  in_b = outcome(() => placements.get(user, b, id))
  proof_only(if same_for_broker(a, b, user.id, id) { identical(in_a, in_b) })
}

// Any broker may list the accounts, so those are the same in both.
pub fn insurers_keep_secrets(
  a: State,
  b: State,
  accounts: Members,
  user: User,
  id: Text,
) -> ProofOnly<Bool> fails nothing {
  claim result

  in_a = outcome(() => placements.own_insurers(a, accounts, user, id))
  in_b = outcome(() => placements.own_insurers(b, accounts, user, id))
  proof_only(if same_for_broker(a, b, user.id, id) { identical(in_a, in_b) })
}

pub fn tower_keeps_secrets(a: State, b: State, user: User, id: Text) -> ProofOnly<Bool>
    fails nothing {
  claim result

  spec is_same = is_valid(a) and is_valid(b) and same_for_broker(a, b, user.id, id)
  in_a = outcome(() => placements.filled_tower(user, a, id))
  in_b = outcome(() => placements.filled_tower(user, b, id))
  proof_only(if is_same { identical(in_a, in_b) })
}

pub fn summaries_keep_secrets(a: State, b: State, user: User) -> ProofOnly<Bool> fails nothing {
  claim result

  spec is_same = is_valid(a)
    and is_valid(b)
    and every id: Text { same_for_broker(a, b, user.id, id) }
  (in_a, in_b) = (outcome(() => placements.list(user, a)), outcome(() => placements.list(user, b)))
  if user.role >= Role.broker.rank() {
    spec own = own_placements(a, user)
    prove if is_same { identical(own, own_placements(b, user)) } by {
      same_members_sorted(own, own_placements(b, user), (x, y) => x.0 > y.0)
    }

    prove every (id, row) in own {
      if is_same
          and summary_of(a, user, id, row) returns x
          and summary_of(b, user, id, row) returns y {
        identical(x, y)
      }
    } by {
      summaries_agree(a, b, user, id, row)
    }

    prove if is_same and in_a is :replied(x) and in_b is :replied(y) {
      x.size == y.size and every at in 0..x.size { identical(x[at], y[at]) }
    }
  }

  proof_only(if is_same { identical(in_a, in_b) })
}

proof fn summaries_agree(a: State, b: State, user: User, id: Str, placement: Placement) {
  require is_valid(a) and is_valid(b) and same_for_broker(a, b, user.id, id)
  require user.role >= Role.broker.rank() and identical(owned(a, user.id, id), some(placement))
  claim if summary_of(a, user, id, placement) returns in_a
      and summary_of(b, user, id, placement) returns in_b {
    identical(in_a, in_b)
  }

  overviews_agree(a, b, id, placement)
  prove identical(access.own_tower(a, user, id), access.own_tower(b, user, id))
}

proof fn overviews_agree(a: State, b: State, id: Str, placement: Placement) {
  require every insurer_id in placement.latest.panel_ids { same_invitee(a, b, id, insurer_id) }
  claim if overview_of(a, id, placement) returns in_a
      and overview_of(b, id, placement) returns in_b {
    identical(in_a, in_b)
  }
}
