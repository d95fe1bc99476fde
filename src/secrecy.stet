// Proofs that what someone is sent depends only on what they may know. Nothing calls these
// functions. Each asks a query of two states, which may differ in anything else.
import calls { Edit, Seen }
import server/backend { Tx, User }
import server/members { Members }
import ../share/quotes { Quote, Terms }
import ../share/rounds { Round }
import ./access { own_placements, signed_share }
import ./placements { overview_of }
import ./quoting { OwnLayer }
import ./roles { Role }
import ./state { Placement, State }
import ./validity { is_valid }

type Outcome<T, E> = replied(T) | refused(E)

fn outcome<T, E>(ask: fn() -> T fails E) -> Outcome<T, E> {
  :replied(ask() catch refusal { return :refused(refusal) })
}

// ## Insurers

// All that an insurer may know of a placement. That's nothing until it's opened to them, and then
// it leaves out the panel, everyone else's quotes, and all of the tower but their own shares.
spec fn same_for_insurer(a: State, b: State, insurer_id: Str, id: Str) -> Bool {
  identical(on_offer(a, insurer_id, id), on_offer(b, insurer_id, id))
    and if on_offer(a, insurer_id, id) is some(placement) {
      a.names.row(placement.broker_id) == b.names.row(placement.broker_id) and every position: Int {
        identical(
          a.quotes.row((id, 0, position, insurer_id)),
          b.quotes.row((id, 0, position, insurer_id)),
        ) and signed_share(a, id, position, insurer_id) == signed_share(b, id, position, insurer_id)
      }
    }
}

spec fn on_offer(db: State, insurer_id: Str, id: Str) -> Placement? {
  placement = try db.placements.row(id)
  if not placement.latest.has_invited(insurer_id) { return none }
  Placement { ..placement, latest: Round { ..placement.latest, panel: [] } }
}

pub fn invitation_keeps_secrets(a: State, b: State, user: User, id: Text) -> ProofOnly<Bool>
    fails nothing {
  claim result

  (in_a, in_b) = (outcome(() => quoting.get(user, a, id)), outcome(() => quoting.get(user, b, id)))
  proof_only(if same_for_insurer(a, b, user.id, id) { identical(in_a, in_b) })
}

pub fn list_keeps_secrets(a: State, b: State, user: User) -> ProofOnly<Bool> fails nothing {
  claim result

  spec is_same = every id: Text { same_for_insurer(a, b, user.id, id) }
  (in_a, in_b) = (outcome(() => quoting.list(user, a)), outcome(() => quoting.list(user, b)))
  prove if is_same { identical(access.offers(a, user), access.offers(b, user)) } by {
    same_members_sorted(access.offers(a, user), access.offers(b, user), (x, y) => x.id > y.id)
  }

  proof_only(if is_same { identical(in_a, in_b) })
}

// Nor can they learn more by sending or withdrawing a quote, from the reply or from a refusal.
pub fn sending_keeps_secrets(
  edit a: State,
  edit b: State,
  user: User,
  edit tx: Tx,
  id: Text,
  position: Int,
  change: Edit<Terms?>,
) -> ProofOnly<Bool> fails nothing {
  claim result

  spec was_same = same_for_insurer(a, b, user.id, id)
  in_a = outcome(() => quoting.send(user, edit a, edit tx, id, position, change))
  in_b = outcome(() => quoting.send(user, edit b, edit tx, id, position, change))
  proof_only(
    if was_same {
      identical(in_a, in_b) and same_for_insurer(a, b, user.id, id)
    }
  )
}

pub fn withdrawing_keeps_secrets(
  edit a: State,
  edit b: State,
  user: User,
  edit tx: Tx,
  seen: Seen<OwnLayer>,
) -> ProofOnly<Bool> fails nothing {
  claim result

  id = seen.value.placement_id
  spec was_same = same_for_insurer(a, b, user.id, id)
  in_a = outcome(() => quoting.withdraw(user, edit a, edit tx, seen))
  in_b = outcome(() => quoting.withdraw(user, edit b, edit tx, seen))
  proof_only(
    if was_same {
      identical(in_a, in_b) and same_for_insurer(a, b, user.id, id)
    }
  )
}

// ## Brokers

// All that a broker may know of a placement. That's nothing unless it's theirs, and then it has who
// has quoted on which layer, but no terms. Only once it has closed do they get its tower, which
// `is_valid` says has no other placement's quotes.
spec fn same_for_broker(a: State, b: State, broker_id: Str, id: Str) -> Bool {
  identical(owned(a, broker_id, id), owned(b, broker_id, id))
    and if owned(a, broker_id, id) is some(placement) {
      (every insurer_id in placement.latest.panel { same_invitee(a, b, id, insurer_id) })
        and if placement.has_closed() { identical(a.towers.row(id), b.towers.row(id)) }
    }
}

spec fn owned(db: State, broker_id: Str, id: Str) -> Placement? {
  placement = try db.placements.row(id)
  if placement.broker_id == broker_id { placement } else { none }
}

spec fn same_invitee(a: State, b: State, id: Str, insurer_id: Str) -> Bool {
  a.names.row(insurer_id) == b.names.row(insurer_id) and every position: Int {
    (a.quotes.row((id, 0, position, insurer_id)) is none)
      == (b.quotes.row((id, 0, position, insurer_id)) is none)
  }
}

pub fn overview_keeps_secrets(a: State, b: State, user: User, id: Text) -> ProofOnly<Bool>
    fails nothing {
  claim result

  in_a = outcome(() => placements.get(user, a, id))
  in_b = outcome(() => placements.get(user, b, id))
  proof_only(if same_for_broker(a, b, user.id, id) { identical(in_a, in_b) })
}

// Any broker may list the accounts, so those are the same in both.
pub fn insurers_keep_secrets(
  a: State,
  b: State,
  accounts: Members,
  user: User,
  id: Text,
) -> ProofOnly<Bool> fails nothing {
  claim result

  in_a = outcome(() => placements.own_insurers(a, accounts, user, id))
  in_b = outcome(() => placements.own_insurers(b, accounts, user, id))
  proof_only(if same_for_broker(a, b, user.id, id) { identical(in_a, in_b) })
}

pub fn tower_keeps_secrets(a: State, b: State, user: User, id: Text) -> ProofOnly<Bool>
    fails nothing {
  claim result

  spec is_same = is_valid(a) and is_valid(b) and same_for_broker(a, b, user.id, id)
  in_a = outcome(() => placements.filled_tower(user, a, id))
  in_b = outcome(() => placements.filled_tower(user, b, id))
  proof_only(if is_same { identical(in_a, in_b) })
}

pub fn summaries_keep_secrets(a: State, b: State, user: User) -> ProofOnly<Bool> fails nothing {
  claim result

  spec is_same = is_valid(a)
    and is_valid(b)
    and every id: Text { same_for_broker(a, b, user.id, id) }
  (in_a, in_b) = (outcome(() => placements.list(user, a)), outcome(() => placements.list(user, b)))
  if user.role >= Role.broker.rank() {
    spec own = own_placements(a, user)
    prove if is_same { identical(own, own_placements(b, user)) } by {
      same_members_sorted(own, own_placements(b, user), (x, y) => x.0 > y.0)
    }

    prove every (id, row) in own {
      if is_same { identical(overview_of(a, id, row), overview_of(b, id, row)) }
    } by {
      overviews_agree(a, b, id, row)
    }

    prove if is_same {
      every (id, _) in own {
        identical(access.own_tower(a, user, id), access.own_tower(b, user, id))
      }
    }
  }

  proof_only(if is_same { identical(in_a, in_b) })
}

proof fn overviews_agree(a: State, b: State, id: Str, placement: Placement) {
  require every insurer_id in placement.latest.panel { same_invitee(a, b, id, insurer_id) }
  claim identical(overview_of(a, id, placement), overview_of(b, id, placement))
}
