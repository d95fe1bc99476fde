// Proofs that what someone is sent depends only on what they may know. Nothing calls these
// functions. Each asks a query of two states, which may differ in anything else.
import calls { Edit, Seen }
import server/backend { Tx, User }
import server/members { Members }
import ../share/quotes { Quote, Terms }
import ../share/rounds { Round }
import ./access { open_share, own_placements, signed_share }
import ./placements { overview_of }
import ./quoting { OwnLayer }
import ./roles { Role }
import ./state { Placement, State }
import ./validity { is_valid }

type Outcome<T, E> = replied(T) | refused(E)

fn outcome<T, E>(ask: fn() -> T fails E) -> Outcome<T, E> {
  :replied(ask() catch refusal { return :refused(refusal) })
}

// ## Insurers

// All that an insurer may know of a placement. That's nothing until a round is opened to them. Then
// it's the details, the layers and their own rounds, which may have any numbers, and any others
// around them.
spec fn same_for_insurer(a: State, b: State, insurer_id: Str, id: Str) -> Bool {
  (in_a, in_b) = (own_numbers(a, insurer_id, id), own_numbers(b, insurer_id, id))
  in_a.size == in_b.size
    and if in_a.size > 0 and a.placements.row(id) is some(x) and b.placements.row(id) is some(y) {
      identical((x.broker_id, x.risk, x.layers), (y.broker_id, y.risk, y.layers))
        and a.names.row(x.broker_id) == b.names.row(y.broker_id)
        and every at in 0..in_a.size { same_round(a, in_a[at], b, in_b[at], insurer_id, id) }
    }
}

spec fn own_numbers(db: State, insurer_id: Str, id: Str) -> [Int] {
  if db.placements.row(id) is some(placement) { placement.rounds_of(insurer_id) } else { [] }
}

// Of one of their rounds, they may know its stage, which layers it offers, their own quotes and
// signed shares, and what's open of a layer while it's on offer. That leaves out the caps, the
// panel, everyone else's quotes and the rest of the tower.
spec fn same_round(a: State, in_a: Int, b: State, in_b: Int, insurer_id: Str, id: Str) -> Bool {
  x = round_in(a, id, in_a) else return false
  y = round_in(b, id, in_b) else return false
  identical(x.stage, y.stage) and every position: Int {
    x.offers(position) == y.offers(position)
      and identical(
        a.quotes.row((id, in_a, position, insurer_id)),
        b.quotes.row((id, in_b, position, insurer_id)),
      )
      and signed_share(a, id, in_a, position, insurer_id)
        == signed_share(b, id, in_b, position, insurer_id)
      and if x.stage is :open(_) and x.offers(position) {
        open_share(a, id, position) == open_share(b, id, position)
      }
  }
}

spec fn round_in(db: State, id: Str, number: Int) -> Round? {
  (try db.placements.row(id)).round(number)
}

pub fn invitation_keeps_secrets(a: State, b: State, user: User, id: Text) -> ProofOnly<Bool>
    fails nothing {
  claim result

  (in_a, in_b) = (outcome(() => quoting.get(user, a, id)), outcome(() => quoting.get(user, b, id)))
  proof_only(if same_for_insurer(a, b, user.id, id) { identical(in_a, in_b) })
}

pub fn list_keeps_secrets(a: State, b: State, user: User) -> ProofOnly<Bool> fails nothing {
  claim result

  spec is_same = every id: Text { same_for_insurer(a, b, user.id, id) }
  (in_a, in_b) = (outcome(() => quoting.list(user, a)), outcome(() => quoting.list(user, b)))
  prove if is_same { identical(access.offers(a, user), access.offers(b, user)) } by {
    same_members_sorted(access.offers(a, user), access.offers(b, user), (x, y) => x.id > y.id)
  }

  proof_only(if is_same { identical(in_a, in_b) })
}

// Nor can they learn more by sending or withdrawing a quote, from the reply or from a refusal.
pub fn sending_keeps_secrets(
  edit a: State,
  edit b: State,
  user: User,
  edit tx: Tx,
  id: Text,
  own_round: Int,
  position: Int,
  change: Edit<Terms?>,
) -> ProofOnly<Bool> fails nothing {
  claim result

  spec was_same = same_for_insurer(a, b, user.id, id)
  in_a = outcome(() => quoting.send(user, edit a, edit tx, id, own_round, position, change))
  in_b = outcome(() => quoting.send(user, edit b, edit tx, id, own_round, position, change))
  proof_only(
    if was_same {
      identical(in_a, in_b) and same_for_insurer(a, b, user.id, id)
    }
  )
}

pub fn withdrawing_keeps_secrets(
  edit a: State,
  edit b: State,
  user: User,
  edit tx: Tx,
  seen: Seen<OwnLayer>,
) -> ProofOnly<Bool> fails nothing {
  claim result

  id = seen.value.placement_id
  spec was_same = same_for_insurer(a, b, user.id, id)
  in_a = outcome(() => quoting.withdraw(user, edit a, edit tx, seen))
  in_b = outcome(() => quoting.withdraw(user, edit b, edit tx, seen))
  proof_only(
    if was_same {
      identical(in_a, in_b) and same_for_insurer(a, b, user.id, id)
    }
  )
}

// ## Brokers

// All that a broker may know of a placement. That's nothing unless it's theirs, and then it has who
// has quoted on which layer, but no terms. Only once it has closed do they get its tower, which
// `is_valid` says has just the quotes of its own closed rounds.
spec fn same_for_broker(a: State, b: State, broker_id: Str, id: Str) -> Bool {
  identical(owned(a, broker_id, id), owned(b, broker_id, id))
    and if owned(a, broker_id, id) is some(placement) {
      (every insurer_id in placement.panels() { same_invitee(a, b, id, insurer_id) })
        and if placement.has_closed() { identical(a.towers.row(id), b.towers.row(id)) }
    }
}

spec fn owned(db: State, broker_id: Str, id: Str) -> Placement? {
  placement = try db.placements.row(id)
  if placement.broker_id == broker_id { placement } else { none }
}

spec fn same_invitee(a: State, b: State, id: Str, insurer_id: Str) -> Bool {
  a.names.row(insurer_id) == b.names.row(insurer_id) and every number: Int {
    every position: Int {
      (a.quotes.row((id, number, position, insurer_id)) is none)
        == (b.quotes.row((id, number, position, insurer_id)) is none)
    }
  }
}

pub fn overview_keeps_secrets(a: State, b: State, user: User, id: Text) -> ProofOnly<Bool>
    fails nothing {
  claim result

  in_a = outcome(() => placements.get(user, a, id))
  in_b = outcome(() => placements.get(user, b, id))
  proof_only(if same_for_broker(a, b, user.id, id) { identical(in_a, in_b) })
}

// Any broker may list the accounts, so those are the same in both.
pub fn insurers_keep_secrets(
  a: State,
  b: State,
  accounts: Members,
  user: User,
  id: Text,
) -> ProofOnly<Bool> fails nothing {
  claim result

  in_a = outcome(() => placements.own_insurers(a, accounts, user, id))
  in_b = outcome(() => placements.own_insurers(b, accounts, user, id))
  proof_only(if same_for_broker(a, b, user.id, id) { identical(in_a, in_b) })
}

pub fn tower_keeps_secrets(a: State, b: State, user: User, id: Text) -> ProofOnly<Bool>
    fails nothing {
  claim result

  spec is_same = is_valid(a) and is_valid(b) and same_for_broker(a, b, user.id, id)
  in_a = outcome(() => placements.filled_tower(user, a, id))
  in_b = outcome(() => placements.filled_tower(user, b, id))
  proof_only(if is_same { identical(in_a, in_b) })
}

pub fn summaries_keep_secrets(a: State, b: State, user: User) -> ProofOnly<Bool> fails nothing {
  claim result

  spec is_same = is_valid(a)
    and is_valid(b)
    and every id: Text { same_for_broker(a, b, user.id, id) }
  (in_a, in_b) = (outcome(() => placements.list(user, a)), outcome(() => placements.list(user, b)))
  if user.role >= Role.broker.rank() {
    spec own = own_placements(a, user)
    prove if is_same { identical(own, own_placements(b, user)) } by {
      same_members_sorted(own, own_placements(b, user), (x, y) => x.0 > y.0)
    }

    prove every (id, row) in own {
      if is_same { identical(overview_of(a, id, row), overview_of(b, id, row)) }
    } by {
      overviews_agree(a, b, id, row)
    }

    prove if is_same {
      every (id, _) in own {
        identical(access.own_tower(a, user, id), access.own_tower(b, user, id))
      }
    }
  }

  proof_only(if is_same { identical(in_a, in_b) })
}

proof fn overviews_agree(a: State, b: State, id: Str, placement: Placement) {
  require every insurer_id in placement.latest.panel { same_invitee(a, b, id, insurer_id) }
  claim identical(overview_of(a, id, placement), overview_of(b, id, placement))
}
