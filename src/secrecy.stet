// Proofs that what someone is sent depends only on what they may know. Nothing calls these
// functions. Each asks a query of two states, which may differ in anything else.
import calls { Edit, Seen }
import server/backend { Tx, User }
import server/private_rows { Private }
import ../share/quotes { Quote, Terms }
import ./access { signed_share }
import ./placements
import ./quoting { OwnLayer }
import ./state { Placement, State }

type Outcome<T, E> = replied(T) | refused(E)

fn outcome<T, E>(ask: fn() -> T fails E) -> Outcome<T, E> {
  :replied(ask() catch refusal { return :refused(refusal) })
}

// ## Insurers

// All that an insurer may know of a placement. That's nothing until it's opened to them, and then
// it leaves out the panel, everyone else's quotes, and all of the tower but their own shares.
spec fn same_for_insurer(a: State, b: State, insurer_id: Str, id: Str) -> Bool {
  identical(on_offer(a, insurer_id, id), on_offer(b, insurer_id, id))
    and if on_offer(a, insurer_id, id) is some(placement) {
      a.names.row(placement.broker_id) == b.names.row(placement.broker_id) and every position: Int {
        identical(
          a.quotes.row((id, position, insurer_id)),
          b.quotes.row((id, position, insurer_id)),
        ) and signed_share(a, id, position, insurer_id) == signed_share(b, id, position, insurer_id)
      }
    }
}

spec fn on_offer(db: State, insurer_id: Str, id: Str) -> Placement? {
  placement = try db.placements.row(id)
  if placement.stage is :draft or not placement.panel.has(insurer_id) { return none }
  Placement { ..placement, panel: [] }
}

pub fn invitation_keeps_secrets(a: State, b: State, user: User, id: Text) -> ProofOnly<Bool>
    fails nothing {
  claim result

  (in_a, in_b) = (outcome(() => quoting.get(user, a, id)), outcome(() => quoting.get(user, b, id)))
  proof_only(if same_for_insurer(a, b, user.id, id) { identical(in_a, in_b) })
}

pub fn list_keeps_secrets(a: State, b: State, user: User) -> ProofOnly<Bool> fails nothing {
  claim result

  spec is_same = every id: Text { same_for_insurer(a, b, user.id, id) }
  (in_a, in_b) = (outcome(() => quoting.list(user, a)), outcome(() => quoting.list(user, b)))
  prove if is_same { identical(access.offers(a, user), access.offers(b, user)) } by {
    same_members_sorted(access.offers(a, user), access.offers(b, user), (x, y) => x.id > y.id)
  }

  proof_only(if is_same { identical(in_a, in_b) })
}

// Nor can they learn more by sending or withdrawing a quote, from the reply or from a refusal.
pub fn sending_keeps_secrets(
  edit a: State,
  edit b: State,
  user: User,
  edit tx: Tx,
  id: Text,
  position: Int,
  change: Edit<Terms?>,
) -> ProofOnly<Bool> fails nothing {
  claim result

  spec was_same = same_for_insurer(a, b, user.id, id)
  in_a = outcome(() => quoting.send(user, edit a, edit tx, id, position, change))
  in_b = outcome(() => quoting.send(user, edit b, edit tx, id, position, change))
  proof_only(
    if was_same {
      identical(in_a, in_b) and same_for_insurer(a, b, user.id, id)
    }
  )
}

pub fn withdrawing_keeps_secrets(
  edit a: State,
  edit b: State,
  user: User,
  edit tx: Tx,
  seen: Seen<OwnLayer>,
) -> ProofOnly<Bool> fails nothing {
  claim result

  id = seen.value.placement_id
  spec was_same = same_for_insurer(a, b, user.id, id)
  in_a = outcome(() => quoting.withdraw(user, edit a, edit tx, seen))
  in_b = outcome(() => quoting.withdraw(user, edit b, edit tx, seen))
  proof_only(
    if was_same {
      identical(in_a, in_b) and same_for_insurer(a, b, user.id, id)
    }
  )
}

// Whatever a sealed quote's terms are, the broker's view of a placement reads the same.
pub fn overview_keeps_secrets(
  edit db: State,
  user: User,
  asked_id: Text,
  key: (Text, Int, Text),
  other: Private<Quote>,
) -> ProofOnly<Bool> fails nothing {
  claim result

  if not db.quotes.has(key) { return proof_only(true) }
  before = outcome(() => placements.get(user, db, asked_id))
  db.quotes.put(key, other)
  after = outcome(() => placements.get(user, db, asked_id))
  proof_only(identical(before, after))
}
