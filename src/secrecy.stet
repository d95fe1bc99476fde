// A proof that what an insurer is sent doesn't depend on anyone else's sealed quote. Nothing calls
// these functions. Each asks a query, changes a quote, and asks again.
import server/backend { User }
import server/private_rows { Private }
import ../share/quotes { Quote }
import ./placements
import ./quoting
import ./state { State }

type Outcome<T, E> = replied(T) | refused(E)

fn outcome<T, E>(ask: fn() -> T fails E) -> Outcome<T, E> {
  :replied(ask() catch refusal { return :refused(refusal) })
}

// Whether someone else sends, changes or withdraws a quote, an invitation reads the same.
pub fn invitation_keeps_secrets(
  edit db: State,
  user: User,
  asked_id: Text,
  key: (Text, Int, Text),
  other: Private<Quote>?,
) -> ProofOnly<Bool> fails nothing {
  claim result

  if key.2 == user.id { return proof_only(true) }
  before = outcome(() => quoting.get(user, db, asked_id))
  if other is some(row) { db.quotes.put(key, row) } else { db.quotes.remove(key) }
  after = outcome(() => quoting.get(user, db, asked_id))
  proof_only(identical(before, after))
}

// So does the list of invitations.
pub fn list_keeps_secrets(
  edit db: State,
  user: User,
  key: (Text, Int, Text),
  other: Private<Quote>?,
) -> ProofOnly<Bool> fails nothing {
  claim result

  if key.2 == user.id { return proof_only(true) }
  before = outcome(() => quoting.list(user, db))
  if other is some(row) { db.quotes.put(key, row) } else { db.quotes.remove(key) }
  after = outcome(() => quoting.list(user, db))
  proof_only(identical(before, after))
}

// Whatever a sealed quote's terms are, the broker's view of a placement reads the same.
pub fn overview_keeps_secrets(
  edit db: State,
  user: User,
  asked_id: Text,
  key: (Text, Int, Text),
  other: Private<Quote>,
) -> ProofOnly<Bool> fails nothing {
  claim result

  if not db.quotes.has(key) { return proof_only(true) }
  before = outcome(() => placements.get(user, db, asked_id))
  db.quotes.put(key, other)
  after = outcome(() => placements.get(user, db, asked_id))
  proof_only(identical(before, after))
}
