// Who may see and do what. Queries and mutations get their rows from these functions, and don't
// test the user themselves.
import calls
import server/backend { Staff, Tx, User }
import server/members
import server/private_rows
import ../share/layers { Layers, positions_of }
import ../share/placement { Risk, Stage }
import ../share/quotes { Quote }
import ../share/rounds { Round }
import ../share/shares { Percent, Share }
import ../share/tower { Tower }
import ./roles { Role }
import ./saved_placement { Placement, invited_rounds, lists }
import ./state { State }
import ./validity { contents, saved_lines }

// ## Admins

pub fn is_admin(staff: Staff) -> Bool { staff.role >= Role.admin.rank() }

// The permission to change someone else's account.
pub fn as_admin(staff: Staff) -> members.Permission {
  claim succeeds == (staff.role >= Role.admin.rank())

  roles.check_at_least(staff.role, :admin)
  members.as_staff(staff)
}

// ## Brokers

pub fn check_broker(user: User) {
  if user.role < Role.broker.rank() { fail calls.forbidden("Only a broker can do that.") }
}

// Another broker's placement is refused just as one that doesn't exist is.
pub fn own_placement(db: State, user: User, id: Str) -> Placement {
  claim if succeeds {
    result.broker_id == user.id and user.role >= Role.broker.rank()
  }

  check_broker(user)
  if db.placements.get(id) is some(placement) and placement.broker_id == user.id {
    return placement
  }

  fail no_such_placement()
}

pub fn own_draft(db: State, user: User, id: Str) -> Placement {
  placement = own_placement(db, user, id)
  if placement.latest.stage is not :draft {
    fail calls.invalid("That can't be changed once a placement has been opened.")
  }

  placement
}

fn no_such_placement() -> calls.CallError { calls.not_found("You have no such placement.") }

// The broker's own placements with their ids, newest first.
pub fn own_placements(db: State, user: User) -> List<(Text, Placement)> {
  claim succeeds == (user.role >= Role.broker.rank())
  claim if succeeds {
    every (id, row) in result { db.placements.row(id) == row and row.broker_id == user.id }
  }

  claim if succeeds {
    every id: Text {
      if db.placements.row(id) is some(row) and row.broker_id == user.id { result.has((id, row)) }
    }
  }

  claim if succeeds {
    every j in 0..result.size {
      every i in 0..j { result[i].0 > result[j].0 }
    }
  }

  check_broker(user)
  db.placements.all_with_key(it => it.broker, user.id).to_list().reversed()
}

pub fn may_be_invited(tx: Tx, id: Str) -> Bool {
  tx.members.get(id) is some(member) and member.role == Role.insurer.rank() and not member.disabled
}

// The positions of the layers that an insurer has quoted on in the latest round. Until that closes,
// this is all that the broker learns of their quotes.
pub fn layers_quoted(db: State, id: Str, placement: Placement, insurer_id: Str) -> List<Int> {
  (number, positions) = (placement.latest_number(), positions_of(placement.layers))
  has_quote = positions.map(position => db.quotes.has((id, number, position, insurer_id)))
  positions.filter(position => has_quote[position])
}

// Returns none until the placement has closed.
pub fn own_tower(db: State, user: User, id: Str) -> Tower? {
  claim succeeds
    == (user.role >= Role.broker.rank() and db.placements.row(id)?.broker_id == user.id)
  claim if succeeds and result is not none {
    db.towers.row(id)?.owner == user.id and user.role >= Role.broker.rank()
  }

  _ = own_placement(db, user, id)
  stored = try db.towers.get(id)
  stored.read(private_rows.read_as(user.id))
}

// ## Insurers

// The part of a placement that an insurer may see, which leaves out the caps, who else was invited
// and the rounds that they weren't.
pub data Offer { id: Text, broker_id: Text, risk: Risk, layers: Layers, rounds: List<OfferedRound> }

// `number` finds their rows. It would tell them of other rounds, so it's never sent. `positions`
// has the layers on offer.
pub data OfferedRound { number: Int, stage: Stage, positions: List<Int> }

pub fn find_offer(db: State, user: User, id: Str) -> Offer? {
  claim (result is not none)
    == (db.placements.row(id) is some(row) and invited_rounds(row, user.id).size > 0)
  claim if result is some(found) {
    db.placements.row(id) is some(row)
      and lists(row, user.id)
      and is_offer_of(found, row, id, user.id)
  }

  placement = try db.placements.get(id)
  rounds = placement.rounds_of(user.id).map(number => offered_round(placement, number))
  if rounds.is_empty() { return none }
  Placement { broker_id, risk, layers, .. } = placement
  Offer { id, broker_id, risk, layers, rounds }
}

pub spec fn is_offer_of(found: Offer, placement: Placement, id: Str, insurer_id: Str) -> Bool {
  numbers = invited_rounds(placement, insurer_id)
  identical(found.id, Text(id))
    and identical(found.broker_id, placement.broker_id)
    and identical(found.risk, placement.risk)
    and identical(found.layers, placement.layers)
    and found.rounds.size == numbers.size
    and every at, offered in found.rounds {
      offered.number == numbers[at] and is_round_of(offered, placement)
    }
}

pub spec fn is_round_of(offered: OfferedRound, placement: Placement) -> Bool {
  round = placement.round(offered.number) else return false
  identical(offered.stage, round.stage)
    and identical(offered.positions, offered_positions(round, placement.layers.size))
}

pub spec fn offered_positions(round: Round, layer_count: Int) -> [Int] {
  claim every position: Int {
    result.has(position) == (0 <= position < layer_count and round.offers(position))
  }

  range_list(0, layer_count).filter(position => round.offers(position))
}

fn offered_round(placement: Placement, number: Int) -> OfferedRound {
  claim result.number == number and is_round_of(result, placement)

  round = placement.round(number) else panic("they were invited to it")
  positions = positions_of(placement.layers).filter(position => round.offers(position))
  OfferedRound { number, stage: round.stage, positions }
}

pub fn offer(db: State, user: User, id: Str) -> Offer {
  find_offer(db, user, id) else fail no_such_placement()
}

// Newest first.
pub fn offers(db: State, user: User) -> List<Offer> {
  claim every one in result {
    db.placements.row(one.id) is some(row)
      and is_offer_of(one, row, one.id, user.id)
      and one.rounds.size > 0
  }

  claim every id: Text {
    if db.placements.row(id) is some(row) and invited_rounds(row, user.id).size > 0 {
      any one in result { one.id == id }
    }
  }

  claim every j in 0..result.size {
    every i in 0..j { result[i].id > result[j].id }
  }

  ids = db.placements.all_with_key(it => it.insurer, user.id).keys().reversed()
  prove every j in 0..ids.size {
    every i in 0..j { ids[i] > ids[j] }
  }

  ids.filter_map(id => find_offer(db, user, id))
}

pub fn own_quote(db: State, user: User, id: Str, number: Int, position: Int) -> Quote? {
  claim if result is not none {
    db.quotes.row((id, number, position, user.id))?.owner == user.id
  }

  stored = try db.quotes.get((id, number, position, user.id))
  stored.read(private_rows.read_as(user.id))
}

// An insurer gets two things from the broker's tower. One is their own share, which is none until
// its round closes.
pub fn own_signed_share(db: State, user: User, id: Str, number: Int, position: Int) -> Share? {
  claim result == signed_share(db, id, number, position, user.id)

  stored = try db.towers.get(id)
  filled = try stored.read(private_rows.read_as(stored.owner))
  (try filled.get(position)).signed_for(number, user.id)
}

// The other is what's left of a layer, for as long as an open round offers it to them.
pub fn offered_share(db: State, user: User, id: Str, number: Int, position: Int) -> Share? {
  claim (result is not none) == is_on_offer(db, id, number, position, user.id)
  claim if result is some(share) { share == open_share(db, id, position) }

  placement = try db.placements.get(id)
  round = try placement.round(number)
  if round.stage is not :open(_) or not round.panel_ids.has(user.id) or not round.offers(position) {
    return none
  }

  stored = db.towers.get(id) else return 100
  filled = try stored.read(private_rows.read_as(stored.owner))
  filled.get(position)?.gap() else 100
}

pub spec fn is_on_offer(db: State, id: Str, number: Int, position: Int, insurer_id: Str) -> Bool {
  db.placements.row(id) is some(placement)
    and placement.round(number) is some(round)
    and round.stage is :open(_)
    and round.panel_ids.has(insurer_id)
    and round.offers(position)
}

pub spec fn open_share(db: State, id: Str, position: Int) -> Percent {
  100 - saved_lines(db, id, position).sum(line => line.signed)
}

// What the saved tower signed this insurer for, if it has a line for them from that round.
pub spec fn signed_share(
  db: State,
  id: Str,
  number: Int,
  position: Int,
  insurer_id: Str,
) -> Share? {
  filled = try contents(try db.towers.row(id))
  lines = (try filled.get(position)).lines
  lines.first_where(
    line => line.round_number == number and line.quote.insurer_id == insurer_id
  )?.signed
}
