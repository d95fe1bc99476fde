// Taking a placement to the market: inviting insurers, opening a round, and extending or canceling
// it.
//
// An export's `round` is a round's number. A parameter is sent under its own name, so calling that
// `round_number` would break any page that's open during the deploy.
import calls { Seen }
import server/backend { Tx, User }
import ../share/layers { layer_name }
import ../share/overview { Overview }
import ../share/rounds { Lot, Round }
import ../share/tower { Tower }
import ./access { open_share }
import ./notices
import ./placements
import ./refusals { check_taking_quotes }
import ./saved_placement { Placement }
import ./state { State }
import ./validity { is_valid }

// A deadline that's further off than this is a slip of the keyboard.
const longest_wait = 24h * 366

// This is apart from `invite`, since the screen that sends it may not know that the draft has
// opened.
export mutation add_to_draft(
  user: User,
  edit db: State,
  edit tx: Tx,
  id: Text,
  insurer_ids: List<Text>,
) {
  // However late it comes, it changes no placement that has been opened, and mails nobody.
  claim never uses notices.tell
  claim every other: Text {
    if (old db).placements.row(other) is some(was) and was.latest.stage is not :draft {
      db.placements.row(other) == was
    }
  }

  var placement = access.own_placement(db, user, id)
  if placement.latest.stage is :draft {
    placement.latest.panel_ids = panel_with(tx, placement.latest.panel_ids, insurer_ids)
    db.placements.put(id, placement)
  } else if not insurer_ids.all(it => placement.all_panel_ids().has(it)) {
    fail calls.invalid("The placement has opened without them.")
  }
}

// Insurers can be added to an open round until its deadline. Those who are already invited are left
// as they are.
export mutation invite(
  user: User,
  edit db: State,
  edit tx: Tx,
  id: Text,
  round: Int,
  insurer_ids: List<Text>,
) {
  var placement = taking_quotes(db, user, id, round, tx.now)
  already = placement.latest.panel_ids.size
  placement.latest.panel_ids = panel_with(tx, placement.latest.panel_ids, insurer_ids)
  db.placements.put(id, placement)
  newcomer_ids = placement.latest.panel_ids[already..]
  notices.tell(edit tx, newcomer_ids, id, placement.latest_number(), :invited)
}

// Returns the panel, followed by those of these insurers who weren't on it.
fn panel_with(tx: Tx, panel_ids: [Text], insurer_ids: [Text]) -> List<Text> {
  claim if succeeds {
    (every it in panel_ids { result.has(it) })
      and (every it in result { panel_ids.has(it) or access.may_be_invited(tx, it) })
      and if panel_ids.all_distinct(it => it) { result.all_distinct(it => it) }
  }

  if insurer_ids.is_empty() { fail calls.invalid("Choose an insurer to invite.") }
  var all: List<Text> = panel_ids
  for insurer_id in insurer_ids {
    invariant every it in panel_ids { all.has(it) }
    invariant every it in all { panel_ids.has(it) or access.may_be_invited(tx, it) }
    invariant if panel_ids.all_distinct(it => it) { all.all_distinct(it => it) }

    if not access.may_be_invited(tx, insurer_id) {
      fail calls.invalid("Only an insurer can be invited.")
    }

    if not all.has(insurer_id) { all.push(insurer_id) }
  }

  all
}

export mutation uninvite(user: User, edit db: State, id: Text, insurer_id: Text) {
  var placement = access.own_draft(db, user, id)
  placement.latest.panel_ids.retain(invited => invited != insurer_id)
  db.placements.put(id, placement)
}

export mutation open(
  user: User,
  edit db: State,
  edit tx: Tx,
  seen: Seen<Overview>,
  deadline: Moment,
) {
  id = seen.value.id
  var placement = access.own_draft(db, user, id)
  seen.check_unchanged(placements.overview_of(db, id, placement))
  if placement.layers.is_empty() { fail calls.invalid("Set out at least one layer first.") }
  if placement.latest.panel_ids.is_empty() {
    fail calls.invalid("Invite at least one insurer first.")
  }

  // An account may have changed since it was put on the draft, and this is when they're invited.
  if placement.latest.panel_ids.find_where(it => not access.may_be_invited(tx, it)) is some(at) {
    former = placements.insurers_on(db, tx.members, placement.latest.panel_ids)[at]
    fail calls.invalid("{former.label} can no longer be invited. Remove them first.")
  }

  check_deadline(deadline, tx.now)
  placement.latest.stage = :open(deadline)
  db.placements.put(id, placement)
  notices.tell(edit tx, placement.latest.panel_ids, id, 0, :invited)
}

// Offers what's left of some layers again. `lots` has none for each layer that's left out.
export mutation open_round(
  user: User,
  edit db: State,
  edit tx: Tx,
  seen: Seen<Overview>,
  lots: List<Lot?>,
  insurer_ids: List<Text>,
  deadline: Moment,
) {
  // Nobody is asked to quote on a layer that's already full.
  claim if succeeds and is_valid(old db) {
    db.placements.row(seen.value.id) is some(row) and every position: Int {
      if row.latest.offers(position) { open_share(db, seen.value.id, position) > 0 }
    }
  }

  id = seen.value.id
  placement = access.own_placement(db, user, id)
  seen.check_unchanged(placements.overview_of(db, id, placement))
  if placement.latest.stage is :open(_) { fail calls.invalid("A round is already open.") }
  if not placement.has_closed() or placement.latest.stage is :draft {
    fail calls.invalid("Only a closed placement can have a further round.")
  }

  filled = access.own_tower(db, user, id) else panic("a closed placement has a tower")
  if lots.size != placement.layers.size { fail calls.invalid("Those aren't this tower's layers.") }
  check_lots(lots, filled)
  panel_ids = panel_with(tx, [], insurer_ids)
  check_deadline(deadline, tx.now)

  latest = Round { lots, panel_ids, stage: :open(deadline) }
  db.placements.put(id, Placement { ..placement, earlier: placement.rounds(), latest })
  notices.tell(edit tx, panel_ids, id, placement.latest_number() + 1, :invited)
}

fn check_lots(lots: [Lot?], filled: Tower) {
  if lots.all(lot => lot is none) { fail calls.invalid("Choose a layer to offer.") }
  for position, lot in lots {
    if lot is not none and filled[position].gap() == 0 {
      fail calls.invalid("The {layer_name(position)} is already full.")
    }
  }
}

export mutation extend(
  user: User,
  edit db: State,
  edit tx: Tx,
  id: Text,
  round: Int,
  deadline: Moment,
) {
  var placement = taking_quotes(db, user, id, round, tx.now)
  check_deadline(deadline, tx.now)
  if placement.latest.stage is :open(current) and deadline <= current {
    fail calls.invalid("Choose a time after the current deadline.", field: "deadline")
  }

  placement.latest.stage = :open(deadline)
  db.placements.put(id, placement)
  notices.tell(edit tx, placement.latest.panel_ids, id, placement.latest_number(), :extended)
}

// The round's quotes stay sealed for good, and any tower stays as it was.
export mutation cancel(user: User, edit db: State, edit tx: Tx, id: Text, round: Int) {
  var placement = taking_quotes(db, user, id, round, tx.now)
  placement.latest.stage = :canceled(tx.now)
  db.placements.put(id, placement)
  notices.tell(edit tx, placement.latest.panel_ids, id, placement.latest_number(), :canceled)
}

// Returns the broker's placement if that round of it is taking quotes. A call that was meant for
// one round mustn't change the next.
fn taking_quotes(db: State, user: User, id: Str, round_number: Int, now: Moment) -> Placement {
  placement = access.own_placement(db, user, id)
  if round_number != placement.latest_number() { fail calls.invalid("That round is over.") }
  check_taking_quotes(placement.latest.stage, :to_broker(round_number), now)
  placement
}

fn check_deadline(deadline: Moment, now: Moment) {
  if deadline <= now {
    fail calls.invalid("That time has already passed.", field: "deadline")
  }

  if deadline - now > longest_wait {
    fail calls.invalid("Choose a time within the next year.", field: "deadline")
  }
}
