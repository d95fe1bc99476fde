// Taking a placement to the market: inviting insurers, opening it, and extending or canceling it.
import calls { Seen }
import server/backend { Tx, User }
import ./access
import ./notices
import ./placements { Overview }
import ./state { State, check_taking_quotes }

// A deadline that's further off than this is a slip of the keyboard.
const longest_wait = 24h * 366

// Insurers can be added until the deadline. Those who are already invited are left as they are.
export mutation invite(user: User, edit db: State, edit tx: Tx, id: Text, insurer_ids: List<Text>) {
  var placement = access.own_placement(db, user, id)
  if placement.latest.stage is not :draft { check_taking_quotes(placement.latest.stage, 0, tx.now) }
  if insurer_ids.is_empty() { fail calls.invalid("Choose an insurer to invite.") }

  spec earlier = placement.latest.panel
  spec was_distinct = earlier.all_distinct(it => it)
  for insurer_id in insurer_ids {
    invariant if was_distinct { placement.latest.panel.all_distinct(it => it) }
    invariant every it in placement.latest.panel {
      earlier.has(it) or access.may_be_invited(tx, it)
    }

    if not access.may_be_invited(tx, insurer_id) {
      fail calls.invalid("Only an insurer can be invited.")
    }

    if placement.latest.panel.has(insurer_id) { continue }
    placement.latest.panel.push(insurer_id)
    if placement.latest.stage is not :draft { notices.tell(edit tx, [insurer_id], id, :invited) }
  }

  db.placements.put(id, placement)
}

export mutation uninvite(user: User, edit db: State, id: Text, insurer_id: Text) {
  var placement = access.own_draft(db, user, id)
  placement.latest.panel.retain(invited => invited != insurer_id)
  db.placements.put(id, placement)
}

export mutation open(
  user: User,
  edit db: State,
  edit tx: Tx,
  seen: Seen<Overview>,
  deadline: Moment,
) {
  id = seen.value.id
  var placement = access.own_draft(db, user, id)
  seen.check_unchanged(placements.overview_of(db, id, placement))
  if placement.layers.is_empty() { fail calls.invalid("Set out at least one layer first.") }
  if placement.latest.panel.is_empty() { fail calls.invalid("Invite at least one insurer first.") }

  // An account may have changed since it was put on the draft, and this is when they're invited.
  if placement.latest.panel.find_where(it => not access.may_be_invited(tx, it)) is some(at) {
    former = placements.insurers_on(db, tx.members, placement.latest.panel)[at]
    fail calls.invalid("{former.label} can no longer be invited. Remove them first.")
  }

  check_deadline(deadline, tx.now)
  placement.latest.stage = :open(deadline)
  db.placements.put(id, placement)
  notices.tell(edit tx, placement.latest.panel, id, :invited)
}

export mutation extend(user: User, edit db: State, edit tx: Tx, id: Text, deadline: Moment) {
  var placement = access.own_placement(db, user, id)
  check_taking_quotes(placement.latest.stage, 0, tx.now)
  check_deadline(deadline, tx.now)
  if placement.latest.stage is :open(current) and deadline <= current {
    fail calls.invalid("Choose a time after the current deadline.", field: "deadline")
  }

  placement.latest.stage = :open(deadline)
  db.placements.put(id, placement)
  notices.tell(edit tx, placement.latest.panel, id, :extended)
}

// The quotes stay sealed for good.
export mutation cancel(user: User, edit db: State, edit tx: Tx, id: Text) {
  var placement = access.own_placement(db, user, id)
  check_taking_quotes(placement.latest.stage, 0, tx.now)
  placement.latest.stage = :canceled(tx.now)
  db.placements.put(id, placement)
  notices.tell(edit tx, placement.latest.panel, id, :canceled)
}

fn check_deadline(deadline: Moment, now: Moment) {
  if deadline <= now {
    fail calls.invalid("That time has already passed.", field: "deadline")
  }

  if deadline - now > longest_wait {
    fail calls.invalid("Choose a time within the next year.", field: "deadline")
  }
}
