// What a change to the saved data may do. Each rule compares the data before a change with the data
// after it, and `State.rules` in src/state.stet holds every change to all of them.
import server/private_rows { Private }
import server/saved_state { Tx }
import ../share/layers { positions_of }
import ../share/rounds { Round }
import ../share/tower { Tower, layers_of }
import ./filling { is_filled_by_rule }
import ./roles { Role }
import ./saved_placement { Placement }
import ./state { State }
import ./validity { contents, saved_lines }

fn is_by_broker(tx: Tx) -> Bool { tx.role >= Role.broker.rank() }
fn is_by_admin(tx: Tx) -> Bool { tx.role >= Role.admin.rank() }

// ## Only an admin can change someone else's name

// A broker gives a name to whoever they add.
pub fn named_fairly(before: State, after: State, tx: Tx) -> Bool {
  after.names.all_changes(before.names, (member_id, was, _) => {
    member_id == tx.user_id or is_by_admin(tx) or (is_by_broker(tx) and was is none)
  })
}

// ## Only its broker can change a placement

pub fn only_own_placements(before: State, after: State, tx: Tx) -> Bool {
  after.placements.all_changes(before.placements, (_, was, row) => {
    is_own = [was, row].all(version => version is none or version?.broker_id == tx.user_id)
    (is_by_broker(tx) and is_own) or closes_on_time(was, row, tx.now)
  })
}

// Whether this change is just a round closing because its deadline has come.
fn closes_on_time(was: Placement?, row: Placement?, now: Moment) -> Bool {
  was is some(previous)
    and previous.latest.stage is :open(deadline)
    and deadline <= now
    and row == previous.with_stage(:closed(deadline))
}

// ## What insurers are quoting on doesn't change

pub fn offers_stand(before: State, after: State, tx: Tx) -> Bool {
  after.placements.all_changes(before.placements, (_, was, row) => {
    previous = was else return true
    previous.latest.stage is :draft or (row is some(next) and keeps_offer(previous, next, tx.now))
  })
}

// Whether a placement that has been opened may change in this way.
fn keeps_offer(was: Placement, row: Placement, now: Moment) -> Bool {
  row.risk == was.risk
    and row.layers == was.layers
    and if row.earlier == was.earlier {
      keeps_round(was.latest, row.latest, now)
    } else {
      adds_round(was, row)
    }
}

fn adds_round(was: Placement, row: Placement) -> Bool {
  was.has_closed()
    and was.latest.stage is not :open(_)
    and row.earlier == was.rounds()
    and row.latest.stage is :open(_)
}

fn keeps_round(was: Round, round: Round, now: Moment) -> Bool {
  round.lots == was.lots
    and was.panel_ids.all(id => round.panel_ids.has(id))
    and match (was.stage, round.stage) {
      (:open(deadline), :open(extended)) => now < deadline <= extended
      (:open(_), :closed(_)) => true
      (:open(deadline), :canceled(_)) => now < deadline
      else => false
    }
}

// ## A placement is only opened to insurers

pub fn only_to_insurers(before: State, after: State, tx: Tx) -> Bool {
  after.placements.all_changes(before.placements, (_, was, row) => {
    is_same_round = row?.latest_number() == was?.latest_number()
    invited_ids(row)
      .all(id => is_working_insurer(tx, id) or (is_same_round and invited_ids(was).has(id)))
  })
}

// Those of the latest round. Nobody is invited to a draft, whoever is on its panel.
fn invited_ids(row: Placement?) -> List<Text> {
  if row?.latest is some(round) and round.stage is not :draft { round.panel_ids } else { [] }
}

fn is_working_insurer(tx: Tx, id: Str) -> Bool {
  tx.members.get(id) is some(member) and member.role < Role.broker.rank() and not member.disabled
}

// ## A quote is only changed by its invited insurer, in time

pub fn quoted_fairly(before: State, after: State, tx: Tx) -> Bool {
  after.quotes.all_changes(before.quotes, (key, _, row) => {
    (id, number, position, insurer_id) = key
    placement = before.placements.get(id) else return false
    round = placement.round(number) else return false
    insurer_id == tx.user_id
      and (row is none or row?.owner == insurer_id)
      and round.panel_ids.has(insurer_id)
      and round.offers(position)
      and round.stage is :open(deadline)
      and tx.now < deadline
  })
}

// ## A tower only gains lines, as a round closes

pub fn tower_follows_closing(before: State, after: State) -> Bool {
  filled_at_closing = after.towers.all_changes(before.towers, (id, was, row) => {
    placement = before.placements.get(id) else return false
    stored = row else return false
    if was is some(previous) and not keeps_lines(previous, stored) { return false }
    stored.owner == placement.broker_id
      and placement.latest.stage is :open(_)
      and after.placements.get(id)?.latest.stage is some(:closed(_))
  })

  closed_with_tower = after.placements.all_changes(before.placements, (id, _, row) => {
    row?.latest.stage is not some(:closed(_)) or after.towers.has(id)
  })

  filled_at_closing and closed_with_tower
}

// Whether each layer still starts with all the lines that it had.
fn keeps_lines(was: Private<Tower>, row: Private<Tower>) -> Bool {
  claim result == only_gains_lines(was, row)

  reader = private_rows.read_as(was.owner)
  previous = was.read(reader) else return false
  filled = row.read(reader) else return false
  filled.size == previous.size and positions_of(layers_of(previous)).all(position => {
    (kept, one) = (previous[position], filled[position])
    one.layer == kept.layer
      and kept.lines.size <= one.lines.size
      and one.lines[..kept.lines.size] == kept.lines
  })
}

pub spec fn only_gains_lines(was: Private<Tower>, row: Private<Tower>) -> Bool {
  opaque

  previous = contents(was) else return false
  filled = contents(row) else return false
  row.owner == was.owner and filled.size == previous.size and every position, kept in previous {
    filled[position].layer == kept.layer
      and kept.lines.size <= filled[position].lines.size
      and filled[position].lines[..kept.lines.size] == kept.lines
  }
}

// ## A tower's new lines follow the rule for filling

// This isn't an invariant, since a tower stands even if the rule for filling changes later.
pub spec fn new_lines_follow_rule(before: State, after: State) -> Bool {
  every id: Text {
    if after.towers.row(id) is some(row) and after.towers.row(id) != before.towers.row(id) {
      contents(row) is some(filled)
        and after.placements.row(id) is some(placement)
        and every position, one in filled {
          is_filled_by_rule(
            saved_lines(before, id, position),
            one.lines,
            placement.latest.cap_on(position),
          )
        }
    }
  }
}
