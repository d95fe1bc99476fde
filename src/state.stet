// What the server saves. Rows are held in memory, and each change is synced to a log on disk before
// the reply is sent.
import server/members
import server/private_rows { Private }
import server/saved_state
import server/store
import ../share/layers { positions_of }
import ../share/names { UserName }
import ../share/quotes { Quote }
import ../share/rounds { Round }
import ../share/tower { Tower, layers_of }
import ./before_rounds { in_first_round }
import ./filling { is_filled_by_rule }
import ./roles { Role }
import ./saved_placement { Placement, lists }
import ./validity { contents, is_valid, saved_lines }

pub data PlacementIndexes {
  broker: store.Index<Text>,
  insurer: store.Index<Text>,
  deadline: store.Due,
}

pub PlacementIndexes is store.Indexes<Text, Placement> {
  fn add_keys(edit self, _id: Text, placement: Placement) {
    claim every id: Text {
      @broker.has(id) == (old @broker.has(id) or id == placement.broker_id)
    }

    claim every id: Text {
      @insurer.has(id) == (old @insurer.has(id) or lists(placement, id))
    }

    @broker.add(placement.broker_id)
    for insurer_id in placement.panels() { @insurer.add(insurer_id) }
    if placement.latest.stage is :open(deadline) { @deadline.add(deadline) }
  }
}

// The placement's id, the round's number, the layer's position and the insurer's id.
pub type QuoteKey = (Text, Int, Int, Text)

pub type State {
  pub names: store.Table<Text, UserName> = store.Table(),  // by user id
  pub placements: store.Table<Text, Placement, store.InMemory, PlacementIndexes> = store.Table(),

  pub quotes: store.Table<QuoteKey, Private<Quote>> = store.Table(),  // The insurer owns the row.

  // What each placement's closed rounds came to, by its id. The broker owns the row.
  pub towers: store.Table<Text, Private<Tower>> = store.Table(),
}

pub State is store.Tables { quotes as store.key_version(2, by: in_first_round) }

pub const database = saved_state.Database<State>.new()

// Users sign in with an email address that they've shown is theirs. Their session is in a cookie.
pub const store_options: saved_state.Options = saved_state.Options {
  members: members.Options {
    token_transport: :cookie,
    names: :confirmed_emails,
    top_role: Role.admin.rank(),  // so that an admin who leaves can be removed by another
  },
}

pub State is saved_state.Stored {
  keeps_members = true
  keeps_jobs = true
  staff_role = Role.broker.rank()

  // This runs after every change, whichever mutation, job or sign-up made it. If a rule is broken,
  // nothing is saved. A rule with a `proved require` is also proved for every one of them.
  fn rules(before: State, after: State, edit tx: saved_state.Tx) {
    State { names, placements, quotes, towers } = after
    is_broker = tx.role >= Role.broker.rank()
    is_admin = tx.role >= Role.admin.rank()

    // A broker gives a name to whoever they add.
    named_fairly = names.all_changes(before.names, (member_id, was, _) => {
      member_id == tx.user_id or is_admin or (is_broker and was is none)
    })

    kept_names = tx.keeps_rule("only an admin can change someone else's name", named_fairly)
    proved require kept_names

    only_own_placements = placements.all_changes(before.placements, (_, was, row) => {
      is_own = [was, row].all(version => version is none or version?.broker_id == tx.user_id)
      (is_broker and is_own) or closes_on_time(was, row, tx.now)
    })

    kept_own_placements =
      tx.keeps_rule("only its broker can change a placement", only_own_placements)
    proved require kept_own_placements

    offers_stand = placements.all_changes(before.placements, (_, was, row) => {
      previous = was else return true
      previous.latest.stage is :draft or (row is some(next) and keeps_offer(previous, next, tx.now))
    })

    kept_offers = tx.keeps_rule("what insurers are quoting on doesn't change", offers_stand)
    proved require kept_offers

    only_to_insurers = placements.all_changes(before.placements, (_, was, row) => {
      is_same_round = row?.latest_number() == was?.latest_number()
      invitees_of(row)
        .all(id => is_working_insurer(tx, id) or (is_same_round and invitees_of(was).has(id)))
    })

    kept_invitations = tx.keeps_rule("a placement is only opened to insurers", only_to_insurers)
    proved require kept_invitations

    quoted_fairly = quotes.all_changes(before.quotes, (key, _, row) => {
      (id, number, position, insurer_id) = key
      placement = before.placements.get(id) else return false
      round = placement.round(number) else return false
      insurer_id == tx.user_id
        and (row is none or row?.owner == insurer_id)
        and round.panel.has(insurer_id)
        and round.offers(position)
        and round.stage is :open(deadline)
        and tx.now < deadline
    })

    kept_quoting =
      tx.keeps_rule("a quote is only changed by its invited insurer, in time", quoted_fairly)
    proved require kept_quoting

    filled_at_closing = towers.all_changes(before.towers, (id, was, row) => {
      placement = before.placements.get(id) else return false
      stored = row else return false
      if was is some(previous) and not keeps_lines(previous, stored) { return false }
      stored.owner == placement.broker_id
        and placement.latest.stage is :open(_)
        and placements.get(id)?.latest.stage is some(:closed(_))
    })

    closed_with_tower = placements.all_changes(before.placements, (id, _, row) => {
      row?.latest.stage is not some(:closed(_)) or towers.has(id)
    })

    kept_towers = tx.keeps_rule(
      "a tower only gains lines, as a round closes",
      filled_at_closing and closed_with_tower,
    )
    proved require kept_towers

    // This isn't an invariant, since a tower stands even if the rule for filling changes later.
    if not tx.skips_proof {
      proved require every id: Text {
        if towers.row(id) is some(row) and towers.row(id) != before.towers.row(id) {
          contents(row) is some(filled)
            and placements.row(id) is some(placement)
            and every position, one in filled {
              is_filled_by_rule(
                saved_lines(before, id, position),
                one.lines,
                placement.latest.cap_on(position),
              )
            }
        }
      }
    }
  }

  // `before` is empty when a build starts on rows that another saved, so that's when they're all
  // tested. After that, the proof shows that no change can break them.
  fn invariants(before: State, after: State, edit checks: saved_state.Checks) {
    is_tested = before.placements.size() > 0

    placements_fit = is_tested or validity.placements_fit(after)
    checks.guard_rule("nobody is invited twice, and a closed placement has a tower", placements_fit)

    quotes_fit = is_tested or validity.quotes_fit(after)
    checks.guard_rule("a quote is its invited insurer's, for a layer that's on offer", quotes_fit)

    towers_fit = is_tested or validity.towers_fit(after)
    checks.guard_rule("a tower has its closed placement's layers and quotes", towers_fit)

    // The prover can't tell from `have_passed` alone that a guard which walks a table held.
    all_fit = placements_fit and quotes_fit and towers_fit
    proved require if is_valid(before) and all_fit and checks.have_passed() { is_valid(after) }
  }
}

// Those of the latest round. Nobody is invited to a draft, whoever is on its panel.
fn invitees_of(row: Placement?) -> List<Text> {
  if row?.latest is some(round) and round.stage is not :draft { round.panel } else { [] }
}

fn is_working_insurer(tx: saved_state.Tx, id: Str) -> Bool {
  tx.members.get(id) is some(member) and member.role < Role.broker.rank() and not member.disabled
}

// Whether a placement that has been opened may change in this way.
fn keeps_offer(was: Placement, row: Placement, now: Moment) -> Bool {
  row.risk == was.risk
    and row.layers == was.layers
    and if row.earlier == was.earlier {
      keeps_round(was.latest, row.latest, now)
    } else {
      adds_round(was, row)
    }
}

fn adds_round(was: Placement, row: Placement) -> Bool {
  was.has_closed()
    and was.latest.stage is not :open(_)
    and row.earlier == was.rounds()
    and row.latest.stage is :open(_)
}

fn keeps_round(was: Round, round: Round, now: Moment) -> Bool {
  round.lots == was.lots
    and was.panel.all(id => round.panel.has(id))
    and match (was.stage, round.stage) {
      (:open(deadline), :open(extended)) => now < deadline <= extended
      (:open(_), :closed(_)) => true
      (:open(deadline), :canceled(_)) => now < deadline
      else => false
    }
}

// Whether each layer still starts with all the lines that it had.
fn keeps_lines(was: Private<Tower>, row: Private<Tower>) -> Bool {
  claim result == only_gains_lines(was, row)

  reader = private_rows.read_as(was.owner)
  previous = was.read(reader) else return false
  filled = row.read(reader) else return false
  filled.size == previous.size and positions_of(layers_of(previous)).all(position => {
    (kept, one) = (previous[position], filled[position])
    one.layer == kept.layer
      and kept.lines.size <= one.lines.size
      and one.lines[..kept.lines.size] == kept.lines
  })
}

pub spec fn only_gains_lines(was: Private<Tower>, row: Private<Tower>) -> Bool {
  opaque

  previous = contents(was) else return false
  filled = contents(row) else return false
  row.owner == was.owner and filled.size == previous.size and every position, kept in previous {
    filled[position].layer == kept.layer
      and kept.lines.size <= filled[position].lines.size
      and filled[position].lines[..kept.lines.size] == kept.lines
  }
}

// Whether this change is just a round closing because its deadline has come.
fn closes_on_time(was: Placement?, row: Placement?, now: Moment) -> Bool {
  was is some(previous)
    and previous.latest.stage is :open(deadline)
    and deadline <= now
    and row == previous.with_stage(:closed(deadline))
}
