// What the server saves. Rows are held in memory, and each change is synced to a log on disk before
// the reply is sent.
import calls
import server/members
import server/private_rows { Private }
import server/saved_state
import server/store
import ../share/layers { Layers }
import ../share/placement { Risk, Stage }
import ../share/quotes { Quote }
import ../share/tower { Tower }
import ./filling { is_filled_by_rule }
import ./roles { Role }
import ./validity { contents, is_valid }

pub type UserName = Text
  where not it.is_blank() and it.char_count() <= 100, "Enter a name of up to 100 characters."

// One tower that a broker is trying to fill. Its `panel` has the ids of the invited insurers.
pub data Placement {
  broker_id: Text,
  risk: Risk,
  layers: Layers = [],
  panel: List<Text> = [],
  stage: Stage = :draft,
}

pub fn check_taking_quotes(stage: Stage, now: Moment) {
  if stage is :draft { fail calls.invalid("This placement hasn't been opened yet.") }
  if stage is :canceled(_) { fail calls.invalid("This placement has been canceled.") }
  if not stage.is_taking_quotes(now) { fail calls.invalid("Quoting has closed.") }
}

pub data PlacementIndexes {
  broker: store.Index<Text>,
  insurer: store.Index<Text>,
  deadline: store.Due,
}

pub PlacementIndexes is store.Indexes<Text, Placement> {
  fn add_keys(edit self, _id: Text, placement: Placement) {
    claim every id: Text {
      @broker.has(id) == (old @broker.has(id) or id == placement.broker_id)
    }

    claim every id: Text {
      @insurer.has(id) == (old @insurer.has(id) or placement.panel.has(id))
    }

    @broker.add(placement.broker_id)
    for insurer_id in placement.panel { @insurer.add(insurer_id) }
    if placement.stage is :open(deadline) { @deadline.add(deadline) }
  }
}

pub type State {
  pub names: store.Table<Text, UserName> = store.Table(),  // by user id
  pub placements: store.Table<Text, Placement, store.InMemory, PlacementIndexes> = store.Table(),

  // By the placement's id, the layer's position and the insurer's id. The insurer owns the row.
  pub quotes: store.Table<(Text, Int, Text), Private<Quote>> = store.Table(),

  // What each closed placement came to, by its id. The broker owns the row.
  pub towers: store.Table<Text, Private<Tower>> = store.Table(),
}

pub State is store.Tables

pub const database = saved_state.Database<State>.new()

// Users sign in with an email address that they've shown is theirs. Their session is in a cookie.
pub const store_options: saved_state.Options = saved_state.Options {
  members: members.Options {
    token_transport: :cookie,
    names: :confirmed_emails,
    top_role: Role.admin.rank(),  // so that an admin who leaves can be removed by another
  },
}

pub State is saved_state.Stored {
  keeps_members = true
  keeps_jobs = true
  staff_role = Role.broker.rank()

  // This runs after every change, whichever mutation, job or sign-up made it. If a rule is broken,
  // nothing is saved. A rule with a `proved require` is also proved for every one of them.
  fn rules(before: State, after: State, edit tx: saved_state.Tx) {
    State { names, placements, quotes, towers } = after
    is_broker = tx.role >= Role.broker.rank()
    is_admin = tx.role >= Role.admin.rank()

    // A broker gives a name to whoever they add.
    named_fairly = names.all_changes(before.names, (member_id, was, _) => {
      member_id == tx.user_id or is_admin or (is_broker and was is none)
    })

    kept_names = tx.keeps_rule("only an admin can change someone else's name", named_fairly)
    proved require kept_names

    only_own_placements = placements.all_changes(before.placements, (_, was, row) => {
      is_own = [was, row].all(version => version is none or version?.broker_id == tx.user_id)
      (is_broker and is_own) or closes_on_time(was, row, tx.now)
    })

    kept_own_placements =
      tx.keeps_rule("only its broker can change a placement", only_own_placements)
    proved require kept_own_placements

    offers_stand = placements.all_changes(before.placements, (_, was, row) => {
      earlier = was else return true
      earlier.stage is :draft or (row is some(later) and keeps_offer(earlier, later, tx.now))
    })

    kept_offers = tx.keeps_rule("what insurers are quoting on doesn't change", offers_stand)
    proved require kept_offers

    only_to_insurers = placements.all_changes(before.placements, (_, was, row) => {
      invitees_of(row).all(id => is_working_insurer(tx, id) or invitees_of(was).has(id))
    })

    kept_invitations = tx.keeps_rule("a placement is only opened to insurers", only_to_insurers)
    proved require kept_invitations

    quoted_fairly = quotes.all_changes(before.quotes, (key, _, row) => {
      (id, position, insurer_id) = key
      placement = before.placements.get(id) else return false
      insurer_id == tx.user_id
        and (row is none or row?.owner == insurer_id)
        and placement.panel.has(insurer_id)
        and 0 <= position < placement.layers.size
        and placement.stage is :open(deadline)
        and tx.now < deadline
    })

    kept_quoting =
      tx.keeps_rule("a quote is only changed by its invited insurer, in time", quoted_fairly)
    proved require kept_quoting

    filled_at_closing = towers.all_changes(before.towers, (id, was, row) => {
      placement = before.placements.get(id) else return false
      was is none
        and row?.owner == placement.broker_id
        and placement.stage is :open(_)
        and placements.get(id)?.stage is some(:closed(_))
    })

    closed_with_tower = placements.all_changes(before.placements, (id, _, row) => {
      row?.stage is not some(:closed(_)) or towers.has(id)
    })

    kept_towers = tx.keeps_rule(
      "a tower is filled once, at closing, and never changes",
      filled_at_closing and closed_with_tower,
    )
    proved require kept_towers

    // This isn't an invariant, since a tower stands even if the rule for filling changes later.
    if not tx.skips_proof {
      proved require every id: Text {
        if before.towers.row(id) is none and towers.row(id) is some(row) {
          contents(row) is some(filled) and every one in filled { is_filled_by_rule(one.lines) }
        }
      }
    }
  }

  // `before` is empty when a build starts on rows that another saved, so that's when they're all
  // tested. After that, the proof shows that no change can break them.
  fn invariants(before: State, after: State, edit checks: saved_state.Checks) {
    is_tested = before.placements.size() > 0

    placements_fit = is_tested or validity.placements_fit(after)
    checks.guard_rule("nobody is invited twice, and a closed placement has a tower", placements_fit)

    quotes_fit = is_tested or validity.quotes_fit(after)
    checks.guard_rule("a quote is its invited insurer's, for a layer that's on offer", quotes_fit)

    towers_fit = is_tested or validity.towers_fit(after)
    checks.guard_rule("a tower has its closed placement's layers and quotes", towers_fit)

    // The prover can't tell from `have_passed` alone that a guard which walks a table held.
    all_fit = placements_fit and quotes_fit and towers_fit
    proved require if is_valid(before) and all_fit and checks.have_passed() { is_valid(after) }
  }
}

// Nobody is invited to a draft, whoever is on its panel.
fn invitees_of(row: Placement?) -> List<Text> {
  if row is some(placement) and placement.stage is not :draft { placement.panel } else { [] }
}

fn is_working_insurer(tx: saved_state.Tx, id: Str) -> Bool {
  tx.members.get(id) is some(member) and member.role < Role.broker.rank() and not member.disabled
}

// Whether a placement that has been opened may change in this way.
fn keeps_offer(earlier: Placement, later: Placement, now: Moment) -> Bool {
  later.risk == earlier.risk
    and later.layers == earlier.layers
    and earlier.panel.all(id => later.panel.has(id))
    and match (earlier.stage, later.stage) {
      (:open(deadline), :open(extended)) => now < deadline <= extended
      (:open(_), :closed(_)) => true
      (:open(deadline), :canceled(_)) => now < deadline
      else => false
    }
}

// Whether this change is just a placement closing because its deadline has come.
fn closes_on_time(was: Placement?, row: Placement?, now: Moment) -> Bool {
  was is some(earlier)
    and earlier.stage is :open(deadline)
    and deadline <= now
    and row == Placement { ..earlier, stage: :closed(deadline) }
}
