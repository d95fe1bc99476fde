// The tables that the server saves. Rows are held in memory, and each change is synced to a log on
// disk before the reply is sent.
import server/members
import server/private_rows { Private }
import server/saved_state
import server/store
import ../share/names { UserName }
import ../share/quotes { Quote }
import ../share/tower { Tower }
import ./before_rounds { in_first_round }
import ./roles { Role }
import ./rules
import ./saved_placement { Placement, lists }
import ./validity { is_valid }

pub data PlacementIndexes {
  broker: store.Index<Text>,
  insurer: store.Index<Text>,
  deadline: store.Due,
}

pub PlacementIndexes is store.Indexes<Text, Placement> {
  fn add_keys(edit self, _id: Text, placement: Placement) {
    claim every id: Text {
      @broker.has(id) == (old @broker.has(id) or id == placement.broker_id)
    }

    claim every id: Text {
      @insurer.has(id) == (old @insurer.has(id) or lists(placement, id))
    }

    @broker.add(placement.broker_id)
    for insurer_id in placement.all_panel_ids() { @insurer.add(insurer_id) }
    if placement.latest.stage is :open(deadline) { @deadline.add(deadline) }
  }
}

// The placement's id, the round's number, the layer's position and the insurer's id.
pub type QuoteKey = (Text, Int, Int, Text)

pub type State {
  pub names: store.Table<Text, UserName> = store.Table(),  // by user id
  pub placements: store.Table<Text, Placement, store.InMemory, PlacementIndexes> = store.Table(),

  pub quotes: store.Table<QuoteKey, Private<Quote>> = store.Table(),  // The insurer owns the row.

  // What each placement's closed rounds came to, by its id. The broker owns the row.
  pub towers: store.Table<Text, Private<Tower>> = store.Table(),
}

pub State is store.Tables { quotes as store.key_version(2, by: in_first_round) }

pub const database = saved_state.Database<State>.new()

// Users sign in with an email address that they've shown is theirs. Their session is in a cookie.
pub const store_options: saved_state.Options = saved_state.Options {
  members: members.Options {
    token_transport: :cookie,
    names: :confirmed_emails,
    top_role: Role.admin.rank(),  // so that an admin who leaves can be removed by another
  },
}

pub State is saved_state.Stored {
  keeps_members = true
  keeps_jobs = true
  staff_role = Role.broker.rank()

  // This runs after every change, whichever mutation, job or sign-up made it. If a rule is broken,
  // nothing is saved. Each `proved require` has it proved for every one of them too.
  fn rules(before: State, after: State, edit tx: saved_state.Tx) {
    // A new table won't compile until it's listed here, which is a reminder to give it a rule.
    State { names: _, placements: _, quotes: _, towers: _ } = after

    kept_names = tx.keeps_rule(
      "only an admin can change someone else's name",
      rules.named_fairly(before, after, tx),
    )
    proved require kept_names

    kept_own_placements = tx.keeps_rule(
      "only its broker can change a placement",
      rules.only_own_placements(before, after, tx),
    )
    proved require kept_own_placements

    kept_offers = tx.keeps_rule(
      "what insurers are quoting on doesn't change",
      rules.offers_stand(before, after, tx),
    )
    proved require kept_offers

    kept_invitations = tx.keeps_rule(
      "a placement is only opened to insurers",
      rules.only_to_insurers(before, after, tx),
    )
    proved require kept_invitations

    kept_quoting = tx.keeps_rule(
      "a quote is only changed by its invited insurer, in time",
      rules.quoted_fairly(before, after, tx),
    )
    proved require kept_quoting

    kept_towers = tx.keeps_rule(
      "a tower only gains lines, as a round closes",
      rules.tower_follows_closing(before, after),
    )
    proved require kept_towers

    // This one is only proved, and never runs.
    if not tx.skips_proof {
      proved require rules.new_lines_follow_rule(before, after)
    }
  }

  // `before` is empty when a build starts on rows that another saved, so that's when they're all
  // tested. After that, the proof shows that no change can break them.
  fn invariants(before: State, after: State, edit checks: saved_state.Checks) {
    is_tested = before.placements.size() > 0

    placements_fit = is_tested or validity.placements_fit(after)
    checks.guard_rule("nobody is invited twice, and a closed placement has a tower", placements_fit)

    quotes_fit = is_tested or validity.quotes_fit(after)
    checks.guard_rule("a quote is its invited insurer's, for a layer that's on offer", quotes_fit)

    towers_fit = is_tested or validity.towers_fit(after)
    checks.guard_rule("a tower has its closed placement's layers and quotes", towers_fit)

    // The prover can't tell from `have_passed` alone that a guard which walks a table held.
    all_fit = placements_fit and quotes_fit and towers_fit
    proved require if is_valid(before) and all_fit and checks.have_passed() { is_valid(after) }
  }
}
