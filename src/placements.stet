// A broker's placements: listing them, starting one and setting it out.
import calls { Edit, Seen }
import fields
import server/backend { Tx, User }
import server/members { Members }
import ../share/cover { cover_of }
import ../share/layers { are_stacked, find_overlap, max_layers, top_of }
import ../share/money { Currency, Money }
import ../share/overview { Invitee, Overview }
import ../share/placement { Risk, Status, overall_stage }
import ../share/rounds { CappedLayer, Lot, Round, with_caps }
import ../share/shares { Percent }
import ../share/tower { Tower }
import ./access
import ./account
import ./labels { Named, labels_of }
import ./roles { Role }
import ./saved_placement { Placement }
import ./state { database, State }
import ./validity { contents, is_valid }

// A row in the broker's list.
pub data Summary {
  key id: Text,
  property: Text,
  currency: Currency,
  layer_count: Int,
  top: Money,
  status: Status,
  closing: Moment?,
  invited: Int,
  quoted: Int,
  placed: Percent?,  // none until it has closed
}

pub Summary is fields.Fields

export query list(user: User, db: State) -> List<Summary> {
  claim succeeds == (user.role >= Role.broker.rank())
  claim if succeeds and access.own_placements(db, user) returns own {
    result.size == own.size and every at in 0..own.size {
      summary_of(db, user, own[at].0, own[at].1) returns summary and identical(result[at], summary)
    }
  }

  access.own_placements(db, user).map(((id, placement)) => summary_of(db, user, id, placement))
}

pub fn summary_of(db: State, user: User, id: Str, placement: Placement) -> Summary {
  claim succeeds
    == (user.role >= Role.broker.rank() and db.placements.row(id)?.broker_id == user.id)

  Overview { risk, layers, latest_invitees, stage, .. } = overview_of(db, id, placement)
  filled = access.own_tower(db, user, id)
  Summary {
    id,
    property: risk.property,
    currency: risk.currency,
    layer_count: layers.size,
    top: top_of(layers),
    status: stage.status(),
    closing: stage.closing(),
    invited: latest_invitees.size,
    quoted: latest_invitees.count(invitee => not invitee.quoted.is_empty()),
    placed: filled.map(it => cover_of(it).share_placed()),
  }
}

export query get(user: User, db: State, id: Text) -> Overview {
  overview_of(db, id, access.own_placement(db, user, id))
}

pub fn overview_of(db: State, id: Str, placement: Placement) -> Overview {
  Placement { risk, layers, latest, .. } = placement
  latest_invitees = latest.panel_ids.map(insurer_id => Invitee {
    id: insurer_id,
    name: account.name_of(db, insurer_id),
    quoted: access.layers_quoted(db, id, placement, insurer_id),
  })

  rounds = placement.rounds()
  Overview {
    id,
    risk,
    layers,
    rounds,
    latest_invitees,
    stage: overall_stage(rounds.map(it => it.stage)),
  }
}

// Someone on a panel, as its broker is shown them. Name them by `label`, which no other there has.
pub data Insurer { key id: Text, name: Text, label: Text, is_disabled: Bool }

// It has the insurers of all rounds, in the order that they were first invited.
//
// This is apart from the overview because a query that takes `db` can't read the accounts.
export query insurers(user: User, id: Text) -> List<Insurer> {
  own_insurers(database.state(), database.members(), user, id)
}

pub fn own_insurers(db: State, accounts: Members, user: User, id: Str) -> List<Insurer> {
  insurers_on(db, accounts, each_once(access.own_placement(db, user, id).all_panel_ids()))
}

// Each stays where it first comes.
pub fn each_once(ids: [Text]) -> List<Text> {
  claim result.all_distinct(id => id)
  claim every id: Text { result.has(id) == ids.has(id) }

  Map.of(ids, id => (id, true)).keys()
}

pub fn insurers_on(db: State, accounts: Members, panel_ids: [Text]) -> List<Insurer> {
  named = panel_ids.map(id => Named {
    name: account.name_of(db, id),
    address: accounts.get(id)?.name else "",  // They may just have been taken off, and deleted.
  })

  labels = labels_of(named)
  List.filled_by(panel_ids.size, i => Insurer {
    id: panel_ids[i],
    name: named[i].name,
    label: labels[i],
    is_disabled: accounts.get(panel_ids[i])?.disabled == true,
  })
}

// Returns none until the placement has closed.
export query filled_tower(user: User, db: State, id: Text) -> Tower? {
  claim succeeds
    == (user.role >= Role.broker.rank() and db.placements.row(id)?.broker_id == user.id)
  claim if succeeds and is_valid(db) {
    (result is not none) == (db.placements.row(id)?.has_closed() == true)
      and if db.towers.row(id) is some(row) { result == contents(row) }
  }

  access.own_tower(db, user, id)
}

// Returns the new placement's id.
export mutation add(user: User, edit db: State, edit tx: Tx, risk: Risk) -> Text {
  access.check_broker(user)
  id = tx.new_id()
  db.placements.insert(id, Placement { broker_id: user.id, risk })
  id
}

// For a renewal, or to correct one that was canceled. It copies the first round, and returns the
// new draft's id.
export mutation copy_to_draft(user: User, edit db: State, edit tx: Tx, id: Text) -> Text {
  original = access.own_placement(db, user, id)
  first = original.first_round()
  panel_ids = first.panel_ids.filter(insurer_id => access.may_be_invited(tx, insurer_id))
  copy_id = tx.new_id()
  db.placements.insert(copy_id, Placement {
    ..original,
    earlier: [],
    latest: Round { lots: first.lots, panel_ids },
  })

  copy_id
}

export mutation describe(user: User, edit db: State, id: Text, change: Edit<Risk>) -> Risk {
  var placement = access.own_draft(db, user, id)
  placement.risk = change.over(placement.risk)
  db.placements.put(id, placement)
  placement.risk
}

// The layers may come in any order, and are saved from the bottom up.
export mutation set_layers(
  user: User,
  edit db: State,
  id: Text,
  change: Edit<List<CappedLayer>>,
) -> List<CappedLayer> {
  var placement = access.own_draft(db, user, id)
  typed = change.over(with_caps(placement.layers, placement.latest))
  stacked = stack(typed, placement.risk.currency)
  placement.layers = stacked.map(it => it.layer())
  placement.latest.lots = stacked.map(it => some(Lot { cap: it.cap }))
  db.placements.put(id, placement)
  stacked
}

fn stack(layers: [CappedLayer], currency: Currency) -> List<CappedLayer> {
  // They're refused just if there are too many, or some part of a loss would be insured twice.
  claim succeeds
    == (layers.size <= 20 and every j in 0..layers.size {
      every i in 0..j {
        layers[i].to <= layers[j].from or layers[j].to <= layers[i].from
      }
    })

  claim if succeeds {
    is_permutation(result, layers) and are_stacked(result.map(it => it.layer()))
  }

  sorted = layers.sorted_by(layer => layer.from)
  bands = sorted.map(it => it.layer())
  if find_overlap(bands) is some(at) {
    (lower, upper) = (bands[at - 1].label(currency), bands[at].label(currency))
    fail calls.invalid("{upper} overlaps {lower}. Start each layer where the last ends, or above.")
  }

  if sorted.size > max_layers {
    fail calls.invalid("A tower can have up to {max_layers} layers.")
  }

  sorted
}

export mutation delete(user: User, edit db: State, seen: Seen<Overview>) {
  id = seen.value.id
  placement = access.own_draft(db, user, id)
  seen.check_unchanged(overview_of(db, id, placement))
  db.placements.remove(id)
}
