// These tests break each rule in `State.rules` on purpose. The mutations never do, so nothing else
// would notice if a rule were weakened or removed.
import server/members
import ../share/rounds { Lot }
import ../share/sample_towers { millions }
import ./helpers/values { first_fill, quote, risk_of, with_lots, with_panel }
import ./state { database }

fn mill() -> Placement { Placement { broker_id: "bea", risk: risk_of("Mill") } }

// Returns the name of the rule that stops `user_id` from making this edit, if one does. It starts
// from a State that has `placement` under the id "mill". Bea and Bob are the brokers.
fn broken_rule(placement: Placement, user_id: Str, make_edit: fn(edit State)) -> Text? {
  var before = State {}
  before.placements.insert("mill", placement)
  if placement.has_closed() { before.towers.insert("mill", Private<Tower>("bea", [])) }
  broken_rule_in(before, user_id, make_edit)
}

fn broken_rule_in(before: State, user_id: Str, make_edit: fn(edit State)) -> Text? {
  role: Role = match user_id {
    "admin" => :admin
    "bea" | "bob" => :broker
    else => :insurer
  }

  var after = copy before, tx = saved_state.fake_tx(user_id, Moment.epoch(), role.rank())
  make_edit(edit after)
  saved_state.run_rules(before, after, edit tx)
  tx.broken_rule.map(rule => "{rule.text()}")
}

test "only a broker can set someone else's name" {
  expect broken_rule(mill(), each("ace", "bea"), db => db.names.put("ace", "Ace")) is none
  expect broken_rule(mill(), "bolt", db => db.names.put("ace", "Ace")) is not none
}

test "only an admin can change someone else's name" {
  rule = "only an admin can change someone else's name"
  var before = State {}
  before.names.put("ace", "Ace")
  expect broken_rule_in(before, each("ace", "admin"), db => db.names.put("ace", "Ace Re")) is none
  for other in ["bea", "bolt"] {
    expect broken_rule_in(before, other, db => db.names.put("ace", "Junk")) == rule
    expect broken_rule_in(before, other, db => db.names.remove("ace")) == rule
  }
}

test "only its broker can change a placement" {
  rule = "only its broker can change a placement"
  expect broken_rule(mill(), "bea", db => db.placements.remove("mill")) is none
  expect broken_rule(mill(), "bob", db => db.placements.remove("mill")) == rule
  expect broken_rule(mill(), "bob", db => db.placements.put("pier", mill())) == rule
  aces = Placement { ..mill(), broker_id: "ace" }
  expect broken_rule(mill(), "ace", db => db.placements.put("pier", aces)) == rule

  // It can be neither taken nor given away.
  bobs = Placement { ..mill(), broker_id: "bob" }
  expect broken_rule(mill(), each("bea", "bob"), db => db.placements.put("mill", bobs)) == rule
}

// It closes an hour after the time at which the rules are tried.
fn open_mill() -> Placement {
  Placement {
    ..mill(),
    layers: [millions(0, 10)],
    latest: Round { lots: [Lot {}], panel_ids: ["ace"], stage: :open(Moment.epoch() + 1h) },
  }
}

test "what insurers are quoting on doesn't change" {
  rule = "what insurers are quoting on doesn't change"
  changed = each(
    Placement { ..open_mill(), risk: risk_of("Pier") },
    Placement { ..open_mill(), layers: [millions(0, 5)] },
    with_panel(open_mill(), ["bolt"]),
    with_lots(open_mill(), [Lot { cap: 100 }]),
    with_lots(open_mill(), [none]),
    open_mill().with_stage(:draft),
    open_mill().with_stage(:open(Moment.epoch() + 1m)),
  )
  expect broken_rule(open_mill(), "bea", db => db.placements.put("mill", changed)) == rule
  expect broken_rule(open_mill(), "bea", db => db.placements.remove("mill")) == rule

  expect broken_by_inviting(open_mill(), :insurer) is none
  expect broken_by_inviting(overdue_mill(), :insurer) == rule
}

// Bea adds someone with this role to the panel, and has it close in two hours. If `is_listed`,
// they were on the panel already.
fn broken_by_inviting(
  placement: Placement,
  role: Role,
  is_disabled: Bool = false,
  is_listed: Bool = false,
) -> Text? {
  var tx = saved_state.fake_tx("bea", Moment.epoch(), Role.broker.rank())
  id = copy members.add_account(edit tx, "bolt@example.com", members.no_password(), database).id
  members.set_role(edit tx, id, role.rank(), members.allowed_by_app(), database)
  if is_disabled {
    members.disable(edit tx, id, members.allowed_by_app(), database)
  }

  listed = with_panel(placement, placement.latest.panel_ids + [id])
  var before = State {}, after = State {}
  before.placements.insert("mill", if is_listed { listed } else { placement })
  after.placements.insert("mill", listed.with_stage(:open(Moment.epoch() + 2h)))
  saved_state.run_rules(before, after, edit tx)
  tx.broken_rule.map(rule => "{rule.text()}")
}

test "a placement is only opened to insurers, who keep their invitations" {
  rule = "a placement is only opened to insurers"
  (role, is_disabled) = each((Role.broker, false), (Role.admin, false), (Role.insurer, true))
  expect broken_by_inviting(mill(), :insurer, is_listed: true) is none
  expect broken_by_inviting(mill(), role, is_disabled: is_disabled, is_listed: true) == rule
  expect broken_by_inviting(open_mill(), role, is_disabled: is_disabled) == rule
  expect broken_by_inviting(open_mill(), role, is_disabled: is_disabled, is_listed: true) is none
}

test "a placement can't be canceled after its deadline, and a canceled one stays so" {
  rule = "what insurers are quoting on doesn't change"
  canceled = open_mill().with_stage(:canceled(Moment.epoch()))
  expect broken_rule(open_mill(), "bea", db => db.placements.put("mill", canceled)) is none
  expect broken_rule(overdue_mill(), "bea", db => db.placements.put("mill", canceled)) == rule
  expect broken_rule(canceled, "bea", db => db.placements.put("mill", open_mill())) == rule
  expect broken_rule(canceled, "bea", db => close_mill(edit db)) == rule
  expect broken_rule(canceled, "bea", db => db.placements.remove("mill")) == rule
}

fn overdue_mill() -> Placement { open_mill().with_stage(:open(Moment.epoch())) }

fn put_quote(edit db: State, position: Int, insurer_id: Str, owner: Str) {
  db.quotes.put(("mill", 0, position, insurer_id), Private(owner, quote(insurer_id, 100, 50)))
}

test "a quote is only changed by its invited insurer, in time" {
  rule = "a quote is only changed by its invited insurer, in time"
  expect broken_rule(open_mill(), "ace", db => put_quote(edit db, 0, "ace", "ace")) is none
  expect broken_rule(open_mill(), "bea", db => put_quote(edit db, 0, "ace", "ace")) == rule
  expect broken_rule(open_mill(), "ace", db => put_quote(edit db, 0, "ace", "bolt")) == rule
  expect broken_rule(open_mill(), "ace", db => put_quote(edit db, 1, "ace", "ace")) == rule
  expect broken_rule(open_mill(), "bolt", db => put_quote(edit db, 0, "bolt", "bolt")) == rule
  later_round = Placement {
    ..open_mill(),
    earlier: [open_mill().with_stage(:closed(Moment.epoch())).latest],
  }

  for placement in [
    overdue_mill(),
    open_mill().with_stage(:draft),
    with_lots(open_mill(), [none]),
    later_round,
  ] {
    expect broken_rule(placement, "ace", db => put_quote(edit db, 0, "ace", "ace")) == rule
  }
}

test "a quote is only withdrawn by its insurer, in time" {
  rule = "a quote is only changed by its invited insurer, in time"
  (placement, user_id, is_allowed) = each(
    (open_mill(), "ace", true),
    (open_mill(), "bea", false),
    (with_panel(open_mill(), ["ace", "bolt"]), "bolt", false),
    (overdue_mill(), "ace", false),
    (open_mill().with_stage(:canceled(Moment.epoch())), "ace", false),
  )
  var before = State {}
  before.placements.insert("mill", placement)
  put_quote(edit before, 0, "ace", "ace")
  broken = broken_rule_in(before, user_id, db => db.quotes.remove(("mill", 0, 0, "ace")))
  expect if is_allowed { broken is none } else { broken == rule }
}

fn close_mill(edit db: State, owner: Str = "bea") {
  _ = db.placements.update("mill", placement => {
    placement.latest.stage = :closed(Moment.epoch())
  })

  db.towers.put("mill", Private<Tower>(owner, []))
}

test "a placement only closes without its broker once its deadline has come" {
  expect broken_rule(open_mill(), "bea", db => close_mill(edit db)) is none
  expect broken_rule(overdue_mill(), "", db => close_mill(edit db)) is none
  expect broken_rule(open_mill(), each("", "bob"), db => close_mill(edit db))
    == "only its broker can change a placement"

  // Closing on time is no excuse for any other change.
  expect broken_rule(overdue_mill(), "", db => {
    close_mill(edit db)
    _ = db.placements.update("mill", placement => { placement.latest.panel_ids.push("mal") })
  }) == "only its broker can change a placement"
}

test "a tower only gains lines, as a round closes" {
  rule = "a tower only gains lines, as a round closes"
  empty = Private<Tower>("bea", [])
  closed_mill = open_mill().with_stage(:closed(Moment.epoch()))
  expect broken_rule(open_mill(), "bea", db => db.towers.put("mill", empty)) == rule
  expect broken_rule(open_mill(), "bea", db => db.placements.put("mill", closed_mill)) == rule
  expect broken_rule(open_mill(), "bea", db => close_mill(edit db, owner: "ace")) == rule
  expect broken_rule(mill(), "bea", db => close_mill(edit db)) == rule

  refilled = Private<Tower>("bea", [first_fill(millions(0, 10), [])])
  expect broken_rule(closed_mill, "bea", db => db.towers.put("mill", refilled)) == rule
  expect broken_rule(closed_mill, "bea", db => db.towers.remove("mill")) == rule
  expect broken_rule(closed_mill, "bea", db => db.placements.put("mill", open_mill())) is not none
}

test "a line never changes, even as a further round closes" {
  (layer, ace, bolt) = (millions(0, 10), quote("ace", 100, 60), quote("bolt", 50, 10))
  first = first_fill(layer, [ace])
  var before = State {}
  before.placements.insert("mill", open_mill())
  before.towers.insert("mill", Private<Tower>("bea", [first]))
  (filled, is_allowed) = each<(Tower, Bool)>(
    ([first], true),
    ([filling.fill(first, 1, [bolt], none)], true),
    ([first_fill(layer, [ace, bolt])], false),
    ([first_fill(layer, [quote("ace", 100, 50)])], false),
    ([first_fill(layer, [quote("ace", 99, 60)])], false),
    ([first_fill(layer, [])], false),
    ([first_fill(millions(0, 20), [ace])], false),
    ([], false),
  )
  broken = broken_rule_in(before, "bea", db => {
    close_mill(edit db)
    db.towers.put("mill", Private<Tower>("bea", filled))
  })

  expect if is_allowed {
    broken is none
  } else {
    broken == "a tower only gains lines, as a round closes"
  }
}

test "a further round only follows a closing, and leaves the earlier ones as they were" {
  rule = "what insurers are quoting on doesn't change"
  closed_mill = open_mill().with_stage(:closed(Moment.epoch()))
  further = Round { ..open_mill().latest, panel_ids: [] }
  for (was, earlier, latest, is_allowed) in [
    (closed_mill, closed_mill, further, true),
    (open_mill(), open_mill(), further, false),
    (open_mill(), closed_mill, further, false),
    (closed_mill, with_lots(closed_mill, [Lot { cap: 1 }]), further, false),
    (closed_mill, closed_mill, Round { ..further, stage: :draft }, false),
  ] {
    row = Placement { ..was, earlier: [earlier.latest], latest }
    broken = broken_rule(was, "bea", db => db.placements.put("mill", row))
    expect if is_allowed { broken is none } else { broken == rule }
  }

  canceled = open_mill().with_stage(:canceled(Moment.epoch()))
  revived = Placement { ..canceled, earlier: [canceled.latest], latest: further }
  expect broken_rule(canceled, "bea", db => db.placements.put("mill", revived)) == rule

  // Ace has no account here, and was only ever invited to the first round.
  again = Placement { ..closed_mill, earlier: [closed_mill.latest], latest: open_mill().latest }
  expect broken_rule(closed_mill, "bea", db => db.placements.put("mill", again))
    == "a placement is only opened to insurers"
}
