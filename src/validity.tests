// These spoil saved rows on purpose. The proofs show that no route can, so nothing else would
// notice if `is_valid` came to allow too much.
import server/saved_state
import ../share/placement { Stage }
import ../share/rounds { Lot }
import ../share/sample_towers { millions }
import ../share/tower { Tower }
import ./closing
import ./helpers/values { first_fill, quote, risk_of, with_lots, with_panel }
import ./roles

fn mill(stage: Stage) -> Placement {
  layers: layers.Layers = [millions(0, 10), millions(10, 20)]
  latest = Round { lots: [Lot {}, Lot {}], panel_ids: ["ace", "bolt"], stage }
  Placement { broker_id: "bea", risk: risk_of("Mill"), layers, latest }
}

// Ace and Bolt have both quoted on the primary layer.
fn quoted_mill(stage: Stage) -> State {
  var db = State {}
  db.placements.insert("mill", mill(stage))
  db.quotes.insert(("mill", 0, 0, "ace"), Private("ace", quote("ace", 200, 60)))
  db.quotes.insert(("mill", 0, 0, "bolt"), Private("bolt", quote("bolt", 100, 60)))
  db
}

fn closed_mill() -> State {
  var db = quoted_mill(:open(Moment.epoch()))
  closing.close(edit db, "mill", mill(:open(Moment.epoch())), Moment.epoch())
  db
}

test "the rows of an open, a canceled and a closed placement fit" {
  for db in [
    quoted_mill(:open(Moment.epoch())), quoted_mill(:canceled(Moment.epoch())), closed_mill(),
  ] {
    expect placements_fit(db) and quotes_fit(db) and towers_fit(db)
  }
}

test "nobody is invited twice, and a closed placement has a tower" {
  var db = State {}
  db.placements.put(
    "mill",
    each(with_panel(mill(:draft), ["ace", "bolt", "ace"]), mill(:closed(Moment.epoch()))),
  )
  expect not placements_fit(db)
}

test "a quote is its invited insurer's, for a layer that's on offer" {
  var db = quoted_mill(:open(Moment.epoch()))
  (id, position, in_key, owner, inside) = each(
    ("mill", 1, "ace", "ace", "bolt"),
    ("mill", 1, "ace", "bolt", "ace"),
    ("mill", 1, "cove", "cove", "cove"),
    ("mill", 2, "ace", "ace", "ace"),
    ("mill", -1, "ace", "ace", "ace"),
    ("pier", 1, "ace", "ace", "ace"),
  )
  db.quotes.put((id, 0, position, in_key), Private(owner, quote(inside, 100, 50)))
  expect not quotes_fit(db) and not quotes_fit(quoted_mill(:draft))
}

test "only a closed placement has a tower, and its broker owns it" {
  var db = closed_mill()
  now = Moment.epoch()
  db.placements.put("mill", each(mill(:open(now)), mill(:canceled(now)), Placement {
    ..mill(:closed(now)),
    broker_id: "bob",
  }))

  expect not towers_fit(db)
}

test "a tower has its placement's layers, each with just the quotes that stood on it" {
  (primary, excess) = (millions(0, 10), millions(10, 20))
  (ace, bolt) = (quote("ace", 200, 60), quote("bolt", 100, 60))
  var db = closed_mill()
  expect db.towers.get("mill")
    == Private<Tower>("bea", [first_fill(primary, [ace, bolt]), first_fill(excess, [])])

  wrong = each<Tower>(
    [first_fill(primary, [ace, bolt])],
    [first_fill(primary, [ace, bolt]), first_fill(millions(10, 30), [])],
    [first_fill(primary, [ace]), first_fill(excess, [])],
    [first_fill(primary, [ace, bolt, bolt]), first_fill(excess, [])],
    [first_fill(primary, [ace, quote("bolt", 101, 60)]), first_fill(excess, [])],
    [first_fill(primary, [ace, bolt]), first_fill(excess, [ace])],
  )
  db.towers.put("mill", Private<Tower>("bea", wrong))
  expect not towers_fit(db)
}

test "only the latest round is open, and a further one follows a closing" {
  now = Moment.epoch()
  (first, second, fits) = each<(Stage, Stage, Bool)>(
    (:closed(now), :open(now), true),
    (:closed(now), :draft, false),
    (:open(now), :open(now), false),
    (:canceled(now), :open(now), false),
  )
  var db = closed_mill()
  db.placements.put("mill", Placement { ..mill(second), earlier: [mill(first).latest] })
  expect placements_fit(db) == fits
}

test "a tower has a further round's quotes just if that has closed" {
  now = Moment.epoch()
  further = Placement { ..mill(:open(now)), earlier: [mill(:closed(now)).latest] }
  var sealed = closed_mill()
  sealed.placements.put("mill", further)
  sealed.quotes.put(("mill", 1, 1, "ace"), Private("ace", quote("ace", 100, 50)))
  var opened = copy sealed
  closing.close(edit opened, "mill", further, now)
  for stage in [Stage.open(now), :canceled(now), :closed(now)] {
    sealed.placements.put("mill", further.with_stage(stage))
    opened.placements.put("mill", further.with_stage(stage))
    expect towers_fit(opened) == (stage is :closed(_)) and towers_fit(sealed) != towers_fit(opened)
  }
}

test "no tower has a signed line that's above its cap" {
  var db = closed_mill()
  (cap, fits) = each<(rounds.Cap, Bool)>((200, true), (199.99, false))
  db.placements.put("mill", with_lots(mill(:closed(Moment.epoch())), [Lot { cap }, Lot {}]))
  expect towers_fit(db) == fits
}

// With no placement in `before`, the invariants test every row, as they do at a start.
fn refusal_of(before: State, after: State) -> Text? {
  var tx = saved_state.fake_tx("bea", Moment.epoch(), roles.Role.broker.rank())
  saved_state.run_rules(before, after, edit tx)
  tx.broken_rule.map(rule => "{rule.text()}")
}

test "a start is refused on saved rows that don't agree" {
  var twice = State {}, lone_quote = State {}, lone_tower = State {}
  twice.placements.put("mill", with_panel(mill(:draft), ["ace", "ace"]))
  lone_quote.quotes.put(("mill", 0, 0, "ace"), Private("ace", quote("ace", 100, 50)))
  lone_tower.towers.put("mill", Private<Tower>("bea", []))
  expect refusal_of(State {}, twice)
    == "nobody is invited twice, and a closed placement has a tower"
  expect refusal_of(lone_quote, lone_quote)
    == "a quote is its invited insurer's, for a layer that's on offer"
  expect refusal_of(lone_tower, lone_tower)
    == "a tower has its closed placement's layers and quotes"
}
