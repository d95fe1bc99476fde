// A placement at each stage, for a test to start from. Each scene follows from the one before it.
import calls
import server/scenarios { TestClient }
import ../../share/rounds { Lot }
import ../../share/sample_towers { millions }
import ../../share/shares { percent }
import ../closing
import ../market
import ../placements
import ./accounts { Account, id_of, invited, new_broker }
import ./requests { first_quote, open_draft, save_layers, seen }
import ./values { risk_of, terms_of, today_at }

// Bea is the broker of the Mill, and has invited Ace, Bolt and Cove to it.
pub data Scene { id: Text, bea: TestClient, ace: TestClient, bolt: TestClient, cove: TestClient }

pub fn close_early(scene: Scene) {
  scene.bea.send(Server.closing.close_now(seen(scene.bea, scene.id)))
}

// The signed shares of each layer, cheapest quote first.
pub fn signed_lines(scene: Scene) -> List<Text> {
  names = Map.of(
    scene.bea.send(Server.placements.insurers(scene.id)),
    insurer => (insurer.id, insurer.name),
  )
  filled = scene.bea.send(Server.placements.filled_tower(scene.id)) else return []
  filled.map(layer => {
    layer.lines.map(line => "{names[line.quote.insurer_id]} {percent(line.signed)}").join(", ")
  })
}

// ## One round

// The tower has a deductible of 1m, and nothing from 20m to 30m.
pub fn drafted() -> Scene {
  bea = new_broker()
  (ace, bolt, cove) = (invited("ace"), invited("bolt"), invited("cove"))
  id = bea.send(Server.placements.add(risk_of("Mill")))
  save_layers(bea, id, [millions(1, 10), millions(10, 20), millions(30, 50)])
  bea.send(Server.market.add_to_draft(id, [ace.id, bolt.id, cove.id]))
  Scene { id, bea, ace: ace.client, bolt: bolt.client, cove: cove.client }
}

// It closes at noon on the scene's first day.
pub fn opened() -> Scene {
  scene = drafted()
  open_draft(scene.bea, scene.id)
  scene
}

// At closing, Ace is trimmed on the primary layer, and Cove finds it full. On the first excess,
// Bolt's minimum doesn't fit, and a gap of 15% is left. Nobody quotes on the second excess.
pub fn quoted() -> Scene {
  scene = opened()
  Scene { id, ace, bolt, cove, .. } = scene
  _ = ace.send(first_quote(id, 0, terms_of(900_000, 50, 20)))
  _ = bolt.send(first_quote(id, 0, terms_of(800_000, 60, 30)))
  _ = cove.send(first_quote(id, 0, terms_of(950_000, 25, 10)))
  _ = ace.send(first_quote(id, 1, terms_of(300_000, 70, 70)))
  _ = bolt.send(first_quote(id, 1, terms_of(320_000, 50, 40)))
  _ = cove.send(first_quote(id, 1, terms_of(400_000, 15, 5)))
  scene
}

pub fn closed() -> Scene {
  scene = quoted()
  close_early(scene)
  scene
}

// ## Further rounds

// This leaves 30% of the Primary open, and 20% of the 1st excess. Returns Dune too, who has had no
// part in it.
pub fn first_closed() -> (Scene, TestClient) {
  scene = drafted()
  Scene { id, bea, ace, bolt, cove } = scene
  save_layers(bea, id, [millions(1, 11), millions(11, 31), millions(31, 51)], caps: [600_000])
  open_draft(bea, id)
  _ = ace.send(first_quote(id, 0, terms_of(500_000, 45)))
  _ = bolt.send(first_quote(id, 0, terms_of(600_000, 25)))
  _ = cove.send(first_quote(id, 0, terms_of(600_000.01, 30)))
  _ = ace.send(first_quote(id, 1, terms_of(400_000, 80)))
  _ = bolt.send(first_quote(id, 1, terms_of(450_000, 50, 40)))
  _ = cove.send(first_quote(id, 2, terms_of(200_000, 100)))
  close_early(scene)
  (scene, invited("dune").client)
}

pub fn further_round(
  scene: Scene,
  lots: List<Lot?>,
  names: [Str],
  clock: Str = "13:00",
) -> calls.ExportCall<()> {
  insurer_ids = names.map(name => id_of(scene.bea, name))
  Server.market.open_round(seen(scene.bea, scene.id), lots, insurer_ids, today_at(clock))
}

pub const primary: List<Lot?> = [Lot { cap: 700_000 }, none, none]
pub const excess: List<Lot?> = [none, Lot {}, none]

pub fn open_second(scene: Scene) {
  scene.bea.send(further_round(scene, primary, ["ace", "cove", "dune"]))
}

pub fn quote_in_second(scene: Scene, dune: TestClient) {
  Scene { id, ace, cove, .. } = scene
  _ = dune.send(first_quote(id, 0, terms_of(550_000, 15)))
  _ = cove.send(first_quote(id, 0, terms_of(650_000, 30, 20), own_round: 1))
  _ = ace.send(first_quote(id, 0, terms_of(700_000, 25, 10), own_round: 1))
}

pub fn second_closed() -> (Scene, TestClient) {
  (scene, dune) = first_closed()
  open_second(scene)
  quote_in_second(scene, dune)
  close_early(scene)
  (scene, dune)
}

pub fn third_quoted() -> (Scene, TestClient) {
  (scene, dune) = second_closed()
  scene.bea.send(further_round(scene, excess, ["bolt", "dune"]))
  _ = dune.send(first_quote(scene.id, 1, terms_of(100_000, 20), own_round: 1))
  (scene, dune)
}

// ## One layer, for insurers of a test's own

// Returns the id of a draft that has one layer, from $1m to $11m.
pub fn drafted_for(broker: TestClient, insurers: [Account]) -> Text {
  id = broker.send(Server.placements.add(risk_of("Mill")))
  save_layers(broker, id, [millions(1, 11)])
  broker.send(Server.market.add_to_draft(id, insurers.map(it => it.id)))
  id
}

pub fn opened_for(broker: TestClient, insurers: [Account]) -> Text {
  id = drafted_for(broker, insurers)
  open_draft(broker, id)
  id
}
