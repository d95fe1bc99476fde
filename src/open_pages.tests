// A page that's open during a deploy goes on using the names that it was built with. Other tests'
// calls would follow a renamed field or parameter, so these spell the JSON out.
import json
import server/scenarios
import ./helpers/accounts { id_of }
import ./helpers/scenes { Scene, first_closed, open_second, second_closed }
import ./main { play }

with scenarios

test "a broker's page is sent each panel as \"panel\", and a line's round as \"round\"" {
  play(() => {
    (Scene { id, bea, .. }, _) = second_closed()
    overview = bea.post("/_calls/placements/get", json.fill(`{"id": ?}`, id))
    expect overview.text_at("panel.2.name") == "dune"
    expect overview.text_at("rounds.0.panel.1") == id_of(bea, "bolt")
    tower = bea.post("/_calls/placements/filled_tower", json.fill(`{"id": ?}`, id))
    expect tower.int_at("0.lines.3.round") == 1
  })
}

test "a broker's page can invite to, extend and cancel a round, by sending its number as \"round\"" {
  play(() => {
    (scene, _) = first_closed()
    open_second(scene)
    Scene { id, bea, .. } = scene
    for (name, body) in [
      ("invite", json.fill(`{"id": ?, "round": 1, "insurer_ids": [?]}`, id, id_of(bea, "bolt"))),
      ("extend", json.fill(`{"id": ?, "round": 1, "deadline": "2027-03-02T12:00:00Z"}`, id)),
      ("cancel", json.fill(`{"id": ?, "round": 1}`, id)),
    ] {
      expect bea.post("/_calls/market/{name}", body).status() == 200
    }
  })
}
