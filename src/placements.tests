import test_tabs { css }
import server/scenarios { TestClient, kill, start }
import ./account { joined, signed_in }
import ./main { play }
import ./people { invited }

with scenarios

pub fn new_broker(name: Str = "bea") -> TestClient { invited(name, :broker).0 }

pub fn risk_of(property: Str) -> Risk { Risk { property, description: "", currency: :usd } }

// The placement as its broker sees it now, to pass to a decision.
pub fn seen(broker: TestClient, id: Str) -> Seen<Overview> {
  Seen.of(broker.send(Server.placements.get(id)))
}

test "a broker starts a placement, renames it and deletes it" with test_tabs {
  play(() => {
    tab = new_broker().open_tab("/")
    tab.click("New placement")
    tab.type("Property", " ")
    tab.click("Create draft")
    expect tab.is_visible("Enter a name of up to 120 characters.")
    tab.type("Property", "Mill")
    tab.click("Create draft")

    tab.click("Edit details")
    tab.type("Property", "Old Mill")
    tab.type("Description", "Brick, with sprinklers.")
    tab.click("Save")
    expect tab.texts(css("h1")) == ["Old Mill"] and tab.is_visible("Brick, with sprinklers.")

    tab.click("Delete draft")
    tab.click("Delete")
    expect tab.address() == "/" and tab.has_text(css("main"), "You have no placements yet.")
  })
}

test "neither another broker nor an admin can read, change or delete a placement" {
  play(() => {
    bea = new_broker()
    id = bea.send(Server.placements.add(risk_of("Mill")))
    renaming = Server.placements.describe(id, Edit.of(risk_of("Mill"), risk_of("Mine")))
    for other in [new_broker("bob"), signed_in("admin")] {
      expect other.send(Server.placements.get(id)) fails e and e.kind is :not_found
      expect other.send(renaming) fails e and e.kind is :not_found
      expect other.send(Server.placements.delete(seen(bea, id))) fails e and e.kind is :not_found
    }
  })
}

test "a broker sees only their own placements, newest first" with test_tabs {
  play(() => {
    bea = new_broker()
    for property in ["Mill", "Pier"] { _ = bea.send(Server.placements.add(risk_of(property))) }
    _ = new_broker("bob").send(Server.placements.add(risk_of("Depot")))
    expect bea.open_tab("/").texts(css(".row-link")) == ["Pier", "Mill"]
  })
}

test "an insurer can't start a placement" {
  play(() => {
    adding = Server.placements.add(risk_of("Mill"))
    expect joined("ace").send(adding) fails e and e.kind is :forbidden
  })
}

test "a placement is added once, even if it's sent again after the server is killed" {
  play(() => {
    bea = new_broker()
    same_call = bea.with_header("idempotency-key", "k1")
    id = same_call.send(Server.placements.add(risk_of("Mill")))
    kill()
    start([])
    expect same_call.send(Server.placements.add(risk_of("Mill"))) == id
    expect bea.send(Server.placements.list()).size == 1
  })
}
