import test_tabs { css }
import server/scenarios { TestClient, kill, start }
import ./account { joined }
import ./main { play }
import ./people { invited }

with scenarios

pub fn new_broker(name: Str = "bea") -> TestClient { invited(name, :broker).0 }

pub fn risk_of(property: Str) -> Risk { Risk { property, description: "", currency: :usd } }

test "a broker sees only their own placements, newest first" with test_tabs {
  play(() => {
    bea = new_broker()
    for property in ["Mill", "Pier"] { _ = bea.send(Server.placements.add(risk_of(property))) }
    _ = new_broker("bob").send(Server.placements.add(risk_of("Depot")))
    expect bea.open_tab("/").texts(css("li")) == ["Pier", "Mill"]
  })
}

test "an insurer can't start a placement" {
  play(() => {
    adding = Server.placements.add(risk_of("Mill"))
    expect joined("ace").send(adding) fails e and e.kind is :forbidden
  })
}

test "a placement is added once, even if it's sent again after the server is killed" {
  play(() => {
    bea = new_broker()
    same_call = bea.with_header("idempotency-key", "k1")
    id = same_call.send(Server.placements.add(risk_of("Mill")))
    kill()
    start([])
    expect same_call.send(Server.placements.add(risk_of("Mill"))) == id
    expect bea.send(Server.placements.list()).size == 1
  })
}
