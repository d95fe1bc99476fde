import server/scenarios { TestClient, kill, start, wait }
import ../share/money { Amount }
import ../share/quotes { OfferedShare }
import ../share/shares { Share }
import ./account { joined }
import ./main { play }
import ./market { Scene, drafted, opened }
import ./placements { seen }

with scenarios

pub fn terms_of(price: Amount, share: OfferedShare, minimum: Share = 0) -> Terms {
  Terms { price, share, minimum }
}

pub fn first_quote(id: Str, position: Int, terms: Terms) -> calls.ExportCall<Terms?> {
  Server.quoting.send(id, position, Edit<Terms?>.of(none, terms))
}

pub fn layer_seen_by(insurer: TestClient, id: Str, position: Int) -> OwnLayer {
  copy insurer.send(Server.quoting.get(id)).layers[position]
}

test "each insurer sees their own quote, and the broker sees only who has quoted" {
  play(() => {
    Scene { id, bea, ace, bolt, .. } = opened()
    _ = ace.send(first_quote(id, 1, terms_of(500_000, 60, 20)))
    kill()
    start([])
    expect layer_seen_by(ace, id, 1).terms == terms_of(500_000, 60, 20)
    expect layer_seen_by(ace, id, 0).terms is none and layer_seen_by(bolt, id, 1).terms is none
    expect seen(bea, id).value.panel.map(insurer => insurer.quoted) == [[1], [], []]
    expect bea.send(Server.quoting.get(id)) fails e and e.kind is :not_found
  })
}

test "nobody sees or quotes on a draft, or on a placement that they weren't invited to" {
  play(() => {
    is_open = each(false, true)
    scene = if is_open { opened() } else { drafted() }
    caller = if is_open { joined("mal") } else { scene.ace }
    expect caller.send(Server.quoting.list()).is_empty()
    expect caller.send(Server.quoting.get(scene.id)) fails e and e.kind is :not_found
    expect caller.send(first_quote(scene.id, 0, terms_of(1, 1))) fails e and e.kind is :not_found
  })
}

test "a quote needs a real layer and a believable price" {
  play(() => {
    Scene { id, ace, .. } = opened()
    for position in [-1, 3] {
      expect ace.send(first_quote(id, position, terms_of(1, 1))) fails e and e.kind is :not_found
    }

    expect ace.send(first_quote(id, 0, terms_of(0, 1))) fails e
      and e.message == "Enter a price above zero."
    expect ace.send(first_quote(id, 0, terms_of(9_000_000.01, 1))) fails e
      and e.message.contains("more than the whole layer")
    _ = ace.send(first_quote(id, 0, terms_of(9_000_000, 1)))
  })
}

test "a screen that's out of date can't replace or withdraw a newer quote" {
  play(() => {
    Scene { id, ace, .. } = opened()
    _ = ace.send(first_quote(id, 0, terms_of(100, 10)))
    stale = layer_seen_by(ace, id, 0)
    _ = ace.send(Server.quoting.send(id, 0, Edit<Terms?>.of(stale.terms, terms_of(90, 10))))
    expect ace.send(first_quote(id, 0, terms_of(80, 10))) fails e and e.code == "changed_elsewhere"
    expect ace.send(Server.quoting.withdraw(Seen.of(stale))) fails e
      and e.code == "changed_elsewhere"
    ace.send(Server.quoting.withdraw(Seen.of(layer_seen_by(ace, id, 0))))
    expect layer_seen_by(ace, id, 0).terms is none
  })
}

test "after the deadline, no quote is sent or withdrawn" {
  play(() => {
    Scene { id, ace, .. } = opened()
    _ = ace.send(first_quote(id, 0, terms_of(100, 10)))
    withdrawal = Server.quoting.withdraw(Seen.of(layer_seen_by(ace, id, 0)))
    wait(3h)
    expect ace.send(first_quote(id, 1, terms_of(1, 1))) fails e
      and e.message == "Quoting has closed."
    expect ace.send(withdrawal) fails e and e.message == "Quoting has closed."
  })
}
