import test_tabs { css }
import server/scenarios { kill, start, wait }
import ../share/placement { Stage }
import ../share/rounds { Lot, Round }
import ../share/sample_towers { millions }
import ../share/shares { Share }
import ../share/tower { Tower }
import ./helpers/accounts { id_of, joined, signed_in }
import ./helpers/requests { first_quote, layer_seen_by, seen }
import ./helpers/scenes { Scene, close_early, drafted, opened, signed_lines }
import ./helpers/screens { keys_on_device, type_quote }
import ./helpers/values { first_fill, quote, risk_of, terms_of }
import ./main { play }
import ./people
import ./placements
import ./saved_placement { Placement }

with scenarios

test "each insurer sees their own quote, and the broker sees only who has quoted" {
  play(() => {
    Scene { id, bea, ace, bolt, .. } = opened()
    _ = ace.send(first_quote(id, 1, terms_of(500_000, 60, 20)))
    kill()
    start([])
    expect layer_seen_by(ace, id, 1).terms == terms_of(500_000, 60, 20)
    expect layer_seen_by(ace, id, 0).terms is none and layer_seen_by(bolt, id, 1).terms is none
    expect seen(bea, id).value.latest_invitees.map(insurer => insurer.quoted) == [[1], [], []]
    expect bea.send(Server.quoting.get(id)) fails e and e.kind is :not_found
  })
}

test "nobody sees or quotes on a draft, or on a placement that they weren't invited to" {
  play(() => {
    is_open = each(false, true)
    scene = if is_open { opened() } else { drafted() }
    caller = if is_open { joined("mal") } else { scene.ace }
    expect caller.send(Server.quoting.list()).is_empty()
    expect caller.send(Server.quoting.get(scene.id)) fails e and e.kind is :not_found
    expect caller.send(first_quote(scene.id, 0, terms_of(1, 1))) fails e and e.kind is :not_found
  })
}

test "a quote needs a real layer and a believable price" {
  play(() => {
    Scene { id, ace, .. } = opened()
    for position in [-1, 3] {
      expect ace.send(first_quote(id, position, terms_of(1, 1))) fails e and e.kind is :not_found
    }

    expect ace.send(first_quote(id, 0, terms_of(0, 1))) fails e
      and e.message == "Enter a price above zero."
    expect ace.send(first_quote(id, 0, terms_of(9_000_000.01, 1))) fails e
      and e.message.contains("more than the whole layer")
    _ = ace.send(first_quote(id, 0, terms_of(9_000_000, 1)))
  })
}

test "a screen that's out of date can't replace or withdraw a newer quote" {
  play(() => {
    Scene { id, ace, .. } = opened()
    _ = ace.send(first_quote(id, 0, terms_of(100, 10)))
    stale = layer_seen_by(ace, id, 0)
    _ = ace.send(Server.quoting.send(id, 0, 0, Edit<Terms?>.of(stale.terms, terms_of(90, 10))))
    expect ace.send(first_quote(id, 0, terms_of(80, 10))) fails e and e.code == "changed_elsewhere"
    expect ace.send(Server.quoting.withdraw(Seen.of(stale))) fails e
      and e.code == "changed_elsewhere"
    ace.send(Server.quoting.withdraw(Seen.of(layer_seen_by(ace, id, 0))))
    expect layer_seen_by(ace, id, 0).terms is none
  })
}

test "after the deadline, no quote is sent or withdrawn" {
  play(() => {
    Scene { id, ace, .. } = opened()
    _ = ace.send(first_quote(id, 0, terms_of(100, 10)))
    withdrawal = Server.quoting.withdraw(Seen.of(layer_seen_by(ace, id, 0)))
    wait(3h)
    expect ace.send(first_quote(id, 1, terms_of(1, 1))) fails e
      and e.message == "Quoting has closed."
    expect ace.send(withdrawal) fails e and e.message == "Quoting has closed."
  })
}

test "an invitation has just the insurer's own rounds, and what's open of the layers that they offer" {
  (primary, excess) = (millions(0, 10), millions(10, 20))
  (over, due) = (Stage.closed(Moment.epoch()), Stage.open(Moment.epoch() + 1h))
  var db = State {}
  db.placements.put("mill", Placement {
    broker_id: "bea",
    risk: risk_of("Mill"),
    layers: [primary, excess],
    earlier: [Round { lots: [Lot {}, Lot {}], panel_ids: ["ace", "bolt"], stage: over }],
    latest: Round { lots: [none, Lot { cap: 5 }], panel_ids: ["ace", "dune"], stage: due },
  })

  filled: Tower = [first_fill(primary, []), first_fill(excess, [quote("ace", 1, 70)])]
  db.towers.put("mill", Private("bea", filled))
  (id, expected) = each<(Text, List<(Int, Int, Share?, Share?)>)>(
    ("ace", [(0, 0, none, none), (0, 1, none, 70), (1, 1, 30, none)]),
    ("bolt", [(0, 0, none, none), (0, 1, none, none)]),
    ("dune", [(0, 1, 30, none)]),
  )
  shown = get(backend.fake_user(id), db, "mill")
  layers = shown.rounds.flat_map(round => round.layers)
  expect layers.map(own => (own.own_round, own.position, own.open, own.signed)) == expected
  expect shown.stage == if id == "bolt" { over } else { due }
}

// ## Through the page

test "an insurer sends a quote, changes it and withdraws it" with test_tabs {
  play(() => {
    tab = opened().ace.open_tab("/")
    tab.click("Mill")
    tab.click("Quote on 1st excess")
    type_quote(tab, "400k", "12.5", "5")
    expect tab.is_visible("Signed for 12.5%, you'd earn $50,000 and could pay up to $1,250,000.")
    tab.click("Send quote")
    expect tab.texts(css(".figures dd")) == ["$400,000", "12.5%", "5%"]
    expect tab.texts(css(".bar")) == ["", "No layer", "Your quote 12.5%", "", "Deductible"]

    tab.click("Change 1st excess quote")
    tab.type("Price", "380,000")
    tab.click("Send quote")
    expect tab.texts(css(".figures dd")) == ["$380,000", "12.5%", "5%"]
    tab.visit("/")
    expect tab.texts(css("tbody td"))
      == ["Mill", "bea", "Taking quotes", "Mar 1, 2027, 12:00 PM", "Quoted on 1 of 3"]

    tab.click("Mill")
    tab.click("Withdraw from 1st excess")
    tab.click("Withdraw quote")
    expect tab.count(css(".figures")) == 0
  })
}

test "a mistake in a quote is explained, and what was typed stays" with test_tabs {
  play(() => {
    Scene { id, ace, .. } = opened()
    tab = ace.open_tab("/invitations/{id}")
    tab.click("Quote on Primary")
    (price, share, minimum, message) = each(
      ("1m", "20", "30", "The smallest share can't be more than the share that you'd take."),
      ("1m", "101", "0", "Enter a share from 0.01 to 100%."),
      ("10m", "20", "10", "That price is more than the whole layer could ever pay out."),
    )
    type_quote(tab, price, share, minimum)
    tab.click("Send quote")
    expect tab.has_text(css("dialog"), message) and tab.value("Price") == price
    expect layer_seen_by(ace, id, 0).terms is none
  })
}

test "a quote that isn't sent is kept nowhere, and is gone after a reload" with test_tabs {
  play(() => {
    Scene { id, ace, .. } = opened()
    tab = ace.open_tab("/invitations/{id}")
    tab.click("Quote on Primary")
    type_quote(tab, "777k", "20", "10")
    wait(10s)
    expect keys_on_device(tab) == []
    tab.reload()
    tab.click("Quote on Primary")
    expect tab.value("Price") == "" and keys_on_device(tab) == []
    expect layer_seen_by(ace, id, 0).terms is none
  })
}

test "a quote is saved without complaint, whatever the network does" with test_tabs {
  play(() => {
    Scene { id, ace, .. } = opened()
    tab = ace.open_tab("/invitations/{id}")
    tab.click("Quote on Primary")
    type_quote(tab, "1m", "20", "10")
    tab.set_network(each(:lost_request(1), :lost_reply(1), :repeat(5s)))
    tab.click("Send quote")
    wait(45s)
    expect tab.count(css("dialog")) == 0
    expect layer_seen_by(ace, id, 0).terms == terms_of(1_000_000, 20, 10)
  })
}

test "an insurer who is made a broker goes on quoting, and sees no more of the placement"
    with test_tabs {
  play(() => {
    scene = opened()
    Scene { id, bea, ace, .. } = scene
    signed_in("admin").send(Server.people.set_role(id_of(bea, "ace"), :broker))
    tab = ace.open_tab("/")
    expect tab.texts(css("h1")) == ["Placements", "Invitations to quote"]
    tab.click("Mill")
    tab.click("Quote on Primary")
    type_quote(tab, "500k", "60", "0")
    tab.click("Send quote")
    close_early(scene)
    expect signed_lines(scene)[0] == "ace 60%"

    tab.visit("/placements/{id}")
    expect tab.texts(css("main > *")) == ["You have no such placement.", "Go to your placements"]
    copy_id = bea.send(Server.placements.copy_to_draft(id))
    expect seen(bea, copy_id).value.latest_invitees.map(it => it.name) == ["bolt", "cove"]
  })
}
