import test_tabs { css }
import server/scenarios { TestClient, wait }
import ../share/layers { layer_name }
import ../share/sample_towers { millions }
import ./helpers/accounts { invited, new_broker, signed_in }
import ./helpers/requests { adding, save_layers, seen }
import ./helpers/scenes { Scene, drafted, opened }
import ./helpers/screens { choose, search }
import ./helpers/values { risk_of, today_at }
import ./main { play }
import ./people
import ./placements
import ./quoting

with scenarios

test "a broker chooses insurers, opens the placement and extends it" with test_tabs {
  play(() => {
    Scene { id, bea, .. } = drafted()
    _ = invited("dune")
    tab = bea.open_tab("/placements/{id}")
    tab.click("Remove bolt")
    tab.type(search, "example")
    expect tab.texts(css("[role=option]")) == ["bolt@example.com bolt", "dune@example.com dune"]
    tab.click("dune@example.com dune")
    expect tab.texts(css(".panel li > div")) == ["ace", "cove", "dune"]

    tab.click("Open for quotes")
    expect tab.has_text(css(".stage"), "Closes Mar 8, 2027, 5:00 PM")
    tab.click("Extend the deadline")
    tab.click("Extend")
    expect tab.has_text(css(".stage"), "Closes Mar 9, 2027, 5:00 PM")

    choose(tab, "bolt")
    expect tab.is_visible("Quotes from 0 of 3 insurers")
    tab.click("Invite")
    expect tab.is_visible("Quotes from 0 of 4 insurers")
  })
}

test "an insurer who is chosen just before opening is invited" with test_tabs {
  play(() => {
    Scene { id, bea, .. } = drafted()
    dune = invited("dune").client
    tab = bea.open_tab("/placements/{id}")
    choose(tab, "dune")
    tab.click("Open for quotes")
    expect dune.send(Server.quoting.list()).size == 1
  })
}

test "everyone who is chosen for a draft stays on it, whatever the broker does next"
    with test_tabs {
  play(() => {
    Scene { id, bea, .. } = drafted()
    _ = (invited("dune"), invited("echo"))
    tab = bea.open_tab("/placements/{id}")
    tab.set_network(each(:ok, :lost_reply(1), :late_request(5s)))
    for name in ["dune", "echo"] { choose(tab, name) }

    wait(45s)
    tab.click(each("Set out the layers", "Placements", "Open for quotes"))
    wait(45s)
    expect seen(bea, id).value.latest_invitees.map(it => it.name)
      == ["ace", "bolt", "cove", "dune", "echo"]
  })
}

type Press = click | double_click | enter

test "however a draft's Remove is pressed, it takes its own row and no other" with test_tabs {
  play(() => {
    Scene { id, bea, .. } = drafted()
    (is_layer, row) = (each(true, false), each(0..3))
    var expected = seen(bea, id).value
    name = if is_layer { layer_name(row) } else { copy expected.latest_invitees[row].name }
    tab = bea.open_tab(if is_layer { "/placements/{id}/layers" } else { "/placements/{id}" })
    match each(Press.all) {
      :click => tab.click("Remove {name}")
      :double_click => tab.double_click("Remove {name}")
      :enter => tab.press_in("Remove {name}", "enter")
    }

    wait(1s)
    if is_layer { tab.click("Save layers") }
    if is_layer {
      _ = (expected.layers.remove(row), expected.rounds[0].lots.remove(row))
    } else {
      _ = (expected.latest_invitees.remove(row), expected.rounds[0].panel_ids.remove(row))
    }

    expect seen(bea, id).value == expected
  })
}

test "a placement can't open without a layer, an insurer and a sensible deadline" {
  play(() => {
    (bea, ace_id) = (new_broker(), invited("ace").id)
    id = bea.send(Server.placements.add(risk_of("Mill")))
    noon = today_at("12:00")
    expect refusal_to_open(bea, id, noon) == "Set out at least one layer first."
    save_layers(bea, id, [millions(0, 10)])
    expect refusal_to_open(bea, id, noon) == "Invite at least one insurer first."
    bea.send(Server.market.add_to_draft(id, [ace_id, ace_id]))
    expect seen(bea, id).value.latest_invitees.size == 1
    expect refusal_to_open(bea, id, today_at("08:00")) == "That time has already passed."
    expect refusal_to_open(bea, id, noon + 24h * 400) == "Choose a time within the next year."
    expect refusal_to_open(bea, id, noon) is none
  })
}

test "a deadline is at most 366 days from when it's chosen, whether to open or to extend" {
  play(() => {
    Scene { id, bea, .. } = drafted()
    (deadline, too_far) = (Clock.now() + 24h * 366, "Choose a time within the next year.")
    expect refusal_to_open(bea, id, deadline + 1h) == too_far
    expect refusal_to_open(bea, id, deadline) is none
    extension = Server.market.extend(id, 0, deadline + 24h)
    expect bea.send(extension) fails e and e.message == too_far
    wait(48h)
    bea.send(extension)
    expect seen(bea, id).value.stage == :open(deadline + 24h)
  })
}

fn refusal_to_open(broker: TestClient, id: Str, deadline: Moment) -> Text? {
  broker.send(Server.market.open(seen(broker, id), deadline)) catch e { return e.message }
  none
}

test "a placement isn't opened from a screen that shows other layers" {
  play(() => {
    Scene { id, bea, .. } = drafted()
    as_it_was = seen(bea, id)
    save_layers(bea, id, [millions(0, 500)])
    expect bea.send(Server.market.open(as_it_was, today_at("12:00"))) fails e
      and e.code == "changed_elsewhere"
  })
}

test "only an insurer whose account works can be invited" {
  play(() => {
    is_open = each(false, true)
    Scene { id, bea, .. } = if is_open { opened() } else { drafted() }
    (bob_id, dune_id) = (invited("bob", :broker).id, invited("dune").id)
    signed_in("admin").send(Server.people.set_disabled(dune_id, true))
    for other_id in [bob_id, dune_id, "nobody"] {
      expect bea.send(adding(is_open, id, other_id)) fails e
        and e.message == "Only an insurer can be invited."
    }
  })
}

test "what insurers are quoting on is fixed once it's open" {
  play(() => {
    Scene { id, bea, .. } = opened()
    shown = seen(bea, id)
    renaming = Server.placements.describe(id, calls.Edit.of(risk_of("Mill"), risk_of("Pier")))
    fixed = "That can't be changed once a placement has been opened."
    expect bea.send(renaming) fails e and e.message == fixed
    expect save_layers(bea, id, [millions(0, 5)]) fails e and e.message == fixed
    expect bea.send(Server.market.uninvite(id, shown.value.latest_invitees[0].id)) fails e
      and e.message == fixed
    expect bea.send(Server.placements.delete(shown)) fails e and e.message == fixed
    expect refusal_to_open(bea, id, today_at("13:00")) == fixed
  })
}

test "a deadline only moves later, and not once it has passed" {
  play(() => {
    Scene { id, bea, .. } = opened()
    expect bea.send(Server.market.extend(id, 0, today_at("11:00"))) fails e
      and e.message == "Choose a time after the current deadline."
    wait(3h)
    expect bea.send(Server.market.extend(id, 0, today_at("18:00"))) fails e
      and e.message == "Quoting has closed."
    expect bea.send(Server.market.invite(id, 0, [invited("dune").id])) fails e
      and e.message == "Quoting has closed."
  })
}

test "someone who hasn't accepted their account can't be deleted while a placement lists them" {
  play(() => {
    Scene { id, bea, .. } = drafted()
    bea.send(Server.people.invite("Dune", "dune@example.com", :insurer))
    dune_id = copy bea.send(Server.people.list()).filter(person => person.is_invited)[0].id
    bea.send(Server.market.add_to_draft(id, [dune_id]))
    admin = signed_in("admin")
    expect admin.send(Server.people.withdraw(dune_id)) fails e
      and e.message.contains("disable them")
    expect bea.send(Server.people.list()).any(person => person.id == dune_id)
    bea.send(Server.market.uninvite(id, dune_id))
    admin.send(Server.people.withdraw(dune_id))
  })
}

test "a draft isn't opened to someone who has since been made a broker, or been disabled" {
  play(() => {
    Scene { id, bea, bolt, .. } = drafted()
    (admin, bolt_id) = (signed_in("admin"), copy seen(bea, id).value.latest_invitees[1].id)
    if each(true, false) {
      admin.send(Server.people.set_role(bolt_id, :broker))
    } else {
      admin.send(Server.people.set_disabled(bolt_id, true))
    }

    noon = today_at("12:00")
    expect refusal_to_open(bea, id, noon) == "bolt can no longer be invited. Remove them first."
    bea.send(Server.market.uninvite(id, bolt_id))
    expect refusal_to_open(bea, id, noon) is none
    expect bolt.send(Server.quoting.get(id)) fails _
  })
}
