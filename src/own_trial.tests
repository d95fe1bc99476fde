// An insurer's trial of a loss. Each figure was worked out by hand from the quotes in
// helpers/scenes.tests.
import test_tabs { BrowserTab, css }
import server/scenarios { TestClient, becomes_true, stored_rows, wait }
import ../share/quotes { OfferedShare }
import ./helpers/accounts { invited }
import ./helpers/requests { first_quote }
import ./helpers/scenes { Scene, close_early, excess, first_closed, further_round, opened, primary }
import ./helpers/screens {
  keys_on_device, own_costs, percents_faded, try_loss, type_quote, who_pays,
}
import ./helpers/values { terms_of, today_at }
import ./main { play }
import ./market

with scenarios

fn trial_of(insurer: TestClient, id: Str) -> BrowserTab {
  tab = insurer.open_tab("/invitations/{id}")
  tab.click("Try a loss")
  tab
}

fn cost_of(tab: BrowserTab, loss: Str) -> List<Text> {
  tab.type("Size of loss", loss)
  own_costs(tab)
}

const ace_at_21m: List<Text> = [
  "$12,500,000",
  "Primary 45% of the $10m that falls in it $4,500,000.00",
  "1st excess 80% of the $10m that falls in it $8,000,000.00",
]

const bolt_at_21m: List<Text> = [
  "$2,500,000",
  "Primary 25% of the $10m that falls in it $2,500,000.00",
]

test "an insurer is shown what a loss would cost them, as the broker is" with test_tabs {
  play(() => {
    (Scene { id, bea, ace, bolt, .. }, _) = first_closed()
    expect cost_of(trial_of(ace, id), "21m") == ace_at_21m
    expect cost_of(trial_of(bolt, id), "21m") == bolt_at_21m

    tab = bea.open_tab("/placements/{id}")
    try_loss(tab, "21m")
    expect who_pays(tab)[..2]
      == ["ace Primary $4.5m, 1st excess $8m $12,500,000.00", "bolt Primary $2.5m $2,500,000.00"]
  })
}

test "an insurer pays nothing below their layers, and their most above them" with test_tabs {
  play(() => {
    (Scene { id, ace, cove, .. }, _) = first_closed()
    tab = trial_of(ace, id)
    expect ["0", "1m", "1,000,100", "11m", "31m", "600m"].map(loss => cost_of(tab, loss)[0])
      == ["$0", "$0", "$45", "$4,500,000", "$20,500,000", "$20,500,000"]
    expect tab.texts(css(".totals dd"))[1] == "$20,500,000"

    other = trial_of(cove, id)
    expect cost_of(other, "31m") == ["$0", "2nd excess 100% of the $0 that falls in it $0.00"]
    expect cost_of(other, "40m")
      == ["$9,000,000", "2nd excess 100% of the $9m that falls in it $9,000,000.00"]
  })
}

test "an insurer is asked for a loss until what they've typed is one" with test_tabs {
  play(() => {
    (Scene { id, ace, .. }, _) = first_closed()
    tab = trial_of(ace, id)
    for typed in ["-5", "abc", "0,750m", "", "1,001bn"] {
      expect cost_of(tab, typed) == [] and tab.has_text(css("main"), "Enter a loss")
      expect tab.count(css(".loss-label")) == 0
    }

    expect cost_of(tab, "21m") == ace_at_21m and not tab.has_text(css("main"), "Enter a loss")
  })
}

test "an insurer slides to a loss or picks a sample, and their drawing marks it" with test_tabs {
  play(() => {
    (Scene { id, ace, .. }, _) = first_closed()
    tab = ace.open_tab("/invitations/{id}")
    expect tab.count(css(".loss-label, .unreached")) == 0
    tab.click("Try a loss")
    expect tab.texts(css(".samples button")) == ["$11m", "$31m", "$51m", "$61.2m"]
    tab.click("$31m")
    expect own_costs(tab)[0] == "$20,500,000" and tab.is_visible("Loss $31m")

    // That's half way up the 1st excess.
    tab.type("Slide to change the loss", "210")
    expect own_costs(tab) == ace_at_21m and tab.is_visible("Loss $21m")
    expect percents_faded(tab) == [100.0, 50.0, 0.0, 0.0]
    expect tab.texts(css(".bar")) == ["", "Your line 80%", "Your line 45%", "Deductible"]

    tab.click("Try a loss")
    expect tab.count(css(".loss-label, .unreached")) == 0
  })
}

test "a trial takes in a further round's lines once it closes, and never a canceled one's"
    with test_tabs {
  play(() => {
    (scene, dune) = first_closed()
    Scene { id, bea, ace, bolt, .. } = scene
    bea.send(further_round(scene, primary, ["ace", "dune"]))
    _ = ace.send(first_quote(id, 0, terms_of(500_000, 15), own_round: 1))
    _ = dune.send(first_quote(id, 0, terms_of(500_000, 15)))
    (aces, dunes) = (trial_of(ace, id), dune.open_tab("/invitations/{id}"))
    expect cost_of(aces, "21m") == ace_at_21m
    expect dunes.is_visible("Taking quotes") and not dunes.is_visible("Try a loss")

    close_early(scene)
    expect becomes_true(15s, () => aces.is_visible("Closed") and dunes.is_visible("Closed"))
    expect own_costs(aces)
      == ["$14,000,000", "Primary 60% of the $10m that falls in it $6,000,000.00", ace_at_21m[2]]
    dunes.click("Try a loss")
    dune_at_21m: List<Text> = [
      "$1,500,000",
      "Primary 15% of the $10m that falls in it $1,500,000.00",
    ]
    expect cost_of(dunes, "21m") == dune_at_21m
    expect cost_of(trial_of(bolt, id), "21m") == bolt_at_21m

    elm = invited("elm").client
    bea.send(further_round(scene, excess, ["dune", "elm"]))
    _ = dune.send(first_quote(id, 1, terms_of(100_000, 20), own_round: 1))
    _ = elm.send(first_quote(id, 1, terms_of(100_000, 20)))
    bea.send(Server.market.cancel(id, 2))
    expect becomes_true(15s, () => dunes.has_text(css("main"), "canceled a later round"))
    expect own_costs(dunes) == dune_at_21m
    elms = elm.open_tab("/invitations/{id}")
    expect elms.is_visible("Canceled") and not elms.is_visible("Try a loss")
  })
}

test "an insurer whose quote wasn't signed isn't offered a trial" with test_tabs {
  play(() => {
    scene = opened()
    Scene { id, ace, bolt, .. } = scene
    _ = ace.send(first_quote(id, 0, terms_of(100, 100)))
    _ = bolt.send(first_quote(id, 0, terms_of(200, 100)))
    close_early(scene)
    tab = bolt.open_tab("/invitations/{id}")
    expect tab.is_visible("Not signed") and not tab.is_visible("Try a loss")
  })
}

test "a trial that's offered at the deadline doesn't take away a quote that's being typed"
    with test_tabs {
  play(() => {
    Scene { id, ace, .. } = opened()
    _ = ace.send(first_quote(id, 1, terms_of(100, 50)))
    wait(today_at("11:59") - Clock.now())
    tab = ace.open_tab("/invitations/{id}")
    tab.click("Quote on Primary")
    type_quote(tab, "1m", "20", "10")
    wait(2m)
    expect tab.has_text(css("main"), "Try a loss")
    tab.click("Send quote")
    expect tab.has_text(css("dialog"), "Quoting has closed.")
  })
}

// The broker gives the first cent of a layer to its largest share, which is Ace's in only one case.
test "an insurer's trial doesn't tell them how the rest of a layer is split" with test_tabs {
  play(() => {
    (rest, by_broker) = each<(List<OfferedShare>, Text)>(([55], "bolt"), ([30, 25], "ace"))
    scene = opened()
    Scene { id, bea, ace, bolt, cove } = scene
    _ = ace.send(first_quote(id, 0, terms_of(100, 45)))
    for i, share in rest {
      _ = [bolt, cove][i].send(first_quote(id, 0, terms_of(100, share)))
    }

    close_early(scene)

    brokers = bea.open_tab("/placements/{id}")
    try_loss(brokers, "1,000,000.01")
    expect who_pays(brokers)[0] == "{by_broker} Primary $0.01 $0.01"

    tab = trial_of(ace, id)
    expect cost_of(tab, "1,000,000.01") == ["$0", "Primary 45% of the $0.01 that falls in it $0.00"]
    expect tab.has_text(css(".rounding"), "may differ by a cent")
    expect cost_of(tab, "1,000,000.20")[0] == "$0.09" and tab.count(css(".rounding")) == 0
  })
}

test "trying a loss saves nothing, on the server or on the device" with test_tabs {
  play(() => {
    (Scene { id, ace, .. }, _) = first_closed()
    tab = trial_of(ace, id)
    wait(1m)
    before = stored_rows()
    expect cost_of(tab, "12,345,678")[0] == "$5,576,542.40"
    wait(10s)
    tab.hide()
    expect keys_on_device(tab) == []
    tab.show()
    tab.reload()
    expect keys_on_device(tab) == []
    tab.click("Try a loss")
    expect tab.value("Size of loss") == "11,000,000" and stored_rows() == before
  })
}
