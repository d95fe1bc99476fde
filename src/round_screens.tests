// What the broker and the insurers see of further rounds. Each figure was worked out by hand from
// the quotes in helpers/scenes.tests.
import test_tabs { css }
import server/scenarios { becomes_true }
import ../share/rounds { Lot }
import ./helpers/accounts { id_of, signed_in }
import ./helpers/requests { first_quote }
import ./helpers/scenes {
  Scene, close_early, excess, first_closed, further_round, open_second, quote_in_second,
  second_closed, third_quoted,
}
import ./helpers/screens { choose, spreadsheet, try_loss, type_quote, who_pays }
import ./helpers/values { terms_of }
import ./main { play }
import ./market
import ./people

with scenarios

test "the broker opens a further round, and uses the result so far until it closes" with test_tabs {
  play(() => {
    (scene, dune) = first_closed()
    tab = scene.bea.open_tab("/placements/{scene.id}")
    tab.click("Open a further round")
    expect tab.texts(css(".lot-fields label"))
      == ["Primary 30% open of $10m xs $1m", "1st excess 20% open of $20m xs $11m"]
    tab.click("Open for quotes")
    expect tab.has_text(css("dialog"), "Choose a layer to offer.")

    // Typing a cap chooses its layer, which can still be left out again.
    tab.type("1st excess cap", "5k")
    expect tab.is_checked("Offer 1st excess")
    tab.click("Offer 1st excess")
    tab.click("Offer Primary")
    tab.type("Primary cap", "0")
    for name in ["dune", "ace"] { choose(tab, name) }
    tab.click("Open for quotes")
    expect tab.has_text(css("dialog"), "Enter a cap above zero")
    tab.type("Primary cap", "700k")
    tab.reload()
    tab.click("Open a further round")
    tab.click("Open for quotes")
    expect tab.has_text(css(".stage"), "Closes Mar 8, 2027, 5:00 PM") and tab.is_visible("Round 2")
    expect not tab.is_visible("Open a further round") and not tab.screen().contains("nsaved")

    choose(tab, "cove")
    tab.click("Invite")
    tab.click("Extend the deadline")
    tab.click("Extend")
    expect tab.has_text(css(".stage"), "Closes Mar 9, 2027, 5:00 PM")
    quote_in_second(scene, dune)
    expect becomes_true(15s, () => tab.is_visible("Quotes from 3 of 3 insurers"))
    expect tab.texts(css(".panel .marked")) == ["dune", "ace", "cove"]
    expect tab.texts(css(".lots li"))
      == ["Primary 30% open of $10m xs $1m, with a cap of $700,000 3 sealed quotes"]
    expect not tab.received_text().contains("550,000")
    try_loss(tab, "21m")
    expect who_pays(tab)[..2]
      == ["ace Primary $4.5m, 1st excess $8m $12,500,000.00", "bolt Primary $2.5m $2,500,000.00"]
    expect tab.texts(css(".balance dd"))[1] == "$6,000,000"

    tab.click("Close now")
    tab.click("Close and fill the tower")
    expect tab.is_visible("Closed") and tab.texts(css(".balance dd"))[1] == "$3,000,000"
  })
}

test "the broker's list and panel follow a further round" with test_tabs {
  play(() => {
    (scene, _) = first_closed()
    open_second(scene)
    tab = scene.bea.open_tab("/")
    expect tab.texts(css("tbody tr"))
      == ["Mill Taking quotes Mar 1, 2027, 1:00 PM 86% placed 0 of 3 have quoted 3 $51m"]

    admin = signed_in("admin")
    for name in ["bolt", "cove"] {
      admin.send(Server.people.set_disabled(id_of(admin, name), true))
    }

    admin.send(Server.people.invite("Bolt", "other@example.com", :insurer))
    scene.bea.send(Server.market.invite(scene.id, 1, [id_of(admin, "other")]))
    tab.click("Mill")
    expect tab.texts(css(".panel .marked"))
      == ["ace", "cove Account disabled", "dune", "Bolt (other@example.com)"]
    expect tab.texts(css(".insurers .named")) == ["ace", "cove", "bolt (bolt@example.com)"]
    expect tab.has_text(css(".stats"), "of 3 invited")
  })
}

test "the result covers both rounds together, and has each one's quotes under its number"
    with test_tabs {
  play(() => {
    (scene, _) = second_closed()
    tab = scene.bea.open_tab("/placements/{scene.id}")
    expect tab.texts(css(".bar"))
      == ["cove 100%", "ace 80% Gap 20%", "ace 45% bolt 25% dune 15% ace 15%", "Deductible"]
    expect tab.texts(css(".stats > div")) == [
      "Cover placed $46,000,000 92% of the tower",
      "Left in gaps $4,000,000 1 gap",
      "Total premium $1,082,500 Each at its own price",
      "Insurers signed 4 of 4 invited",
    ]
    expect tab.texts(css(".insurers tbody tr"))[0] == "ace $22,000,000 $650,000"
    expect tab.texts(css(".round > h3, .quotes header, .quotes tbody tr")) == [
      "Round 1",
      "Primary $10m xs $1m Cap $600,000 70% placed, for $375,000",
      "ace Signed in full $500,000 5.00% 45% 0% 45% $225,000.00",
      "bolt Signed in full $600,000 6.00% 25% 0% 25% $150,000.00",
      "cove Above your cap $600,000.01 6.00% 30% 0% 0% $0.00",
      "1st excess $20m xs $11m 80% placed, for $320,000",
      "ace Signed in full $400,000 2.00% 80% 0% 80% $320,000.00",
      "bolt Passed over, only 20% left $450,000 2.25% 50% 40% 0% $0.00",
      "2nd excess $20m xs $31m 100% placed, for $200,000",
      "cove Signed in full $200,000 1.00% 100% 0% 100% $200,000.00",
      "Round 2",
      "Primary $10m xs $1m Cap $700,000 30% placed of the 30% that was open, for $187,500",
      "dune Signed in full $550,000 5.50% 15% 0% 15% $82,500.00",
      "cove Passed over, only 15% left $650,000 6.50% 30% 20% 0% $0.00",
      "ace Trimmed to fit $700,000 7.00% 25% 10% 15% $105,000.00",
    ]

    expect spreadsheet(tab)[1..] == [
      "Primary,1000000.00,11000000.00,ace,45.00,225000.00,1",
      "Primary,1000000.00,11000000.00,bolt,25.00,150000.00,1",
      "Primary,1000000.00,11000000.00,dune,15.00,82500.00,2",
      "Primary,1000000.00,11000000.00,ace,15.00,105000.00,2",
      "1st excess,11000000.00,31000000.00,ace,80.00,320000.00,1",
      "2nd excess,31000000.00,51000000.00,cove,100.00,200000.00,1",
      "1st excess,11000000.00,31000000.00,Uninsured gap,20.00,,",
    ]

    try_loss(tab, "21m")
    expect who_pays(tab)[..3] == [
      "ace Primary $6m, 1st excess $8m $14,000,000.00",
      "bolt Primary $2.5m $2,500,000.00",
      "dune Primary $1.5m $1,500,000.00",
    ]
    try_loss(tab, "1,000,000.03")
    expect who_pays(tab) == [
      "ace Primary $0.02 $0.02",
      "bolt Primary $0.01 $0.01",
      "Deductible Below the first layer $1,000,000.00",
    ]
  })
}

test "a canceled round keeps its number, and a full tower is offered no further one"
    with test_tabs {
  play(() => {
    (scene, _) = third_quoted()
    Scene { id, bea, bolt, .. } = scene
    tab = bea.open_tab("/placements/{id}")
    tab.click("Cancel round")
    tab.click("Cancel it")
    expect tab.is_visible("Closed") and tab.is_visible("92% of the tower")
    expect tab.texts(css(".round"))[2].starts_with("Round 3 You canceled this round")

    bea.send(further_round(scene, [none, Lot { cap: 9_000 }, none], ["bolt"]))
    bea.send(Server.market.cancel(id, 3))
    bea.send(further_round(scene, excess, ["bolt"]))
    _ = bolt.send(first_quote(id, 1, terms_of(480_000, 20), own_round: 3))
    close_early(scene)
    expect becomes_true(15s, () => tab.is_visible("100% of the tower"))
    expect tab.texts(css(".round > h3")).last() == "Round 5"
      and not tab.is_visible("Open a further round")
    expect tab.texts(css(".round .caps")) == ["Cap on 1st excess $9,000"]
    expect not tab.received_text().contains(`"100,000"`)
  })
}

// ## Insurers

test "a newcomer is shown what's open of the round's layers, and nothing of the others"
    with test_tabs {
  play(() => {
    (scene, dune) = first_closed()
    open_second(scene)
    tab = dune.open_tab("/")
    expect tab.is_visible("Taking quotes") and tab.is_visible("Quoted on 0 of 1")
    tab.click("Mill")
    expect tab.texts(css(".layer")) == [
      "Primary $10m xs $1m 30% open Quote No quote from you. This layer pays the part of a loss from $1m to $11m.",
      "1st excess $20m xs $11m You weren't asked to quote here. This layer pays the part of a loss from $11m to $31m.",
      "2nd excess $20m xs $31m You weren't asked to quote here. This layer pays the part of a loss from $31m to $51m.",
    ]

    tab.click("Quote on Primary")
    type_quote(tab, "550k", "30.01", "0")
    tab.click("Send quote")
    expect tab.has_text(css("dialog"), "Only 30% of this layer is open.")
    type_quote(tab, "550k", "30", "0")
    tab.click("Send quote")
    expect tab.texts(css(".bar")) == ["", "", "Your quote 30%", "Deductible"]
    expect not tab.received_text().contains("700,000")
  })
}

test "an insurer quotes for another line on a layer, and then sees both" with test_tabs {
  play(() => {
    (scene, dune) = first_closed()
    open_second(scene)
    _ = dune.send(first_quote(scene.id, 0, terms_of(550_000, 15)))
    tab = scene.ace.open_tab("/invitations/{scene.id}")
    for is_withdrawn in [true, false] {
      tab.click("Quote on Primary")
      expect tab.value("Price") == ""
      type_quote(tab, "700k", "25", "10")
      tab.click("Send quote")
      expect tab.texts(css(".bar"))[2] == "Your line 45% Your quote 25%"
      if is_withdrawn {
        tab.click("Withdraw from Primary")
        tab.click("Withdraw quote")
      }
    }

    close_early(scene)
    expect becomes_true(15s, () => tab.texts(css(".bar"))[2] == "Your line 45% Your line 15%")
    expect tab.texts(css(".totals dd")) == ["$650,000", "$22,000,000"]
    expect tab.texts(css(".signed"))[0]
      == "Your 2 lines 60% Your premium $330,000 Most you'd pay $6,000,000"
    expect tab.texts(css(".outcome"))[..2] == [
      "Signed on Mar 1, 2027, 9:00 AM for 45%, at a premium of $225,000",
      "Signed on Mar 1, 2027, 9:00 AM for 15%, at a premium of $105,000",
    ]
    tab.visit("/")
    expect tab.is_visible("Signed on 2 of 3")
  })
}

test "signed lines outlast a canceled round, and no round's number is shown" with test_tabs {
  play(() => {
    (scene, dune) = third_quoted()
    Scene { id, bea, bolt, .. } = scene
    bea.send(Server.market.cancel(id, 2))
    tab = dune.open_tab("/invitations/{id}")
    expect tab.is_visible("Closed") and tab.has_text(css(".alert"), "canceled a later round")
    expect tab.texts(css(".bar")) == ["", "", "Your line 15%", "Deductible"]
    expect tab.texts(css(".outcome"))[1] == "Canceled on Mar 1, 2027, 9:00 AM, and never opened"

    bea.send(further_round(scene, excess, ["bolt"]))
    other = bolt.open_tab("/invitations/{id}", browser: "bolt")
    expect other.texts(css(".layer .badge")) == ["Signed", "20% open"]
    expect other.texts(css(".signed dd")) == ["25%", "$150,000", "$2,500,000"]
    expect not other.screen().lower_ascii().contains("round")
  })
}
