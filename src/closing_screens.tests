// What the broker and the insurers see around closing. Each figure was worked out by hand from the
// quotes in helpers/scenes.tests.
import csv
import test_tabs { css }
import server/scenarios { becomes_true, wait }
import ../share/layers { Layer }
import ../share/money { Amount }
import ../share/quotes { OfferedShare }
import ../share/sample_towers { millions }
import ./closing
import ./helpers/accounts { invited, new_broker, signed_in }
import ./helpers/requests { first_quote, open_draft, save_layers, seen, set_currency }
import ./helpers/scenes {
  Scene, close_early, closed, drafted, drafted_for, opened, quoted, signed_lines,
}
import ./helpers/screens { percents_faded, spreadsheet, try_loss, type_quote, who_pays }
import ./helpers/values { terms_of, today_at }
import ./main { play }
import ./market
import ./people
import ./placements

with scenarios

test "the broker watches sealed quotes come in, and closes early" with test_tabs {
  play(() => {
    scene = opened()
    tab = scene.bea.open_tab("/placements/{scene.id}")
    expect tab.is_visible("Quotes from 0 of 3 insurers")
    for position in 0..2 {
      _ = scene.ace.send(first_quote(scene.id, position, terms_of(777, 50)))
    }

    _ = scene.cove.send(first_quote(scene.id, 0, terms_of(777, 50)))
    expect becomes_true(15s, () => tab.is_visible("2 sealed quotes"))
    expect tab.texts(css(".bar"))
      == ["No quotes yet", "No layer", "1 sealed quote", "2 sealed quotes", "Deductible"]
    expect tab.texts(css(".panel .status")) == ["Quoted", "Waiting", "Quoted"]
    expect tab.texts(css(".panel small")) == ["Primary and 1st excess", "Primary"]
    expect tab.is_visible("Quotes from 2 of 3 insurers") and not tab.screen().contains("777")

    // A quote that comes while they're being asked stops the closing, so that they can think again.
    tab.click("Close now")
    _ = scene.bolt.send(first_quote(scene.id, 0, terms_of(777, 50)))
    expect becomes_true(15s, () => tab.has_text(css("main"), "3 sealed quotes"))
    tab.click("Close and fill the tower")
    expect tab.screen().contains("changed since") and not tab.is_visible("Closed")

    tab.click("Close now")
    tab.click("Close and fill the tower")
    expect tab.is_visible("Closed")
  })
}

test "an insurer sees their own lines after closing, and nobody else's" with test_tabs {
  play(() => {
    scene = closed()
    tab = scene.ace.open_tab("/")
    expect tab.is_visible("Signed on 2 of 3")
    tab.click("Mill")
    expect tab.texts(css(".bar"))
      == ["", "No layer", "Your line 70%", "Your line 40%", "Deductible"]
    expect tab.texts(css(".signed dd"))
      == ["40%", "$360,000", "$3,600,000", "70%", "$210,000", "$7,000,000"]
    expect tab.texts(css("main button")) == ["Try a loss"] and not tab.screen().contains("bolt")
    expect tab.texts(css("main .alert"))
      == ["bea is the broker. Quoting has closed, and no other insurer will ever see your quotes."]

    other = scene.bolt.open_tab("/invitations/{scene.id}", browser: "bolt")
    expect other.texts(css(".layer .badge")) == ["Signed", "Not signed"]
  })
}

test "an insurer who is still typing at the deadline is told that it has closed" with test_tabs {
  play(() => {
    scene = opened()
    wait(today_at("11:59") - Clock.now())
    tab = scene.ace.open_tab("/invitations/{scene.id}")
    tab.click("Quote on Primary")
    type_quote(tab, "1m", "20", "10")
    wait(2m)
    tab.click("Send quote")
    expect tab.has_text(css("dialog"), "Quoting has closed.")
  })
}

test "the broker's result has the filled tower, its gaps and every quote" with test_tabs {
  play(() => {
    scene = closed()
    tab = scene.bea.open_tab("/placements/{scene.id}")
    expect tab.texts(css(".bar"))
      == ["Gap 100%", "No layer", "ace 70% cove 15% Gap 15%", "bolt 60% ace 40%", "Deductible"]
    widths = tab.bounding_boxes(css(".band:nth-child(3) .block")).map(box => box.width)
    expect widths.map(width => (100.0 * width / widths.sum()).round()) == [70.0, 15.0, 15.0]
    expect tab.texts(css(".block.tint-0")) == ["ace 70%", "ace 40%"]
    expect tab.texts(css(".insurers .named:has(.tint-0)")) == ["ace"]

    expect tab.texts(css(".stats > div")) == [
      "Cover placed $17,500,000 35.71% of the tower",
      "Left in gaps $31,500,000 3 gaps",
      "Total premium $1,110,000 Each at its own price",
      "Insurers signed 3 of 3 invited",
    ]
    expect tab.texts(css(".gaps li")) == [
      "2nd excess 100% of the band from $30m to $50m $20,000,000",
      "Between layers 100% of the band from $20m to $30m $10,000,000",
      "1st excess 15% of the band from $10m to $20m $1,500,000",
    ]
    expect tab.texts(css(".insurers tbody tr"))
      == ["ace $10,600,000 $570,000", "bolt $5,400,000 $480,000", "cove $1,500,000 $60,000"]
    expect tab.texts(css(".quotes header")) == [
      "Primary $9m xs $1m 100% placed, for $840,000",
      "1st excess $10m xs $10m 85% placed, for $270,000",
      "2nd excess $20m xs $30m 0% placed, for $0",
    ]
    expect tab.texts(css(".quotes tbody tr")) == [
      "bolt Signed in full $800,000 8.89% 60% 30% 60% $480,000.00",
      "ace Trimmed to fit $900,000 10.00% 50% 20% 40% $360,000.00",
      "cove Layer already full $950,000 10.56% 25% 10% 0% $0.00",
      "ace Signed in full $300,000 3.00% 70% 70% 70% $210,000.00",
      "bolt Passed over, only 30% left $320,000 3.20% 50% 40% 0% $0.00",
      "cove Signed in full $400,000 4.00% 15% 5% 15% $60,000.00",
    ]
  })
}

test "a full tower has no gaps, and an insurer who lost isn't counted as signed" with test_tabs {
  play(() => {
    scene = drafted()
    Scene { id, bea, ace, bolt, .. } = scene
    save_layers(bea, id, [millions(0, 10)])
    open_draft(bea, id)
    _ = ace.send(first_quote(id, 0, terms_of(200, 100)))
    _ = bolt.send(first_quote(id, 0, terms_of(100, 100)))
    close_early(scene)

    tab = bea.open_tab("/placements/{id}")
    expect tab.is_visible("There are no gaps. Every layer is filled to 100%.")
    expect tab.texts(css(".stats dd:first-of-type")) == ["$10,000,000", "$0", "$100", "1"]
    expect tab.texts(css(".bar")) == ["bolt 100%"]
    expect tab.texts(css(".insurers tbody tr")) == ["bolt $10,000,000 $100"]
    expect ace.open_tab("/", browser: "ace").is_visible("Signed on 0 of 1")
  })
}

test "a tower that nobody quoted on is all gaps" with test_tabs {
  play(() => {
    scene = opened()
    close_early(scene)
    tab = scene.bea.open_tab("/placements/{scene.id}")
    expect tab.texts(css(".stats dd:first-of-type")) == ["$0", "$49,000,000", "$0", "0"]
    expect tab.count(css("p", text: "Nobody quoted on this layer.")) == 3
  })
}

test "the broker tries losses, and sees who pays for each" with test_tabs {
  play(() => {
    scene = closed()
    tab = scene.bea.open_tab("/placements/{scene.id}")
    try_loss(tab, "14,000,000.10")
    expect tab.texts(css(".balance dd")) == ["$12,400,000.09", "$1,600,000.01", "$14,000,000.10"]
    expect who_pays(tab) == [
      "ace Primary $3.6m, 1st excess $2,800,000.07 $6,400,000.07",
      "bolt Primary $5.4m $5,400,000.00",
      "cove 1st excess $600,000.02 $600,000.02",
      "Deductible Below the first layer $1,000,000.00",
      "Gaps in layers Shares that nobody signed for $600,000.01",
    ]

    // The loss reaches two fifths of the way up the first excess.
    expect percents_faded(tab) == [100.0, 100.0, 60.0, 0.0, 0.0]
    expect tab.texts(css(".loss-label")) == ["Loss $14,000,000.10"]

    tab.click("$60m")
    expect tab.value("Size of loss") == "60,000,000" and tab.is_visible("Loss $60m")
    expect tab.texts(css(".payers td:last-child")) == [
      "$10,600,000.00", "$5,400,000.00", "$1,500,000.00",
      "$1,000,000.00", "$21,500,000.00", "$10,000,000.00", "$10,000,000.00",
    ]

    tab.type("Slide to change the loss", "5")
    expect tab.texts(css(".balance dd")) == ["$0", "$500,000", "$500,000"]
    tab.type("Size of loss", "999,999,999,999.99")
    expect tab.texts(css(".balance dd"))
      == ["$17,500,000", "$999,982,499,999.99", "$999,999,999,999.99"]
    tab.type("Size of loss", "lots")
    expect tab.count(css(".balance")) == 0 and tab.has_text(css("main"), "Enter a loss")
  })
}

// Ace, Bolt and Cove are signed for these shares of one layer, which starts at nothing.
fn closed_with(limit: Amount, shares: [OfferedShare]) -> Scene {
  scene = drafted()
  Scene { id, bea, ace, bolt, cove } = scene
  save_layers(bea, id, [Layer { from: 0, to: limit }])
  open_draft(bea, id)
  for i, insurer in [ace, bolt, cove] {
    _ = insurer.send(first_quote(id, 0, terms_of(1, shares[i])))
  }

  close_early(scene)
  scene
}

// Cove's share of the limit is $333,400.3334, and the odd cent falls to them.
test "an insurer isn't charged more than the most that they were told" with test_tabs {
  play(() => {
    scene = closed_with(1_000_001, [33.33, 33.33, 33.34])
    tab = scene.bea.open_tab("/placements/{scene.id}")
    tab.click("Try a loss")
    expect tab.texts(css(".payers td:last-child"))[0] == "$333,400.34"

    own = scene.cove.open_tab("/invitations/{scene.id}", browser: "cove")
    expect own.texts(css(".signed dd"))[2] == "$333,400.34"
  })
}

// Cove gets an odd cent of this loss, though not of one that uses up the layer.
test "no loss costs an insurer more than the broker is told it could" with test_tabs {
  play(() => {
    scene = closed_with(100.11, [42.86, 42.86, 14.28])
    tab = scene.bea.open_tab("/placements/{scene.id}")
    expect tab.texts(css(".insurers tbody tr"))[2] == "cove $14.30 $0.14"
    try_loss(tab, "100.10")
    expect tab.texts(css(".payers td:last-child"))[2] == "$14.30"
  })
}

test "the broker's list says how far along each placement is" with test_tabs {
  play(() => {
    Scene { id, bea, ace, .. } = closed()
    open_id = bea.send(Server.placements.copy_to_draft(id))
    open_draft(bea, open_id, until: "15:00")
    for position in 0..2 { _ = ace.send(first_quote(open_id, position, terms_of(1, 1))) }
    _ = bea.send(Server.placements.copy_to_draft(id))
    expect bea.open_tab("/").texts(css("tbody tr")) == [
      "Mill Draft 3 insurers chosen 3 $50m",
      "Mill Taking quotes Mar 1, 2027, 3:00 PM 1 of 3 have quoted 3 $50m",
      "Mill Closed Mar 1, 2027, 9:00 AM 35.71% placed 3 $50m",
    ]
  })
}

test "a canceled placement's quotes are never opened, and its copy has none" with test_tabs {
  play(() => {
    scene = quoted()
    Scene { id, bea, ace, .. } = scene
    tab = bea.open_tab("/placements/{id}")
    tab.click("Cancel placement")
    tab.click("Cancel it")
    expect tab.is_visible("Canceled")
    expect ace.send(first_quote(id, 2, terms_of(1, 1))) fails e
      and e.message == "This request for quotes has been canceled."
    expect bea.send(Server.market.cancel(id, 0)) fails e
      and e.message == "This placement has been canceled."
    expect close_early(scene) fails e and e.message == "This placement isn't open."

    signed_in("admin")
      .send(Server.people.set_disabled(seen(bea, id).value.latest_invitees[1].id, true))
    tab.click("Copy to a new draft")
    expect tab.is_visible("Draft") and tab.is_visible("3 layers, from $1m up to $50m.")
    expect tab.texts(css(".panel li > div")) == ["ace", "cove"]
    tab.click("Open for quotes")
    expect tab.is_visible("Quotes from 0 of 2 insurers")

    tab.close()
    wait(4h)
    expect signed_lines(scene) == []
  })
}

test "a broker who has seen the quotes can't cancel" {
  play(() => {
    scene = closed()
    expect scene.bea.send(Server.market.cancel(scene.id, 0)) fails e
      and e.message == "Quoting has closed."
  })
}

test "the spreadsheet has the signed lines and the gaps, and no losing quote" with test_tabs {
  play(() => {
    scene = closed()
    tab = scene.bea.open_tab("/placements/{scene.id}")
    expect spreadsheet(tab) == [
      "Layer,From (USD),To (USD),Insurer,Share (%),Premium (USD),Round",
      "Primary,1000000.00,10000000.00,bolt,60.00,480000.00,1",
      "Primary,1000000.00,10000000.00,ace,40.00,360000.00,1",
      "1st excess,10000000.00,20000000.00,ace,70.00,210000.00,1",
      "1st excess,10000000.00,20000000.00,cove,15.00,60000.00,1",
      "1st excess,10000000.00,20000000.00,Uninsured gap,15.00,,",
      "Between layers,20000000.00,30000000.00,Uninsured gap,100.00,,",
      "2nd excess,30000000.00,50000000.00,Uninsured gap,100.00,,",
    ]
  })
}

test "the spreadsheet is in the placement's currency, and keeps each name as one cell of text"
    with test_tabs {
  play(() => {
    (formula, quoted_name) =
      (invited("=1+1", mailbox: "ace"), invited(`Bolt, "Re"`, mailbox: "bolt"))
    bea = new_broker()
    id = drafted_for(bea, [formula, quoted_name])
    set_currency(bea, id, :gbp)
    open_draft(bea, id)
    _ = formula.client.send(first_quote(id, 0, terms_of(500_000, 60)))
    _ = quoted_name.client.send(first_quote(id, 0, terms_of(600_000, 40)))
    bea.send(Server.closing.close_now(seen(bea, id)))

    tab = bea.open_tab("/placements/{id}")
    expect tab.texts(css(".stats > div"))[2] == "Total premium £540,000 Each at its own price"
    expect csv.rows(spreadsheet(tab).join("\n"), ',') == [
      ["Layer", "From (GBP)", "To (GBP)", "Insurer", "Share (%)", "Premium (GBP)", "Round"],
      ["Primary", "1000000.00", "11000000.00", "'=1+1", "60.00", "300000.00", "1"],
      ["Primary", "1000000.00", "11000000.00", `Bolt, "Re"`, "40.00", "240000.00", "1"],
    ]
  })
}
