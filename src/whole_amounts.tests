// Whether an amount can be read whole and in one piece, as measured in a real browser.
import test_tabs { BrowserTab, css, open_blank_tab }
import server/scenarios { TestClient }
import ../share/layers { Layer, max_layers }
import ../share/money { Amount, Money }
import ../share/quotes { Terms }
import ../share/rounds { Lot }
import ../share/sample_towers { millions }
import ./helpers/accounts { invited }
import ./helpers/requests { first_quote, open_draft, save_layers, set_currency }
import ./helpers/scenes { Scene, close_early, drafted, first_closed, further_round }
import ./helpers/screens { is_inside, own_costs, try_loss }
import ./helpers/values { terms_of }
import ./main { play }
import ./market

with scenarios

const longest: Amount = 999_999_999_999.99

// No other currency has so wide a symbol.
fn drafted_in_cad() -> Scene {
  scene = drafted()
  set_currency(scene.bea, scene.id, :cad)
  scene
}

// One line of the largest figures is lower than this, and two of the smallest are higher.
const one_line = 38.0

test "an insurer's figures are each on one line" with test_tabs {
  play(() => {
    scene = drafted_in_cad()
    Scene { id, bea, ace, .. } = scene
    (layer, terms, figures) = each<(Layer, Terms, List<Text>)>(
      (
        millions(1, 51),
        terms_of(1_250_000.25, 45),
        ["CA$562,500.11", "CA$22,500,000", "CA$1,250,000.25"],
      ),
      (
        Layer { from: 0, to: longest },
        terms_of(longest, 100),
        List.filled(3, "CA$999,999,999,999.99"),
      ),
    )
    save_layers(bea, id, [layer])
    open_draft(bea, id)
    _ = ace.send(first_quote(id, 0, terms))
    close_early(scene)

    (tab, amounts) = (ace.open_tab("/invitations/{id}"), css(".figures dd", showing: "CA$"))
    for width in [390, 1024] {
      tab.resize(width, 900)
      expect tab.texts(amounts) == figures
      expect tab.bounding_boxes(amounts).all(box => box.height < one_line)
      expect not tab.overflows_horizontally(css("html, .figures, .figures *"))
    }
  })
}

test "a draft's saved amounts are all in sight in its fields" with test_tabs {
  play(() => {
    Scene { id, bea, .. } = drafted()
    layers = [millions(1, 10), millions(10, 100), millions(100, 250), millions(250, 1_000)]
    save_layers(bea, id, layers, caps: [1_250_000])
    tab = bea.open_tab("/placements/{id}/layers")
    fields = [
      "Primary from", "Primary to", "1st excess to", "2nd excess to", "3rd excess to",
      "Primary cap",
    ]
    expect fields.map(field => tab.value(field))
      == ["1,000,000", "10,000,000", "100,000,000", "250,000,000", "1,000,000,000", "1,250,000"]
    for width in [390, 1024] {
      tab.resize(width, 900)
      expect not tab.overflows_horizontally(css("html, form, input"))
    }
  })
}

fn expect_whole_insurers_table(tab: BrowserTab) {
  for width in [1024, 1280] {
    tab.resize(width, 900)
    frame = tab.bounding_box(css("[role=tabpanel]"))
    for cell in tab.bounding_boxes(css(".insurers :is(th, td)")) { expect is_inside(cell, frame) }
    expect not tab.overflows_horizontally(css("html, .insurers, .insurers td"))
  }
}

test "on a small desktop, the signed insurers' figures are shown whole" with test_tabs {
  play(() => {
    (scene, _) = first_closed()
    expect_whole_insurers_table(scene.bea.open_tab("/placements/{scene.id}"))
  })
}

test "a signed insurer's large figures are shown whole beside a long name" with test_tabs {
  play(() => {
    scene = drafted()
    Scene { id, bea, .. } = scene
    (name, limit, price, row) = each<(Text, Amount, Amount, Text)>(
      ("tokio-marine-kiln", 123_650_000, 845_250, "$123,650,000 $845,250"),
      (
        "transatlanticreinsurance",
        1_123_650_000.55,
        20_845_250.55,
        "$1,123,650,000.55 $20,845,250.55",
      ),
      ("zurich", 999_999_999_999.99, 999_999_999_999.99, "$999,999,999,999.99 $999,999,999,999.99"),
    )
    insurer = invited(name)
    save_layers(bea, id, [Layer { from: 0, to: limit }])
    bea.send(Server.market.add_to_draft(id, [insurer.id]))
    open_draft(bea, id)
    _ = insurer.client.send(first_quote(id, 0, terms_of(price, 100)))
    close_early(scene)

    tab = bea.open_tab("/placements/{id}")
    expect tab.texts(css(".insurers tbody tr")) == ["{name} {row}"]
    expect_whole_insurers_table(tab)
  })
}

test "an insurer's trial of the largest loss on the tallest tower is shown whole" with test_tabs {
  play(() => {
    scene = drafted()
    Scene { id, bea, ace, .. } = scene
    limit: Money = 50_000_000_000
    layers = List.filled_by(max_layers, i => Layer { from: limit * i, to: limit * (i + 1) })
    save_layers(bea, id, layers)
    open_draft(bea, id)
    for position in 0..max_layers { _ = ace.send(first_quote(id, position, terms_of(1, 99.99))) }
    close_early(scene)

    tab = ace.open_tab("/invitations/{id}")
    tab.resize(1024, 900)
    try_loss(tab, "999,999,999,999.99")
    costs = own_costs(tab)
    expect costs.size == 21 and costs[0] == "$999,899,999,999.99"
    expect costs[20]
      == "19th excess 99.99% of the $49,999,999,999.99 that falls in it $49,994,999,999.99"
    expect not tab.overflows_horizontally(css("html, .own-payments, .own-payments td"))
  })
}

// ## Every screen

// A phone, each side of where the layout changes, and some desktops.
const widths = [390, 639, 640, 860, 1023, 1024, 1280, 1920]

// A touch screen gets larger type.
fn tab_for(client: TestClient, address: Str, is_touch: Bool) -> BrowserTab {
  client.open_tab("/", browser: address).close()
  tab = open_blank_tab(browser: address)
  if is_touch { tab.add_touch_screen() }
  tab.visit(address)
  tab
}

fn expect_whole_amounts(tab: BrowserTab) {
  for width in widths {
    tab.resize(width, 900)

    // Nothing that shows an amount cuts it off or lets it spill out. A table may scroll, and both
    // its box and the loss's line are meant to jut into the margin.
    boxed = css("html, :not(table, .data-table, :has(.data-table, .loss-line))", showing: "CA$")
    expect not tab.overflows_horizontally(boxed)
    expect tab.count(css("input")) == 0 or not tab.overflows_horizontally(css("label, input"))

    // An amount only breaks in a box that's too narrow for it, and makes that a line higher.
    holders = css("main :not(td)", showing: "CA$")
    boxes = tab.bounding_boxes(holders)
    for i, text in tab.texts(holders) {
      size = text.words().list().filter(it => it.starts_with("CA$")).map(it => it.size).max() else 0
      expect boxes[i].width >= 5.5 * F64(size)
      if size == text.size { expect boxes[i].height < one_line }
    }

    // On a phone, a cell may have its column's name over it.
    cells = css(".table-cards td", showing: "CA$")
    expect tab.count(cells) == 0
      or tab.bounding_boxes(cells).all(box => box.height < 1.5 * one_line)
  }
}

// Every amount that's typed or worked out here has about as many digits as one can.
fn tall_draft() -> Scene {
  scene = drafted_in_cad()
  layers = [
    Layer { from: 100_000_000_000.01, to: 400_000_000_000.07 },
    Layer { from: 500_000_000_000.08, to: longest },
  ]
  save_layers(scene.bea, scene.id, layers, caps: [288_888_888_888.88, longest])
  scene
}

fn open_and_quote(scene: Scene) {
  Scene { id, bea, ace, bolt, .. } = scene
  open_draft(bea, id)
  _ = ace.send(first_quote(id, 0, terms_of(288_888_888_888.88, 45.55)))
  _ = bolt.send(first_quote(id, 0, terms_of(288_888_888_888.87, 44.44)))
  _ = ace.send(first_quote(id, 1, terms_of(488_888_888_888.88, 66.66)))
}

const longest_typed = "1,000,000,000,000.00"

test "the largest amounts are whole on each of a draft's screens" with test_tabs {
  set_time_limit(5m)
  play(() => {
    Scene { id, bea, .. } = tall_draft()
    tab = tab_for(bea, "/", each(false, true))
    expect_whole_amounts(tab)
    tab.visit("/placements/{id}")
    expect_whole_amounts(tab)
    tab.click("Set out the layers")
    expect_whole_amounts(tab)
    tab.type("Primary to", longest_typed)
    tab.click("Save layers")
    expect tab.has_text(css("form"), "overlaps")
    expect_whole_amounts(tab)
  })
}

test "the largest amounts are whole on each of the broker's screens once a placement has opened"
    with test_tabs {
  set_time_limit(5m)
  play(() => {
    scene = tall_draft()
    open_and_quote(scene)
    tab = tab_for(scene.bea, "/placements/{scene.id}", each(false, true))
    expect_whole_amounts(tab)
    close_early(scene)
    tab.reload()
    expect_whole_amounts(tab)
    try_loss(tab, longest_typed)
    expect_whole_amounts(tab)

    tab.click("Open a further round")
    tab.type("Primary cap", longest_typed)
    expect_whole_amounts(tab)
    tab.click("Cancel")
    scene.bea.send(further_round(scene, [Lot { cap: longest }, none], ["ace"]))
    tab.reload()
    expect_whole_amounts(tab)
  })
}

test "the largest amounts are whole on each of an insurer's screens" with test_tabs {
  set_time_limit(5m)
  play(() => {
    scene = tall_draft()
    open_and_quote(scene)
    tab = tab_for(scene.ace, "/invitations/{scene.id}", each(false, true))
    tab.click("Change Primary quote")
    expect_whole_amounts(tab)

    close_early(scene)
    scene.bea.send(further_round(scene, [Lot {}, none], ["ace"]))
    tab.reload()
    try_loss(tab, longest_typed)
    expect_whole_amounts(tab)
  })
}
