// Whether the drawing and the figures beside it can be read, as measured in a real browser.
import test_tabs { BrowserTab, css }
import server/scenarios
import ../share/layers { Layer }
import ../share/money { Amount }
import ../share/quotes { OfferedShare }
import ../share/sample_towers { millions }
import ./helpers/accounts { invited }
import ./helpers/requests { first_quote, open_draft, save_layers }
import ./helpers/scenes { Scene, close_early, drafted, first_closed }
import ./helpers/screens { is_inside }
import ./helpers/values { terms_of }
import ./main { play }
import ./market

with scenarios

const shares: List<OfferedShare> = [5, 5.25, 10, 12.55, 22.2, 40]

// Two layers, of which one is thin, are each signed for those shares and have a gap of 5%.
fn narrow_lines() -> Scene {
  scene = drafted()
  Scene { id, bea, ace, bolt, cove } = scene
  others = ["munich-re", "transatlantic-reinsurance", "zurich"].map(name => invited(name))
  save_layers(bea, id, [millions(1, 2), millions(2, 50)])
  bea.send(Server.market.add_to_draft(id, others.map(it => it.id)))
  open_draft(bea, id)
  for i, insurer in [
    ace,
    copy others[1].client,
    copy others[0].client,
    bolt,
    copy others[2].client,
    cove,
  ] {
    for position in 0..2 {
      _ = insurer.send(first_quote(id, position, terms_of(100, shares[i])))
    }
  }

  close_early(scene)
  scene
}

test "on a desktop, each block of 5% or more shows its share, and whose it is" with test_tabs {
  play(() => {
    scene = narrow_lines()
    tab = scene.bea.open_tab("/placements/{scene.id}")
    for width in [1024, 1280, 1920] {
      tab.resize(width, 900)
      for (block, part, count) in [
        ("[data-tip]", "span", 14), ("[data-tip]", "b", 14), ("[class*=tint-]", "i", 12),
      ] {
        (blocks, parts) = (
          tab.bounding_boxes(css(".block{block}")),
          tab.bounding_boxes(css(".block{block} > {part}")),
        )
        expect parts.size == count
        for i, one in parts { expect is_inside(one, blocks[i]) }
      }
    }

    key = tab.texts(css(".tower-key li"))
    expect key == ["ace", "bolt", "cove", "munich-re", "transatlantic-reinsurance", "zurich"]
    for at, label in key {
      expect tab.texts(css(".block:has([data-mark='{at + 1}']) > b")) == [label, label]
      expect tab.texts(css(".tower-key li:has([data-mark='{at + 1}'])")) == [label]
    }
  })
}

test "the loss's label covers no block" with test_tabs {
  play(() => {
    scene = narrow_lines()
    tab = scene.bea.open_tab("/placements/{scene.id}")
    tab.click("Try a loss")
    for loss in ["1.5m", "50m", "60m", "26m"] {
      tab.type("Size of loss", loss)
      label = tab.bounding_box(css(".loss-label"))
      expect not tab.bounding_boxes(css(".block")).any(block => block.overlaps(label))
    }
  })
}

fn expect_whole_figures(tab: BrowserTab) {
  for width in [1024, 1280] {
    tab.resize(width, 900)
    frame = tab.bounding_box(css("[role=tabpanel]"))
    for cell in tab.bounding_boxes(css(".insurers :is(th, td)")) { expect is_inside(cell, frame) }
    expect not tab.overflows_horizontally(css("html, .insurers, .insurers td"))
  }
}

test "on a small desktop, the signed insurers' figures are shown whole" with test_tabs {
  play(() => {
    (scene, _) = first_closed()
    expect_whole_figures(scene.bea.open_tab("/placements/{scene.id}"))
  })
}

test "so are large figures beside a long name" with test_tabs {
  play(() => {
    scene = drafted()
    Scene { id, bea, .. } = scene
    (name, limit, price, row) = each<(Text, Amount, Amount, Text)>(
      ("tokio-marine-kiln", 123_650_000, 845_250, "$123,650,000 $845,250"),
      (
        "transatlanticreinsurance",
        1_123_650_000.55,
        20_845_250.55,
        "$1,123,650,000.55 $20,845,250.55",
      ),
      ("zurich", 999_999_999_999.99, 999_999_999_999.99, "$999,999,999,999.99 $999,999,999,999.99"),
    )
    insurer = invited(name)
    save_layers(bea, id, [Layer { from: 0, to: limit }])
    bea.send(Server.market.add_to_draft(id, [insurer.id]))
    open_draft(bea, id)
    _ = insurer.client.send(first_quote(id, 0, terms_of(price, 100)))
    close_early(scene)

    tab = bea.open_tab("/placements/{id}")
    expect tab.texts(css(".insurers tbody tr")) == ["{name} {row}"]
    expect_whole_figures(tab)
  })
}
