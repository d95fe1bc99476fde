// Whether the drawing can be read, as measured in a real browser.
import test_tabs { css }
import server/scenarios
import ../share/quotes { OfferedShare }
import ../share/sample_towers { millions }
import ./helpers/accounts { invited }
import ./helpers/requests { first_quote, open_draft, save_layers }
import ./helpers/scenes { Scene, close_early, drafted }
import ./helpers/screens { is_inside }
import ./helpers/values { terms_of }
import ./main { play }
import ./market

with scenarios

const shares: List<OfferedShare> = [5, 5.25, 10, 12.55, 22.2, 40]

// Two layers, of which one is thin, are each signed for those shares and have a gap of 5%.
fn narrow_lines() -> Scene {
  scene = drafted()
  Scene { id, bea, ace, bolt, cove } = scene
  others = ["munich-re", "transatlantic-reinsurance", "zurich"].map(name => invited(name))
  save_layers(bea, id, [millions(1, 2), millions(2, 50)])
  bea.send(Server.market.add_to_draft(id, others.map(it => it.id)))
  open_draft(bea, id)
  for i, insurer in [
    ace,
    copy others[1].client,
    copy others[0].client,
    bolt,
    copy others[2].client,
    cove,
  ] {
    for position in 0..2 {
      _ = insurer.send(first_quote(id, position, terms_of(100, shares[i])))
    }
  }

  close_early(scene)
  scene
}

test "on a desktop, each block of 5% or more shows its share, and whose it is" with test_tabs {
  play(() => {
    scene = narrow_lines()
    tab = scene.bea.open_tab("/placements/{scene.id}")
    for width in [1024, 1280, 1920] {
      tab.resize(width, 900)
      for (block, part, count) in [
        ("[data-tip]", "span", 14), ("[data-tip]", "b", 14), ("[class*=tint-]", "i", 12),
      ] {
        (blocks, parts) = (
          tab.bounding_boxes(css(".block{block}")),
          tab.bounding_boxes(css(".block{block} > {part}")),
        )
        expect parts.size == count
        for i, one in parts { expect is_inside(one, blocks[i]) }
      }
    }

    key = tab.texts(css(".tower-key li"))
    expect key == ["ace", "bolt", "cove", "munich-re", "transatlantic-reinsurance", "zurich"]
    for at, label in key {
      expect tab.texts(css(".block:has([data-mark='{at + 1}']) > b")) == [label, label]
      expect tab.texts(css(".tower-key li:has([data-mark='{at + 1}'])")) == [label]
    }
  })
}

test "the loss's label covers no block" with test_tabs {
  play(() => {
    scene = narrow_lines()
    tab = scene.bea.open_tab("/placements/{scene.id}")
    tab.click("Try a loss")
    for loss in ["1.5m", "50m", "60m", "26m"] {
      tab.type("Size of loss", loss)
      label = tab.bounding_box(css(".loss-label"))
      expect not tab.bounding_boxes(css(".block")).any(block => block.overlaps(label))
    }
  })
}
