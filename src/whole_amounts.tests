// Whether an amount can be read whole and in one piece, as measured in a real browser.
import calls
import test_tabs { BrowserTab, css }
import server/scenarios
import ../share/layers { Layer, millions }
import ../share/money { Amount }
import ../share/placement { Risk }
import ../share/quotes { Terms }
import ./closing { close_early }
import ./main { play }
import ./market { Scene, drafted, today_at }
import ./placements { risk_of, save_layers, seen }
import ./quoting { first_quote, terms_of }

with scenarios

const longest: Amount = 999_999_999_999.99

// No other currency has so wide a symbol.
fn drafted_in_cad() -> Scene {
  scene = drafted()
  change = calls.Edit.of(risk_of("Mill"), Risk { ..risk_of("Mill"), currency: :cad })
  _ = scene.bea.send(Server.placements.describe(scene.id, change))
  scene
}

// One line of the largest figures is lower than this, and two of the smallest are higher.
const one_line = 38.0

test "an insurer's figures are each on one line" with test_tabs {
  play(() => {
    scene = drafted_in_cad()
    Scene { id, bea, ace, .. } = scene
    (layer, terms, figures) = each<(Layer, Terms, List<Text>)>(
      (
        millions(1, 51),
        terms_of(1_250_000.25, 45),
        ["CA$562,500.11", "CA$22,500,000", "CA$1,250,000.25"],
      ),
      (
        Layer { from: 0, to: longest },
        terms_of(longest, 100),
        List.filled(3, "CA$999,999,999,999.99"),
      ),
    )
    save_layers(bea, id, [layer])
    bea.send(Server.market.open(seen(bea, id), today_at("12:00")))
    _ = ace.send(first_quote(id, 0, terms))
    close_early(scene)

    (tab, amounts) = (ace.open_tab("/invitations/{id}"), css(".figures dd", showing: "CA$"))
    for width in [390, 1024] {
      tab.resize(width, 900)
      expect tab.texts(amounts) == figures
      expect tab.bounding_boxes(amounts).all(box => box.height < one_line)
      expect not tab.overflows_horizontally(css("html, .figures, .figures *"))
    }
  })
}

test "a draft's saved amounts are all in sight in its fields" with test_tabs {
  play(() => {
    Scene { id, bea, .. } = drafted()
    layers = [millions(1, 10), millions(10, 100), millions(100, 250), millions(250, 1_000)]
    save_layers(bea, id, layers, caps: [1_250_000])
    tab = bea.open_tab("/placements/{id}/layers")
    fields = [
      "Primary from", "Primary to", "1st excess to", "2nd excess to", "3rd excess to",
      "Primary cap",
    ]
    expect fields.map(field => tab.value(field))
      == ["1,000,000", "10,000,000", "100,000,000", "250,000,000", "1,000,000,000", "1,250,000"]
    for width in [390, 1024] {
      tab.resize(width, 900)
      expect not tab.overflows_horizontally(css("html, form, input"))
    }
  })
}
