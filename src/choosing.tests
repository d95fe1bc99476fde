// Choosing insurers, in each place where a broker does it.
import test_tabs { BrowserTab, css }
import server/scenarios { TestClient }
import ./closing
import ./main { play }
import ./panel_screens { draft_for, eve_as_ace, insurer_named, open_for }
import ./placements { new_broker, seen }

with scenarios

type Place = draft | open_round | further_round

const search = "Insurers to invite"

// Returns a tab that shows the search, and the id of its placement, which lists just Bolt.
fn search_in(place: Place, bea: TestClient) -> (BrowserTab, Text) {
  panel = [insurer_named("Bolt", "bolt")]
  id = if place is :draft { draft_for(bea, panel) } else { open_for(bea, panel) }
  if place is :further_round { bea.send(Server.closing.close_now(seen(bea, id))) }
  tab = bea.open_tab("/placements/{id}")
  if place is :further_round {
    tab.click("Open a further round")
    tab.click("Offer Primary")
  }

  (tab, id)
}

// ## Whose account is whose

fn first_words(tab: BrowserTab, target: Str) -> List<Text> {
  tab.texts(target).map(text => Text(text.cut(' ').0)).sorted()
}

test "a search for Ace's address shows which account has it" with test_tabs {
  play(() => {
    _ = (insurer_named("Ace", "ace"), eve_as_ace())
    (tab, _) = search_in(each(Place.all), new_broker())
    for width in [390, 1024, 1280] {
      tab.resize(width, 900)
      for typed in ["ace@example.com", "Ace"] {
        tab.type(search, typed)
        expect first_words(tab, css("[role=option]")) == ["ace@example.com", "eve@example.org"]
        expect not tab.overflows_horizontally(css("html, [role=listbox], [role=option]"))
      }
    }
  })
}
