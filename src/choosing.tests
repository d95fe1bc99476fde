// Choosing insurers, in each place where a broker does it.
import test_tabs { BoundingBox, BrowserTab, css }
import server/scenarios { TestClient }
import ./closing
import ./drawing { is_inside }
import ./main { play }
import ./panel_screens { draft_for, eve_as_ace, insurer_named, open_for }
import ./placements { new_broker, seen }

with scenarios

type Place = draft | open_round | further_round

const search = "Insurers to invite"

// Returns a tab that shows the search, and the id of its placement, which lists just Bolt.
fn search_in(place: Place, bea: TestClient) -> (BrowserTab, Text) {
  panel = [insurer_named("Bolt", "bolt")]
  id = if place is :draft { draft_for(bea, panel) } else { open_for(bea, panel) }
  if place is :further_round { bea.send(Server.closing.close_now(seen(bea, id))) }
  tab = bea.open_tab("/placements/{id}")
  if place is :further_round {
    tab.click("Open a further round")
    tab.click("Offer Primary")
  }

  (tab, id)
}

// ## Whose account is whose

fn first_words(tab: BrowserTab, target: Str) -> List<Text> {
  tab.texts(target).map(text => Text(text.cut(' ').0)).sorted()
}

test "a search for Ace's address shows which account has it" with test_tabs {
  play(() => {
    _ = (insurer_named("Ace", "ace"), eve_as_ace())
    (tab, _) = search_in(each(Place.all), new_broker())
    for width in [390, 1024, 1280] {
      tab.resize(width, 900)
      for typed in ["ace@example.com", "Ace"] {
        tab.type(search, typed)
        expect first_words(tab, css("[role=option]")) == ["ace@example.com", "eve@example.org"]
        expect not tab.overflows_horizontally(css("html, [role=listbox], [role=option]"))
        list = tab.bounding_box(css("[role=listbox]"))
        expect tab.bounding_boxes(css("[role=option]")).all(row => is_inside(row, list))
      }
    }
  })
}

// What a name could use to hide an address, or to get in front of it.
table Piece    | text: Text {
  an_address   | "Ace (ace@example.com)"
  wide_spaces  | "\u{2003}".repeat(24)
  long_word    | "W".repeat(24)
  line_breaks  | "\n\u{2028}".repeat(12)
  turned_round | "\u{202e}"
  hebrew       | "\u{5d0}\u{5d9}\u{5d9}\u{5e1}"
  widest_sign  | "\u{fdfd}".repeat(24)
}

type Pieces = List<Piece> where it.size <= 4

// The one match has to begin with the address, which has a line to itself, and is all in sight.
fn expect_address_first(tab: BrowserTab, selector: Str, address: Str, width: Int) {
  expect first_words(tab, css(selector)) == [address]
  expect not tab.overflows_horizontally(css("html, dialog, [role=listbox], {selector}"))
  window = BoundingBox { x: 0.0, y: 0.0, width: F64(width), height: 1200.0 }
  (whole, own) =
    (tab.bounding_box(css(selector)), tab.bounding_box(css("{selector} *", text: address)))
  expect is_inside(own, whole) and is_inside(own, window)
  expect not tab.overflows_horizontally(css("{selector} *", text: address))
  expect tab.bounding_box(css("{selector} small")).y >= own.y + own.height - 0.5
}

test "whatever their name, an insurer who is offered or chosen begins with their whole address" (
  place: Place,
  pieces: Pieces,
  is_long: Bool,
) with test_tabs {
  set_time_limit(5m)
  play(() => {
    domain = if is_long { "example.com.{"underwriting".repeat(5)}.org" } else { "example.org" }
    _ = insurer_named("{pieces.map(it => it.text).join("")}Eve", "eve", domain: domain)
    (tab, _) = search_in(place, new_broker())
    for width in [390, 1024, 1280] {
      tab.resize(width, 1200)
      tab.type(search, "eve@")
      expect_address_first(tab, "[role=option]", "eve@{domain}", width)

      // A draft puts them straight on its panel.
      if place is :draft { continue }
      tab.click(css("[role=option]"))
      expect_address_first(tab, ".chip", "eve@{domain}", width)
      tab.click(css(".chip-remove"))
    }
  })
}
