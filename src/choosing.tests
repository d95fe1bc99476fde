// Choosing insurers, in each place where a broker does it.
import test_server { NetworkMode }
import test_tabs { BoundingBox, BrowserTab, css }
import server/scenarios { TestClient, checkpoint, wait }
import ../share/rounds { Round }
import ./closing
import ./helpers/accounts { added, eve_as_ace, invited, mail_to, new_broker, signed_in }
import ./helpers/requests { seen }
import ./helpers/scenes { drafted_for, opened_for }
import ./helpers/screens { choose, is_inside, search }
import ./main { play }
import ./people
import ./quoting

with scenarios

type Place = draft | open_round | further_round

// Returns a tab that shows the search, and the id of its placement, which lists just Bolt.
fn search_in(place: Place, bea: TestClient) -> (BrowserTab, Text) {
  panel = [invited("Bolt")]
  id = if place is :draft { drafted_for(bea, panel) } else { opened_for(bea, panel) }
  if place is :further_round { bea.send(Server.closing.close_now(seen(bea, id))) }
  tab = bea.open_tab("/placements/{id}")
  if place is :further_round {
    tab.click("Open a further round")
    tab.click("Offer Primary")
  }

  (tab, id)
}

fn panel_of(bea: TestClient, id: Str) -> List<Text> {
  seen(bea, id).value.latest_invitees.map(it => it.name)
}

// ## Whose account is whose

fn first_words(tab: BrowserTab, target: Str) -> List<Text> {
  tab.texts(target).map(text => Text(text.cut(' ').0)).sorted()
}

test "a search for Ace's address shows which account has it" with test_tabs {
  play(() => {
    _ = (invited("Ace"), eve_as_ace())
    (tab, _) = search_in(each(Place.all), new_broker())
    for width in [390, 1024, 1280] {
      tab.resize(width, 900)
      for typed in ["ace@example.com", "Ace"] {
        tab.type(search, typed)
        expect first_words(tab, css("[role=option]")) == ["ace@example.com", "eve@example.org"]
        expect not tab.overflows_horizontally(css("html, [role=listbox], [role=option]"))
        list = tab.bounding_box(css("[role=listbox]"))
        expect tab.bounding_boxes(css("[role=option]")).all(row => is_inside(row, list))
      }
    }
  })
}

test "the search finds an insurer by their name or by a pasted label, unless they're disabled"
    with test_tabs {
  play(() => {
    (_, al) = (invited("Ace", mailbox: "ann"), invited("Ace", mailbox: "al"))
    ((tab, _), offered) = (search_in(:draft, new_broker()), css("[role=option]"))
    tab.type(search, "ACE")
    expect first_words(tab, offered) == ["al@example.com", "ann@example.com"]
    tab.type(search, "")
    tab.paste(search, "Ace (ann@example.com)")
    expect first_words(tab, offered) == ["ann@example.com"]

    signed_in("admin").send(Server.people.set_disabled(al.id, true))
    wait(10s)
    tab.type(search, "Ace")
    expect first_words(tab, offered) == ["ann@example.com"]
  })
}

// What a name could use to hide an address, or to get in front of it.
table Piece    | text: Text {
  an_address   | "Ace (ace@example.com)"
  wide_spaces  | "\u{2003}".repeat(24)
  long_word    | "W".repeat(24)
  line_breaks  | "\n\u{2028}".repeat(12)
  turned_round | "\u{202e}"
  hebrew       | "\u{5d0}\u{5d9}\u{5d9}\u{5e1}"
  widest_sign  | "\u{fdfd}".repeat(24)
}

type Pieces = List<Piece> where it.size <= 4

// The one match has to begin with the address, which has a line to itself, and is all in sight.
fn expect_address_first(tab: BrowserTab, selector: Str, address: Str, width: Int) {
  expect first_words(tab, css(selector)) == [address]
  expect not tab.overflows_horizontally(css("html, dialog, [role=listbox], {selector}"))
  window = BoundingBox { x: 0.0, y: 0.0, width: F64(width), height: 1200.0 }
  (whole, own) =
    (tab.bounding_box(css(selector)), tab.bounding_box(css("{selector} *", text: address)))
  expect is_inside(own, whole) and is_inside(own, window)
  expect not tab.overflows_horizontally(css("{selector} *", text: address))
  expect tab.bounding_box(css("{selector} small")).y >= own.y + own.height - 0.5
}

test "whatever their name, an insurer who is offered or chosen begins with their whole address" (
  place: Place,
  pieces: Pieces,
  is_long: Bool,
) with test_tabs {
  set_time_limit(5m)
  play(() => {
    domain = if is_long { "example.com.{"underwriting".repeat(5)}.org" } else { "example.org" }
    _ = invited("{pieces.map(it => it.text).join("")}Eve", mailbox: "eve", domain: domain)
    (tab, _) = search_in(place, new_broker())
    for width in [390, 1024, 1280] {
      tab.resize(width, 1200)
      tab.type(search, "eve@")
      expect_address_first(tab, "[role=option]", "eve@{domain}", width)

      // A draft puts them straight on its panel.
      if place is :draft { continue }
      tab.click(css("[role=option]"))
      expect_address_first(tab, ".chip", "eve@{domain}", width)
      tab.click(css(".chip-remove"))
    }
  })
}

// ## A screen that still says "Draft"

const dune_left_out = "dune@example.com (Dune) wasn't invited."

test "an insurer who is chosen while a draft is being opened isn't invited, until Invite is pressed"
    with test_tabs {
  play(() => {
    (bea, dune) = (new_broker(), invited("Dune"))
    ((tab, id), since) = (search_in(:draft, bea), checkpoint())
    tab.set_network(:late_request(5s))
    tab.click("Open for quotes")
    choose(tab, "Dune")
    expect tab.has_text(css(".stage"), "Draft")
    wait(1m)
    expect panel_of(bea, id) == ["Bolt"] and tab.has_text(css(".stage"), "Taking quotes")
    expect tab.is_visible("{dune_left_out} The placement has opened without them.")
    expect mail_to("dune", since).is_empty() and dune.client.send(Server.quoting.list()).is_empty()

    choose(tab, "Dune")
    tab.click("Invite")
    expect mail_to("dune", since).size == 1 and dune.client.send(Server.quoting.list()).size == 1
  })
}

test "an insurer who is chosen on an offline laptop isn't invited, if a phone has opened the draft"
    with test_tabs {
  play(() => {
    (bea, _) = (new_broker(), invited("Dune"))
    (laptop, id) = search_in(:draft, bea)
    laptop.set_network(:offline)
    bea.open_tab("/placements/{id}", browser: "phone").click("Open for quotes")
    wait(3s)
    choose(laptop, "Dune")
    expect laptop.has_text(css(".stage"), "Draft")
    (outage, reason) = each(
      (3s, "The placement has opened without them."),
      (5m, "The server can't be reached. Please try again."),
    )
    wait(outage)
    laptop.set_network(:ok)
    wait(1m)
    expect panel_of(bea, id) == ["Bolt"]
    expect laptop.is_visible("{dune_left_out} {reason}")
  })
}

// Each has how long it lasts after her last choice.
const connections: List<(NetworkMode, Duration)> = [
  (:ok, 0s),
  (:offline, 3s),
  (:offline, 45s),
  (:late_request(5s), 45s),
  (:late_reply(5s), 45s),
  (:lost_request(2), 45s),
  (:lost_reply(2), 45s),
]

test "a placement opens for just those whom its draft showed, and she's told of each one left out"
    with test_tabs {
  set_time_limit(5m)
  play(() => {
    (bea, names) = (new_broker(), ["dune", "echo"])
    for name in names { _ = added(bea, name, name) }
    (laptop, id) = search_in(:draft, bea)
    ((mode, outage), is_from_phone, opened_before) =
      (each(connections), each(false, true), each(names))
    laptop.set_network(mode, optional: true)
    var shown = List<Text>(), chosen_for_draft = List<Str>()
    for name in names {
      if name == opened_before {
        opener = if is_from_phone {
          bea.open_tab("/placements/{id}", browser: "phone")
        } else {
          laptop
        }

        shown = opener.texts(css(".panel .marked"))
        opener.click("Open for quotes")
      }

      if laptop.has_text(css(".stage"), "Draft") { chosen_for_draft.push(name) }
      choose(laptop, name)
    }

    wait(outage)
    laptop.set_network(:ok)
    wait(1m)
    panel = panel_of(bea, id)
    if seen(bea, id).value.stage is not :draft { expect panel == shown }
    for name in chosen_for_draft {
      expect laptop.has_text(css("body"), "({name}) wasn't invited.") == not panel.has(name)
    }
  })
}

// ## Keys in the search

test "Enter in a further round's search chooses a match, and doesn't open the round"
    with test_tabs {
  play(() => {
    bea = new_broker()
    _ = (added(bea, "Ace", "ace"), added(bea, "Dune", "dune"))
    (tab, id) = search_in(:further_round, bea)
    choose(tab, "Ace")
    tab.type(search, "dnue")
    tab.press("enter")
    expect seen(bea, id).value.rounds.size == 1

    tab.type(search, "dune")
    for _ in 0..2 { tab.press("enter") }
    expect first_words(tab, css(".chip")) == ["ace@example.com", "dune@example.com"]
    expect seen(bea, id).value.rounds.size == 1

    tab.type("Primary cap", "700k")
    tab.click("Open for quotes")
    expect panel_of(bea, id) == ["Ace", "Dune"]
    expect seen(bea, id).value.rounds[1].cap_on(0) == 700_000
  })
}

test "Enter in an open round's search doesn't invite those who are chosen" with test_tabs {
  play(() => {
    bea = new_broker()
    _ = added(bea, "Dune", "dune")
    (tab, id) = search_in(:open_round, bea)
    choose(tab, "Dune")
    tab.type(search, "zzz")
    tab.press("enter")
    expect panel_of(bea, id) == ["Bolt"] and first_words(tab, css(".chip")) == ["dune@example.com"]
    tab.click("Invite")
    expect panel_of(bea, id) == ["Bolt", "Dune"]
  })
}

// The rounds that insurers have been told of.
fn opened_rounds(bea: TestClient, id: Str) -> List<Round> {
  seen(bea, id).value.rounds.filter(round => round.stage is not :draft)
}

test "no key in the search opens a round or invites anyone, whatever its list is doing"
    with test_tabs {
  set_time_limit(5m)
  play(() => {
    bea = new_broker()
    _ = (added(bea, "Ace", "ace"), added(bea, "Dune", "dune"))
    (tab, id) = search_in(each(Place.all), bea)
    before = opened_rounds(bea, id)
    choose(tab, "Ace")
    for typed in ["dnue", "", "dune"] {
      for first in ["end", "down", "left", "tab shift+tab"] {
        for last in ["enter", "shift+enter", "ctrl+enter", "alt+enter", "meta+enter"] {
          tab.type(search, typed)
          for key in first.words() { tab.press(key) }
          tab.press(last)
          expect opened_rounds(bea, id) == before and tab.count(css(".form-error")) == 0
        }
      }
    }
  })
}
