// How a broker's screens show the insurers on a panel.
import test_tabs { BrowserTab, css }
import server/scenarios { becomes_true, checkpoint, kill, start, wait }
import ./closing
import ./helpers/accounts { eve_as_ace, invited, mail_to, new_broker, signed_in }
import ./helpers/requests { first_quote, seen }
import ./helpers/scenes { Scene, drafted, drafted_for, opened, opened_for }
import ./helpers/screens { choose, spreadsheet, try_loss, who_pays }
import ./helpers/values { terms_of }
import ./main { play }
import ./people
import ./quoting

with scenarios

// ## Insurers of one name

test "two insurers of one name have their addresses all through the result" with test_tabs {
  play(() => {
    (bea, ann, al) = (new_broker(), invited("Ace", mailbox: "ann"), invited("ACE", mailbox: "al"))
    bolt = invited("Bolt")
    id = opened_for(bea, [ann, al, bolt])
    _ = ann.client.send(first_quote(id, 0, terms_of(500_000, 60)))
    _ = al.client.send(first_quote(id, 0, terms_of(1_000_000, 60, 10)))
    _ = bolt.client.send(first_quote(id, 0, terms_of(2_000_000, 10)))
    bea.send(Server.closing.close_now(seen(bea, id)))

    tab = bea.open_tab("/placements/{id}")
    expect tab.texts(css(".quotes tbody tr")) == [
      "Ace (ann@example.com) Signed in full $500,000 5.00% 60% 0% 60% $300,000.00",
      "ACE (al@example.com) Trimmed to fit $1,000,000 10.00% 60% 10% 40% $400,000.00",
      "Bolt Layer already full $2,000,000 20.00% 10% 0% 0% $0.00",
    ]
    expect tab.texts(css(".insurers tbody tr"))
      == ["Ace (ann@example.com) $6,000,000 $300,000", "ACE (al@example.com) $4,000,000 $400,000"]

    // The writer puts quotes around each cell of a row that has an address.
    expect spreadsheet(tab)[1..] == [
      `"Primary","1000000.00","11000000.00","Ace (ann@example.com)","60.00","300000.00","1"`,
      `"Primary","1000000.00","11000000.00","ACE (al@example.com)","40.00","400000.00","1"`,
    ]

    expect tab.texts(css(".bar"))[0] == "Ace (ann@example.com) 60% ACE (al@example.com) 40%"
    tab.hover(css(".block.tint-1"))
    expect becomes_true(2s, () => tab.texts(css("[role=tooltip]")) == ["ACE (al@example.com): 40%"])

    try_loss(tab, "6m")
    expect who_pays(tab) == [
      "Ace (ann@example.com) Primary $3m $3,000,000.00",
      "ACE (al@example.com) Primary $2m $2,000,000.00",
      "Deductible Below the first layer $1,000,000.00",
    ]
  })
}

test "a name only gets an address once its like is on the panel, and no insurer is sent that"
    with test_tabs {
  play(() => {
    (bea, ann, al) = (new_broker(), invited("Ace", mailbox: "ann"), invited("ACE", mailbox: "al"))
    _ = opened_for(bea, [ann, al])
    id = opened_for(bea, [ann, invited("Bolt")])
    tab = bea.open_tab("/placements/{id}")
    expect tab.texts(css(".panel li > div")) == ["Ace", "Bolt"]

    since = checkpoint()
    choose(tab, "ACE", mailbox: "al")
    tab.click("Invite")
    expect tab.texts(css(".panel li > div"))
      == ["Ace (ann@example.com)", "Bolt", "ACE (al@example.com)"]

    bea.send(Server.closing.close_now(seen(bea, id)))
    for (insurer, own, other) in [(ann, "ann", "al@"), (al, "al", "ann@")] {
      expect not insurer.client.post_call(Server.quoting.list()).contains(other)
      expect not insurer.client.post_call(Server.quoting.get(id)).contains(other)
      mails = mail_to(own, since)
      expect not mails.is_empty() and not mails.any(text => text.contains(other))
    }
  })
}

test "a draft says which of two insurers of one name has to be removed" with test_tabs {
  play(() => {
    (bea, ann, al) = (new_broker(), invited("Ace", mailbox: "ann"), invited("Ace", mailbox: "al"))
    id = drafted_for(bea, [ann, al])
    signed_in("admin").send(Server.people.set_role(al.id, :broker))
    tab = bea.open_tab("/placements/{id}")
    tab.click("Open for quotes")
    expect tab.is_visible("Ace (al@example.com) can no longer be invited. Remove them first.")
    tab.click("Remove Ace (al@example.com)")
    expect tab.texts(css(".panel li > div")) == ["Ace"]
    expect seen(bea, id).value.latest_invitees.map(it => it.id) == [ann.id]
  })
}

test "someone who is named after another's address is shown with their own" with test_tabs {
  play(() => {
    (bea, _, eve) = (new_broker(), invited("Ace"), eve_as_ace())
    id = opened_for(bea, [eve, invited("Bolt")])
    kill()
    start([])
    _ = signed_in("eve", domain: "example.org").send(first_quote(id, 0, terms_of(1_000, 100)))

    (tab, label) = (bea.open_tab("/placements/{id}"), "Ace (ace@example.com) (eve@example.org)")
    expect tab.texts(css(".panel .marked")) == [label, "Bolt"]
    tab.click("Close now")
    tab.click("Close and fill the tower")
    expect tab.texts(css(".tower-key li, .insurers .named, .quotes .named"))
      == [label, label, label]
    expect spreadsheet(tab)[1..].map(line => line.replace("\"", ""))
      == ["Primary,1000000.00,11000000.00,{label},100.00,1000.00,1"]
  })
}

test "the whole of a long label can be read on pointing at its block" with test_tabs {
  play(() => {
    mailbox = "underwriting".repeat(5)
    (bea, ann, al) = (new_broker(), invited("Ace", mailbox: mailbox), invited("Ace", mailbox: "al"))
    id = opened_for(bea, [ann, al])
    _ = ann.client.send(first_quote(id, 0, terms_of(500_000, 5)))
    bea.send(Server.closing.close_now(seen(bea, id)))

    (tab, tip) = (bea.open_tab("/placements/{id}"), css("[role=tooltip]"))
    tab.hover(css(".block.tint-0"))
    expect becomes_true(2s, () => tab.texts(tip) == ["Ace ({mailbox}@example.com): 5%"])
    expect not tab.overflows_horizontally(tip)
  })
}

// ## Disabled accounts

// Each row of the panel that has the mark.
fn marked(tab: BrowserTab) -> List<Text> {
  tab.texts(css(".panel li")).filter(row => row.contains("Account disabled"))
}

test "the broker sees that an insurer is disabled, and their quote still stands" with test_tabs {
  play(() => {
    (bea, admin, ace) = (new_broker(), signed_in("admin"), invited("Ace", mailbox: "ann"))
    id = opened_for(bea, [ace, invited("Bolt")])
    _ = ace.client.send(first_quote(id, 0, terms_of(500_000, 60)))
    tab = bea.open_tab("/placements/{id}")
    admin.send(Server.people.set_disabled(ace.id, true))
    expect becomes_true(5s, () => marked(tab) == ["A Ace Account disabled Primary Quoted"])

    if each(true, false) {
      admin.send(Server.people.set_disabled(ace.id, false))
      expect becomes_true(5s, () => marked(tab) == [])
    } else {
      tab.click("Close now")
      tab.click("Close and fill the tower")
      expect spreadsheet(tab)[1] == "Primary,1000000.00,11000000.00,Ace,60.00,300000.00,1"
    }
  })
}

type Place = Int where 0 <= it <= 2
type Toggles = List<Place> where it.size <= 4

test "on a draft or an open placement, just those who are disabled now are marked" (
  is_open: Bool,
  toggles: Toggles,
) with test_tabs {
  set_time_limit(5m)
  play(() => {
    Scene { id, bea, .. } = if is_open { opened() } else { drafted() }
    (admin, invitees) = (signed_in("admin"), seen(bea, id).value.latest_invitees)
    tab = bea.open_tab("/placements/{id}")
    var is_disabled: List<Bool> = [false, false, false]
    for at in toggles {
      is_disabled[at] = not is_disabled[at]
      admin.send(Server.people.set_disabled(invitees[at].id, is_disabled[at]))
      wait(3s)
      expect tab.texts(css(".panel li")).map(row => row.contains("Account disabled")) == is_disabled
    }
  })
}
