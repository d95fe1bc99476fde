// The example in README.md, press by press. If a label or a figure changes here, change it there.
import test_tabs { BrowserTab, css, open_tab }
import server/scenarios { Checkpoint, checkpoint, wait }
import ./helpers/screens { choose, sign_in_by_form, try_loss, type_quote, who_pays }
import ./main { play_with }

with scenarios

// Returns the path of the link in the one mail that has been printed since then.
fn printed_link(since: Checkpoint) -> Text {
  wait(10s)
  links = since.log_lines().filter(line => line.contains("/reset#"))
  expect links.size == 1
  (_, path) = links[0].cut_text("http://127.0.0.1:{scenarios.port}")
  (path else panic("it leads to this server")).replace("\"", "")
}

// Returns a tab in a browser of their own, in which they've signed in.
fn add_insurer(bea: BrowserTab, name: Str) -> BrowserTab {
  (mailbox, since) = (name.lower_ascii(), checkpoint())
  bea.type("Their name", name)
  bea.type("Their email", "{mailbox}@example.com")
  bea.click("Invite")

  tab = open_tab(printed_link(since), browser: mailbox)
  tab.type("Password", "a-password")
  tab.click("Set password")
  tab.click("Sign in with it")
  sign_in_by_form(tab, mailbox, "a-password")
  tab
}

fn open_the_mill(bea: BrowserTab) {
  bea.click("Placements")
  bea.click("New placement")
  bea.type("Property", "Mill")
  bea.click("Create draft")
  bea.click("Set out the layers")
  bea.click("Add a layer")
  bea.type("Primary from", "1m")
  bea.type("Primary to", "11m")
  bea.click("Save layers")
  for name in ["Ace", "Bolt", "Cove"] { choose(bea, name) }
  bea.click("Open for quotes")
}

test "a newcomer who follows README.md fills a tower, and tries a loss" with test_tabs {
  set_time_limit(5m)
  play_with(["ADMIN_EMAIL=bea@example.com", "ADMIN_PASSWORD=a-long-password"], () => {
    bea = open_tab("/", browser: "bea")
    sign_in_by_form(bea, "bea", "a-long-password")
    bea.click("People")
    insurers = ["Ace", "Bolt", "Cove"].map(name => add_insurer(bea, name))
    open_the_mill(bea)
    wait(10s)
    quotes = [("500k", "60", "0"), ("600k", "50", "45"), ("700k", "25", "0")]
    for i, (price, share, minimum) in quotes {
      insurers[i].click("Mill")
      insurers[i].click("Quote on Primary")
      type_quote(insurers[i], price, share, minimum)
      insurers[i].click("Send quote")
    }

    wait(10s)
    bea.click("Close now")
    bea.click("Close and fill the tower")
    expect bea.texts(css(".bar")) == ["Ace 60% Cove 25% Gap 15%", "Deductible"]
    expect bea.texts(css(".quotes .status"))
      == ["Signed in full", "Passed over, only 40% left", "Signed in full"]
    expect bea.texts(css(".stats dd:first-of-type"))
      == ["$8,500,000", "$1,500,000", "$475,000", "2"]

    try_loss(bea, "5m")
    expect bea.texts(css(".balance dd")) == ["$3,400,000", "$1,600,000", "$5,000,000"]
    expect who_pays(bea) == [
      "Ace Primary $2.4m $2,400,000.00",
      "Cove Primary $1m $1,000,000.00",
      "Deductible Below the first layer $1,000,000.00",
      "Gaps in layers Shares that nobody signed for $600,000.00",
    ]
  })
}
