// An insurer's trial of a loss. Each figure was worked out by hand from the quotes in
// further_rounds.tests.
import test_tabs { BrowserTab, css }
import server/scenarios { TestClient }
import ./further_rounds { first_closed }
import ./main { play }
import ./market { Scene }

with scenarios

fn trial_of(insurer: TestClient, id: Str) -> BrowserTab {
  tab = insurer.open_tab("/invitations/{id}")
  tab.click("Try a loss")
  tab
}

// The total, and then each layer.
fn shown(tab: BrowserTab) -> List<Text> { tab.texts(css(".balance dd, .own-payments tbody tr")) }

fn cost_of(tab: BrowserTab, loss: Str) -> List<Text> {
  tab.type("Size of loss", loss)
  shown(tab)
}

const ace_at_21m: List<Text> = [
  "$12,500,000",
  "Primary 45% of the $10m that falls in it $4,500,000.00",
  "1st excess 80% of the $10m that falls in it $8,000,000.00",
]

const bolt_at_21m: List<Text> = [
  "$2,500,000",
  "Primary 25% of the $10m that falls in it $2,500,000.00",
]

test "an insurer is shown what a loss would cost them, as the broker is" with test_tabs {
  play(() => {
    (Scene { id, bea, ace, bolt, .. }, _) = first_closed()
    expect cost_of(trial_of(ace, id), "21m") == ace_at_21m
    expect cost_of(trial_of(bolt, id), "21m") == bolt_at_21m

    tab = bea.open_tab("/placements/{id}")
    tab.click("Try a loss")
    tab.type("Size of loss", "21m")
    expect tab.texts(css(".payers tbody tr"))[..2]
      == ["ace Primary $4.5m, 1st excess $8m $12,500,000.00", "bolt Primary $2.5m $2,500,000.00"]
  })
}

test "an insurer pays nothing below their layers, and their most above them" with test_tabs {
  play(() => {
    (Scene { id, ace, cove, .. }, _) = first_closed()
    tab = trial_of(ace, id)
    expect ["0", "1m", "1,000,100", "11m", "31m", "600m"].map(loss => cost_of(tab, loss)[0])
      == ["$0", "$0", "$45", "$4,500,000", "$20,500,000", "$20,500,000"]
    expect tab.texts(css(".totals dd"))[1] == "$20,500,000"

    other = trial_of(cove, id)
    expect cost_of(other, "31m") == ["$0", "2nd excess 100% of the $0 that falls in it $0.00"]
    expect cost_of(other, "40m")
      == ["$9,000,000", "2nd excess 100% of the $9m that falls in it $9,000,000.00"]
  })
}

test "an insurer is asked for a loss until what they've typed is one" with test_tabs {
  play(() => {
    (Scene { id, ace, .. }, _) = first_closed()
    tab = trial_of(ace, id)
    for typed in ["-5", "abc", "0,750m", "", "1,001bn"] {
      expect cost_of(tab, typed) == [] and tab.has_text(css("main"), "Enter a loss")
      expect tab.count(css(".loss-label")) == 0
    }

    expect cost_of(tab, "21m") == ace_at_21m and not tab.has_text(css("main"), "Enter a loss")
  })
}

test "an insurer slides to a loss or picks a sample, and their drawing marks it" with test_tabs {
  play(() => {
    (Scene { id, ace, .. }, _) = first_closed()
    tab = ace.open_tab("/invitations/{id}")
    expect tab.count(css(".loss-label, .unreached")) == 0
    tab.click("Try a loss")
    expect tab.texts(css(".samples button")) == ["$11m", "$31m", "$51m", "$61.2m"]
    tab.click("$31m")
    expect shown(tab)[0] == "$20,500,000" and tab.is_visible("Loss $31m")

    // That's half way up the 1st excess.
    tab.type("Slide to change the loss", "210")
    expect shown(tab) == ace_at_21m and tab.is_visible("Loss $21m")
    faded = tab.bounding_boxes(css(".unreached")).map(box => box.height)
    whole = tab.bounding_boxes(css(".block:first-child")).map(box => box.height)
    expect List.filled_by(4, i => (100.0 * faded[i] / whole[i]).round()) == [100.0, 50.0, 0.0, 0.0]
    expect tab.texts(css(".bar")) == ["", "Your line 80%", "Your line 45%", "Deductible"]

    tab.click("Try a loss")
    expect tab.count(css(".loss-label, .unreached")) == 0
  })
}
