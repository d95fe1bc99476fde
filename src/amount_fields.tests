// Each field that takes an amount reads it in the same way.
import test_tabs { css }
import server/scenarios
import ../share/money { Amount }
import ../share/sample_towers { millions }
import ./helpers/requests { layer_seen_by, open_draft, save_layers, seen }
import ./helpers/scenes { Scene, closed, drafted }
import ./helpers/screens { type_quote }
import ./main { play }

with scenarios

// What's typed, and what it should be read as.
const samples: List<(Text, Amount?)> = [
  ("0,750m", none),
  ("0,750", none),
  ("00,750k", none),
  ("01,250", none),
  ("0.750m", 750_000),
  ("0.50", 0.5),
  ("2,500k", 2_500_000),
  ("1,250m", 1_250_000_000),
]

const misfit = "an amount such as 250,000 or 2.5m"

// Its one layer is wide enough for every sample.
fn wide_draft() -> Scene {
  scene = drafted()
  save_layers(scene.bea, scene.id, [millions(0, 2_000)])
  scene
}

test "a layer's start or end is refused if it has a comma after a leading zero" with test_tabs {
  play(() => {
    Scene { id, bea, .. } = wide_draft()
    ((typed, amount), is_start) = (each(samples), each(true, false))
    tab = bea.open_tab("/placements/{id}/layers")
    tab.type(if is_start { "Primary from" } else { "Primary to" }, typed)
    tab.click("Save layers")
    saved = seen(bea, id).value.layers[0]
    if amount is none {
      expect tab.has_text(css("form"), misfit) and saved == millions(0, 2_000)
    } else {
      expect amount == if is_start { saved.from } else { saved.to }
    }
  })
}

test "a cap is refused if it has a comma after a leading zero" with test_tabs {
  play(() => {
    Scene { id, bea, .. } = wide_draft()
    (typed, amount) = each(samples)
    tab = bea.open_tab("/placements/{id}/layers")
    tab.type("Primary cap", typed)
    tab.click("Save layers")
    expect seen(bea, id).value.first_round().cap_on(0).map(cap => Amount(cap)) == amount
    expect tab.screen().contains(misfit) == (amount is none)
  })
}

test "a price is refused if it has a comma after a leading zero" with test_tabs {
  play(() => {
    Scene { id, bea, ace, .. } = wide_draft()
    open_draft(bea, id)
    (typed, amount) = each(samples)
    tab = ace.open_tab("/invitations/{id}")
    tab.click("Quote on Primary")
    type_quote(tab, typed, "20", "10")
    tab.click("Send quote")
    expect layer_seen_by(ace, id, 0).terms?.price == amount
    expect tab.screen().contains(misfit) == (amount is none)
  })
}

test "a trial loss is refused if it has a comma after a leading zero" with test_tabs {
  play(() => {
    Scene { id, bea, .. } = closed()
    tab = bea.open_tab("/placements/{id}")
    tab.click("Try a loss")
    for (typed, amount) in samples {
      tab.type("Size of loss", typed)
      expect tab.texts(css(".balance dd")).last() == amount.map(it => "${it}")
      expect tab.has_text(css("main"), "Enter a loss") == (amount is none)
    }
  })
}
