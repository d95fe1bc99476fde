// How a broker sets the first round's caps, and sees them.
import test_tabs { css, open_tab }
import server/scenarios { wait }
import ../share/sample_towers { millions }
import ./helpers/requests { first_quote, open_draft, save_layers, seen }
import ./helpers/scenes { Scene, close_early, drafted }
import ./helpers/screens { sign_in_by_form }
import ./helpers/values { terms_of }
import ./main { play }

with scenarios

test "a cap stays with its layer as others come and go, and can be cleared" with test_tabs {
  play(() => {
    Scene { id, bea, .. } = drafted()
    tab = bea.open_tab("/placements/{id}/layers")
    tab.type("1st excess cap", "600k")
    tab.type("2nd excess cap", "0")
    tab.click("Save layers")
    expect tab.has_text(css("form"), "Enter a cap above zero")

    tab.type("2nd excess cap", "")
    tab.click("Remove Primary")
    tab.click("Add a layer")
    tab.type("2nd excess from", "0")
    tab.type("2nd excess to", "5m")
    tab.type("2nd excess cap", "0.01")
    tab.click("Save layers")
    expect tab.texts(css(".caps > div")) == ["Cap on Primary $0.01", "Cap on 1st excess $600,000"]

    tab.click("Set out the layers")
    expect tab.value("1st excess cap") == "600,000"
    tab.type("Primary cap", "")
    tab.click("Save layers")
    expect tab.texts(css(".caps > div")) == ["Cap on 1st excess $600,000"]
  })
}

test "the broker sees a cap at every stage, and a copy has it too" with test_tabs {
  play(() => {
    scene = drafted()
    Scene { id, bea, ace, .. } = scene
    save_layers(bea, id, [millions(1, 11), millions(11, 31)], caps: [600_000])
    open_draft(bea, id)
    _ = ace.send(first_quote(id, 0, terms_of(600_000.01, 30)))
    expect save_layers(bea, id, [millions(1, 11), millions(11, 31)], caps: [700_000]) fails _

    (tab, caps) = (bea.open_tab("/placements/{id}"), css(".caps > div"))
    expect tab.texts(caps) == ["Cap on Primary $600,000"]
    if each(true, false) {
      tab.click("Cancel placement")
      tab.click("Cancel it")
      expect tab.texts(caps) == ["Cap on Primary $600,000"]
    } else {
      close_early(scene)
      tab.reload()
      expect tab.texts(css(".quotes .badge")) == ["Cap $600,000"]
      expect tab.texts(css(".quotes .status")) == ["Above your cap"]
    }

    tab.click("Copy to a new draft")
    expect tab.is_visible("Draft") and tab.texts(caps) == ["Cap on Primary $600,000"]
  })
}

test "a cap that isn't saved is still in its field after a sign-out, and isn't on the draft"
    with test_tabs {
  play(() => {
    Scene { id, bea, .. } = drafted()
    tab = open_tab("/placements/{id}/layers")
    sign_in_by_form(tab, "bea", "a-password")
    tab.type("Primary cap", "500k")
    wait(5s)
    tab.click("Sign out")
    sign_in_by_form(tab, "bea", "a-password")
    tab.click("Mill")
    tab.click("Set out the layers")
    expect tab.value("Primary cap") == "500k"
    expect seen(bea, id).value.first_round().cap_on(0) is none
  })
}
