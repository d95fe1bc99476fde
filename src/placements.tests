import test_tabs { BrowserTab, css }
import server/scenarios { TestClient, kill, start }
import ../share/sample_towers { millions }
import ./helpers/accounts { joined, new_broker, signed_in }
import ./helpers/requests { save_layers, seen }
import ./helpers/scenes { closed }
import ./helpers/values { risk_of }
import ./main { play }

with scenarios

test "a broker starts a placement, renames it and deletes it" with test_tabs {
  play(() => {
    tab = new_broker().open_tab("/")
    tab.click("New placement")
    tab.type("Property", " ")
    tab.click("Create draft")
    expect tab.is_visible("Enter a name of up to 120 characters.")
    tab.type("Property", "Mill")
    tab.click("Create draft")

    tab.click("Edit details")
    tab.type("Property", "Old Mill")
    tab.type("Description", "Brick, with sprinklers.")
    tab.click("Save")
    expect tab.texts(css("h1")) == ["Old Mill"] and tab.is_visible("Brick, with sprinklers.")

    tab.click("Delete draft")
    tab.click("Delete")
    expect tab.address() == "/" and tab.has_text(css("main"), "You have no placements yet.")
  })
}

test "neither another broker nor an admin can read, change or delete a placement" {
  play(() => {
    bea = new_broker()
    id = bea.send(Server.placements.add(risk_of("Mill")))
    renaming = Server.placements.describe(id, Edit.of(risk_of("Mill"), risk_of("Mine")))
    for other in [new_broker("bob"), signed_in("admin")] {
      expect other.send(Server.placements.get(id)) fails e and e.kind is :not_found
      expect other.send(renaming) fails e and e.kind is :not_found
      expect other.send(Server.placements.delete(seen(bea, id))) fails e and e.kind is :not_found
    }
  })
}

test "a broker sees only their own placements, newest first" with test_tabs {
  play(() => {
    bea = new_broker()
    for property in ["Mill", "Pier"] { _ = bea.send(Server.placements.add(risk_of(property))) }
    _ = new_broker("bob").send(Server.placements.add(risk_of("Depot")))
    expect bea.open_tab("/").texts(css(".row-link")) == ["Pier", "Mill"]
  })
}

test "an insurer can't start a placement" {
  play(() => {
    adding = Server.placements.add(risk_of("Mill"))
    expect joined("ace").send(adding) fails e and e.kind is :forbidden
  })
}

test "a placement is added once, even if it's sent again after the server is killed" {
  play(() => {
    bea = new_broker()
    same_call = bea.with_header("idempotency-key", "k1")
    id = same_call.send(Server.placements.add(risk_of("Mill")))
    kill()
    start([])
    expect same_call.send(Server.placements.add(risk_of("Mill"))) == id
    expect bea.send(Server.placements.list()).size == 1
  })
}

// ## Layers

test "a broker types layers, and the drawing follows" with test_tabs {
  play(() => {
    bea = new_broker()
    tab = bea.open_tab("/placements/{bea.send(Server.placements.add(risk_of("Mill")))}")
    tab.click("Set out the layers")
    tab.click("Add a layer")
    tab.type("Primary from", "500k")
    tab.type("Primary to", "10m")
    tab.click("Add a layer")
    expect tab.value("1st excess from") == "10,000,000"
    tab.type("1st excess from", "15m")
    tab.type("1st excess to", "50,000,000")
    expect tab.texts(css(".level")) == ["$50m", "$15m", "$10m", "$500k", "$0"]

    tab.click("Save layers")
    expect tab.texts(css(".bar")) == ["$35m to place", "No layer", "$9.5m to place", "Deductible"]
    expect tab.texts(css(".caption small")) == ["$35m xs $15m", "$9.5m xs $500k"]
    heights = [1, 2, 3, 4].map(n => tab.attribute(css(".band:nth-child({n})"), "style") else "")
    expect heights == ["flex-grow: 70;", "flex-grow: 10;", "flex-grow: 19;", "flex-grow: 1;"]
  })
}

test "a mistake in the layers is explained, and nothing is saved" with test_tabs {
  play(() => {
    bea = new_broker()
    id = bea.send(Server.placements.add(risk_of("Mill")))
    save_layers(bea, id, [millions(10, 20), millions(0, 10)])
    tab = bea.open_tab("/placements/{id}/layers")
    (typed, message) = each(
      ("12m", "$10m xs $10m overlaps $12m xs $0."),
      ("0", "A layer has to end above its start."),
      ("1,5m", "an amount such as 250,000 or 2.5m"),
    )
    tab.type("Primary to", typed)
    tab.click("Save layers")
    expect tab.has_text(css("form"), message)
    expect seen(bea, id).value.layers == [millions(0, 10), millions(10, 20)]
  })
}

test "a double click on Remove takes one layer" with test_tabs {
  play(() => {
    bea = new_broker()
    id = bea.send(Server.placements.add(risk_of("Mill")))
    save_layers(bea, id, [millions(0, 10), millions(10, 20), millions(20, 50)])
    tab = bea.open_tab("/placements/{id}/layers")
    tab.double_click("Remove Primary")
    expect tab.texts(css(".caption small")) == ["$30m xs $20m", "$10m xs $10m"]
  })
}

test "a tower has up to twenty layers" {
  play(() => {
    bea = new_broker()
    id = bea.send(Server.placements.add(risk_of("Mill")))
    save_layers(bea, id, List.filled_by(20, i => millions(i, i + 1)))
    expect save_layers(bea, id, List.filled_by(21, i => millions(i, i + 1))) fails e
      and e.message == "A tower can have up to 20 layers."
  })
}

// ## Work that isn't saved yet

test "layers that were being typed are still there after a reload" with test_tabs {
  play(() => {
    bea = new_broker()
    id = bea.send(Server.placements.add(risk_of("Mill")))
    tab = bea.open_tab("/placements/{id}/layers")
    tab.click("Add a layer")
    tab.type("Primary to", "10m")
    tab.click("Add a layer")
    tab.type("1st excess to", "25m")
    tab.reload()
    expect tab.texts(css(".caption small")) == ["$15m xs $10m", "$10m xs $0"]
    tab.click("Save layers")
    expect seen(bea, id).value.layers == [millions(0, 10), millions(10, 25)]
  })
}

test "a description is still there after its dialog is closed by mistake" with test_tabs {
  play(() => {
    tab = new_broker().open_tab("/")
    tab.click("New placement")
    tab.type("Description", "Brick, with sprinklers.")
    tab.press("escape")
    tab.click("New placement")
    expect tab.value("Description") == "Brick, with sprinklers."
  })
}

type Form = new_placement | details | layers | further_round
type Interruption = reload | another_screen | escape

// Brings up the form, unless it's a screen of its own.
fn show(tab: BrowserTab, form: Form) {
  if form is :layers or tab.count(css("dialog")) > 0 { return }
  tab.click(match form {
    :details => "Edit details"
    :further_round => "Open a further round"
    else => "New placement"
  })
}

fn placement_for(form: Form) -> (TestClient, Text) {
  if form is :further_round {
    scene = closed()
    return (scene.bea, scene.id)
  }

  bea = new_broker()
  (bea, bea.send(Server.placements.add(risk_of("Mill"))))
}

// Returns a tab in which the form has been filled in, and the label of a field that says "25m".
fn half_done(form: Form) -> (BrowserTab, Text) {
  (bea, id) = placement_for(form)
  tab = bea.open_tab(match form {
    :new_placement => "/"
    :details | :further_round => "/placements/{id}"
    :layers => "/placements/{id}/layers"
  })

  show(tab, form)
  field: Text = match form {
    :layers => {
      tab.click("Add a layer")
      "Primary to"
    }
    :further_round => {
      tab.click("Offer 1st excess")
      "1st excess cap"
    }
    else => {
      tab.type("Property", "Pier")
      "Description"
    }
  }

  tab.type(field, "25m")
  (tab, field)
}

test "each of a broker's forms keeps its work through each interruption" with test_tabs {
  play(() => {
    (form, interruption) = (each(Form.all), each(Interruption.all))
    (tab, field) = half_done(form)
    match interruption {
      :reload => tab.reload()
      :escape => tab.press("escape")
      :another_screen => {
        tab.visit("/people")
        tab.back()
      }
    }

    show(tab, form)
    expect tab.value(field) == "25m"
  })
}

test "a form starts afresh once it has been canceled" with test_tabs {
  play(() => {
    form = each(Form.all)
    (tab, field) = half_done(form)
    tab.click("Cancel")
    if form is :layers {
      tab.click("Set out the layers")
      expect tab.count(css(".layer-fields")) == 0
    } else {
      show(tab, form)
      expect tab.value(field) == ""
    }
  })
}
