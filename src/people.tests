import calls { Seen }
import tasks
import test_tabs { css }
import server/scenarios { anonymous, checkpoint }
import ./account
import ./helpers/accounts { added, id_of, invited, mailed_code, new_broker, person_at, signed_in }
import ./helpers/requests { first_quote, layer_seen_by, seen }
import ./helpers/scenes { Scene, drafted, opened }
import ./helpers/values { terms_of }
import ./main { play }
import ./market
import ./people
import ./quoting
import ./reset
import ./roles { Role }

test "an admin invites someone as a broker, demotes them, and disables them"
    with scenarios, test_tabs {
  play(() => {
    (office, since) = (signed_in("admin").open_tab("/account"), checkpoint())
    office.click("People")
    office.type("Their name", "ann")
    office.type("Their email", "ann@example.com")
    office.type("Their role", "broker")
    office.click("Invite")
    anonymous().send(Server.reset.set_password(mailed_code("ann", since), "a-password"))

    ann = signed_in("ann")
    expect ann.send(Server.people.list()).size == 2
    office.click("Make ann@example.com insurer")
    expect ann.send(Server.people.list()) fails e and e.kind is :forbidden
    office.click("Disable ann@example.com")
    expect ann.send(Server.people.list()) fails e and e.kind is :signed_out
  })
}

test "a broker can't give a role, or change their equals or an admin" with scenarios {
  play(() => {
    (ann, _) = (new_broker("ann"), new_broker("bo"))
    inviting = Server.people.invite("cy", "cy@example.com", :broker)
    expect ann.send(inviting) fails e and e.kind is :forbidden
    for person in ann.send(Server.people.list()) {
      expect ann.send(Server.people.set_disabled(person.id, true)) fails e and e.kind is :forbidden
    }
  })
}

test "an admin can disable another, even the first, but not themselves" with scenarios {
  play(() => {
    (ann, first) = (invited("ann", :admin), signed_in("admin"))
    ann.client.send(Server.people.set_disabled(id_of(first, "admin"), true))
    expect first.send(Server.people.list()) fails e and e.kind is :signed_out
    expect ann.client.send(Server.people.set_disabled(ann.id, true)) fails e
      and e.kind is :forbidden
  })
}

test "trying to delete an insurer who has accepted doesn't tell anyone whether they're on a panel"
    with scenarios {
  play(() => {
    Scene { id, bea, .. } = if each(false, true) { opened() } else { drafted() }
    (bob, dune_id) = (new_broker("bob"), invited("dune").id)
    for (caller, status) in [(bob, 403), (signed_in("admin"), 409)] {
      listed = caller.post_call(Server.people.withdraw(seen(bea, id).value.latest_invitees[0].id))
      unlisted = caller.post_call(Server.people.withdraw(dune_id))
      expect listed.status() == status and listed.body == unlisted.body
    }
  })
}

// ## Only an admin changes an account

test "a broker can't lock out an insurer who has quoted, even on their own placement"
    with scenarios {
  play(() => {
    Scene { id, bea, ace, .. } = opened()
    _ = ace.send(first_quote(id, 0, terms_of(500_000, 60)))
    disabling = Server.people.set_disabled(id_of(bea, "ace"), true)
    for broker in [new_broker("bo"), bea] {
      expect broker.send(disabling) fails e and e.kind is :forbidden
    }

    ace.send(Server.quoting.withdraw(Seen.of(layer_seen_by(ace, id, 0))))
    expect layer_seen_by(ace, id, 0).terms is none
  })
}

test "a broker can't enable an insurer whom an admin has disabled" with scenarios {
  play(() => {
    (bo, ace_id) = (new_broker("bo"), invited("ace").id)
    signed_in("admin").send(Server.people.set_disabled(ace_id, true))
    expect bo.send(Server.people.set_disabled(ace_id, false)) fails e and e.kind is :forbidden
    expect person_at(bo, "ace")?.is_disabled == true
  })
}

test "only an admin is offered Disable, Enable and Delete" with scenarios, test_tabs {
  play(() => {
    (admin, bo, ace_id) = (signed_in("admin"), new_broker("bo"), invited("ace").id)
    admin.send(Server.people.set_disabled(ace_id, true))
    _ = added(bo, "Cove", "cove")
    tab = bo.open_tab("/people")
    expect tab.count(css(".people li")) == 4 and tab.texts(css(".people button")) == []

    office = admin.open_tab("/people", browser: "admin")
    expect office.texts(css(".people button")).filter(it => not it.starts_with("Make"))
      == ["Disable", "Enable", "Disable", "Delete"]
  })
}

test "a broker who tries to delete an account is refused alike, whether or not it's on a panel"
    with scenarios {
  play(() => {
    Scene { id, bea, .. } = opened()
    (listed_id, unlisted_id) = (added(bea, "Echo", "echo"), added(bea, "Dune", "dune"))
    bea.send(Server.market.invite(id, 0, [listed_id]))
    (bo, admin) = (new_broker("bo"), signed_in("admin"))
    listed = bo.post_call(Server.people.withdraw(listed_id))
    unlisted = bo.post_call(Server.people.withdraw(unlisted_id))
    expect listed.status() == 403 and unlisted.status() == 403 and listed.body == unlisted.body
    expect person_at(bo, "echo") is not none and person_at(bo, "dune") is not none

    admin.send(Server.people.withdraw(unlisted_id))
    expect admin.send(Server.people.withdraw(listed_id)) fails e
      and e.message == "They've been invited to a placement, so disable them instead."
    expect person_at(bo, "echo") is not none and person_at(bo, "dune") is none
  })
}

test "inviting someone again mails a new link, and only renames them if an admin does it"
    with scenarios {
  play(() => {
    (bea, bo) = (new_broker(), new_broker("bo"))
    cove_id = added(bea, "Cove", "cove")
    (inviter, typed, expected) = if each(false, true) {
      (signed_in("admin"), "Cove Re", "Cove Re")
    } else {
      (bo, "Junk", "Cove")
    }

    since = checkpoint()
    inviter.send(Server.people.invite(typed, "{each("cove", "COVE")}@example.com", :insurer))
    anonymous().send(Server.reset.set_password(mailed_code("cove", since), "a-password"))
    expect signed_in("cove").send(Server.account.my_name()) == expected
    expect id_of(bea, "cove") == cove_id
  })
}

test "a broker changes no account by inviting its address again" with scenarios {
  play(() => {
    (admin, bo) = (signed_in("admin"), new_broker("bo"))
    (role, has_accepted, is_disabled) = (each(Role.all), each(false, true), each(false, true))
    cove_id = if has_accepted { invited("cove").id } else { added(admin, "cove", "cove") }
    admin.send(Server.people.set_role(cove_id, role))
    if is_disabled { admin.send(Server.people.set_disabled(cove_id, true)) }

    everyone = admin.send(Server.people.list())
    for new_role in Role.all {
      reply = bo.post_call(Server.people.invite("Junk", "cove@example.com", new_role))
      is_mailed = role is :insurer and new_role is :insurer and not has_accepted and not is_disabled
      expect if is_mailed { reply.status() == 200 } else { reply.status() is 403 | 409 }
      expect admin.send(Server.people.list()) == everyone
    }
  })
}

test "when brokers and an admin invite one address at once, it has the admin's name for it"
    with scenarios {
  play(() => {
    inviters = [new_broker(), signed_in("admin"), new_broker("bo")]
    simulate(only: [], () => {
      _ = tasks.map_index(3, i => {
        inviters[i].send(
          Server.people.invite(["Cove", "Cove Re", "Junk"][i], "cove@example.com", :insurer)
        )
      })
    })

    expect inviters[0].send(Server.people.list()).filter(it => it.is_invited).map(it => it.name)
      == ["Cove Re"]
  })
}
