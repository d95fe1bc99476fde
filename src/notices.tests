import server/scenarios { checkpoint, kill, start, wait }
import ../share/rounds { Lot }
import ../share/sample_towers { millions }
import ./closing
import ./helpers/accounts { invited, mail_to, new_broker, signed_in }
import ./helpers/requests { open_draft, save_layers, seen }
import ./helpers/scenes { Scene, drafted, opened }
import ./helpers/values { risk_of, today_at }
import ./main { play }
import ./market
import ./people
import ./placements

with scenarios

test "insurers hear nothing of a draft, and are each mailed once when it opens" {
  play(() => {
    Scene { id, bea, .. } = drafted()
    (dune_id, since) = (invited("dune").id, checkpoint())
    bea.send(Server.market.add_to_draft(id, [dune_id]))
    expect mail_to("dune", since).is_empty()

    open_draft(bea, id)
    for name in ["ace", "dune"] {
      expect mail_to(name, since).map(text => text.lines()) == [
        [
          "bea has invited you to send sealed quotes. Quotes close on 2027-03-01 at 12:00 UTC.",
          "",
          "https://app.example/invitations/{id}",
        ],
      ]
    }
  })
}

test "a late invitation is mailed only to the newcomer" {
  play(() => {
    Scene { id, bea, .. } = opened()
    dune_id = invited("dune").id
    wait(1m)
    since = checkpoint()
    bea.send(Server.market.invite(id, 0, [seen(bea, id).value.latest_invitees[0].id, dune_id]))
    expect mail_to("dune", since).size == 1 and mail_to("ace", since).is_empty()
  })
}

test "insurers are told of a new deadline and of a cancellation" {
  play(() => {
    Scene { id, bea, .. } = opened()
    wait(1m)
    since = checkpoint()
    bea.send(Server.market.extend(id, 0, today_at("15:30")))
    expect mail_to("ace", since)[0]
      .contains("extended the deadline. Quotes close on 2027-03-01 at 15:30")
    bea.send(Server.market.cancel(id, 0))
    expect mail_to("ace", since)[1].contains("No quote will be opened.")
  })
}

test "at the deadline, the broker and each insurer who can still sign in are sent their link" {
  play(() => {
    Scene { id, bea, .. } = opened()
    signed_in("admin")
      .send(Server.people.set_disabled(seen(bea, id).value.latest_invitees[1].id, true))
    wait(1m)
    since = checkpoint()
    kill()
    wait(3h)
    start([])
    expect mail_to("bea", since)[0].contains("/placements/{id}")
    expect mail_to("ace", since)[0].contains("/invitations/{id}")
    expect mail_to("bolt", since).is_empty()
  })
}

test "each mail's subject has its news and the property, and a broker who acts is mailed nothing" {
  play(() => {
    (bea, ace) = (new_broker(), invited("ace"))
    id = bea.send(Server.placements.add(risk_of("Old   Mill")))
    save_layers(bea, id, [millions(1, 11)])
    bea.send(Server.market.add_to_draft(id, [ace.id]))
    since = checkpoint()
    open_draft(bea, id)
    bea.send(Server.market.extend(id, 0, today_at("13:00")))
    bea.send(Server.closing.close_now(seen(bea, id)))
    bea.send(Server.market.open_round(seen(bea, id), [Lot {}], [ace.id], today_at("14:00")))
    bea.send(Server.market.cancel(id, 1))

    expect mail_to("bea", since).is_empty()
    expect since.outgoing_calls("MAIL ace@example.com").map(mail => mail.header("Subject")) == [
      "You're invited to quote: Old Mill",
      "More time to quote: Old Mill",
      "Quoting has closed: Old Mill",
      "You're invited to quote: Old Mill",
      "Canceled: Old Mill",
    ]
  })
}
