import server/access_test { Customer }
import server/scenarios { TestClient, anonymous }
import server/two_worlds
import ../share/rounds { Lot, with_caps }
import ../share/sample_towers { millions }
import ./closing
import ./helpers/accounts { invited, joined, new_broker, signed_in }
import ./helpers/requests { first_quote, layer_seen_by, save_layers, seen }
import ./helpers/scenes { Scene, closed, drafted, opened }
import ./helpers/values { risk_of, terms_of, today_at }
import ./main { play }
import ./market
import ./people
import ./placements
import ./quoting

// This fails if an insurer can see or change what's another's, or use what's only for brokers. It
// finds each export by itself.
test "each route keeps insurers apart" with scenarios {
  set_time_limit(5m)
  access_test.run(play, set_up_insurer, [
    :shared("/_calls/account/join"),
    :shared("/_calls/reset/*"),
  ])
}

// The same for two brokers, who share only the list of people.
test "each route keeps brokers apart" with scenarios {
  set_time_limit(5m)
  access_test.run(play, set_up_broker, [
    :shared("/_calls/account/join"),
    :shared("/_calls/reset/*"),
    :shared("/_calls/people/*"),
    :shared_input("POST /_calls/market/add_to_draft", "insurer_ids"),
    :shared_input("POST /_calls/market/invite", "insurer_ids"),
    :shared_input("POST /_calls/market/open_round", "insurer_ids"),
  ])
}

// This plays a scene twice, changing only a secret, and fails if any route then sends an outsider
// something different. secrecy.tests does the same for quotes.
test "only a broker can tell what an insurer's email address is" with scenarios {
  set_time_limit(5m)
  two_worlds.run(play, worlds => {
    (admin, bo) = (signed_in("admin"), invited("bo").client)
    _ = worlds.secretly_either(
      owner: admin,
      outsiders: [bo, anonymous()],
      () => admin.post_call(Server.people.invite("Ann", "ann@example.com", :insurer)),
      () => admin.post_call(Server.people.invite("Ann", "amy@example.com", :insurer)),
    )
  })
}

// List what a lower role may use after `except`, so that a route that's added later is refused too.
const only_for_admins = "/_calls/people/* except /_calls/people/list /_calls/people/invite"

// This is called for each of two users, on one server. If the test can't make an export work, it
// prints a line to add here, and a release waits for that.
fn set_up_insurer(name: Str) -> Customer {
  (user, signed_out, admin) = (joined(name), joined("old-{name}"), signed_in("admin"))
  expect signed_out.post("/_calls/sign_out", "").status() == 204
  (clerk, leaver) = (new_broker("clerk-{name}"), invited("left-{name}", :broker))
  take_part(clerk, user, name)
  Customer {
    people: [user],
    staff: [copy admin, copy clerk],  // They may see every user's data.
    staff_only: [
      "/_calls/people/*", "/_calls/placements/*", "/_calls/market/*", "/_calls/closing/*",
    ],
    refused: [(signed_out, "/_calls/account/my_name"), (clerk, only_for_admins)],
    leavers: [(leaver.client, admin.new_call(Server.people.set_disabled(leaver.id, true)))],
  }
}

fn set_up_broker(name: Str) -> Customer {
  (broker, insurer) = (new_broker("broker-{name}"), joined(name))
  take_part(broker, insurer, name)
  Customer { people: [broker, insurer] }
}

// Leaves a placement at each stage, having sent each route a request that works.
fn take_part(broker: TestClient, insurer: TestClient, name: Str) {
  everyone = broker.send(Server.people.list())
  insurer_id = (everyone.first_where(person => person.name == name) else panic("they've joined")).id
  draft = broker.send(Server.placements.add(risk_of("Mill of {name}")))
  save_layers(broker, draft, [millions(0, 10), millions(10, 20)], caps: [500])
  broker.send(Server.market.add_to_draft(draft, [insurer_id]))

  deadline = Clock.now() + 24h * 30
  for has_further_round in [false, true] {
    id = broker.send(Server.placements.copy_to_draft(draft))
    broker.send(Server.market.open(seen(broker, id), deadline))
    broker.send(Server.market.invite(id, 0, [insurer_id]))
    broker.send(Server.market.extend(id, 0, deadline + 1h))
    for position in 0..2 {
      _ = insurer.send(first_quote(id, position, terms_of(100, 50)))
    }

    insurer.send(Server.quoting.withdraw(calls.Seen.of(layer_seen_by(insurer, id, 1))))
    if not has_further_round { continue }
    broker.send(Server.closing.close_now(seen(broker, id)))
    broker.send(
      Server.market.open_round(seen(broker, id), [Lot { cap: 500 }, none], [insurer_id], deadline)
    )
    broker.send(Server.market.cancel(id, 1))
  }
}

test "every call about a placement is refused to its insurers and to other brokers" with scenarios {
  play(() => {
    Scene { id, bea, ace, .. } = match each(0..3) {
      0 => drafted()
      1 => opened()
      else => closed()
    }

    (shown, deadline) = (seen(bea, id), today_at("18:00"))
    insurer_id = shown.value.latest_invitees[0].id
    no_layers = calls.Edit.of(with_caps(shown.value.layers, shown.value.first_round()), [])
    for (caller, status) in [(ace, 403), (new_broker("bob"), 404), (signed_in("admin"), 404)] {
      replies = [
        caller.post_call(Server.placements.get(id)),
        caller.post_call(Server.placements.insurers(id)),
        caller.post_call(Server.placements.filled_tower(id)),
        caller.post_call(Server.placements.set_layers(id, no_layers)),
        caller.post_call(Server.placements.copy_to_draft(id)),
        caller.post_call(Server.placements.delete(shown)),
        caller.post_call(Server.market.add_to_draft(id, [insurer_id])),
        caller.post_call(Server.market.invite(id, 0, [insurer_id])),
        caller.post_call(Server.market.uninvite(id, insurer_id)),
        caller.post_call(Server.market.open(shown, deadline)),
        caller.post_call(
          Server.market.open_round(shown, [none, Lot {}, none], [insurer_id], deadline)
        ),
        caller.post_call(Server.market.extend(id, 0, deadline)),
        caller.post_call(Server.market.cancel(id, 0)),
        caller.post_call(Server.closing.close_now(shown)),
      ]
      expect replies.all(reply => reply.status() == status)
    }

    expect seen(bea, id).value == shown.value
  })
}

test "a broker who is made an insurer no longer sees the quotes that they opened" with scenarios {
  play(() => {
    Scene { id, bea, .. } = closed()
    admin = signed_in("admin")
    for person in admin.send(Server.people.list()).filter(it => it.name == "bea") {
      admin.send(Server.people.set_role(person.id, :insurer))
    }

    expect bea.send(Server.placements.filled_tower(id)) fails e and e.kind is :forbidden
  })
}
