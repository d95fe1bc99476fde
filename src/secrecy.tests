// Each of these plays a scene twice, changing only a secret, and fails if any route then sends an
// outsider something different. They cover what the proofs don't: every other route, and sign-in.
import calls { Seen }
import server/scenarios { TestClient, anonymous, wait }
import server/two_worlds
import ../share/rounds { Cap, CappedLayer, with_caps }
import ./closing
import ./helpers/accounts { added, invited, new_broker, signed_in }
import ./helpers/requests { adding, first_quote, layer_seen_by, open_draft, seen }
import ./helpers/scenes {
  Scene, close_early, drafted, excess, first_closed, further_round, open_second, opened, primary,
}
import ./helpers/values { terms_of, today_at }
import ./main { play }
import ./market
import ./people
import ./placements
import ./quoting

with scenarios

// The test can't make up these writes by itself.
fn quote_and_withdraw(insurer: TestClient, id: Str) {
  _ = insurer.send(first_quote(id, 0, terms_of(500, 50)))
  insurer.send(Server.quoting.withdraw(Seen.of(layer_seen_by(insurer, id, 0))))
}

fn add_and_delete(broker: TestClient) {
  deleting = Server.people.withdraw(added(broker, "Echo", "echo"))
  _ = broker.post_call(deleting)
  _ = signed_in("admin").post_call(deleting)
}

fn close_a_copy(broker: TestClient, id: Str) {
  copy_id = broker.send(Server.placements.copy_to_draft(id))
  open_draft(broker, copy_id)
  try_inviting(broker, broker, copy_id)
  broker.send(Server.closing.close_now(seen(broker, copy_id)))
}

fn try_inviting(caller: TestClient, broker: TestClient, id: Str) {
  insurer_ids: List<Text> = [seen(broker, id).value.latest_invitees[0].id]
  _ = caller.post_call(Server.market.add_to_draft(id, insurer_ids))
  _ = caller.post_call(Server.market.invite(id, 0, insurer_ids))
}

fn try_further_round(caller: TestClient, broker: TestClient, id: Str) {
  shown = seen(broker, id)
  insurer_ids: List<Text> = [shown.value.latest_invitees[0].id]
  _ = caller.post_call(Server.market.open_round(shown, excess, insurer_ids, today_at("12:00")))
}

// The outsider is refused, but sends all that the broker's own screen would.
fn try_decisions(outsider: TestClient, broker: TestClient, id: Str) {
  shown = seen(broker, id)
  _ = outsider.post_call(Server.market.open(shown, today_at("12:00")))
  _ = outsider.post_call(Server.closing.close_now(shown))
  try_inviting(outsider, broker, id)
  try_further_round(outsider, broker, id)
  _ = outsider.post_call(Server.market.extend(id, 0, today_at("18:00")))
  _ = outsider.post_call(Server.market.cancel(id, 0))
  _ = outsider.post_call(first_quote(id, 1, terms_of(500, 50)))
}

test "an insurer can't tell whether another has quoted" {
  set_time_limit(5m)
  two_worlds.run(play, worlds => {
    Scene { id, bea, ace, bolt, .. } = opened()
    _ = worlds.secretly(
      owner: ace,
      outsiders: [bolt, anonymous()],
      () => ace.post_call(first_quote(id, 0, terms_of(400, 100))),
    )
    quote_and_withdraw(bolt, id)
    try_further_round(bolt, bea, id)
  })
}

test "an admin can't tell what's in a quote, and nor can the broker until closing" {
  set_time_limit(5m)
  two_worlds.run(play, worlds => {
    Scene { id, bea, ace, .. } = opened()
    _ = worlds.secretly_either(
      owner: ace,
      outsiders: [bea, signed_in("admin")],
      () => ace.post_call(first_quote(id, 0, terms_of(400, 100, 50))),
      () => ace.post_call(first_quote(id, 0, terms_of(600, 20, 10))),
    )
    try_decisions(signed_in("admin"), bea, id)
    try_further_round(bea, bea, id)
    close_a_copy(bea, id)
    add_and_delete(bea)

    // A refusal to close mustn't tell the broker what closing would have.
    stale = seen(bea, id)
    bea.send(Server.market.extend(id, 0, today_at("12:30")))
    expect bea.send(Server.closing.close_now(stale)) fails _
  })
}

test "the broker never learns what was in a canceled placement's quotes, even by closing its copy" {
  set_time_limit(5m)
  two_worlds.run(play, worlds => {
    Scene { id, bea, ace, .. } = opened()
    _ = worlds.secretly_either(
      owner: ace,
      outsiders: [bea],
      () => ace.post_call(first_quote(id, 0, terms_of(400, 100, 50))),
      () => ace.post_call(first_quote(id, 0, terms_of(600, 20, 10))),
    )
    bea.send(Server.market.extend(id, 0, today_at("12:30")))
    bea.send(Server.market.cancel(id, 0))
    try_further_round(bea, bea, id)
    close_a_copy(bea, id)
    add_and_delete(bea)
    wait(4h)
  })
}

// Ace is cheaper than Bolt in one world and dearer in the other, and leaves a different gap. Bolt
// is signed for 30% in both.
test "after closing, an insurer learns their own share and nothing of another's quote" {
  set_time_limit(5m)
  two_worlds.run(play, worlds => {
    scene = opened()
    Scene { id, ace, bolt, cove, .. } = scene
    _ = worlds.secretly_either(
      owner: ace,
      outsiders: [bolt, cove, signed_in("admin")],
      () => ace.post_call(first_quote(id, 0, terms_of(400, 70, 50))),
      () => ace.post_call(first_quote(id, 0, terms_of(600, 20, 10))),
    )
    quote_and_withdraw(bolt, id)
    _ = bolt.send(first_quote(id, 0, terms_of(500, 30)))
    close_early(scene)
    expect layer_seen_by(bolt, id, 0).signed == 30
    try_further_round(bolt, scene.bea, id)
  })
}

fn cap_the_primary(broker: TestClient, id: Str, cap: Cap?) -> scenarios.Reply {
  shown = seen(broker, id).value
  typed = [CappedLayer { from: 0, to: 10_000_000, cap }]
  change = calls.Edit<List<CappedLayer>>.of(with_caps(shown.layers, shown.first_round()), typed)
  broker.post_call(Server.placements.set_layers(id, change))
}

// Bolt gets nothing either way, as the cap is too low in one world and the layer is full in both.
test "an insurer can't tell whether there's a cap, before or after closing" {
  set_time_limit(5m)
  is_closed = each(false, true)
  two_worlds.run(play, worlds => {
    scene = drafted()
    Scene { id, bea, ace, bolt, .. } = scene
    _ = worlds.secretly_either(
      owner: bea,
      outsiders: [ace, bolt],
      () => cap_the_primary(bea, id, 450),
      () => cap_the_primary(bea, id, none),
    )
    open_draft(bea, id)
    for insurer in [ace, bolt] {
      quote_and_withdraw(insurer, id)
      try_decisions(insurer, bea, id)
    }

    _ = ace.send(first_quote(id, 0, terms_of(400, 100)))
    _ = bolt.send(first_quote(id, 0, terms_of(500, 30)))
    if is_closed { close_early(scene) }
  })
}

test "an insurer can't tell who else has been invited" {
  set_time_limit(5m)
  two_worlds.run(play, worlds => {
    Scene { id, bea, bolt, .. } = opened()
    dune_id = invited("dune").id
    _ = worlds.secretly(
      owner: bea,
      outsiders: [bolt],
      () => bea.post_call(Server.market.invite(id, 0, [dune_id])),
    )
    quote_and_withdraw(bolt, id)
    try_decisions(bolt, bea, id)
  })
}

// Dune is on no other panel, so that anything which depends on one shows.
test "neither another broker nor an admin can tell whom a broker has chosen or invited" {
  set_time_limit(5m)
  is_open = each(false, true)
  two_worlds.run(play, worlds => {
    Scene { id, bea, .. } = if is_open { opened() } else { drafted() }
    (bob, dune_id) = (new_broker("bob"), invited("dune").id)
    _ = worlds.secretly(
      owner: bea,
      outsiders: [bob, signed_in("admin")],
      () => bea.post_call(adding(is_open, id, dune_id)),
    )
    try_decisions(bob, bea, id)
    _ = bob.post_call(Server.people.withdraw(dune_id))
    add_and_delete(bob)
  })
}

// An admin can, by trying to delete them.
test "another broker can't tell whether someone who hasn't accepted their account is on a panel" {
  set_time_limit(5m)
  two_worlds.run(play, worlds => {
    Scene { id, bea, .. } = opened()
    (bob, dune_id) = (new_broker("bob"), added(bea, "Dune", "dune"))
    _ = worlds.secretly(
      owner: bea,
      outsiders: [bob],
      () => bea.post_call(Server.market.invite(id, 0, [dune_id])),
    )
    try_decisions(bob, bea, id)
    _ = bob.post_call(Server.people.withdraw(dune_id))
    add_and_delete(bob)
  })
}

// Bolt's next round is the third in one world, and the second in the other.
test "an insurer can't tell that there was a round that they weren't invited to" {
  set_time_limit(5m)
  two_worlds.run(play, worlds => {
    (scene, _) = first_closed()
    Scene { id, bea, bolt, .. } = scene
    opening = further_round(scene, primary, ["ace"], clock: "10:00")
    _ = worlds.secretly(owner: bea, outsiders: [bolt], () => bea.post_call(opening))
    try_decisions(bolt, bea, id)
    _ = bolt.post_call(first_quote(id, 0, terms_of(500, 10), own_round: 1))
    wait(2h)

    bea.send(further_round(scene, excess, ["bolt"]))
    _ = bolt.send(first_quote(id, 1, terms_of(500, 10), own_round: 1))
    bolt.send(Server.quoting.withdraw(Seen.of(layer_seen_by(bolt, id, 1))))
  })
}

test "the broker never learns what was quoted in a canceled round, even once the next has closed" {
  set_time_limit(5m)
  two_worlds.run(play, worlds => {
    (scene, dune) = first_closed()
    Scene { id, bea, .. } = scene
    open_second(scene)
    _ = worlds.secretly_either(
      owner: dune,
      outsiders: [bea],
      () => dune.post_call(first_quote(id, 0, terms_of(400, 30, 20))),
      () => dune.post_call(first_quote(id, 0, terms_of(600, 20, 10))),
    )
    bea.send(Server.market.extend(id, 1, today_at("14:00")))
    bea.send(Server.market.cancel(id, 1))
    open_second(scene)
    close_early(scene)
    try_further_round(bea, bea, id)
    close_a_copy(bea, id)
    add_and_delete(bea)
  })
}
