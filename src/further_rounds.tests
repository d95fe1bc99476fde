// Further rounds, as the server runs them.
import calls
import tasks
import server/scenarios { TestClient, checkpoint, kill, set_peer, start_build, wait }
import ../share/cover { cover_of }
import ../share/money { Money }
import ../share/rounds { Lot }
import ../share/shares { Percent }
import ./closing
import ./helpers/accounts { Account, id_of, invited, mail_to, new_broker, signed_in }
import ./helpers/requests { first_quote, layer_seen_by, open_draft, seen }
import ./helpers/scenes {
  Scene, close_early, excess, first_closed, further_round, open_second, primary, quote_in_second,
  second_closed, signed_lines, third_quoted,
}
import ./helpers/values { terms_of, today_at }
import ./main { play }
import ./market
import ./people
import ./placements
import ./quoting

with scenarios

// The cover placed, its share of the tower, and the premium.
fn totals(scene: Scene) -> (Money, Percent, Money) {
  filled = scene.bea.send(Server.placements.filled_tower(scene.id)) else panic("it has closed")
  cover = cover_of(filled)
  (cover.placed, cover.share_placed(), filled.sum(layer => layer.premium()))
}

const first_lines: List<Text> = ["ace 45%, bolt 25%, cove 0%", "ace 80%, bolt 0%", "cove 100%"]

test "a quote above the cap is accepted, and leaves a gap" {
  play(() => {
    (scene, _) = first_closed()
    expect signed_lines(scene) == first_lines and totals(scene) == (43_000_000, 86, 895_000)
    expect layer_seen_by(scene.cove, scene.id, 0).signed == 0
  })
}

test "a further round needs a layer with a gap, a working insurer, a cap above 0 and a deadline" {
  play(() => {
    (scene, _) = first_closed()
    bea = scene.bea
    signed_in("admin").send(Server.people.set_disabled(id_of(bea, "bolt"), true))
    for (call, message) in [
      (further_round(scene, [Lot {}, none, Lot {}], ["ace"]), "The 2nd excess is already full."),
      (further_round(scene, [none, none, none], ["ace"]), "Choose a layer to offer."),
      (
        further_round(scene, [none, none, none, Lot {}], ["ace"]),
        "Those aren't this tower's layers.",
      ),
      (further_round(scene, primary, []), "Choose an insurer to invite."),
      (further_round(scene, primary, ["ace", "bolt"]), "Only an insurer can be invited."),
      (further_round(scene, primary, ["ace"], clock: "08:00"), "That time has already passed."),
    ] {
      expect bea.send(call) fails e and e.message == message
    }

    in_order = further_round(scene, primary, ["ace", "ace"])
    expect new_broker("bob").send(in_order) fails e and e.kind is :not_found
    request = bea.new_call(in_order)
    expect bea.post(request.path, request.body.replace("700,000", "0")).status() == 400

    bea.send(in_order)
    expect seen(bea, scene.id).value.latest_invitees.size == 1
    expect bea.send(further_round(scene, excess, ["cove"])) fails e
      and e.message == "A round is already open."
  })
}

fn all_sent_to(insurer: TestClient, id: Str) -> List<Text> {
  replies = [
    insurer.post_call(Server.quoting.list()),
    insurer.post_call(Server.quoting.get(id)),
    insurer.post_call(first_quote(id, 0, terms_of(1, 1))),
    insurer.post_call(first_quote(id, 0, terms_of(1, 1), own_round: 1)),
  ]
  expect replies.map(reply => reply.status()) == [200, 200, 400, 404]
  replies.map(reply => Text(reply.body))
}

test "a further round is for its own insurers, and nothing changes for anyone else" {
  play(() => {
    (scene, dune) = first_closed()
    Scene { id, bea, ace, bolt, cove } = scene
    wait(1m)
    (since, as_it_was) = (checkpoint(), all_sent_to(bolt, id))
    open_second(scene)
    expect ["ace", "bolt", "cove", "dune"].map(name => mail_to(name, since).size) == [1, 0, 1, 1]
    for insurer in [ace, cove, dune] {
      shown = layer_seen_by(insurer, id, 0)
      expect shown.open == 30 and shown.terms is none
    }

    expect all_sent_to(bolt, id) == as_it_was
    expect dune.send(first_quote(id, 0, terms_of(1, 30.01))) fails e
      and e.message == "Only 30% of this layer is open."
    for position in [1, 2] {
      expect dune.send(first_quote(id, position, terms_of(1, 10))) fails e
        and e.message == "You haven't been offered that layer."
    }

    quote_in_second(scene, dune)
    bea.send(Server.market.extend(id, 1, today_at("14:00")))
    expect seen(bea, id).value.latest_invitees.map(it => it.quoted) == [[0], [0], [0]]
    expect signed_lines(scene) == first_lines and all_sent_to(bolt, id) == as_it_was

    close_early(scene)
    expect signed_lines(scene)[0] == "ace 45%, bolt 25%, cove 0%, dune 15%, cove 0%, ace 15%"
    expect totals(scene) == (46_000_000, 92, 1_082_500) and all_sent_to(bolt, id) == as_it_was
    expect ["ace", "bolt", "cove", "dune"].map(name => mail_to(name, since).size) == [3, 0, 3, 3]
  })
}

test "a canceled round plays no part, and the next closes once the server is back" {
  play(() => {
    (scene, dune) = third_quoted()
    Scene { id, bea, bolt, .. } = scene
    bea.send(Server.market.cancel(id, 2))
    expect totals(scene) == (46_000_000, 92, 1_082_500) and seen(bea, id).value.stage is :closed(_)

    bea.send(further_round(scene, excess, ["bolt"]))
    _ = bolt.send(first_quote(id, 1, terms_of(480_000, 20), own_round: 2))
    expect dune.send(first_quote(id, 1, terms_of(1, 1), own_round: 1)) fails e
      and e.message == "This round has been canceled."
    kill()
    wait(5h)
    start_build(1, [])
    wait(5s)
    expect signed_lines(scene)[1] == "ace 80%, bolt 0%, bolt 20%"
    expect totals(scene) == (50_000_000, 100, 1_178_500)
    expect bea.send(further_round(scene, excess, ["bolt"], clock: "18:00")) fails e
      and e.message == "The 1st excess is already full."

    copied = seen(bea, bea.send(Server.placements.copy_to_draft(id))).value
    expect copied.stage is :draft and copied.layers == seen(bea, id).value.layers
    expect copied.rounds.map(round => round.lots) == [[Lot { cap: 600_000 }, Lot {}, Lot {}]]
    expect copied.latest_invitees.map(it => it.name) == ["ace", "bolt", "cove"]
  })
}

test "nothing that was meant for one round is taken for the next" {
  play(() => {
    (scene, dune) = first_closed()
    Scene { id, bea, .. } = scene
    stale = further_round(scene, excess, ["bolt"])
    open_second(scene)
    closing = Server.closing.close_now(seen(bea, id))
    bea.send(Server.market.cancel(id, 1))
    expect bea.send(stale) fails e and e.code == "changed_elsewhere"

    open_second(scene)
    expect bea.send(closing) fails e and e.code == "changed_elsewhere"
    expect dune.send(first_quote(id, 0, terms_of(1, 1))) fails e and e.kind is :invalid
    for call in [
      Server.market.cancel(id, 1),
      Server.market.extend(id, 1, today_at("18:00")),
      Server.market.invite(id, 1, [id_of(bea, "bolt")]),
    ] {
      expect bea.send(call) fails e and e.message == "That round is over."
    }
  })
}

test "no mail tells anyone of a round that they weren't invited to, even if it goes out late" {
  play(() => {
    (scene, _) = first_closed()
    wait(1m)
    set_peer("smtp", :down)
    open_second(scene)
    scene.bea.send(Server.market.cancel(scene.id, 1))
    scene.bea.send(further_round(scene, excess, ["bolt"], clock: "17:00"))
    wait(10s)
    since = checkpoint()
    set_peer("smtp", :ok)
    wait(30m)
    expect mail_to("bolt", since).map(text => text.contains("17:00")) == [true]
    for (name, over) in [("ace", "round"), ("dune", "request for quotes")] {
      expect mail_to(name, since).map(text => Text(text.lines()[0])).sorted() == [
        "bea has canceled this {over}. No quote will be opened.",
        "bea has invited you to send sealed quotes.",
      ]
    }
  })
}

test "a newcomer's canceled round is told in the same words as a canceled first round" {
  play(() => {
    (scene, _) = second_closed()
    Scene { bea, .. } = scene
    Account { id: elm_id, client: elm } = invited("elm")
    is_first = each(false, true)
    id = if is_first { bea.send(Server.placements.copy_to_draft(scene.id)) } else { scene.id }
    if is_first {
      bea.send(Server.market.add_to_draft(id, [elm_id]))
      open_draft(bea, id, until: "13:00")
    } else {
      bea.send(further_round(scene, excess, ["dune", "elm"]))
    }

    _ = elm.send(first_quote(id, 1, terms_of(100_000, 20)))
    withdrawal = Server.quoting.withdraw(calls.Seen.of(layer_seen_by(elm, id, 1)))
    wait(1m)
    since = checkpoint()
    bea.send(Server.market.cancel(id, if is_first { 0 } else { 2 }))
    expect mail_to("elm", since).map(text => Text(text.lines()[0]))
      == ["bea has canceled this request for quotes. No quote will be opened."]
    refusal = "This request for quotes has been canceled."
    expect elm.send(first_quote(id, 1, terms_of(90_000, 20))) fails e and e.message == refusal
    expect elm.send(withdrawal) fails e and e.message == refusal
  })
}

test "of two further rounds that are asked for at once, one opens" {
  play(() => {
    (scene, _) = first_closed()
    openings = [further_round(scene, primary, ["ace"]), further_round(scene, excess, ["bolt"])]
    replies = simulate(only: [], () => tasks.map_index(2, i => scene.bea.post_call(openings[i])))
    expect replies.count(reply => reply.status() == 200) == 1
    expect seen(scene.bea, scene.id).value.rounds.size == 2
  })
}
