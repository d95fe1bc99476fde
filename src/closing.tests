import tasks
import server/scenarios { kill, start, start_build, wait }
import ../share/rounds { Lot, Round }
import ../share/sample_towers { millions }
import ./helpers/accounts { new_broker, signed_in }
import ./helpers/requests { first_quote, layer_seen_by, open_draft, seen }
import ./helpers/scenes { Scene, close_early, closed, opened, quoted, signed_lines }
import ./helpers/values { quote, risk_of, terms_of, today_at }
import ./main { play }
import ./market
import ./people
import ./placements
import ./quoting

with scenarios

const expected_lines: List<Text> = ["bolt 60%, ace 40%, cove 0%", "ace 70%, bolt 0%, cove 15%", ""]

test "closing fills each layer from its own quotes, and tells each insurer their share" {
  play(() => {
    scene = quoted()
    expect signed_lines(scene) == [] and layer_seen_by(scene.ace, scene.id, 0).signed is none
    close_early(scene)
    expect signed_lines(scene) == expected_lines
    own = scene.bolt.send(Server.quoting.get(scene.id)).rounds[0].layers
    expect own.map(layer => layer.signed) == [60, 0, none]
  })
}

test "a placement closes by itself at its deadline, even if the server was down then" {
  play(() => {
    scene = quoted()
    is_down = each(false, true)
    if is_down { kill() }
    wait(4h)
    if is_down { start([]) }
    wait(5s)
    expect signed_lines(scene) == expected_lines
    expect seen(scene.bea, scene.id).value.stage == :closed(today_at("12:00"))
  })
}

test "a new build starts on the rows of every stage, which it tests first" {
  play(() => {
    scene = closed()
    Scene { id, bea, ace, .. } = scene
    for is_canceled in [true, false] {
      copy_id = bea.send(Server.placements.copy_to_draft(id))
      open_draft(bea, copy_id)
      _ = ace.send(first_quote(copy_id, 0, terms_of(100, 50)))
      if is_canceled { bea.send(Server.market.cancel(copy_id, 0)) }
    }

    _ = bea.send(Server.placements.copy_to_draft(id))
    kill()
    start_build(1, [])
    expect signed_lines(scene) == expected_lines
    expect bea.send(Server.placements.list()).map(it => it.status)
      == [:draft, :open, :canceled, :closed]
  })
}

test "an extended placement waits for its new deadline" {
  play(() => {
    scene = quoted()
    scene.bea.send(Server.market.extend(scene.id, 0, today_at("15:00")))
    wait(4h)
    expect signed_lines(scene) == []
    wait(2h)
    expect signed_lines(scene) == expected_lines
  })
}

test "only its broker closes a placement or reads its tower, and it closes once" {
  play(() => {
    scene = quoted()
    closing = Server.closing.close_now(seen(scene.bea, scene.id))
    bob = new_broker("bob")
    expect scene.ace.send(closing) fails e and e.kind is :forbidden
    expect bob.send(closing) fails e and e.kind is :not_found
    close_early(scene)
    expect close_early(scene) fails e and e.message == "This placement isn't open."
    expect scene.ace.send(Server.placements.filled_tower(scene.id)) fails e and e.kind is :forbidden
    expect bob.send(Server.placements.filled_tower(scene.id)) fails e and e.kind is :not_found
    expect scene.ace.send(first_quote(scene.id, 2, terms_of(1, 1))) fails e
      and e.message == "Quoting has closed."
  })
}

test "the quotes of an insurer who is disabled or made a broker still stand" {
  play(() => {
    scene = quoted()
    (admin, invitees) = (signed_in("admin"), seen(scene.bea, scene.id).value.latest_invitees)
    admin.send(Server.people.set_disabled(invitees[0].id, true))
    admin.send(Server.people.set_role(invitees[1].id, :broker))
    close_early(scene)
    expect signed_lines(scene) == expected_lines
    expect layer_seen_by(scene.bolt, scene.id, 0).signed == 60
    expect scene.bolt.send(Server.placements.filled_tower(scene.id)) fails e
      and e.kind is :not_found
  })
}

test "a changed quote loses its place in a tie, but one that's saved unchanged doesn't" {
  play(() => {
    scene = opened()
    Scene { id, ace, bolt, .. } = scene
    (first, second) = (terms_of(100, 60), terms_of(100, 70))
    for insurer in [bolt, ace] {
      for position in 0..2 { _ = insurer.send(first_quote(id, position, first)) }
      wait(1m)
    }

    _ = bolt.send(Server.quoting.send(id, 0, 0, calls.Edit<quotes.Terms?>.of(first, first)))
    _ = bolt.send(Server.quoting.send(id, 0, 1, calls.Edit<quotes.Terms?>.of(first, second)))
    close_early(scene)
    expect signed_lines(scene) == ["bolt 60%, ace 40%", "ace 60%, bolt 40%", ""]
  })
}

test "two quotes that tie to the millisecond go in the order that their insurers were invited" {
  panel_ids = each<List<Text>>(["ace", "bolt"], ["bolt", "ace"])
  var db = State {}
  for insurer_id in panel_ids {
    db.quotes.put(("mill", 0, 0, insurer_id), Private(insurer_id, quote(insurer_id, 100, 60)))
  }

  latest = Round { lots: [Lot {}], panel_ids }
  mill = Placement { broker_id: "bea", risk: risk_of("Mill"), layers: [millions(0, 10)], latest }
  lines = fill_layer(db, "mill", mill, 0, tower_so_far(db, "mill", mill)[0]).lines
  expect lines.map(line => line.quote.insurer_id) == panel_ids and lines[0].signed == 60
}

test "a quote that races the deadline is in the tower just if it was accepted" {
  play(() => {
    scene = opened()
    insurers = [copy scene.ace, copy scene.bolt, copy scene.cove]
    wait(today_at("12:00") - Clock.now() - 1s)
    replies = tasks.map_index(3, i => {
      wait([0ms, 999ms, 1500ms][i])
      insurers[i].post_call(first_quote(scene.id, 0, terms_of(100, 30)))
    })

    wait(5s)
    expect replies[0].status() == 200 and replies[2].status() == 400
    for i, insurer in insurers {
      expect (layer_seen_by(insurer, scene.id, 0).signed == 30) == (replies[i].status() == 200)
    }
  })
}

test "when the broker closes as insurers quote, no accepted quote is left out" {
  play(() => {
    simulate(only: [], () => {
      scene = opened()
      insurers = [copy scene.ace, copy scene.bolt, copy scene.cove]
      closing = Server.closing.close_now(seen(scene.bea, scene.id))
      replies = tasks.map_index(4, i => {
        if i == 3 { return scene.bea.post_call(closing) }
        insurers[i].post_call(first_quote(scene.id, 0, terms_of(100, 30)))
      })

      // If a quote got in first, the broker's screen was out of date, and they press again.
      if replies[3].status() != 200 { close_early(scene) }
      for i, insurer in insurers {
        expect (layer_seen_by(insurer, scene.id, 0).signed == 30) == (replies[i].status() == 200)
      }
    })
  })
}

test "a crash or a failing disk at closing leaves one whole result" {
  play(() => {
    scene = quoted()
    closing = Server.closing.close_now(seen(scene.bea, scene.id))
    same_call = scene.bea.with_header("idempotency-key", "closing")
    _ = simulate(() => same_call.post_call(closing))
    same_call.send(closing)
    expect signed_lines(scene) == expected_lines
  })
}
