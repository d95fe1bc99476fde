// These start on a store that the last release before rounds saved, in a scene. Bea has a placement
// at each stage, named for it, with Ace and Bolt on its panel. Ace quoted $500,000 for 60% of each
// one's top layer. On the closed one, Bolt's 50% or nothing didn't fit.
import server/scenarios { kill, start, wait }
import ../share/overview { Overview }
import ../share/rounds { Lot }
import ./helpers/accounts { signed_in }
import ./helpers/requests { layer_seen_by, seen }
import ./helpers/scenes { Scene, close_early, signed_lines }
import ./helpers/values { terms_of }
import ./main { play_on }
import ./market
import ./placements

with scenarios

const journal_start: [u8] = embed "../test/before_rounds/state.0"
const journal: [u8] = embed "../test/before_rounds/state.1"

fn play_upgraded(scene: fn()) {
  play_on([("data/state.0", journal_start), ("data/state.1", journal)], scene)
}

// Nobody plays Cove, so the admin stands in.
fn saved(property: Str) -> Scene {
  // The store remembers the keys of the calls that made it, which a scene would otherwise use
  // again.
  bea = signed_in("bea").without_header("idempotency-key")
  summary = bea.send(Server.placements.list()).first_where(it => it.property == property)
  id = summary?.id else panic("it was saved")
  Scene { id, bea, ace: signed_in("ace"), bolt: signed_in("bolt"), cove: signed_in("admin") }
}

test "placements that were saved before rounds open with the same quotes and results" {
  play_upgraded(() => {
    if each(false, true) {
      kill()
      start([])
    }

    (open, canceled, closed) = (saved("Open"), saved("Canceled"), saved("Closed"))
    expect open.bea.send(Server.placements.list()).map(it => (it.status, it.invited, it.quoted))
      == [(:closed, 2, 2), (:canceled, 2, 1), (:open, 2, 1), (:draft, 2, 0)]
    for scene in [saved("Draft"), open, canceled, closed] {
      Overview { layers, rounds, .. } = seen(scene.bea, scene.id).value
      expect rounds.map(round => round.lots) == [layers.map(_ => some(Lot { cap: none }))]
    }

    for scene in [open, canceled] {
      expect layer_seen_by(scene.ace, scene.id, 0).terms is none
      expect layer_seen_by(scene.ace, scene.id, 1).terms == terms_of(500_000, 60)
    }

    expect signed_lines(closed) == ["ace 60%, bolt 0%"]
    expect layer_seen_by(closed.ace, closed.id, 0).signed == 60

    wait(3h)
    expect signed_lines(open) == ["", "ace 60%"] and signed_lines(canceled) == []
  })
}

test "of the placements from before rounds, only a closed one can have further rounds" {
  play_upgraded(() => {
    for property in ["Draft", "Open", "Canceled"] {
      expect reopen(saved(property), [Lot {}, Lot {}]) fails e and e.kind is :invalid
    }

    scene = saved("Closed")
    for _ in 0..2 {
      reopen(scene, [Lot {}])
      expect layer_seen_by(scene.bolt, scene.id, 0).open == 40
      close_early(scene)
      expect signed_lines(scene) == ["ace 60%, bolt 0%"]
    }
  })
}

fn reopen(scene: Scene, lots: List<Lot?>) {
  shown = seen(scene.bea, scene.id)
  insurer_ids = shown.value.latest_invitees.map(it => it.id)
  scene.bea.send(Server.market.open_round(shown, lots, insurer_ids, Clock.now() + 1h))
}
