// What a broker or an insurer sends the server, as their page would.
import calls { Edit, Seen }
import server/scenarios { TestClient }
import ../../share/invitation { OwnLayer }
import ../../share/layers { Layer }
import ../../share/money { Currency }
import ../../share/overview { Overview }
import ../../share/placement { Risk }
import ../../share/quotes { Terms }
import ../../share/rounds { Cap, Lot, Round, with_caps }
import ../market
import ../placements
import ../quoting
import ./values { today_at }

// ## Brokers

// The placement as its broker sees it now, to pass to a decision.
pub fn seen(broker: TestClient, id: Str) -> Seen<Overview> {
  Seen.of(broker.send(Server.placements.get(id)))
}

pub fn set_currency(broker: TestClient, id: Str, currency: Currency) {
  risk = seen(broker, id).value.risk
  _ = broker.send(Server.placements.describe(id, Edit<Risk>.of(risk, Risk { ..risk, currency })))
}

// `caps` goes by the position in `layers`.
pub fn save_layers(broker: TestClient, id: Str, layers: List<Layer>, caps: [Cap?] = []) {
  shown = broker.send(Server.placements.get(id))
  typed = with_caps(layers, Round { lots: caps.map(cap => some(Lot { cap })) })
  change = Edit.of(with_caps(shown.layers, shown.first_round()), typed)
  _ = broker.send(Server.placements.set_layers(id, change))
}

// The call that puts an insurer on the first round's panel.
pub fn adding(is_open: Bool, id: Str, insurer_id: Str) -> calls.ExportCall<()> {
  if is_open { return Server.market.invite(id, 0, [insurer_id]) }
  Server.market.add_to_draft(id, [insurer_id])
}

pub fn open_draft(broker: TestClient, id: Str, until: Str = "12:00") {
  broker.send(Server.market.open(seen(broker, id), today_at(until)))
}

// ## Insurers

pub fn first_quote(
  id: Str,
  position: Int,
  terms: Terms,
  own_round: Int = 0,
) -> calls.ExportCall<Terms?> {
  Server.quoting.send(id, own_round, position, Edit<Terms?>.of(none, terms))
}

// It's from the last round that they were invited to.
pub fn layer_seen_by(insurer: TestClient, id: Str, position: Int) -> OwnLayer {
  rounds = insurer.send(Server.quoting.get(id)).rounds
  rounds.last()?.layers.first_where(own => own.position == position) else fail calls.not_found()
}
