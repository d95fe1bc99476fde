// A broker's placements.
import server/backend { Staff, Tx }
import ../share/placement { Risk }
import ./access
import ./state { Placement, State }

pub data Summary { key id: Text, risk: Risk }

export query list(broker: Staff, db: State) -> List<Summary> {
  access.own_placements(db, broker).map(((id, placement)) => Summary { id, risk: placement.risk })
}

// Returns the new placement's id.
export mutation add(broker: Staff, edit db: State, edit tx: Tx, risk: Risk) -> Text {
  id = tx.new_id()
  db.placements.insert(id, Placement { broker_id: broker.id, risk })
  id
}
