// A broker's placements.
import server/backend { Tx, User }
import ../share/placement { Risk }
import ./access
import ./state { Placement, State }

pub data Summary { key id: Text, risk: Risk }

export query list(user: User, db: State) -> List<Summary> {
  access.own_placements(db, user).map(((id, placement)) => Summary { id, risk: placement.risk })
}

// Returns the new placement's id.
export mutation add(user: User, edit db: State, edit tx: Tx, risk: Risk) -> Text {
  access.check_broker(user)
  id = tx.new_id()
  db.placements.insert(id, Placement { broker_id: user.id, risk })
  id
}
