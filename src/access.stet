// Who may see and do what. Queries and mutations get their rows from these functions, and don't
// test the user themselves.
import server/backend { Staff }
import ./state { Placement, State }

// ## Brokers

// The broker's own placements with their ids, newest first.
pub fn own_placements(db: State, broker: Staff) -> List<(Text, Placement)> {
  db.placements.all_with_key(it => it.broker, broker.id).to_list().reversed()
}
