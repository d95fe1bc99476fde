// Who may see and do what. Queries and mutations get their rows from these functions, and don't
// test the user themselves.
import calls
import server/backend { User }
import ./roles { Role }
import ./state { Placement, State }

// ## Brokers

pub fn check_broker(user: User) {
  if user.role < Role.broker.rank() { fail calls.forbidden("Only a broker can do that.") }
}

// The broker's own placements with their ids, newest first.
pub fn own_placements(db: State, user: User) -> List<(Text, Placement)> {
  check_broker(user)
  db.placements.all_with_key(it => it.broker, user.id).to_list().reversed()
}
