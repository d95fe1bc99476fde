// Who may see and do what. Queries and mutations get their rows from these functions, and don't
// test the user themselves.
import calls
import server/backend { User }
import ./roles { Role }
import ./state { Placement, State }

// ## Brokers

pub fn check_broker(user: User) {
  if user.role < Role.broker.rank() { fail calls.forbidden("Only a broker can do that.") }
}

// Another broker's placement is refused just as one that doesn't exist is.
pub fn own_placement(db: State, user: User, id: Str) -> Placement {
  claim if succeeds {
    result.broker_id == user.id and user.role >= Role.broker.rank()
  }

  check_broker(user)
  if db.placements.get(id) is some(placement) and placement.broker_id == user.id {
    return placement
  }

  fail no_such_placement()
}

pub fn own_draft(db: State, user: User, id: Str) -> Placement {
  placement = own_placement(db, user, id)
  if placement.stage is not :draft {
    fail calls.invalid("That can't be changed once a placement has been opened.")
  }

  placement
}

fn no_such_placement() -> calls.CallError { calls.not_found("You have no such placement.") }

// The broker's own placements with their ids, newest first.
pub fn own_placements(db: State, user: User) -> List<(Text, Placement)> {
  check_broker(user)
  db.placements.all_with_key(it => it.broker, user.id).to_list().reversed()
}
