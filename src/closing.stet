// Closing a placement, which unseals its quotes and fills its tower.
import calls { Seen }
import server/backend { Tx, User }
import server/jobs
import server/private_rows { Private }
import ../share/quotes { Quote }
import ../share/tower { Tower }
import ./access
import ./filling { fill }
import ./notices
import ./placements { Overview }
import ./state { database, Placement, State }

export mutation close_now(user: User, edit db: State, edit tx: Tx, seen: Seen<Overview>) {
  id = seen.value.id
  placement = access.own_placement(db, user, id)
  if placement.stage is not :open(_) { fail calls.invalid("This placement isn't open.") }
  seen.check_unchanged(placements.overview_of(db, id, placement))
  close(edit db, id, placement, tx.now)
  notices.tell(edit tx, placement.panel, id, :closed)
}

// Runs until the server stops. A deadline that passed while it was down is caught up with.
pub fn close_at_deadlines() {
  jobs.when_due(database, db => db.placements.times(it => it.deadline), close_if_due)
}

fn close_if_due(edit db: State, edit tx: Tx, id: Str) {
  placement = db.placements.get(id) else return
  if placement.stage is :open(deadline) and deadline <= tx.now {
    close(edit db, id, placement, deadline)
    notices.tell(edit tx, placement.panel + [placement.broker_id], id, :closed)
  }
}

// This is the only place where quotes are read for anyone but their insurers. It returns nothing,
// and they go straight into a row that the broker owns.
pub fn close(edit db: State, id: Str, placement: Placement, at: Moment) {
  filled = List.filled_by(placement.layers.size, position => {
    sealed = placement.panel.filter_map(insurer_id => db.quotes.get((id, position, insurer_id)))
    quotes: List<Quote> = sealed.filter_map(row => row.read(private_rows.read_as(row.owner)))
    fill(placement.layers[position], quotes)
  })

  db.towers.insert(id, Private<Tower>(placement.broker_id, filled))
  db.placements.put(id, Placement { ..placement, stage: :closed(at) })
}
