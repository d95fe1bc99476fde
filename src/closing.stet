// Closing a round, which unseals its quotes and adds them to the tower.
import calls { Seen }
import server/backend { Tx, User }
import server/jobs
import server/private_rows { Private }
import ../share/quotes { Quote }
import ../share/tower { FilledLayer, Tower }
import ./access
import ./filling { fill }
import ./notices
import ./placements { Overview }
import ./state { database, Placement, State }
import ./validity { is_valid, quote_at }

export mutation close_now(user: User, edit db: State, edit tx: Tx, seen: Seen<Overview>) {
  claim if succeeds {
    db.placements.row(seen.value.id)?.latest.stage == :closed(old tx.now)
  }

  id = seen.value.id
  placement = access.own_placement(db, user, id)
  if placement.latest.stage is not :open(_) { fail calls.invalid("This placement isn't open.") }
  seen.check_unchanged(placements.overview_of(db, id, placement))
  close(edit db, id, placement, tx.now)
  notices.tell(edit tx, placement.latest.panel, id, placement.latest_number(), :closed)
}

// Runs until the server stops. A deadline that passed while it was down is caught up with.
pub fn close_at_deadlines() {
  jobs.when_due(database, db => db.placements.times(it => it.deadline), close_if_due)
}

fn close_if_due(edit db: State, edit tx: Tx, id: Str) {
  claim if succeeds
      and old db.placements.row(id)?.latest.stage is some(:open(deadline))
      and deadline <= old tx.now {
    db.placements.row(id)?.latest.stage == :closed(deadline)
  }

  placement = db.placements.get(id) else return
  if placement.latest.stage is :open(deadline) and deadline <= tx.now {
    close(edit db, id, placement, deadline)
    notices.tell(
      edit tx,
      placement.latest.panel + [placement.broker_id],
      id,
      placement.latest_number(),
      :closed,
    )
  }
}

// This is the only place where quotes are read for anyone but their insurers. It returns nothing,
// and they go straight into a row that the broker owns.
pub fn close(edit db: State, id: Str, placement: Placement, at: Moment) {
  claim if is_valid(old db)
      and old db.placements.row(id) == placement
      and placement.latest.stage is :open(_) {
    is_valid(db)
  }

  so_far = tower_so_far(db, id, placement)
  filled = List.filled_by(
    so_far.size,
    position => fill_layer(db, id, placement, position, so_far[position]),
  )
  db.towers.put(id, Private<Tower>(placement.broker_id, filled))
  db.placements.put(id, placement.with_stage(:closed(at)))
}

fn tower_so_far(db: State, id: Str, placement: Placement) -> Tower {
  row = db.towers.get(id)
    else return placement.layers.map(layer => FilledLayer { layer, lines: [] })
  row.read(private_rows.read_as(row.owner)) else panic("its owner can read it")
}

// A layer that the round leaves out has no quotes in it, so it stays as it was.
fn fill_layer(
  db: State,
  id: Str,
  placement: Placement,
  position: Int,
  so_far: FilledLayer,
) -> FilledLayer {
  number = placement.latest_number()
  quotes = standing_quotes(db, id, number, position, placement.latest.panel)
  fill(so_far, number, quotes, placement.latest.cap_on(position))
}

// They're in the order that their insurers were invited, which settles an exact tie.
fn standing_quotes(db: State, id: Str, number: Int, position: Int, panel: [Text]) -> List<Quote> {
  spec rows_agree = is_valid(db) and panel.all_distinct(it => it)
  claim if rows_agree { are_quotes_of(db, id, number, position, panel, result) }

  var quotes = List<Quote>()
  for insurer_id in panel {
    row = db.quotes.get((id, number, position, insurer_id)) else continue
    if row.read(private_rows.read_as(row.owner)) is some(quote) { quotes.push(quote) }
  }

  quotes
}

// Whether `quotes` has the quote of each of these insurers who has one on the layer, and no other.
spec fn are_quotes_of(
  db: State,
  id: Str,
  number: Int,
  position: Int,
  insurer_ids: [Text],
  quotes: [Quote],
) -> Bool {
  quotes.all_distinct(quote => quote.insurer_id)
    and (every quote in quotes { insurer_ids.has(quote.insurer_id) })
    and (every quote in quotes {
      quote_at(db.quotes, id, number, position, quote.insurer_id) == quote
    })
    and every insurer_id in insurer_ids {
      if db.quotes.row((id, number, position, insurer_id)) is not none {
        any quote in quotes { quote.insurer_id == insurer_id }
      }
    }
}
