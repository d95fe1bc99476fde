// Closing a round, which unseals its quotes and adds them to the tower.
import calls { Seen }
import server/backend { Tx, User }
import server/jobs
import server/private_rows { Private }
import ../share/overview { Overview }
import ../share/quotes { Quote }
import ../share/tower { FilledLayer, Line, Tower }
import ./access
import ./filling { fill, is_filled_by_rule }
import ./notices
import ./placements
import ./rules { only_gains_lines }
import ./saved_placement { Placement }
import ./state { database, State }
import ./validity {
  Quotes, contents, has_just_its_quotes, is_valid, keeps_to_cap, quote_at, saved_lines,
}

export mutation close_now(user: User, edit db: State, edit tx: Tx, seen: Seen<Overview>) {
  claim if succeeds {
    db.placements.row(seen.value.id)?.latest.stage == :closed(old tx.now)
  }

  id = seen.value.id
  placement = access.own_placement(db, user, id)
  if placement.latest.stage is not :open(_) { fail calls.invalid("This placement isn't open.") }
  seen.check_unchanged(placements.overview_of(db, id, placement))
  close(edit db, id, placement, tx.now)
  notices.tell(edit tx, placement.latest.panel_ids, id, placement.latest_number(), :closed)
}

// Runs until the server stops. A deadline that passed while it was down is caught up with.
pub fn close_at_deadlines() {
  jobs.when_due(database, db => db.placements.times(it => it.deadline), close_if_due)
}

fn close_if_due(edit db: State, edit tx: Tx, id: Str) {
  claim if succeeds
      and old db.placements.row(id)?.latest.stage is some(:open(deadline))
      and deadline <= old tx.now {
    db.placements.row(id)?.latest.stage == :closed(deadline)
  }

  placement = db.placements.get(id) else return
  if placement.latest.stage is :open(deadline) and deadline <= tx.now {
    close(edit db, id, placement, deadline)
    notices.tell(
      edit tx,
      placement.latest.panel_ids + [placement.broker_id],
      id,
      placement.latest_number(),
      :closed,
    )
  }
}

// This is the only place where quotes are read for anyone but their insurers. It returns nothing,
// and they go straight into a row that the broker owns.
pub fn close(edit db: State, id: Str, placement: Placement, at: Moment) {
  claim if is_valid(old db)
      and old db.placements.row(id) == placement
      and placement.latest.stage is :open(_) {
    is_valid(db)
  }

  claim db.towers.differs_only_at(old db.towers, id)
  claim db.placements.row(id) == placement.with_stage(:closed(at))
  claim db.towers.row(id) is some(row)
    and row.owner == placement.broker_id
    and if old db.towers.row(id) is some(was) { only_gains_lines(was, row) }
  claim db.towers.row(id) is some(row)
    and contents(row) is some(saved)
    and every position, one in saved {
      is_filled_by_rule(
        saved_lines(old db, id, position),
        one.lines,
        placement.latest.cap_on(position),
      )
    }

  so_far = tower_so_far(db, id, placement)
  filled = List.filled_by(
    so_far.size,
    position => fill_layer(db, id, placement, position, so_far[position]),
  )
  closed = placement.with_stage(:closed(at))
  prove every position in 0..filled.size { filled[position].layer == so_far[position].layer }
  prove every position in 0..filled.size {
    if is_valid(db) and db.placements.row(id) == placement and placement.latest.stage is :open(_) {
      has_just_its_quotes(db.quotes, id, closed, position, filled[position].lines)
        and every line in filled[position].lines { keeps_to_cap(line, closed, position) }
    }
  } by {
    closes_layer(
      db.quotes,
      id,
      placement,
      at,
      position,
      so_far[position].lines,
      filled[position].lines,
    )
  }

  db.towers.put(id, Private<Tower>(placement.broker_id, filled))
  db.placements.put(id, closed)
}

fn tower_so_far(db: State, id: Str, placement: Placement) -> Tower {
  claim every position, one in result { identical(one.lines, saved_lines(db, id, position)) }
  claim if db.towers.row(id) is some(row) {
    row.owner == placement.broker_id and contents(row) == result
  }

  claim if is_valid(db)
      and db.placements.row(id) == placement
      and placement.latest.stage is :open(_) {
    result.size == placement.layers.size and every position, one in result {
      one.layer == placement.layers[position]
        and has_just_its_quotes(db.quotes, id, placement, position, one.lines)
        and every line in one.lines { keeps_to_cap(line, placement, position) }
    }
  }

  row = db.towers.get(id)
    else return placement.layers.map(layer => FilledLayer { layer, lines: [] })
  row.read(private_rows.read_as(placement.broker_id)) else panic("its broker owns it")
}

// A layer that the round leaves out has no quotes in it, so it stays as it was.
fn fill_layer(
  db: State,
  id: Str,
  placement: Placement,
  position: Int,
  so_far: FilledLayer,
) -> FilledLayer {
  claim result.layer == so_far.layer
  claim is_filled_by_rule(so_far.lines, result.lines, placement.latest.cap_on(position))
  claim if is_valid(db) and db.placements.row(id) == placement {
    adds_latest_quotes(db.quotes, id, placement, position, so_far.lines, result.lines)
  }

  (number, cap) = (placement.latest_number(), placement.latest.cap_on(position))
  quotes = standing_quotes(db, id, number, position, placement.latest.panel_ids)
  filled = fill(so_far, number, quotes, cap)
  spec added = filled.lines[so_far.lines.size..]
  proof permutation_distinct(added.map(line => line.quote), quotes, quote => quote.insurer_id)
  prove every line in added { quotes.has(line.quote) }
  prove every quote in quotes {
    any line in added { line.quote == quote }
  }

  filled
}

// Whether `lines` is `earlier`, and then one for each quote in the latest round, under its cap.
spec fn adds_latest_quotes(
  quotes: Quotes,
  id: Str,
  placement: Placement,
  position: Int,
  earlier: [Line],
  lines: [Line],
) -> Bool {
  if earlier.size > lines.size or not identical(lines[..earlier.size], earlier) { return false }
  (number, added) = (placement.latest_number(), lines[earlier.size..])
  added.all_distinct(line => line.quote.insurer_id)
    and (every line in added {
      line.round_number == number
        and quote_at(quotes, id, number, position, line.quote.insurer_id) == line.quote
        and keeps_to_cap(line, placement, position)
    })
    and every insurer_id: Text {
      if quotes.row((id, number, position, insurer_id)) is not none {
        any line in added { line.quote.insurer_id == insurer_id }
      }
    }
}

proof fn closes_layer(
  quotes: Quotes,
  id: Str,
  placement: Placement,
  at: Moment,
  position: Int,
  earlier: [Line],
  lines: [Line],
) {
  require placement.latest.stage is :open(_)
  require has_just_its_quotes(quotes, id, placement, position, earlier)
  require every line in earlier { keeps_to_cap(line, placement, position) }
  require adds_latest_quotes(quotes, id, placement, position, earlier, lines)
  claim has_just_its_quotes(quotes, id, placement.with_stage(:closed(at)), position, lines)
  claim every line in lines {
    keeps_to_cap(line, placement.with_stage(:closed(at)), position)
  }

  prove every line in earlier { line.round_number != placement.latest_number() }
  prove identical(lines, earlier + lines[earlier.size..])
}

// They're in the order that their insurers were invited, which settles an exact tie.
fn standing_quotes(
  db: State,
  id: Str,
  number: Int,
  position: Int,
  panel_ids: [Text],
) -> List<Quote> {
  spec rows_agree = is_valid(db) and panel_ids.all_distinct(it => it)
  claim if rows_agree { are_quotes_of(db, id, number, position, panel_ids, result) }

  var quotes = List<Quote>()
  for insurer_id in panel_ids {
    row = db.quotes.get((id, number, position, insurer_id)) else continue
    if row.read(private_rows.read_as(row.owner)) is some(quote) { quotes.push(quote) }
  }

  quotes
}

// Whether `quotes` has the quote of each of these insurers who has one on the layer, and no other.
spec fn are_quotes_of(
  db: State,
  id: Str,
  number: Int,
  position: Int,
  insurer_ids: [Text],
  quotes: [Quote],
) -> Bool {
  quotes.all_distinct(quote => quote.insurer_id)
    and (every quote in quotes { insurer_ids.has(quote.insurer_id) })
    and (every quote in quotes {
      quote_at(db.quotes, id, number, position, quote.insurer_id) == quote
    })
    and every insurer_id in insurer_ids {
      if db.quotes.row((id, number, position, insurer_id)) is not none {
        any quote in quotes { quote.insurer_id == insurer_id }
      }
    }
}
