// How the saved rows agree with one another.
import server/private_rows { Private }
import server/store
import ../share/layers { positions_of }
import ../share/quotes { Quote }
import ../share/tower { Line }
import ./state { Placement, State }

type Quotes = store.Table<(Text, Int, Text), Private<Quote>>

// It's proved that every change keeps this true, and a build doesn't start on rows that break it.
// So other proofs may rest on it.
pub spec fn is_valid(db: State) -> Bool {
  placements_are_valid(db) and quotes_are_valid(db) and towers_are_valid(db)
}

pub proof fn new_state_is_valid() { claim is_valid(State {}) }

// An insurer who was on a panel twice would be signed twice.
spec fn placements_are_valid(db: State) -> Bool {
  every id: Text {
    if db.placements.row(id) is some(placement) {
      placement.panel.all_distinct(insurer_id => insurer_id)
        and (placement.stage is not :closed(_) or db.towers.row(id) is not none)
    }
  }
}

// Closing signs whoever is named inside a quote, so that has to be the insurer who sent it.
spec fn quotes_are_valid(db: State) -> Bool {
  every key: (Text, Int, Text) {
    if db.quotes.row(key) is some(row) {
      row.owner == key.2
        and contents(row)?.insurer_id == key.2
        and db.placements.row(key.0) is some(placement)
        and placement.stage is not :draft
        and placement.panel.has(key.2)
        and 0 <= key.1 < placement.layers.size
    }
  }
}

// So no tower has the quotes of a placement that's still open, or was canceled.
spec fn towers_are_valid(db: State) -> Bool {
  every id: Text {
    if db.towers.row(id) is some(row) {
      db.placements.row(id) is some(placement)
        and placement.stage is :closed(_)
        and row.owner == placement.broker_id
        and contents(row) is some(filled)
        and filled.size == placement.layers.size
        and every position in 0..filled.size {
          filled[position].layer == placement.layers[position]
            and has_just_its_quotes(db.quotes, id, position, filled[position].lines)
        }
    }
  }
}

// Whoever had a quote standing on this layer has one line, with that quote, and nobody else has
// any.
pub spec fn has_just_its_quotes(quotes: Quotes, id: Str, position: Int, lines: [Line]) -> Bool {
  opaque

  lines.all_distinct(line => line.quote.insurer_id)
    and (every line in lines {
      quote_at(quotes, id, position, line.quote.insurer_id) == line.quote
    })
    and every insurer_id: Text {
      if quotes.row((id, position, insurer_id)) is not none {
        any line in lines { line.quote.insurer_id == insurer_id }
      }
    }
}

pub spec fn quote_at(quotes: Quotes, id: Str, position: Int, insurer_id: Str) -> Quote? {
  contents(try quotes.row((id, position, insurer_id)))
}

pub spec fn contents<T: Copy>(row: Private<T>) -> T? { row.read(private_rows.read_as(row.owner)) }

// ## The same as code, for the rows that a build starts on

pub fn placements_fit(db: State) -> Bool {
  claim result == placements_are_valid(db)

  db.placements.all().to_list().all(((id, placement)) => {
    are_distinct(placement.panel) and (placement.stage is not :closed(_) or db.towers.has(id))
  })
}

pub fn quotes_fit(db: State) -> Bool {
  claim result == quotes_are_valid(db)

  db.quotes.all().to_list().all((((id, position, insurer_id), row)) => {
    placement = db.placements.get(id) else return false
    row.read(private_rows.read_as(insurer_id))?.insurer_id == insurer_id
      and placement.stage is not :draft
      and placement.panel.has(insurer_id)
      and 0 <= position < placement.layers.size
  })
}

pub fn towers_fit(db: State) -> Bool {
  claim if quotes_are_valid(db) { result == towers_are_valid(db) }

  db.towers.all().to_list().all(((id, row)) => {
    placement = db.placements.get(id) else return false
    filled = row.read(private_rows.read_as(placement.broker_id)) else return false
    placement.stage is :closed(_)
      and filled.size == placement.layers.size
      and positions_of(placement.layers).all(position => {
        filled[position].layer == placement.layers[position]
          and lines_fit(db, id, position, placement.panel, filled[position].lines)
      })
  })
}

fn lines_fit(db: State, id: Str, position: Int, panel: [Text], lines: [Line]) -> Bool {
  claim if (every insurer_id: Text {
    if db.quotes.row((id, position, insurer_id)) is not none { panel.has(insurer_id) }
  }) {
    result == has_just_its_quotes(db.quotes, id, position, lines)
  }

  insurer_ids = lines.map(line => line.quote.insurer_id)
  are_distinct(insurer_ids)
    and lines.all(line => {
      row = db.quotes.get((id, position, line.quote.insurer_id)) else return false
      row.read(private_rows.read_as(row.owner)) == line.quote
    })
    and panel.all(
      insurer_id => insurer_ids.has(insurer_id) or not db.quotes.has((id, position, insurer_id))
    )
}

fn are_distinct(ids: [Text]) -> Bool {
  claim result == ids.all_distinct(id => id)

  for at, id in ids {
    if ids[..at].has(id) { return false }
  }

  true
}
