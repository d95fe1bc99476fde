// How the saved rows agree with one another.
import server/private_rows { Private }
import server/store
import ../share/layers { positions_of }
import ../share/quotes { Quote }
import ../share/rounds { Round, is_above_cap }
import ../share/tower { Line }
import ./saved_placement { Placement }
import ./state { QuoteKey, State }

pub type Quotes = store.Table<QuoteKey, Private<Quote>>

// It's proved that every change keeps this true, and a build doesn't start on rows that break it.
// So other proofs may rest on it.
pub spec fn is_valid(db: State) -> Bool {
  placements_are_valid(db) and quotes_are_valid(db) and towers_are_valid(db)
}

pub proof fn new_state_is_valid() { claim is_valid(State {}) }

spec fn placements_are_valid(db: State) -> Bool {
  every id: Text {
    if db.placements.row(id) is some(placement) {
      has_valid_rounds(placement) and (not placement.has_closed() or db.towers.row(id) is not none)
    }
  }
}

// Only the latest round can be open, and there's only a further one once the first has closed. An
// insurer who was on a panel twice would be signed twice.
spec fn has_valid_rounds(placement: Placement) -> Bool {
  (every round in placement.earlier {
    round.stage is :closed(_) | :canceled(_) and is_valid_round(round, placement.layers.size)
  })
    and is_valid_round(placement.latest, placement.layers.size)
    and if placement.earlier.size > 0 {
      placement.has_closed() and placement.latest.stage is not :draft
    }
}

spec fn is_valid_round(round: Round, layer_count: Int) -> Bool {
  round.lots.size == layer_count and round.panel_ids.all_distinct(insurer_id => insurer_id)
}

// Closing signs whoever is named inside a quote, so that has to be the insurer who sent it.
spec fn quotes_are_valid(db: State) -> Bool {
  every key: QuoteKey {
    if db.quotes.row(key) is some(row) {
      row.owner == key.3
        and contents(row)?.insurer_id == key.3
        and db.placements.row(key.0) is some(placement)
        and placement.round(key.1) is some(round)
        and round.has_invited(key.3)
        and round.offers(key.2)
    }
  }
}

spec fn towers_are_valid(db: State) -> Bool {
  every id: Text {
    if db.towers.row(id) is some(row) {
      db.placements.row(id) is some(placement)
        and placement.has_closed()
        and row.owner == placement.broker_id
        and contents(row) is some(filled)
        and filled.size == placement.layers.size
        and every position in 0..filled.size {
          filled[position].layer == placement.layers[position]
            and has_just_its_quotes(db.quotes, id, placement, position, filled[position].lines)
            and every line in filled[position].lines { keeps_to_cap(line, placement, position) }
        }
    }
  }
}

// Each quote that stood on this layer when its round closed has one line, and there's no other. So
// no tower has a quote from a round that's still open, or was canceled.
pub spec fn has_just_its_quotes(
  quotes: Quotes,
  id: Str,
  placement: Placement,
  position: Int,
  lines: [Line],
) -> Bool {
  lines.all_distinct(line => (line.round_number, line.quote.insurer_id))
    and (every line in lines {
      is_closed(placement, line.round_number)
        and quote_at(quotes, id, line.round_number, position, line.quote.insurer_id) == line.quote
    })
    and every number: Int {
      every insurer_id: Text {
        if is_closed(placement, number)
            and quotes.row((id, number, position, insurer_id)) is not none {
          any line in lines {
            line.round_number == number and line.quote.insurer_id == insurer_id
          }
        }
      }
    }
}

pub fn keeps_to_cap(line: Line, placement: Placement, position: Int) -> Bool {
  round = placement.round(line.round_number) else return false
  line.signed == 0 or not is_above_cap(line.quote.terms.price, round.cap_on(position))
}

fn is_closed(placement: Placement, number: Int) -> Bool {
  placement.round(number)?.stage is some(:closed(_))
}

pub spec fn quote_at(
  quotes: Quotes,
  id: Str,
  number: Int,
  position: Int,
  insurer_id: Str,
) -> Quote? {
  contents(try quotes.row((id, number, position, insurer_id)))
}

// A layer has no lines until its first round closes.
pub spec fn saved_lines(db: State, id: Str, position: Int) -> [Line] {
  row = db.towers.row(id) else return []
  filled = contents(row) else return []
  if 0 <= position < filled.size { filled[position].lines } else { [] }
}

pub spec fn contents<T: Copy>(row: Private<T>) -> T? { row.read(private_rows.read_as(row.owner)) }

// ## The same as code, for the rows that a build starts on

pub fn placements_fit(db: State) -> Bool {
  claim result == placements_are_valid(db)

  db.placements.all().to_list().all(((id, placement)) => {
    rounds_fit(placement) and (not placement.has_closed() or db.towers.has(id))
  })
}

fn rounds_fit(placement: Placement) -> Bool {
  claim result == has_valid_rounds(placement)

  Placement { layers, earlier, latest, .. } = placement
  earlier.all(round => round.stage is :closed(_) | :canceled(_) and round_fits(round, layers.size))
    and round_fits(latest, layers.size)
    and (earlier.is_empty() or (placement.has_closed() and latest.stage is not :draft))
}

fn round_fits(round: Round, layer_count: Int) -> Bool {
  claim result == is_valid_round(round, layer_count)

  round.lots.size == layer_count and are_distinct(round.panel_ids)
}

pub fn quotes_fit(db: State) -> Bool {
  claim result == quotes_are_valid(db)

  db.quotes.all().to_list().all((((id, number, position, insurer_id), row)) => {
    placement = db.placements.get(id) else return false
    round = placement.round(number) else return false
    row.read(private_rows.read_as(insurer_id))?.insurer_id == insurer_id
      and round.has_invited(insurer_id)
      and round.offers(position)
  })
}

pub fn towers_fit(db: State) -> Bool {
  claim if quotes_are_valid(db) { result == towers_are_valid(db) }

  db.towers.all().to_list().all(((id, row)) => {
    placement = db.placements.get(id) else return false
    filled = row.read(private_rows.read_as(placement.broker_id)) else return false
    placement.has_closed()
      and filled.size == placement.layers.size
      and positions_of(placement.layers).all(position => {
        filled[position].layer == placement.layers[position]
          and lines_fit(db, id, placement, position, filled[position].lines)
          and filled[position].lines.all(line => keeps_to_cap(line, placement, position))
      })
  })
}

fn lines_fit(db: State, id: Str, placement: Placement, position: Int, lines: [Line]) -> Bool {
  claim if quotes_are_valid(db) and db.placements.row(id) == placement {
    result == has_just_its_quotes(db.quotes, id, placement, position, lines)
  }

  senders = lines.map(line => (line.round_number, line.quote.insurer_id))
  are_distinct(senders)
    and lines.all(line => {
      row = db.quotes.get((id, line.round_number, position, line.quote.insurer_id))
        else return false
      is_closed(placement, line.round_number)
        and row.read(private_rows.read_as(row.owner)) == line.quote
    })
    and placement.numbers().all(number => {
      round = placement.round(number) else return false
      round.stage is not :closed(_) or round.panel_ids.all(insurer_id => {
        not db.quotes.has((id, number, position, insurer_id)) or senders.has((number, insurer_id))
      })
    })
}

fn are_distinct<T: Equal + Copy>(items: [T]) -> Bool {
  claim result == items.all_distinct(item => item)

  for at, item in items {
    if items[..at].has(item) { return false }
  }

  true
}
