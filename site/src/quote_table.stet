// A round's quotes for each layer, cheapest first, with what became of each.
import fields
import locale
import extra/data_table
import ../../share/layers { layer_name }
import ../../share/money { Money }
import ../../share/rounds { Cap, shown_number }
import ../../share/shares { Percent, percent }
import ../../share/tower { FilledLayer, layers_of, total_signed }
import ./caps { CapList }
import ./result { InsurerName, Result }

data Row {
  insurer_id: Text,
  insurer: Text,
  outcome: Text,
  price: Money,
  rate: Percent,
  offered: Percent,
  minimum: Percent,
  signed: Percent,
  premium: Money,
}

Row is fields.Fields

fn row_at(result: Result, filled: FilledLayer, rank: Int, cap: Cap?) -> Row {
  line = filled.lines[rank]
  terms = line.quote.terms
  Row {
    insurer_id: line.quote.insurer_id,
    insurer: result.label_of(line.quote.insurer_id),
    outcome: filled.outcome_at(rank, cap),
    price: terms.price,
    rate: filled.layer.rate_on_line(terms.price),
    offered: terms.share,
    minimum: terms.minimum,
    signed: line.signed,
    premium: line.premium(),
  }
}

pub view RoundQuotes(result: Result, number: Int) {
  live round = result.rounds[number]

  <div class="round">
    <h3>"Round {shown_number(number)}"</h3>
    if @round.stage is :canceled(at) {
      <p class="muted">
        "You canceled this round on {locale.date_time(at)}. Its quotes were never opened."
      </p>
      <CapList layers={layers_of(result.filled)} round={@round} currency={result.currency}/>
    } else {
      for position, filled in result.filled key position {
        if @round.offers(position) {
          <LayerQuotes result={result} number={number} position={position} filled={filled}/>
        }
      }
    }
  </div>
}

view LayerQuotes(result: Result, number: Int, position: Int, filled: FilledLayer) {
  live name = layer_name(position)
  live cap = result.rounds[number].cap_on(position)
  live lines = filled.lines.filter(line => line.round_number == number)
  live open = 100 - total_signed(filled.lines.filter(line => line.round_number < number))
  live of_open = if number > 0 { " of the {percent(@open)} that was open" } else { "" }
  live rows = List
    .filled_by(filled.lines.size, rank => rank)
    .filter(rank => filled.lines[rank].round_number == number)
    .map(rank => row_at(result, filled, rank, @cap))

  <div class="stack quotes">
    <header class="row">
      <h4>"{@name} " <small class="muted">{filled.layer.label(result.currency)}</small></h4>
      if @cap is some(cap) { <span class="badge">"Cap {result.currency.full(cap)}"</span> }
      <p class="end">
        "{percent(total_signed(@lines))} placed{@of_open}, for {result.currency.full(@lines.sum(line => line.premium()))}"
      </p>
    </header>
    if @rows.is_empty() {
      <p class="muted">"Nobody quoted on this layer."</p>
    } else {
      <QuoteTable
        result={result}
        rows={@rows}
        label="Quotes for {@name} in round {shown_number(number)}"
      />
    }
  </div>
}

// The order is the one in which the layer was filled, so it can't be sorted. The widths keep one
// layer's columns under another's, unless an amount needs more.
view QuoteTable(result: Result, rows: List<Row>, label: Str) {
  live columns = [
    data_table.column("insurer", "Insurer", sortable: false, cell_class: "wrap"),
    data_table.column("outcome", "Outcome", sortable: false, cell_class: "wrap"),
    data_table.column("price", "Price for 100%", sortable: false, width: 130),
    data_table.column("rate", "Rate on line", sortable: false, width: 110, cell_class: "wide-only"),
    data_table.column("offered", "Offered", sortable: false, width: 88),
    data_table.column("minimum", "Minimum", sortable: false, width: 88),
    data_table.column("signed", "Signed", sortable: false, width: 88),
    data_table.column("premium", "Premium", sortable: false, width: 140),
  ]
  live table = data_table.table(rows, row => row.insurer_id, @columns, is_paged: false)

  // A column's `width` is in pixels, so the style sheet is handed the one that's a percentage.
  <data_table.Table table={@table} label={label} style.--outcome-width="22%">
    view cell(row, field) {
      match field {
        "insurer" => <InsurerName result={result} id={row.insurer_id}/>
        "outcome" => <span class="status" class.success={row.signed > 0}>{row.outcome}</span>
        "price" => "{result.currency.full(row.price)}"
        "rate" => "{row.rate}%"
        "offered" => "{percent(row.offered)}"
        "minimum" => "{percent(row.minimum)}"
        "signed" => <b>{percent(row.signed)}</b>
        else => "{result.currency.with_cents(row.premium)}"
      }
    }
  </data_table.Table>
}
