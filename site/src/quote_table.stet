// The quotes for one layer of a closed placement, cheapest first, with what became of each.
import fields
import extra/data_table
import ../../share/layers { layer_name }
import ../../share/money { Money }
import ../../share/rounds { Cap }
import ../../share/shares { Percent, percent }
import ../../share/tower { FilledLayer }
import ./result { InsurerName, Result }

data Row {
  insurer_id: Text,
  insurer: Text,
  outcome: Text,
  price: Money,
  rate: Percent,
  offered: Percent,
  minimum: Percent,
  signed: Percent,
  premium: Money,
}

Row is fields.Fields

fn row_at(result: Result, filled: FilledLayer, rank: Int, cap: Cap?) -> Row {
  line = filled.lines[rank]
  terms = line.quote.terms
  Row {
    insurer_id: line.quote.insurer_id,
    insurer: result.label_of(line.quote.insurer_id),
    outcome: filled.outcome_at(rank, cap),
    price: terms.price,
    rate: filled.layer.rate_on_line(terms.price),
    offered: terms.share,
    minimum: terms.minimum,
    signed: line.signed,
    premium: line.premium(),
  }
}

pub view LayerQuotes(result: Result, position: Int, filled: FilledLayer) {
  live name = layer_name(position)
  live cap = result.rounds[0].cap_on(position)

  <div class="stack quotes">
    <header class="row">
      <h3>"{@name} " <small class="muted">{filled.layer.label(result.currency)}</small></h3>
      if @cap is some(cap) { <span class="badge">"Cap {result.currency.full(cap)}"</span> }
      <p class="end">
        "{percent(filled.placed())} placed, for {result.currency.full(filled.premium())}"
      </p>
    </header>
    if filled.lines.is_empty() {
      <p class="muted">"Nobody quoted on this layer."</p>
    } else {
      <QuoteTable result={result} filled={filled} cap={@cap} label="Quotes for {@name}"/>
    }
  </div>
}

// The order is the one in which the layer was filled, so it can't be sorted. The widths keep one
// layer's columns under another's.
view QuoteTable(result: Result, filled: FilledLayer, cap: Cap?, label: Str) {
  live rows = List.filled_by(filled.lines.size, rank => row_at(result, filled, rank, cap))
  live columns = [
    data_table.column("insurer", "Insurer", sortable: false, cell_class: "wrap"),
    data_table.column("outcome", "Outcome", sortable: false, cell_class: "wrap"),
    data_table.column("price", "Price for 100%", sortable: false, width: 130),
    data_table.column("rate", "Rate on line", sortable: false, width: 110, cell_class: "wide-only"),
    data_table.column("offered", "Offered", sortable: false, width: 88),
    data_table.column("minimum", "Minimum", sortable: false, width: 88),
    data_table.column("signed", "Signed", sortable: false, width: 88),
    data_table.column("premium", "Premium", sortable: false, width: 140),
  ]
  live table = data_table.table(@rows, row => row.insurer_id, @columns, is_paged: false)

  <data_table.Table table={@table} label={label}>
    view cell(row, field) {
      match field {
        "insurer" => <InsurerName result={result} id={row.insurer_id}/>
        "outcome" => <span class="status" class.success={row.signed > 0}>{row.outcome}</span>
        "price" => "{result.currency.full(row.price)}"
        "rate" => "{row.rate}%"
        "offered" => "{percent(row.offered)}"
        "minimum" => "{percent(row.minimum)}"
        "signed" => <b>{percent(row.signed)}</b>
        else => "{result.currency.with_cents(row.premium)}"
      }
    }
  </data_table.Table>
}
