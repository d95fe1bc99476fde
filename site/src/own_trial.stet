// Lets an insurer try a loss, and shows what they would pay for it.
import fields
import extra/data_table
import ../../share/layers { layer_name }
import ../../share/money { Amount, Currency, Money }
import ../../share/own_loss { Holding, OwnLoss, own_loss }
import ../../share/shares { percent }
import ./loss_controls { LossControls }

// There's a holding for each of the tower's layers. `loss` is none while what's typed isn't an
// amount.
pub view OwnTrial(holdings: List<Holding>, currency: Currency, edit loss: Amount?) {
  <LossControls layers={holdings.map(held => held.layer)} currency={currency} loss={edit @loss}/>
  if @loss is some(amount) {
    <OwnPayments own={own_loss(holdings, amount)} currency={currency}/>
  } else {
    <p class="empty">"Enter a loss, such as 750k or 12,500,000, to see what you'd pay."</p>
  }
}

data Row { name: Text, detail: Text, payment: Money }

Row is fields.Fields

// A layer that they're signed on is listed even if the loss doesn't reach it.
fn rows_of(own: OwnLoss, currency: Currency) -> List<Row> {
  var rows = List<Row>()
  for position, part in own.parts {
    if part.share == 0 { continue }
    detail = "{percent(part.share)} of the {currency.short(part.amount)} that falls in it"
    rows.push(Row { name: layer_name(position), detail, payment: part.payment })
  }

  rows
}

view OwnPayments(own: OwnLoss, currency: Currency) {
  live rows = rows_of(own, currency)
  live columns = [
    data_table.column("name", "Layer", sortable: false, cell_class: "wrap"),
    data_table.column("payment", "You'd pay", sortable: false),
  ]
  live table = data_table.table(@rows, row => row.name, @columns, is_paged: false)

  <dl class="figures balance">
    <div><dt>"You'd pay in all"</dt><dd>{currency.full(own.total)}</dd></div>
  </dl>
  <data_table.Table table={@table} label="What you'd pay" cards={false} class="own-payments">
    view cell(row, field) {
      if field == "payment" {
        "{currency.with_cents(row.payment)}"
      } else {
        <div>{row.name}</div>
        <small class="muted">{row.detail}</small>
      }
    }
  </data_table.Table>
  if own.parts.any(part => part.is_rounded) {
    <small class="muted rounding">
      "These are rounded to the nearest cent, so the broker's figures may differ by a cent on each layer."
    </small>
  }
}
