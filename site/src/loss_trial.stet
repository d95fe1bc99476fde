// Lets the broker try a loss, and shows who would pay for it.
import fields
import extra/data_table
import ../../share/layers { layer_name }
import ../../share/loss { Settlement, settle }
import ../../share/money { Amount, Currency, Money }
import ../../share/tower { layers_of }
import ./loss_controls { LossControls }
import ./result { InsurerName, Result }

// `loss` is none while what's typed isn't an amount.
pub view LossTrial(result: Result, edit loss: Amount?) {
  <LossControls layers={layers_of(result.filled)} currency={result.currency} loss={edit @loss}/>
  if @loss is some(amount) {
    <WhoPays result={result} settled={settle(result.filled, amount)}/>
  } else {
    <p class="empty">"Enter a loss, such as 750k or 12,500,000, to see who would pay."</p>
  }
}

// `insurer_id` is none for a part that nobody insures.
data Payer { insurer_id: Text?, name: Text, detail: Text, amount: Money }

Payer is fields.Fields

// Insurers come first, with the largest payment at the top. Whoever pays nothing is left out.
fn payers_of(result: Result, settled: Settlement) -> List<Payer> {
  insurers = settled.by_insurer.map((id, amount) => Payer {
    insurer_id: id,
    name: result.label_of(id),
    detail: layers_paid(settled, id, result.currency),
    amount,
  })

  uninsured = [
    ("Deductible", "Below the first layer", settled.deductible),
    ("Gaps in layers", "Shares that nobody signed for", settled.in_gaps),
    ("Between layers", "Bands that have no layer", settled.between_layers),
    ("Above the tower", "Over the top of the last layer", settled.above_tower),
  ].map(((name, detail, amount)) => Payer { insurer_id: none, name, detail, amount })

  (insurers.sorted_by(payer => -payer.amount) + uninsured).filter(payer => payer.amount > 0)
}

// As in "Primary $3.6m, 1st excess $700k".
fn layers_paid(settled: Settlement, insurer_id: Str, currency: Currency) -> Text {
  var parts = List<Text>()
  for position, part in settled.layers {
    for payment in part.payments {
      if payment.insurer_id == insurer_id and payment.amount > 0 {
        parts.push("{layer_name(position)} {currency.short(payment.amount)}")
      }
    }
  }

  parts.join(", ")
}

view WhoPays(result: Result, settled: Settlement) {
  live currency = result.currency
  live payers = payers_of(result, settled)
  live columns = [
    data_table.column("name", "Who pays", sortable: false, cell_class: "wrap"),
    data_table.column("amount", "Amount", sortable: false),
  ]
  live table =
    data_table.table(@payers, payer => payer.insurer_id else payer.name, @columns, is_paged: false)

  <dl class="figures balance">
    <div><dt>"Insurers pay"</dt><dd>{@currency.full(settled.paid())}</dd></div>
    <div><dt>"Uninsured"</dt><dd>{@currency.full(settled.uninsured())}</dd></div>
    <div><dt>"Whole loss"</dt><dd>{@currency.full(settled.paid() + settled.uninsured())}</dd></div>
  </dl>
  <data_table.Table
    table={@table}
    label="Who pays"
    empty="Nobody pays anything."
    cards={false}
    class="payers"
  >
    view cell(payer, field) {
      if field == "amount" {
        "{@currency.with_cents(payer.amount)}"
      } else {
        if payer.insurer_id is some(id) {
          <InsurerName result={result} id={id}/>
        } else {
          <span class="named"><i class="swatch uninsured"></i>{payer.name}</span>
        }
        <small class="muted">{payer.detail}</small>
      }
    }
  </data_table.Table>
}
