// Where a filled tower has gaps, and what each of its insurers has taken on.
import fields
import icons { Icon }
import extra/data_table
import ../../share/cover { Gap }
import ../../share/layers { layer_name }
import ../../share/loss { most_for_insurer }
import ../../share/money { Currency, Money }
import ../../share/shares { percent }
import ./result { InsurerName, Result }

pub view GapList(gaps: List<Gap>, currency: Currency) {
  if gaps.is_empty() {
    <p class="alert success">
      <Icon name={icons.shield_check}/>
      "There are no gaps. Every layer is filled to 100%."
    </p>
  } else {
    <h3>"Gaps that the client would bear"</h3>
    <ul class="list gaps">
      for gap in gaps.reversed() key gap.from.units {
        band = "from {currency.short(gap.from)} to {currency.short(gap.to)}"
        <li>
          <div>
            <b>
              if gap.position is some(position) { {layer_name(position)} } else { "Between layers" }
            </b>
            <small>"{percent(gap.share)} of the band {band}"</small>
          </div>
          <b class="number danger">{currency.full(gap.amount)}</b>
        </li>
      }
    </ul>
  }
}

data Row { id: Text, name: Text, most: Money, premium: Money }

Row is fields.Fields

pub view SignedInsurers(result: Result) {
  live rows = result.signed_insurers().map(insurer => Row {
    id: insurer.id,
    name: insurer.label,
    most: most_for_insurer(result.filled, insurer.id),
    premium: result.premium_of(insurer.id),
  })

  live columns = [
    data_table.column("name", "Insurer", cell_class: "wrap"),
    data_table.column("most", "Could pay up to"),
    data_table.column("premium", "Premium"),
  ]
  live table =
    data_table.table(@rows, row => row.id, @columns, default_sort: "-most", is_paged: false)

  <data_table.Table
    table={@table}
    label="Signed insurers"
    empty="Nobody was signed."
    class="insurers"
  >
    view cell(row, field) {
      match field {
        "name" => <InsurerName result={result} id={row.id}/>
        "most" => "{result.currency.full(row.most)}"
        else => "{result.currency.full(row.premium)}"
      }
    }
  </data_table.Table>
}
