// A broker's list of their placements.
import extra/data_table
import ../../src/placements { Summary }

pub view PlacementList(placements: List<Summary>) {
  live columns = [
    data_table.column("property", "Property"),
    data_table.column("layer_count", "Layers"),
    data_table.column("top", "Top of tower"),
  ]
  live table = data_table.table(placements, row => row.id, @columns)

  <data_table.DataTable table={@table} label="Placements">
    view cell(row, field) {
      match field {
        "property" => <a class="row-link" href="/placements/{row.id}">{row.property}</a>
        "top" => "{row.currency.short(row.top)}"
        else => "{@table.cell_text(row, field)}"
      }
    }
  </data_table.DataTable>
}
