// A broker's list of their placements.
import extra/data_table
import ../../src/placements { Summary }

pub view PlacementList(placements: List<Summary>) {
  live columns = [data_table.column("property", "Property")]
  live table = data_table.table(placements, row => row.id, @columns)

  <data_table.DataTable table={@table} label="Placements">
    view cell(row, field) {
      match field {
        "property" => <a class="row-link" href="/placements/{row.id}">{row.property}</a>
        else => "{@table.cell_text(row, field)}"
      }
    }
  </data_table.DataTable>
}
