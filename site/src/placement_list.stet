// A broker's list of their placements.
import extra/data_table
import ../../share/placement { Status }
import ../../share/shares { percent }
import ../../src/placements { Summary }
import ./stages { StatusBadge, status_column }

pub view PlacementList(placements: List<Summary>) {
  live columns = [
    data_table.column("property", "Property", cell_class: "wrap"),
    status_column(Status.all),
    data_table.column("closing", "Closing"),
    data_table.column("progress", "Progress", sortable: false, has_data: false),
    data_table.column("layer_count", "Layers"),
    data_table.column("top", "Top of tower"),
  ]
  live table = data_table.table(placements, row => row.id, @columns)

  <data_table.DataTable table={@table} label="Placements">
    view cell(row, field) {
      match field {
        "property" => <a class="row-link" href="/placements/{row.id}">{row.property}</a>
        "status" => <StatusBadge status={row.status}/>
        "progress" => <Progress summary={row}/>
        "top" => "{row.currency.short(row.top)}"
        else => "{@table.cell_text(row, field)}"
      }
    }
  </data_table.DataTable>
}

view Progress(summary: Summary) {
  if summary.placed is some(placed) {
    <span class="named">
      <span class="placed" aria-hidden="true"><i style.width="{F64(placed)}%"></i></span>
      "{percent(placed)} placed"
    </span>
  }
  if summary.status is :open {
    <div>"{summary.quoted} of {summary.invited} have quoted"</div>
  } else if summary.status is :draft {
    "{summary.invited.with_noun("insurer", "insurers")} chosen"
  }
}
