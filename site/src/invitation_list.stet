// An insurer's list of the placements that they've been invited to.
import fields
import extra/data_table
import ../../share/invitation { Invitation, OwnLayer }
import ../../share/placement { Status }
import ./stages { StatusBadge, status_column }

data Row {
  id: Text,
  property: Text,
  broker: Text,
  status: Status,
  closing: Moment?,
  progress: Text,
}

Row is fields.Fields

fn row_of(invitation: Invitation) -> Row {
  Invitation { id, broker, risk, stage, rounds, .. } = invitation

  // Once it has closed, this counts each layer once, over all the rounds that closed.
  counted = if stage is :closed(_) {
    rounds.filter(it => it.stage is :closed(_))
  } else {
    [invitation.latest()]
  }

  layers = counted.flat_map(round => round.layers)
  quoted = count_layers(layers.filter(own => own.terms is not none))
  signed = count_layers(layers.filter(own => own.is_signed()))
  progress = if stage is :closed(_) { "Signed on {signed}" } else { "Quoted on {quoted}" }
  Row {
    id,
    property: risk.property,
    broker,
    status: stage.status(),
    closing: stage.closing(),
    progress: "{progress} of {count_layers(layers)}",
  }
}

fn count_layers(layers: [OwnLayer]) -> Int { Set.of(layers.map(own => own.position)).size }

pub view InvitationList(invitations: List<Invitation>) {
  live rows = invitations.map(row_of)
  live columns = [
    data_table.column("property", "Property", cell_class: "wrap"),
    data_table.column("broker", "Broker"),
    status_column(Status.all.filter(status => status is not :draft)),
    data_table.column("closing", "Closing"),
    data_table.column("progress", "Your layers", sortable: false),
  ]
  live table = data_table.table(@rows, row => row.id, @columns)

  <data_table.DataTable table={@table} label="Invitations">
    view cell(row, field) {
      match field {
        "property" => <a class="row-link" href="/invitations/{row.id}">{row.property}</a>
        "status" => <StatusBadge status={row.status}/>
        else => "{@table.cell_text(row, field)}"
      }
    }
  </data_table.DataTable>
}
