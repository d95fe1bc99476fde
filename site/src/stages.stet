// Says how far along a placement is.
import locale
import extra/data_table { Column, FilterOption }
import widgets/relative_time { RelativeTime }
import ../../share/placement { Stage, Status }

table label_of(status: Status) -> Str {
  :draft    => "Draft"
  :open     => "Taking quotes"
  :closed   => "Closed"
  :canceled => "Canceled"
}

pub view StatusBadge(status: Status) {
  <span class="badge" class.primary={status is :open} class.success={status is :closed}>
    {label_of(status)}
  </span>
}

// A column for rows that have a `status`, with a filter that offers these choices.
pub fn status_column(choices: [Status]) -> Column {
  options = choices.map(status => FilterOption { value: status.name, label: label_of(status) })
  data_table.column("status", "Status", options: options)
}

// The time is in the reader's own zone.
pub view StageLine(stage: Stage) {
  <p class="row stage">
    <StatusBadge status={stage.status()}/>
    <span>
      match stage {
        :draft => "Only you can see this."
        :canceled(
          at
        ) => "The broker canceled this on {locale.date_time(at)}. Its quotes were never opened."
        :closed(at) => "The quotes were opened on {locale.date_time(at)}."
        :open(deadline) => {
          "Closes {locale.date_time(deadline)}, "
          <RelativeTime at={deadline}/>
        }
      }
    </span>
  </p>
}
