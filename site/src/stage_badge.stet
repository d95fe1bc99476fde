// Says how far along a placement is.
import locale
import widgets/relative_time { RelativeTime }
import ../../share/placement { Stage }

table tone_of(stage: Stage) -> Literal {
  :draft   => "muted"
  :open(_) => "primary"
}

pub view StageBadge(stage: Stage) {
  <span class="badge {tone_of(stage)}">{stage.label()}</span>
}

// The time is in the reader's own zone.
pub view StageLine(stage: Stage) {
  <p class="row stage">
    <StageBadge stage={stage}/>
    <span>
      match stage {
        :draft => "Only you can see this."
        :open(deadline) => {
          "Closes {locale.date_time(deadline)}, "
          <RelativeTime at={deadline}/>
        }
      }
    </span>
  </p>
}
