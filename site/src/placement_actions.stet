// The buttons beside a placement's name, which depend on its stage.
import calls
import icons { Icon }
import router
import widgets/dialog
import widgets/toasts
import ../../share/overview { Overview }
import ../../share/tower { Tower }
import ../../src/market
import ../../src/placements
import ./risk_forms { EditRiskDialog }
import ./round_form { RoundDialog }

// `filled` is none until the first round has closed.
pub view PlacementActions(placement: Overview, filled: Tower?) {
  <div class="row actions">
    match placement.stage {
      :draft => <DraftActions placement={placement}/>
      :open(_) => {
        if filled is not none { <CopyButton id={placement.id}/> }
        <CancelButton
          id={placement.id}
          round_number={placement.latest_number()}
          key={placement.latest_number()}
        />
      }
      :closed(_) | :canceled(_) => {
        <CopyButton id={placement.id}/>
        if filled is some(tower) and tower.any(layer => layer.gap() > 0) {
          <RoundButton placement={placement} filled={tower}/>
        }
      }
    }
  </div>
}

view RoundButton(placement: Overview, filled: Tower) {
  var is_planning = false

  <button class="primary" on.click={@is_planning = true}>"Open a further round"</button>
  if @is_planning {
    <RoundDialog placement={placement} filled={filled} on.close={@is_planning = false}/>
  }
}

view DraftActions(placement: Overview) {
  live decision = calls.deciding_on(placement)
  var is_editing = false

  action delete() {
    skip if running

    if await dialog.confirm("Delete this draft?", accept: "Delete", is_destructive: true) {
      await Server.placements.delete(@decision.seen)
      router.push("/")
    }
  }

  <button class="ghost" on.click={@is_editing = true}>
    <Icon name={icons.pencil}/>"Edit details"
  </button>
  <button class="ghost" on.click={delete()}><Icon name={icons.trash_2}/>"Delete draft"</button>
  if @is_editing {
    <EditRiskDialog placement={placement} on.close={@is_editing = false}/>
  }
}

view CancelButton(id: Text, round_number: Int) {
  live is_first = round_number == 0

  action cancel() {
    skip if running

    outcome = if @is_first {
      "You can then copy it to a new draft."
    } else {
      "The tower stays as it is."
    }

    is_sure = await dialog.confirm(
      if @is_first { "Cancel this placement?" } else { "Cancel this round?" },
      detail: "Its quotes will never be opened. {outcome}",
      accept: "Cancel it",
      decline: "Keep it open",
      is_destructive: true,
    )
    if is_sure { await Server.market.cancel(id, round_number) }
  }

  <button class="ghost" on.click={cancel()}>
    <Icon name={icons.ban}/>
    if @is_first { "Cancel placement" } else { "Cancel round" }
  </button>
}

view CopyButton(id: Text) {
  <button
    class="ghost"
    on.click={
      copy_id = await Server.placements.copy_to_draft(id)
      toasts.show("This is the new draft. It has none of the old quotes.")
      router.push("/placements/{copy_id}")
    }
  >
    <Icon name={icons.copy_plus}/>
    "Copy to a new draft"
  </button>
}
