// The buttons beside a placement's name, which depend on its stage.
import calls
import icons { Icon }
import router
import widgets/dialog
import widgets/toasts
import ../../src/market
import ../../src/placements { Overview }
import ./risk_forms { EditRiskDialog }

pub view PlacementActions(placement: Overview) {
  <div class="row actions">
    match placement.stage {
      :draft => <DraftActions placement={placement}/>
      :open(_) => <CancelButton id={placement.id} round={placement.rounds.size - 1} key={placement.rounds.size}/>
      :closed(_) | :canceled(_) => <CopyButton id={placement.id}/>
    }
  </div>
}

view DraftActions(placement: Overview) {
  live decision = calls.deciding_on(placement)
  var is_editing = false

  action delete() {
    skip if running

    if await dialog.confirm("Delete this draft?", accept: "Delete", is_destructive: true) {
      await Server.placements.delete(@decision.seen)
      router.push("/")
    }
  }

  <button class="ghost" on.click={@is_editing = true}>
    <Icon name={icons.pencil}/>"Edit details"
  </button>
  <button class="ghost" on.click={delete()}><Icon name={icons.trash_2}/>"Delete draft"</button>
  if @is_editing {
    <EditRiskDialog placement={placement} on.close={@is_editing = false}/>
  }
}

view CancelButton(id: Text, round: Int) {
  action cancel() {
    skip if running

    is_sure = await dialog.confirm(
      "Cancel this placement?",
      detail: "Its quotes will never be opened. You can then copy it to a new draft.",
      accept: "Cancel it",
      decline: "Keep it open",
      is_destructive: true,
    )
    if is_sure { await Server.market.cancel(id, round) }
  }

  <button class="ghost" on.click={cancel()}><Icon name={icons.ban}/>"Cancel placement"</button>
}

view CopyButton(id: Text) {
  <button
    class="ghost"
    on.click={
      copy_id = await Server.placements.copy_to_draft(id)
      toasts.show("This is the new draft. It has none of the old quotes.")
      router.push("/placements/{copy_id}")
    }
  >
    <Icon name={icons.copy_plus}/>
    "Copy to a new draft"
  </button>
}
