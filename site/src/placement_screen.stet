// One placement, as its broker sees it.
import calls
import icons { Icon }
import router
import widgets/dialog
import ../../src/placements { Overview }
import ./closed_tower { ClosedTower }
import ./draft_steps { DraftSteps }
import ./layout { Description, Shell }
import ./open_market { OpenMarket }
import ./result { Result }
import ./risk_forms { EditRiskDialog }
import ./stages { StageLine }

view PlacementScreen(id: Text) at "/placements/{id}" in Shell {
  live placement = await Server.placements.get(id)
  live filled = await Server.placements.filled_tower(id)

  <title>{@placement.risk.property}</title>
  <main class="flow">
    <header>
      <hgroup>
        <h1>{@placement.risk.property}</h1>
        <StageLine stage={@placement.stage}/>
        <Description text={@placement.risk.description}/>
      </hgroup>
      if @placement.stage is :draft { <Actions placement={@placement}/> }
    </header>
    match @placement.stage {
      :draft => <DraftSteps placement={@placement}/>
      :open(deadline) => <OpenMarket placement={@placement} deadline={deadline}/>
      :closed(_) => if @filled is some(filled) {
        <ClosedTower
          result={Result {
            id,
            currency: @placement.risk.currency,
            panel: @placement.panel,
            filled,
          }}
        />
      }
    }
  </main>
}

view Actions(placement: Overview) {
  live decision = calls.deciding_on(placement)
  var is_editing = false

  action delete() {
    skip if running

    if await dialog.confirm("Delete this draft?", accept: "Delete", is_destructive: true) {
      await Server.placements.delete(@decision.seen)
      router.push("/")
    }
  }

  <div class="row">
    <button class="ghost" on.click={@is_editing = true}>
      <Icon name={icons.pencil}/>
      "Edit details"
    </button>
    <button class="ghost" on.click={delete()}><Icon name={icons.trash_2}/>"Delete draft"</button>
  </div>
  if @is_editing {
    <EditRiskDialog placement={placement} on.close={@is_editing = false}/>
  }
}
