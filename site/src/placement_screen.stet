// One placement, as its broker sees it.
import ../../src/placements
import ./closed_tower { ClosedTower }
import ./draft_steps { DraftSteps }
import ./layout { Description, Shell }
import ./open_market { OpenMarket, SealedTower }
import ./placement_actions { PlacementActions }
import ./result { Result }
import ./stages { StageLine }

view PlacementScreen(id: Text) at "/placements/{id}" in Shell {
  live placement = await Server.placements.get(id)
  live all_insurers = await Server.placements.insurers(id)
  live filled = await Server.placements.filled_tower(id)
  live risk = @placement.risk

  <title>{@risk.property}</title>
  <main class="flow">
    <header>
      <hgroup>
        <h1>{@risk.property}</h1>
        <StageLine stage={@placement.stage}/>
        <Description text={@risk.description}/>
      </hgroup>
      <PlacementActions placement={@placement} filled={@filled}/>
    </header>
    match @placement.stage {
      :draft => <DraftSteps placement={@placement} insurers={@all_insurers}/>
      :open(deadline) => <OpenMarket
        key={@placement.latest_number()}
        placement={@placement}
        all_insurers={@all_insurers}
        filled={@filled}
        deadline={deadline}
      />
      :canceled(_) => <div class="workspace">
        <div class="card"><SealedTower placement={@placement}/></div>
      </div>
      :closed(_) => {}
    }
    if @filled is some(filled) {
      if @placement.stage is :open(_) { <h2>"The result so far"</h2> }
      <ClosedTower
        result={Result {
          id,
          currency: @risk.currency,
          rounds: @placement.rounds,
          all_insurers: @all_insurers,
          filled,
        }}
      />
    }
  </main>
}
