// What a broker does to get a draft ready for quotes.
import calls
import ../../share/layers { top_of }
import ../../share/overview { Overview }
import ../../src/market
import ../../src/placements { Insurer }
import ./caps { CapList }
import ./deadline_field { DeadlineField, five_pm_next_week }
import ./panel { DraftPanel, DraftSearch }
import ./tower_drawing { TowerOutline }

pub view DraftSteps(placement: Overview, insurers: List<Insurer>) {
  <div class="workspace">
    <div class="card drawing">
      <TowerOutline layers={placement.layers} currency={placement.risk.currency}/>
    </div>
    <div class="stack"><Steps placement={placement} insurers={insurers}/></div>
  </div>
}

view Steps(placement: Overview, insurers: List<Insurer>) {
  live layers = placement.layers
  live currency = placement.risk.currency

  <Step number={1} title="Layers" is_done={not @layers.is_empty()}>
    if @layers.first() is some(lowest) {
      <p>
        "{@layers.size.with_noun("layer", "layers")}, from {@currency.short(lowest.from)} up to {@currency.short(top_of(@layers))}."
      </p>
      <CapList layers={@layers} round={placement.first_round()} currency={@currency}/>
    } else {
      <p class="muted">"A layer is a band of loss between two amounts."</p>
    }
    <div><a class="button" href="/placements/{placement.id}/layers">"Set out the layers"</a></div>
  </Step>
  <Step number={2} title="Insurers" is_done={not placement.latest_invitees.is_empty()}>
    if not placement.latest_invitees.is_empty() {
      <DraftPanel id={placement.id} insurers={insurers}/>
    }
    <DraftSearch placement={placement}/>
  </Step>
  <Step number={3} title="Deadline" is_done={false}><OpenForm placement={placement}/></Step>
}

view Step(number: Int, title: Str, is_done: Bool, children: view()) {
  <section class="card stack">
    <h2 class="step"><span class.done={is_done}>"{number}"</span>{title}</h2>
    children()
  </section>
}

view OpenForm(placement: Overview) {
  live decision = calls.deciding_on(placement)
  var suggested = five_pm_next_week()

  <form key={placement.id} on.submit={await Server.market.open(@decision.seen, form)}>
    <DeadlineField label="Quotes close at" name="deadline" value={@suggested}/>
    <p class="muted">
      "Once it's open, the details, layers and caps are fixed. Quotes stay sealed until closing, even from you."
    </p>
    <div><button class="primary">"Open for quotes"</button></div>
  </form>
}
