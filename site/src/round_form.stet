// The dialog in which a broker opens a further round, to fill a closed tower's gaps.
import calls
import drafts
import editing { Draft }
import widgets/dialog
import ../../share/layers { layer_name }
import ../../share/money { Currency }
import ../../share/overview { Overview }
import ../../share/rounds { Lot, shown_number }
import ../../share/shares { percent }
import ../../share/tower { FilledLayer, Tower }
import ../../src/market
import ../../src/people
import ./caps { CapHint }
import ./deadline_field { DeadlineField, five_pm_next_week }
import ./insurer_search { InsurerSearch }
import ./layout { FormFooter }

data Plan { lots: List<Lot?>, insurer_ids: List<Text>, deadline: Moment }

pub view RoundDialog(placement: Overview, filled: Tower, on.close) {
  live name = "round {shown_number(placement.next_number())}"
  live title = "Open {@name}"
  live decision = calls.deciding_on(placement)
  var suggested = five_pm_next_week()
  var draft = Draft<Plan>.blank().preset((edit new) => {
    new.lots.set(filled.map(_ => none))
    if @suggested is some(deadline) { new.deadline.set(deadline) }
  })

  fn open(plan: Plan) {
    await Server.market.open_round(@decision.seen, plan.lots, plan.insurer_ids, plan.deadline)
  }

  <dialog.Dialog aria-label={@title} on.close={on.close()}>
    <h2>{@title}</h2>
    <form
      edits={edit @draft}
      key={placement.next_number()}
      on.submit={
        await open(form)
        form.reset()
        on.close()
      }
    >
      for position, one in filled key position {
        if one.gap() > 0 {
          <LotFields
            position={position}
            filled={one}
            currency={placement.risk.currency}
            lot={edit @draft.lots[position]}
          />
        }
      }
      <CapHint/>
      <InsurersField
        ids={@draft.insurer_ids.value() else []}
        on.change={@draft.insurer_ids.set(value)}
      />
      <DeadlineField
        label="Quotes close at"
        hint="Once the round is open, its layers and caps are fixed."
        value={edit @draft.deadline}
      />
      <drafts.Autosave name={@name}/>
      <FormFooter submit="Open for quotes" on.cancel={on.close()}/>
    </form>
  </dialog.Dialog>
}

view LotFields(position: Int, filled: FilledLayer, currency: Currency, edit lot: Draft<Lot?>) {
  live name = layer_name(position)

  <div class="lot-fields">
    <label>
      <input type="checkbox" aria-label="Offer {@name}" checked={edit @lot}/>
      <span>
        <b>{@name}</b> " "
        <small>"{percent(filled.gap())} open of {filled.layer.label(currency)}"</small>
      </span>
    </label>
    <div>
      <input
        aria-label="{@name} cap"
        placeholder="No cap"
        value={edit @lot.cap}
        autocomplete="off"
      />
    </div>
  </div>
}

view InsurersField(ids: List<Text>, on.change: List<Text>) {
  live everyone = Server.people.list()
  live chosen = ids.filter_map(id => (@everyone else []).first_where(it => it.id == id))

  <label>
    "Insurers to invite"
    <InsurerSearch
      people={@everyone else []}
      chosen={@chosen}
      no_options="No insurer matches."
      on.change={on.change(value.map(person => person.id))}
    />
  </label>
}
