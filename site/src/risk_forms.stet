// The dialogs in which a broker says what's being insured.
import drafts
import editing { Draft }
import router
import widgets/dialog
import ../../share/money { Currency }
import ../../share/overview { Overview }
import ../../share/placement { Risk }
import ../../src/placements
import ./layout { Field, FormFooter }

pub view NewPlacementDialog(on.close) {
  var draft = Draft<Risk>.blank().preset((edit new) => new.currency.set(:usd))

  <dialog.Dialog aria-label="Start a placement" on.close={on.close()}>
    <h2>"Start a placement"</h2>
    <form
      edits={edit @draft}
      key={1}
      on.submit={
        id = await Server.placements.add(form)
        router.push("/placements/{id}")
      }
    >
      <RiskFields risk={edit @draft}/>
      <drafts.Autosave name="new placement"/>
      <FormFooter submit="Create draft" on.cancel={on.close()}/>
    </form>
  </dialog.Dialog>
}

pub view EditRiskDialog(placement: Overview, on.close) {
  var draft = Draft.of(placement.risk)

  <dialog.Dialog aria-label="Placement details" on.close={on.close()}>
    <h2>"Placement details"</h2>
    <form
      edits={edit @draft}
      key={placement.id}
      on.submit={
        await Server.placements.describe(placement.id, form)
        on.close()
      }
    >
      <RiskFields risk={edit @draft}/>
      <drafts.Autosave name="details"/>
      <FormFooter submit="Save" on.cancel={on.close()}/>
    </form>
  </dialog.Dialog>
}

view RiskFields(edit risk: Draft<Risk>) {
  <Field label="Property" value={edit @risk.property} required autofocus autocomplete="off"/>
  <label>
    "Description"
    <textarea
      rows="4"
      placeholder="Address, construction, use, value, period of cover, past losses…"
      value={edit @risk.description}
    ></textarea>
  </label>
  <label>
    "Currency"
    <select value={edit @risk.currency}>
      for currency in Currency.all { <option value={currency.name}>{currency.code}</option> }
    </select>
  </label>
}
