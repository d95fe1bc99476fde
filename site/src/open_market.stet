// What a broker sees while quotes are coming in.
import avatar { Avatar }
import calls
import icons { Icon }
import locale
import widgets/dialog
import ../../share/layers { layer_name }
import ../../share/overview { Overview }
import ../../share/rounds { shown_number }
import ../../share/shares { percent }
import ../../share/tower { Tower }
import ../../src/closing
import ../../src/market
import ../../src/placements { Insurer }
import ./caps { CapList }
import ./deadline_field { DeadlineField }
import ./panel { InviteForm, PanelLabel }
import ./tower_drawing { TowerDrawing }

// `filled` is the tower so far, which is none in the first round.
pub view OpenMarket(
  placement: Overview,
  all_insurers: List<Insurer>,
  filled: Tower?,
  deadline: Moment,
) {
  <div class="workspace">
    if filled is some(tower) {
      <div class="stack">
        <OfferedLayers placement={placement} filled={tower}/>
        <Closing placement={placement} deadline={deadline}/>
      </div>
      <Responses placement={placement} all_insurers={all_insurers}/>
    } else {
      <div class="card drawing"><SealedTower placement={placement}/></div>
      <div class="stack">
        <Responses placement={placement} all_insurers={all_insurers}/>
        <Closing placement={placement} deadline={deadline}/>
      </div>
    }
  </div>
}

view OfferedLayers(placement: Overview, filled: Tower) {
  live round = placement.latest()
  live currency = placement.risk.currency

  <section class="card stack">
    <h2>"Round {shown_number(placement.latest_number())}"</h2>
    <ul class="list lots">
      for position, one in filled key position {
        if not @round.offers(position) { continue }
        cap = if @round.cap_on(position) is some(highest) {
          "a cap of {@currency.full(highest)}"
        } else {
          "no cap"
        }
        <li>
          <div>
            <b>{layer_name(position)}</b>
            <small>"{percent(one.gap())} open of {one.layer.label(@currency)}, with {cap}"</small>
          </div>
          <span class="badge">
            {quote_count(placement, position).with_noun("sealed quote", "sealed quotes")}
          </span>
        </li>
      }
    </ul>
  </section>
}

view Responses(placement: Overview, all_insurers: List<Insurer>) {
  live by_id = Map.of(all_insurers, insurer => (insurer.id, insurer))

  <section class="card stack">
    <h2>{responses(placement)}</h2>
    <ul class="list panel">
      for invitee in placement.latest_invitees {
        insurer = @by_id.get(invitee.id) else continue
        <Response insurer={insurer} quoted={invitee.quoted}/>
      }
    </ul>
    <InviteForm placement={placement}/>
  </section>
}

fn quote_count(placement: Overview, position: Int) -> Int {
  placement.latest_invitees.count(invitee => invitee.quoted.has(position))
}

fn responses(placement: Overview) -> Text {
  quoted = placement.latest_invitees.count(invitee => not invitee.quoted.is_empty())
  "Quotes from {quoted} of {placement.latest_invitees.size.with_noun("insurer", "insurers")}"
}

pub view SealedTower(placement: Overview) {
  <TowerDrawing layers={placement.layers} currency={placement.risk.currency}>
    view blocks(position) {
      count = quote_count(placement, position)
      if count == 0 {
        <div class="block vacant">"No quotes yet"</div>
      } else {
        <div class="block sealed">
          <Icon name={icons.lock}/>
          {count.with_noun("sealed quote", "sealed quotes")}
        </div>
      }
    }
  </TowerDrawing>
  <CapList
    layers={placement.layers}
    round={placement.first_round()}
    currency={placement.risk.currency}
  />
}

view Response(insurer: Insurer, quoted: List<Int>) {
  <li>
    <Avatar name={insurer.name}/>
    <div>
      <PanelLabel insurer={insurer}/>
      if not quoted.is_empty() {
        <small>{locale.list(quoted.map(layer_name))}</small>
      }
    </div>
    if quoted.is_empty() {
      <span class="status warning">"Waiting"</span>
    } else {
      <span class="status success">"Quoted"</span>
    }
  </li>
}

view Closing(placement: Overview, deadline: Moment) {
  var is_extending = false

  action close_now() {
    skip if running

    // allow(unchecked-edit): quotes keep coming as they watch, and the question restates the count
    seen = calls.Seen.of(placement)
    detail =
      "{responses(placement)} will be opened, and no more will be taken. This can't be undone."
    if await dialog.confirm("Close early?", detail: detail, accept: "Close and fill the tower") {
      await Server.closing.close_now(seen)
    }
  }

  <section class="card stack">
    <h2>"Closing"</h2>
    <p class="muted">
      "At the deadline, the quotes are opened and each layer is filled from the cheapest up. You don't have to be here."
    </p>
    <div class="row">
      <button class="primary" on.click={close_now()}>"Close now"</button>
      <button on.click={@is_extending = true}>"Extend the deadline"</button>
    </div>
  </section>
  if @is_extending {
    <ExtendDialog
      id={placement.id}
      round_number={placement.latest_number()}
      deadline={deadline}
      on.close={@is_extending = false}
    />
  }
}

view ExtendDialog(id: Text, round_number: Int, deadline: Moment, on.close) {
  <dialog.Dialog aria-label="Give insurers more time" on.close={on.close()}>
    <h2>"Give insurers more time"</h2>
    // allow(unchecked-edit): the field only suggests a time, and the server refuses an earlier one
    <form
      on.submit={
        await Server.market.extend(id, round_number, form)
        on.close()
      }
    >
      <DeadlineField label="New deadline" name="deadline" value={deadline + 24h}/>
      <footer>
        <button type="button" on.click={on.close()}>"Cancel"</button>
        <button class="primary">"Extend"</button>
      </footer>
    </form>
  </dialog.Dialog>
}
