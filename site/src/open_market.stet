// What a broker sees while quotes are coming in.
import widgets/dialog
import ../../src/market
import ../../src/placements { Overview }
import ./draft_steps { DeadlineField }
import ./panel { InviteForm }

pub view OpenMarket(placement: Overview, deadline: Moment) {
  <section class="card stack">
    <h2>"Insurers"</h2>
    <ul class="list panel">
      for insurer in placement.panel { <li>{insurer.name}</li> }
    </ul>
    <InviteForm placement={placement}/>
  </section>
  <Closing placement={placement} deadline={deadline}/>
}

view Closing(placement: Overview, deadline: Moment) {
  var is_extending = false

  <section class="card stack">
    <h2>"Closing"</h2>
    <div class="row"><button on.click={@is_extending = true}>"Extend the deadline"</button></div>
  </section>
  if @is_extending {
    <dialog.Dialog aria-label="Give insurers more time" on.close={@is_extending = false}>
      <h2>"Give insurers more time"</h2>
      // allow(unchecked-edit): the field only suggests a time, and the server refuses an earlier one
      <form
        on.submit={
          await Server.market.extend(placement.id, form)
          @is_extending = false
        }
      >
        <DeadlineField label="New deadline" suggested={deadline + 24h}/>
        <footer>
          <button type="button" on.click={@is_extending = false}>"Cancel"</button>
          <button class="primary">"Extend"</button>
        </footer>
      </form>
    </dialog.Dialog>
  }
}
