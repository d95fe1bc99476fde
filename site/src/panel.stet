// The insurers who are invited to quote on a placement.
import avatar { Avatar }
import icons { Icon }
import widgets/combobox { Option }
import ../../src/market
import ../../src/people
import ../../src/placements { Insurer, Overview }
import ./insurer_search { InsurerSearch }

pub view DraftPanel(id: Text, insurers: List<Insurer>) {
  <ul class="list panel">
    for insurer in insurers {
      <li>
        <Avatar name={insurer.name}/>
        <div><PanelLabel insurer={insurer}/></div>
        <button
          class="ghost icon"
          aria-label="Remove {insurer.label}"
          on.click={await Server.market.uninvite(id, insurer.id)}
        >
          <Icon name={icons.x}/>
        </button>
      </li>
    }
  </ul>
}

pub view PanelLabel(insurer: Insurer) {
  <span class="marked">
    <span>{insurer.label}</span>
    if insurer.is_disabled { <span class="badge danger">"Account disabled"</span> }
  </span>
}

pub view InviteForm(placement: Overview) {
  live everyone = Server.people.list()
  live is_draft = placement.stage is :draft
  var chosen: List<Option> = []
  live others = (@everyone else []).filter(
    person => not placement.panel.any(invited => invited.id == person.id)
  )

  // A draft takes each as they're chosen, so that none is left behind when it's opened. After that
  // an invitation can't be taken back, so it waits for the button.
  action add_to_draft(options: List<Option>) {
    queue if running

    await Server.market.invite(
      placement.id,
      placement.rounds.size - 1,
      options.map(option => option.value),
    )
  }

  <form
    class="invite"
    on.submit={
      await Server.market.invite(
        placement.id,
        placement.rounds.size - 1,
        @chosen.map(option => option.value),
      )
      @chosen = []
    }
  >
    <InsurerSearch
      people={@others}
      chosen={@chosen}
      no_options="No other insurer matches."
      on.change={if @is_draft { add_to_draft(value) } else { @chosen = value }}
    />
    if not @is_draft { <button>"Invite"</button> }
    <small class="muted">
      "Someone missing? Add them under " <a href="/people">"People"</a> "."
    </small>
  </form>
}
