// The insurers who are invited to quote on a placement.
import avatar { Avatar }
import icons { Icon }
import text_search
import widgets/combobox { MultiSelect, Option }
import ../../src/market
import ../../src/people { Person }
import ../../src/placements { Insurer, Overview }

pub view DraftPanel(id: Text, insurers: List<Insurer>) {
  <ul class="list panel">
    for insurer in insurers {
      <li>
        <Avatar name={insurer.name}/>
        <div><PanelLabel insurer={insurer}/></div>
        <button
          class="ghost icon"
          aria-label="Remove {insurer.label}"
          on.click={await Server.market.uninvite(id, insurer.id)}
        >
          <Icon name={icons.x}/>
        </button>
      </li>
    }
  </ul>
}

pub view PanelLabel(insurer: Insurer) {
  <span class="marked">
    <span>{insurer.label}</span>
    if insurer.is_disabled { <span class="badge danger">"Account disabled"</span> }
  </span>
}

// People choose their own names, so each is offered with the address that they've confirmed.
pub fn option_for(person: Person) -> Option {
  Option { value: person.id, label: "{person.name} ({person.email})" }
}

// Those who can be invited, and match what's been typed.
pub fn insurers_matching(everyone: [Person], typed: Str) -> List<Option> {
  everyone
    .filter(person => person.role is :insurer and not person.is_disabled)
    .map(option_for)
    .filter(option => text_search.contains(option.label, typed))
}

pub view InviteForm(placement: Overview) {
  live everyone = Server.people.list()
  live is_draft = placement.stage is :draft
  var chosen: List<Option> = []
  var typed = ""
  live offered = insurers_matching(@everyone else [], @typed)
    .filter(option => not placement.panel.any(invited => invited.id == option.value))

  // A draft takes each as they're chosen, so that none is left behind when it's opened. After that
  // an invitation can't be taken back, so it waits for the button.
  action add_to_draft(options: List<Option>) {
    queue if running

    await Server.market.invite(
      placement.id,
      placement.rounds.size - 1,
      options.map(option => option.value),
    )
  }

  <form
    class="invite"
    on.submit={
      await Server.market.invite(
        placement.id,
        placement.rounds.size - 1,
        @chosen.map(option => option.value),
      )
      @chosen = []
    }
  >
    <MultiSelect
      aria-label="Insurers to invite"
      placeholder="Find insurers"
      chosen={@chosen}
      options={@offered}
      no_options="No other insurer matches."
      on.search={@typed = value}
      on.change={if @is_draft { add_to_draft(value) } else { @chosen = value }}
    />
    if not @is_draft { <button>"Invite"</button> }
    <small class="muted">
      "Someone missing? Add them under " <a href="/people">"People"</a> "."
    </small>
  </form>
}
