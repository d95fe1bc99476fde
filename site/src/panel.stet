// The insurers who are invited to quote on a placement.
import avatar { Avatar }
import icons { Icon }
import widgets/toasts
import ../../share/names { plain_name }
import ../../share/overview { Overview }
import ../../src/market
import ../../src/people { Person }
import ../../src/placements { Insurer }
import ./insurer_search { InsurerSearch }

pub view DraftPanel(id: Text, insurers: List<Insurer>) {
  <ul class="list panel">
    for insurer in insurers {
      <li>
        <Avatar name={insurer.name}/>
        <div><PanelLabel insurer={insurer}/></div>
        <button
          class="ghost icon"
          aria-label="Remove {insurer.label}"
          on.click={await Server.market.uninvite(id, insurer.id)}
        >
          <Icon name={icons.x}/>
        </button>
      </li>
    }
  </ul>
}

pub view PanelLabel(insurer: Insurer) {
  <span class="marked">
    <span>{insurer.label}</span>
    if insurer.is_disabled { <span class="badge danger">"Account disabled"</span> }
  </span>
}

// A draft takes each insurer as they're chosen, so that none is left behind when it's opened.
pub view DraftSearch(placement: Overview) {
  <div class="invite">
    <PanelSearch
      placement={placement}
      chosen={[]}
      on.change={for person in value { add_to_draft(placement.id, person) }}
    />
    <MissingHint/>
  </div>
}

// The draft's screen may have gone by the time that this fails, so it says whom it was for.
action add_to_draft(id: Text, person: Person) {
  queue if running

  await Server.market.add_to_draft(id, [person.id]) catch e {
    if e.kind is :uncertain { fail e }
    who = "{person.email} ({plain_name(person.name)})"
    toasts.show("{who} wasn't invited. {e.message}", kind: :error, duration: 0s)
  }
}

// An invitation to an open round can't be taken back, so it waits for the button.
pub view InviteForm(placement: Overview) {
  var chosen: List<Person> = []

  <form
    class="invite"
    on.submit={
      await Server.market.invite(
        placement.id,
        placement.latest_number(),
        @chosen.map(person => person.id),
      )
      @chosen = []
    }
  >
    <PanelSearch placement={placement} chosen={@chosen} on.change={@chosen = value}/>
    <button>"Invite"</button>
    <MissingHint/>
  </form>
}

// Offers those who aren't on the latest round's panel.
view PanelSearch(placement: Overview, chosen: List<Person>, on.change: List<Person>) {
  live everyone = Server.people.list()
  live others = (@everyone else []).filter(
    person => not placement.latest_invitees.any(it => it.id == person.id)
  )

  <InsurerSearch
    people={@others}
    chosen={chosen}
    no_options="No other insurer matches."
    on.change={on.change(value)}
  />
}

view MissingHint() {
  <small class="muted">"Someone missing? Add them under " <a href="/people">"People"</a> "."</small>
}
