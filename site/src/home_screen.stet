// The first screen, which lists a person's placements.
import icons { Icon }
import ../../share/invitation { Invitation }
import ../../src/account
import ../../src/placements
import ../../src/quoting
import ./invitation_list { InvitationList }
import ./layout { Shell }
import ./placement_list { PlacementList }
import ./risk_forms { NewPlacementDialog }

view HomeScreen() at "/" in Shell {
  live is_broker = await Server.account.is_broker()
  live invitations = await Server.quoting.list()

  <title>"Placements"</title>
  <main class="flow">
    if @is_broker { <BrokerHome/> }

    // An insurer who has since been made a broker keeps their invitations.
    if not @is_broker or not @invitations.is_empty() { <InsurerHome invitations={@invitations}/> }
  </main>
}

view BrokerHome() {
  live listed = Server.placements.list()
  var is_adding = false

  <header>
    <hgroup>
      <h1>"Placements"</h1>
      <p>"Set out a tower, collect sealed quotes, and see what it covers."</p>
    </hgroup>
    <button class="primary" on.click={@is_adding = true}>
      <Icon name={icons.plus}/>
      "New placement"
    </button>
  </header>
  if @listed is some(placements) {
    if placements.is_empty() {
      <p class="empty">"You have no placements yet. Start one for a property that needs cover."</p>
    } else {
      <PlacementList placements={placements}/>
    }
  }
  if @is_adding { <NewPlacementDialog on.close={@is_adding = false}/> }
}

view InsurerHome(invitations: List<Invitation>) {
  <hgroup>
    <h1>"Invitations to quote"</h1>
    <p>"Your quotes are sealed. No other insurer ever sees them."</p>
  </hgroup>
  if invitations.is_empty() {
    <p class="empty">"When a broker invites you to quote on a tower, it will be listed here."</p>
  } else {
    <InvitationList invitations={invitations}/>
  }
}
