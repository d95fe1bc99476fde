// The first screen, which lists a person's placements.
import ../../src/account
import ../../src/placements
import ./layout { Shell }

view HomeScreen() at "/" in Shell {
  live is_broker = await Server.account.is_broker()

  <title>"Placements"</title>
  <main class="flow">
    <h1>"Placements"</h1>
    if @is_broker { <PlacementList/> }
  </main>
}

view PlacementList() {
  live listed = Server.placements.list()

  <ul class="list">
    for summary in @listed else [] { <li>{summary.risk.property}</li> }
  </ul>
}
