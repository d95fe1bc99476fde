// The broker's caps on price.
import ../../share/layers { Layer, layer_name, positions_of }
import ../../share/money { Currency }
import ../../share/rounds { Round }

pub view CapHint() {
  <p class="muted">
    "A cap is the highest price for 100% of a layer that you'll sign. Insurers never see it, or whether there is one."
  </p>
}

// Draws nothing if the round has no caps.
pub view CapList(layers: List<Layer>, round: Round, currency: Currency) {
  if positions_of(layers).any(position => round.cap_on(position) is not none) {
    <dl class="figures caps">
      for position, _ in layers key position {
        cap = round.cap_on(position) else continue
        <div><dt>"Cap on {layer_name(position)}"</dt><dd>{currency.full(cap)}</dd></div>
      }
    </dl>
  }
}
