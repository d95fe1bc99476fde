// How a broker or an insurer chooses a loss to try.
import ../../share/layers { Layer, top_of }
import ../../share/money { Amount, Currency, Money }

pub view LossControls(layers: List<Layer>, currency: Currency, edit loss: Amount?) {
  live top = top_of(layers)
  live step = slider_step(@top)

  <div class="loss-controls">
    <label>
      "Size of loss, in {currency.code}"
      <input aria-label="Size of loss" value={edit @loss} autocomplete="off"/>
    </label>
    <input
      type="range"
      aria-label="Slide to change the loss"
      min="0"
      max={(furthest(@top).units / @step.units)}
      value={(@loss else 0).units / @step.units}
      on.input={@loss = Amount.of(@step * value)}
    />
  </div>
  <div class="row samples" role="group" aria-label="Sample losses">
    for sample in samples(layers) key sample.units {
      <button class="small" aria-pressed={@loss == sample} on.click={@loss = sample}>
        {currency.short(sample)}
      </button>
    }
  </div>
}

// A round amount that crosses the tower in a hundred to a thousand steps.
fn slider_step(top: Amount) -> Money {
  var step: Money = 0.01
  while step * 1_000 <= top { step = step * 10 }
  step
}

// The slider goes a fifth beyond the tower, to show a loss that's too big for it.
fn furthest(top: Amount) -> Amount { Amount.of(top + top.div(5, :down)) else top }

// A loss that uses up each layer, and one that goes over the top.
fn samples(layers: [Layer]) -> List<Amount> {
  tops = layers.map(layer => layer.to)
  beyond = furthest(top_of(layers))
  if tops.has(beyond) { tops } else { tops + [beyond] }
}
