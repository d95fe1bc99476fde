// The dialog in which an insurer sends or changes a quote.
import editing { Draft }
import widgets/dialog
import widgets/toasts
import ../../share/invitation { OwnLayer }
import ../../share/layers { Layer, layer_name }
import ../../share/loss { most_for_share }
import ../../share/money { Currency }
import ../../share/quotes { Terms }
import ../../share/shares { percent, share_of }
import ../../src/quoting

pub view QuoteDialog(own: OwnLayer, currency: Currency, on.close) {
  live title = "{layer_name(own.position)}, {own.layer.label(currency)}"
  var draft = Draft.of(own.terms)

  <dialog.Dialog aria-label={@title} on.close={on.close()}>
    <h2>{@title}</h2>
    if own.open is some(open) { <p>"{percent(open)} of this layer is open."</p> }

    // A sealed price shouldn't be left on a shared computer.
    <form
      data-never-store=""
      edits={edit @draft}
      key={own.position}
      on.submit={
        await Server.quoting.send(own.placement_id, own.own_round, own.position, form)
        toasts.show("Your quote has been sealed.", kind: :success)
        on.close()
      }
    >
      <div>
        <label>
          "Price for 100% of the layer, in {currency.code}"
          <input
            aria-label="Price"
            value={edit @draft.price}
            required
            autofocus
            autocomplete="off"
          />
        </label>
      </div>
      <div class="pair">
        <div>
          <label>
            "Share you'd take (%)"
            <input inputmode="decimal" value={edit @draft.share} required/>
          </label>
        </div>
        <div>
          <label>
            "Smallest share (%)"
            <input inputmode="decimal" value={edit @draft.minimum} required/>
          </label>
        </div>
      </div>
      <p class="alert" role="status">
        if @draft.value() is some(terms) {
          {meaning_of(terms, own.layer, currency)}
        } else {
          "The cheapest quotes are signed first. If less than your smallest share is left, you're passed over."
        }
      </p>
      <footer>
        <button type="button" on.click={on.close()}>"Cancel"</button>
        <button class="primary">"Send quote"</button>
      </footer>
    </form>
  </dialog.Dialog>
}

fn meaning_of(terms: Terms, layer: Layer, currency: Currency) -> Text {
  premium = currency.full(share_of(terms.price, terms.share))
  exposure = currency.full(most_for_share(layer, terms.share))
  "Signed for {percent(terms.share)}, you'd earn {premium} and could pay up to {exposure}."
}
