// One layer on an insurer's screen, with their quotes and lines on it.
import calls
import locale
import widgets/dialog
import ../../share/invitation { Invitation, OwnLayer, premium_for, share_held }
import ../../share/layers { Layer, layer_name }
import ../../share/loss { most_for_share }
import ../../share/money { Currency }
import ../../share/placement { Stage }
import ../../share/quotes { Terms }
import ../../share/shares { percent }
import ../../src/quoting
import ./quote_form { QuoteDialog }

pub view LayerCard(invitation: Invitation, position: Int) {
  live name = layer_name(position)
  live layer = invitation.layers[position]
  live currency = invitation.risk.currency
  live by_round = invitation.layer_by_round(position)
  live lines = @by_round.filter(own => own.is_signed())
  live on_offer = @by_round.first_where(own => own.open is not none)

  <section class="card stack layer" aria-label={@name}>
    <header class="row">
      <h2>"{@name} " <small class="muted">{@layer.label(@currency)}</small></h2>
      if @on_offer is some(own) and own.open is some(open) {
        <span class="badge primary">"{percent(open)} open"</span>
      } else if @by_round.any(own => own.signed is not none) {
        <span class="badge end" class.success={not @lines.is_empty()}>
          if @lines.is_empty() { "Not signed" } else { "Signed" }
        </span>
      }
      if @by_round.last() is some(own) {
        <QuoteButtons key={own.own_round} own={own} currency={@currency}/>
      }
    </header>
    if not @lines.is_empty() {
      <SignedShare layer={@layer} lines={@lines} currency={@currency}/>
    }
    for own in @by_round key own.own_round {
      terms = own.terms else continue
      if invitation.rounds.size > 1 {
        <p class="muted outcome">
          {outcome_of(own, invitation.rounds[own.own_round].stage, @currency)}
        </p>
      }
      <QuotedTerms terms={terms} currency={@currency}/>
    }
    if @by_round.all(own => own.terms is none) {
      <p class="muted">
        if @by_round.is_empty() {
          "You weren't asked to quote here. "
        } else {
          "No quote from you. "
        }
        "This layer pays the part of a loss from {@currency.short(@layer.from)} to {@currency.short(@layer.to)}."
      </p>
    }
  </section>
}

// An insurer knows a round by its date, since its number would tell them of others.
fn outcome_of(own: OwnLayer, stage: Stage, currency: Currency) -> Text {
  match stage {
    :closed(at) if own.signed is some(signed) and signed > 0 => "Signed on {locale.date_time(at)} for {percent(signed)}, at a premium of {currency.full(own.premium())}"
    :closed(at) => "Not signed on {locale.date_time(at)}"
    :canceled(at) => "Canceled on {locale.date_time(at)}, and never opened"
    else => "Sealed until closing"
  }
}

// The dialog outlasts the buttons, so that whoever is typing at the deadline is told why it's too
// late.
view QuoteButtons(own: OwnLayer, currency: Currency) {
  live name = layer_name(own.position)
  live decision = calls.deciding_on(own)
  var is_quoting = false

  action withdraw() {
    skip if running

    detail = "You can send another until the deadline."
    if await dialog.confirm(
      "Withdraw your {@name} quote?",
      detail: detail,
      accept: "Withdraw quote",
    ) {
      await Server.quoting.withdraw(@decision.seen)
    }
  }

  if own.open is not none and own.terms is none {
    <button class="end" aria-label="Quote on {@name}" on.click={@is_quoting = true}>"Quote"</button>
  } else if own.open is not none {
    <div class="row end">
      <button class="ghost" aria-label="Withdraw from {@name}" on.click={withdraw()}>
        "Withdraw"
      </button>
      <button aria-label="Change {@name} quote" on.click={@is_quoting = true}>"Change"</button>
    </div>
  }
  if @is_quoting {
    <QuoteDialog own={own} currency={currency} on.close={@is_quoting = false}/>
  }
}

view QuotedTerms(terms: Terms, currency: Currency) {
  <dl class="figures">
    <div><dt>"Price for 100%"</dt><dd>{currency.full(terms.price)}</dd></div>
    <div><dt>"Share offered"</dt><dd>{percent(terms.share)}</dd></div>
    <div><dt>"Smallest share"</dt><dd>{percent(terms.minimum)}</dd></div>
  </dl>
}

view SignedShare(layer: Layer, lines: List<OwnLayer>, currency: Currency) {
  live held = share_held(lines)

  <dl class="figures signed">
    <div>
      <dt>
        if lines.size == 1 { "Your line" } else { "Your {lines.size} lines" }
      </dt>
      <dd>{percent(@held)}</dd>
    </div>
    <div><dt>"Your premium"</dt><dd>{currency.full(premium_for(lines))}</dd></div>
    <div><dt>"Most you'd pay"</dt><dd>{currency.full(most_for_share(layer, @held))}</dd></div>
  </dl>
}
