// One placement, as an insurer sees it.
import calls
import icons { Icon }
import widgets/dialog
import ../../share/layers { Layer, layer_name }
import ../../share/loss { most_for_share }
import ../../share/money { Currency }
import ../../share/quotes { Terms }
import ../../share/shares { Share, percent, share_of }
import ../../src/quoting { Invitation, OwnLayer }
import ./layout { Description, Shell }
import ./quote_form { QuoteDialog }
import ./stages { StageLine }
import ./tower_drawing { Block, TowerDrawing }

view InvitationScreen(id: Text) at "/invitations/{id}" in Shell {
  live invitation = await Server.quoting.get(id)
  live currency = @invitation.risk.currency

  <title>{@invitation.risk.property}</title>
  <main class="flow">
    <hgroup>
      <h1>{@invitation.risk.property}</h1>
      <StageLine stage={@invitation.stage}/>
      <Description text={@invitation.risk.description}/>
    </hgroup>
    <div class="workspace">
      <div class="card drawing"><OwnTower invitation={@invitation}/></div>
      <div class="stack">
        <p class="alert">
          <Icon name={icons.lock}/>
          "{@invitation.broker} is the broker. No other insurer will see your quotes, and the broker only sees their terms at closing, which they may bring forward."
        </p>
        for own in @invitation.rounds[0].layers {
          <LayerCard own={own} currency={@currency} is_open={@invitation.stage is :open(_)}/>
        }
      </div>
    </div>
  </main>
}

// The rest of each layer is left blank, since even a gap would tell them what others have taken.
view OwnTower(invitation: Invitation) {
  <TowerDrawing
    layers={invitation.layers}
    currency={invitation.risk.currency}
  >
    view blocks(position) {
      own = invitation.rounds[0].layers.get(position) else return
      if own.signed is some(signed) {
        if signed > 0 { <Block label="Your line" share={signed} class="tint-0"/> }
      } else if own.terms is some(terms) {
        <Block label="Your quote" share={terms.share} class="tint-0"/>
      }
      <div class="block sealed"></div>
    }
  </TowerDrawing>
}

view LayerCard(own: OwnLayer, currency: Currency, is_open: Bool) {
  live name = layer_name(own.position)
  live decision = calls.deciding_on(own)
  var is_quoting = false

  action withdraw() {
    skip if running

    detail = "You can send another until the deadline."
    if await dialog.confirm(
      "Withdraw your {@name} quote?",
      detail: detail,
      accept: "Withdraw quote",
    ) {
      await Server.quoting.withdraw(@decision.seen)
    }
  }

  <section class="card stack layer" aria-label={@name}>
    <header class="row">
      <h2>"{@name} " <small class="muted">{own.layer.label(currency)}</small></h2>
      if is_open and own.terms is none {
        <button class="end" aria-label="Quote on {@name}" on.click={@is_quoting = true}>
          "Quote"
        </button>
      } else if is_open {
        <div class="row end">
          <button class="ghost" aria-label="Withdraw from {@name}" on.click={withdraw()}>
            "Withdraw"
          </button>
          <button aria-label="Change {@name} quote" on.click={@is_quoting = true}>"Change"</button>
        </div>
      }
      if own.signed is some(signed) {
        <span class="badge end" class.success={signed > 0}>
          if signed > 0 { "Signed" } else { "Not signed" }
        </span>
      }
    </header>
    if own.terms is some(terms) {
      if own.signed is some(signed) and signed > 0 {
        <SignedLine layer={own.layer} terms={terms} signed={signed} currency={currency}/>
      }
      <QuotedTerms terms={terms} currency={currency}/>
    } else {
      <p class="muted">
        "No quote from you. This layer pays the part of a loss from {currency.short(own.layer.from)} to {currency.short(own.layer.to)}."
      </p>
    }
  </section>
  if @is_quoting {
    <QuoteDialog own={own} currency={currency} on.close={@is_quoting = false}/>
  }
}

view QuotedTerms(terms: Terms, currency: Currency) {
  <dl class="figures">
    <div><dt>"Price for 100%"</dt><dd>{currency.full(terms.price)}</dd></div>
    <div><dt>"Share offered"</dt><dd>{percent(terms.share)}</dd></div>
    <div><dt>"Smallest share"</dt><dd>{percent(terms.minimum)}</dd></div>
  </dl>
}

view SignedLine(layer: Layer, terms: Terms, signed: Share, currency: Currency) {
  <dl class="figures signed">
    <div><dt>"Your line"</dt><dd>{percent(signed)}</dd></div>
    <div><dt>"Your premium"</dt><dd>{currency.full(share_of(terms.price, signed))}</dd></div>
    <div><dt>"Most you'd pay"</dt><dd>{currency.full(most_for_share(layer, signed))}</dd></div>
  </dl>
}
