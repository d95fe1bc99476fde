// One placement, as an insurer sees it.
import calls
import icons { Icon }
import locale
import widgets/dialog
import ../../share/layers { Layer, layer_name, positions_of }
import ../../share/loss { most_for_share }
import ../../share/money { Amount, Currency, Money }
import ../../share/own_loss { Holding, most_in_all }
import ../../share/placement { Stage }
import ../../share/quotes { Terms }
import ../../share/shares { Share, percent, share_of }
import ../../src/quoting { Invitation, OwnLayer }
import ./layout { Description, Shell }
import ./own_trial { OwnTrial }
import ./quote_form { QuoteDialog }
import ./stages { StageLine }
import ./tower_drawing { Block, TowerDrawing }

view InvitationScreen(id: Text) at "/invitations/{id}" in Shell {
  live invitation = await Server.quoting.get(id)
  live holdings = holdings_of(@invitation)
  var is_trying = false
  var loss: Amount? = @invitation.layers.first()?.to

  <title>{@invitation.risk.property}</title>
  <main class="flow">
    <hgroup>
      <h1>{@invitation.risk.property}</h1>
      <StageLine stage={@invitation.stage}/>
      <Description text={@invitation.risk.description}/>
    </hgroup>
    <div class="workspace">
      <div class="card drawing">
        <OwnTower invitation={@invitation} loss={if @is_trying { @loss } else { none }}/>
      </div>
      <div class="stack">
        <p class="alert"><Icon name={icons.lock}/>{note_on(@invitation)}</p>
        if @invitation.stage is :closed(_)
            and @invitation.rounds.last()?.stage is some(:canceled(at)) {
          <p class="alert warning">
            "The broker canceled a later round on {locale.date_time(at)}. Its quotes were never opened, and what was signed stands."
          </p>
        }
        <Totals invitation={@invitation}/>
        if @holdings.any(held => held.share > 0) {
          <section class="card stack" aria-label="What a loss would cost you">
            <header class="row">
              <h2>"What a loss would cost you"</h2>
              <button class="end" aria-expanded={@is_trying} on.click={@is_trying = not @is_trying}>
                "Try a loss"
                <Icon name={if @is_trying { icons.chevron_up } else { icons.chevron_down }}/>
              </button>
            </header>
            if @is_trying {
              <OwnTrial
                holdings={@holdings}
                currency={@invitation.risk.currency}
                loss={edit @loss}
              />
            }
          </section>
        }
        for position, _ in @invitation.layers key position {
          <LayerCard invitation={@invitation} position={position}/>
        }
      </div>
    </div>
  </main>
}

fn note_on(invitation: Invitation) -> Text {
  secrecy = match invitation.stage {
    :closed(_) => "Quoting has closed, and no other insurer will ever see your quotes."
    :canceled(_) => "Neither they nor any other insurer will ever see your quotes."
    else => "No other insurer will see your quotes, and the broker only sees their terms at closing, which they may bring forward."
  }

  "{invitation.broker} is the broker. {secrecy}"
}

// The layer in each of their rounds that offered it.
fn offers_of(invitation: Invitation, position: Int) -> List<OwnLayer> {
  invitation.rounds.flat_map(round => round.layers.filter(own => own.position == position))
}

fn signed_in(offers: [OwnLayer]) -> List<OwnLayer> { offers.filter(own => (own.signed else 0) > 0) }

// Their lines on one layer count as one share.
fn held_in(offers: [OwnLayer]) -> Share { offers.sum(own => own.signed else 0) }

fn holdings_of(invitation: Invitation) -> List<Holding> {
  positions_of(invitation.layers).map(position => Holding {
    layer: invitation.layers[position],
    share: held_in(offers_of(invitation, position)),
  })
}

fn premium_of(own: OwnLayer) -> Money { share_of(own.terms?.price else 0, own.signed else 0) }

view Totals(invitation: Invitation) {
  live lines = signed_in(invitation.rounds.flat_map(round => round.layers))
  live most = most_in_all(holdings_of(invitation))
  live currency = invitation.risk.currency

  if @lines.size > 1 {
    <dl class="card figures totals">
      <div><dt>"Your premium in all"</dt><dd>{@currency.full(@lines.sum(premium_of))}</dd></div>
      <div><dt>"Most you'd pay in all"</dt><dd>{@currency.full(@most)}</dd></div>
    </dl>
  }
}

// The rest of each layer is left blank, since even a gap would tell them what others have taken.
view OwnTower(invitation: Invitation, loss: Amount?) {
  <TowerDrawing layers={invitation.layers} currency={invitation.risk.currency} loss={loss}>
    view blocks(position) {
      for own in offers_of(invitation, position) key own.own_round {
        is_current =
          invitation.stage is not :closed(_) and own.own_round == invitation.rounds.size - 1
        if own.signed is some(signed) {
          if signed > 0 { <Block label="Your line" share={signed} class="tint-0"/> }
        } else if is_current and own.terms is some(terms) {
          <Block label="Your quote" share={terms.share} class="tint-0"/>
        }
      }
      <div class="block sealed"></div>
    }
  </TowerDrawing>
}

view LayerCard(invitation: Invitation, position: Int) {
  live name = layer_name(position)
  live layer = invitation.layers[position]
  live currency = invitation.risk.currency
  live offers = offers_of(invitation, position)
  live lines = signed_in(@offers)
  live on_offer = @offers.first_where(own => own.open is not none)

  <section class="card stack layer" aria-label={@name}>
    <header class="row">
      <h2>"{@name} " <small class="muted">{@layer.label(@currency)}</small></h2>
      if @on_offer is some(own) and own.open is some(open) {
        <span class="badge primary">"{percent(open)} open"</span>
      } else if @offers.any(own => own.signed is not none) {
        <span class="badge end" class.success={not @lines.is_empty()}>
          if @lines.is_empty() { "Not signed" } else { "Signed" }
        </span>
      }
      if @offers.last() is some(own) {
        <QuoteButtons key={own.own_round} own={own} currency={@currency}/>
      }
    </header>
    if not @lines.is_empty() {
      <SignedShare layer={@layer} lines={@lines} currency={@currency}/>
    }
    for own in @offers key own.own_round {
      terms = own.terms else continue
      if invitation.rounds.size > 1 {
        <p class="muted outcome">
          {outcome_of(own, invitation.rounds[own.own_round].stage, @currency)}
        </p>
      }
      <QuotedTerms terms={terms} currency={@currency}/>
    }
    if @offers.all(own => own.terms is none) {
      <p class="muted">
        if @offers.is_empty() { "You weren't asked to quote here. " } else { "No quote from you. " }
        "This layer pays the part of a loss from {@currency.short(@layer.from)} to {@currency.short(@layer.to)}."
      </p>
    }
  </section>
}

// An insurer knows a round by its date, since its number would tell them of others.
fn outcome_of(own: OwnLayer, stage: Stage, currency: Currency) -> Text {
  match stage {
    :closed(at) if own.signed is some(signed) and signed > 0 => "Signed on {locale.date_time(at)} for {percent(signed)}, at a premium of {currency.full(premium_of(own))}"
    :closed(at) => "Not signed on {locale.date_time(at)}"
    :canceled(at) => "Canceled on {locale.date_time(at)}, and never opened"
    else => "Sealed until closing"
  }
}

// The dialog outlasts the buttons, so that whoever is typing at the deadline is told why it's too
// late.
view QuoteButtons(own: OwnLayer, currency: Currency) {
  live name = layer_name(own.position)
  live decision = calls.deciding_on(own)
  var is_quoting = false

  action withdraw() {
    skip if running

    detail = "You can send another until the deadline."
    if await dialog.confirm(
      "Withdraw your {@name} quote?",
      detail: detail,
      accept: "Withdraw quote",
    ) {
      await Server.quoting.withdraw(@decision.seen)
    }
  }

  if own.open is not none and own.terms is none {
    <button class="end" aria-label="Quote on {@name}" on.click={@is_quoting = true}>"Quote"</button>
  } else if own.open is not none {
    <div class="row end">
      <button class="ghost" aria-label="Withdraw from {@name}" on.click={withdraw()}>
        "Withdraw"
      </button>
      <button aria-label="Change {@name} quote" on.click={@is_quoting = true}>"Change"</button>
    </div>
  }
  if @is_quoting {
    <QuoteDialog own={own} currency={currency} on.close={@is_quoting = false}/>
  }
}

view QuotedTerms(terms: Terms, currency: Currency) {
  <dl class="figures">
    <div><dt>"Price for 100%"</dt><dd>{currency.full(terms.price)}</dd></div>
    <div><dt>"Share offered"</dt><dd>{percent(terms.share)}</dd></div>
    <div><dt>"Smallest share"</dt><dd>{percent(terms.minimum)}</dd></div>
  </dl>
}

view SignedShare(layer: Layer, lines: List<OwnLayer>, currency: Currency) {
  live held = held_in(lines)

  <dl class="figures signed">
    <div>
      <dt>
        if lines.size == 1 { "Your line" } else { "Your {lines.size} lines" }
      </dt>
      <dd>{percent(@held)}</dd>
    </div>
    <div><dt>"Your premium"</dt><dd>{currency.full(lines.sum(premium_of))}</dd></div>
    <div><dt>"Most you'd pay"</dt><dd>{currency.full(most_for_share(layer, @held))}</dd></div>
  </dl>
}
