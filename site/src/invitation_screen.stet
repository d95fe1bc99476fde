// One placement, as an insurer sees it.
import icons { Icon }
import locale
import ../../share/invitation { Invitation, premium_for }
import ../../share/money { Amount }
import ../../share/own_loss { most_in_all }
import ../../src/quoting
import ./layer_card { LayerCard }
import ./layout { Description, Shell }
import ./own_trial { OwnTrial }
import ./stages { StageLine }
import ./tower_drawing { Block, TowerDrawing }

view InvitationScreen(id: Text) at "/invitations/{id}" in Shell {
  live invitation = await Server.quoting.get(id)
  live holdings = @invitation.holdings()
  var is_trying = false
  var loss: Amount? = @invitation.layers.first()?.to

  <title>{@invitation.risk.property}</title>
  <main class="flow">
    <hgroup>
      <h1>{@invitation.risk.property}</h1>
      <StageLine stage={@invitation.stage}/>
      <Description text={@invitation.risk.description}/>
    </hgroup>
    <div class="workspace">
      <div class="card drawing">
        <OwnTower invitation={@invitation} loss={if @is_trying { @loss } else { none }}/>
      </div>
      <div class="stack">
        <p class="alert"><Icon name={icons.lock}/>{note_on(@invitation)}</p>
        if @invitation.stage is :closed(_) and @invitation.latest().stage is :canceled(at) {
          <p class="alert warning">
            "The broker canceled a later round on {locale.date_time(at)}. Its quotes were never opened, and what was signed stands."
          </p>
        }
        <Totals invitation={@invitation}/>
        if @holdings.any(held => held.share > 0) {
          <section class="card stack" aria-label="What a loss would cost you">
            <header class="row">
              <h2>"What a loss would cost you"</h2>
              <button class="end" aria-expanded={@is_trying} on.click={@is_trying = not @is_trying}>
                "Try a loss"
                <Icon name={if @is_trying { icons.chevron_up } else { icons.chevron_down }}/>
              </button>
            </header>
            if @is_trying {
              <OwnTrial
                holdings={@holdings}
                currency={@invitation.risk.currency}
                loss={edit @loss}
              />
            }
          </section>
        }
        for position, _ in @invitation.layers key position {
          <LayerCard invitation={@invitation} position={position}/>
        }
      </div>
    </div>
  </main>
}

fn note_on(invitation: Invitation) -> Text {
  secrecy = match invitation.stage {
    :closed(_) => "Quoting has closed, and no other insurer will ever see your quotes."
    :canceled(_) => "Neither they nor any other insurer will ever see your quotes."
    else => "No other insurer will see your quotes, and the broker only sees their terms at closing, which they may bring forward."
  }

  "{invitation.broker} is the broker. {secrecy}"
}

view Totals(invitation: Invitation) {
  live lines = invitation.lines()
  live most = most_in_all(invitation.holdings())
  live currency = invitation.risk.currency

  if @lines.size > 1 {
    <dl class="card figures totals">
      <div><dt>"Your premium in all"</dt><dd>{@currency.full(premium_for(@lines))}</dd></div>
      <div><dt>"Most you'd pay in all"</dt><dd>{@currency.full(@most)}</dd></div>
    </dl>
  }
}

// The rest of each layer is left blank, since even a gap would tell them what others have taken.
view OwnTower(invitation: Invitation, loss: Amount?) {
  <TowerDrawing layers={invitation.layers} currency={invitation.risk.currency} loss={loss}>
    view blocks(position) {
      for own in invitation.layer_by_round(position) key own.own_round {
        is_current =
          invitation.stage is not :closed(_) and own.own_round == invitation.latest_own_round()
        if own.signed is some(signed) {
          if signed > 0 { <Block label="Your line" share={signed} class="tint-0"/> }
        } else if is_current and own.terms is some(terms) {
          <Block label="Your quote" share={terms.share} class="tint-0"/>
        }
      }
      <div class="block sealed"></div>
    }
  </TowerDrawing>
}
