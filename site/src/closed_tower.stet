// What a broker sees after closing: the filled tower, its gaps and what became of each quote.
import icons { Icon }
import widgets/tabs
import ../../share/cover { Cover, Gap, cover_of }
import ../../share/layers { layer_name }
import ../../share/money { Amount, Currency }
import ../../share/shares { percent }
import ../../share/tower { layers_of }
import ./loss_trial { LossTrial }
import ./quote_table { LayerQuotes }
import ./result { Result }
import ./tower_drawing { Block, TowerDrawing }

table Topic | title: Str {
  gaps      | "Gaps"
  loss      | "Try a loss"
}

pub view ClosedTower(result: Result) {
  live cover = cover_of(result.filled)
  var topic = Topic.gaps
  var loss: Amount? = result.filled.first()?.layer.to

  <Totals result={result} cover={@cover}/>
  <div class="workspace">
    <div class="card drawing">
      <FilledTower result={result} loss={if @topic is :loss { @loss } else { none }}/>
    </div>
    <div class="card stack">
      <tabs.Tabs
        id="topics"
        aria-label="Topics"
        items={Topic.all}
        selected={@topic}
        on.select={@topic = value}
      >
        view label(item) { {item.title} }
      </tabs.Tabs>
      <tabs.Panel id="topics" class="stack">
        match @topic {
          :gaps => <GapList gaps={@cover.gaps} currency={result.currency}/>
          :loss => <LossTrial result={result} loss={edit @loss}/>
        }
      </tabs.Panel>
    </div>
  </div>
  <section>
    <h2>"How each layer was filled"</h2>
    for position, filled in result.filled key position {
      <LayerQuotes result={result} position={position} filled={filled}/>
    }
  </section>
}

view Totals(result: Result, cover: Cover) {
  live currency = result.currency
  live signed_count = cover.by_insurer.count((id, _) => is_signed(result, id))

  <dl class="stats">
    <div>
      <dt>"Cover placed"</dt>
      <dd>{@currency.short(cover.placed)}</dd>
      <dd>"{percent(cover.share_placed())} of the tower"</dd>
    </div>
    <div>
      <dt>"Left uninsured"</dt>
      <dd>{@currency.short(cover.unplaced())}</dd>
      <dd class.danger={not cover.gaps.is_empty()}>{cover.gaps.size.with_noun("gap", "gaps")}</dd>
    </div>
    <div>
      <dt>"Total premium"</dt>
      <dd>{@currency.full(result.filled.sum(filled => filled.premium()))}</dd>
      <dd>"Each at its own price"</dd>
    </div>
    <div>
      <dt>"Insurers signed"</dt>
      <dd>"{@signed_count}"</dd>
      <dd>"of {result.panel.size} invited"</dd>
    </div>
  </dl>
}

fn is_signed(result: Result, insurer_id: Str) -> Bool {
  result.filled.any(filled => (filled.signed_for(insurer_id) else 0) > 0)
}

view FilledTower(result: Result, loss: Amount?) {
  <TowerDrawing layers={layers_of(result.filled)} currency={result.currency} loss={loss}>
    view blocks(position) {
      filled = result.filled.get(position) else return
      for line in filled.lines.filter(it => it.signed > 0) key line.quote.insurer_id {
        id = line.quote.insurer_id
        <Block label={result.name_of(id)} share={line.signed} class="tint-{result.tint_of(id)}"/>
      }
      if filled.gap() > 0 { <Block label="Gap" share={filled.gap()} class="gap"/> }
    }
  </TowerDrawing>
}

view GapList(gaps: List<Gap>, currency: Currency) {
  if gaps.is_empty() {
    <p class="alert success">
      <Icon name={icons.shield_check}/>
      "There are no gaps. Every layer is filled to 100%."
    </p>
  } else {
    <p class="muted">"Nobody insures these, so the client would bear them."</p>
    <ul class="list gaps">
      for gap in gaps.reversed() key gap.from.units {
        band = "from {currency.short(gap.from)} to {currency.short(gap.to)}"
        <li>
          <div>
            <b>
              if gap.position is some(position) { {layer_name(position)} } else { "Between layers" }
            </b>
            <small>"{percent(gap.share)} of any loss {band}"</small>
          </div>
          <b class="number danger">{currency.full(gap.amount)}</b>
        </li>
      }
    </ul>
  }
}
