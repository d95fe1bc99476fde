// What a broker sees after closing: the filled tower, its gaps and what became of each quote.
import widgets/tabs
import ../../share/cover { Cover, cover_of }
import ../../share/money { Amount }
import ../../share/shares { percent }
import ../../share/tower { layers_of }
import ./cover_lists { GapList, SignedInsurers }
import ./loss_trial { LossTrial }
import ./quote_table { RoundQuotes }
import ./result { Result }
import ./schedule { DownloadButton }
import ./tower_drawing { Block, TowerDrawing }

table Topic | title: Str {
  cover     | "Gaps and insurers"
  loss      | "Try a loss"
}

pub view ClosedTower(result: Result) {
  live cover = cover_of(result.filled)
  var topic = Topic.cover
  var loss: Amount? = result.filled.first()?.layer.to

  <Totals result={result} cover={@cover}/>
  <div class="workspace">
    <div class="card drawing">
      <FilledTower result={result} loss={if @topic is :loss { @loss } else { none }}/>
    </div>
    <div class="card stack">
      <tabs.Tabs
        id="topics"
        aria-label="Topics"
        items={Topic.all}
        selected={@topic}
        on.select={@topic = value}
      >
        view label(item) { {item.title} }
      </tabs.Tabs>
      <tabs.Panel id="topics" class="stack">
        match @topic {
          :cover => {
            <GapList gaps={@cover.gaps} currency={result.currency}/>
            <SignedInsurers result={result}/>
          }
          :loss => <LossTrial result={result} loss={edit @loss}/>
        }
      </tabs.Panel>
    </div>
  </div>
  <section>
    <header><h2>"How each layer was filled"</h2><DownloadButton result={result}/></header>
    for number, round in result.rounds key number {
      if round.stage is not :open(_) { <RoundQuotes result={result} number={number}/> }
    }
  </section>
}

view Totals(result: Result, cover: Cover) {
  live currency = result.currency

  <dl class="stats">
    <div>
      <dt>"Cover placed"</dt>
      <dd>{@currency.full(cover.placed)}</dd>
      <dd>"{percent(cover.share_placed())} of the tower"</dd>
    </div>
    <div>
      <dt>"Left in gaps"</dt>
      <dd>{@currency.full(cover.unplaced())}</dd>
      <dd class.danger={not cover.gaps.is_empty()}>{cover.gaps.size.with_noun("gap", "gaps")}</dd>
    </div>
    <div>
      <dt>"Total premium"</dt>
      <dd>{@currency.full(result.filled.sum(filled => filled.premium()))}</dd>
      <dd>"Each at its own price"</dd>
    </div>
    <div>
      <dt>"Insurers signed"</dt>
      <dd>"{result.signed_insurers().size}"</dd>
      <dd>"of {result.invited_count()} invited"</dd>
    </div>
  </dl>
}

view FilledTower(result: Result, loss: Amount?) {
  live signed = result.signed_insurers()

  <TowerDrawing layers={layers_of(result.filled)} currency={result.currency} loss={loss}>
    view blocks(position) {
      filled = result.filled.get(position) else return
      for i, line in filled.lines.filter(it => it.signed > 0) key i {
        id = line.quote.insurer_id
        <Block
          label={result.label_of(id)}
          mark={@signed.find_where(it => it.id == id).map(at => at + 1)}
          share={line.signed}
          class="tint-{result.tint_of(id)}"
        />
      }
      if filled.gap() > 0 { <Block label="Gap" share={filled.gap()} class="gap"/> }
    }
  </TowerDrawing>
  <ol class="tower-key" aria-label="Insurers in the tower">
    for at, insurer in @signed {
      <li class="named">
        <i class="key-mark tint-{result.tint_of(insurer.id)}" data-mark="{at + 1}"></i>
        {insurer.label}
      </li>
    }
  </ol>
}
