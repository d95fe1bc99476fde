// Plays generated steps on the real server and on a plain model that was written from NOTES.md, and
// compares what's accepted and what everyone then sees. The proofs say that bad changes are
// refused, and this is what says that the right ones go through.
import calls { Edit, Seen }
import test_tabs { css }
import server/scenarios { TestClient, kill, start, wait }
import ../share/money { Money }
import ../share/placement { Status }
import ../share/quotes { Terms }
import ../share/rounds { Lot }
import ../share/shares { Percent }
import ./closing
import ./helpers/requests { layer_seen_by, save_layers, seen }
import ./helpers/scenes { Scene, drafted }
import ./helpers/screens { try_loss }
import ./helpers/values { terms_of }
import ./main { play }
import ./market
import ./placements
import ./quoting

with scenarios

type Insurer = ace | bolt | cove

// With so few values, quotes often tie, and often don't all fit. A price of 0 has to be refused.
data Bid { price: Int, share: Int, minimum: Int }

table Offer  | bid: Bid {
  cheap_70   | Bid { price: 1, share: 70, minimum: 0 }
  cheap_firm | Bid { price: 1, share: 60, minimum: 60 }
  fair_50    | Bid { price: 2, share: 50, minimum: 30 }
  fair_firm  | Bid { price: 2, share: 45, minimum: 41 }
  fair_20    | Bid { price: 2, share: 20, minimum: 0 }
  dear_15    | Bid { price: 3, share: 15, minimum: 5 }
  free       | Bid { price: 0, share: 10, minimum: 0 }
}

type Position = Int where 0 <= it <= 1

// What a round does with a layer.
table Ask  | lot: Lot? {
  left_out | none
  uncapped | Lot {}
  up_to_2  | Lot { cap: 2 }
}

data Plan { primary: Ask, excess: Ask, ace: Bool, bolt: Bool, cove: Bool }

fn Plan.panel(self) -> List<Insurer> { Insurer.all.filter(it => [@ace, @bolt, @cove][Int(it)]) }

type Step =
  | add_to_draft(Insurer)
  | invite(Insurer)
  | uninvite(Insurer)
  | open
  | open_round(Plan)
  | quote(Insurer, Position, Offer)
  | withdraw(Insurer, Position)
  | extend
  | cancel
  | close
  | let_an_hour_pass
  | restart

data Sent { insurer: Insurer, position: Int, bid: Bid }

// `quotes` is in the order that they were sent.
data Round {
  status: Status = :draft,
  asks: List<Ask>,
  panel: List<Insurer> = [:ace, :bolt, :cove],
  quotes: List<Sent> = [],
}

data Model { hours_left: Int = 0, rounds: List<Round> }

fn Round.bid_of(self, insurer: Insurer, position: Int) -> Bid? {
  @quotes.first_where(sent => sent.insurer == insurer and sent.position == position)?.bid
}

fn Round.is_known_to(self, insurer: Insurer) -> Bool {
  @status is not :draft and @panel.has(insurer)
}

fn Model.latest(self) -> Round { @rounds[@rounds.size - 1] }

fn Model.allows(self, step: Step) -> Bool {
  Round { status, asks, panel, .. } = @latest()
  match step {
    :add_to_draft(insurer) => status is :draft or @rounds.any(round => round.panel.has(insurer))
    :invite(_) => status is :open
    :uninvite(_) => status is :draft
    :open => status is :draft and not panel.is_empty()
    :open_round(plan) => {
      chosen = [0, 1].filter(position => [plan.primary, plan.excess][position] is not :left_out)
      @rounds[0].status is :closed
        and status is not :open
        and not plan.panel().is_empty()
        and not chosen.is_empty()
        and chosen.all(position => @left(position) > 0)
    }
    :quote(insurer, position, offer) => @allows(:withdraw(insurer, position))
      and offer.bid.price > 0
      and offer.bid.share <= @left(position)
    :withdraw(insurer, position) =>
      status is :open and panel.has(insurer) and asks[position] is not :left_out
    :extend | :cancel | :close => status is :open
    :let_an_hour_pass | :restart => true
  }
}

fn Model.apply(edit self, step: Step) {
  if step is :open_round(plan) {
    @rounds.push(Round { asks: [plan.primary, plan.excess, :left_out], panel: plan.panel() })
  }

  edit round = @rounds[@rounds.size - 1]
  match step {
    :add_to_draft(insurer) => if round.status is :draft and not round.panel.has(insurer) {
      round.panel.push(insurer)
    }
    :invite(insurer) => if not round.panel.has(insurer) { round.panel.push(insurer) }
    :uninvite(insurer) => round.panel.retain(it => it != insurer)
    :open | :open_round(_) => {
      round.status = :open
      @hours_left = 2
    }
    :quote(insurer, position, offer) => if round.bid_of(insurer, position) != offer.bid {
      round.quotes.retain(sent => sent.insurer != insurer or sent.position != position)
      round.quotes.push(Sent { insurer, position, bid: offer.bid })
    }
    :withdraw(insurer, position) =>
      round.quotes.retain(sent => sent.insurer != insurer or sent.position != position)
    :extend => @hours_left += 1
    :cancel => round.status = :canceled
    :close => round.status = :closed
    :let_an_hour_pass => {
      @hours_left -= 1
      if round.status is :open and @hours_left == 0 { round.status = :closed }
    }
    :restart => {}
  }
}

// Who is signed for what on a layer, and in which round, in the order that they were considered.
fn Model.lines(self, position: Int) -> List<(Int, Insurer, Int)> {
  var lines = List<(Int, Insurer, Int)>(), left = 100
  for number, round in @rounds {
    for price in 1..=3 {
      for sent in round.quotes {
        if round.status is not :closed or sent.position != position or sent.bid.price != price {
          continue
        }

        var share = sent.bid.share
        if share > left { share = left }
        if share < sent.bid.minimum { share = 0 }
        if round.asks[position] is :up_to_2 and price > 2 { share = 0 }
        left -= share
        lines.push((number, sent.insurer, share))
      }
    }
  }

  lines
}

fn Model.left(self, position: Int) -> Int { 100 - @lines(position).sum(line => line.2) }

// What an insurer pays on each layer that they're signed on, for a loss of 14m. That has 9m in the
// first layer, and 4m in the second.
fn Model.costs_to(self, insurer: Insurer) -> List<Int> {
  var costs = List<Int>()
  for position, part in [9_000_000, 4_000_000] {
    share = @lines(position).filter(line => line.1 == insurer).sum(line => line.2)
    if share > 0 { costs.push(part * share / 100) }
  }

  costs
}

fn status_after(rounds: [Round]) -> Status {
  for status in [Status.draft, :open, :closed] {
    if rounds.any(round => round.status == status) { return status }
  }

  :canceled
}

// ## The real server

data Market { scene: Scene, insurer_ids: List<Text> }

fn Market.client(self, insurer: Insurer) -> TestClient {
  match insurer {
    :ace => @scene.ace
    :bolt => @scene.bolt
    :cove => @scene.cove
  }
}

fn terms_for(bid: Bid) -> Terms {
  terms_of(Money(bid.price), Percent(bid.share), Percent(bid.minimum))
}

// Each call is made as from a screen that's up to date. A round opens for 90 minutes.
fn Market.attempt(self, step: Step, model: Model) {
  Scene { id, bea, .. } = @scene
  number = model.rounds.size - 1
  match step {
    :add_to_draft(insurer) => bea.send(Server.market.add_to_draft(id, [@insurer_ids[Int(insurer)]]))
    :invite(insurer) => bea.send(Server.market.invite(id, number, [@insurer_ids[Int(insurer)]]))
    :uninvite(insurer) => bea.send(Server.market.uninvite(id, @insurer_ids[Int(insurer)]))
    :open => bea.send(Server.market.open(seen(bea, id), Clock.now() + 90m))
    :open_round(plan) => {
      insurer_ids = plan.panel().map(insurer => @insurer_ids[Int(insurer)])
      lots = [plan.primary, plan.excess, :left_out].map(ask => ask.lot)
      bea.send(Server.market.open_round(seen(bea, id), lots, insurer_ids, Clock.now() + 90m))
    }
    :quote(insurer, position, offer) => {
      own_round = max(0, model.rounds.count(round => round.is_known_to(insurer)) - 1)
      change = Edit<Terms?>.of(
        model.latest().bid_of(insurer, position).map(terms_for),
        terms_for(offer.bid),
      )
      _ = @client(insurer).send(Server.quoting.send(id, own_round, position, change))
    }
    :withdraw(insurer, position) => {
      shown = layer_seen_by(@client(insurer), id, position)
      @client(insurer).send(Server.quoting.withdraw(Seen.of(shown)))
    }
    :extend => {
      deadline = seen(bea, id).value.stage.closing() else Clock.now()
      bea.send(Server.market.extend(id, number, deadline + 1h))
    }
    :cancel => bea.send(Server.market.cancel(id, number))
    :close => bea.send(Server.closing.close_now(seen(bea, id)))
    :let_an_hour_pass => wait(1h)
    :restart => {
      kill()
      start([])
    }
  }
}

fn Market.accepts(self, step: Step, model: Model) -> Bool {
  @attempt(step, model) catch refusal {
    expect refusal.kind is :invalid | :not_found
    return false
  }

  true
}

fn Market.expect_to_show(self, model: Model) {
  Scene { id, bea, .. } = @scene
  overview = seen(bea, id).value
  latest = model.latest()
  expect overview.stage.status() == status_after(model.rounds)
  expect overview.rounds.map(it => (it.stage.status(), it.lots))
    == model.rounds.map(it => (it.status, it.asks.map(ask => ask.lot)))
  expect overview.latest_invitees.map(invitee => (invitee.id, invitee.quoted))
    == latest.panel.map(insurer => {
      (@insurer_ids[Int(insurer)], [0, 1].filter(it => latest.bid_of(insurer, it) is not none))
    })

  filled = bea.send(Server.placements.filled_tower(id))
  expect (filled is not none) == (model.rounds[0].status is :closed)
  for position, layer in filled else [] {
    expect layer.lines.map(line => (line.round_number, line.quote.insurer_id, Percent(line.signed)))
      == model.lines(position)
        .map(((number, insurer, share)) => (number, @insurer_ids[Int(insurer)], Percent(share)))
  }

  for insurer in Insurer.all { @expect_to_show_insurer(insurer, model) }
}

fn Market.expect_to_show_insurer(self, insurer: Insurer, model: Model) {
  numbers =
    List.filled_by(model.rounds.size, it => it).filter(it => model.rounds[it].is_known_to(insurer))
  invitations = @client(insurer).send(Server.quoting.list())
  expect invitations.size == min(1, numbers.size)
  invitation = invitations.first() else return
  expect invitation.rounds.size == numbers.size
  expect invitation.stage.status() == status_after(numbers.map(it => model.rounds[it]))
  for own_round, number in numbers {
    (round, shown) = (model.rounds[number], invitation.rounds[own_round].layers)
    expect shown.map(own => own.position) == [0, 1, 2].filter(it => round.asks[it] is not :left_out)
    for own in shown {
      expect own.terms == round.bid_of(insurer, own.position).map(terms_for)
      line = model.lines(own.position).first_where(it => it.0 == number and it.1 == insurer)
      expect own.signed == line.map(it => Percent(it.2))
      expect own.open
        == if round.status is :open { Percent(model.left(own.position)) } else { none }
    }
  }
}

fn Market.expect_trial_to_show(self, insurer: Insurer, model: Model) {
  (tab, costs) = (@client(insurer).open_tab("/invitations/{@scene.id}"), model.costs_to(insurer))
  expect tab.is_visible("Try a loss") == not costs.is_empty()
  if costs.is_empty() { return }

  try_loss(tab, "14m")
  expect tab.texts(css(".own-payments td:last-child")) == costs.map(it => "${it.with_commas()}.00")
  expect tab.texts(css(".balance dd")) == ["${costs.sum().with_commas()}"]
}

type Steps = List<Step> where it.size <= 8
type Quotes = List<(Insurer, Position, Offer)> where it.size <= 10

fn quoting(quotes: Quotes) -> List<Step> {
  quotes.map(((insurer, position, offer)) => :quote(insurer, position, offer))
}

fn played(is_capped: Bool, steps: [Step]) -> (Market, Model) {
  scene = drafted()
  shown = seen(scene.bea, scene.id).value
  first: Ask = if is_capped { :up_to_2 } else { :uncapped }
  save_layers(scene.bea, scene.id, shown.layers, caps: [first.lot?.cap])
  market = Market { scene, insurer_ids: shown.latest_invitees.map(invitee => invitee.id) }
  var model = Model { rounds: [Round { asks: [first, :uncapped, :uncapped] }] }
  for step in steps {
    expect market.accepts(step, model) == model.allows(step)
    if model.allows(step) { model.apply(step) }
    wait(1s)
    market.expect_to_show(model)
  }

  (market, model)
}

fn expect_to_agree(is_capped: Bool, steps: [Step]) {
  play(() => { _ = played(is_capped, steps) })
}

// Steps that are all drawn alike seldom reach a tower with quotes in it, so they go around a round
// of quoting. The last one ends the round if nothing else has.
test "the server agrees with a plain model" (
  is_capped: Bool,
  early: Steps,
  quotes: Quotes,
  late: Steps,
) {
  set_time_limit(5m)
  expect_to_agree(is_capped, early + [:open] + quoting(quotes) + late + [:close])
}

type Further = List<(Plan, Quotes, Step)> where it.size <= 3

fn in_rounds(quotes: Quotes, further: Further) -> List<Step> {
  var steps: List<Step> = [Step.open] + quoting(quotes) + [:close]
  for (plan, more, other) in further {
    steps += [Step.open_round(plan)] + quoting(more) + [other, :close]
  }

  steps
}

test "the server agrees with a plain model over further rounds" (
  is_capped: Bool,
  quotes: Quotes,
  further: Further,
) {
  set_time_limit(5m)
  expect_to_agree(is_capped, in_rounds(quotes, further))
}

// The last further round isn't closed, so its quotes may still be sealed.
test "an insurer's trial agrees with a plain model" (
  insurer: Insurer,
  quotes: Quotes,
  further: Further,
) with test_tabs {
  set_time_limit(5m)
  steps = in_rounds(quotes, further)
  play(() => {
    (market, model) = played(false, steps[..steps.size - min(1, further.size)])
    market.expect_trial_to_show(insurer, model)
  })
}
