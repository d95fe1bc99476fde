// Plays generated steps on the real server and on a plain model that was written from NOTES.md, and
// compares what's accepted and what everyone then sees. The proofs say that bad changes are
// refused, and this is what says that the right ones go through.
import calls { Edit, Seen }
import server/scenarios { TestClient, kill, start, wait }
import ../share/money { Money }
import ../share/placement { Status }
import ../share/quotes { Terms }
import ../share/shares { Percent }
import ./main { play }
import ./market { Scene, drafted }
import ./placements { seen }
import ./quoting { layer_seen_by, terms_of }
import ./closing

with scenarios

type Insurer = ace | bolt | cove

// With so few values, quotes often tie, and often don't all fit. A price of 0 has to be refused.
data Bid { price: Int, share: Int, minimum: Int }

table Offer  | bid: Bid {
  cheap_70   | Bid { price: 1, share: 70, minimum: 0 }
  cheap_firm | Bid { price: 1, share: 60, minimum: 60 }
  fair_50    | Bid { price: 2, share: 50, minimum: 30 }
  fair_firm  | Bid { price: 2, share: 45, minimum: 41 }
  dear_15    | Bid { price: 3, share: 15, minimum: 5 }
  free       | Bid { price: 0, share: 10, minimum: 0 }
}

type Position = Int where 0 <= it <= 1

type Step =
  | invite(Insurer)
  | uninvite(Insurer)
  | open
  | quote(Insurer, Position, Offer)
  | withdraw(Insurer, Position)
  | extend
  | cancel
  | close
  | let_an_hour_pass
  | restart

data Sent { insurer: Insurer, position: Int, bid: Bid }

// `quotes` is in the order that they were sent.
data Model {
  status: Status = :draft,
  hours_left: Int = 0,
  panel: List<Insurer> = [:ace, :bolt, :cove],
  quotes: List<Sent> = [],
}

fn Model.bid_of(self, insurer: Insurer, position: Int) -> Bid? {
  @quotes.first_where(sent => sent.insurer == insurer and sent.position == position)?.bid
}

fn Model.allows(self, step: Step) -> Bool {
  match step {
    :invite(_) => @status is :draft | :open
    :uninvite(_) => @status is :draft
    :open => @status is :draft and not @panel.is_empty()
    :quote(insurer, _, offer) => @status is :open and @panel.has(insurer) and offer.bid.price > 0
    :withdraw(insurer, _) => @status is :open and @panel.has(insurer)
    :extend | :cancel | :close => @status is :open
    :let_an_hour_pass | :restart => true
  }
}

fn Model.apply(edit self, step: Step) {
  match step {
    :invite(insurer) => if not @panel.has(insurer) { @panel.push(insurer) }
    :uninvite(insurer) => @panel.retain(it => it != insurer)
    :open => {
      @status = :open
      @hours_left = 2
    }
    :quote(insurer, position, offer) => if @bid_of(insurer, position) != offer.bid {
      @apply(:withdraw(insurer, position))
      @quotes.push(Sent { insurer, position, bid: offer.bid })
    }
    :withdraw(insurer, position) =>
      @quotes.retain(sent => sent.insurer != insurer or sent.position != position)
    :extend => @hours_left += 1
    :cancel => @status = :canceled
    :close => @status = :closed
    :let_an_hour_pass => {
      @hours_left -= 1
      if @status is :open and @hours_left == 0 { @status = :closed }
    }
    :restart => {}
  }
}

// Who is signed for what on a layer, in the order that they were considered.
fn Model.lines(self, position: Int) -> List<(Insurer, Int)> {
  var lines = List<(Insurer, Int)>(), left = 100
  for price in 1..=3 {
    for sent in @quotes {
      if @status is not :closed or sent.position != position or sent.bid.price != price { continue }
      var share = sent.bid.share
      if share > left { share = left }
      if share < sent.bid.minimum { share = 0 }
      left -= share
      lines.push((sent.insurer, share))
    }
  }

  lines
}

// ## The real server

data Market { scene: Scene, insurer_ids: List<Text> }

fn Market.client(self, insurer: Insurer) -> TestClient {
  match insurer {
    :ace => @scene.ace
    :bolt => @scene.bolt
    :cove => @scene.cove
  }
}

fn terms_for(bid: Bid) -> Terms {
  terms_of(Money(bid.price), Percent(bid.share), Percent(bid.minimum))
}

// Each call is made as from a screen that's up to date. A placement opens for 90 minutes.
fn Market.attempt(self, step: Step, model: Model) {
  Scene { id, bea, .. } = @scene
  match step {
    :invite(insurer) => bea.send(Server.market.invite(id, 0, [@insurer_ids[Int(insurer)]]))
    :uninvite(insurer) => bea.send(Server.market.uninvite(id, @insurer_ids[Int(insurer)]))
    :open => bea.send(Server.market.open(seen(bea, id), Clock.now() + 90m))
    :quote(insurer, position, offer) => {
      change = Edit<Terms?>.of(model.bid_of(insurer, position).map(terms_for), terms_for(offer.bid))
      _ = @client(insurer).send(Server.quoting.send(id, 0, position, change))
    }
    :withdraw(insurer, position) => {
      shown = layer_seen_by(@client(insurer), id, position)
      @client(insurer).send(Server.quoting.withdraw(Seen.of(shown)))
    }
    :extend => {
      deadline = seen(bea, id).value.stage.closing() else Clock.now()
      bea.send(Server.market.extend(id, 0, deadline + 1h))
    }
    :cancel => bea.send(Server.market.cancel(id, 0))
    :close => bea.send(Server.closing.close_now(seen(bea, id)))
    :let_an_hour_pass => wait(1h)
    :restart => {
      kill()
      start([])
    }
  }
}

fn Market.accepts(self, step: Step, model: Model) -> Bool {
  @attempt(step, model) catch refusal {
    expect refusal.kind is :invalid | :not_found
    return false
  }

  true
}

fn Market.expect_to_show(self, model: Model) {
  Scene { id, bea, .. } = @scene
  overview = seen(bea, id).value
  expect overview.stage.status() == model.status
  expect overview.panel.map(invitee => (invitee.id, invitee.quoted)) == model.panel.map(insurer => {
    (@insurer_ids[Int(insurer)], [0, 1].filter(it => model.bid_of(insurer, it) is not none))
  })

  filled = bea.send(Server.placements.filled_tower(id))
  expect (filled is not none) == (model.status is :closed)
  for position, layer in filled else [] {
    expect layer.lines.map(line => (line.quote.insurer_id, Percent(line.signed)))
      == model.lines(position)
        .map(((insurer, share)) => (@insurer_ids[Int(insurer)], Percent(share)))
  }

  for insurer in Insurer.all {
    invitations = @client(insurer).send(Server.quoting.list())
    expect invitations.size
      == if model.panel.has(insurer) and model.status is not :draft { 1 } else { 0 }
    for own in invitations.flat_map(invitation => invitation.rounds[0].layers) {
      expect own.terms == model.bid_of(insurer, own.position).map(terms_for)
      line = model.lines(own.position).first_where(it => it.0 == insurer)
      expect own.signed == line.map(it => Percent(it.1))
    }
  }
}

type Steps = List<Step> where it.size <= 8
type Quotes = List<(Insurer, Position, Offer)> where it.size <= 10

// Steps that are all drawn alike seldom reach a tower with quotes in it, so they go around a round
// of quoting. The last one ends the placement if nothing else has.
test "the server agrees with a plain model" (early: Steps, quotes: Quotes, late: Steps) {
  set_time_limit(5m)
  quoting_steps: List<Step> =
    quotes.map(((insurer, position, offer)) => :quote(insurer, position, offer))
  play(() => {
    scene = drafted()
    insurer_ids = seen(scene.bea, scene.id).value.panel.map(invitee => invitee.id)
    market = Market { scene, insurer_ids }
    var model = Model {}
    for step in early + [:open] + quoting_steps + late + [:close] {
      expect market.accepts(step, model) == model.allows(step)
      if model.allows(step) { model.apply(step) }
      wait(1s)
      market.expect_to_show(model)
    }
  })
}
