// Draws a tower. Each band's height follows its size, though a thin one is made tall enough to
// read.
import ../../share/layers { Layer, layer_name, top_of }
import ../../share/money { Amount, Currency }
import ../../share/shares { Share, percent }

type BandKind = layer(position: Int) | deductible | hole

data Band { from: Amount, to: Amount, kind: BandKind }

// Every band from nothing to the top of the tower, highest first.
fn bands_of(layers: [Layer]) -> List<Band> {
  var bands = List<Band>()
  for position, layer in layers {
    below = top_of(layers[..position])
    if below < layer.from {
      kind: BandKind = if position == 0 { :deductible } else { :hole }
      bands.push(Band { from: below, to: layer.from, kind })
    }

    bands.push(Band { from: layer.from, to: layer.to, kind: :layer(position) })
  }

  bands.reversed()
}

// The width of the longest of these, in digits. A comma takes half of one, and a letter may take
// more.
fn room_for(amounts: [Amount], currency: Currency) -> Int {
  texts = amounts.map(amount => currency.short(amount))
  widths = texts.map(text => text.char_count() - text.bytes.count(it => it is ',' | '.') / 2)
  (widths.max() else 0) + 1
}

// `blocks` draws what's inside the layer at a position. If there's a `loss`, a line marks its
// level, and all that it doesn't reach is faded.
pub view TowerDrawing(
  layers: List<Layer>,
  currency: Currency,
  loss: Amount? = none,
  blocks: view(Int),
) {
  live top = F64(top_of(layers))
  live bands = bands_of(layers)
  live levels = room_for(@bands.map(band => band.to), currency)
  live captions = room_for(layers.flat_map(layer => [layer.limit(), layer.from]), currency)

  <figure
    class="tower"
    aria-label="The tower"
    style.--levels="{@levels}ch"
    style.--captions="{@captions}ch"
  >
    // The label is kept out of the bands, where it would hide a name.
    if loss is some(amount) { <p class="loss-label">"Loss {currency.short(amount)}"</p> }
    if loss is some(amount) and amount > top_of(layers) {
      <div class="overflow"><div class="bar"><span class="loss-line"></span></div></div>
    }
    for band in @bands key band.from.units {
      height = 100.0 * F64(band.to - band.from) / @top
      <div class="band" class.tall={height >= 20.0} style.flex-grow={height}>
        <span class="level">{currency.short(band.to)}</span>
        <div class="bar">
          match band.kind {
            :layer(position) => blocks(position)
            :deductible => <div class="block retained">"Deductible"</div>
            :hole => <div class="block gap"><b>"No layer"</b></div>
          }
          if loss is some(amount) {
            <Unreached band={band} loss={amount}/>
          }
        </div>
        <div class="caption">
          if band.kind is :layer(position) {
            <b>{layer_name(position)}</b>
            <small>{layers[position].label(currency)}</small>
          }
        </div>
      </div>
    }
    <div class="ground">
      <span class="level">{currency.short(0)}</span>
      <div class="ruler" aria-hidden="true">
        <span>"0%"</span>
        <span>"50%"</span>
        <span>"100%"</span>
      </div>
    </div>
    <figcaption>
      "“xs” means “in excess of”. Thin bands are drawn taller, so that they can be read."
    </figcaption>
  </figure>
}

view Unreached(band: Band, loss: Amount) {
  live fraction = F64(band.to - loss.clamp(band.from, band.to)) / F64(band.to - band.from)

  <div class="unreached" style.height="{100.0 * @fraction}%"></div>
  if band.from < loss <= band.to {
    <span class="loss-line" style.top="{100.0 * @fraction}%"></span>
  }
}

// A share of a layer, drawn to scale. A narrow one has its words turned on end, and one under 5%
// has them in a tooltip. `mark` is a number that a key explains, for when the label is cut short.
pub view Block(label: Str, share: Share, mark: Int? = none, ...div) {
  // On a small desktop, a letter takes up to 3% of a layer's width.
  live is_narrow =
    share < 25 and F64(share) < 3.0 * F64(max(label.char_count(), percent(share).size) + 1)

  <div
    class="block"
    class.narrow-block={@is_narrow}
    class.one-line={@is_narrow and share < 12}
    style.width="{F64(share)}%"
    data-tip="{label}: {percent(share)}"
    ...
  >
    if mark is some(number) and share >= 5 { <i class="key-mark" data-mark="{number}"></i> }
    <b class.sr-only={share < 5}>{label}</b>
    " "
    <span class.sr-only={share < 5}>{percent(share)}</span>
  </div>
}

// A tower that has nothing in its layers yet.
pub view TowerOutline(layers: List<Layer>, currency: Currency) {
  if layers.is_empty() {
    <p class="empty">"The tower will be drawn here once it has a layer."</p>
  } else {
    <TowerDrawing layers={layers} currency={currency}>
      view blocks(position) {
        <div class="block vacant">"{currency.short(layers[position].limit())} to place"</div>
      }
    </TowerDrawing>
  }
}
