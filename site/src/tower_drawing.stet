// Draws a tower. Each band's height follows its size, though a thin one is made tall enough to
// read.
import ../../share/layers { Layer, layer_name, top_of }
import ../../share/money { Amount, Currency }
import ../../share/shares { Share, percent }

type BandKind = layer(position: Int) | deductible | hole

data Band { from: Amount, to: Amount, kind: BandKind }

// Every band from nothing to the top of the tower, highest first.
fn bands_of(layers: [Layer]) -> List<Band> {
  var bands = List<Band>()
  for position, layer in layers {
    below = top_of(layers[..position])
    if below < layer.from {
      kind: BandKind = if position == 0 { :deductible } else { :hole }
      bands.push(Band { from: below, to: layer.from, kind })
    }

    bands.push(Band { from: layer.from, to: layer.to, kind: :layer(position) })
  }

  bands.reversed()
}

// `blocks` draws what's inside the layer at a position. If there's a `loss`, a line marks its
// level, and all that it doesn't reach is faded.
pub view TowerDrawing(
  layers: List<Layer>,
  currency: Currency,
  loss: Amount? = none,
  blocks: view(Int),
) {
  live top = F64(top_of(layers))
  live bands = bands_of(layers)
  live widest_level = @bands.map(band => currency.short(band.to).char_count()).max() else 0

  <figure class="tower" aria-label="The tower" style.--levels="{@widest_level + 1}ch">
    if loss is some(amount) and amount > top_of(layers) {
      <div class="overflow">
        <div class="bar"><span class="loss-line"><b>"Loss {currency.short(amount)}"</b></span></div>
      </div>
    }
    for band in @bands key band.from.units {
      height = 100.0 * F64(band.to - band.from) / @top
      <div class="band" class.tall={height >= 20.0} style.flex-grow={height}>
        <span class="level">{currency.short(band.to)}</span>
        <div class="bar">
          match band.kind {
            :layer(position) => blocks(position)
            :deductible => <div class="block retained">"Deductible"</div>
            :hole => <div class="block gap"><b>"No layer"</b></div>
          }
          if loss is some(amount) {
            <Unreached band={band} loss={amount} currency={currency}/>
          }
        </div>
        <div class="caption">
          if band.kind is :layer(position) {
            <b>{layer_name(position)}</b>
            <small>{layers[position].label(currency)}</small>
          }
        </div>
      </div>
    }
    <div class="ground">
      <span class="level">{currency.short(0)}</span>
      <div class="ruler" aria-hidden="true">
        <span>"0%"</span>
        <span>"50%"</span>
        <span>"100%"</span>
      </div>
    </div>
    <figcaption>
      "“xs” means “in excess of”. Thin bands are drawn taller, so that they can be read."
    </figcaption>
  </figure>
}

view Unreached(band: Band, loss: Amount, currency: Currency) {
  live fraction = F64(band.to - loss.clamp(band.from, band.to)) / F64(band.to - band.from)

  <div class="unreached" style.height="{100.0 * @fraction}%">
    if band.from < loss <= band.to {
      <span class="loss-line"><b>"Loss {currency.short(loss)}"</b></span>
    }
  </div>
}

// A share of a layer, drawn to scale. One that's too narrow for its words has them in a tooltip.
pub view Block(label: Str, share: Share, ...div) {
  <div class="block" style.width="{F64(share)}%" data-tip="{label}: {percent(share)}" ...>
    <b class.sr-only={share < 10}>{label}</b>
    " "
    <span class.sr-only={share < 7}>{percent(share)}</span>
  </div>
}

// A tower that has nothing in its layers yet.
pub view TowerOutline(layers: List<Layer>, currency: Currency) {
  if layers.is_empty() {
    <p class="empty">"The tower will be drawn here once it has a layer."</p>
  } else {
    <TowerDrawing layers={layers} currency={currency}>
      view blocks(position) {
        <div class="block vacant">"{currency.short(layers[position].limit())} to place"</div>
      }
    </TowerDrawing>
  }
}
