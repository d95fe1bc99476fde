// The screen on which a broker sets out a draft's layers, beside a drawing that follows their
// typing.
import drafts
import editing { Draft }
import icons { Icon }
import router
import ../../share/layers { are_stacked, layer_name, max_layers, top_of }
import ../../share/overview { Overview }
import ../../share/rounds { CappedLayer, with_caps }
import ../../src/placements
import ./caps { CapHint }
import ./layout { FormFooter, Shell }
import ./tower_drawing { TowerOutline }

view LayersScreen(id: Text) at "/placements/{id}/layers" in Shell {
  live placement = await Server.placements.get(id)

  <title>"Layers for {@placement.risk.property}"</title>
  <main class="flow">
    <hgroup>
      <h1>"Set out the layers"</h1>
      <p>{@placement.risk.property}</p>
    </hgroup>
    <LayersEditor placement={@placement}/>
  </main>
}

view LayersEditor(placement: Overview) {
  var draft = Draft.of(with_caps(placement.layers, placement.first_round()))
  live currency = placement.risk.currency
  live typed = @draft.filter_map(row => row.value()?.layer()).sorted_by(layer => layer.from)

  // A new layer usually sits on top of the others.
  fn add_layer() {
    top = top_of(@typed)
    @draft.add().from.set(top)
    Window.focus("to-{@draft.size - 1}")
  }

  <div class="workspace">
    <div class="card drawing">
      if are_stacked(@typed) {
        <TowerOutline layers={@typed} currency={@currency}/>
      } else {
        <p class="alert warning">"Two layers overlap, so the tower can't be drawn."</p>
      }
    </div>
    <form
      class="card"
      edits={edit @draft}
      key={placement.id}
      on.submit={
        await Server.placements.set_layers(placement.id, form)
        router.push("/placements/{placement.id}")
      }
    >
      <p class="muted">
        "Each layer covers the part of a loss between two amounts, in {@currency.code}. You can type 500k or 2.5m. Whatever is below the first layer is the deductible."
      </p>
      <CapHint/>
      for i, _ in @draft key i {
        <LayerFields position={i} layer={edit @draft[i]} on.remove={_ = @draft.remove(i)}/>
      }
      <div>
        <button type="button" disabled={@draft.size >= max_layers} on.click={add_layer()}>
          <Icon name={icons.plus}/>
          "Add a layer"
        </button>
      </div>
      <drafts.Autosave name="layers"/>
      <FormFooter submit="Save layers" on.cancel={router.push("/placements/{placement.id}")}/>
    </form>
  </div>
}

view LayerFields(position: Int, edit layer: Draft<CappedLayer>, on.remove) {
  live name = layer_name(position)

  <div class="layer-fields">
    <b>{@name}</b>
    <div class="amounts">
      <div>
        <label>"From" <input aria-label="{@name} from" value={edit @layer.from} required/></label>
      </div>
      <div>
        <label>
          "To" <input id="to-{position}" aria-label="{@name} to" value={edit @layer.to} required/>
        </label>
      </div>
      <div>
        <label>
          "Cap"
          <input
            aria-label="{@name} cap"
            placeholder="None"
            value={edit @layer.cap}
            autocomplete="off"
          />
        </label>
      </div>
    </div>

    // The next layer takes this one's place, so the rest of a double click would remove that too.
    <button
      type="button"
      class="ghost icon"
      aria-label="Remove {@name}"
      on.click={if event.click_count <= 1 { on.remove() }}
    >
      <Icon name={icons.x}/>
    </button>
  </div>
}
