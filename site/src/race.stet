// The race card, which has a lane for each ring.
import icons { Icon }
import extra/sortable { Sortable }
import ./portrait { Portrait }
import ./rules/commentary
import ./rules/disc { Ring, Tint }
import ./rules/drift { max_drift, max_slots, min_slots, notches }
import ./slider { Slider }
import ./state/gesture
import ./state/selection
import ./state/studio

fn add_ring() {
  ring = studio.disc.blank_ring() else return
  studio.apply(:add(ring))
  selection.select(ring.tint)
}

fn move_ring(tint: Tint, to: Int) {
  studio.apply(:move(tint, to))
  selection.select(tint)
}

pub view Race() {
  <section class="panel" aria-label="The race">
    <header>
      <h2>"The race"</h2>
      <label class="slots">
        "Slots"
        <select value={studio.disc.slots} on.change={studio.apply(:slots(value))}>
          for slots in min_slots..=max_slots { <option value={slots}>{slots}</option> }
        </select>
      </label>
      <button class="small" disabled={studio.disc.blank_ring() is none} on.click={add_ring()}>
        <Icon name={icons.plus}/>"Add a ring"
      </button>
    </header>
    <Sortable
      class="lanes"
      items={studio.disc.rings}
      id={ring => ring.tint}
      name={ring => commentary.name(ring)}
      label="Rings, from the rim inward"
      by_handle_only
      on.move={move_ring(value.id, value.to.index)}
    >
      view row(ring) { <Lane ring={ring}/> }
    </Sortable>
    <p class="outlook" role="status">{commentary.outlook(studio.disc)}</p>
  </section>
}

view Lane(ring: Ring) {
  live name = commentary.name(ring)
  live is_selected = selection.ring.tint == ring.tint

  <div class="lane" class.selected={@is_selected}>
    <button
      class="plain runner"
      aria-label="Edit {@name}"
      aria-pressed={@is_selected}
      on.click={selection.select(ring.tint)}
    >
      <span class="portrait" style.background-color={ring.tint.color}>
        <Portrait drawing={ring.animal.drawing}/>
      </span>
      <span class="title">
        <strong>{@name}</strong>
        <small class="count muted">"{studio.disc.copies(ring)} copies"</small>
      </span>
      <small class="pace muted">{commentary.pace(studio.disc, ring)}</small>
    </button>
    <div class="track">
      <Slider
        class="drift"
        aria-label="Drift of {@name}"
        aria-valuetext={commentary.pace(studio.disc, ring)}
        min={-max_drift}
        max={max_drift}
        amount={ring.drift}
        on.slide={gesture.show_control(:ring(ring.tint, :drift(value)))}
        on.settle={gesture.end_if_held(:control)}
      />
      <Notches chosen={studio.disc.copies(ring)}/>
    </div>
    <button
      class="icon ghost small remove"
      aria-label="Remove {@name}"
      data-tip="Remove this ring"
      disabled={studio.disc.rings.size == 1}
      on.click={studio.apply(:remove(ring.tint))}
    >
      <Icon name={icons.x}/>
    </button>
  </div>
}

// Marks the drifts that whole numbers of copies can give.
view Notches(chosen: Int) {
  <div class="notches" aria-hidden="true">
    for notch in notches(studio.disc.slots) {
      <span
        class.chosen={notch.copies == chosen}
        style.left="{50.0 + 50.0 * notch.drift / F64(max_drift)}%"
      >
        {notch.copies}
      </span>
    }
  </div>
}
