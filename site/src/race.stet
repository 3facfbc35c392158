// The race card, which has a lane for each ring.
import ./portrait { Portrait }
import ./rules/commentary
import ./rules/disc { Ring }
import ./rules/drift { max_drift, max_slots, min_slots, notches }
import ./studio

pub view Race() {
  <section class="panel" aria-label="The race">
    <header>
      <h2>"The race"</h2>
      <label class="slots">
        "Slots"
        <select value={studio.disc.slots} on.change={studio.apply(:slots(value))}>
          for slots in min_slots..=max_slots { <option value={slots}>{slots}</option> }
        </select>
      </label>
    </header>
    for ring in studio.disc.rings { <Lane ring={ring}/> }
    <p class="outlook" role="status">{commentary.outlook(studio.disc)}</p>
  </section>
}

view Lane(ring: Ring) {
  live name = commentary.name(ring)
  live is_selected = studio.selected.tint == ring.tint

  <div class="lane" class.selected={@is_selected}>
    <button
      class="plain runner"
      aria-label="Edit {@name}"
      aria-pressed={@is_selected}
      on.click={studio.select(ring.tint)}
    >
      <span class="portrait" style.background-color={ring.tint.color}>
        <Portrait drawing={ring.animal.drawing}/>
      </span>
      <span class="title">
        <strong>{@name}</strong>
        <small class="count muted">"{studio.disc.copies(ring)} copies"</small>
      </span>
      <small class="pace muted">{commentary.pace(studio.disc, ring)}</small>
    </button>
    <div class="track">
      <input
        type="range"
        aria-label="Drift of {@name}"
        aria-valuetext={commentary.pace(studio.disc, ring)}
        min={-max_drift}
        max={max_drift}
        value={ring.drift}
        on.input={studio.try_out(:ring(ring.tint, :drift(value)))}
        on.change={studio.finish()}
      />
      <Notches chosen={studio.disc.copies(ring)}/>
    </div>
  </div>
}

// Marks the drifts that whole numbers of copies can give.
view Notches(chosen: Int) {
  <div class="notches" aria-hidden="true">
    for notch in notches(studio.disc.slots) {
      <span
        class.chosen={notch.copies == chosen}
        style.left="{50.0 + 50.0 * notch.drift / F64(max_drift)}%"
      >
        {notch.copies}
      </span>
    }
  </div>
}
