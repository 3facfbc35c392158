// The panel in which one ring's animal is made.
import ./animals/stable
import ./pad { Pad }
import ./portrait { Portrait }
import ./rules/commentary
import ./rules/motion { Movement }
import ./slider { Slider }
import ./studio
import ./toolbox { Paints, Tools }

pub view Easel() {
  live fit_note = commentary.fit_note(studio.pictured, studio.selected_index)

  <section class="panel" aria-label="One slice">
    <header>
      <h2>"One slice"</h2>
      <small class="fit muted">{@fit_note}</small>
      <input
        key={studio.selected.tint}
        class="name"
        aria-label="Name"
        placeholder="Name it"
        maxlength="24"
        value={studio.selected.animal.name}
        on.input={studio.try_out(:ring(studio.selected.tint, :name(value)))}
        on.change={studio.settle()}
      />
    </header>
    <div class="desk">
      <Tools/>
      <Pad/>
      <small class="muted">"Ink"</small>
      <Paints/>
      <small class="muted">"Motion"</small>
      <Movements/>
      <small class="muted">"Swap for"</small>
      <Stable/>
    </div>
  </section>
}

view Movements() {
  <div class="movements">
    for movement in Movement.all {
      <label>
        {movement.label}
        <Slider
          class="amount"
          min="0"
          max="100"
          step="5"
          amount={studio.selected.animal.motion.amount(movement)}
          on.slide={studio.try_out(:ring(studio.selected.tint, :movement(movement, value)))}
          on.settle={studio.settle()}
        />
      </label>
    }
    <label>
      "Pole"
      <input
        type="checkbox"
        role="switch"
        checked={studio.selected.has_pole}
        on.change={studio.change_selected(:pole(checked))}
      />
    </label>
    <label>
      "Border"
      <input
        type="checkbox"
        role="switch"
        checked={studio.selected.has_border}
        on.change={studio.change_selected(:border(checked))}
      />
    </label>
  </div>
}

view Stable() {
  <div class="stable" role="group" aria-label="Ready-carved animals">
    for animal in stable.animals key animal.name {
      <button
        class="plain"
        aria-label="Swap for {animal.name}"
        data-tip={animal.name}
        on.click={studio.change_selected(:animal(animal))}
      >
        <Portrait drawing={animal.drawing}/>
      </button>
    }
  </div>
}
