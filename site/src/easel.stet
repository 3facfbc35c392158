// The panel in which one ring's animal is made.
import ./animals/stable
import ./pad { Pad }
import ./portrait { Portrait }
import ./rules/commentary
import ./rules/motion { Movement }
import ./slider { Slider }
import ./state/gesture
import ./state/selection
import ./state/studio
import ./toolbox { Paints, Tools }

pub view Easel() {
  live fit_note = commentary.fit_note(studio.pictured, selection.index)

  <section class="panel" aria-label="One slice">
    <header>
      <h2>"One slice"</h2>
      <small class="fit muted">{@fit_note}</small>
      <input
        key={selection.ring.tint}
        class="name"
        aria-label="Name"
        placeholder="Name it"
        maxlength="24"
        value={selection.ring.animal.name}
        on.input={gesture.show_control(:ring(selection.ring.tint, :name(value)))}
        on.change={gesture.end_if_held(:control)}
      />
    </header>
    <div class="desk">
      <Tools/>
      <Pad/>
      <small class="muted">"Ink"</small>
      <Paints/>
      <small class="muted">"Motion"</small>
      <Movements/>
      <small class="muted">"Swap for"</small>
      <Stable/>
    </div>
  </section>
}

view Movements() {
  <div class="movements">
    for movement in Movement.all {
      <label>
        {movement.label}
        <Slider
          class="amount"
          min="0"
          max="100"
          step="5"
          amount={selection.ring.animal.motion.amount(movement)}
          on.slide={gesture.show_control(:ring(selection.ring.tint, :movement(movement, value)))}
          on.settle={gesture.end_if_held(:control)}
        />
      </label>
    }
    <label>
      "Pole"
      <input
        type="checkbox"
        role="switch"
        checked={selection.ring.has_pole}
        on.change={selection.apply(:pole(checked))}
      />
    </label>
    <label>
      "Border"
      <input
        type="checkbox"
        role="switch"
        checked={selection.ring.has_border}
        on.change={selection.apply(:border(checked))}
      />
    </label>
  </div>
}

view Stable() {
  <div class="stable" role="group" aria-label="Ready-carved animals">
    for animal in stable.animals key animal.name {
      <button
        class="plain"
        aria-label="Swap for {animal.name}"
        data-tip={animal.name}
        on.click={selection.apply(:animal(animal))}
      >
        <Portrait drawing={animal.drawing}/>
      </button>
    }
  </div>
}
