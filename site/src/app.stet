// A workshop for a phenakistiscope: a slotted disc whose drawings move when it's spun at a mirror.
import icons { Icon }
import widgets/tooltips
import ./easel { Easel }
import ./mirror { Mirror }
import ./printing { PrintDialog, SpareSheet }
import ./race { Race }
import ./spin { SpinControls }
import ./studio

var is_printing = false

view Page() {
  <div class="workshop dark">
    <header>
      <h1>"The Carousel Disc"</h1>
      <p class="muted">"Draw one slice. Set the race. Print it, and spin it at a mirror."</p>
      <Toolbar/>
    </header>
    <main>
      <section class="stage" aria-label="Preview">
        <p class="caption muted">
          <strong>"In the mirror"</strong>"Drag an animal round its ring to set its pace."
        </p>
        <Mirror/>
        <SpinControls/>
      </section>
      <div class="bench"><Easel/><Race/></div>
    </main>
    if @is_printing { <PrintDialog on.close={@is_printing = false}/> } else { <SpareSheet/> }
    <tooltips.Tooltips/>
  </div>
}

view Toolbar() {
  <div class="toolbar">
    <button
      class="icon ghost"
      aria-label="Undo"
      data-tip="Undo"
      disabled={not studio.can_undo}
      on.click={studio.undo()}
    >
      <Icon name={icons.undo_2}/>
    </button>
    <button
      class="icon ghost"
      aria-label="Redo"
      data-tip="Redo"
      disabled={not studio.can_redo}
      on.click={studio.redo()}
    >
      <Icon name={icons.redo_2}/>
    </button>
    <button class="primary" on.click={@is_printing = true}>
      <Icon name={icons.printer}/>"Print the disc"
    </button>
  </div>
}
