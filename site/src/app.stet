// A workshop for a phenakistiscope: a slotted disc whose drawings move when it's spun at a mirror.
import widgets/tooltips
import ./mirror { Mirror }
import ./spin { SpinControls }

view Page() {
  <div class="workshop dark">
    <header>
      <h1>"The Carousel Disc"</h1>
      <p class="muted">"Draw one slice. Set the race. Print it, and spin it at a mirror."</p>
    </header>
    <main>
      <section class="stage" aria-label="Preview">
        <Mirror/>
        <SpinControls/>
      </section>
    </main>
    <tooltips.Tooltips/>
  </div>
}
