// The panel in which one ring's animal is made.
import ./pad { Pad }
import ./rules/commentary
import ./studio
import ./toolbox { Paints, Tools }

pub view Easel() {
  <section class="panel" aria-label="One slice">
    <header>
      <h2>"One slice"</h2>
      <small class="fit muted">{commentary.fit_note(studio.disc, studio.selected_index)}</small>
    </header>
    <div class="desk">
      <Tools/>
      <Pad/>
      <div class="under"><Paints/></div>
    </div>
  </section>
}
