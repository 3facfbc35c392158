// A workshop for a phenakistiscope: a slotted disc whose drawings move when it's spun at a mirror.
import browser
import widgets/toasts
import widgets/tooltips
import ./easel { Easel }
import ./keys
import ./mirror { Mirror }
import ./printing { PrintDialog, SpareSheet }
import ./race { Race }
import ./replacing { ReplaceDialog }
import ./sizing { Sizing }
import ./spin { SpinControls }
import ./state/studio
import ./toolbar { Toolbar }
import ./wipes

// Nothing replaces the disc unless it was found to be safe, or the maker has agreed. If they asked
// for a file first, they've had one.
claim before studio.apply(change) {
  change is not :replace(_)
    or replacing.is_safe returned true
    or replacing.ask returned :replace
    or (replacing.ask returned :save_first and replacing.save_file returned _)
}

var is_printing = false

view Page() {
  <div class="workshop dark" on.keydown={keys.press(event)} on.mount={wipes.watch(element)}>
    <header>
      <h1>"The Carousel Disc"</h1>
      <p class="muted">"Draw one slice. Set the race. Print it, and spin it at a mirror."</p>
      <Toolbar on.print={@is_printing = true}/>
    </header>
    <main>
      <section class="stage" aria-label="Preview">
        <p class="caption muted">
          <strong>"In the mirror"</strong>"Drag an animal round its ring to set its pace."
        </p>
        <Mirror/>
        <SpinControls/>
      </section>
      <div class="bench"><Easel/><Race/><Sizing/></div>
    </main>
    if @is_printing { <PrintDialog on.close={@is_printing = false}/> } else { <SpareSheet/> }
    <ReplaceDialog/>
    <toasts.ToastList/>
    <tooltips.Tooltips/>
  </div>
}
