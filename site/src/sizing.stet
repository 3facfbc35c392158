// The panel in which the disc's size and its slots' width are chosen.
import ./rules/commentary
import ./rules/layout { max_size, min_size, size_step, slot_widths }
import ./state/studio

pub view Sizing() {
  <section class="panel" aria-label="The disc">
    <header>
      <h2>"The disc"</h2>
      <div class="choices">
        <label>
          "Size"
          <select value={studio.disc.size} on.change={studio.apply(:size(value))}>
            for size in min_size..=max_size by size_step {
              <option value={size}>"{size} mm"</option>
            }
          </select>
        </label>
        <label>
          "Slot width"
          <select value={studio.disc.slot_width} on.change={studio.apply(:slot_width(value))}>
            for width in slot_widths { <option value={width}>"{F64(width)} mm"</option> }
          </select>
        </label>
      </div>
    </header>
    <p class="figures muted" role="status">{commentary.slot_note(studio.disc)}</p>
  </section>
}
