// Spins the disc, and has the controls for that.
import icons { Icon }
import ./rules/angles { flash_after, full_turn, last_flash }
import ./slider { Slider }
import ./state/studio

type TurnsAMinute = Int where 10 <= it <= 120

pub var is_spinning = not Window.matches_media("(prefers-reduced-motion: reduce)")
pub var is_blurred = false
var speed: TurnsAMinute = 60

// The disc's true angle is private, so that nothing can draw it between two flashes.
var spun = 0

pub live flash = last_flash(studio.disc.slots, @spun)

task turn {
  run while @is_spinning

  var last_frame = await Window.next_frame()
  loop {
    now = await Window.next_frame()

    // A hidden tab gets no frames, so a long gap counts as a short one.
    minutes = (now - last_frame).clamp(0.0, 100.0) / 60_000.0
    last_frame = now
    ticks = minutes * F64(@speed) * F64(full_turn)
    @spun = (@spun + ticks.to_int_clamped()) % full_turn
  }
}

pub fn toggle() { @is_spinning = not @is_spinning }

pub fn step(flashes: Int) {
  @is_spinning = false
  @spun = flash_after(studio.disc.slots, @spun, flashes)
}

pub view SpinControls() {
  live flashes_a_second = F64(@speed * studio.disc.slots) / 60.0
  live slot_number = @flash * studio.disc.slots / full_turn + 1

  <div class="controls">
    <div class="buttons">
      <button
        class="icon ghost"
        aria-label="Previous flash"
        data-tip="Previous flash"
        data-tip-keys=","
        on.click={step(-1)}
      >
        <Icon name={icons.step_back}/>
      </button>
      <button class="toggle" data-tip="Spin or hold" data-tip-keys="S" on.click={toggle()}>
        if @is_spinning {
          <Icon name={icons.pause}/>"Hold"
        } else {
          <Icon name={icons.play}/>"Spin"
        }
      </button>
      <button
        class="icon ghost"
        aria-label="Next flash"
        data-tip="Next flash"
        data-tip-keys="."
        on.click={step(1)}
      >
        <Icon name={icons.step_forward}/>
      </button>
    </div>
    <label>
      "Speed"
      <Slider class="speed" min="10" max="120" step="5" amount={@speed} on.slide={@speed = value}/>
    </label>
    <small class="readout muted">
      if @is_spinning {
        "{@flashes_a_second.round_to(1)} flashes a second"
      } else {
        "Through slot {@slot_number} of {studio.disc.slots}"
      }
    </small>
    <label>"Real blur" <input type="checkbox" role="switch" checked={edit @is_blurred}/></label>
  </div>
}
