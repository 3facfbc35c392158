// The keyboard's way to use a tool on the pad. It only shows while it has the focus.
import ./rules/drawing { Point, pad_height, pad_width }
import ./state/gesture

// This is close enough to come near any thin line or dot.
const short_step = 10
const long_step = 40

table direction(key: Str) -> (Int, Int)? {
  "ArrowLeft"  => (-1, 0)
  "ArrowRight" => (1, 0)
  "ArrowUp"    => (0, -1)
  "ArrowDown"  => (0, 1)
  else         => none
}

// The view that hears `on.press` begins the gesture, as it does a pointer's.
pub view Cursor(on.press: Point, on.drag: Point) {
  var at = Point { x: 0, y: 0 }
  live is_lowered = gesture.holder == :keys

  fn toggle() {
    if @is_lowered { gesture.end_if_held(:keys) } else { on.press(@at) }
  }

  fn move(event: KeyEvent) {
    if event.ctrl or event.alt or event.meta { return }
    (across, down) = direction(event.key) else return
    event.prevent_default()
    step = if event.shift { long_step } else { short_step }
    @at = Point {
      x: (@at.x + step * across).clamp(-pad_width / 2, pad_width / 2),
      y: (@at.y + step * down).clamp(-pad_height / 2, pad_height / 2),
    }

    if @is_lowered { on.drag(@at) }
  }

  <button
    class="plain"
    aria-label="Draw with the keyboard"
    aria-describedby="cursor-keys"
    aria-pressed={@is_lowered}
    style.left="{50.0 + 100.0 * F64(@at.x) / F64(pad_width)}%"
    style.top="{50.0 + 100.0 * F64(@at.y) / F64(pad_height)}%"
    on.click={toggle()}
    on.keydown={move(event)}
    on.blur={gesture.end_if_held(:keys)}
  ></button>
  <small id="cursor-keys">"Arrows move, further with Shift. Space lowers or lifts the tool."</small>
}
