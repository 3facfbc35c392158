// A slider that a finger can scroll the page from. A browser sets its own as soon as a finger
// lands, before it knows what the finger will do.
import browser
import ./pointer { Pixel }

// Browsers tell a scroll from a sideways drag once a finger has gone between these many pixels.
const least_slop = 8.0
const most_slop = 16.0

type Touch = landed(asked: Int?) | sliding(from: Int) | scrolling

// `on.slide` hears each amount as it's tried, and `on.settle` hears when the last is to be kept.
pub view Slider(amount: Int, on.slide: Int, on.settle, ...input) {
  var touch: Touch? = none
  var pressed_at: (F64, F64)? = none

  // These listeners neither hold up a scroll nor take the mouse from the knob, as handlers would.
  fn watch(element: HTMLInputElement) {
    element.on_pointerdown(event => @pressed_at = (event.client_x, event.client_y))
    element.on_touchstart(_ => land(), passive: true)
    element.on_pointermove(event => follow(pointer.merged_pixels(event)))
    element.on_pointerup(_ => lift())
    element.on_pointercancel(_ => give_up())
    element.on_touchend(_ => @touch = none, passive: true)
    element.on_touchcancel(_ => @touch = none, passive: true)
  }

  // A finger that lands in the middle of a scroll is a touch, but never a pointer.
  fn land() {
    if @touch is not none { return }
    @touch = if @pressed_at is none { :scrolling } else { :landed(none) }
  }

  // A busy page isn't told that the browser has begun to scroll, so it has to see that for itself.
  fn follow(path: [Pixel]) {
    (some(:landed(_)), some(start)) = (@touch, @pressed_at) else return
    for at in path {
      (across, down) = ((at.x - start.0).abs(), (at.y - start.1).abs())
      if down >= across and across.hypot(down) >= least_slop { return give_up() }
      if across > most_slop { return }
    }
  }

  // After the landing, a browser only asks for more if the finger goes sideways.
  fn hear(asked: Int, field: HTMLInputElement?) {
    match @touch {
      some(:landed(none)) => @touch = :landed(asked)
      some(:landed(_)) => @touch = :sliding(amount)
      else => {}
    }

    if @touch is none | some(:sliding(_)) { return on.slide(asked) }
    if field is some(held) { held.value = "{amount}" }
  }

  fn lift() {
    @pressed_at = none
    if @touch is some(:landed(some(asked))) { on.slide(asked) }
    if @touch is some(:landed(_) | :sliding(_)) { on.settle() }
  }

  fn give_up() {
    @pressed_at = none
    if @touch is some(:sliding(from)) {
      on.slide(from)
      on.settle()
    }

    if @touch is not none { @touch = :scrolling }
  }

  <input
    type="range"
    value={amount}
    on.mount={watch(element)}
    on.input={hear(value, browser.event_of(event.handle)?.target?.as<HTMLInputElement>())}
    on.change={if @touch is none { on.settle() }}
    ...
  />
}
