// A slider that a finger can scroll the page from. A browser sets its own as soon as a finger
// lands, before it knows what the finger will do.
import browser
import ./pointer { Pixel }

// Browsers tell a scroll from a sideways drag once a finger has gone between these many pixels.
const least_slop = 8.0
const most_slop = 16.0

// Any pointer begins by being pressed, and only a finger goes on to land. The amount that it asked
// for then is held back until it lifts or slides, and is dropped if it scrolls.
type Contact =
  | untouched
  | pressed(at: Pixel)
  | landed(at: Pixel, asked: Int?)
  | sliding(from: Int)
  | scrolling

fn Contact.is_finger(self) -> Bool { self is :landed(_, _) | :sliding(_) | :scrolling }

// `on.slide` hears each amount as it's tried, and `on.settle` hears when the last is to be kept.
pub view Slider(amount: Int, on.slide: Int, on.settle, ...input) {
  var contact = Contact.untouched

  // These listeners neither hold up a scroll nor take the mouse from the knob, as handlers would.
  fn watch(element: HTMLInputElement) {
    element.on_pointerdown(event => press(Pixel { left: event.client_x, top: event.client_y }))
    element.on_touchstart(_ => land(), passive: true)
    element.on_pointermove(event => follow(pointer.merged_pixels(event)))
    element.on_pointerup(_ => lift())
    element.on_pointercancel(_ => give_up())
    element.on_touchend(_ => @contact = :untouched, passive: true)
    element.on_touchcancel(_ => @contact = :untouched, passive: true)
  }

  fn press(at: Pixel) {
    match @contact {
      :untouched | :pressed(_) => @contact = :pressed(at)
      :landed(_, asked) => @contact = :landed(at, asked)
      :sliding(_) | :scrolling => {}
    }
  }

  fn land() {
    match @contact {
      :pressed(at) => @contact = :landed(at, none)

      // A finger that lands in the middle of a scroll is a touch, but never a pointer.
      :untouched => @contact = :scrolling
      else => {}
    }
  }

  // A busy page isn't told that the browser has begun to scroll, so it has to see that for itself.
  fn follow(path: [Pixel]) {
    :landed(start, _) = @contact else return
    for at in path {
      (across, down) = ((at.left - start.left).abs(), (at.top - start.top).abs())
      if down >= across and across.hypot(down) >= least_slop { return give_up() }
      if across > most_slop { return }
    }
  }

  // After the landing, a browser only asks for more if the finger goes sideways.
  fn hear(asked: Int, field: HTMLInputElement?) {
    match @contact {
      :landed(at, none) => @contact = :landed(at, asked)
      :landed(_, some(_)) => @contact = :sliding(amount)
      else => {}
    }

    if @contact is not :landed(_, _) | :scrolling { return on.slide(asked) }
    if field is some(held) { held.value = "{amount}" }
  }

  // A finger's contact lasts until its touch ends, which comes after this.
  fn lift() {
    if @contact is :pressed(_) { @contact = :untouched }
    if @contact is :landed(_, some(asked)) { on.slide(asked) }
    if @contact is :landed(_, _) | :sliding(_) { on.settle() }
  }

  fn give_up() {
    if @contact is :sliding(from) {
      on.slide(from)
      on.settle()
    }

    @contact = if @contact.is_finger() { :scrolling } else { :untouched }
  }

  <input
    type="range"
    value={amount}
    on.mount={watch(element)}
    on.input={hear(value, browser.event_of(event.handle)?.target?.as<HTMLInputElement>())}
    on.change={if not @contact.is_finger() { on.settle() }}
    ...
  />
}
