// Follows a pointer's gesture on the pad or in the mirror, from its press to its release.
import browser
import ./state/gesture { Holder, Surface }

// A place in the window, in pixels from its top left corner. Its fields aren't called x and y,
// since Chromium then stores a drawing's Points as fractions too, which slows the Pen by a quarter.
pub data Pixel { left: F64, top: F64 }

// A place in a PointerArea, in shares of its width and its height from its middle.
pub data Share { of_width: F64, of_height: F64 }

// A press only starts a gesture if the view that hears of it calls `gesture.begin` with its holder.
pub data Press { at: Share, holder: Holder }

// `on.move` hears every place that the pointer has passed since it last heard, and `on.lift` hears
// any more that come with the release. The area then ends the gesture itself.
pub view PointerArea(
  surface: Surface,
  on.press: Press,
  on.move: List<Share>,
  on.lift: List<Share>,
  children: view(),
  ...div,
) {
  // If the pointer is reported here again, it's only the page that has moved.
  var last_heard = Pixel { left: 0.0, top: 0.0 }

  fn holder_of(event: PointerEvent) -> Holder { :pointer(surface, event.id) }

  // Only the main button counts, and a second finger doesn't.
  fn press(event: PointerEvent) {
    if event.button != 0 or (gesture.holder is some(:pointer(_, id)) and id != event.id) { return }
    @last_heard = pixel_of(event)
    on.press(Press { at: share_of(@last_heard, event), holder: holder_of(event) })
  }

  fn move(event: PointerEvent) {
    if gesture.holder != holder_of(event) { return }
    on.move(path_since(@last_heard, event))
    @last_heard = pixel_of(event)
  }

  fn lift(event: PointerEvent) {
    if gesture.holder != holder_of(event) { return }
    on.lift(path_since(@last_heard, event))
    gesture.end_if_held(holder_of(event))
  }

  <div
    on.pointerdown={press(event)}
    on.pointermove={move(event)}
    on.pointerup={lift(event)}
    on.pointercancel={if gesture.holder == holder_of(event) { gesture.cancel() }}
    ...
  >
    children()
  </div>
}

// If the page moved under a pointer that's held down, its tool would take in all that went by.
task lock_wheel {
  run while gesture.holder is some(:pointer(_, _))

  window.on_wheel(event => event.prevent_default(), passive: false)
  await until false
}

// The way that a pointer has come from a pixel, which is empty if it hasn't left it.
fn path_since(before: Pixel, event: PointerEvent) -> List<Share> {
  own = browser.event_of(event.handle)?.as<browser.PointerEvent>() else panic("it's been handled")
  passed = merged_pixels(own)
  if passed.all(at => at == before) { return [] }
  passed.map(at => share_of(at, event))
}

// The pixels that one event stands for. A browser merges the moves that come while the page is
// busy, so the event's own place may be half a circle from the one before.
pub fn merged_pixels(event: browser.PointerEvent) -> List<Pixel> {
  // An older browser doesn't list them, and nor does any on a page that isn't served securely.
  var moves = event.get_coalesced_events() catch _ { [] }
  if moves.is_empty() { moves.push(event) }
  moves.map(move => Pixel { left: move.client_x, top: move.client_y })
}

fn pixel_of(event: PointerEvent) -> Pixel { Pixel { left: event.client_x, top: event.client_y } }

// The event tells where its area is in the window.
fn share_of(at: Pixel, event: PointerEvent) -> Share {
  (x, y) = (event.x + (at.left - event.client_x), event.y + (at.top - event.client_y))
  Share { of_width: x / event.width - 0.5, of_height: y / event.height - 0.5 }
}
