// Reads where a pointer has been since it was pressed. A place is measured from the middle of the
// handler's element, in shares of its width and its height.
import browser

// Where it was last heard of, in the window's pixels.
var last_heard = (0.0, 0.0)

pub fn press(event: PointerEvent) -> (F64, F64) {
  @last_heard = (event.client_x, event.client_y)
  share(event, @last_heard)
}

// Every place that it has passed through since the last event. There are none if it's only the page
// that has moved.
pub fn path(event: PointerEvent) -> List<(F64, F64)> {
  own = browser.event_of(event.handle)?.as<browser.PointerEvent>() else panic("it's been handled")
  (passed, before) = (places(own), replace(edit @last_heard, (event.client_x, event.client_y)))
  if passed.all(at => at == before) { return [] }
  passed.map(at => share(event, at))
}

// The places that one event stands for, in the window's pixels. A browser merges the moves that
// come while the page is busy, so the event's own place may be half a circle from the one before.
pub fn places(event: browser.PointerEvent) -> List<(F64, F64)> {
  // An older browser doesn't list them, and nor does any on a page that isn't served securely.
  var moves = event.get_coalesced_events() catch _ { [] }
  if moves.is_empty() { moves.push(event) }
  moves.map(move => (move.client_x, move.client_y))
}

fn share(event: PointerEvent, at: (F64, F64)) -> (F64, F64) {
  (x, y) = (event.x + (at.0 - event.client_x), event.y + (at.1 - event.client_y))
  (x / event.width - 0.5, y / event.height - 0.5)
}
