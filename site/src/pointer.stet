// Reads where a pointer is, and where it has been. A place is measured from the middle of the
// handler's element, in shares of its width and its height.
import browser

pub fn place(event: PointerEvent) -> (F64, F64) { share(event, event.client_x, event.client_y) }

// Every place that a move passed through, ending with its own. A browser merges the moves that come
// while the page is busy, so its last place alone may be half a circle from the one before.
pub fn path(event: PointerEvent) -> List<(F64, F64)> {
  move = browser.event_of(event.handle)?.as<browser.PointerEvent>() else return []

  // An older browser doesn't tell, and nor does any on a page that isn't served securely.
  merged = move.get_coalesced_events() catch _ { [] }
  if merged.is_empty() { return [place(event)] }
  merged.map(it => share(event, it.client_x, it.client_y))
}

fn share(event: PointerEvent, client_x: F64, client_y: F64) -> (F64, F64) {
  (x, y) = (event.x + (client_x - event.client_x), event.y + (client_y - event.client_y))
  (x / event.width - 0.5, y / event.height - 0.5)
}
