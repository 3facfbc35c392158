// A browser whose graphics are reset, as after a sleep, gives its canvases back blank.
import browser

// Whatever paints a canvas has to do so again when this changes.
pub var count = 0

// The event doesn't bubble, so it's caught on its way down to a canvas inside `page`.
pub fn watch(page: HTMLElement) { page.on_contextrestored(_ => @count += 1, capture: true) }
