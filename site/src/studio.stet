// The disc that's being worked on, with its history and the gesture that's under way.
import browser
import storage
import extra/undo
import widgets/toasts
import ./animals/stable
import ./rules/disc { Change, Disc, RingChange, Tint, set_same_thing }

pub type Surface = mirror | pad

// What's making a gesture: a pointer on a surface, or the keys, which work on the pad.
type Grip = pointer(Surface, id: Int) | keys

// Earlier versions of the page kept the disc here. It stands in until the first change.
live kept_before = storage.slot("disc", stable.first_disc())

// Only this area outlasts a browser that's killed.
live saved =
  storage.slot("disc", @kept_before.value, area: :unsent, on.outside_change: hear_other_tab())

var history = undo.History<Disc>.new(max_steps: 200)

// What a gesture has done so far. It shows at once, and becomes one step when the gesture ends.
var pending: Change? = none

// Only one gesture is under way at a time.
var grip: Grip? = none

var selected_tint: Tint? = none

pub live held_surface = @grip.map(held => if held is :pointer(surface, _) { surface } else { :pad })
pub live is_held_by_keys = @grip is some(:keys)
pub live disc = if @pending is some(change) { changed(@saved.value, change) } else { @saved.value }

// Slow work follows this in place of `disc`, since most moves in the race leave it as it was.
pub live pictured = @disc.as_pictured()

pub live can_undo = @history.can_undo()
pub live can_redo = @history.can_redo()

// The outermost ring stands in until one is selected, or if the selected one has gone.
pub live selected_index = @disc.rings.find_where(ring => ring.tint == @selected_tint) else 0
pub live selected = @disc.rings[@selected_index]

pub fn select(tint: Tint) {
  if @held_surface == :pad { finish() }
  @selected_tint = tint
}

fn changed(take before: Disc, change: Change) -> Disc {
  before.apply(change)
  before
}

task report_unreadable {
  run while @saved.is_unreadable or (@saved.found is none and @kept_before.is_unreadable)

  toasts.show(
    "The disc that this browser kept couldn't be read. If you saved a file of it, open that.",
    kind: :error,
    duration: 0s,
  )
}

fn hear_other_tab() {
  // Otherwise Undo would erase what was done there.
  @history.clear()

  // A gesture goes on, unless its ring has gone or the strokes that it names may have moved.
  if @pending is some(:ring(tint, change))
      and (@saved.value.position(tint) is none or change is :paint(_, _) | :erase(_)) {
    cancel()
  }
}

pub fn apply(change: Change) {
  finish()
  save(change)
}

pub fn change_selected(change: RingChange) { apply(:ring(@selected.tint, change)) }

// Shows what a slider or a field would do, while it's still being set.
pub fn try_out(take change: Change) {
  if @grip is not none or (@pending is some(earlier) and not set_same_thing(earlier, change)) {
    finish()
  }

  sketch(change)
}

// Keeps what a slider or a field was showing. A field only reports that as it loses the focus, and
// by then the press that took the focus has begun a gesture, which has to go on.
pub fn settle() {
  if @grip is none { finish() }
}

// Starts a pointer's gesture. Returns false for a second finger, or any button but the main one.
pub fn begin(surface: Surface, event: PointerEvent) -> Bool {
  if event.button != 0 or (@grip is some(:pointer(_, id)) and id != event.id) { return false }
  finish()
  @grip = :pointer(surface, event.id)
  true
}

pub fn begin_with_keys() {
  finish()
  @grip = :keys
}

// This turns false as soon as anything else, such as Undo, has ended the gesture.
pub fn is_held(surface: Surface, event: PointerEvent) -> Bool {
  @grip == some(:pointer(surface, event.id))
}

// Shows all that a gesture has done so far. A ring that was only standing in is now selected, so
// that it stays on the pad if another tab moves it.
pub fn sketch(take change: Change) {
  @selected_tint = @selected.tint
  @pending = change
}

pub fn release(surface: Surface, event: PointerEvent) {
  if is_held(surface, event) { finish() }
}

pub fn release_keys() {
  if @is_held_by_keys { finish() }
}

// This is private, so that a view can only finish a gesture of its own.
fn finish() {
  @grip = none
  if @pending.take() is some(change) { save(change) }
}

pub fn cancel() {
  @grip = none
  @pending = none
}

// If the page moved under a pointer that's held down, its tool would take in all that went by.
task hold_page_still {
  run while @grip is some(:pointer(_, _))

  window.on_wheel(event => event.prevent_default(), passive: false)
  await until false
}

// A button that's let go in another window is never reported.
task finish_on_leaving {
  loop {
    await Window.wait_for(["blur", "pagehide"])
    finish()
  }
}

fn save(change: Change) {
  before = @saved.change(it => replace(edit it, changed(it, change)))
  if before != @saved.value { @history.record(before) }
}

pub fn undo() {
  var current = newest()
  if @history.undo(edit current) { @saved.set(current) }
}

pub fn redo() {
  var current = newest()
  if @history.redo(edit current) { @saved.set(current) }
}

// Another tab may have saved without this one hearing of it yet.
pub fn newest() -> Disc {
  finish()
  @saved.read_again()
  @saved.value
}
