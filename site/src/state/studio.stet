// The disc that's being worked on, as the browser keeps it, with Undo and Redo.
import storage
import extra/undo
import widgets/toasts
import ../animals/stable
import ../rules/disc { Change, Disc }
import ./gesture

// Earlier versions of the page kept the disc here. It stands in until the first change.
live kept_before = storage.slot("disc", stable.first_disc())

// Only this area outlasts a browser that's killed.
live saved =
  storage.slot("disc", @kept_before.value, area: :unsent, on.outside_change: hear_other_tab())

var history = undo.History<Disc>.new(max_steps: 200)

// The disc as the page shows it, which has what the gesture has done so far.
pub live disc = if gesture.draft is some(change) {
  changed(@saved.value, change)
} else {
  @saved.value
}

// Slow work follows this in place of `disc`, since most moves in the race leave it as it was.
pub live pictured = @disc.as_pictured()

pub live can_undo = @history.can_undo()
pub live can_redo = @history.can_redo()

fn changed(take before: Disc, change: Change) -> Disc {
  before.apply(change)
  before
}

task report_unreadable {
  run while @saved.is_unreadable or (@saved.found is none and @kept_before.is_unreadable)

  toasts.show(
    "The disc that this browser kept couldn't be read. If you saved a file of it, open that.",
    kind: :error,
    duration: 0s,
  )
}

fn hear_other_tab() {
  // Otherwise Undo would erase what was done there.
  @history.clear()
  gesture.cancel_if_stale(@saved.value)
}

// Makes a change as a step of its own, after any gesture that's under way.
pub fn apply(change: Change) {
  gesture.end()
  save(change)
}

internal fn save(change: Change) {
  before = @saved.change(it => replace(edit it, changed(it, change)))
  if before != @saved.value { @history.record(before) }
}

pub fn undo() {
  var current = newest()
  if @history.undo(edit current) { @saved.set(current) }
}

pub fn redo() {
  var current = newest()
  if @history.redo(edit current) { @saved.set(current) }
}

// Another tab may have saved without this one hearing of it yet.
pub fn newest() -> Disc {
  gesture.end()
  @saved.read_again()
  @saved.value
}
