// The gesture that's under way, such as a stroke, a drag, a slide or the typing of a name. Each one
// begins, shows what it has done so far, and then either ends as one step for Undo or is canceled.
import ../rules/disc { Change, Disc, set_same_thing }
import ./selection
import ./studio

pub type Surface = mirror | pad

// What's making a gesture. The keys work on the pad, and a control is a slider or a field.
pub type Holder = pointer(Surface, id: Int) | keys | control

// There's only one at a time, and anything else that changes the disc ends its gesture.
pub var holder: Holder? = none

// All that the gesture has done so far, which shows but isn't saved yet.
internal var draft: Change? = none

pub live surface: Surface? = match @holder {
  some(:pointer(held, _)) => held
  some(:keys) => :pad
  some(:control) | none => none
}

pub fn begin(by: Holder) {
  end()
  @holder = by
}

pub fn show(take change: Change) {
  selection.pin()
  @draft = change
}

// A control only reports its values, so its gesture begins with the first of them.
pub fn show_control(take change: Change) {
  goes_on = @holder == :control and @draft is some(earlier) and set_same_thing(earlier, change)
  if not goes_on { begin(:control) }
  show(change)
}

// A view can only end a gesture of its own. A field reports its end as it loses the focus, and by
// then the press that took the focus has begun a gesture that has to go on.
pub fn end_if_held(by: Holder) {
  if @holder == by { end() }
}

internal fn end() {
  @holder = none
  if @draft.take() is some(change) { studio.save(change) }
}

pub fn cancel() {
  @holder = none
  @draft = none
}

// A gesture goes on when another tab saves, unless its ring has gone or the strokes that it names
// may have moved.
internal fn cancel_if_stale(saved: Disc) {
  if @draft is some(:ring(tint, change))
      and (saved.position(tint) is none or change is :paint(_, _) | :erase(_)) {
    cancel()
  }
}

// A button that's let go in another window is never reported.
task end_on_leaving {
  loop {
    await Window.wait_for(["blur", "pagehide"])
    end()
  }
}
