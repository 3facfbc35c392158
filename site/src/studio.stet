// The disc that's being worked on, with its history and the gesture that's under way.
import storage
import extra/undo
import ./animals/stable
import ./rules/disc { Change, Disc }

live saved = storage.slot("disc", stable.first_disc(), on.outside_change: forget_history())
var history = undo.History<Disc>.new(max_steps: 200)

// What a gesture has done so far. It shows at once, and becomes one step when the gesture ends.
var pending: Change? = none

pub live disc = changed(@saved.value, @pending)
pub live can_undo = @history.can_undo()
pub live can_redo = @history.can_redo()

fn changed(take before: Disc, change: Change?) -> Disc {
  if change is some(made) { before.apply(made) }
  before
}

// Otherwise Undo would erase what was done in another tab.
fn forget_history() {
  @history.clear()
  cancel()
}

pub fn apply(change: Change) {
  finish()
  save(change)
}

// Shows what a slider or a field would do, while it's still being set.
pub fn try_out(take change: Change) { @pending = change }

pub fn finish() {
  if @pending.take() is some(change) { save(change) }
}

pub fn cancel() { @pending = none }

fn save(change: Change) {
  before = @saved.change(it => replace(edit it, changed(it, change)))
  if before != @saved.value { @history.record(before) }
}

pub fn undo() {
  finish()
  var current = copy @saved.value
  if @history.undo(edit current) { @saved.set(current) }
}

pub fn redo() {
  finish()
  var current = copy @saved.value
  if @history.redo(edit current) { @saved.set(current) }
}
