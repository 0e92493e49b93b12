// Undo and Redo.
import extra/undo { History }
import ../document { Document }
import ../snapshot { Snapshot }
import ./stored

var steps = History<Document>.new(max_steps: 100)

// How things stood before a date that's still being chosen. That step stays open, so that the next
// date can take this one's place.
var open_step: Snapshot? = none

pub live can_undo = @steps.can_undo() or @open_step is not none
pub live can_redo = @steps.can_redo()

pub fn add_step(before: Document) {
  close_step()
  @steps.record(before)
}

pub fn keep_step_open(take before: Snapshot) { @open_step = before }

pub fn take_open_step() -> Snapshot? { @open_step.take() }

pub fn close_step() {
  if @open_step.take() is some(before) { @steps.record(before.document) }
}

pub fn clear() {
  @steps.clear()
  @open_step = none
}

pub fn go_back() {
  close_step()
  var next = stored.read_again()
  if @steps.undo(edit next) { stored.write(next) }
}

pub fn go_forward() {
  close_step()
  var next = stored.read_again()
  if @steps.redo(edit next) { stored.write(next) }
}
