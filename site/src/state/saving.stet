// How a change is saved. It starts from a snapshot of what's stored, from which snapshot.stet works
// out the next document. That's written as one step for Undo, and planning.stet then plans it.
//
// `save` is the usual way. `save_date` is for a date that may still change, and
// `replace_after_asking` is for a document that takes the place of someone's work.
import calls
import widgets/dialog
import ../document { Document }
import ../rules/fleet { Fleet }
import ../rules/plan { Plan }
import ../rules/progress { Progress }
import ../rules/refusals { Refusal }
import ../rules/workshop { StartDate }
import ../snapshot { Snapshot }
import ./history
import ./planning
import ./stored

pub fn take_snapshot() -> Snapshot { Snapshot(stored.read_again(), planning.shown_proposal()) }

// If the change is refused, nothing is saved, and the form that asked for it shows why.
pub fn save(make_next: fn(Snapshot) -> Document fails Refusal) {
  next = make_next(take_snapshot()) catch refusal { fail calls.invalid(refusal.message()) }
  if next != stored.document { write_as_step(next) }
}

pub fn edit_fleet(make_edit: fn(edit Fleet) fails Refusal) { save(now => now.with_edit(make_edit)) }

// For an edit that a plan offers. The last plan stays up while the next is made, and acting on it
// could undo an exclusion, or promise a laptop whose id now means another.
pub fn edit_fleet_as_offered(offered_by: Plan, make_edit: fn(edit Fleet) fails Refusal) {
  save(now => {
    if now.plan != offered_by { fail Refusal.outdated }
    now.with_edit(make_edit)
  })
}

// A step of progress needs no search, so its plan is shown at once, and the next step needn't wait.
pub fn record_progress(step: fn(Plan) -> Progress fails Refusal) {
  save(now => now.with_step(step))
  planning.show_at_once(planning.shown_plan?.moves else return)
}

// Until `history.close_step`, each date starts again from how things stood before the first. So
// only the last one counts, and if that's refused or is none, things go back to how they stood.
pub fn save_date(chosen: StartDate?, make_next: fn(Snapshot, StartDate) -> Document fails Refusal) {
  now = take_snapshot()
  before = history.take_open_step() else now
  day = chosen else return write_without_step(before.document)
  next = make_next(before, day) catch refusal {
    write_without_step(before.document)
    fail refusal
  }

  if next != before.document { history.keep_step_open(before) }
  write_without_step(next)
}

// This asks first if there's saved work, and returns none if the answer is no. The snapshot is
// taken after the answer, since another tab may have saved meanwhile.
pub fn replace_after_asking<Failure>(
  make_next: fn(Snapshot) -> Document fails Failure,
  question: Str = "Replace the fleet that's here?",
  detail: Str = "Undo can bring it back, but only until this tab is closed or reloaded.",
) -> Document? {
  if stored.has_saved_work() {
    is_sure =
      await dialog.confirm(question, detail: detail, accept: "Replace", is_destructive: true)
    if not is_sure { return none }
  }

  next = make_next(take_snapshot())
  if next != stored.document {
    // The last plan goes at once, since its ids mean other people in another document.
    planning.hide_plan()
    write_as_step(next)
  }

  next
}

fn write_as_step(next: Document) {
  history.add_step(stored.document)
  stored.write(next)
}

fn write_without_step(next: Document) {
  if next == stored.document { return }
  stored.write(next)
  if next.keeps_last_moves { planning.show_at_once(next.last_moves) }
}
