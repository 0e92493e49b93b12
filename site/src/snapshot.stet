// Every way in which one document follows from another. A change starts from the plan that's shown,
// so that the next plan stays close to it, but only if that plan was made for this document.
import ./document { Document }
import ./rules/conflicts { objection_to }
import ./rules/fleet { Fleet, Refusal }
import ./rules/plan { Plan }
import ./rules/progress { Progress }
import ./rules/recording { after_edit, carried_forward, plan_rest_from }
import ./rules/workshop { StartDate }

// A document with its own plan, which is none while that's still being made.
pub type Snapshot { pub readonly document: Document, pub readonly plan: Plan? }
  claim if @plan is some(plan) {
    plan.fleet == @document.fleet and plan.progress == @document.so_far()
  }

pub fn Snapshot.new(take document: Document, shown: Plan?) -> Snapshot {
  is_own = shown is some(plan) and document.is_planned_by(plan)
  Snapshot { document, plan: if is_own { shown } else { none } }
}

pub fn Snapshot.with_edit(self, make_edit: fn(edit Fleet) fails Refusal) -> Document {
  var fleet = copy @document.fleet
  make_edit(edit fleet)
  @with_fleet(fleet)
}

pub fn Snapshot.with_fleet(self, fleet: Fleet) -> Document {
  claim if succeeds {
    result.fleet == fleet and result.so_far().has_the_history_of(@document.so_far())
  }

  before = @document.fleet
  if fleet == before { return @document }
  var progress = @document.so_far(), last_moves = @document.last_moves
  if objection_to(before, fleet, progress) is some(refusal) { fail refusal }
  if @plan is some(plan) { (progress, last_moves) = (carried_forward(plan), plan.moves) }

  // These have no part in who gets which laptop, so they start no search, which might find other
  // moves.
  if not fleet.differs_only_in_marks_or_case(before) {
    progress = after_edit(progress, before, fleet)
  }

  prove progress.has_the_history_of(@document.so_far())
  Document {
    ..@document,
    fleet,
    last_moves,
    progress: if progress.is_empty() and not progress.is_settled { none } else { progress },
  }
}

// `step` is one of those in rules/recording.stet.
pub fn Snapshot.with_step(self, step: fn(Plan) -> Progress fails Refusal) -> Document {
  plan = @plan else fail Refusal.outdated
  progress = step(plan)
  if progress.is_empty() and not @document.has_progress() { return @document }
  Document { ..@document, last_moves: plan.moves, progress }
}

// Unlike the other steps, this needn't wait for a plan. One that's being made starts from this
// date.
pub fn Snapshot.with_rest_from(self, day: StartDate) -> Document {
  claim if succeeds { result.so_far().has_the_history_of(@document.so_far()) }

  progress = recording.with_rest_from(@document.so_far(), @document.fleet, day)
  if progress == @document.so_far() { return @document }
  if @plan is none { return Document { ..@document, progress } }
  @with_step(plan => plan_rest_from(plan, day))
}

pub fn Snapshot.without_progress(self) -> Document {
  Document { ..@document, last_moves: @plan?.moves else @document.last_moves, progress: none }
}

pub fn Snapshot.with_notice_dismissed(self) -> Document {
  if @document.leftovers_notice != :shown { return @document }
  Document { ..@document, leftovers_notice: :dismissed }
}
