// Every way in which one document follows from another. A change starts from the plan that's shown,
// so that the next plan stays close to it, but only if that plan was made for this document.
import ./document { Document }
import ./files/importing { with_only_rows, with_rows }
import ./files/sheet { Row }
import ./proposal { Proposal }
import ./rules/conflicts { objection_to }
import ./rules/fleet { Fleet }
import ./rules/matching { differ_only_in_marks_or_case }
import ./rules/plan { Moves, Plan }
import ./rules/progress { Progress }
import ./rules/recording { after_edit, carried_forward, plan_rest_from }
import ./rules/refusals { Refusal }
import ./rules/workshop { StartDate }

// A document with its own plan, which is none while that's still being made.
pub type Snapshot { pub readonly document: Document, pub readonly plan: Plan? }
  claim if @plan is some(plan) {
    plan.fleet == @document.fleet and plan.progress == @document.so_far()
  }

pub fn Snapshot.new(take document: Document, shown: Proposal?) -> Snapshot {
  plan: Plan? = if shown is some(it) and it.is_for(document) { it.plan } else { none }
  Snapshot { document, plan }
}

pub fn Snapshot.with_edit(self, make_edit: fn(edit Fleet) fails Refusal) -> Document {
  var fleet = copy @document.fleet
  make_edit(edit fleet)
  @with_fleet(fleet)
}

pub fn Snapshot.with_fleet(self, fleet: Fleet) -> Document {
  claim if succeeds {
    result.fleet == fleet and result.so_far().has_the_history_of(@document.so_far())
  }

  before = @document.fleet
  if fleet == before { return @document }
  var progress = @document.so_far()
  if objection_to(before, fleet, progress) is some(refusal) { fail refusal }
  if @plan is some(plan) { progress = carried_forward(plan) }

  // Marks and case have no part in who gets which laptop.
  needs_search = not differ_only_in_marks_or_case(fleet, before)
  if needs_search { progress = after_edit(progress, before, fleet) }

  prove progress.has_the_history_of(@document.so_far())
  Document {
    ..@document,
    fleet,
    last_moves: @latest_moves(),
    keeps_last_moves: not needs_search and (@plan is not none or @document.keeps_last_moves),
    progress: progress.unless_empty(),
  }
}

// Rows that are imported into the example leave its roles, models, budget and technicians behind.
pub fn Snapshot.with_import(self, rows: [Row], replaces: Bool) -> Document {
  before = @document
  fleet = if replaces { with_only_rows(before.fleet, rows) } else { with_rows(before.fleet, rows) }
  needs_notice = before.is_example and before.leftovers_notice is none
  Document {
    ..@with_fleet(fleet),
    is_example: before.is_example and not replaces,
    leftovers_notice: if needs_notice { :shown } else { before.leftovers_notice },
  }
}

fn Snapshot.latest_moves(self) -> Moves { @plan?.moves else @document.last_moves }

// `step` is one of those in rules/recording.stet.
pub fn Snapshot.with_step(self, step: fn(Plan) -> Progress fails Refusal) -> Document {
  plan = @plan else fail Refusal.outdated
  progress = step(plan)
  if progress.is_empty() and not @document.has_progress() { return @document }

  // Unticking a handover frees its laptop, which may no longer be the one for that person.
  needs_search = progress.handed.size < plan.progress.handed.size
  Document {
    ..@document,
    last_moves: plan.moves,
    keeps_last_moves: not needs_search,
    progress: progress.unless_empty(),
  }
}

// Unlike the other steps, this needn't wait for a plan. One that's being made starts from this
// date.
pub fn Snapshot.with_rest_from(self, day: StartDate) -> Document {
  claim if succeeds { result.so_far().has_the_history_of(@document.so_far()) }

  progress = recording.with_rest_from(@document.so_far(), @document.fleet, day)
  if progress == @document.so_far() { return @document }
  if @plan is none {
    return Document { ..@document, progress: progress.unless_empty() }
  }

  @with_step(plan => plan_rest_from(plan, day))
}

pub fn Snapshot.without_progress(self) -> Document {
  Document { ..@document, last_moves: @latest_moves(), keeps_last_moves: false, progress: none }
}

pub fn Snapshot.with_notice_dismissed(self) -> Document {
  if @document.leftovers_notice != :shown { return @document }
  Document { ..@document, leftovers_notice: :dismissed }
}
