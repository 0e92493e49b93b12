// The plan that's shown, which follows the stored document.
import worker
import widgets/toasts
import ../document { Document }
import ../planner/planner
import ../proposal { Proposal, propose }
import ../reports/difference { describe_difference }
import ../rules/fleet { Fleet }
import ../rules/plan { Moves, Plan }
import ./stored

pub type Answer = pending | ready(Proposal) | no_time(minutes: Int)

// While a new plan is being made, this is still the last one, with the fleet that it was made for.
pub var answer = Answer.pending
pub var is_planning = true

pub live shown_plan: Plan? = if @answer is :ready(proposal) { proposal.plan } else { none }
pub live is_outdated = @answer is not :ready(proposal) or not proposal.is_for(stored.document)

pub fn shown_proposal() -> Proposal? {
  if @answer is :ready(proposal) { proposal } else { none }
}

task replan {
  restart on stored.document

  saved = copy stored.document

  // If the plan is already up, only the figure for doing without hand-me-downs is still to come.
  is_already_up = @answer is :ready(proposal) and proposal.is_final_for(saved)
  @is_planning = not is_already_up
  if @shown_plan is some(last) and mixes_up_people(last.fleet, saved.fleet) { hide_plan() }
  fresh = (await worker.run(() => answer_for(saved))) else answer_for(saved)
  if @shown_plan is some(before) and fresh is :ready(after) {
    if describe_difference(before, after.plan) is some(text) { toasts.show(text) }
  }

  @answer = fresh
  @is_planning = false
}

// Undo, or another tab, can bring in a fleet whose ids mean other people. The last plan would then
// be shown as theirs.
fn mixes_up_people(before: Fleet, after: Fleet) -> Bool {
  before.people.any((id, person) => after.people.get(id) is some(now) and now.name != person.name)
}

fn answer_for(saved: Document) -> Answer {
  :ready(propose(saved) catch refusal { return :no_time(refusal.minutes) })
}

pub fn hide_plan() { @answer = :pending }

// Shows the stored document's plan with just these moves, which needs no search.
pub fn show_at_once(moves: Moves) {
  if edit @answer is :ready(proposal)
      and planner.carry_on(stored.fleet, moves, stored.document.so_far()) is some(next) {
    proposal.plan = next
    proposal.keeps_last_moves = stored.document.keeps_last_moves
  }
}
