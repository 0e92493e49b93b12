// The plan that's shown, which follows the stored document.
import worker
import widgets/toasts
import ../document { Document }
import ../planner/planner
import ../reports/difference { describe_difference }
import ../rules/fleet { Fleet }
import ../rules/plan { Moves, Plan }
import ./stored

pub data Proposal { plan: Plan, helped_without_chains: Int }
pub type Answer = pending | ready(Proposal) | no_time(minutes: Int)

// While a new plan is being made, this is still the last one, with the fleet that it was made for.
pub var answer = Answer.pending
pub var is_planning = true

pub live shown_plan: Plan? = if @answer is :ready(proposal) { proposal.plan } else { none }
pub live is_outdated = @shown_plan is not some(plan) or not stored.document.is_planned_by(plan)

task replan {
  restart on stored.document

  saved = copy stored.document

  // After a step of progress the plan is already up, and only the comparison is still to work out.
  @is_planning =
    @is_outdated or not saved.so_far().is_settled or @shown_plan?.moves != saved.last_moves
  if @shown_plan is some(last) and mixes_up_people(last.fleet, saved.fleet) { hide_plan() }
  fresh = (await worker.run(() => propose(saved))) else propose(saved)
  if @shown_plan is some(before) and fresh is :ready(after) {
    if describe_difference(before, after.plan) is some(text) { toasts.show(text) }
  }

  @answer = fresh
  @is_planning = false
}

// Undo, or another tab, can bring in a fleet whose ids mean other people. The last plan would then
// be shown as theirs.
fn mixes_up_people(before: Fleet, after: Fleet) -> Bool {
  before.people.any((id, person) => after.people.get(id) is some(now) and now.name != person.name)
}

fn propose(saved: Document) -> Answer {
  made = planner.make_plan(
    saved.fleet,
    last_moves: saved.last_moves,
    progress: saved.so_far(),
  ) catch refusal {
    return :no_time(refusal.minutes)
  }

  :ready(Proposal {
    plan: made,
    helped_without_chains: planner.count_helped_without_chains(saved.fleet, bought: made.bought),
  })
}

pub fn hide_plan() { @answer = :pending }

// Shows the stored document's plan with just these moves, which needs no search.
pub fn show_at_once(moves: Moves) {
  if edit @answer is :ready(proposal)
      and planner.carry_on(stored.fleet, moves, stored.document.so_far()) is some(next) {
    proposal.plan = next
  }
}
