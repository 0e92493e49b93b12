// The plan that a document has, and whether one that's shown is still that plan.
import ./document { Document }
import ./planner/planner
import ./rules/plan { Plan }
import ./rules/timetable { NoTime }

// `keeps_last_moves` is that of the document that the plan was made for.
pub data Proposal { plan: Plan, keeps_last_moves: Bool, helped_without_chains: Int }

pub fn plan_for(document: Document) -> Plan fails NoTime {
  claim if succeeds {
    result.fleet == document.fleet and result.progress == document.so_far()
  }

  (fleet, last_moves, progress) = (document.fleet, document.last_moves, document.so_far())
  if document.keeps_last_moves and planner.carry_on(fleet, last_moves, progress) is some(kept) {
    return kept
  }

  planner.make_plan(fleet, last_moves: last_moves, progress: progress)
}

pub fn propose(document: Document) -> Proposal fails NoTime {
  plan = plan_for(document)
  helped_without_chains = planner.count_helped_without_chains(document.fleet, bought: plan.bought)
  Proposal { plan, keeps_last_moves: document.keeps_last_moves, helped_without_chains }
}

pub fn Proposal.is_for(self, document: Document) -> Bool {
  @plan.fleet == document.fleet
    and @plan.progress == document.so_far()
    and @keeps_last_moves == document.keeps_last_moves
}

// Whether planning the document again is sure to give this very plan, as after a step of progress.
pub fn Proposal.is_final_for(self, document: Document) -> Bool {
  document.keeps_last_moves and @plan.moves == document.last_moves and @is_for(document)
}
