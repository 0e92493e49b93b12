// Makes a plan for a fleet.
import ../rules/fit
import ../rules/fleet { Fleet }
import ../rules/plan { Moves, Plan, approve }
import ../rules/progress { Bought, Progress }
import ../rules/timetable { NoTime }
import ./chains { chains_of }
import ./market { Market }
import ./schedule { schedule }
import ./search { best_moves }

// Where it makes no difference, the plan keeps to `last_moves`.
pub fn make_plan(fleet: Fleet, last_moves: Moves = Map(), progress: Progress = Progress {}) -> Plan
    fails NoTime {
  claim if succeeds { result.fleet == fleet and result.progress == progress }

  moves = best_moves(fleet, Market(fleet, last_moves, progress: progress), last_moves)
  timetable = schedule(fleet, chains_of(fleet, moves), progress: progress)
  approve(fleet, moves, timetable, progress: progress) catch _ {
    panic("the planner proposed a plan that breaks a rule")
  }
}

// A plan with just these moves, if they still keep the rules. It's quick, since there's no search.
pub fn carry_on(fleet: Fleet, moves: Moves, progress: Progress) -> Plan? {
  claim if result is some(plan) { plan.fleet == fleet and plan.progress == progress }

  if not moves.all((person, source) => fleet.people.has(person) and fleet.knows(source)) {
    return none
  }

  timetable = schedule(fleet, chains_of(fleet, moves), progress: progress) catch _ { return none }

  approve(fleet, moves, timetable, progress: progress) catch _ { return none }
}

// Those whose laptop was already fine don't count, even if they get a better one.
pub fn count_helped(fleet: Fleet, moves: Moves) -> Int {
  moves.count((person, _) => fit.is_in_need(fleet, person))
}

// How many people the same money, purchases and stock would help if nobody's old laptop were passed
// on. Promises are left out, since one of a hand-me-down would bar its person from anything else.
pub fn count_helped_without_chains(fleet: Fleet, bought: [Bought] = []) -> Int {
  market = Market(fleet.without_promises(), Map(), progress: Progress { bought })
  count_helped(fleet, best_moves(fleet, market.without_hand_me_downs(), Map()))
}
