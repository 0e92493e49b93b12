// Tries a range of budgets, from nothing up to enough for everyone who can be helped.
import ../rules/fleet { Fleet }
import ../rules/plan { Moves, cost_of }
import ../rules/records { Budget, Money, max_budget }
import ./market { Market }
import ./planner { count_helped, count_helped_without_chains }
import ./search { best_moves }

const max_steps = 12

pub data Trial { budget: Budget, helped: Int, helped_without_chains: Int }

pub fn try_budgets(take fleet: Fleet, last_moves: Moves) -> List<Trial> {
  fleet.policy.budget = max_budget
  enough = cost_of(fleet, best_moves(fleet, Market(fleet, last_moves), last_moves)).units
  step = round_step(enough)
  var trials = List<Trial>()
  for number in 0..=enough.ceil_div(step) {
    fleet.policy.budget = Money.units(number * step)
    moves = best_moves(fleet, Market(fleet, last_moves), last_moves)
    trials.push(Trial {
      budget: fleet.policy.budget,
      helped: count_helped(fleet, moves),
      helped_without_chains: count_helped_without_chains(fleet),
    })
  }

  trials
}

// The smallest round number of cents that reaches `total` within the allowed number of steps.
fn round_step(total: Int) -> Int {
  var power = 100
  loop {
    for step in [power, 2 * power, 5 * power] {
      if step * max_steps >= total { return step }
    }

    power *= 10
  }
}

expect round_step(0) == 100
expect round_step(6_000_000) == 500_000
expect round_step(6_000_001) == 1_000_000
