// Tries a range of budgets, from what's spent up to enough for everyone who can be helped.
import ../rules/fleet { Fleet }
import ../rules/plan { Moves, Plan, cost_of, still_to_buy }
import ../rules/records { Budget, Money, max_budget }
import ./market { Market }
import ./planner { count_helped, count_helped_without_chains }
import ./search { best_moves }

const max_steps = 12

pub data Trial { budget: Budget, helped: Int, helped_without_chains: Int }

// The plan's own budget is among them.
pub fn try_budgets(plan: Plan) -> List<Trial> {
  var fleet = copy plan.fleet
  fleet.policy.budget = max_budget
  most = moves_for(fleet, plan)
  spent = plan.progress.spent().units
  more = cost_of(fleet, still_to_buy(most, plan.progress.shared_out(most))).units
  var budgets = Set.of([spent, plan.fleet.policy.budget.units])
  if more > 0 {
    step = round_step(more)
    for number in spent.ceil_div(step)..=(spent + more).ceil_div(step) {
      budgets.add(number * step)
    }
  }

  var trials = List<Trial>()
  for budget in budgets {
    fleet.policy.budget = Money.units(budget)
    moves = if fleet.policy == plan.fleet.policy { plan.moves } else { moves_for(fleet, plan) }
    trials.push(Trial {
      budget: fleet.policy.budget,
      helped: count_helped(fleet, moves),
      helped_without_chains: count_helped_without_chains(fleet, bought: plan.bought),
    })
  }

  trials.sorted_by(trial => trial.budget.units)
}

fn moves_for(fleet: Fleet, plan: Plan) -> Moves {
  best_moves(fleet, Market(fleet, plan.moves, progress: plan.progress), plan.moves)
}

// The smallest round number of cents that reaches `total` within the allowed number of steps.
fn round_step(total: Int) -> Int {
  var power = 100
  loop {
    for step in [power, 2 * power, 5 * power] {
      if step * max_steps >= total { return step }
    }

    power *= 10
  }
}

expect round_step(0) == 100
expect round_step(6_000_000) == 500_000
expect round_step(6_000_001) == 1_000_000
