// The steps by which progress is recorded. Each starts from the plan that's shown.
import ./fit { price_of }
import ./ids { PersonId }
import ./plan { Plan }
import ./progress { Bought, Progress }

// The progress so far, with what the next plan has to remember of this one.
pub fn carried_forward(plan: Plan) -> Progress {
  Progress { ..plan.progress, bought: plan.bought, is_settled: true }
}

pub fn mark_as_bought(plan: Plan) -> Progress {
  var next = carried_forward(plan)
  for person, _ in plan.to_buy { buy_for(edit next.bought, plan, person) }

  next
}

fn buy_for(edit bought: List<Bought>, plan: Plan, person: PersonId) {
  if plan.to_buy.get(person) is some(:new(model)) {
    bought.push(Bought { model, price: price_of(plan.fleet, :new(model)), person })
  }
}
