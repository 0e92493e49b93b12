// Says why a plan has nothing for someone.
import locale
import ../planner/market { cheapest_model_for }
import ../rules/fit
import ../rules/fleet { Fleet }
import ../rules/ids { ModelId, PersonId }
import ../rules/plan { Plan }
import ../rules/records { Source }
import ./words

// What's wrong with the laptop that someone has now, if anything.
pub fn complaints(fleet: Fleet, person: PersonId) -> List<Text> {
  own = fleet.laptop_of(person) else return ["No laptop"]
  shortfalls(fleet, :used(own), person)
}

fn shortfalls(fleet: Fleet, source: Source, person: PersonId) -> List<Text> {
  aspects = fit.hardware_of(fleet, source).shortfalls(fit.needs_of(fleet, person))
  aspects.map(aspect => aspect.complaint)
}

pub fn unkept_promises(plan: Plan) -> List<PersonId> {
  claim every id, person in plan.fleet.people {
    result.has(id) == (person.standing is :promised_any | :promised(_) and not plan.moves.has(id))
  }

  people = plan.fleet.people
  people.keys().filter(id => people[id].standing.is_promise() and not plan.moves.has(id))
}

pub fn why_nothing_for(plan: Plan, person: PersonId) -> Text {
  standing = plan.fleet.people[person].standing
  if not standing.is_promise() { return why_no_laptop(plan, person) }
  reason = if standing is :promised(source) {
    if why_ruled_out(plan.fleet, person, source) is some(certain) { return certain }
    why_out_of_reach(plan, source)
  } else {
    why_no_laptop(plan, person)
  }

  "{reason} The page tries many plans, but not every one."
}

fn why_no_laptop(plan: Plan, person: PersonId) -> Text {
  if cheapest_model_for(plan.fleet, person) is some(model) {
    too_expensive(plan, model)
  } else if fit.is_in_need(plan.fleet, person) {
    "No model for sale meets their needs, and no hand-me-down is free."
  } else {
    "No model for sale improves on the laptop that they have."
  }
}

// What would stop any plan from giving them this laptop.
fn why_ruled_out(fleet: Fleet, person: PersonId, promised: Source) -> Text? {
  faults = shortfalls(fleet, promised, person)
  if not faults.is_empty() {
    return "It doesn't meet their needs: {locale.list(faults).lower_ascii()}."
  }

  :used(id) = promised else return none
  laptop = fleet.laptops[id]
  if laptop.holder == person { return "They have it already." }
  if not fit.can_be_reused(fleet, laptop) { return "It's too old to be passed on." }
  holder = fleet.people[try laptop.holder]
  if holder.standing == :excluded { "{holder.name} has it, and is excluded." } else { none }
}

fn why_out_of_reach(plan: Plan, promised: Source) -> Text {
  match promised {
    :new(model) => too_expensive(plan, model)
    :used(id) => {
      holder = plan.fleet.laptops[id].holder else panic("a promise of usable stock is always kept")
      "{plan.fleet.people[holder].name} has it, and would need a replacement first."
    }
  }
}

fn too_expensive(plan: Plan, id: ModelId) -> Text {
  model = plan.fleet.models[id]
  left = words.money(plan.fleet, plan.fleet.policy.budget - plan.cost())
  "A new {model.name} costs {words.money(plan.fleet, model.price)}, and {left} is left."
}
