// What a plan means for each person.
import time { Date }
import ../rules/fit
import ../rules/ids { PersonId }
import ../rules/plan { Plan }

pub table Outcome | label: Str {
  new             | "New laptop"
  reused          | "Hand-me-down"
  waiting         | "Still waiting"
  excluded        | "Excluded"
  fine            | "No change"
}

pub fn outcome_of(plan: Plan, id: PersonId) -> Outcome {
  require plan.fleet.people.has(id)

  match plan.moves.get(id) {
    some(:new(_)) => :new
    some(:used(_)) => :reused
    none if plan.fleet.people[id].standing == :excluded => :excluded
    none if fit.is_in_need(plan.fleet, id) => :waiting
    none => :fine
  }
}

// Everyone who needs something better, with those who get it first.
pub fn people_in_need(plan: Plan) -> List<(PersonId, Outcome)> {
  in_need = plan.fleet.people.keys().filter(id => fit.is_in_need(plan.fleet, id))
  in_need.map(id => (id, outcome_of(plan, id))).sorted_by(((_, outcome)) => Int(outcome))
}

pub fn dates_of(plan: Plan) -> List<Date> {
  // Every job has a date.
  claim every _, slot in plan.timetable.slots { 0 <= slot.day() < result.size }

  plan.fleet.workshop.working_days(plan.timetable.day_count())
}

pub fn handover_date(plan: Plan, person: PersonId) -> Date? {
  slot = try plan.timetable.slots.get(:hand_over(person))
  plan.fleet.workshop.working_days(slot.day() + 1).last()
}
