// What a plan means for each person.
import time { Date }
import ../rules/fit
import ../rules/ids { PersonId }
import ../rules/plan { Plan }
import ../rules/workshop { day_of }

pub table Outcome | label: Str {
  new             | "New laptop"
  reused          | "Hand-me-down"
  waiting         | "Still waiting"
  excluded        | "Excluded"
  fine            | "No change"
}

pub fn outcome_of(plan: Plan, id: PersonId) -> Outcome {
  require plan.fleet.people.has(id)

  match plan.moves.get(id) {
    some(:new(_)) => :new
    some(:used(_)) => :reused
    none if plan.fleet.people[id].standing == :excluded => :excluded
    none if fit.is_in_need(plan.fleet, id) => :waiting
    none => :fine
  }
}

// Everyone who needs something better, with those who get it first.
pub fn people_in_need(plan: Plan) -> List<(PersonId, Outcome)> {
  in_need = plan.fleet.people.keys().filter(id => fit.is_in_need(plan.fleet, id))
  in_need.map(id => (id, outcome_of(plan, id))).sorted_by(((_, outcome)) => Int(outcome))
}

// The days that have a job, in order, and any working day between them on which a wipe ends.
pub fn days_of(plan: Plan) -> List<Int> {
  claim every _, booking in plan.jobs { result.has(booking.day()) }

  var days = List<Int>()
  last = plan.jobs.values().map(booking => booking.day()).max() else return days
  for _, booking in plan.jobs {
    if not days.has(booking.day()) { days.push(booking.day()) }
    over = day_of(booking.over_at)
    if not days.has(over) and over < last and plan.fleet.workshop.is_open_on(over) {
      days.push(over)
    }
  }

  days.sorted()
}

pub fn handover_date(plan: Plan, person: PersonId) -> Date? {
  plan.fleet.workshop.date_of((try plan.jobs.get(:hand_over(person))).day())
}
