// What a fleet can't be changed to, once a rollout has begun.
import ./fleet { Fleet, Refusal }
import ./ids { LaptopId, PersonId }
import ./plan { respects }
import ./progress { Progress }
import ./records { Source }

// Why one fleet can't be edited into the other, if it can't. An id means the same in both.
pub fn objection_to(before: Fleet, after: Fleet, progress: Progress) -> Refusal? {
  if not progress.done.is_empty() and after.workshop.first_day != before.workshop.first_day {
    return :first_day_fixed
  }

  people = before.people.keys().filter(id => names_person(progress, id))
  laptops = before.laptops.keys().filter(id => names_laptop(progress, before, id))
  if people.first_where(id => not after.people.has(id)) is some(id) {
    return :in_done_job(before.people[id].name)
  }

  if laptops.first_where(id => not after.laptops.has(id)) is some(id) {
    return :in_done_job(before.laptops[id].tag)
  }

  if people.first_where(id => after.laptop_of(id) != before.laptop_of(id)) is some(id) {
    return :laptop_fixed(before.people[id].name)
  }

  if laptops.first_where(id => after.laptops[id].holder != before.laptops[id].holder) is some(id) {
    return :holder_fixed(before.laptops[id].tag)
  }

  conflict_between(after, progress)
}

fn names_person(progress: Progress, id: PersonId) -> Bool {
  progress.done.any((job, _) => job is :set_up(person, _) | :hand_over(person) and person == id)
}

// A laptop that has been handed out was wiped first, so its wipe names it too.
fn names_laptop(progress: Progress, fleet: Fleet, id: LaptopId) -> Bool {
  progress.done.has(:wipe(id))
    or (fleet.laptops.get(id)?.holder is some(holder) and progress.done.has(:hand_over(holder)))
}

// Why this fleet can't be the one in which that progress was made, if it can't.
pub fn conflict_between(fleet: Fleet, progress: Progress) -> Refusal? {
  if progress.spent() > fleet.policy.budget {
    return :below_spent(progress.spent(), fleet.policy.currency)
  }

  if progress.bought.any(laptop => not fleet.models.has(laptop.model)) { return :model_bought }
  for id, source in progress.handed {
    if conflict_with_handover(fleet, id, source) is some(refusal) { return refusal }
  }

  none
}

fn conflict_with_handover(fleet: Fleet, id: PersonId, source: Source) -> Refusal? {
  person = fleet.people.get(id) else return :missing
  if not fleet.knows(source) { return :missing }
  if not respects(person, source) { return :already_served(person.name) }
  :used(laptop) = source else return none
  is_promised = fleet.people.any((other, it) => other != id and it.standing == :promised(source))
  if is_promised { :already_given(fleet.laptops[laptop].tag, person.name) } else { none }
}
