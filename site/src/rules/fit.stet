// Which of a fleet's laptops and models fit which of its people.
import ./fleet { Fleet }
import ./ids { LaptopId, PersonId }
import ./records { Laptop, Price, Source }
import ./specs { Hardware, Needs }

// Ages are counted in calendar years, up to the year in which the rollout starts.
pub fn age_of(fleet: Fleet, laptop: Laptop) -> Int {
  max(0, fleet.workshop.first_day.year - laptop.year)
}

pub fn hardware_of(fleet: Fleet, source: Source) -> Hardware {
  require fleet.knows(source)

  match source {
    :new(id) => Hardware { specs: fleet.models[id].specs }
    :used(id) => {
      laptop = fleet.laptops[id]
      Hardware { specs: laptop.specs, age: age_of(fleet, laptop), is_faulty: laptop.is_faulty }
    }
  }
}

pub fn price_of(fleet: Fleet, source: Source) -> Price {
  if source is :new(id) and fleet.models.get(id) is some(model) { model.price } else { 0 }
}

pub fn needs_of(fleet: Fleet, person: PersonId) -> Needs {
  require fleet.people.has(person)

  fleet.roles[fleet.people[person].role].needs
}

pub fn suits(fleet: Fleet, source: Source, person: PersonId) -> Bool {
  fleet.knows(source)
    and fleet.people.has(person)
    and hardware_of(fleet, source).meets(needs_of(fleet, person))
}

// Someone is in need if they have no laptop, or if theirs falls short of their role's needs.
pub fn is_in_need(fleet: Fleet, person: PersonId) -> Bool {
  own = fleet.laptop_of(person) else return true
  not suits(fleet, :used(own), person)
}

pub fn can_be_reused(fleet: Fleet, laptop: Laptop) -> Bool {
  not laptop.is_faulty and age_of(fleet, laptop) < fleet.policy.retire_age
}

pub fn promised_to(fleet: Fleet, laptop: LaptopId) -> PersonId? {
  for id, person in fleet.people {
    if person.standing == :promised(:used(laptop)) { return id }
  }

  none
}
