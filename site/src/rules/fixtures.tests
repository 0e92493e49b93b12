// Small fleets for tests, in which a laptop is good enough if it has enough memory.
import time { Date }
import ./fleet { Fleet }
import ./ids { LaptopId, ModelId, PersonId, RoleId }
import ./records { Budget, Laptop, Model, Person, Price, Role, Year }
import ./specs { Gigabytes, Needs, Specs, System }
import ./workshop { Technician, Workshop, on_the_hour }

pub const monday = Date { year: 2027, month: 1, day: 11 }

pub fn with_memory(memory: Gigabytes) -> Specs {
  Specs { system: :windows, processor: :standard, memory, storage: 256 }
}

pub fn empty_fleet(budget: Budget) -> Fleet {
  sam = Technician { name: "Sam", from: on_the_hour(9), to: on_the_hour(17) }
  var fleet = Fleet(Workshop { first_day: monday, technicians: [sam] })
  fleet.policy.budget = budget
  fleet
}

pub fn add_model(edit fleet: Fleet, name: Str, memory: Gigabytes, price: Price) {
  fleet.save_model(none, Model { name, specs: with_memory(memory), price })
}

// They get a role of their own, and their laptop's tag is their name with "-1" after it.
pub fn add_person(edit fleet: Fleet, name: Str, needs: Needs, has: Specs?, year: Year = 2024) {
  role = fleet.save_role(none, Role { name: "{name}'s role", needs })
  holder = fleet.save_person(none, Person { name, role })
  if has is some(specs) {
    fleet.save_laptop(none, Laptop {
      tag: "{name}-1",
      model: "Old {specs.memory}",
      specs,
      year,
      holder,
    })
  }
}

pub fn add_spare(edit fleet: Fleet, tag: Str, specs: Specs) {
  fleet.save_laptop(none, Laptop { tag, model: "Old {specs.memory}", specs, year: 2024 })
}

// One Big can help all three: Eve's laptop suits Ana, and Ana's suits Sal, whose own is worn out.
// A Small costs less, but suits only Sal. The first day is `monday`.
pub fn two_model_office(budget: Budget) -> Fleet {
  var fleet = empty_fleet(budget)
  add_model(edit fleet, "Small", 8, 800)
  add_model(edit fleet, "Big", 32, 2000)
  add_person(edit fleet, "Sal", Needs { memory: 8 }, with_memory(4), year: 2021)
  add_person(edit fleet, "Eve", Needs { memory: 32 }, with_memory(16))
  add_person(edit fleet, "Ana", Needs { memory: 16 }, with_memory(8))
  fleet
}

pub fn person_named(fleet: Fleet, name: Str) -> PersonId {
  fleet.people.keys().first_where(id => fleet.people[id].name == name) else panic("no such person")
}

pub fn role_of(fleet: Fleet, name: Str) -> RoleId { fleet.people[person_named(fleet, name)].role }

pub fn laptop_tagged(fleet: Fleet, tag: Str) -> LaptopId {
  fleet.laptops.keys().first_where(id => fleet.laptops[id].tag == tag) else panic("no such laptop")
}

pub fn model_named(fleet: Fleet, name: Str) -> ModelId {
  fleet.models.keys().first_where(id => fleet.models[id].name == name) else panic("no such model")
}

// Eve, Ana and Sal hold E1, A1 and S1, which are from this year. There's money for one Big, which
// is the only model, and the first day is Monday 8 March 2027.
pub fn one_model_office() -> Fleet {
  var fleet = empty_fleet(2000)
  fleet.workshop.first_day = Date { year: 2027, month: 3, day: 8 }
  add_model(edit fleet, "Big", 32, 2000)
  for (name, tag, needed) in [("Eve", "E1", 32), ("Ana", "A1", 16), ("Sal", "S1", 8)] {
    add_person(edit fleet, name, Needs { memory: needed }, with_memory(needed / 2), year: 2027)
    own = laptop_tagged(fleet, "{name}-1")
    fleet.save_laptop(own, Laptop { ..fleet.laptops[own], tag })
  }

  fleet
}

// The one-model office with no money, and K1 in stock, which is like E1.
pub fn cupboard() -> Fleet {
  var fleet = one_model_office()
  fleet.policy.budget = 0
  like_e1 = Laptop { ..fleet.laptops[laptop_tagged(fleet, "E1")], tag: "K1", holder: none }
  fleet.save_laptop(none, like_e1)
  fleet
}

pub fn set_wiped(edit fleet: Fleet, tag: Str, is_wiped: Bool) {
  id = laptop_tagged(fleet, tag)
  fleet.save_laptop(id, Laptop { ..fleet.laptops[id], is_wiped })
}

// On each of two systems, engineers and sellers could use each other's laptops. A Heavy is cheaper,
// but only a Light starts a chain that reaches the recruit too.
pub fn crossed_fleet(copies: Int, budget: Budget) -> Fleet {
  var fleet = empty_fleet(budget)
  for (system, name) in [(System.windows, "Windows"), (System.mac, "Mac")] {
    heavy = Specs { ..with_memory(32), system }
    light = Specs { ..with_memory(16), system, is_light: true }
    fleet.save_model(none, Model { name: "{name} Heavy", specs: heavy, price: 1000 })
    fleet.save_model(none, Model { name: "{name} Light", specs: light, price: 1200 })
    sales = Needs { system, memory: 16, is_light: true }
    for number in 1..=copies {
      add_person(
        edit fleet,
        "{name} engineer {number}",
        Needs { system, memory: 32 },
        light,
        year: 2027,
      )
      add_person(edit fleet, "{name} seller {number}", sales, heavy, year: 2027)
      add_person(edit fleet, "{name} recruit {number}", sales, none)
    }
  }

  fleet
}

pub fn with_everyone_promised(take fleet: Fleet) -> Fleet {
  for id in fleet.people.keys() { fleet.set_standing(id, :promised_any) }

  fleet
}
