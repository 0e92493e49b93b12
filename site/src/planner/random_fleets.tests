// Fleets drawn from a few kinds of laptop and role, so that ties, loops and clashing promises are
// all common.
import random
import ../rules/fixtures { add_person, add_spare, empty_fleet }
import ../rules/fleet { Fleet }
import ../rules/records { Model, Money, Person, Standing }
import ../rules/specs { Needs, Specs, System }
import ../rules/workshop { Technician, on_the_hour }

pub fn random_fleet(seed: u32, people: Size) -> Fleet {
  var rng = random.new(seed)
  var fleet = empty_fleet(Money.units(10_000 * rng.below(7 * people + 1)))
  for number in 0..4 {
    specs = random_specs(edit rng, 2)
    price = Money.units(10_000 * (3 + specs.memory / 4 + rng.below(5)))
    fleet.save_model(none, Model { name: "Model {number}", specs, price })
  }

  for number in 0..people {
    wanted = random_specs(edit rng, 1)
    system: System? = if rng.below(2) == 0 { wanted.system } else { none }
    has: Specs? = if rng.below(8) > 0 { random_specs(edit rng, 0) } else { none }
    needs = Needs { system, memory: wanted.memory, is_light: rng.below(5) == 0 }
    add_person(edit fleet, "P{number}", needs, has, year: 2021 + rng.below(6))
  }

  for number in 0..rng.below(3) {
    add_spare(edit fleet, "Spare {number}", random_specs(edit rng, 0))
  }

  for id in fleet.people.keys() {
    person = Person {
      ..fleet.people[id],
      is_urgent: rng.below(8) == 0,
      standing: random_standing(edit rng, fleet),
    }

    _ = fleet.save_person(id, person) catch :already_promised(_) { continue }
  }

  fleet.workshop.technicians.push(Technician {
    name: "Lee",
    from: on_the_hour(13),
    to: on_the_hour(14 + rng.below(5)),
  })

  fleet.workshop.timings.wipe_run = 60 * rng.below(25)
  fleet
}

fn random_specs(edit rng: random.Rng, least: Size) -> Specs {
  Specs {
    system: if rng.below(4) == 0 { :mac } else { :windows },
    processor: :standard,
    memory: [4, 8, 16, 24, 32, 48][least + rng.below(4)],
    storage: 256,
    is_light: rng.below(2) == 0,
  }
}

fn random_standing(edit rng: random.Rng, fleet: Fleet) -> Standing {
  match rng.below(20) {
    0 => :excluded
    1 => :promised_any
    2 => :promised(:new(fleet.models.key_at(rng.below(fleet.models.size))))
    3 if fleet.laptops.size > 0 =>
      :promised(:used(fleet.laptops.key_at(rng.below(fleet.laptops.size))))
    else => :open
  }
}
