// Fleets in which people could use each other's laptops, so that it matters who is bought one.
import random
import ../rules/fixtures { add_person, empty_fleet, with_memory }
import ../rules/fleet { Fleet }
import ../rules/records { Model, Money }
import ../rules/specs { Needs, Specs, System }

// Each make has more memory and less storage than the last, so it's the only one that suits a role.
fn make(number: Int) -> Specs { Specs { ..with_memory(8 + number), storage: 256 - number } }

// There are up to four rings of two to four roles, with up to `most` people in each role. Each role
// holds the make that the next one needs, and some recruits have nothing. The budget is the least
// that helps everyone: a laptop for each that's lacking, or else the cheapest that opens the ring.
pub fn ringed_fleet(seed: u32, most: Int) -> Fleet {
  var fleet = empty_fleet(0), rng = random.new(seed), people = List<(Specs, Specs?)>()
  for ring in 0..=rng.below(4) {
    makes = List<Specs>.filled_by(2 + rng.below(3), at => make(4 * ring + at))
    prices = makes.map(_ => 10_000 * (8 + rng.below(10)))
    (usual, is_even) = (1 + rng.below(most), rng.below(2) == 0)
    for at, specs in makes {
      fleet.save_model(none, Model {
        name: "Make {ring}.{at}",
        specs,
        price: Money.units(prices[at]),
      })

      holders = if is_even { usual } else { 1 + rng.below(most) }
      for _ in 0..holders { people.push((specs, makes[(at + 1) % makes.size])) }
    }

    for _ in 0..rng.below(2 * usual + 1) { people.push((makes[rng.below(makes.size)], none)) }

    var cost = 0
    for at, specs in makes {
      lacking = people.count(it => it.0 == specs) - people.count(it => it.1 == specs)
      cost += prices[at] * max(0, lacking)
    }

    fleet.policy.budget += Money.units(max(cost, prices.min() else 0))
  }

  rng.shuffle(edit people)
  for number, (wants, has) in people {
    add_person(edit fleet, "P{number}", Needs { memory: wants.memory, storage: wants.storage }, has)
  }

  fleet
}

// Adds an engineer and a seller who are crossed, a recruit for either role, and up to three others
// with any need and any laptop. They all use one system, and either role's model may be the dearer.
pub fn add_crossed_team(edit fleet: Fleet, seed: u32, system: System) {
  var rng = random.new(seed *% 3 +% u32(Int(system)))
  heavy = Specs { ..with_memory(32), system }
  light = Specs { ..with_memory(16), system, is_light: true }
  for (specs, least) in [(heavy, 8), (light, 8), (Specs { ..heavy, is_light: true }, 20)] {
    price = Money.units(10_000 * (least + rng.below(7)))
    fleet.save_model(none, Model { name: "Model {fleet.models.size}", specs, price })
  }

  (engineer, seller) = (Needs { system, memory: 32 }, Needs { system, memory: 16, is_light: true })
  recruit = if rng.below(3) == 0 { engineer } else { seller }
  var people: List<(Needs, Specs?)> = [(engineer, light), (seller, heavy), (recruit, none)]
  for _ in 0..rng.below(4) {
    needs = Needs { system, memory: [8, 16, 32][rng.below(3)], is_light: rng.below(2) == 0 }
    own = Specs { ..heavy, memory: [8, 16, 32][rng.below(3)], is_light: rng.below(2) == 0 }
    people.push((needs, if rng.below(5) == 0 { none } else { own }))
  }

  rng.shuffle(edit people)
  for (needs, has) in people { add_person(edit fleet, "P{fleet.people.size}", needs, has) }
}
