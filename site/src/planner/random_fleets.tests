// Fleets drawn from a few kinds of laptop and role, so that ties, loops and clashing promises are
// all common.
import random
import time { Date, TimeOfDay }
import ../rules/fit
import ../rules/fixtures { add_person, add_spare, empty_fleet, monday, set_wiped }
import ../rules/fleet { Fleet }
import ../rules/records { Laptop, Model, Money, Person, Standing }
import ../rules/specs { Aspect, Needs, Processor, Specs, System }
import ../rules/workshop { Technician, Timings, Workshop, on_the_hour }
import ./chains { chains_of }
import ./planner { make_plan }

const disk_sizes = [128, 256, 512, 1000]
const longest_job = 90

pub fn random_fleet(seed: u32, people: Size) -> Fleet {
  var rng = random.new(seed)
  var fleet = empty_fleet(Money.units(10_000 * rng.below(7 * people + 1)))
  for number in 0..4 {
    specs = random_specs(edit rng, 2)
    price = Money.units(10_000 * (3 + specs.memory / 4 + rng.below(5)))
    fleet.save_model(none, Model { name: "Model {number}", specs, price })
  }

  for number in 0..people {
    wanted = random_specs(edit rng, 1)
    system: System? = if rng.below(2) == 0 { wanted.system } else { none }
    has: Specs? = if rng.below(8) > 0 { random_specs(edit rng, 0) } else { none }
    needs = Needs { system, memory: wanted.memory, is_light: rng.below(5) == 0 }
    add_person(edit fleet, "P{number}", needs, has, year: 2021 + rng.below(6))
  }

  for number in 0..rng.below(3) {
    add_spare(edit fleet, "Spare {number}", random_specs(edit rng, 0))
  }

  for id in fleet.people.keys() {
    person = Person {
      ..fleet.people[id],
      is_urgent: rng.below(8) == 0,
      standing: random_standing(edit rng, fleet),
    }

    _ = fleet.save_person(id, person) catch :already_promised(_) { continue }
  }

  fleet.workshop.technicians.push(Technician {
    name: "Lee",
    from: on_the_hour(13),
    to: on_the_hour(14 + rng.below(5)),
  })

  fleet.workshop.timings.wipe_run = 60 * rng.below(25)
  fleet
}

// A random fleet in which everything else varies too. It has fewer ties and loops, so tests use
// both kinds.
pub fn varied_fleet(seed: u32, people: Size) -> Fleet {
  var fleet = random_fleet(seed, people), rng = random.new(~seed)
  vary_hardware(edit rng, edit fleet)
  vary_needs(edit rng, edit fleet)
  fleet.policy.retire_age = 3 + rng.below(6)
  fleet.workshop = random_workshop(edit rng)
  fleet
}

// The test is run once with each kind.
pub fn each_fleet(seed: u32, people: Size) -> Fleet {
  if each(false, true) { varied_fleet(seed, people) } else { random_fleet(seed, people) }
}

// The same fleet with a few more laptops in stock, of which about half are already wiped.
pub fn with_wiped_stock(edit rng: random.Rng, take fleet: Fleet) -> Fleet {
  for number in 0..=fleet.people.size / 3 {
    tag = "Shelved {number}"
    add_spare(edit fleet, tag, random_specs(edit rng, 1))
    set_wiped(edit fleet, tag, rng.below(2) == 0)
  }

  fleet
}

fn vary_hardware(edit rng: random.Rng, edit fleet: Fleet) {
  for id, model in copy fleet.models {
    price = model.price - Money.units(rng.below(3) * rng.below(100))
    fleet.save_model(id, Model { ..model, specs: varied_specs(edit rng, model.specs, 1), price })
  }

  for id, laptop in copy fleet.laptops {
    fleet.save_laptop(id, Laptop {
      ..laptop,
      specs: varied_specs(edit rng, laptop.specs, 0),
      year: 2020 + rng.below(9),
      is_faulty: rng.below(8) == 0,
    })
  }
}

fn varied_specs(edit rng: random.Rng, base: Specs, least: Size) -> Specs {
  Specs {
    ..base,
    processor: Processor.all[least + rng.below(4 - least)],
    storage: disk_sizes[least + rng.below(4 - least)],
    has_graphics: rng.below(2) == 0,
  }
}

// Most roles leave most of these alone, or few laptops would suit anyone.
fn vary_needs(edit rng: random.Rng, edit fleet: Fleet) {
  for id in fleet.roles.keys() {
    var role = copy fleet.roles[id]
    if rng.below(3) == 0 { role.needs.processor = Processor.all[rng.below(4)] }
    if rng.below(3) == 0 { role.needs.storage = disk_sizes[rng.below(4)] }
    if rng.below(4) == 0 { role.needs.max_age = rng.below(6) }
    role.needs.has_graphics = rng.below(6) == 0
    fleet.save_role(id, role)
  }
}

// The first day may be a weekend or a day off. Only the first technician is sure to have time for
// every kind of job.
fn random_workshop(edit rng: random.Rng) -> Workshop {
  first_day = monday.day_number() + rng.below(365)
  var shop = Workshop { first_day: Date.from_day_number(first_day) }
  for day in first_day..first_day + 20 {
    if rng.below(5) == 0 { shop.days_off.push(Date.from_day_number(day)) }
  }

  rng.shuffle(edit shop.days_off)
  for number in 0..=rng.below(3) {
    minutes = (if number == 0 { longest_job } else { 1 }) + rng.below(10 * 60)
    from = rng.below(24 * 60 - minutes)
    shop.technicians.push(Technician {
      name: "T{number}",
      from: at_minute(from),
      to: at_minute(from + minutes),
    })
  }

  shop.timings = Timings {
    set_up: 1 + rng.below(longest_job),
    hand_over: 1 + rng.below(longest_job),
    wipe_start: 1 + rng.below(longest_job),
    wipe_run: [0, rng.below(4 * 60), rng.below(24 * 60), 24 * 60][rng.below(4)],
  }

  shop
}

fn at_minute(minute: Int) -> TimeOfDay { TimeOfDay.from_ms_since_midnight(minute * 60_000) }

fn random_specs(edit rng: random.Rng, least: Size) -> Specs {
  Specs {
    system: if rng.below(4) == 0 { :mac } else { :windows },
    processor: :standard,
    memory: [4, 8, 16, 24, 32, 48][least + rng.below(4)],
    storage: 256,
    is_light: rng.below(2) == 0,
  }
}

fn random_standing(edit rng: random.Rng, fleet: Fleet) -> Standing {
  match rng.below(20) {
    0 => :excluded
    1 => :promised_any
    2 => :promised(:new(fleet.models.key_at(rng.below(fleet.models.size))))
    3 if fleet.laptops.size > 0 =>
      :promised(:used(fleet.laptops.key_at(rng.below(fleet.laptops.size))))
    else => :open
  }
}

// Tests on these fleets would show little if their plans were empty, or a need never mattered.
test "varied fleets have long chains, and each need is sometimes all that a laptop lacks" {
  var lacking = Set<Aspect>(), long_chains = 0
  for seed in u32(0)..10 {
    team = varied_fleet(seed, 60)
    long_chains += chains_of(team, make_plan(team).moves).count(chain => chain.links.size >= 3)
    for id, laptop in team.laptops {
      needs = fit.needs_of(team, laptop.holder else continue)
      if fit.hardware_of(team, :used(id)).shortfalls(needs) is [only] { lacking.add(only) }
    }
  }

  expect long_chains >= 20 and lacking.size == Aspect.all.size
}
