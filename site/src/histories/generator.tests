// Draws the fleet and the steps of a random history. Some seeds are kept for the bugs that they
// found, so a seed has to go on drawing what it does now: add a new kind of step only behind an
// option.
import random
import ../files/inventory
import ../planner/random_fleets { random_fleet, varied_fleet, with_wiped_stock }
import ../rollouts { jobs_by_time }
import ../rules/fleet { Fleet }
import ../rules/plan { Plan }
import ../rules/recording
import ../rules/records { Laptop, Model, Money, Person, Role, Standing }
import ../rules/specs { Needs }
import ../rules/timetable { Job }
import ../rules/workshop { StartDate, Technician, on_the_hour }

// An edit or a mark holds the fleet that it asks for, which may be refused.
pub type Step =
  | tick(Job)
  | untick(Job)
  | buy
  | postpone(StartDate)
  | rebook
  | edit_fleet(Fleet)
  | mark(Fleet)
  | reimport(sheet: Text)
  | nothing

type Kind =
  | tick
  | tick_a_set_up
  | untick
  | buy
  | postpone
  | rebook
  | edit_fleet
  | exclude_or_include
  | mark
  | reimport

// A kind is listed once for each of its chances of being drawn.
const usual_kinds: List<Kind> = List.filled(4, Kind.tick)
  + [Kind.untick, :buy, :postpone, :rebook]
  + List.filled(4, Kind.edit_fleet)
  + [Kind.reimport]

pub type Generator { rng: random.Rng, kinds: List<Kind>, pub readonly first_fleet: Fleet }

pub fn Generator.new(seed: u32, people: Size, has_marks: Bool, has_dropouts: Bool) -> Generator {
  var rng = random.new(seed), kinds = usual_kinds
  var fleet = if seed % 2 == 0 { random_fleet(seed, people) } else { varied_fleet(seed, people) }
  if has_marks {
    fleet = with_wiped_stock(edit rng, fleet)
    kinds += List.filled(3, Kind.mark)
  }

  if has_dropouts {
    kinds += List.filled(4, Kind.tick_a_set_up) + List.filled(7, Kind.exclude_or_include)
  }

  Generator { rng, kinds, first_fleet: fleet }
}

// This is `:nothing` if the plan allows no step of the kind that's drawn.
pub fn Generator.next_step(edit self, plan: Plan) -> Step {
  kind = @kinds[@rng.below(@kinds.size)]
  step_of(edit @rng, kind, plan) else :nothing
}

fn step_of(edit rng: random.Rng, kind: Kind, plan: Plan) -> Step? {
  match kind {
    :tick => :tick(try any_of(edit rng, clickable_jobs(plan, is_done: false)))
    :untick => :untick(try any_of(edit rng, clickable_jobs(plan, is_done: true)))
    :tick_a_set_up => {
      set_ups = plan.timetable.slots.keys().filter(job => job is :set_up(_, _, _))
      :tick(try any_of(edit rng, set_ups))
    }
    :buy => :buy
    :postpone => :postpone(plan.fleet.workshop.date_of(rng.below(8)))
    :rebook => :rebook
    :edit_fleet => {
      var fleet = copy plan.fleet
      edit_at_random(edit rng, edit fleet) catch _ { return none }
      :edit_fleet(fleet)
    }
    :exclude_or_include => :edit_fleet(try with_a_dropout_or_return(edit rng, plan))
    :mark => :mark(try with_a_mark_changed(edit rng, plan.fleet))
    :reimport => :reimport(try inventory_in_reverse(plan.fleet))
  }
}

fn clickable_jobs(plan: Plan, is_done: Bool) -> List<Job> {
  tickable = recording.tickable(plan)
  jobs_by_time(plan).filter(job => tickable.has(job) and plan.progress.done.has(job) == is_done)
}

// Excludes someone who is still to get a new laptop, or includes someone again.
fn with_a_dropout_or_return(edit rng: random.Rng, plan: Plan) -> Fleet? {
  people = plan.fleet.people.filter((id, it) => {
    it.standing == :excluded
      or (plan.moves.get(id) is some(:new(_)) and not plan.progress.handed.has(id))
  })

  id = try any_of(edit rng, people.keys())
  var fleet = copy plan.fleet
  fleet.set_standing(id, if people[id].standing == :excluded { :open } else { :excluded })
  fleet
}

fn with_a_mark_changed(edit rng: random.Rng, take fleet: Fleet) -> Fleet? {
  id = try any_of(edit rng, fleet.laptops.filter((_, laptop) => laptop.holder is none).keys())
  fleet.save_laptop(id, Laptop { ..fleet.laptops[id], is_wiped: not fleet.laptops[id].is_wiped })
  fleet
}

fn inventory_in_reverse(fleet: Fleet) -> Text? {
  lines = inventory.to_csv(fleet).lines().map(line => "{line}")
  if lines.size == 1 { none } else { ([lines[0]] + lines[1..].reversed()).join("\n") }
}

fn any_of<T: Copy>(edit rng: random.Rng, choices: [T]) -> T? {
  if choices.is_empty() { none } else { choices[rng.below(choices.size)] }
}

fn edit_at_random(edit rng: random.Rng, edit fleet: Fleet) {
  person = any_of(edit rng, fleet.people.keys()) else return
  laptop = any_of(edit rng, fleet.laptops.keys()) else return
  model = any_of(edit rng, fleet.models.keys()) else return
  role = fleet.people[person].role
  name = "New {rng.below(1000)}"
  match rng.below(20) {
    0..=2 => fleet.set_standing(person, :excluded)
    3 | 4 => {
      choices = [Standing.open, :promised_any, :promised(:new(model)), :promised(:used(laptop))]
      fleet.set_standing(person, choices[rng.below(4)])
    }
    5 => fleet.remove_person(person)
    6 => fleet.remove_laptop(laptop)
    7 => fleet.remove_model(model)
    8 => fleet.save_laptop(laptop, Laptop { ..fleet.laptops[laptop], is_faulty: true })
    9 => fleet.save_laptop(laptop, Laptop {
      ..fleet.laptops[laptop],
      holder: any_of(edit rng, [some(person), none]) else none,
    })
    10 => fleet.save_model(model, Model {
      ..fleet.models[model],
      price: Money.units(10_000 * rng.below(20)),
    })
    11 => fleet.save_role(role, Role {
      ..fleet.roles[role],
      needs: Needs { memory: 8 * rng.below(7) },
    })
    12 => fleet.save_person(none, Person { name, role, is_urgent: true })
    13 | 14 => fleet.policy.budget = Money.units(10_000 * rng.below(10 * fleet.people.size))
    else => edit_workshop(edit rng, edit fleet, name)
  }
}

// The first technician always has time for every kind of job.
fn edit_workshop(edit rng: random.Rng, edit fleet: Fleet, name: Text) {
  from = 6 + rng.below(6)
  technician = Technician {
    name,
    from: on_the_hour(from),
    to: on_the_hour(from + 2 + rng.below(8)),
  }

  edit shop = fleet.workshop
  match rng.below(8) {
    0 => shop.first_day = shop.date_of(1)
    1 => {
      day = shop.date_of(rng.below(5))
      if shop.days_off.has(day) {
        shop.days_off.retain(it => it != day)
      } else {
        shop.days_off.push(day)
      }
    }
    2 => shop.timings.wipe_run = 60 * rng.below(25)
    3 => (shop.timings.set_up, shop.timings.hand_over) = (1 + rng.below(90), 1 + rng.below(90))
    4 => shop.technicians[0] = Technician { ..technician, name: shop.technicians[0].name }
    5 if shop.technicians.size > 1 => _ = shop.technicians.pop()
    else => fleet.save_technician(none, technician)
  }
}
