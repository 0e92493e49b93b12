// Takes random fleets through random ticks, purchases and edits, and checks the rules for a rollout
// that has begun after each step.
import json
import messages
import random
import ./document { read_copy }
import ./files/inventory
import ./planner/appointments { later_than_need_be, moved_for_nothing }
import ./planner/random_fleets { random_fleet, varied_fleet, with_wiped_stock }
import ./reports/reasons { unkept_promises, why_nothing_for }
import ./reports/rehearsal { carry_out }
import ./reports/sheets { workdays_of }
import ./rollouts { Rollout, begin, jobs_by_time, plan_of }
import ./rules/fleet { Fleet }
import ./rules/ids { LaptopId, PersonId }
import ./rules/plan { Plan }
import ./rules/recording
import ./rules/records { Laptop, Model, Money, Person, Role, Source, Standing }
import ./rules/specs { Needs }
import ./rules/timetable { Job }
import ./rules/workshop { Technician, on_the_hour }

type Step =
  | tick
  | untick
  | buy
  | postpone
  | rebook
  | edit_fleet
  | reimport
  | mark
  | set_up
  | exclude_or_include

const steps = [
  Step.tick,
  :tick,
  :tick,
  :tick,
  :untick,
  :buy,
  :postpone,
  :rebook,
  :edit_fleet,
  :edit_fleet,
  :edit_fleet,
  :edit_fleet,
  :reimport,
]

test "no history changes what's done or paid, or breaks a rule" (seed: u32) {
  set_time_limit(5m)
  _ = after_history(seed, 3 + seed % 12, 40)
}

test "nor does one in which laptops are marked as already wiped, and unmarked" (seed: u32) {
  set_time_limit(5m)
  _ = after_history(seed, 3 + seed % 12, 40, has_marks: true)
}

test "those histories hand out laptops with no wipe, and mark others after their wipe" {
  set_time_limit(120s)
  ends = List.filled_by(60, seed => after_history(u32(seed), 10, 40, has_marks: true).plan)
  expect ends.count(plan => plan.progress.handed.any((_, source) => {
    source is :used(id) and not plan.jobs.has(:wipe(id))
  })) >= 10

  expect ends.count(plan => plan.progress.done.any((job, _) => {
    job is :wipe(id) and plan.fleet.laptops[id].is_wiped
  })) >= 10
}

test "after any history, each unkept promise has a reason" (seed: u32)
    with Intl = messages.English {} {
  set_time_limit(5m)
  plan = after_history(seed, 10, 20).plan
  for id in unkept_promises(plan) { expect not why_nothing_for(plan, id).is_empty() }
}

// In this one, holding a wipe's time pushed another chain's job onto the only time at which the
// handover before that wipe could be done.
test "an appointment isn't lost to the way that it was held" { _ = after_history(101529, 12, 50) }

test "choosing the first day again doesn't start a new search" { _ = after_history(101599, 22, 50) }

test "nor does marking a laptop" { _ = after_history(5031, 14, 50, has_marks: true) }

test "those histories have spares, set-ups that no longer count, and technicians who have gone" {
  set_time_limit(120s)
  ends = List.filled_by(60, seed => after_history(u32(seed), 10, 40).plan)
  expect ends.count(plan => plan.bought.any(laptop => laptop.person is none)) >= 5
  expect ends.count(plan => plan.progress.done.any((job, _) => {
    job.set_up_of() is some((person, model)) and plan.moves.get(person) != some(:new(model))
  })) >= 3

  expect ends.count(plan => plan.progress.done.any((_, done) => {
    not plan.fleet.workshop.technicians.any(it => it.name == done.technician)
  })) >= 5
}

test "nor does one in which people keep dropping out after their set-up, and coming back" (
  seed: u32,
) {
  set_time_limit(5m)
  _ = after_history(seed, 3 + seed % 8, 60, has_dropouts: true)
}

test "a fresh set-up keeps its time under another number, and may be over before the first is" {
  _ = after_history(1900546, 5, 60, has_dropouts: true)
  _ = after_history(3340, 3, 80, has_marks: true, has_dropouts: true)
}

test "those histories set laptops up again for the same person" {
  set_time_limit(120s)
  ends = List.filled_by(60, seed => after_history(u32(seed), 6, 60, has_dropouts: true).plan)
  expect ends.count(plan => plan.progress.done.any((job, _) => job is :set_up_again(_, _, _))) >= 5
}

// Marks and dropouts are drawn only if they're asked for, so that the seeds above keep their
// histories.
pub fn after_history(
  seed: u32,
  people: Size,
  length: Int,
  has_marks: Bool = false,
  has_dropouts: Bool = false,
) -> Rollout {
  var rng = random.new(seed), choices: List<Step> = steps
  var fleet = if seed % 2 == 0 { random_fleet(seed, people) } else { varied_fleet(seed, people) }
  if has_marks {
    fleet = with_wiped_stock(edit rng, fleet)
    choices += [Step.mark, :mark, :mark]
  }

  if has_dropouts {
    choices += List.filled(4, Step.set_up) + List.filled(7, Step.exclude_or_include)
  }

  var rollout = begin(fleet), bench = Bench {}
  for _ in 0..length {
    (before, step) = (copy rollout.plan, choices[rng.below(choices.size)])
    take_step(edit rng, edit rollout, bench, step)
    expect_to_follow(before, if step == :set_up { :tick } else { step }, rollout.plan)
    bench.follow(before, rollout.plan)
    carry_out(rollout.plan)
  }

  expect read_copy(json.encode(rollout.saved)).map(opened => plan_of(opened)) == rollout.plan
  rollout
}

fn take_step(edit rng: random.Rng, edit rollout: Rollout, bench: Bench, step: Step) {
  plan = copy rollout.plan
  match step {
    :tick | :untick => {
      tickable = recording.tickable(plan)
      jobs = jobs_by_time(plan).filter(job => plan.progress.done.has(job) == (step == :untick))
      for job in jobs { expect tickable.has(job) == is_in_turn(plan, bench, job) }

      job = any_of(edit rng, jobs.filter(it => tickable.has(it))) else return
      rollout.record(
        if step == :tick { recording.tick(plan, job) } else { recording.untick(plan, job) }
      )
      expect rollout.plan.progress.done.has(job) == (step == :tick)
      if job.set_up_of() is some((person, _)) and step == :tick {
        expect not rollout.plan.to_buy.has(person)
      }
    }
    :set_up => {
      job = any_of(edit rng, plan.timetable.slots.keys().filter(it => it.set_up_of() is not none))
        else return
      rollout.record(recording.tick(plan, job))
    }
    :exclude_or_include => {
      people = plan.fleet.people.filter((id, it) => {
        it.standing == :excluded
          or (plan.moves.get(id) is some(:new(_)) and not plan.progress.handed.has(id))
      })

      id = any_of(edit rng, people.keys()) else return
      rollout.change(
        it => it.set_standing(id, if people[id].standing == :excluded { :open } else { :excluded })
      )
    }
    :buy => {
      rollout.record(recording.mark_as_bought(plan))
      expect rollout.plan.to_buy.is_empty() and rollout.plan.progress.spent() == plan.cost()
    }
    :postpone =>
      rollout.record(recording.plan_rest_from(plan, plan.fleet.workshop.date_of(rng.below(8))))
    :rebook => rollout.record(recording.rebook_rest(plan))
    :edit_fleet | :mark => {
      var fleet = copy plan.fleet
      if step == :mark {
        stock = fleet.laptops.filter((_, laptop) => laptop.holder is none).keys()
        id = any_of(edit rng, stock) else return
        fleet.save_laptop(id, Laptop {
          ..fleet.laptops[id],
          is_wiped: not fleet.laptops[id].is_wiped,
        })
      } else {
        edit_at_random(edit rng, edit fleet) catch _ { return }
      }

      is_refused = {
        rollout.change(it => it = copy fleet)
        false
      } catch _ {
        true
      }

      expect is_refused == must_be_refused(plan, fleet)
    }
    :reimport => {
      lines = inventory.to_csv(plan.fleet).lines().map(line => "{line}")
      if lines.size == 1 { return }
      rows = ([lines[0]] + lines[1..].reversed()).join("\n")
      imported = inventory.with_only_rows(plan.fleet, rows)
      expect imported == plan.fleet
    }
  }
}

fn any_of<T: Copy>(edit rng: random.Rng, choices: [T]) -> T? {
  if choices.is_empty() { none } else { choices[rng.below(choices.size)] }
}

fn edit_at_random(edit rng: random.Rng, edit fleet: Fleet) {
  person = any_of(edit rng, fleet.people.keys()) else return
  laptop = any_of(edit rng, fleet.laptops.keys()) else return
  model = any_of(edit rng, fleet.models.keys()) else return
  role = fleet.people[person].role
  name = "New {rng.below(1000)}"
  match rng.below(20) {
    0..=2 => fleet.set_standing(person, :excluded)
    3 | 4 => {
      choices = [Standing.open, :promised_any, :promised(:new(model)), :promised(:used(laptop))]
      fleet.set_standing(person, choices[rng.below(4)])
    }
    5 => fleet.remove_person(person)
    6 => fleet.remove_laptop(laptop)
    7 => fleet.remove_model(model)
    8 => fleet.save_laptop(laptop, Laptop { ..fleet.laptops[laptop], is_faulty: true })
    9 => fleet.save_laptop(laptop, Laptop {
      ..fleet.laptops[laptop],
      holder: any_of(edit rng, [some(person), none]) else none,
    })
    10 => fleet.save_model(model, Model {
      ..fleet.models[model],
      price: Money.units(10_000 * rng.below(20)),
    })
    11 => fleet.save_role(role, Role {
      ..fleet.roles[role],
      needs: Needs { memory: 8 * rng.below(7) },
    })
    12 => fleet.save_person(none, Person { name, role, is_urgent: true })
    13 | 14 => fleet.policy.budget = Money.units(10_000 * rng.below(10 * fleet.people.size))
    else => edit_workshop(edit rng, edit fleet, name)
  }
}

// The first technician always has time for every kind of job.
fn edit_workshop(edit rng: random.Rng, edit fleet: Fleet, name: Text) {
  from = 6 + rng.below(6)
  technician = Technician {
    name,
    from: on_the_hour(from),
    to: on_the_hour(from + 2 + rng.below(8)),
  }

  edit shop = fleet.workshop
  match rng.below(8) {
    0 => shop.first_day = shop.date_of(1)
    1 => {
      day = shop.date_of(rng.below(5))
      if shop.days_off.has(day) {
        shop.days_off.retain(it => it != day)
      } else {
        shop.days_off.push(day)
      }
    }
    2 => shop.timings.wipe_run = 60 * rng.below(25)
    3 => (shop.timings.set_up, shop.timings.hand_over) = (1 + rng.below(90), 1 + rng.below(90))
    4 => shop.technicians[0] = Technician { ..technician, name: shop.technicians[0].name }
    5 if shop.technicians.size > 1 => _ = shop.technicians.pop()
    else => fleet.save_technician(none, technician)
  }
}

// What follows is written from README.md's rules, and shares no code with the rules.

// Each ticked set-up, in order, with its person and the position of the laptop that they had then.
data Bench { set_ups: List<(Job, PersonId, Size)> = [] }

fn Bench.latest_person(self, laptop: Size) -> PersonId? {
  (try @set_ups.last_where(((_, _, used)) => used == laptop)).1
}

// Someone who gets a new laptop has an undone set-up, or else its latest one was for them. Nor is
// one booked for nothing, or on a laptop that's ready for someone else while another is untouched.
fn Bench.follow(edit self, before: Plan, after: Plan) {
  @set_ups.retain(((job, _, _)) => after.progress.done.has(job))
  for job, _ in after.progress.done {
    if job.set_up_of() is some((person, _)) and not before.progress.done.has(job) {
      at = after.bought.find_where(it => it.person == person) else panic("it wasn't bought")
      expect before.bought.find_where(it => it.person == person) == at or at == before.bought.size
      @set_ups.push((job, person, at))
    }
  }

  for person, source in after.moves {
    :new(model) = source else continue
    undone = after.timetable.slots.count((job, _) => job.is_set_up_for(person))
    own = after.bought.find_where(it => it.person == person)
    is_ready = own is some(at) and @latest_person(at) == person
    expect undone == if is_ready { 0 } else { 1 }
    for at, laptop in after.bought {
      if is_ready or laptop.model != model { continue }
      expect @latest_person(at) != person
      if laptop.person is none and @latest_person(at) is none {
        expect own is some(used) and @latest_person(used) is none
      }
    }
  }
}

fn needs_first(plan: Plan, bench: Bench, job: Job, first: Job) -> Bool {
  match (job, first) {
    (:hand_over(person), :set_up(theirs, model) | :set_up_again(theirs, model, _)) => {
      own = plan.bought.find_where(it => it.person == person)
      is_latest = bench.set_ups.last_where(((_, _, used)) => own == used)?.0 == first
      person == theirs
        and plan.moves[person] == :new(model)
        and (is_latest or not plan.progress.done.has(first))
    }
    (:hand_over(person), :wipe(laptop)) => plan.moves[person] == :used(laptop)
    (:wipe(laptop), :hand_over(person)) => plan.fleet.laptops[laptop].holder == person
    else => false
  }
}

fn is_in_turn(plan: Plan, bench: Bench, job: Job) -> Bool {
  done = plan.progress.done
  if done.has(job) {
    return not done.any((later, _) => needs_first(plan, bench, later, job))
  }

  plan.jobs.all((first, _) => done.has(first) or not needs_first(plan, bench, job, first))
}

fn held_by(fleet: Fleet, person: PersonId) -> List<LaptopId> {
  fleet.laptops.filter((_, laptop) => laptop.holder == person).keys()
}

fn must_be_refused(plan: Plan, fleet: Fleet) -> Bool {
  var people = List<PersonId>(), laptops = List<LaptopId>()
  for job, _ in plan.progress.done {
    match job {
      :set_up(person, _) | :set_up_again(person, _, _) => people.push(person)
      :wipe(laptop) => laptops.push(laptop)
      :hand_over(person) => {
        people.push(person)
        laptops += held_by(plan.fleet, person)
        if plan.moves[person] is :used(laptop) {
          laptops.push(laptop)
          if not plan.jobs.has(:wipe(laptop)) and fleet.laptops.get(laptop)?.is_wiped == false {
            return true
          }
        }

        if goes_back_on(fleet, person, plan.moves[person]) { return true }
      }
    }
  }

  fleet.policy.budget < plan.bought.sum(laptop => laptop.price)
    or plan.bought.any(laptop => not fleet.models.has(laptop.model))
    or people.any(id => not fleet.people.has(id) or held_by(fleet, id) != held_by(plan.fleet, id))
    or laptops.any(
      id => not fleet.laptops.has(id) or fleet.laptops[id].holder != plan.fleet.laptops[id].holder
    )
    or (plan.progress.done.size > 0 and fleet.workshop.first_day != plan.fleet.workshop.first_day)
}

fn goes_back_on(fleet: Fleet, person: PersonId, given: Source) -> Bool {
  fleet.people.any((id, it) => match it.standing {
    :excluded => id == person
    :promised(source) => if id == person {
      source != given
    } else {
      source == given and given is :used(_)
    }
    else => false
  })
}

// Each job as its sheet has it. A wipe's note goes on to say who gets the laptop, which may change.
fn printed(plan: Plan, only_done: Bool) -> List<Text> {
  var lines = List<Text>()
  for day in workdays_of(plan) {
    for sheet in day.sheets {
      for it in sheet.entries {
        if only_done and not it.is_done { continue }
        lines.push(
          "{day.date} {sheet.technician} {it.start} {it.end} {it.title} {it.note.cut_text(". Then ").0}"
        )
      }
    }
  }

  lines.sorted()
}

fn expect_to_follow(before: Plan, step: Step, after: Plan) {
  (paid, now_paid) =
    (before.bought.map(it => (it.model, it.price)), after.bought.map(it => (it.model, it.price)))
  expect if step is :tick | :buy { now_paid[..paid.size] == paid } else { now_paid == paid }
  if step is :tick | :buy {
    expect after.jobs == before.jobs and printed(after, false) == printed(before, false)
    expect after.cost() == before.cost() and after.moves.keys() == before.moves.keys()
  }

  if step is :postpone | :rebook | :mark { expect after.moves == before.moves }
  if step is :untick {
    expect printed(after, true).all(line => printed(before, true).has(line))
  } else if step is not :tick {
    expect printed(after, true) == printed(before, true)
  }

  // Nothing is bought while one of that model is spare, and nothing undone is before the date.
  expect after.bought.all(
    it => it.person is not none or not after.to_buy.values().has(:new(it.model))
  )
  for day in workdays_of(after) {
    if after.progress.rest_from is some(date) and day.date < date {
      expect day.sheets.all(sheet => sheet.entries.all(entry => entry.is_done))
    }
  }

  if not after.progress.done.is_empty() and step is not :rebook {
    expect moved_for_nothing(before, after) == [] and later_than_need_be(before, after) == []
  }
}
