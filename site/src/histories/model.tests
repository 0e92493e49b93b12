// What each step of a history may and may not do. It's written from README.md's rules, and shares
// no code with those in rules/, so that it can't share their mistakes.
import ../planner/appointments { later_than_need_be, moved_for_nothing }
import ../reports/sheets { workdays_of }
import ../rules/fleet { Fleet }
import ../rules/ids { LaptopId, PersonId }
import ../rules/plan { Plan }
import ../rules/records { Source }
import ../rules/timetable { Job }
import ./generator { Step }

// Each ticked set-up, in order, with its person and the position of the laptop that they had then.
pub data Bench { set_ups: List<(Job, PersonId, Size)> = [] }

fn Bench.latest_person(self, laptop: Size) -> PersonId? {
  (try @set_ups.last_where(((_, _, used)) => used == laptop)).1
}

// Someone who gets a new laptop has an undone set-up, or else its latest one was for them. Nor is
// one booked for nothing, or on a laptop that's ready for someone else while another is untouched.
pub fn Bench.follow(edit self, before: Plan, after: Plan) {
  @set_ups.retain(((job, _, _)) => after.progress.done.has(job))
  for job, _ in after.progress.done {
    if job is :set_up(person, _, _) and not before.progress.done.has(job) {
      at = after.bought.find_where(it => it.person == person) else panic("it wasn't bought")
      expect before.bought.find_where(it => it.person == person) == at or at == before.bought.size
      @set_ups.push((job, person, at))
    }
  }

  for person, source in after.moves {
    :new(model) = source else continue
    undone = after.timetable.slots.count((job, _) => job.is_set_up_for(person))
    own = after.bought.find_where(it => it.person == person)
    is_ready = own is some(at) and @latest_person(at) == person
    expect undone == if is_ready { 0 } else { 1 }
    for at, laptop in after.bought {
      if is_ready or laptop.model != model { continue }
      expect @latest_person(at) != person
      if laptop.person is none and @latest_person(at) is none {
        expect own is some(used) and @latest_person(used) is none
      }
    }
  }
}

fn needs_first(plan: Plan, bench: Bench, job: Job, first: Job) -> Bool {
  match (job, first) {
    (:hand_over(person), :set_up(theirs, model, _)) => {
      own = plan.bought.find_where(it => it.person == person)
      is_latest = bench.set_ups.last_where(((_, _, used)) => own == used)?.0 == first
      person == theirs
        and plan.moves[person] == :new(model)
        and (is_latest or not plan.progress.done.has(first))
    }
    (:hand_over(person), :wipe(laptop)) => plan.moves[person] == :used(laptop)
    (:wipe(laptop), :hand_over(person)) => plan.fleet.laptops[laptop].holder == person
    else => false
  }
}

pub fn is_in_turn(plan: Plan, bench: Bench, job: Job) -> Bool {
  done = plan.progress.done
  if done.has(job) {
    return not done.any((later, _) => needs_first(plan, bench, later, job))
  }

  plan.jobs.all((first, _) => done.has(first) or not needs_first(plan, bench, job, first))
}

fn held_by(fleet: Fleet, person: PersonId) -> List<LaptopId> {
  fleet.laptops.filter((_, laptop) => laptop.holder == person).keys()
}

pub fn must_be_refused(plan: Plan, fleet: Fleet) -> Bool {
  var people = List<PersonId>(), laptops = List<LaptopId>()
  for job, _ in plan.progress.done {
    match job {
      :set_up(person, _, _) => people.push(person)
      :wipe(laptop) => laptops.push(laptop)
      :hand_over(person) => {
        people.push(person)
        laptops += held_by(plan.fleet, person)
        if plan.moves[person] is :used(laptop) {
          laptops.push(laptop)
          if not plan.jobs.has(:wipe(laptop)) and fleet.laptops.get(laptop)?.is_wiped == false {
            return true
          }
        }

        if goes_back_on(fleet, person, plan.moves[person]) { return true }
      }
    }
  }

  fleet.policy.budget < plan.bought.sum(laptop => laptop.price)
    or plan.bought.any(laptop => not fleet.models.has(laptop.model))
    or people.any(id => not fleet.people.has(id) or held_by(fleet, id) != held_by(plan.fleet, id))
    or laptops.any(
      id => not fleet.laptops.has(id) or fleet.laptops[id].holder != plan.fleet.laptops[id].holder
    )
    or (plan.progress.done.size > 0 and fleet.workshop.first_day != plan.fleet.workshop.first_day)
}

fn goes_back_on(fleet: Fleet, person: PersonId, given: Source) -> Bool {
  fleet.people.any((id, it) => match it.standing {
    :excluded => id == person
    :promised(source) => if id == person {
      source != given
    } else {
      source == given and given is :used(_)
    }
    else => false
  })
}

// Each job as its sheet has it. A wipe's note goes on to say who gets the laptop, which may change.
fn printed(plan: Plan, only_done: Bool) -> List<Text> {
  var lines = List<Text>()
  for day in workdays_of(plan) {
    for sheet in day.sheets {
      for it in sheet.entries {
        if only_done and not it.is_done { continue }
        lines.push(
          "{day.date} {sheet.technician} {it.start} {it.end} {it.title} {it.note.cut_text(". Then ").0}"
        )
      }
    }
  }

  lines.sorted()
}

fn expect_to_have_happened(before: Plan, step: Step, after: Plan) {
  match step {
    :tick(job) => {
      expect after.progress.done.has(job)
      if job is :set_up(person, _, _) { expect not after.to_buy.has(person) }
    }
    :untick(job) => expect not after.progress.done.has(job)
    :buy => expect after.to_buy.is_empty() and after.progress.spent() == after.cost()
    :reimport(_) => expect after.fleet == before.fleet
    else => {}
  }
}

pub fn expect_to_follow(before: Plan, step: Step, after: Plan) {
  expect_to_have_happened(before, step, after)
  (paid, now_paid) =
    (before.bought.map(it => (it.model, it.price)), after.bought.map(it => (it.model, it.price)))
  expect if step is :tick(_) | :buy { now_paid[..paid.size] == paid } else { now_paid == paid }
  if step is :tick(_) | :buy {
    expect after.jobs == before.jobs and printed(after, false) == printed(before, false)
    expect after.cost() == before.cost() and after.moves.keys() == before.moves.keys()
  }

  if step is :postpone(_) | :rebook | :mark(_) | :reimport(_) { expect after.moves == before.moves }
  if step is :untick(_) {
    expect printed(after, true).all(line => printed(before, true).has(line))
  } else if step is not :tick(_) {
    expect printed(after, true) == printed(before, true)
  }

  // Nothing is bought while one of that model is spare, and nothing undone is before the date.
  expect after.bought.all(
    it => it.person is not none or not after.to_buy.values().has(:new(it.model))
  )
  for day in workdays_of(after) {
    if after.progress.rest_from is some(date) and day.date < date {
      expect day.sheets.all(sheet => sheet.entries.all(entry => entry.is_done))
    }
  }

  if not after.progress.done.is_empty() and step is not :rebook {
    expect moved_for_nothing(before, after) == [] and later_than_need_be(before, after) == []
  }
}
