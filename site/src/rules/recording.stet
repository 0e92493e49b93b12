// The steps by which progress is recorded. Each starts from the plan that's shown.
import ./fit { price_of }
import ./fleet { Fleet }
import ./ids { PersonId }
import ./plan { Jobs, Plan }
import ./progress { Bought, Progress, are_same_purchases }
import ./refusals { Refusal }
import ./timetable { Job }
import ./workshop { Name, StartDate }

// The progress so far, with what the next plan has to remember of this one.
pub fn carried_forward(plan: Plan) -> Progress {
  appointments = appointments_in(plan, plan.progress.done)
  Progress { ..plan.progress, bought: plan.bought, appointments }
}

fn appointments_in(plan: Plan, done: Jobs) -> Jobs {
  if done.is_empty() { Map() } else { plan.jobs.filter((job, _) => not done.has(job)) }
}

// The progress once the fleet has been edited. Only what it remembers for the next plan changes.
pub fn after_edit(take progress: Progress, before: Fleet, after: Fleet) -> Progress {
  claim result.done == (old progress).done and result.handed == (old progress).handed
  claim result.bought == (old progress).bought

  if progress.rest_from is some(day) and day <= after.workshop.first_day {
    progress.rest_from = none
  }

  // The id of someone who has gone may be used again, and their appointment mustn't go with it.
  progress.appointments.retain((job, _) => match job.subject() {
    :person(id) => after.people.has(id)
    :laptop(id) => after.laptops.has(id)
  })

  // An edit adds, removes or changes one technician, and a change leaves them where they were.
  (team, new_team) = (before.workshop.technicians, after.workshop.technicians)
  if team.size != new_team.size { return progress }
  for position, technician in team {
    if new_team[position].name != technician.name {
      rename(edit progress, technician.name, new_team[position].name)
    }
  }

  progress
}

fn rename(edit progress: Progress, was: Name, now: Name) {
  for _, edit booking in progress.appointments {
    if booking.technician == was { booking.technician = now }
  }

  for job, booking in progress.done {
    if (progress.renamed.get(job) else booking.technician) == was { progress.renamed[job] = now }
  }
}

// What was paid before still stands, though more may have been bought since.
spec fn keeps_purchases(earlier: Progress, later: Progress) -> Bool {
  later.bought.size >= earlier.bought.size and every index in 0..earlier.bought.size {
    later.bought[index].model == earlier.bought[index].model
      and later.bought[index].price == earlier.bought[index].price
  }
}

pub fn mark_as_bought(plan: Plan) -> Progress {
  claim keeps_purchases(plan.progress, result) and result.done == plan.progress.done

  var next = carried_forward(plan)
  for person, _ in plan.to_buy { buy_for(edit next.bought, plan, person) }

  next
}

fn buy_for(edit bought: List<Bought>, plan: Plan, person: PersonId) {
  if plan.to_buy.get(person) is some(:new(model)) {
    bought.push(Bought { model, price: price_of(plan.fleet, :new(model)), person })
  }
}

// The jobs that can be ticked now, and those that can be unticked.
pub fn tickable(plan: Plan) -> Set<Job> {
  awaited = Set.of(plan.progress.done.filter_map((job, _) => plan.awaited_by(job)))
  Set.of(plan.jobs.keys().filter(job => if plan.progress.done.has(job) {
    not awaited.has(job)
  } else {
    can_tick(plan, job)
  }))
}

fn can_tick(plan: Plan, job: Job) -> Bool {
  plan.timetable.slots.has(job) and plan.progress.has_done(plan.awaited_by(job))
}

fn can_untick(plan: Plan, job: Job) -> Bool {
  plan.progress.done.has(job)
    and not plan.progress.done.any((later, _) => plan.awaited_by(later) == job)
}

// A tick records the job as it's booked, and leaves every other as it was.
pub fn tick(plan: Plan, job: Job) -> Progress {
  claim succeeds
    == (plan.timetable.slots.has(job) and every first: Job {
      if plan.awaited_by(job) == first { plan.progress.done.has(first) }
    })

  claim if succeeds {
    every other: Job {
      result.done.get(other)
        == if other == job { plan.jobs.get(job) } else { plan.progress.done.get(other) }
    }
  }

  claim if succeeds { keeps_purchases(plan.progress, result) }

  // A set-up becomes the latest one of a bought laptop that's meant for its person.
  claim if succeeds and job is :set_up(person, _, _) {
    any laptop in result.bought { laptop.person == person and laptop.set_ups.last() == job }
  }

  if not can_tick(plan, job) { fail Refusal.out_of_turn }
  var next = carried_forward(plan)
  next.done[job] = plan.jobs[job]
  next.appointments = appointments_in(plan, next.done)
  if job is :hand_over(person) { next.handed[person] = plan.moves[person] }
  if job is :set_up(person, _, _) {
    buy_for(edit next.bought, plan, person)
    own = next.bought.find_where(it => it.person == person) else panic("their laptop is bought")
    next.bought[own].set_ups.push(job)
  }

  next
}

pub fn untick(plan: Plan, job: Job) -> Progress {
  claim succeeds
    == (plan.progress.done.has(job)
      and every later, _ in plan.progress.done { plan.awaited_by(later) != job })

  claim if succeeds {
    are_same_purchases(result.bought, plan.progress.bought) and every other: Job {
      result.done.get(other) == if other == job { none } else { plan.progress.done.get(other) }
    }
  }

  if not can_untick(plan, job) { fail Refusal.out_of_turn }
  var next = carried_forward(plan)
  next.done.swap_remove(job)
  next.appointments = appointments_in(plan, next.done)
  if next.renamed.swap_remove(job) is some(name)
      and edit next.appointments.get(job) is some(booking) {
    booking.technician = name
  }

  for edit laptop in next.bought { laptop.set_ups.retain(other => other != job) }

  // A set-up that no longer counted just goes, and any fresh one keeps its own time.
  if job is :set_up(person, _, _) and plan.awaited_by(:hand_over(person)) != job {
    next.appointments.swap_remove(job)
  }

  if job is :hand_over(person) { next.handed.swap_remove(person) }
  next
}

pub fn plan_rest_from(plan: Plan, day: StartDate) -> Progress {
  claim if succeeds { result.has_the_history_of(plan.progress) }

  with_rest_from(carried_forward(plan), plan.fleet, day)
}

pub fn with_rest_from(take progress: Progress, fleet: Fleet, day: StartDate) -> Progress {
  first_day = fleet.workshop.first_day
  if day < first_day { fail Refusal.before_first_day }
  progress.rest_from = if day == first_day { none } else { day }
  progress
}

pub fn rebook_rest(plan: Plan) -> Progress {
  claim result.has_the_history_of(plan.progress)

  Progress { ..carried_forward(plan), appointments: Map() }
}
