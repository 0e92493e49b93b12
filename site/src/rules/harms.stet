// What must never happen to someone during a rollout. These are worded from their side, and are
// proved to follow from the rules on Plan.
import ./fit { is_in_need }
import ./fleet { Fleet }
import ./ids { LaptopId, ModelId, PersonId }
import ./plan { Plan }
import ./records { Source }
import ./specs { Hardware }
import ./timetable { Job }

spec fn has_been_handed(plan: Plan, person: PersonId, minute: Int) -> Bool {
  plan.moves.has(person) and plan.jobs.get(:hand_over(person)) is some(job) and job.end <= minute
}

spec fn is_being_used_by(plan: Plan, laptop: LaptopId, recipient: PersonId, minute: Int) -> Bool {
  plan.moves.get(recipient) == some(:used(laptop))
    and plan.jobs.get(:hand_over(recipient)) is some(job)
    and job.start <= minute
}

spec fn wipe_has_begun(plan: Plan, laptop: LaptopId, minute: Int) -> Bool {
  plan.jobs.get(:wipe(laptop)) is some(job) and job.start <= minute
}

// If my laptop is being erased, or someone else has it, then I already have another.
pub proof fn nobody_is_left_without(
  plan: Plan,
  me: PersonId,
  mine: LaptopId,
  other: PersonId,
  minute: Int,
) {
  require plan.fleet.laptops.get(mine) is some(laptop) and laptop.holder == me
  claim if wipe_has_begun(plan, mine, minute) or is_being_used_by(plan, mine, other, minute) {
    has_been_handed(plan, me, minute) and plan.moves.get(me) != some(:used(mine))
  }
}

// Nobody gets a laptop while its last user's files may still be on it. A done wipe takes as long as
// it did, and any other as long as wipes take now. Only marked stock has none.
pub proof fn no_files_are_passed_on(
  plan: Plan,
  laptop: LaptopId,
  recipient: PersonId,
  minute: Int,
) {
  claim if is_being_used_by(plan, laptop, recipient, minute) {
    timings = plan.fleet.workshop.timings
    if plan.progress.done.get(:wipe(laptop)) is some(done) {
      done.over_at <= minute
    } else {
      wipe_has_begun(plan, laptop, minute - timings.wipe_start - timings.wipe_run)
        or (plan.fleet.laptops[laptop].is_wiped and plan.fleet.laptops[laptop].holder is none)
    }
  }
}

// If my new laptop is still to buy, someone is still to set it up for me.
pub proof fn what_is_still_to_buy_is_still_to_set_up(plan: Plan, me: PersonId, model: ModelId) {
  require plan.to_buy.get(me) == some(:new(model))
  claim is_still_to_set_up(plan, me, model)

  prove plan.moves.get(me) == some(:new(model))
  proof nobody_gets_a_laptop_set_up_for_another(plan, me, model)
}

spec fn is_still_to_set_up(plan: Plan, me: PersonId, model: ModelId) -> Bool {
  any job, slot in plan.timetable.slots {
    job.is_set_up_for(me)
      and job.is_set_up_of(model)
      and slot.end <= plan.jobs[:hand_over(me)].start
  }
}

// The latest set-up of my new laptop was for me, or one for me is still to come before my handover.
// Once I have it, it's the first of those.
pub proof fn nobody_gets_a_laptop_set_up_for_another(plan: Plan, me: PersonId, model: ModelId) {
  require plan.moves.get(me) == some(:new(model))

  spec is_ready = any laptop in plan.bought {
    laptop.person == me
      and laptop.model == model
      and laptop.set_ups.last() is some(latest)
      and latest.is_set_up_for(me)
      and latest.is_set_up_of(model)
      and plan.progress.done.has(latest)
  }

  claim is_ready
    or (is_still_to_set_up(plan, me, model) and not plan.progress.done.has(:hand_over(me)))
}

// If I'm a technician, I'm never sent to wipe a laptop that's marked as already wiped.
pub proof fn no_marked_laptop_is_wiped(plan: Plan, id: LaptopId) {
  require plan.fleet.laptops.get(id) is some(laptop) and laptop.is_wiped
  claim plan.jobs.get(:wipe(id)) == plan.progress.done.get(:wipe(id))
}

// If I can't be disturbed, my laptop is neither erased nor given away.
pub proof fn the_excluded_keep_their_laptops(
  plan: Plan,
  me: PersonId,
  mine: LaptopId,
  other: PersonId,
  minute: Int,
) {
  require plan.fleet.people.get(me) is some(person) and person.standing == :excluded
  require plan.fleet.laptops.get(mine) is some(laptop) and laptop.holder == me
  claim not wipe_has_begun(plan, mine, minute) and plan.moves.get(other) != some(:used(mine))
}

// If I can't be disturbed, no technician is sent to me, or sets anything up for me.
pub proof fn the_excluded_get_no_visit(plan: Plan, me: PersonId) {
  require plan.fleet.people.get(me) is some(person) and person.standing == :excluded
  claim not plan.timetable.slots.has(:hand_over(me))
    and every job, _ in plan.timetable.slots { not job.is_set_up_for(me) }
}

// If a laptop was promised to me, nobody else is ever handed it.
pub proof fn a_promised_laptop_is_kept_for_me(
  plan: Plan,
  me: PersonId,
  laptop: LaptopId,
  other: PersonId,
  minute: Int,
) {
  require plan.fleet.people.get(me) is some(person) and person.standing == :promised(:used(laptop))
  claim other == me or not is_being_used_by(plan, laptop, other, minute)
}

// What I'm still to be handed is judged by my own role, and by that very laptop's specs, age and
// condition.
pub proof fn nobody_gets_too_little(plan: Plan, me: PersonId) {
  require plan.fleet.people.has(me) and not plan.progress.handed.has(me)

  spec needs = plan.fleet.roles[plan.fleet.people[me].role].needs
  claim match plan.moves.get(me) {
    some(:new(id)) => Hardware { specs: plan.fleet.models[id].specs }.meets(needs)
    some(:used(id)) => {
      laptop = plan.fleet.laptops[id]
      age = plan.fleet.workshop.first_day.year - laptop.year
      Hardware { specs: laptop.specs, age, is_faulty: laptop.is_faulty }.meets(needs)
    }
    none => true
  }
}

// I count as in need just when I have no laptop that's good enough for my role. So I'm neither
// passed over, nor given money that someone else needed.
pub proof fn need_is_judged_fairly(fleet: Fleet, me: PersonId) {
  require fleet.people.has(me)

  spec needs = fleet.roles[fleet.people[me].role].needs
  claim is_in_need(fleet, me) == not any _, laptop in fleet.laptops {
    age = max(0, fleet.workshop.first_day.year - laptop.year)
    laptop.holder == me
      and Hardware { specs: laptop.specs, age, is_faulty: laptop.is_faulty }.meets(needs)
  }
}

// If I have a laptop today, then either I end with it, or I'm handed another and mine is erased.
pub proof fn my_laptop_stays_or_is_erased(plan: Plan, me: PersonId, mine: LaptopId) {
  require plan.fleet.laptops.get(mine) is some(laptop) and laptop.holder == me
  claim (plan.fate(mine) == :owned(me)) == not plan.moves.has(me)
  claim (plan.fate(mine) == :owned(me)) == not plan.jobs.has(:wipe(mine))
}

// If I end with one of today's laptops, then I end with no other, whether used or new.
pub proof fn nobody_ends_with_two(plan: Plan, me: PersonId, one: LaptopId, other: LaptopId) {
  require plan.fleet.laptops.has(one) and plan.fleet.laptops.has(other)
  require plan.fate(one) == :owned(me)
  claim one == other or plan.fate(other) != :owned(me)
  claim plan.moves.get(me) is not some(:new(_))
}

// I'm never booked to get a laptop that's faulty, or that should have been retired.
pub proof fn nobody_gets_a_worn_out_laptop(plan: Plan, me: PersonId, id: LaptopId) {
  require plan.moves.get(me) == some(:used(id)) and not plan.progress.handed.has(me)
  claim plan.fleet.laptops.get(id) is some(laptop)
    and not laptop.is_faulty
    and plan.fleet.workshop.first_day.year < laptop.year + plan.fleet.policy.retire_age
}

// Each new laptop that's handed out is one that I've paid for, or is on my list. If I pay the
// listed price for those too, I stay within my budget.
pub proof fn the_bill_fits_the_budget(plan: Plan) {
  spec paid = plan.progress.bought.sum(laptop => laptop.price.units)
  spec bill = paid + plan.to_buy.values().sum(source => {
    if source is :new(id) and plan.fleet.models.get(id) is some(model) {
      model.price.units
    } else {
      0
    }
  })

  claim every person, source in plan.moves {
    if source is :new(id) {
      plan.fleet.models.has(id)
        and (plan.to_buy.get(person) == source)
          != any laptop in plan.bought { laptop.model == id and laptop.person == person }
    }
  }

  claim bill <= plan.fleet.policy.budget.units
  claim bill == plan.cost().units
}

// If I'm a technician, I never have to be in two places at once.
pub proof fn no_technician_is_double_booked(plan: Plan, job: Job, other: Job, minute: Int) {
  require plan.timetable.slots.get(job) is some(slot) and slot.start <= minute < slot.end
  require plan.timetable.slots.get(other) is some(slot) and slot.start <= minute < slot.end
  claim job == other
    or plan.timetable.slots[job].technician != plan.timetable.slots[other].technician
}

// Nor do I have to hurry a job, come in early or stay late.
pub proof fn no_technician_is_short_of_time(plan: Plan, job: Job) {
  require plan.timetable.slots.has(job)

  spec slot = plan.timetable.slots[job]
  spec me = plan.fleet.workshop.technicians[slot.technician]
  claim slot.end - slot.start == match job {
    :set_up(_, _, _) => plan.fleet.workshop.timings.set_up
    :wipe(_) => plan.fleet.workshop.timings.wipe_start
    :hand_over(_) => plan.fleet.workshop.timings.hand_over
  }

  claim (slot.day() * 24 + me.from.hour) * 60 + me.from.minute <= slot.start
  claim slot.end <= (slot.day() * 24 + me.to.hour) * 60 + me.to.minute
}

// Nor am I sent anywhere at a time when I was doing a job that's now ticked.
pub proof fn no_job_is_booked_over_a_done_one(plan: Plan, job: Job, other: Job, minute: Int) {
  require plan.jobs.get(job) is some(booking) and booking.start <= minute < booking.end
  require plan.progress.done.get(other) is some(done) and done.start <= minute < done.end
  claim job == other or plan.jobs[job].technician != plan.progress.done[other].technician
}

// Once I have my new laptop, nobody comes to hand me another, or takes it for someone else.
pub proof fn what_i_was_handed_stays_mine(plan: Plan, me: PersonId, source: Source) {
  require plan.progress.handed.get(me) == source
  claim plan.moves.get(me) == source and not plan.timetable.slots.has(:hand_over(me))
  claim if source is :used(id) {
    plan.fate(id) == :owned(me) and not plan.timetable.slots.has(:wipe(id))
  }
}

// If the sheets say that my laptop has been erased, they also say that I was handed another first.
pub proof fn no_wipe_is_ticked_before_my_handover(plan: Plan, me: PersonId, mine: LaptopId) {
  require plan.fleet.laptops.get(mine) is some(laptop) and laptop.holder == me
  claim if plan.progress.done.get(:wipe(mine)) is some(wipe) {
    plan.progress.done.get(:hand_over(me)) is some(handover) and handover.end <= wipe.start
  }
}
