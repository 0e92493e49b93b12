// What a fleet can't be changed to, once a rollout has begun.
import ./fleet { Fleet }
import ./ids { LaptopId, PersonId }
import ./plan { recipient_of, respects, waits_for }
import ./progress { Progress }
import ./records { Source }
import ./refusals { Refusal }
import ./timetable { Booking, Job }
import ./workshop { day_of }

// Why one fleet can't be edited into the other, if it can't. An id means the same in both.
pub fn objection_to(before: Fleet, after: Fleet, progress: Progress) -> Refusal? {
  claim if result is none {
    progress.bought.sum(laptop => laptop.price.units) <= after.policy.budget.units
      and every laptop in progress.bought { after.models.has(laptop.model) }
  }

  // Whoever a done job names is still there, and held what they did. So is any laptop that it
  // names.
  claim if result is none {
    every job, _ in progress.done {
      after.workshop.first_day == before.workshop.first_day and match job {
        :set_up(person, _, _) | :hand_over(person) => not before.people.has(person)
          or (after.people.has(person) and after.laptop_of(person) == before.laptop_of(person))
        :wipe(id) => before.laptops.get(id) is not some(was)
          or (after.laptops.get(id) is some(now) and now.holder == was.holder)
      }
    }
  }

  // A laptop that has been handed out is still there, with the holder that it had. If it had no
  // wipe, it's still marked.
  claim if result is none {
    every _, source in progress.handed {
      if source is :used(id) and before.laptops.get(id) is some(was) {
        after.laptops.get(id) is some(now)
          and now.holder == was.holder
          and (now.is_wiped or progress.done.has(:wipe(id)))
      }
    }
  }

  // Nothing is decided about anyone that a done handover has ruled out.
  claim if result is none {
    every served, source in progress.handed {
      every id, person in after.people {
        match person.standing {
          :excluded => id != served
          :promised(promised) => if id == served {
            promised == source
          } else {
            promised != source or source is :new(_)
          }
          :open | :promised_any => true
        }
      }
    }
  }

  if not progress.done.is_empty() and after.workshop.first_day != before.workshop.first_day {
    return :first_day_fixed
  }

  people = before.people.keys().filter(id => names_person(progress, id))
  laptops = before.laptops.keys().filter(id => names_laptop(progress, before, id))
  if people.first_where(id => not after.people.has(id)) is some(id) {
    return :in_done_job(before.people[id].name)
  }

  if laptops.first_where(id => not after.laptops.has(id)) is some(id) {
    return :in_done_job(before.laptops[id].tag)
  }

  if people.first_where(id => after.laptop_of(id) != before.laptop_of(id)) is some(id) {
    return :laptop_fixed(before.people[id].name)
  }

  if laptops.first_where(id => after.laptops[id].holder != before.laptops[id].holder) is some(id) {
    return :holder_fixed(before.laptops[id].tag)
  }

  if progress.spent() > after.policy.budget {
    return :below_spent(progress.spent(), after.policy.currency)
  }

  conflict_between(after, progress)
}

fn names_person(progress: Progress, id: PersonId) -> Bool {
  progress.done.any((job, _) => job.subject() == :person(id))
}

fn names_laptop(progress: Progress, fleet: Fleet, id: LaptopId) -> Bool {
  progress.done.has(:wipe(id))
    or progress.handed.any((_, source) => source == :used(id))
    or (fleet.laptops.get(id)?.holder is some(holder) and progress.done.has(:hand_over(holder)))
}

// Why this fleet's records can't be those with which that progress was made, if they can't.
fn conflict_between(fleet: Fleet, progress: Progress) -> Refusal? {
  if progress.bought.any(laptop => not fleet.models.has(laptop.model)) { return :model_bought }
  for id, source in progress.handed {
    if conflict_with_handover(fleet, progress, id, source) is some(refusal) { return refusal }
  }

  none
}

fn conflict_with_handover(
  fleet: Fleet,
  progress: Progress,
  id: PersonId,
  source: Source,
) -> Refusal? {
  person = fleet.people.get(id) else return :missing
  if not fleet.knows(source) { return :missing }
  if not respects(person, source) { return :already_served(person.name) }
  :used(laptop) = source else return none
  if not fleet.laptops[laptop].is_wiped and not progress.done.has(:wipe(laptop)) {
    return :given_as_wiped(fleet.laptops[laptop].tag, person.name)
  }

  is_promised = fleet.people.any((other, it) => other != id and it.standing == :promised(source))
  if is_promised { :already_given(fleet.laptops[laptop].tag, person.name) } else { none }
}

// Whether ticks and purchases could have led to this. Saved work may have been changed by hand.
pub fn could_have_happened(fleet: Fleet, progress: Progress) -> Bool {
  // An upgrade runs this, and has to be proved not to panic, so the sum is one that can't overflow.
  progress.bought.sum(laptop => i128(laptop.price.units)) <= fleet.policy.budget.units
    and conflict_between(fleet, progress) is none
    and progress.done.all((job, booking) => could_be_done(fleet, progress, job, booking))
    and progress.handed.all((person, source) => could_be_handed(progress, person, source))
    and progress.bought.all(
      laptop => laptop.set_ups.all(job => progress.done.has(job) and job.is_set_up_of(laptop.model))
    )
}

fn could_be_done(fleet: Fleet, progress: Progress, job: Job, booking: Booking) -> Bool {
  is_known = match job {
    :set_up(person, model, _) =>
      fleet.people.has(person) and progress.bought.any(it => it.model == model)
    :hand_over(person) => progress.handed.has(person)
    :wipe(laptop) => fleet.laptops.has(laptop)
  }

  is_in_turn = waits_for(fleet, progress.handed, progress, job) is not some(first)
    or (progress.done.get(first) is some(earlier) and earlier.over_at <= booking.start)
  is_known
    and is_in_turn
    and booking.start < booking.end <= booking.over_at
    and day_of(booking.end) == booking.day()
    and not progress.done.any((other, theirs) => booking.clashes_with(theirs) and other != job)
}

fn could_be_handed(progress: Progress, person: PersonId, source: Source) -> Bool {
  progress.done.has(:hand_over(person)) and match source {
    :new(model) => progress.bought.any(
      it => it.person == person and it.model == model and it.is_ready_for(person)
    )
    :used(laptop) => recipient_of(progress.handed, laptop) == person
  }
}
