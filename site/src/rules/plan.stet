// A plan, and the rules that every plan keeps. The planner only makes proposals. `approve` is the
// one way to turn a proposal into a Plan, and a Plan is all that the page shows or exports.
import ./fit { can_be_reused, price_of, suits }
import ./fleet { Fleet }
import ./ids { LaptopId, ModelId, PersonId }
import ./progress { Bought, Progress, are_same_purchases, has_one_for }
import ./records { Laptop, Money, Person, Source }
import ./timetable { Booking, Job, Timetable }

// The laptop that each person will be handed. Anyone who isn't listed is left as they are.
pub type Moves = Map<PersonId, Source>

pub type Jobs = Map<Job, Booking>

// `moves` and `jobs` cover the whole rollout, and `timetable` has just the jobs that aren't done.
// `bought` says who gets each laptop that has been paid for, and `to_buy` has the other new ones.
pub type Plan {
  pub readonly fleet: Fleet,
  pub readonly progress: Progress,
  pub readonly moves: Moves,
  pub readonly timetable: Timetable,
  pub readonly jobs: Jobs,
  pub readonly bought: List<Bought>,
  pub readonly to_buy: Moves,
}
  claim @timetable.workshop == @fleet.workshop
  // Each job is either done or in the timetable, and not both.
  claim every job, _ in @jobs { @timetable.slots.has(job) != @progress.done.has(job) }
  claim every job, _ in @timetable.slots { is_as_booked(@jobs, @timetable, job) }
  claim every _, booking in @jobs { booking.start < booking.end <= booking.over_at }
  // What's done stays as it was done, and whoever has had their handover keeps that laptop.
  claim every job, booking in @progress.done { @jobs.get(job) == booking }
  claim every person, source in @progress.handed {
    @moves.get(person) == source and @progress.done.has(:hand_over(person))
  }
  // No job is done before what it waits for.
  claim every job, _ in @progress.done {
    if waits_for(@fleet, @moves, @progress, job) is some(first) { @progress.done.has(first) }
  }
  // The rest is booked from its date on, and no job is at the time of one that its technician did.
  claim every _, slot in @timetable.slots { slot.start >= @progress.start_of_rest(@fleet.workshop) }
  claim every job, booking in @jobs {
    every other, done in @progress.done { job == other or not booking.clashes_with(done) }
  }
  // Every new assignment meets that person's needs.
  claim every person, source in @moves {
    @progress.handed.has(person) or suits(@fleet, source, person)
  }
  claim every person, source in @moves { @fleet.people.has(person) and @fleet.knows(source) }
  // What was paid stands, and any new laptop that it doesn't cover is still to buy.
  claim are_same_purchases(@bought, @progress.bought)
  claim every at in 0..@bought.size { @bought[at].set_ups == @progress.bought[at].set_ups }
  claim every person: PersonId { @to_buy.get(person) == unpaid(@moves, @bought, person) }
  // Purchases stay within the budget.
  claim @progress.bought.sum(laptop => laptop.price.units)
      + @to_buy.values().sum(source => price_of(@fleet, source).units)
    <= @fleet.policy.budget.units
  // No laptop is handed to two people.
  claim every person, source in @moves {
    every other, theirs in @moves { person == other or source is :new(_) or source != theirs }
  }
  // A new laptop is set up before its handover, and a reused one has had its whole wiping time,
  // unless it's marked as already wiped and has no wipe at all.
  claim every person, source in @moves {
    match source {
      :new(_) => follows(@jobs, @progress.preparation_of(person, source), :hand_over(person))
      :used(laptop) => follows(@jobs, :wipe(laptop), :hand_over(person))
        or (@fleet.laptops[laptop].is_wiped
          and not @jobs.has(:wipe(laptop))
          and @jobs.has(:hand_over(person)))
    }
  }
  // That set-up is of their model, for them. If it's done, it's the latest one of the very laptop
  // that they get.
  claim every person, source in @moves {
    if source is :new(model) { set_up_counts(@progress, @bought, person, model) }
  }
  // No wipe is booked for a laptop that's marked as already wiped.
  claim every id, laptop in @fleet.laptops {
    if laptop.is_wiped { not @timetable.slots.has(:wipe(id)) }
  }
  // Someone's laptop is wiped if they get a replacement, and only once they have it.
  claim every id, laptop in @fleet.laptops {
    if laptop.holder is some(holder) and (@moves.has(holder) or @jobs.has(:wipe(id))) {
      @moves.has(holder) and follows(@jobs, :hand_over(holder), :wipe(id))
    }
  }
  // Nothing that's faulty or due for retirement is passed on.
  claim every person, source in @moves {
    if source is :used(id) {
      @progress.handed.has(person) or can_be_reused(@fleet, @fleet.laptops[id])
    }
  }
  // Someone who is excluded is left alone, and a promise is never met with something else.
  claim every id, person in @fleet.people {
    match person.standing {
      :excluded => not @moves.has(id)
      :promised(source) => not @moves.has(id) or @moves.get(id) == source
      :open | :promised_any => true
    }
  }
  // A laptop that's promised to someone goes to nobody else.
  claim every id, person in @fleet.people {
    if person.standing is :promised(:used(laptop)) {
      every other, source in @moves { other == id or source != :used(laptop) }
    }
  }
  // There's no job to do but those that the moves call for.
  claim every job, _ in @timetable.slots {
    match job {
      :set_up(person, model, _) => @moves.get(person) == some(:new(model))
        and job == @progress.preparation_of(person, :new(model))
      :hand_over(person) => @moves.has(person)
      :wipe(id) => @fleet.laptops.has(id) and any person, source in @moves {
        source == :used(id) or @fleet.laptops[id].holder == person
      }
    }
  }

spec fn unpaid(moves: Moves, bought: [Bought], person: PersonId) -> Source? {
  source = try moves.get(person)
  if source is :new(_) and not has_one_for(bought, person, source) { source } else { none }
}

// The job has its slot's technician and times, and if it's a wipe, its whole time to run.
spec fn is_as_booked(jobs: Jobs, timetable: Timetable, job: Job) -> Bool {
  slot = timetable.slots[job]
  run = if job is :wipe(_) { timetable.workshop.timings.wipe_run } else { 0 }
  jobs.get(job) is some(booking)
    and booking.technician == timetable.workshop.technicians[slot.technician].name
    and booking.start == slot.start
    and booking.end == slot.end
    and booking.over_at >= slot.end + run
}

// Both jobs are booked, and the second starts only once the first is over.
spec fn follows(jobs: Jobs, first: Job, second: Job) -> Bool {
  jobs.has(first) and jobs.has(second) and jobs[first].over_at <= jobs[second].start
}

pub type Breach =
  | wrong_workshop
  | unsuitable
  | over_budget
  | given_twice
  | not_ready
  | taken_early
  | worn_out
  | against_wishes
  | promised_to_another
  | needless_job
  | redone
  | out_of_turn
  | bad_time

pub fn approve(
  fleet: Fleet,
  moves: Moves,
  timetable: Timetable,
  progress: Progress = Progress {},
) -> Plan {
  claim if succeeds {
    result.fleet == fleet
      and result.moves == moves
      and result.timetable == timetable
      and result.progress == progress
  }

  if timetable.workshop != fleet.workshop { fail Breach.wrong_workshop }
  if not moves.all((person, source) => {
    fleet.people.has(person)
      and fleet.knows(source)
      and (progress.handed.has(person) or suits(fleet, source, person))
  }) {
    fail Breach.unsuitable
  }

  bought = progress.shared_out(moves)
  to_buy = still_to_buy(moves, bought)
  if progress.spent() + cost_of(fleet, to_buy) > fleet.policy.budget { fail Breach.over_budget }
  if moves.any((person, source) => goes_to_another(moves, person, source)) {
    fail Breach.given_twice
  }

  if not keeps_what_is_done(progress, moves, timetable) { fail Breach.redone }
  if not progress.done.all((job, _) => progress.has_done(waits_for(fleet, moves, progress, job))) {
    fail Breach.out_of_turn
  }

  jobs = all_jobs(progress.done, timetable)
  if not jobs.all((job, booking) => has_its_time(progress, job, booking))
      or timetable.slots.any((_, slot) => slot.start < progress.start_of_rest(fleet.workshop)) {
    fail Breach.bad_time
  }

  if not moves.all((person, source) => is_ready(fleet, progress, jobs, person, source)) {
    fail Breach.not_ready
  }

  if moves.any(
    (person, source) => source is :new(model) and not set_up_counts(progress, bought, person, model)
  ) {
    fail Breach.not_ready
  }

  if not fleet.laptops.all((id, laptop) => is_taken_in_turn(moves, jobs, id, laptop)) {
    fail Breach.taken_early
  }

  if moves.any((person, source) => {
    source is :used(id)
      and not progress.handed.has(person)
      and not can_be_reused(fleet, fleet.laptops[id])
  }) {
    fail Breach.worn_out
  }

  if not fleet.people.all((id, person) => respects(person, moves.get(id))) {
    fail Breach.against_wishes
  }

  if fleet.people.any((id, person) => {
    person.standing is :promised(source) and goes_to_another(moves, id, source)
  }) {
    fail Breach.promised_to_another
  }

  if not timetable.slots.all((job, _) => is_called_for(fleet, moves, progress, job)) {
    fail Breach.needless_job
  }

  Plan { fleet, progress, moves, timetable, jobs, bought, to_buy }
}

fn keeps_what_is_done(progress: Progress, moves: Moves, timetable: Timetable) -> Bool {
  timetable.slots.all((job, _) => not progress.done.has(job))
    and progress.handed.all(
      (person, source) => moves.get(person) == source and progress.done.has(:hand_over(person))
    )
}

fn has_its_time(progress: Progress, job: Job, booking: Booking) -> Bool {
  booking.start < booking.end <= booking.over_at
    and not progress.done.any((other, done) => booking.clashes_with(done) and other != job)
}

spec fn lists(jobs: Jobs, done: Jobs, timetable: Timetable, job: Job, is_booked: Bool) -> Bool {
  if is_booked { is_as_booked(jobs, timetable, job) } else { jobs.get(job) == done.get(job) }
}

fn all_jobs(done: Jobs, timetable: Timetable) -> Jobs {
  claim every job: Job {
    lists(result, done, timetable, job, timetable.slots.has(job))
  }

  var jobs = done
  for job, _ in timetable.slots {
    invariant every other: Job {
      lists(jobs, done, timetable, other, timetable.slots.has(other) and not _rest.has(other))
    }

    jobs[job] = timetable.booking(job)
  }

  jobs
}

pub fn still_to_buy(moves: Moves, bought: [Bought]) -> Moves {
  moves.filter((person, source) => source is :new(_) and not has_one_for(bought, person, source))
}

// At the present prices.
pub fn cost_of(fleet: Fleet, moves: Moves) -> Money {
  Money.units(moves.values().sum(source => price_of(fleet, source).units))
}

// Any number of people can get the same model, so this is only true of a used laptop.
fn goes_to_another(moves: Moves, person: PersonId, source: Source) -> Bool {
  source is :used(_) and moves.any((other, theirs) => other != person and theirs == source)
}

fn is_ready(
  fleet: Fleet,
  progress: Progress,
  jobs: Jobs,
  person: PersonId,
  source: Source,
) -> Bool {
  handover = jobs.get(:hand_over(person)) else return false
  preparation = jobs.get(progress.preparation_of(person, source))
    else return source is :used(id) and fleet.laptops[id].is_wiped
  preparation.over_at <= handover.start
}

fn set_up_counts(progress: Progress, bought: [Bought], person: PersonId, model: ModelId) -> Bool {
  job = progress.preparation_of(person, :new(model))
  job.is_set_up_for(person)
    and job.is_set_up_of(model)
    and (not progress.done.has(job)
      or bought.any(it => it.person == person and it.model == model and it.set_ups.last() == job))
}

// A laptop that's marked as already wiped needs no wipe. But one that was ticked before it was
// marked has been started, and has to run its time.
pub fn is_skipped(fleet: Fleet, done: Jobs, job: Job) -> Bool {
  job is :wipe(id) and fleet.laptops.get(id)?.is_wiped == true and not done.has(job)
}

// A handover waits for its set-up or wipe, if it has one, and a collected laptop's wipe for that
// collection.
pub fn waits_for(fleet: Fleet, moves: Moves, progress: Progress, job: Job) -> Job? {
  match job {
    :set_up(_, _, _) => none
    :hand_over(person) => {
      preparation = progress.preparation_of(person, try moves.get(person))
      if is_skipped(fleet, progress.done, preparation) { none } else { preparation }
    }
    :wipe(laptop) => :hand_over(try fleet.laptops.get(laptop)?.holder)
  }
}

fn is_taken_in_turn(moves: Moves, jobs: Jobs, id: LaptopId, laptop: Laptop) -> Bool {
  holder = laptop.holder else return true
  wipe = jobs.get(:wipe(id)) else return not moves.has(holder)
  replacement = jobs.get(:hand_over(holder)) else return false
  moves.has(holder) and replacement.over_at <= wipe.start
}

pub fn respects(person: Person, given: Source?) -> Bool {
  source = given else return true
  match person.standing {
    :excluded => false
    :promised(promised) => source == promised
    :open | :promised_any => true
  }
}

fn is_called_for(fleet: Fleet, moves: Moves, progress: Progress, job: Job) -> Bool {
  match job {
    :set_up(person, model, _) =>
      moves.get(person) == some(:new(model)) and job == progress.preparation_of(person, :new(model))
    :hand_over(person) => moves.has(person)
    :wipe(id) => {
      laptop = fleet.laptops.get(id) else return false
      if laptop.is_wiped { return false }
      moves.has(laptop.holder else return recipient_of(moves, id) is not none)
    }
  }
}

pub fn Plan.awaited_by(self, job: Job) -> Job? { waits_for(@fleet, @moves, @progress, job) }

// What's spent, and what's still to spend.
pub fn Plan.cost(self) -> Money {
  claim result <= @fleet.policy.budget

  @progress.spent() + cost_of(@fleet, @to_buy)
}

pub fn recipient_of(moves: Moves, laptop: LaptopId) -> PersonId? {
  for person, source in moves {
    if source == :used(laptop) { return person }
  }

  none
}

pub type Fate = owned(PersonId) | in_stock | retired

// Someone ends with a laptop if they're handed it, or if they had it and are handed nothing.
spec fn Plan.ends_with(self, person: PersonId, id: LaptopId) -> Bool {
  @moves.get(person) == some(:used(id))
    or (not @moves.has(person)
      and @fleet.laptops.get(id) is some(laptop)
      and laptop.holder == person)
}

// Where one of today's laptops is once all the work is done.
pub fn Plan.fate(self, id: LaptopId) -> Fate {
  require @fleet.laptops.has(id)

  // The owner that's named is the only one, and a laptop that's in stock or retired has none.
  claim every person: PersonId { (result == :owned(person)) == @ends_with(person, id) }
  claim if result == :retired { @jobs.has(:wipe(id)) }

  // It's retired just when it's handed in, hasn't been handed out again, and is faulty or has
  // reached the retirement age. So any other laptop that nobody ends with is in stock, and that
  // includes unused stock of any age.
  spec today = @fleet.laptops[id]
  spec is_handed_in = today.holder is some(holder) and @moves.has(holder)
  spec is_handed_out = any _, source in @progress.handed { source == :used(id) }
  spec age = max(0, @fleet.workshop.first_day.year - today.year)
  claim (result == :retired)
    == (is_handed_in and not is_handed_out and (today.is_faulty or age >= @fleet.policy.retire_age))

  if recipient_of(@moves, id) is some(recipient) { return :owned(recipient) }
  laptop = @fleet.laptops[id]
  holder = laptop.holder else return :in_stock
  if not @moves.has(holder) { return :owned(holder) }
  if can_be_reused(@fleet, laptop) { :in_stock } else { :retired }
}
