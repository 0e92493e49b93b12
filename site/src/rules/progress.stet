// What has happened so far in a rollout. It's kept apart from the fleet, which stays as it was
// entered, so that no edit can reach it.
import ./ids { ModelId, PersonId }
import ./plan { Jobs, Moves }
import ./records { Money, Price, Source }
import ./timetable { Booking, Job }
import ./workshop { Name, StartDate, Workshop, minutes_per_day }

// A laptop that has been paid for. `person` is who it's meant for, or none if it's spare.
// `set_ups` has those that were done on it, in the order in which they were ticked.
pub data Bought { model: ModelId, price: Price, person: PersonId? = none, set_ups: List<Job> = [] }

// Only its latest set-up counts.
pub fn Bought.is_ready_for(self, person: PersonId) -> Bool {
  @set_ups.last() is some(latest) and latest.is_set_up_for(person)
}

pub data Progress {
  bought: List<Bought> = [],
  done: Jobs = Map(),
  // The laptop that each done handover gave.
  handed: Moves = Map(),
  // A done job stays under the name that its technician had. This has their present one, if it
  // differs.
  renamed: Map<Job, Name> = Map(),
  // When each undone job was last booked. There are none unless a job is done.
  appointments: Jobs = Map(),
  // This is none until a day after the first is chosen.
  rest_from: StartDate? = none,
}

pub fn Progress.is_empty(self) -> Bool {
  @bought.is_empty() and @done.is_empty() and @rest_from is none
}

// A document has no progress in place of an empty one.
pub fn Progress.unless_empty(take self) -> Progress? {
  if @is_empty() { none } else { self }
}

// This is true of no job at all.
pub fn Progress.has_done(self, job: Job?) -> Bool { @done.has(job else return true) }

// Someone's set-up keeps its time even if it's now of another model.
pub fn Progress.appointment_for(self, job: Job) -> Booking? {
  if @appointments.get(job) is some(booking) { return booking }
  :set_up(person, _, _) = job else return none
  for other, booking in @appointments {
    if other.is_set_up_for(person) { return booking }
  }

  none
}

// The job that makes a laptop ready for someone. For a new one, that's a done set-up that still
// counts, or else a fresh one.
pub fn Progress.preparation_of(self, person: PersonId, source: Source) -> Job {
  match source {
    :new(model) => @standing_set_up(person, model) else @fresh_set_up(person, model)
    :used(laptop) => :wipe(laptop)
  }
}

// An untick can leave two laptops ready for one person, who then keeps the one that's theirs.
fn Progress.standing_set_up(self, person: PersonId, model: ModelId) -> Job? {
  ready = @bought.filter(it => it.model == model and it.is_ready_for(person))
  (try ready.min_by(it => it.person != person)).set_ups.last()
}

// This has the lowest number that no done set-up has. The loop is bounded so that claims can call
// it.
fn Progress.fresh_set_up(self, person: PersonId, model: ModelId) -> Job {
  for number in 1..=@done.size {
    if not @done.has(:set_up(person, model, number)) { return :set_up(person, model, number) }
  }

  // Those set-ups are all the done jobs that there are, so the next number is free.
  :set_up(person, model, @done.size + 1)
}

// The first minute at which an undone job may be booked.
pub fn Progress.start_of_rest(self, workshop: Workshop) -> Int {
  ((@rest_from else return 0).day_number() - workshop.first_day.day_number()) * minutes_per_day
}

pub fn Progress.spent(self) -> Money { Money.units(@bought.sum(laptop => laptop.price.units)) }

// The same laptops at the same prices, whoever they're meant for.
pub spec fn are_same_purchases(these: [Bought], those: [Bought]) -> Bool {
  these.size == those.size and every index in 0..these.size {
    these[index].model == those[index].model and these[index].price == those[index].price
  }
}

// The same jobs are done, in the same way, and the same was paid.
pub spec fn Progress.has_the_history_of(self, other: Progress) -> Bool {
  @done == other.done and @handed == other.handed and are_same_purchases(@bought, other.bought)
}

pub fn has_one_for(bought: [Bought], person: PersonId, source: Source) -> Bool {
  bought.any(laptop => laptop.person == person and source == :new(laptop.model))
}

// The bought laptops, each with whoever gets it under these moves. People choose in turn.
pub fn Progress.shared_out(self, moves: Moves) -> List<Bought> {
  claim are_same_purchases(result, @bought)
  claim every at in 0..result.size { result[at].set_ups == @bought[at].set_ups }

  var shared = @bought
  for edit laptop in shared { laptop.person = none }

  for (person, model) in @line_for_laptops(moves) {
    free =
      positions_of(shared).filter(at => shared[at].person is none and shared[at].model == model)
    chosen = free.min_by(at => @bought[at].drawbacks_for(person))
    shared[chosen else continue].person = person
  }

  shared
}

// Someone chooses the laptop with the least of these, the worst of which comes first. So nobody
// undoes another's set-up while a laptop that has had none is spare.
data Drawbacks { needs_a_set_up: Bool, has_had_a_set_up: Bool, is_not_meant_for_them: Bool }
Drawbacks is Ordered

fn Bought.drawbacks_for(self, person: PersonId) -> Drawbacks {
  Drawbacks {
    needs_a_set_up: not @is_ready_for(person),
    has_had_a_set_up: not @set_ups.is_empty(),
    is_not_meant_for_them: @person != person,
  }
}

fn positions_of(bought: [Bought]) -> List<Size> { List<Size>.filled_by(bought.size, at => at) }

// Everyone who gets a new laptop, in the order in which they choose from those that are bought.
fn Progress.line_for_laptops(self, moves: Moves) -> List<(PersonId, ModelId)> {
  line = moves.filter_map((person, source) => if source is :new(model) {
    some((person, model))
  } else {
    none
  })

  line.sorted_by(((person, model)) => @place_in_line(person, model))
}

// False comes before true. So a laptop that's ready for someone goes to them, and if there are too
// few of a model, the rest go first to those whom they were meant for.
data PlaceInLine { has_none_ready: Bool, has_none_meant_for_them: Bool, has_none_untouched: Bool }
PlaceInLine is Ordered

fn Progress.place_in_line(self, person: PersonId, model: ModelId) -> PlaceInLine {
  PlaceInLine {
    has_none_ready: @standing_set_up(person, model) is none,
    has_none_meant_for_them: not has_one_for(@bought, person, :new(model)),
    has_none_untouched: not @bought.any(
      it => it.person == person and it.model == model and it.set_ups.is_empty()
    ),
  }
}
