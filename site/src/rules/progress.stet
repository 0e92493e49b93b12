// What has happened so far in a rollout. It's kept apart from the fleet, which stays as it was
// entered, so that no edit can reach it.
import ./ids { ModelId, PersonId }
import ./plan { Jobs, Moves, preparation_of }
import ./records { Money, Price, Source }
import ./timetable { Booking, Job }
import ./workshop { Name, StartDate, Workshop, minutes_per_day }

// A laptop that has been paid for. `person` is who it's meant for, or none if it's spare.
pub data Bought { model: ModelId, price: Price, person: PersonId? = none }

pub data Progress {
  bought: List<Bought> = [],
  done: Jobs = Map(),
  // The laptop that each done handover gave.
  handed: Moves = Map(),
  // A done job stays under the name that its technician had. This has their present one, if it
  // differs.
  renamed: Map<Job, Name> = Map(),
  // When each undone job was last booked. There are none unless a job is done.
  appointments: Jobs = Map(),
  // This is none until a day after the first is chosen.
  rest_from: StartDate? = none,
  // This is true from a step of progress, or a change to just marks or case, until any other
  // edit. Meanwhile the last plan's moves stand, since a new search might find others.
  is_settled: Bool = false,
}

pub fn Progress.is_empty(self) -> Bool {
  @bought.is_empty() and @done.is_empty() and @rest_from is none
}

// This is true of no job at all.
pub fn Progress.has_done(self, job: Job?) -> Bool { @done.has(job else return true) }

// Someone's set-up keeps its time even if it's now of another model.
pub fn Progress.appointment_for(self, job: Job) -> Booking? {
  if @appointments.get(job) is some(booking) { return booking }
  :set_up(person, _) = job else return none
  for other, booking in @appointments {
    if other is :set_up(theirs, _) and theirs == person { return booking }
  }

  none
}

// The first minute at which an undone job may be booked.
pub fn Progress.start_of_rest(self, workshop: Workshop) -> Int {
  ((@rest_from else return 0).day_number() - workshop.first_day.day_number()) * minutes_per_day
}

pub fn Progress.spent(self) -> Money { Money.units(@bought.sum(laptop => laptop.price.units)) }

// The same laptops at the same prices, whoever they're meant for.
pub spec fn are_same_purchases(these: [Bought], those: [Bought]) -> Bool {
  these.size == those.size and every index in 0..these.size {
    these[index].model == those[index].model and these[index].price == those[index].price
  }
}

// The same jobs are done, in the same way, and the same was paid.
pub spec fn Progress.has_the_history_of(self, other: Progress) -> Bool {
  @done == other.done and @handed == other.handed and are_same_purchases(@bought, other.bought)
}

pub fn has_one_for(bought: [Bought], person: PersonId, source: Source) -> Bool {
  bought.any(laptop => laptop.person == person and source == :new(laptop.model))
}

// The bought laptops, each with whoever gets it under these moves. If there are too few of a model,
// they go to those who have had one, then to those whose set-up is done, and then to those whom
// they were meant for.
pub fn Progress.shared_out(self, moves: Moves) -> List<Bought> {
  claim are_same_purchases(result, @bought)

  var owed = @first_in_line(moves), shared = @bought
  for edit laptop in shared {
    if laptop.person is some(person) and owed.get(person) == laptop.model {
      owed.swap_remove(person)
    } else {
      laptop.person = none
    }
  }

  for person, model in owed {
    spare = shared.find_where(laptop => laptop.person is none and laptop.model == model)
      else panic("there's a laptop for everyone in line")
    shared[spare].person = person
  }

  shared
}

// As many of each model's recipients as there are bought laptops of it.
fn Progress.first_in_line(self, moves: Moves) -> Map<PersonId, ModelId> {
  var left = Map<ModelId, Int>(), chosen = Map<PersonId, ModelId>()
  for laptop in @bought { left.increment(laptop.model) }

  line = moves.keys().sorted_by(
    id => (
      not @handed.has(id),
      not @done.has(preparation_of(id, moves[id])),
      not has_one_for(@bought, id, moves[id]),
    )
  )

  for person in line {
    if moves[person] is :new(model) and (left.get(model) else 0) > 0 {
      left[model] -= 1
      chosen[person] = model
    }
  }

  chosen
}
