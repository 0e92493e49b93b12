// What has happened so far in a rollout. It's kept apart from the fleet, which stays as it was
// entered, so that no edit can reach it.
import ./ids { ModelId, PersonId }
import ./plan { Moves }
import ./records { Money, Price, Source }

// A laptop that has been paid for. `person` is who it's meant for, or none if it's spare.
pub data Bought { model: ModelId, price: Price, person: PersonId? = none }

// `is_settled` is true from a step of progress until the next edit. Meanwhile the last plan's moves
// stand, since a new search might find others.
pub data Progress { bought: List<Bought> = [], is_settled: Bool = false }

pub fn Progress.is_empty(self) -> Bool { @bought.is_empty() }

pub fn Progress.spent(self) -> Money { Money.units(@bought.sum(laptop => laptop.price.units)) }

// The same laptops at the same prices, whoever they're meant for.
pub spec fn are_same_purchases(these: [Bought], those: [Bought]) -> Bool {
  these.size == those.size and every index in 0..these.size {
    these[index].model == those[index].model and these[index].price == those[index].price
  }
}

pub fn has_one_for(bought: [Bought], person: PersonId, source: Source) -> Bool {
  bought.any(laptop => laptop.person == person and source == :new(laptop.model))
}

// The bought laptops, each with whoever gets it under these moves. If there are too few of a model,
// those whom they were meant for keep them.
pub fn Progress.shared_out(self, moves: Moves) -> List<Bought> {
  claim are_same_purchases(result, @bought)

  var owed = @first_in_line(moves), shared = @bought
  for edit laptop in shared {
    if laptop.person is some(person) and owed.get(person) == laptop.model {
      owed.swap_remove(person)
    } else {
      laptop.person = none
    }
  }

  for person, model in owed {
    spare = shared.find_where(laptop => laptop.person is none and laptop.model == model)
      else panic("there's a laptop for everyone in line")
    shared[spare].person = person
  }

  shared
}

// As many of each model's recipients as there are bought laptops of it.
fn Progress.first_in_line(self, moves: Moves) -> Map<PersonId, ModelId> {
  var left = Map<ModelId, Int>(), chosen = Map<PersonId, ModelId>()
  for laptop in @bought { left.increment(laptop.model) }

  for person in moves.keys().sorted_by(id => not has_one_for(@bought, id, moves[id])) {
    if moves[person] is :new(model) and (left.get(model) else 0) > 0 {
      left[model] -= 1
      chosen[person] = model
    }
  }

  chosen
}
