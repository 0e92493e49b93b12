// How promises and exclusions last through changes that touch many people at once.
import ./fleet { Fleet }
import ./names { is_same_name }
import ./plan { Moves }
import ./records { BeforePin, Person, Source, Standing }
import ./refusals { Refusal }

// Everyone whose name is in both fleets has the promise or exclusion that they had.
pub spec fn keeps_decisions(earlier: Fleet, later: Fleet) -> Bool {
  every _, was in earlier.people {
    every _, now in later.people {
      if is_same_name(was.name, now.name) {
        means_the_same(earlier, was.standing, later, now.standing)
      }
    }
  }
}

// A promised laptop is known by its tag. If no laptop has that tag, any suitable one is owed.
spec fn means_the_same(earlier: Fleet, was: Standing, later: Fleet, now: Standing) -> Bool {
  :promised(:used(promised)) = was else return now == was
  tag = earlier.laptops[promised].tag
  (now == :promised_any and every _, laptop in later.laptops { not is_same_name(laptop.tag, tag) })
    or any id, laptop in later.laptops {
      is_same_name(laptop.tag, tag) and now == :promised(:used(id))
    }
}

// `later` has the same models, but people and laptops that were entered afresh, so nothing has been
// decided about them yet.
pub fn with_decisions_of(earlier: Fleet, later: Fleet) -> Fleet {
  claim keeps_decisions(earlier, result)

  var carried = later
  for id, person in later.people {
    invariant identical(carried.laptops, later.laptops)
    invariant every other, now in carried.people {
      later.people.get(other)?.name == now.name
        and (_rest.has(other) or every _, was in earlier.people {
          if is_same_name(was.name, now.name) {
            means_the_same(earlier, was.standing, later, now.standing)
          }
        })
    }

    was = earlier.people[earlier.person_named(person.name) else continue]
    standing = carried_over(earlier, was.standing, later)
    before_pin = if standing is :promised(_) { was.before_pin } else { none }
    carried.save_person(id, Person { ..person, standing, before_pin }) catch _ {
      panic("a promise that held in one fleet was refused in the other")
    }
  }

  carried
}

fn carried_over(earlier: Fleet, standing: Standing, later: Fleet) -> Standing {
  :promised(:used(promised)) = standing else return standing
  :promised(:used(later.laptop_tagged(earlier.laptops[promised].tag) else return :promised_any))
}

// `chain` has the laptop that each of a chain's people gets.
pub fn is_pinned(fleet: Fleet, chain: Moves) -> Bool {
  chain.all((id, source) => fleet.people.get(id)?.standing == :promised(source))
}

// Promises each person their laptop, and notes what they had, unless it's promised to them already.
pub fn pin(edit fleet: Fleet, chain: Moves) {
  claim if succeeds {
    every id, was in (old fleet).people { is_after_pin(was, chain.get(id), fleet.people.get(id)) }
  }

  for id, source in chain {
    invariant every other, was in (old fleet).people {
      is_after_pin(
        was,
        if _rest.has(other) { none } else { chain.get(other) },
        fleet.people.get(other),
      )
    }

    person = fleet.people.get(id) else fail Refusal.missing
    if person.standing == :promised(source) { continue }
    before_pin =
      BeforePin.all.first_where(it => it.standing == person.standing) else fail Refusal.outdated
    fleet.save_person(id, Person { ..person, standing: :promised(source), before_pin })
  }
}

spec fn is_after_pin(was: Person, gets: Source?, now: Person?) -> Bool {
  if gets is some(source) and was.standing != :promised(source) {
    now?.standing == :promised(source) and now?.before_pin?.standing == was.standing
  } else {
    now == was
  }
}

// Takes away what pinning added to the chain. If that was nothing, it releases everyone in it.
pub fn unpin(edit fleet: Fleet, chain: Moves) {
  require is_pinned(fleet, chain)

  // No exclusion is lifted, and nobody outside the chain is touched.
  claim every id, was in (old fleet).people {
    if was.standing == :excluded or not chain.has(id) { fleet.people.get(id) == was }
  }

  // If pinning added to the chain, whoever it didn't promise anything keeps their promise.
  spec was_added_to = any id, was in (old fleet).people {
    chain.has(id) and was.before_pin is not none
  }

  claim if succeeds {
    every id, was in (old fleet).people {
      if chain.has(id) {
        fleet.people.get(id)?.standing == after_unpin(was, was_added_to)
      }
    }
  }

  has_pins = chain.any((id, _) => fleet.people[id].before_pin is not none)
  prove has_pins == was_added_to
  for id, _ in chain {
    invariant every other, was in (old fleet).people {
      if chain.has(other) and not _rest.has(other) {
        fleet.people.get(other)?.standing == after_unpin(was, was_added_to)
      } else {
        fleet.people.get(other) == was
      }
    }

    if fleet.people[id].before_pin is some(before) {
      fleet.set_standing(id, before.standing)
    } else if not has_pins {
      fleet.set_standing(id, :open)
    }
  }
}

spec fn after_unpin(was: Person, was_added_to: Bool) -> Standing {
  if was_added_to { was.before_pin?.standing else was.standing } else { :open }
}
