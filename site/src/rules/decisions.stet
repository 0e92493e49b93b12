// How promises and exclusions last through changes that touch many people at once.
import ./fleet { Fleet, is_same_name }
import ./plan { Moves }
import ./records { Person, Standing }

// Everyone whose name is in both fleets has the promise or exclusion that they had.
pub spec fn keeps_decisions(earlier: Fleet, later: Fleet) -> Bool {
  every _, was in earlier.people {
    every _, now in later.people {
      if is_same_name(was.name, now.name) {
        means_the_same(earlier, was.standing, later, now.standing)
      }
    }
  }
}

// A promised laptop is known by its tag. If no laptop has that tag, any suitable one is owed.
spec fn means_the_same(earlier: Fleet, was: Standing, later: Fleet, now: Standing) -> Bool {
  :promised(:used(promised)) = was else return now == was
  tag = earlier.laptops[promised].tag
  (now == :promised_any and every _, laptop in later.laptops { not is_same_name(laptop.tag, tag) })
    or any id, laptop in later.laptops {
      is_same_name(laptop.tag, tag) and now == :promised(:used(id))
    }
}

// `later` has the same models, but people and laptops that were entered afresh. So their ids mean
// nothing in `earlier`, and nothing has been decided about them yet.
pub fn with_decisions_of(earlier: Fleet, later: Fleet) -> Fleet {
  claim keeps_decisions(earlier, result)

  var carried = later
  for id, person in later.people {
    invariant identical(carried.laptops, later.laptops)
    invariant every other, now in carried.people {
      later.people.get(other)?.name == now.name
        and (_rest.has(other) or every _, was in earlier.people {
          if is_same_name(was.name, now.name) {
            means_the_same(earlier, was.standing, later, now.standing)
          }
        })
    }

    was = earlier.people[earlier.person_named(person.name) else continue]
    standing = carried_over(earlier, was.standing, later)
    carried.save_person(id, Person { ..person, standing }) catch _ {
      panic("a promise that held in one fleet was refused in the other")
    }
  }

  carried
}

fn carried_over(earlier: Fleet, standing: Standing, later: Fleet) -> Standing {
  :promised(:used(promised)) = standing else return standing
  :promised(:used(later.laptop_tagged(earlier.laptops[promised].tag) else return :promised_any))
}

// `chain` has the laptop that each of a chain's people gets.
pub fn is_pinned(fleet: Fleet, chain: Moves) -> Bool {
  chain.all((id, source) => fleet.people.get(id)?.standing == :promised(source))
}

pub fn pin(edit fleet: Fleet, chain: Moves) {
  for id, source in chain { fleet.set_standing(id, :promised(source)) }
}

pub fn unpin(edit fleet: Fleet, chain: Moves) {
  for id, _ in chain { fleet.set_standing(id, :open) }
}
