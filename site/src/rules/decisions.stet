// How promises and exclusions last through changes that touch many people at once.
import ./fleet { Fleet, is_same_name }
import ./records { Standing }

// Everyone whose name is in both fleets has the promise or exclusion that they had.
pub spec fn keeps_decisions(earlier: Fleet, later: Fleet) -> Bool {
  every _, was in earlier.people {
    every _, now in later.people {
      if is_same_name(was.name, now.name) {
        means_the_same(earlier, was.standing, later, now.standing)
      }
    }
  }
}

// A promised laptop is known by its tag. If no laptop has that tag, any suitable one is owed.
spec fn means_the_same(earlier: Fleet, was: Standing, later: Fleet, now: Standing) -> Bool {
  :promised(:used(promised)) = was else return now == was
  tag = earlier.laptops[promised].tag
  (now == :promised_any and every _, laptop in later.laptops { not is_same_name(laptop.tag, tag) })
    or any id, laptop in later.laptops {
      is_same_name(laptop.tag, tag) and now == :promised(:used(id))
    }
}
