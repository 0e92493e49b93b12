// Matches the people and laptops of one fleet with those of another, as an import has to.
//
// Both of these work on a fleet's SavedFleet, which has the same fields and none of the rules. A
// Fleet changes only by whole edits, each of which checks every name again and picks a new record's
// id.
import ./fleet { Fleet }
import ./ids { LaptopId, PersonId, unused_number }
import ./names { is_same_name }
import ./records { Laptop }
import ./saved_fleet { SavedFleet }

// `later`, with each person and laptop under the id that `earlier` has for that name or tag. The
// others get ids that `earlier` doesn't use. Nobody may have been promised a certain laptop yet.
pub fn with_ids_of(earlier: Fleet, later: Fleet) -> Fleet {
  free_person = unused_number(earlier.people.map((id, _) => Int(id)))
  free_laptop = unused_number(earlier.laptops.map((id, _) => Int(id)))
  var person_ids = Map<PersonId, PersonId>()
  var renumbered = SavedFleet { ..later.stand_in(), people: Map(), laptops: Map() }
  for id, person in later.people {
    person_ids[id] = earlier.person_named(person.name) else PersonId(free_person + Int(id))
    renumbered.people[person_ids[id]] = person
  }

  for id, laptop in later.laptops {
    known = earlier.laptop_tagged(laptop.tag) else LaptopId(free_laptop + Int(id))
    renumbered.laptops[known] = Laptop { ..laptop, holder: laptop.holder.map(it => person_ids[it]) }
  }

  Fleet.from_stand_in(renumbered) else panic("new ids broke one of a fleet's rules")
}

// Whether they're the same, but for their order, wiped marks and the case of names and tags. It
// evens those out and compares all the rest, so it covers any field that's added later.
pub fn differ_only_in_marks_or_case(one: Fleet, other: Fleet) -> Bool {
  var evened = one.stand_in()
  for id, edit person in evened.people {
    theirs = other.people.get(id) else return false
    if is_same_name(person.name, theirs.name) { person.name = theirs.name }
  }

  for id, edit laptop in evened.laptops {
    theirs = other.laptops.get(id) else return false
    if is_same_name(laptop.tag, theirs.tag) { laptop.tag = theirs.tag }
    laptop.is_wiped = theirs.is_wiped
  }

  evened == other.stand_in()
}
