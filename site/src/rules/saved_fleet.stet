// A fleet as it's saved, and the tests that it has to pass before it's read as a Fleet.
import ./ids { LaptopId, ModelId, PersonId, RoleId }
import ./names { key_of }
import ./records { Laptop, Model, Person, Policy, Role }
import ./workshop { Workshop }

// Someone may have changed it by hand, so it may break any of the rules on Fleet.
pub data SavedFleet {
  roles: Map<RoleId, Role> = Map(),
  people: Map<PersonId, Person> = Map(),
  laptops: Map<LaptopId, Laptop> = Map(),
  models: Map<ModelId, Model> = Map(),
  policy: Policy = Policy {},
  workshop: Workshop,
}

// The fleet is read at every change, and testing its claims as they're written would compare every
// pair of names. These tests take one pass each, and are proved to be enough.
pub fn SavedFleet.breaks_a_rule(self) -> Bool {
  @has_loose_ends()
    or @has_repeats()
    or @laptops.any((_, laptop) => laptop.is_wiped and laptop.holder is not none)
}

fn SavedFleet.has_loose_ends(self) -> Bool {
  @laptops.any((_, laptop) => laptop.holder is some(holder) and not @people.has(holder))
    or @people.any((_, person) => not @roles.has(person.role))
    or @people.any((_, person) => match person.standing {
      :promised(:new(model)) => not @models.has(model)
      :promised(:used(laptop)) => not @laptops.has(laptop)
      else => false
    })
}

fn SavedFleet.has_repeats(self) -> Bool {
  repeats(@roles, role => key_of(role.name))
    or repeats(@people, person => key_of(person.name))
    or repeats(@laptops, laptop => key_of(laptop.tag))
    or repeats(@models, model => key_of(model.name))
    or repeats(@laptops, laptop => laptop.holder)
    or repeats(@people, person => if person.standing is :promised(:used(id)) {
      some(id)
    } else {
      none
    })
}

// Whether two records have the same value. Those that have none don't count.
fn repeats<Id: Key, Record, Value: Key + Copy>(
  records: Map<Id, Record>,
  value_of: fn(Record) -> Value?,
) -> Bool {
  claim result == any id, record in records {
    any other_id, other in records {
      id != other_id and value_of(record) is not none and value_of(record) == value_of(other)
    }
  }

  var seen = Set<Value>()
  for _, record in records {
    invariant every value: Value {
      seen.has(value)
        == any id, done in records { not _rest.has(id) and value_of(done) == some(value) }
    }

    invariant every id, one in records {
      every other_id, other in records {
        id == other_id
          or _rest.has(id)
          or _rest.has(other_id)
          or value_of(one) is none
          or value_of(one) != value_of(other)
      }
    }

    if value_of(record) is some(value) and not seen.add(value) { return true }
  }

  false
}
