// Everything that a plan is made from, and the ways in which it can be edited.
import json { Json }
import unicode
import ./ids { LaptopId, ModelId, PersonId, RoleId }
import ./records { Currency, Laptop, Model, Money, Person, Policy, Role, Source, Standing }
import ./workshop { Technician, Workshop }

pub type Fleet {
  pub readonly roles: Map<RoleId, Role> = Map(),
  pub readonly people: Map<PersonId, Person> = Map(),
  pub readonly laptops: Map<LaptopId, Laptop> = Map(),
  pub readonly models: Map<ModelId, Model> = Map(),
  pub policy: Policy = Policy {},
  pub workshop: Workshop,
}
  // Everyone has a role, every holder is a known person, and nobody holds two laptops.
  claim every _, person in @people { @roles.has(person.role) }
  claim every _, laptop in @laptops {
    if laptop.holder is some(holder) { @people.has(holder) }
  }
  claim every id, laptop in @laptops {
    every other_id, other in @laptops {
      id == other_id or laptop.holder is none or laptop.holder != other.holder
    }
  }
  // A laptop that someone holds has their files on it, so it's never marked as already wiped.
  claim every _, laptop in @laptops { laptop.holder is none or not laptop.is_wiped }
  // Whatever has been promised is in the fleet or for sale.
  claim every _, person in @people {
    match person.standing {
      :promised(:new(model)) => @models.has(model)
      :promised(:used(laptop)) => @laptops.has(laptop)
      else => true
    }
  }
  // No laptop is promised to two people.
  claim every id, person in @people {
    every other_id, other in @people {
      id == other_id
        or person.standing is not :promised(:used(_))
        or person.standing != other.standing
    }
  }
  // No name or tag is used twice, since that's all that a sheet has to tell two things apart.
  claim every id, role in @roles {
    every other_id, other in @roles { id == other_id or not is_same_name(role.name, other.name) }
  }
  claim every id, person in @people {
    every other_id, other in @people { id == other_id or not is_same_name(person.name, other.name) }
  }
  claim every id, laptop in @laptops {
    every other_id, other in @laptops { id == other_id or not is_same_name(laptop.tag, other.tag) }
  }
  claim every id, model in @models {
    every other_id, other in @models { id == other_id or not is_same_name(model.name, other.name) }
  }

pub Fleet is Json

// A fleet as it's saved. Someone may have changed it by hand, so it may break any of those rules.
pub data SavedFleet {
  roles: Map<RoleId, Role> = Map(),
  people: Map<PersonId, Person> = Map(),
  laptops: Map<LaptopId, Laptop> = Map(),
  models: Map<ModelId, Model> = Map(),
  policy: Policy = Policy {},
  workshop: Workshop,
}

// The fleet is read at every change, and testing its claims as they're written would compare every
// pair of names. These tests take one pass each, and are proved to be enough.
pub Fleet is StandIn {
  fn stand_in(self) -> SavedFleet {
    SavedFleet {
      roles: @roles,
      people: @people,
      laptops: @laptops,
      models: @models,
      policy: @policy,
      workshop: @workshop,
    }
  }

  fn from_stand_in(take saved: SavedFleet) -> Fleet? {
    if saved.has_loose_ends() or saved.has_repeats() { return none }
    if saved.laptops.any((_, laptop) => laptop.is_wiped and laptop.holder is not none) {
      return none
    }

    SavedFleet { roles, people, laptops, models, policy, workshop } = take saved
    Fleet { roles, people, laptops, models, policy, workshop }
  }
}

// Nor do the tests ask too much, which would lose someone's work.
pub proof fn every_fleet_reads_back(fleet: Fleet) {
  claim if Fleet.from_stand_in(fleet.stand_in()) returns opened { identical(opened, some(fleet)) }
}

fn SavedFleet.has_loose_ends(self) -> Bool {
  @laptops.any((_, laptop) => laptop.holder is some(holder) and not @people.has(holder))
    or @people.any((_, person) => not @roles.has(person.role))
    or @people.any((_, person) => match person.standing {
      :promised(:new(model)) => not @models.has(model)
      :promised(:used(laptop)) => not @laptops.has(laptop)
      else => false
    })
}

fn SavedFleet.has_repeats(self) -> Bool {
  repeats(@roles, role => key_of(role.name))
    or repeats(@people, person => key_of(person.name))
    or repeats(@laptops, laptop => key_of(laptop.tag))
    or repeats(@models, model => key_of(model.name))
    or repeats(@laptops, laptop => laptop.holder)
    or repeats(@people, person => if person.standing is :promised(:used(id)) {
      some(id)
    } else {
      none
    })
}

// Whether two records have the same value. Those that have none don't count.
fn repeats<Id: Key, Record, Value: Key + Copy>(
  records: Map<Id, Record>,
  value_of: fn(Record) -> Value?,
) -> Bool {
  claim result == any id, record in records {
    any other_id, other in records {
      id != other_id and value_of(record) is not none and value_of(record) == value_of(other)
    }
  }

  var seen = Set<Value>()
  for _, record in records {
    invariant every value: Value {
      seen.has(value)
        == any id, done in records { not _rest.has(id) and value_of(done) == some(value) }
    }

    invariant every id, one in records {
      every other_id, other in records {
        id == other_id
          or _rest.has(id)
          or _rest.has(other_id)
          or value_of(one) is none
          or value_of(one) != value_of(other)
      }
    }

    if value_of(record) is some(value) and not seen.add(value) { return true }
  }

  false
}

pub type Refusal =
  | name_taken(Text)
  | role_in_use
  | already_promised(to: Text)
  | wiped_but_held(tag: Text, by: Text)
  | missing
  | outdated
  | below_spent(Money, Currency)
  | model_bought
  | first_day_fixed
  | in_done_job(name: Text)
  | laptop_fixed(person: Text)
  | holder_fixed(tag: Text)
  | already_served(person: Text)
  | already_given(tag: Text, to: Text)
  | given_as_wiped(tag: Text, to: Text)
  | out_of_turn
  | before_first_day

pub fn Refusal.message(self) -> Text {
  match self {
    :name_taken(name) => "“{name}” is already in the list. Add something to tell the two apart."
    :role_in_use => "Some people still have this role. Give them another first."
    :already_promised(name) => "That laptop is already promised to {name}."
    :wiped_but_held(tag, person) =>
      "{person} has {tag}, and only a laptop in stock can be marked as already wiped."
    :missing => "Something that this refers to has been removed."
    :outdated => "The plan was being updated, so nothing was changed. Try again with the new plan."
    :below_spent(spent, currency) =>
      "The budget can't be less than the {currency.write(spent)} that's already spent."
    :model_bought => "Laptops of this model have been bought, so it can't be removed."
    :first_day_fixed => "The first day can't change while a job is ticked. On Work sheets, choose a day to plan the rest from."
    :in_done_job(name) => "A job that's done names {name}, so {name} can't be removed."
    :laptop_fixed(person) =>
      "A job that's done names {person}, so the laptop that they held at the start can't change."
    :holder_fixed(tag) => "A job that's done names {tag}, so who held it at the start can't change."
    :already_served(person) =>
      "{person}'s handover is done, so they can't be excluded or promised another laptop."
    :already_given(tag, person) =>
      "{tag} has been handed to {person}, so it can't be promised to anyone else."
    :given_as_wiped(tag, person) =>
      "{tag} has been handed to {person} with no wipe, so it has to stay marked as already wiped."
    :out_of_turn => "A job is ticked after what it waits for, and unticked before it."
    :before_first_day => "The rest can't be planned from before the first day."
  }
}

pub fn Fleet.new(workshop: Workshop) -> Fleet { Fleet { workshop } }

pub fn is_same_name(a: Str, b: Str) -> Bool { key_of(a) is some(key) and key_of(b) == key }

// This is never none. It's optional so that claims can call it (`stet doc PROVE-MORE.grows`).
fn key_of(name: Str) -> Text? { unicode.name_key(name) }

fn unused_number(taken: [Int]) -> Int { (taken.max() else 0) + 1 }

pub fn Fleet.knows(self, source: Source) -> Bool {
  match source {
    :new(model) => @models.has(model)
    :used(laptop) => @laptops.has(laptop)
  }
}

// Each `save` replaces the record that has this id, or adds one if the id is none.
pub fn Fleet.save_role(edit self, id: RoleId?, role: Role) -> ignorable RoleId {
  if @roles.any((other_id, other) => id != other_id and is_same_name(other.name, role.name)) {
    fail Refusal.name_taken(role.name)
  }

  saved = id else RoleId(unused_number(@roles.map((taken, _) => Int(taken))))
  @roles[saved] = role
  saved
}

pub fn Fleet.save_model(edit self, id: ModelId?, model: Model) -> ignorable ModelId {
  if @models.any((other_id, other) => id != other_id and is_same_name(other.name, model.name)) {
    fail Refusal.name_taken(model.name)
  }

  saved = id else ModelId(unused_number(@models.map((taken, _) => Int(taken))))
  @models[saved] = model
  saved
}

pub fn Fleet.save_person(edit self, id: PersonId?, person: Person) -> ignorable PersonId {
  if not @roles.has(person.role) { fail Refusal.missing }
  if person.standing is :promised(source) and not @knows(source) { fail Refusal.missing }
  for other_id, other in @people {
    if id == other_id { continue }
    if is_same_name(other.name, person.name) { fail Refusal.name_taken(person.name) }
    if person.standing is :promised(:used(_)) and other.standing == person.standing {
      fail Refusal.already_promised(other.name)
    }
  }

  saved = id else PersonId(unused_number(@people.map((taken, _) => Int(taken))))
  @people[saved] = person
  saved
}

// If the holder had another laptop, that one goes into stock.
pub fn Fleet.save_laptop(edit self, id: LaptopId?, laptop: Laptop) -> ignorable LaptopId {
  if @laptops.any((other_id, other) => id != other_id and is_same_name(other.tag, laptop.tag)) {
    fail Refusal.name_taken(laptop.tag)
  }

  if laptop.holder is some(holder) {
    if not @people.has(holder) { fail Refusal.missing }
    if laptop.is_wiped {
      fail Refusal.wiped_but_held(laptop.tag, @people[holder].name)
    }

    @take_back_from(holder)
  }

  saved = id else LaptopId(unused_number(@laptops.map((taken, _) => Int(taken))))
  @laptops[saved] = laptop
  saved
}

// A technician has no id, and is known by their name.
pub fn Fleet.save_technician(edit self, name: Text?, technician: Technician) {
  edit team = @workshop.technicians
  if team.any(other => name != other.name and is_same_name(other.name, technician.name)) {
    fail Refusal.name_taken(technician.name)
  }

  if team.find_where(other => name == other.name) is some(position) {
    team[position] = technician
  } else {
    team.push(technician)
  }
}

pub fn Fleet.set_standing(edit self, id: PersonId, standing: Standing) {
  claim if succeeds { @people.get(id)?.standing == standing } else { identical(self, old self) }
  claim every other: PersonId {
    other == id or @people.get(other) == (old @people).get(other)
  }

  person = @people.get(id) else fail Refusal.missing
  @save_person(id, person.with_standing(standing))
}

pub fn Fleet.without_promises(take self) -> Fleet {
  for _, edit person in @people {
    if person.standing.is_promise() { person = person.with_standing(:open) }
  }

  self
}

pub fn Fleet.person_named(self, name: Str) -> PersonId? {
  claim every id, person in @people { (result == id) == is_same_name(person.name, name) }
  claim if result is some(id) { @people.has(id) }

  for id, person in @people {
    if is_same_name(person.name, name) { return id }
  }

  none
}

pub fn Fleet.laptop_tagged(self, tag: Str) -> LaptopId? {
  claim every id, laptop in @laptops { (result == id) == is_same_name(laptop.tag, tag) }
  claim if result is some(id) { @laptops.has(id) }

  for id, laptop in @laptops {
    if is_same_name(laptop.tag, tag) { return id }
  }

  none
}

// This fleet, with each person and laptop under the id that `earlier` has for that name or tag. The
// others get ids that `earlier` doesn't use. Nobody may have been promised a certain laptop yet.
pub fn Fleet.with_ids_of(self, earlier: Fleet) -> Fleet {
  free_person = unused_number(earlier.people.map((id, _) => Int(id)))
  free_laptop = unused_number(earlier.laptops.map((id, _) => Int(id)))
  var person_ids = Map<PersonId, PersonId>()
  var saved = SavedFleet { ..@stand_in(), people: Map(), laptops: Map() }
  for id, person in @people {
    person_ids[id] = earlier.person_named(person.name) else PersonId(free_person + Int(id))
    saved.people[person_ids[id]] = person
  }

  for id, laptop in @laptops {
    known = earlier.laptop_tagged(laptop.tag) else LaptopId(free_laptop + Int(id))
    saved.laptops[known] = Laptop { ..laptop, holder: laptop.holder.map(it => person_ids[it]) }
  }

  Fleet.from_stand_in(saved) else panic("new ids broke one of a fleet's rules")
}

// Whether they're the same, but for their order, wiped marks and the case of names and tags.
pub fn Fleet.differs_only_in_marks_or_case(self, other: Fleet) -> Bool {
  var saved = @stand_in()
  for id, edit person in saved.people {
    theirs = other.people.get(id) else return false
    if is_same_name(person.name, theirs.name) { person.name = theirs.name }
  }

  for id, edit laptop in saved.laptops {
    theirs = other.laptops.get(id) else return false
    if is_same_name(laptop.tag, theirs.tag) { laptop.tag = theirs.tag }
    laptop.is_wiped = theirs.is_wiped
  }

  saved == other.stand_in()
}

pub fn Fleet.laptop_of(self, person: PersonId) -> LaptopId? {
  claim every id: LaptopId {
    (result == id) == (@laptops.get(id) is some(laptop) and laptop.holder == person)
  }

  for id, laptop in @laptops {
    if laptop.holder == person { return id }
  }

  none
}

fn Fleet.take_back_from(edit self, person: PersonId) {
  if @laptop_of(person) is some(id) { @laptops[id].holder = none }
}

pub fn Fleet.remove_role(edit self, id: RoleId) {
  if @people.any((_, person) => person.role == id) { fail Refusal.role_in_use }
  @roles.retain((other, _) => other != id)
}

// Their laptop goes into stock.
pub fn Fleet.remove_person(edit self, id: PersonId) {
  @take_back_from(id)
  @people.retain((other, _) => other != id)
}

pub fn Fleet.remove_laptop(edit self, id: LaptopId) {
  @loosen_promises_of(:used(id))
  @laptops.retain((other, _) => other != id)
}

pub fn Fleet.remove_model(edit self, id: ModelId) {
  @loosen_promises_of(:new(id))
  @models.retain((other, _) => other != id)
}

// Someone who was promised a laptop that has gone is still owed one.
fn Fleet.loosen_promises_of(edit self, source: Source) {
  for _, edit person in @people {
    if person.standing == :promised(source) { person = person.with_standing(:promised_any) }
  }
}
