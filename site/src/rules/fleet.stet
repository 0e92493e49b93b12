// Everything that a plan is made from, and the ways in which it can be edited.
import json { Json }
import ./ids { LaptopId, ModelId, PersonId, RoleId, unused_number }
import ./names { is_same_name }
import ./records { Laptop, Model, Person, Policy, Role, Source, Standing }
import ./refusals { Refusal }
import ./saved_fleet { SavedFleet }
import ./workshop { Technician, Workshop }

pub type Fleet {
  pub readonly roles: Map<RoleId, Role> = Map(),
  pub readonly people: Map<PersonId, Person> = Map(),
  pub readonly laptops: Map<LaptopId, Laptop> = Map(),
  pub readonly models: Map<ModelId, Model> = Map(),
  pub policy: Policy = Policy {},
  pub workshop: Workshop,
}
  // Everyone has a role, every holder is a known person, and nobody holds two laptops.
  claim every _, person in @people { @roles.has(person.role) }
  claim every _, laptop in @laptops {
    if laptop.holder is some(holder) { @people.has(holder) }
  }
  claim every id, laptop in @laptops {
    every other_id, other in @laptops {
      id == other_id or laptop.holder is none or laptop.holder != other.holder
    }
  }
  // A laptop that someone holds has their files on it, so it's never marked as already wiped.
  claim every _, laptop in @laptops { laptop.holder is none or not laptop.is_wiped }
  // Whatever has been promised is in the fleet or for sale.
  claim every _, person in @people {
    match person.standing {
      :promised(:new(model)) => @models.has(model)
      :promised(:used(laptop)) => @laptops.has(laptop)
      else => true
    }
  }
  // No laptop is promised to two people.
  claim every id, person in @people {
    every other_id, other in @people {
      id == other_id
        or person.standing is not :promised(:used(_))
        or person.standing != other.standing
    }
  }
  // No name or tag is used twice, since that's all that a sheet has to tell two things apart.
  claim every id, role in @roles {
    every other_id, other in @roles { id == other_id or not is_same_name(role.name, other.name) }
  }
  claim every id, person in @people {
    every other_id, other in @people { id == other_id or not is_same_name(person.name, other.name) }
  }
  claim every id, laptop in @laptops {
    every other_id, other in @laptops { id == other_id or not is_same_name(laptop.tag, other.tag) }
  }
  claim every id, model in @models {
    every other_id, other in @models { id == other_id or not is_same_name(model.name, other.name) }
  }

pub Fleet is Json

pub Fleet is StandIn {
  fn stand_in(self) -> SavedFleet {
    SavedFleet {
      roles: @roles,
      people: @people,
      laptops: @laptops,
      models: @models,
      policy: @policy,
      workshop: @workshop,
    }
  }

  fn from_stand_in(take saved: SavedFleet) -> Fleet? {
    if saved.breaks_a_rule() { return none }
    SavedFleet { roles, people, laptops, models, policy, workshop } = take saved
    Fleet { roles, people, laptops, models, policy, workshop }
  }
}

// The tests of a saved fleet don't ask too much, which would lose someone's work.
pub proof fn every_fleet_reads_back(fleet: Fleet) {
  claim if Fleet.from_stand_in(fleet.stand_in()) returns opened { identical(opened, some(fleet)) }
}

pub fn Fleet.new(workshop: Workshop) -> Fleet { Fleet { workshop } }

pub fn Fleet.knows(self, source: Source) -> Bool {
  match source {
    :new(model) => @models.has(model)
    :used(laptop) => @laptops.has(laptop)
  }
}

// Each `save` replaces the record that has this id, or adds one if the id is none.
pub fn Fleet.save_role(edit self, id: RoleId?, role: Role) -> ignorable RoleId {
  if @roles.any((other_id, other) => id != other_id and is_same_name(other.name, role.name)) {
    fail Refusal.name_taken(role.name)
  }

  saved = id else RoleId(unused_number(@roles.map((taken, _) => Int(taken))))
  @roles[saved] = role
  saved
}

pub fn Fleet.save_model(edit self, id: ModelId?, model: Model) -> ignorable ModelId {
  if @models.any((other_id, other) => id != other_id and is_same_name(other.name, model.name)) {
    fail Refusal.name_taken(model.name)
  }

  saved = id else ModelId(unused_number(@models.map((taken, _) => Int(taken))))
  @models[saved] = model
  saved
}

pub fn Fleet.save_person(edit self, id: PersonId?, person: Person) -> ignorable PersonId {
  if not @roles.has(person.role) { fail Refusal.missing }
  if person.standing is :promised(source) and not @knows(source) { fail Refusal.missing }
  for other_id, other in @people {
    if id == other_id { continue }
    if is_same_name(other.name, person.name) { fail Refusal.name_taken(person.name) }
    if person.standing is :promised(:used(_)) and other.standing == person.standing {
      fail Refusal.already_promised(other.name)
    }
  }

  saved = id else PersonId(unused_number(@people.map((taken, _) => Int(taken))))
  @people[saved] = person
  saved
}

// If the holder had another laptop, that one goes into stock.
pub fn Fleet.save_laptop(edit self, id: LaptopId?, laptop: Laptop) -> ignorable LaptopId {
  if @laptops.any((other_id, other) => id != other_id and is_same_name(other.tag, laptop.tag)) {
    fail Refusal.name_taken(laptop.tag)
  }

  if laptop.holder is some(holder) {
    if not @people.has(holder) { fail Refusal.missing }
    if laptop.is_wiped {
      fail Refusal.wiped_but_held(laptop.tag, @people[holder].name)
    }

    @take_back_from(holder)
  }

  saved = id else LaptopId(unused_number(@laptops.map((taken, _) => Int(taken))))
  @laptops[saved] = laptop
  saved
}

// A technician has no id, and is known by their name.
pub fn Fleet.save_technician(edit self, name: Text?, technician: Technician) {
  edit team = @workshop.technicians
  if team.any(other => name != other.name and is_same_name(other.name, technician.name)) {
    fail Refusal.name_taken(technician.name)
  }

  if team.find_where(other => name == other.name) is some(position) {
    team[position] = technician
  } else {
    team.push(technician)
  }
}

pub fn Fleet.set_standing(edit self, id: PersonId, standing: Standing) {
  claim if succeeds { @people.get(id)?.standing == standing } else { identical(self, old self) }
  claim every other: PersonId {
    other == id or @people.get(other) == (old @people).get(other)
  }

  person = @people.get(id) else fail Refusal.missing
  @save_person(id, person.with_standing(standing))
}

pub fn Fleet.without_promises(take self) -> Fleet {
  for _, edit person in @people {
    if person.standing.is_promise() { person = person.with_standing(:open) }
  }

  self
}

pub fn Fleet.person_named(self, name: Str) -> PersonId? {
  claim every id, person in @people { (result == id) == is_same_name(person.name, name) }
  claim if result is some(id) { @people.has(id) }

  for id, person in @people {
    if is_same_name(person.name, name) { return id }
  }

  none
}

pub fn Fleet.laptop_tagged(self, tag: Str) -> LaptopId? {
  claim every id, laptop in @laptops { (result == id) == is_same_name(laptop.tag, tag) }
  claim if result is some(id) { @laptops.has(id) }

  for id, laptop in @laptops {
    if is_same_name(laptop.tag, tag) { return id }
  }

  none
}

pub fn Fleet.laptop_of(self, person: PersonId) -> LaptopId? {
  claim every id: LaptopId {
    (result == id) == (@laptops.get(id) is some(laptop) and laptop.holder == person)
  }

  for id, laptop in @laptops {
    if laptop.holder == person { return id }
  }

  none
}

fn Fleet.take_back_from(edit self, person: PersonId) {
  if @laptop_of(person) is some(id) { @laptops[id].holder = none }
}

pub fn Fleet.remove_role(edit self, id: RoleId) {
  if @people.any((_, person) => person.role == id) { fail Refusal.role_in_use }
  @roles.retain((other, _) => other != id)
}

// Their laptop goes into stock.
pub fn Fleet.remove_person(edit self, id: PersonId) {
  @take_back_from(id)
  @people.retain((other, _) => other != id)
}

pub fn Fleet.remove_laptop(edit self, id: LaptopId) {
  @loosen_promises_of(:used(id))
  @laptops.retain((other, _) => other != id)
}

pub fn Fleet.remove_model(edit self, id: ModelId) {
  @loosen_promises_of(:new(id))
  @models.retain((other, _) => other != id)
}

// Someone who was promised a laptop that has gone is still owed one.
fn Fleet.loosen_promises_of(edit self, source: Source) {
  for _, edit person in @people {
    if person.standing == :promised(source) { person = person.with_standing(:promised_any) }
  }
}
