import ./fixtures {
  add_spare, laptop_tagged, model_named, person_named, role_of, two_model_office, with_memory,
}

test "giving someone a second laptop puts their first in stock" {
  var fleet = two_model_office(0)
  (eve, anas) = (person_named(fleet, "Eve"), laptop_tagged(fleet, "Ana-1"))
  fleet.save_laptop(anas, Laptop { ..fleet.laptops[anas], holder: eve })
  expect fleet.laptop_of(eve) == anas
  expect fleet.laptops[laptop_tagged(fleet, "Eve-1")].holder is none
}

test "a name or a tag can't be used twice, whatever its case" {
  var fleet = two_model_office(0)
  role = role_of(fleet, "Eve")
  expect fleet.save_person(none, Person { name: "EVE", role }) fails :name_taken("EVE")
  expect add_spare(edit fleet, "eve-1", with_memory(8)) fails :name_taken("eve-1")
  expect fleet == two_model_office(0)
}

test "a role can be removed once its last person has gone, whose laptop goes into stock" {
  var fleet = two_model_office(0)
  role = role_of(fleet, "Eve")
  expect fleet.remove_role(role) fails :role_in_use
  fleet.remove_person(person_named(fleet, "Eve"))
  fleet.remove_role(role)
  expect fleet.roles.size == 2 and fleet.laptops[laptop_tagged(fleet, "Eve-1")].holder is none
}

test "one laptop can't be promised to two people" {
  var fleet = two_model_office(0)
  promise = Standing.promised(:used(laptop_tagged(fleet, "Eve-1")))
  fleet.set_standing(person_named(fleet, "Ana"), promise)
  expect fleet.set_standing(person_named(fleet, "Sal"), promise) fails :already_promised("Ana")
}

test "a promise outlasts the model that it named" {
  var fleet = two_model_office(0)
  (eve, big) = (person_named(fleet, "Eve"), model_named(fleet, "Big"))
  fleet.set_standing(eve, :promised(:new(big)))
  fleet.remove_model(big)
  expect fleet.people[eve].standing == :promised_any
}
