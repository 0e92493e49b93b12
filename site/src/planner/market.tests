import ../rules/fixtures {
  add_person, add_spare, laptop_tagged, model_named, person_named, two_model_office, with_memory,
}

// Each lot's tag, and who it's offered to besides its holder.
fn offers_in(team: Fleet) -> List<Text> {
  market = Market(team, Map())
  market.lots.map(lot => {
    others = lot.offers.filter(offer => lot.holder != offer.taker)
    names = others.map(offer => team.people[market.takers[offer.taker].id].name)
    :used(id) = lot.source else panic("nothing has been bought")
    "{team.laptops[id].tag}: {names.join(" ")}"
  })
}

test "a laptop is offered to everyone it suits, unless it's due for retirement" {
  expect offers_in(two_model_office(0)) == ["Eve-1: Sal Ana", "Ana-1: Sal"]
}

test "someone who is excluded neither gives nor takes" {
  var team = two_model_office(0)
  team.set_standing(person_named(team, "Ana"), :excluded)
  expect offers_in(team) == ["Eve-1: Sal"]
}

test "a promised laptop is offered to one person, who is offered nothing else" {
  var team = two_model_office(0)
  team.set_standing(person_named(team, "Sal"), :promised(:used(laptop_tagged(team, "Eve-1"))))
  expect offers_in(team) == ["Eve-1: Sal", "Ana-1: "]
  expect cheapest_model_for(team, person_named(team, "Sal")) is none
}

test "someone whose laptop is fine is only offered better ones" {
  var team = two_model_office(0)
  add_person(edit team, "Cy", Needs { memory: 4 }, with_memory(16))
  add_spare(edit team, "Spare", with_memory(24))
  expect offers_in(team) == ["Eve-1: Sal Ana", "Ana-1: Sal", "Cy-1: Sal Ana", "Spare: Sal Ana Cy"]
  expect cheapest_model_for(team, person_named(team, "Cy")) == model_named(team, "Big")
  expect cheapest_model_for(team, person_named(team, "Sal")) == model_named(team, "Small")
}
