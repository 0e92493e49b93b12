import ../rules/fixtures {
  add_model, add_person, add_spare, crossed_fleet, empty_fleet, laptop_tagged, model_named,
  person_named, two_model_office, with_everyone_promised, with_memory,
}
import ../rules/records { Budget, Person }
import ../rules/specs { Needs, Specs }

// Each chain, as its first laptop and then its people.
fn outline(team: Fleet) -> List<Text> {
  chains_of(team, make_plan(team).moves).map(chain => {
    start: Text = match chain.links[0].gets {
      :new(model) => team.models[model].name
      :used(laptop) => team.laptops[laptop].tag
    }

    "{start}: {chain.links.map(link => team.people[link.person].name).join(" ")}"
  })
}

test "one purchase helps three people, and no more is bought than is needed" {
  expect outline(two_model_office(each(2000, 9000))) == ["Big: Eve Ana Sal"]
  expect count_helped_without_chains(two_model_office(2000)) == 1
}

test "a smaller budget buys what it can" {
  expect outline(two_model_office(1999.99)) == ["Small: Sal"]
  expect outline(two_model_office(799.99)) == []
  expect outline(empty_fleet(5000)) == []
}

test "a laptop in stock starts a chain for nothing" {
  var team = two_model_office(0)
  add_spare(edit team, "Spare", with_memory(16))
  expect outline(team) == ["Spare: Ana Sal"]
}

test "a chain goes round someone who is excluded" {
  var team = two_model_office(2000)
  team.set_standing(person_named(team, "Ana"), :excluded)
  expect outline(team) == ["Big: Eve Sal"]
}

test "a promise is kept even if fewer people are helped" {
  var team = two_model_office(2000)
  team.set_standing(person_named(team, "Sal"), :promised(:new(model_named(team, "Big"))))
  expect outline(team) == ["Big: Sal"]
  team.set_standing(person_named(team, "Sal"), :promised(:used(laptop_tagged(team, "Eve-1"))))
  expect outline(team) == ["Big: Eve Sal"]
}

test "one urgent person comes before three others" {
  var team = two_model_office(2000)
  add_person(edit team, "Newt", Needs { memory: 32 }, none)
  newt = person_named(team, "Newt")
  expect outline(team) == ["Big: Eve Ana Sal"]
  team.save_person(newt, Person { ..team.people[newt], is_urgent: true })
  expect outline(team) == ["Big: Newt"]
}

test "two people who want each other's laptops can't swap, but one purchase helps both" {
  var team = empty_fleet(0)
  add_model(edit team, "Small", 8, 800)
  add_person(edit team, "Mo", Needs { system: :mac }, with_memory(8))
  add_person(edit team, "Wen", Needs { system: :windows }, Specs { ..with_memory(8), system: :mac })
  expect outline(team) == []
  team.policy.budget = 800
  expect outline(team) == ["Small: Wen Mo"]
}

test "the dearer purchase is made in each loop where it starts the longer chain" {
  team = each(with_everyone_promised(crossed_fleet(1, 2400)), crossed_fleet(1, 2400))
  expect outline(team).sorted() == [
    "Mac Light: Mac seller 1 Mac engineer 1 Mac recruit 1",
    "Windows Light: Windows seller 1 Windows engineer 1 Windows recruit 1",
  ]
}

test "that holds however many of each person there are, and whatever the last plan was" {
  (copies, budget) = each<(Int, Budget)>((5, 12_000), (50, 120_000))
  last_moves = make_plan(crossed_fleet(copies, each<Budget>(0, 2200))).moves
  made = make_plan(crossed_fleet(copies, budget), last_moves: last_moves)
  expect made.moves.count((_, source) => source is :new(_)) == 2 * copies
  expect count_helped(made.fleet, made.moves) == 6 * copies and made.cost() == budget
}

test "someone whose laptop is fine is moved up only if that frees it for someone else" {
  var team = empty_fleet(0)
  add_spare(edit team, "Spare", with_memory(16))
  add_person(edit team, "Cy", Needs { memory: 8 }, Specs { ..with_memory(8), is_light: true })
  expect outline(team) == []
  add_person(edit team, "Tia", Needs { is_light: true }, with_memory(8))
  expect outline(team) == ["Spare: Cy Tia"]
}

test "with no technicians there's no plan" {
  var team = two_model_office(2000)
  team.workshop.technicians = []
  expect make_plan(team) fails NoTime { minutes: 45 }
}
