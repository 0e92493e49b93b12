import messages
import ../planner/planner { make_plan }
import ../planner/random_fleets { each_fleet }
import ../rules/fixtures {
  add_person, laptop_tagged, model_named, person_named, two_model_office, with_memory,
}
import ../rules/records { Standing }
import ../rules/specs { Needs }

with messages.Intl = messages.English {}

const caveat = " The page tries many plans, but not every one."

fn why(take team: Fleet, name: Str, promise: Standing) -> Text {
  person = person_named(team, name)
  team.set_standing(person, promise)
  made = make_plan(team)
  expect unkept_promises(made) == [person]
  why_nothing_for(made, person)
}

test "a new laptop may be unsuitable or too expensive" {
  team = two_model_office(1000)
  (small, big) = (model_named(team, "Small"), model_named(team, "Big"))
  expect why(team, "Eve", :promised(:new(small))) == "It doesn't meet their needs: low memory."
  expect why(team, "Eve", :promised(:new(big)))
    == "A new Big costs $2,000, and $200 is left.{caveat}"
}

test "a hand-me-down may not be free to give" {
  var team = two_model_office(1000)
  eves = Standing.promised(:used(laptop_tagged(team, "Eve-1")))
  expect why(team, "Ana", eves) == "Eve has it, and would need a replacement first.{caveat}"
  team.set_standing(person_named(team, "Eve"), :excluded)
  expect why(team, "Ana", eves) == "Eve has it, and is excluded."
  team.policy.retire_age = 3
  expect why(team, "Ana", eves) == "It's too old to be passed on."
}

test "there may be nothing to buy" {
  var team = two_model_office(9000)
  add_person(edit team, "Mo", Needs { system: :mac }, none)
  add_person(edit team, "Cy", Needs {}, with_memory(64))
  expect why(team, "Mo", :promised_any).starts_with("No model for sale meets their needs")
  expect why(team, "Cy", :promised_any).starts_with("No model for sale improves")
}

// Whether no plan could give them the laptop that they were promised.
fn is_ruled_out(team: Fleet, person: PersonId) -> Bool {
  :promised(source) = team.people[person].standing else return false
  if not fit.suits(team, source, person) { return true }
  :used(id) = source else return false
  laptop = team.laptops[id]
  fit.age_of(team, laptop) >= team.policy.retire_age
    or laptop.holder == person
    or (laptop.holder is some(holder) and team.people[holder].standing == :excluded)
}

test "every unkept promise comes with the caveat, unless its laptop is ruled out" (seed: u32) {
  made = make_plan(each_fleet(seed, 20))
  for id, person in made.fleet.people {
    if made.moves.has(id) { continue }
    expect why_nothing_for(made, id).ends_with(caveat)
      == (person.standing.is_promise() and not is_ruled_out(made.fleet, id))
  }
}
