// Plans for a fleet whose new laptops have been bought, in whole or in part.
import ../rules/fixtures { add_person, model_named, one_model_office, person_named }
import ../rules/fleet { Fleet }
import ../rules/ids { PersonId }
import ../rules/plan { Plan, approve }
import ../rules/progress { Bought, Progress }
import ../rules/records { Model }
import ../rules/specs { Needs }
import ./planner { count_helped, make_plan }

const big = model_named(one_model_office(), "Big")
const eve = person_named(one_model_office(), "Eve")
const ana = person_named(one_model_office(), "Ana")

fn with_a_big_bought(team: Fleet, person: PersonId = eve) -> Plan {
  make_plan(team, progress: Progress { bought: [Bought { model: big, price: 2000, person }] })
}

test "a bought laptop costs what was paid, whatever its price is now" {
  var team = one_model_office()
  team.save_model(big, Model { ..team.models[big], price: each(0, 1500, 2500) })
  made = with_a_big_bought(team)
  expect count_helped(team, made.moves) == 3 and made.cost() == 2000 and made.to_buy.is_empty()
}

test "a bought laptop goes to anyone whom it suits, or is spare" {
  var team = one_model_office()
  team.set_standing(eve, :excluded)
  expect with_a_big_bought(team).bought == [Bought { model: big, price: 2000, person: ana }]
  for id in team.people.keys() { team.set_standing(id, :excluded) }

  made = with_a_big_bought(team)
  expect made.bought == [Bought { model: big, price: 2000 }] and made.cost() == 2000
}

test "only the remaining budget buys more, and not for whoever has a bought one" {
  var team = one_model_office()
  add_person(edit team, "Newt", Needs { memory: 32 }, none)
  newt = person_named(team, "Newt")
  team.policy.budget = 3999.99
  expect with_a_big_bought(team).to_buy.is_empty()
  team.policy.budget = 4000
  (first, second) = each((eve, newt), (newt, eve))
  made = with_a_big_bought(team, person: first)
  expect made.to_buy.keys() == [second] and made.cost() == 4000

  team.policy.budget = 3999.99
  expect approve(team, made.moves, made.timetable, progress: made.progress) fails :over_budget
}
