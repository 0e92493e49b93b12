import ./planner/planner { count_helped, count_helped_without_chains, make_plan }
import ./rules/fit
import ./rules/fixtures { monday }

test "in the example, twenty purchases help most of the sixty people in need" {
  company = example_fleet(monday)
  expect company.people.count((id, _) => fit.is_in_need(company, id)) == 60
  moves = make_plan(company).moves
  expect moves.count((_, source) => source is :new(_)) == 20
  expect count_helped(company, moves) == 54
  expect count_helped_without_chains(company) == 34
}

test "pinning any one step leaves the example's plan just as it was" {
  company = example_fleet(monday)
  moves = make_plan(company).moves
  for person, source in moves {
    var pinned = copy company
    pinned.set_standing(person, :promised(source))
    expect make_plan(pinned, last_moves: moves).moves == moves
  }
}
