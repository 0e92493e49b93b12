// Says what a change did to the plan, since that may be far down the page.
import ../planner/planner { count_helped }
import ../rules/plan { Plan }
import ./outcomes { outcome_of }
import ./words

// This is none if the same people are helped for the same money.
pub fn describe_difference(before: Plan, after: Plan) -> Text? {
  (dropped, added) = (waiting_only_in(after, before), waiting_only_in(before, after))
  helped = count_helped(after.fleet, after.moves)
  has_same_totals =
    helped == count_helped(before.fleet, before.moves) and before.cost() == after.cost()
  if has_same_totals and dropped.is_empty() and added.is_empty() { return none }

  var text = "The plan now helps {helped} for {words.money(after.fleet, after.cost())}."
  if not added.is_empty() { text += " No longer waiting: {words.some_of(added)}." }
  if not dropped.is_empty() { text += " Now waiting: {words.some_of(dropped)}." }
  text
}

// People are matched by name, since the ids of one document mean nothing in another.
fn waiting_only_in(plan: Plan, other: Plan) -> List<Text> {
  served = other.moves.map((id, _) => other.fleet.people[id].name)
  plan.fleet.people.filter_map((id, person) => {
    if outcome_of(plan, id) == :waiting and served.has(person.name) { person.name } else { none }
  })
}
