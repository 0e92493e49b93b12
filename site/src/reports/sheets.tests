import ../planner/planner { make_plan }
import ../planner/random_fleets { each_fleet }
import ./purchases { orders_of }

// When the one job whose title or note has this text starts and ends, in minutes on the real
// calendar.
fn time_of(days: [Workday], text: Str) -> (Int, Int) {
  var found = List<(Int, Int)>()
  for day in days {
    midnight = day.date.day_number() * 24 * 60
    for entry in day.sheets.flat_map(sheet => sheet.entries) {
      if entry.title != text and entry.note != text { continue }
      found.push((midnight + entry.start, midnight + entry.end))
    }
  }

  expect found.size == 1
  found[0]
}

test "as printed, each reused laptop is collected, then wiped, and only then given" (seed: u32) {
  team = each_fleet(seed, 12)
  made = make_plan(team)
  days = workdays_of(made)
  for person, source in made.moves {
    laptop = words.laptop_name(team, source)
    (given, _) = time_of(days, "Give {team.people[person].name} {laptop}")
    :used(id) = source else continue
    (wipe_begun, wipe_left) = time_of(days, "Wipe {laptop}")
    expect wipe_left + team.workshop.timings.wipe_run <= given
    if team.laptops[id].holder is not none {
      expect time_of(days, "Then collect {laptop}.").1 <= wipe_begun
    }
  }
}

test "the purchase list has just the laptops that the sheets set up, within the budget" (
  seed: u32,
) {
  made = make_plan(each_fleet(seed, 12))
  entries = workdays_of(made).flat_map(day => day.sheets.flat_map(sheet => sheet.entries))
  orders = orders_of(made)
  expect orders.sum(order => order.quantity) == entries.count(entry => entry.kind == :set_up)
  expect orders.sum(order => order.total) == made.cost() and made.cost() <= made.fleet.policy.budget
}
