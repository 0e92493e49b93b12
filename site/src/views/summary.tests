import test_tabs { BrowserTab, becomes_true, css }
import ../example { example_fleet }
import ../pages { exclude, go_to, open_with, set_budget, wait_for_plan }
import ../planner/planner { make_plan }
import ../rules/decisions
import ../rules/fixtures {
  add_person, add_spare, empty_fleet, model_named, monday, one_model_office, person_named,
  set_wiped, two_model_office, with_memory,
}
import ../rules/records { Budget }
import ../rules/specs { Needs }

with test_tabs

test "the summary counts only the people who need something" {
  var team = two_model_office(2500.50)
  add_person(edit team, "Cy", Needs {}, with_memory(4))
  add_person(edit team, "Newt", Needs { memory: 32 }, none)
  tab = open_with(team)
  expect tab.texts(css("h1")) == ["1 new laptop helps 3 of 4 people"]
  expect tab.is_visible("Without passing old laptops along, the same budget would help 1.")
  expect tab.texts(css(".legend li")) == ["New laptop 1", "Hand-me-down 2", "Still waiting 1"]
  expect tab.count(css(".figure")) == 4 and tab.count(css(".figure.is-reused")) == 2
  expect tab.texts(css(".figures dd")) == ["$2,000", "$500.50", "2", "Tue, Jan 12"]
}

test "a new budget makes a new plan, which outlasts a reload" {
  tab = open_with(two_model_office(2000))
  set_budget(tab, "900")
  expect tab.texts(css("h1")) == ["1 new laptop helps 1 of 3 people"]
  tab.reload()
  wait_for_plan(tab)
  expect tab.texts(css(".figures dd")) == ["$800", "$100", "1", "Mon, Jan 11"]
}

test "a budget that isn't an amount changes nothing" {
  tab = open_with(two_model_office(2000))
  set_budget(tab, each("", "-5", "lots"))
  expect tab.texts(css("h1")) == ["1 new laptop helps 3 of 3 people"]
}

test "a budget can be typed with a comma" {
  tab = open_with(two_model_office(0))
  set_budget(tab, "2,000")
  expect tab.texts(css("h1")) == ["1 new laptop helps 3 of 3 people"]
}

// The figure for doing without hand-me-downs, if the page claims a gain.
fn figure(tab: BrowserTab) -> Text? {
  go_to(tab, "Chains")
  tab.texts(css(".summary p"))
    .filter_map(line => {
      "{try line.strip_prefix("Without passing old laptops along, the same budget would help ")}"
    })
    .first()
}

fn present_bar(tab: BrowserTab) -> Text? {
  go_to(tab, "Purchases")
  expect becomes_true(
    10s,
    () => tab.count(css(".trial")) > 0 and not tab.is_visible("Trying budgets…"),
  )
  tab.attribute(css(".trial[aria-pressed=true]"), "data-tip")
}

test "pinning doesn't change the figure for doing without hand-me-downs" {
  (budget, shown, helped) = each<(Budget, Text?, Int)>((6000, none, 3), (4000, "2.", 2))
  var team = one_model_office()
  team.policy.budget = budget
  tab = open_with(team)
  for is_pinned in [false, true] {
    expect present_bar(tab) == "3 helped, or {helped} without hand-me-downs"
      and figure(tab) == shown
    tab.click(if is_pinned { "Unpin chain 1" } else { "Pin chain 1" })
  }
}

test "an exclusion still counts in that figure" {
  tab = open_with(one_model_office())
  exclude(tab, "Sal")
  expect pages.headline(tab) == "1 new laptop helps 2 of 3 people" and figure(tab) == "1."
}

test "the example's figure is the same with every chain pinned" {
  var company = example_fleet(monday)
  decisions.pin(edit company, make_plan(company).moves)
  expect figure(open_with(company)) == "34."
}

test "no gain is claimed if a promise makes the plan help fewer than that figure" {
  var team = two_model_office(2000)
  add_person(edit team, "Cy", Needs { memory: 8 }, none)
  team.set_standing(person_named(team, "Cy"), :promised(:new(model_named(team, "Big"))))
  tab = open_with(team)
  expect figure(tab) is none and present_bar(tab) == "1 helped, or 2 without hand-me-downs"
}

test "one job is spoken of in the singular" {
  var team = empty_fleet(0)
  add_person(edit team, "Newt", Needs {}, none)
  add_spare(edit team, "K1", with_memory(8))
  set_wiped(edit team, "K1", true)
  expect open_with(team).texts(css(".jobs-done")) == ["0 of 1 job is done."]
}
