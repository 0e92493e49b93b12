import test_tabs { css }
import ../pages { open_with, wait_for_plan }
import ../rules/fixtures { add_person, office, with_memory }
import ../rules/specs { Needs }

with test_tabs

test "the summary counts only the people who need something" {
  var team = office(2500.50)
  add_person(edit team, "Cy", Needs {}, with_memory(4))
  add_person(edit team, "Newt", Needs { memory: 32 }, none)
  tab = open_with(team)
  expect tab.texts(css("h1")) == ["1 new laptop helps 3 of 4 people"]
  expect tab.is_visible("Without passing old laptops along, the same budget would help 1.")
  expect tab.texts(css(".legend li")) == ["New laptop 1", "Hand-me-down 2", "Still waiting 1"]
  expect tab.count(css(".figure")) == 4 and tab.count(css(".figure.is-reused")) == 2
  expect tab.texts(css(".figures dd")) == ["$2,000", "$500.50", "2", "Tue, Jan 12"]
}

test "a new budget makes a new plan, which outlasts a reload" {
  tab = open_with(office(2000))
  tab.type("Budget", "900")
  tab.press("enter")
  wait_for_plan(tab)
  expect tab.texts(css("h1")) == ["1 new laptop helps 1 of 3 people"]
  tab.reload()
  wait_for_plan(tab)
  expect tab.texts(css(".figures dd")) == ["$800", "$100", "1", "Mon, Jan 11"]
}

test "a budget that isn't an amount changes nothing" {
  tab = open_with(office(2000))
  tab.type("Budget", each("", "-5", "lots"))
  tab.press("enter")
  wait_for_plan(tab)
  expect tab.texts(css("h1")) == ["1 new laptop helps 3 of 3 people"]
}

test "a budget can be typed with a comma" {
  tab = open_with(office(0))
  tab.type("Budget", "2,000")
  tab.press("enter")
  wait_for_plan(tab)
  expect tab.texts(css("h1")) == ["1 new laptop helps 3 of 3 people"]
}
