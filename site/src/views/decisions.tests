import test_tabs { css }
import ../pages { headline, open_with, wait_for_plan }
import ../rules/fixtures { office, person_named }

with test_tabs

test "a chain is pinned and unpinned as a whole" {
  tab = open_with(office(2000))
  tab.click("Pin chain 1")
  wait_for_plan(tab)
  expect tab.texts(css(".decision b")) == ["Sal", "Eve", "Ana"]
  expect tab.texts(css(".decision .muted"))
    == ["Promised Ana-1 (Old 8)", "Promised a new Big", "Promised Eve-1 (Old 16)"]
  tab.click(each("Unpin chain 1", "Clear all"))
  expect tab.count(css(".decision")) == 0
}

test "a promise that the budget no longer covers is flagged until it's released" {
  var team = office(1000)
  team.set_standing(person_named(team, "Eve"), :promised_any)
  tab = open_with(team)
  expect tab.texts(css(".alert.danger p")) == [
    "The promise to Eve isn't kept. Promised any suitable laptop. "
      + "A new Big costs $2,000, and $200 is left.",
  ]
  tab.click("Release the promise to Eve")
  wait_for_plan(tab)
  expect tab.count(css(".alert.danger")) == 0
}

test "clearing an exclusion brings someone back" {
  var team = office(2000)
  team.set_standing(person_named(team, "Eve"), :excluded)
  tab = open_with(team)
  expect tab.texts(css(".legend li")) == ["New laptop 1", "Hand-me-down 1", "Excluded 1"]
  tab.click("Clear for Eve")
  expect headline(tab) == "1 new laptop helps 3 of 3 people"
}

test "pinning a chain of the last plan doesn't undo an exclusion that was just made" {
  tab = open_with(office(2000))
  tab.click("Open Ana")
  tab.click("Exclude")
  tab.click("Pin chain 1")
  wait_for_plan(tab)
  expect tab.texts(css(".decision")) == ["Ana Excluded"]
  expect tab.has_text(css("body"), "The plan was being updated, so nothing was changed.")
}
