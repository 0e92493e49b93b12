import test_tabs { css }
import ../pages { cells, open_with }
import ../rules/fixtures { person_named, two_model_office }

with test_tabs

test "each person's row says what they have, what's wrong and what they get" {
  tab = open_with(two_model_office(800))
  tab.click("People")
  expect cells(tab, "Sal") == "Sal|Sal's role|Sal-1 (Old 4)|Low memory|New laptop|a new Small"
  expect cells(tab, "Eve") == "Eve|Eve's role|Eve-1 (Old 16)|Low memory|Still waiting|"
}

test "a new starter needs a role, and comes first if they're urgent" {
  tab = open_with(two_model_office(2000))
  tab.click("People")
  tab.click("Add a person")
  tab.type("Name", "Newt")
  tab.click("Urgent: help them before others")
  tab.click("Save")
  expect tab.count(css(".field-error")) == 1
  tab.type("Role", "Eve's role")
  tab.click("Save")
  expect cells(tab, "Newt").ends_with("Urgent|Eve's role||No laptop|New laptop|a new Big")
}

test "renaming someone keeps them excluded" {
  var team = two_model_office(2000)
  team.set_standing(person_named(team, "Ana"), :excluded)
  tab = open_with(team)
  tab.click("People")
  tab.click("Ana")
  tab.click("Edit")
  tab.type("Name", "Anna")
  tab.click("Save")
  expect cells(tab, "Anna") == "Anna|Ana's role|Ana-1 (Old 8)|Low memory|Excluded|"
}

test "when someone leaves, their laptop goes to the next person from stock" {
  tab = open_with(two_model_office(0))
  tab.click("People")
  tab.click("Eve")
  tab.click("Edit")
  tab.click("Remove")
  expect cells(tab, "Ana").ends_with("Hand-me-down|Eve-1 (Old 16)")
}
